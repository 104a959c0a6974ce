// No two problems, or parties of one kind, read alike, however they're typed and saved.
import calls { Edit }
import server/scenarios
import ../share/wording { Label, Wording }
import ./account { signed_in }
import ./lookups { problem_named }
import ./main { play }
import ./market { retire }
import ./parties { PartyDetails }
import ./problems { ProblemDetails }

with scenarios

// Each of these is drawn as one space.
table Gap  | typed: Str {
  space    | " "
  doubled  | "  "
  tab      | "\t"
  new_line | " \n"
  no_break | "\u{a0}"
}

// Each of these is drawn as nothing, and can come along with pasted text.
table Stowaway | typed: Str {
  nothing      | ""
  zero_width   | "\u{200b}"
  soft_hyphen  | "\u{ad}"
  direction    | "\u{200e}"
}

// One way to type some words.
data Typing { gap: Gap, stowaway: Stowaway, is_padded: Bool, is_capitals: Bool }

fn Typing.of(self, words: Str) -> Label {
  text = words.replace(" ", "{@stowaway.typed}{@gap.typed}").replace("a", "a{@stowaway.typed}")
  padded = if @is_padded { "{@gap.typed}{text}{@gap.typed}{@stowaway.typed}" } else { text }
  if @is_capitals { padded.upper_ascii() } else { padded }
}

fn problem(english: Label, indonesian: Label) -> ProblemDetails {
  ProblemDetails { wording: Wording { english, indonesian }, charged_to: :courier }
}

test "a problem is refused just when it reads like another" (first: Typing, second: Typing) {
  set_time_limit(2m)
  play(() => {
    (admin, refusal) = (signed_in("admin"), "That problem is already on the list.")
    (late, other) = (problem(first.of("came late"), first.of("datang telat")), problem("a", "b"))
    for details in [late, other] { admin.send(Server.problems.add(details)) }
    for twin in [problem(second.of("came late"), "c"), problem("c", second.of("datang telat"))] {
      expect admin.send(Server.problems.add(twin)) fails e and e.message == refusal
      rewording = Server.problems.update(problem_named(admin, "a").id, Edit.of(other, twin))
      expect admin.send(rewording) fails e and e.message == refusal
    }

    // These have the same letters, and read differently.
    admin.send(Server.problems.add(problem(second.of("camel ate"), second.of("telat datang"))))

    retire(admin, late.wording.english)
    admin.send(Server.problems.add(problem(second.of("came late"), "c")))
    expect retire(admin, late.wording.english, false) fails e and e.message == refusal
  })
}

test "a party is refused just when its label reads like another's" (first: Typing, second: Typing) {
  set_time_limit(2m)
  play(() => {
    (admin, refusal) = (signed_in("admin"), "That town already has a partner with this name.")
    for town in ["tanah abang", ""] {
      details = PartyDetails { name: first.of("dapur nenek"), town }
      _ = admin.send(Server.parties.add(:maker, details))
    }

    other = PartyDetails { name: second.of("dapur nenek"), town: second.of("tanah datar") }
    id = admin.send(Server.parties.add(:maker, other))
    for twin in [
      PartyDetails { ..other, town: second.of("tanah abang") },
      PartyDetails { ..other, town: second.stowaway.typed },
      PartyDetails { name: second.of("dapur nenek, tanah abang"), town: "" },
    ] {
      expect admin.send(Server.parties.add(:maker, twin)) fails e and e.message == refusal
      expect admin.send(Server.parties.update(id, Edit.of(other, twin))) fails e
        and e.message == refusal
    }
  })
}
