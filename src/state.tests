// These tests break each rule in `State.rules` on purpose. The mutations never do, so nothing else
// would notice if a rule were weakened or removed.

// Sari works for the reseller, and has sold Dewi some sambal. Dewi has reviewed her coffee, which
// Budi, who works for the courier, brought late.
fn sample_state() -> State {
  var sample = State {}
  for kind in PartyKind.all { sample.parties.insert(kind.name, party(kind)) }
  sample.problems.insert("late", late)
  sample.list_history.insert("1", ListChange {
    at: Moment.epoch(),
    staff_id: "staff",
    was: none,
    became: late,
    problem_id: "late",
  })

  sample.workplaces.insert("sari", "reseller")
  sample.workplaces.insert("budi", "courier")
  sample.mailboxes.insert("dewi", mailbox.of("dewi@example.com"))
  sell(edit sample, "sambal", sambal)
  sell(edit sample, "coffee", Sale { ..sambal, item: "Coffee" })
  sample.reviews.insert("coffee", two_stars)
  sample
}

fn sell(edit db: State, id: Str, sale: Sale, owner: Str = "reseller", buyer: Contact = dewi) {
  db.sales.put(id, sale)
  db.contacts.put(id, Private(owner, buyer))
}

const dewi = Contact { name: "Dewi", email: "dewi@example.com" }

const sambal = Sale {
  item: "Sambal",
  parties: Trio { maker: "maker", reseller: "reseller", courier: "courier" },
  buyer: mailbox.of("dewi@example.com"),
  recorded_at: Moment.epoch(),
}

const late = Problem {
  wording: Wording { english: "Late", indonesian: "Terlambat" },
  charged_to: :courier,
}

const lateness = Complaint { problem_id: "late", wording: late.wording, charged_to: :courier }

const two_stars = Review {
  parties: sambal.parties,
  stars: 2,
  complaints: [lateness],
  comment: "",
  written_at: Moment.epoch(),
}

fn party(kind: PartyKind) -> Party { Party { kind, name: "Someone", town: "" } }

// Returns the name of the rule that this edit breaks, or "" if it's allowed. Only the user called
// "staff" is on the staff.
fn broken_by(user_id: Str, make_edit: fn(edit State)) -> Text {
  broken_from(sample_state(), user_id, make_edit)
}

fn broken_from(before: State, user_id: Str, make_edit: fn(edit State)) -> Text {
  role = if user_id == "staff" { Role.staff } else { Role.member }
  var after = copy before, tx = saved_state.fake_tx(user_id, Moment.epoch(), role.rank())
  make_edit(edit after)
  saved_state.run_rules(before, after, edit tx)
  if tx.broken_rule is some(rule) { "{rule.text()}" } else { "" }
}

test "only staff can set someone else's name" {
  expect broken_by(each("ann", "staff"), db => db.names.put("ann", "Ann")) == ""
  expect broken_by("bo", db => db.names.put("ann", "Ann"))
    == "only staff can set someone else's name"
}

test "only staff change the parties" {
  expect broken_by("staff", db => db.parties.put("new", party(:maker))) == ""
  expect broken_by("ann", db => db.parties.put("new", party(:maker)))
    == "only staff change the parties"
}

test "a party is never removed, and keeps its kind" {
  rule = "a party is never removed, and keeps its kind"
  expect broken_by("staff", db => db.parties.remove("maker")) == rule
  expect broken_by("staff", db => db.parties.put("maker", party(:courier))) == rule
}

test "only staff say who works for whom" {
  expect broken_by("staff", db => db.workplaces.put("ann", "maker")) == ""
  expect broken_by("ann", db => db.workplaces.put("ann", "maker"))
    == "only staff say who works for whom"
}

// As `broken_by`, for a change that also gives Ann a role. She has the parties `was` and `now` on
// either side of it.
fn broken_for_ann(role: Role, was: Text?, now: Text?) -> Text {
  var tx = saved_state.fake_tx("staff", Moment.epoch(), Role.admin.rank())
  id = members.add_account(edit tx, "ann@example.com", members.no_password(), database).id
  members.set_role(edit tx, id, role.rank(), members.allowed_by_app(), database)
  var before = sample_state(), after = sample_state()
  if was is some(party_id) { before.workplaces.put(id, party_id) }
  if now is some(party_id) { after.workplaces.put(id, party_id) }
  saved_state.run_rules(before, after, edit tx)
  if tx.broken_rule is some(rule) { "{rule.text()}" } else { "" }
}

test "staff are never given a party" {
  was: Text? = each(none, "maker")
  expect broken_for_ann(:member, was, "courier") == ""
  expect broken_for_ann(each(:staff, :admin), was, "courier") == "staff are never given a party"
}

test "a party's worker is never made staff" {
  role = each(Role.staff, Role.admin)
  expect broken_for_ann(:member, "courier", "courier") == ""
  expect broken_for_ann(role, "courier", none) == ""
  expect broken_for_ann(role, "courier", "courier") == "a party's worker is never made staff"
}

const moved = Problem { ..late, charged_to: :maker }

const true_entry = ListChange {
  at: Moment.epoch(),
  staff_id: "staff",
  was: late,
  became: moved,
  problem_id: "late",
}

fn move_late(edit db: State, entry: ListChange) {
  db.problems.put("late", moved)
  db.list_history.put("2", entry)
}

test "only staff change the list of problems" {
  expect broken_by("staff", db => move_late(edit db, true_entry)) == ""
  expect broken_by("ann", db => db.problems.put(each("late", "new"), moved))
    == "only staff change the list of problems"
}

test "a problem is never removed" {
  expect broken_by("staff", db => db.problems.remove("late")) == "a problem is never removed"
}

test "the list's history is never rewritten" {
  rule = "the list's history is never rewritten"
  expect broken_by("staff", db => db.list_history.remove("1")) == rule
  expect broken_by("staff", db => db.list_history.put("1", true_entry)) == rule
}

test "each change to the list is in its history" {
  rule = "each change to the list is in its history"
  reworded = Problem { ..late, wording: Wording { ..late.wording, english: "Slow" } }
  for changed in [moved, reworded, Problem { ..late, is_retired: true }] {
    expect broken_by("staff", db => db.problems.put("late", changed)) == rule
  }

  expect broken_by("staff", db => db.problems.put("new", late)) == rule
  expect broken_by("staff", db => move_late(edit db, ListChange { ..true_entry, problem_id: "x" }))
    == rule
}

test "the history says what changed, who changed it and when" {
  rule = "the history says what changed, who changed it and when"
  expect broken_by("staff", db => db.list_history.put("2", true_entry)) == rule
  no_change = ListChange { ..true_entry, became: late }
  expect broken_by("staff", db => db.list_history.put("2", no_change)) == rule
  forged = each(
    no_change,
    ListChange { ..true_entry, was: none },
    ListChange { ..true_entry, staff_id: "ann" },
    ListChange { ..true_entry, at: Moment.epoch() - 1h },
  )
  expect broken_by("staff", db => move_late(edit db, forged)) == rule
}

test "an account's mailbox is the one that it signs in with" {
  expect broken_by(each("ann", "staff"), db => db.mailboxes.put("ann", sambal.buyer))
    == "an account's mailbox is the one that it signs in with"
}

test "only a reseller's own people record its sales" {
  expect broken_by("sari", db => sell(edit db, "new", sambal)) == ""
  expect broken_by(each("dewi", "staff"), db => sell(edit db, "new", sambal))
    == "only a reseller's own people record its sales"
}

test "a new sale has an active party of each kind" {
  rule = "a new sale has an active party of each kind"
  odd = Sale { ..sambal, parties: Trio { ..sambal.parties, courier: each("maker", "nobody") } }
  expect broken_by("sari", db => sell(edit db, "new", odd)) == rule
  for kind in PartyKind.all {
    var before = sample_state()
    before.parties.put(kind.name, Party { ..party(kind), is_paused: true })
    expect broken_from(before, "sari", db => sell(edit db, "new", sambal)) == rule
  }
}

test "a sale is dated when it's recorded" {
  misdated = Sale { ..sambal, recorded_at: each(Moment.epoch() + 1h, Moment.epoch() - 1h) }
  expect broken_by("sari", db => sell(edit db, "new", misdated))
    == "a sale is dated when it's recorded"
}

test "a sale has its own buyer's details, which belong to its reseller" {
  rule = "a sale has its own buyer's details, which belong to its reseller"
  bo = Contact { ..dewi, email: "bo@example.com" }
  expect broken_by("sari", db => sell(edit db, "new", sambal, buyer: bo)) == rule
  expect broken_by("sari", db => sell(edit db, "new", sambal, owner: "maker")) == rule
  expect broken_by("sari", db => db.sales.put("new", sambal)) == rule
  expect broken_by("sari", db => db.contacts.put("new", Private("reseller", dewi))) == rule
}

test "a sale is never removed or rewritten" {
  (user, rule) = (each("sari", "staff"), "a sale is never removed or rewritten")
  expect broken_by(user, db => db.sales.remove("sambal")) == rule
  expect broken_by(user, db => db.contacts.remove("sambal")) == rule
  expect broken_by(user, db => db.sales.put("sambal", Sale {
    ..sambal,
    buyer: mailbox.of("a@b.id"),
  })) == rule
}

test "only the named buyer reviews a sale" {
  rule = "only the named buyer reviews a sale"
  expect broken_by("dewi", db => db.reviews.put("sambal", two_stars)) == ""
  expect broken_by(each("sari", "staff", ""), db => db.reviews.put("sambal", two_stars)) == rule
  expect broken_by("dewi", db => db.reviews.put("unsold", two_stars)) == rule
}

test "a sale is reviewed once, and for good" {
  rule = "a sale is reviewed once, and for good"
  expect broken_by("dewi", db => db.reviews.put("coffee", Review { ..two_stars, stars: 5 })) == rule
  expect broken_by("dewi", db => db.reviews.remove("coffee")) == rule
}

test "a review rates the parties of its own sale" {
  astray = Review { ..two_stars, parties: Trio { ..sambal.parties, courier: "another" } }
  expect broken_by("dewi", db => db.reviews.put("sambal", astray))
    == "a review rates the parties of its own sale"
}

test "each problem is charged as the list says" {
  forged =
    each(Complaint { ..lateness, charged_to: :reseller }, Complaint { ..lateness, problem_id: "x" })
  review = Review { ..two_stars, complaints: [lateness, forged] }
  expect broken_by("dewi", db => db.reviews.put("sambal", review))
    == "each problem is charged as the list says"
}

test "nobody reviews the party that they work for" {
  var before = sample_state()
  before.workplaces.put("dewi", each("maker", "reseller", "courier"))
  expect broken_from(before, "dewi", db => db.reviews.put("sambal", two_stars))
    == "nobody reviews the party that they work for"
}

test "a canceled sale stays canceled, and has no review" {
  rule = "a canceled sale stays canceled, and has no review"
  expect broken_by("staff", db => db.cancellations.put("coffee", :staff)) == rule

  var before = sample_state()
  before.cancellations.put("sambal", :reseller)
  expect broken_from(before, "dewi", db => db.reviews.put("sambal", two_stars)) == rule
  expect broken_from(before, "staff", db => db.cancellations.remove("sambal")) == rule
}

test "only the buyer, staff, or the reseller within 15 minutes, cancel a sale, in their own name" {
  rule =
    "only the buyer, staff, or the reseller within 15 minutes, cancel a sale, in their own name"
  var before = sample_state()
  before.sales.put("sambal", Sale { ..sambal, recorded_at: Moment.epoch() - 15m + 1ms })
  before.sales.put("old", Sale { ..sambal, recorded_at: Moment.epoch() - each(15m, 24h) })
  allowed: [(Str, Str, Canceler)] = [
    ("dewi", "sambal", :buyer),
    ("dewi", "old", :buyer),
    ("staff", "sambal", :staff),
    ("staff", "old", :staff),
    ("sari", "sambal", :reseller),
  ]

  (user, id) = (each("dewi", "sari", "staff", "budi", "bo", ""), each("sambal", "old", "unsold"))
  for saved_as in Canceler.all {
    expect broken_from(before, user, db => db.cancellations.put(id, saved_as))
      == if allowed.has((user, id, saved_as)) { "" } else { rule }
  }
}

const apology = Reply { text: "Sorry.", written_at: Moment.epoch() }

test "only a party's own people reply in its name" {
  rule = "only a party's own people reply in its name"
  key: (Text, Text) = ("coffee", "courier")
  expect broken_by("budi", db => db.replies.put(key, apology)) == ""
  expect broken_by(each("sari", "staff"), db => db.replies.put(key, apology)) == rule

  var before = sample_state()
  before.replies.put(key, apology)
  expect broken_from(before, each("budi", "staff"), db => db.replies.remove(key)) == ""
  expect broken_from(before, each("sari", "dewi"), db => db.replies.remove(key)) == rule
  expect broken_from(before, "staff", db => db.replies.put(key, Reply { ..apology, text: "No." }))
    == rule
}

test "a party only replies to a review whose stars it received" {
  var before = sample_state()
  before.workplaces.put("wati", "rival")
  (user, id, party_id) = each(
    ("sari", "coffee", "reseller"),  // The stars went to the courier alone.
    ("wati", "coffee", "rival"),     // She took no part in the sale.
    ("budi", "sambal", "courier"),   // It has no review yet.
  )
  expect broken_from(before, user, db => db.replies.put((id, party_id), apology))
    == "a party only replies to a review whose stars it received"
}

test "only staff hide a comment, in their own name" {
  rule = "only staff hide a comment, in their own name"
  expect broken_by("staff", db => db.hidden_comments.put("coffee", "staff")) == ""
  expect broken_by("staff", db => db.hidden_comments.put("coffee", "ann")) == rule
  expect broken_by("sari", db => db.hidden_comments.put("coffee", each("staff", "sari"))) == rule

  var before = sample_state()
  before.hidden_comments.put("coffee", "ann")
  expect broken_from(before, "staff", db => db.hidden_comments.remove("coffee")) == ""
  expect broken_from(before, "dewi", db => db.hidden_comments.remove("coffee")) == rule
}

test "only staff hide an item, in their own name" {
  rule = "only staff hide an item, in their own name"
  expect broken_by("staff", db => db.hidden_items.put("coffee", "staff")) == ""
  expect broken_by("staff", db => db.hidden_items.put("coffee", "ann")) == rule
  expect broken_by("sari", db => db.hidden_items.put("coffee", each("staff", "sari"))) == rule

  var before = sample_state()
  before.hidden_items.put("coffee", "ann")
  expect broken_from(before, "staff", db => db.hidden_items.remove("coffee")) == ""
  expect broken_from(before, "sari", db => db.hidden_items.remove("coffee")) == rule
}

// ## Rulings

const struck = Ruling {
  id: "1",
  verdict: :strike,
  charges: none,
  note: "Not a real sale",
  staff_id: "staff",
  at: Moment.epoch(),
}

const packing = Complaint { ..lateness, charged_to: :maker }
const recharged = Ruling { ..struck, id: "2", verdict: :charge, charges: [packing] }

fn ruled(ruling: Ruling?) -> Review { Review { ..two_stars, ruling } }

fn struck_state() -> State {
  var sample = sample_state()
  sample.reviews.put("coffee", ruled(struck))
  sample
}

// Replaces `struck` with this ruling.
fn rule_again(edit db: State, ruling: Ruling, kept: Ruling = struck) {
  db.reviews.put("coffee", ruled(ruling))
  db.earlier_rulings.put(("coffee", kept.id), kept)
}

// What the maker, the reseller and the courier receive, with 0 for nothing.
fn shares(review: Review) -> List<Int> {
  PartyKind.all.map(kind => Int(review.stars_for(kind) else 0))
}

expect shares(ruled(none)) == [0, 0, 2]
expect shares(ruled(recharged)) == [2, 0, 0]
expect shares(ruled(Ruling { ..recharged, charges: [] })) == [2, 2, 2]
expect shares(ruled(struck)) == [0, 0, 0]

test "only staff rule, in their own name" {
  rule = "only staff rule, in their own name"
  expect broken_by("staff", db => db.reviews.put("coffee", ruled(struck))) == ""
  user = each("dewi", "budi", "bo", "")
  expect broken_by(user, db => db.reviews.put("coffee", ruled(Ruling { ..struck, staff_id: user })))
    == rule
  for forged in [
    Ruling { ..struck, staff_id: "ann" },
    Ruling { ..struck, at: Moment.epoch() - 1h },
  ] {
    expect broken_by("staff", db => db.reviews.put("coffee", ruled(forged))) == rule
  }

  expect broken_by("dewi", db => db.reviews.put("sambal", ruled(struck))) == rule
  expect broken_from(struck_state(), "staff", db => db.reviews.put("coffee", two_stars)) == rule
}

test "a ruling changes nothing that the buyer wrote" {
  review = ruled(recharged)
  changed = each(
    Review { ..review, stars: 5 },
    Review { ..review, complaints: [packing] },
    Review { ..review, comment: "Fine." },
    Review { ..review, written_at: Moment.epoch() + 1h },
    Review { ..review, parties: Trio { ..sambal.parties, courier: "another" } },
  )
  expect broken_by("staff", db => db.reviews.put("coffee", changed))
    == "a sale is reviewed once, and for good"
}

test "nobody rules on a review in which they have a part" {
  var before = sample_state()
  party_id = each("maker", "reseller", "courier")
  match each("wrote", "works", "disputed") {
    "wrote" => before.mailboxes.put("staff", sambal.buyer)
    "works" => before.workplaces.put("staff", party_id)
    else => before.disputes.put(("coffee", party_id), dispute_by("staff", party_id))
  }

  expect broken_from(before, "staff", db => db.reviews.put("coffee", ruled(struck)))
    == "nobody rules on a review in which they have a part"
}

test "a ruling leaves its review as its verdict says" {
  rule = "a ruling leaves its review as its verdict says"
  (verdict, charges): (Verdict, List<Complaint>?) =
    (each(:stand, :charge, :strike), each(none, [], [lateness], [packing]))
  ruling = Ruling { ..recharged, verdict, charges }
  (fits_first, fits_after_strike) = match verdict {
    :stand => (charges == [lateness], charges is none)
    :charge => (charges is not none, charges is not none)
    :strike => (charges is none, charges is none)
  }

  expect broken_by("staff", db => db.reviews.put("coffee", ruled(ruling)))
    == if fits_first { "" } else { rule }
  expect broken_from(struck_state(), "staff", db => rule_again(edit db, ruling))
    == if fits_after_strike { "" } else { rule }
}

test "a ruling is never changed or removed" {
  (rule, reworded) = ("a ruling is never changed or removed", Ruling { ..struck, note: "Hm." })
  var before = struck_state()
  expect broken_from(before, "staff", db => db.reviews.put("coffee", ruled(recharged))) == rule
  expect broken_from(before, "staff", db => db.reviews.put("coffee", ruled(reworded))) == rule
  expect broken_from(before, "staff", db => rule_again(edit db, recharged, kept: reworded)) == rule
  expect broken_from(before, "staff", db => db.earlier_rulings.put(("coffee", "1"), struck)) == rule

  rule_again(edit before, recharged)
  expect broken_from(before, "staff", db => db.earlier_rulings.remove(("coffee", "1"))) == rule
  expect broken_from(before, "staff", db => db.earlier_rulings.put(("coffee", "1"), reworded))
    == rule
}

test "the right to reply follows a ruling" {
  var before = sample_state()
  before.reviews.put("coffee", ruled(each(struck, recharged)))
  expect broken_from(before, "budi", db => db.replies.put(("coffee", "courier"), apology))
    == "a party only replies to a review whose stars it received"
}

// ## Disputes

fn dispute_by(user_id: Str, party_id: Str, reason: Reason = "It was on time.") -> Dispute {
  Dispute { reason: Private(party_id, reason), user_id, written_at: Moment.epoch() }
}

const courier_waits = Waiting { since: Moment.epoch(), party_ids: ["courier"] }

fn add_dispute(edit db: State, party_id: Str, dispute: Dispute) {
  db.disputes.put(("coffee", party_id), dispute)
  db.waiting.put("coffee", Waiting { ..courier_waits, party_ids: [party_id] })
}

fn disputed_state() -> State {
  var sample = sample_state()
  add_dispute(edit sample, "courier", dispute_by("budi", "courier"))
  sample
}

test "a dispute is never changed or removed" {
  (user, rule) = (each("budi", "staff"), "a dispute is never changed or removed")
  second = dispute_by("budi", "courier", "It was early.")
  expect broken_from(disputed_state(), user, db => add_dispute(edit db, "courier", second)) == rule
  expect broken_from(disputed_state(), user, db => db.disputes.remove(("coffee", "courier")))
    == rule
}

test "only the people of a party that receives the stars dispute, in its name" {
  rule = "only the people of a party that receives the stars dispute, in its name"
  fair = dispute_by("budi", "courier")
  expect broken_by("budi", db => add_dispute(edit db, "courier", fair)) == ""
  expect broken_from(struck_state(), "budi", db => add_dispute(edit db, "courier", fair)) == rule
  for (user, party_id) in [("sari", "reseller"), ("sari", "courier"), ("staff", "courier")] {
    expect broken_by(user, db => add_dispute(edit db, party_id, dispute_by(user, party_id))) == rule
  }

  forged = each(dispute_by("bo", "courier"), dispute_by("budi", "maker"), Dispute {
    ..fair,
    written_at: Moment.epoch() - 1h,
  })

  expect broken_by("budi", db => add_dispute(edit db, "courier", forged)) == rule
}

test "a dispute is open until the next ruling" {
  rule = "a dispute is open until the next ruling"
  fair = dispute_by("budi", "courier")
  expect broken_by("budi", db => db.disputes.put(("coffee", "courier"), fair)) == rule
  expect broken_by("budi", db => db.waiting.put("coffee", courier_waits)) == rule
  for forged in [
    Waiting { ..courier_waits, since: Moment.epoch() - 1h },
    Waiting { ..courier_waits, party_ids: ["maker", "courier"] },
  ] {
    expect broken_by("budi", db => {
      add_dispute(edit db, "courier", fair)
      db.waiting.put("coffee", forged)
    }) == rule
  }

  var before = disputed_state()
  expect broken_from(before, "staff", db => db.waiting.remove("coffee")) == rule
  expect broken_from(before, "staff", db => db.reviews.put("coffee", ruled(struck))) == rule
  expect broken_from(before, "staff", db => {
    db.reviews.put("coffee", ruled(struck))
    db.waiting.remove("coffee")
  }) == ""

  before.waiting.remove("coffee")
  expect broken_from(before, "budi", db => db.waiting.put("coffee", courier_waits)) == rule
}
