// The form on which staff rule on a review. Whatever happens around it, it sends what they chose or
// they're stopped to look again.
import test_tabs { BrowserTab, css }
import server/scenarios { TestClient, wait }
import ../share/party_kinds { PartyKind }
import ../share/wording { Wording }
import ./account { end_sessions, joined, sign_in_by_form }
import ./disputes
import ./interruptions { Absence, Fault, ListChange, sign_in_again }
import ./lookups { disputes_seen, problem_named }
import ./main { play }
import ./market {
  Market, charging_to, for_kilat_alone, invite_ani, move_problem, open_market, retire, ruling,
  unrated,
}
import ./people { invited }
import ./replies
import ./reviews { Verdict }
import ./rulings
import ./screens { is_quoted, note_field, press_send, refusals, text_field }

with scenarios, test_tabs

const has_moved_on = "Another ruling or dispute has come. Read it, and then send yours again."

// The kinds of party that the form says would receive the stars.
fn previewed(tab: BrowserTab) -> List<Text> { tab.texts(css(".preview li:has(.rated) small")) }

// ## Filling it in

test "the form starts from the present charges, and shows who would receive the stars" {
  play(() => {
    (market, ani) = (open_market(), invite_ani())
    _ = market.reviewed(joined("dewi"), 2, ["Parcel crushed or wet"])
    expect not market.sari.open_tab("/partners/{market.ids.courier}")
      .is_visible("Rule on this review")
    tab = ani.open_tab("/partners/{market.ids.courier}")
    tab.click("Rule on this review")
    tab.type(note_field, "Bad packing")
    tab.click("Send the ruling")
    expect tab.count(css(".field-error")) == 1 and tab.count(css(".ruling")) == 0

    tab.click("Strike it out")
    expect previewed(tab) == []
    tab.click("Let it stand")
    expect previewed(tab) == ["Courier"]
    tab.click("Charge it afresh")
    expect tab.texts(css(".choice:has(:checked) label")) == ["Parcel crushed or wet"]
    tab.click("Parcel crushed or wet")
    expect previewed(tab) == ["Maker", "Reseller", "Courier"]
    for words in ["Parcel crushed or wet", "Messages went unanswered"] { tab.click(words) }
    tab.type("Who is charged with “Parcel crushed or wet”", "maker")
    expect previewed(tab) == ["Maker", "Reseller"]
    tab.click("Send the ruling")
    expect market.figures()
      == ["2.0 from 1, 0 kept off", "2.0 from 1, 0 kept off", "none from 0, 1 kept off"]
    expect tab.texts(css(".history .ruling > div small, .history p"))
      == ["ani · Mar 1, 2027", "Bad packing"]

    expect tab.value(note_field) == "" and tab.count(css(".news, .preview")) == 0
    tab.click("Charge it afresh")
    expect previewed(tab) == ["Maker", "Reseller"]
    tab.click("Strike it out")
    tab.type(note_field, "Not a real sale")
    tab.click("Send the ruling")
    expect tab.texts(css(".history p")) == ["Not a real sale", "Bad packing"]
  })
}

test "a form that she hasn't begun starts from the charges of a ruling that has come" {
  play(() => {
    market = open_market()
    id = market.reviewed(joined("dewi"), 2, ["Arrived late"])
    tab = market.admin.open_tab("/reviews/{id}")
    market.charge(id, [("Stale or expired", :reseller)])
    wait(3s)
    tab.click("Charge it afresh")
    expect tab.texts(css(".choice:has(:checked) label")) == ["Stale or expired"]
    expect previewed(tab) == ["Reseller"]
  })
}

// ## When the list changes under it

test "an open form follows the list, and keeps a retired problem that the buyer ticked" {
  play(() => {
    market = open_market()
    id = market.reviewed(joined("dewi"), 2, ["Arrived late"])
    tab = market.admin.open_tab("/reviews/{id}")
    tab.click("Charge it afresh")
    tab.click("Stale or expired")
    tab.type(note_field, "Stale too")
    for words in ["Arrived late", "Never arrived"] { retire(market.admin, words) }
    wait(3s)
    expect tab.is_checked("Arrived late (retired)") and not tab.screen().contains("Never arrived")
    tab.click("Send the ruling")
    expect tab.texts(css(".review .charges li"))
      == ["Stale or expired · Dapur Nenek", "Arrived late · Kilat"]
  })
}

test "a problem that's retired after it was ticked in the form is refused, and can be unticked" {
  play(() => {
    market = open_market()
    id = market.reviewed(joined("dewi"), 2, ["Arrived late"])
    tab = market.admin.open_tab("/reviews/{id}")
    for target in ["Charge it afresh", "Stale or expired"] { tab.click(target) }
    tab.type(note_field, "Stale too")
    retire(market.admin, "Stale or expired")
    wait(2s)
    tab.click("Send the ruling")
    expect refusals(tab) == ["That problem isn't on the list."]
    tab.click("Stale or expired (retired)")
    expect previewed(tab) == ["Courier"]
    tab.click("Send the ruling")
    expect tab.texts(css(".review .charges li")) == ["Arrived late · Kilat"]
  })
}

test "a ticked problem keeps its party when a colleague moves it on the list" {
  play(() => {
    (market, ani, crushed) = (open_market(), invite_ani(), "Parcel crushed or wet")
    tab = market.admin.open_tab("/reviews/{market.reviewed(joined("dewi"), 1)}")
    for target in ["Charge it afresh", crushed] { tab.click(target) }
    tab.type(note_field, "The courier crushed it.")
    move_problem(ani, crushed, :maker)
    wait(5s)
    expect tab.value("Who is charged with “{crushed}”") == "courier"
    tab.click("Send the ruling")
    expect market.figures() == for_kilat_alone
      and problem_named(ani, crushed).details.charged_to is :maker
  })
}

// ## When another ruling or a dispute comes

test "if another ruling has come, the form shows it and keeps the note" {
  play(() => {
    (market, ani) = (open_market(), invite_ani())
    id = market.reviewed(joined("dewi"), 2)
    market.rule(id, :stand, "An old one")
    tab = ani.open_tab("/reviews/{id}")
    tab.click("Charge it afresh")
    tab.click("Arrived late")
    tab.type(note_field, "Late")
    if each(true, false) {
      market.charge(id, [("Stale or expired", :maker)], "Stale")
      wait(2s)
      tab.click("Send the ruling")
    } else {
      tab.set_network(:late_request(1s))
      tab.click("Send the ruling")
      market.charge(id, [("Stale or expired", :maker)], "Stale")
      wait(3s)
      tab.set_network(:ok)
    }

    expect refusals(tab) == [has_moved_on] and tab.value(note_field) == "Late"
    expect tab.texts(css(".news p")) == ["Stale"] and tab.count(css(".history .ruling")) == 2
    expect previewed(tab) == ["Courier"]
    tab.click("Send the ruling")
    expect tab.texts(css(".history p")) == ["Late", "Stale", "An old one"]
    expect tab.texts(css(".review li:has(.rated) small")) == ["Courier"]
  })
}

test "a second dispute stops an open form once, and one ruling answers both" {
  play(() => {
    market = open_market()
    (id, budi) = (market.reviewed(joined("dewi"), 1), market.invite_budi())
    market.sari.send(Server.disputes.add(id, market.ids.reseller, "Not mine."))
    tab = market.admin.open_tab("/disputes")
    for target in ["Rule on this review", "Let it stand"] { tab.click(target) }
    tab.type(note_field, "Nobody knows.")

    // The page may or may not have heard of the second dispute by the time of the press.
    is_heard = each(true, false)
    if not is_heard {
      tab.set_network(:late_request(1s))
      tab.click("Send the ruling")
    }

    budi.send(Server.disputes.add(id, market.ids.courier, "Nor mine."))
    wait(3s)
    tab.set_network(:ok)
    if is_heard { tab.click("Send the ruling") }
    expect market.waiting() == 1 and tab.texts(css(".nav-count")) == ["1"]
    expect refusals(tab) == [has_moved_on] and tab.count(css(".ruling")) == 0
    expect tab.texts(css("form .news p")) == ["Nor mine."]
      and tab.value(note_field) == "Nobody knows."

    tab.click("Send the ruling")
    expect disputes_seen(market.admin, market.ids.maker)
      == [("Not mine.", false), ("Nor mine.", false)]
    expect market.waiting() == 0 and tab.count(css(".nav-count")) == 0
  })
}

test "a striking out that comes while the admin hides the comment stops her ruling once" {
  play(() => {
    (market, ani) = (open_market(), invite_ani())
    id = market.reviewed(joined("dewi"), 1, ["Arrived late"], "Nine days.")
    tab = market.admin.open_tab("/reviews/{id}")
    for target in ["Charge it afresh", "Stale or expired"] { tab.click(target) }
    tab.type(note_field, "Stale too")
    tab.set_network(:late_request(2s))
    tab.click("Hide this comment")
    ani.send(ruling(ani, id, :strike, "Not a real sale"))
    wait(10s)
    tab.set_network(:ok)
    tab.click("Send the ruling")
    expect refusals(tab) == [has_moved_on] and market.figures() == unrated
    expect tab.texts(css(".news p")) == ["Not a real sale"] and tab.value(note_field) == "Stale too"
    expect tab.is_checked("Arrived late") and tab.is_checked("Stale or expired")

    tab.click("Send the ruling")
    expect market.figures()
      == ["1.0 from 1, 0 kept off", "none from 0, 1 kept off", "1.0 from 1, 0 kept off"]
    expect tab.texts(css(".history p")) == ["Stale too", "Not a real sale"]
  })
}

test "a dispute stops a ruling once, though the admin has removed a reply since" {
  set_time_limit(2m)
  play(() => {
    market = open_market()
    budi = market.invite_budi()
    id = market.reviewed(joined("dewi"), 1, ["Arrived late"])
    budi.send(Server.replies.add(id, market.ids.courier, "Sorry."))
    tab = market.admin.open_tab("/reviews/{id}")
    tab.click("Let it stand")
    tab.type(note_field, "It was late.")
    budi.send(Server.disputes.add(id, market.ids.courier, "The road was flooded."))
    wait(11m)
    for target in ["Remove this reply", "Remove", "Send the ruling"] { tab.click(target) }
    expect refusals(tab) == [has_moved_on]
    expect disputes_seen(budi, market.ids.courier) == [("The road was flooded.", true)]

    tab.click("Send the ruling")
    expect disputes_seen(budi, market.ids.courier) == [("The road was flooded.", false)]
  })
}

test "a striking out that comes while Ani is signed out stops her ruling" {
  play(() => {
    (market, ani) = (open_market(), invite_ani())
    id = market.reviewed(joined("dewi"), 1)
    tab = ani.open_tab("/reviews/{id}")
    for target in ["Charge it afresh", "Arrived late"] { tab.click(target) }
    tab.type(note_field, "It was late.")
    end_sessions("ani")
    wait(5s)
    market.rule(id, :strike)
    sign_in_by_form(tab, "ani", "a-password")
    wait(2s)
    tab.click("Send the ruling")
    expect refusals(tab) == [has_moved_on] and market.figures() == unrated
  })
}

// ## Leaving it and coming back

// Returns her tab, once she has given a late parcel to the maker.
fn Market.begin_ruling(self) -> BrowserTab {
  tab = @admin.open_tab("/reviews/{@reviewed(joined("dewi"), 1)}")
  for target in ["Charge it afresh", "Arrived late"] { tab.click(target) }
  tab.type("Who is charged with “Arrived late”", "maker")
  tab.type(note_field, "Sent late")
  tab
}

test "an unsent ruling returns whole after a reload" {
  play(() => {
    tab = open_market().begin_ruling()
    wait(2s)
    tab.reload()
    wait(2s)
    expect previewed(tab) == ["Maker"] and tab.value(note_field) == "Sent late"
  })
}

test "an unsent ruling returns whole in the other language" {
  play(() => {
    market = open_market()
    tab = market.begin_ruling()
    for target in ["Your account", "Bahasa Indonesia"] { tab.click(target) }
    while not tab.address().starts_with("/reviews") { tab.back() }
    expect tab.value(css(".choice select")) == "maker" and tab.value(css("textarea")) == "Sent late"
    tab.click(css("form .primary"))
    expect tab.texts(css(".review .charges li")) == ["Datang terlambat · Dapur Nenek"]
  })
}

test "an unsent ruling returns whole after she rewords its problem" {
  play(() => {
    market = open_market()
    tab = market.begin_ruling()
    for target in ["Problems", "Edit Arrived late"] { tab.click(target) }
    tab.type("In English", "Came late")
    tab.click("Save")
    tab.back()
    wait(3s)
    expect tab.value("Who is charged with “Came late”") == "maker"
    expect tab.value(note_field) == "Sent late"
    tab.click("Send the ruling")
    expect tab.texts(css(".review .charges li")) == ["Came late · Dapur Nenek"]
  })
}

test "an unsent ruling waits in its own form while she rules on another review" {
  play(() => {
    (market, dewi) = (open_market(), joined("dewi"))
    (first, second) = (market.reviewed(dewi, 1), market.reviewed(dewi, 2))
    tab = market.admin.open_tab("/reviews/{first}")
    for target in ["Charge it afresh", "Arrived late"] { tab.click(target) }
    tab.type(note_field, "It was late.")

    tab.visit("/reviews/{second}")
    expect tab.count(css("form :checked")) == 0 and tab.value(note_field) == ""
    tab.click("Strike it out")
    tab.type(note_field, "Not a real sale")
    tab.click("Send the ruling")

    tab.visit("/reviews/{first}")
    expect tab.is_checked("Arrived late") and tab.value(note_field) == "It was late."
    tab.click("Send the ruling")
    expect market.figures() == for_kilat_alone
  })
}

// ## Against a model, through drawn steps

type News = struck_out | let_stand | charged(Fault, PartyKind) | disputed(PartyKind)

// One review, its three parties' workers, and a colleague of the admin's.
data Office { market: Market, id: Text, ani: TestClient, workers: List<TestClient> }

fn open_office() -> Office {
  market = open_market()
  id = market.reviewed(joined("dewi"), 1, ["Arrived late"], "Nine days.")
  workers = PartyKind.all.map(kind => invited(kind.name, party_id: market.ids.of(kind)).0)
  workers[Int(PartyKind.courier)].send(Server.replies.add(id, market.ids.courier, "Sorry."))
  Office { market, id, ani: invite_ani(), workers }
}

// Returns false if it's refused, as a second dispute is.
fn Office.bring(self, news: News?) -> Bool {
  (sender, call) = match news else return false {
    :struck_out => (@ani, ruling(@ani, @id, :strike))
    :let_stand => (@ani, ruling(@ani, @id, :stand))
    :charged(fault, kind) => (
      @ani,
      ruling(@ani, @id, charging_to(@ani, [(fault.now(@ani).details.wording.english, kind)])),
    )
    :disputed(kind) =>
      (@workers[Int(kind)], Server.disputes.add(@id, @market.ids.of(kind), "Not ours."))
  }

  sender.post_call(call).status() == 200
}

fn Office.has_note(self, note: Str) -> Bool {
  @ani.send(Server.rulings.case(@id)).rulings.any(it => it.ruling.note == note)
}

type StaffStep =
  | choose(Verdict)
  | tick(Fault)
  | give(Fault, PartyKind)
  | change_list(ListChange)
  | come(News)
  | leave(Absence, change: ListChange?, news: News?)
  | hide_or_show_slowly(meanwhile: News?)
  | remove_reply_much_later
  | sign_in_again(meanwhile: News?)
  | send_if_behind

type StaffSteps = List<StaffStep> where it.size <= 6

// `parties` has each Fault's, or none if that isn't ticked.
data Chosen { verdict: Verdict, parties: List<PartyKind?>, note: Text }

fn verdict_box(verdict: Verdict) -> Text { css("[name=verdict][value={verdict.name}]") }

// Finds a control in this problem's row, in either language, if the form has that row.
fn Office.control(self, tab: BrowserTab, fault: Fault, tag: Str) -> Text? {
  Wording { english, indonesian } = fault.now(@ani).details.wording
  labels = tab.texts(css(".choice label"))
  at = try labels.find_where(it => it.starts_with(english) or it.starts_with(indonesian))
  css(".choice:nth-of-type({at + 1}) {tag}")
}

// Returns the party that's now charged with this problem, if there is one.
fn Office.present_party(self, fault: Fault) -> PartyKind? {
  (review, id) = (@ani.send(Server.rulings.case(@id)).review, fault.now(@ani).id)
  charges = if review.ruling is some(latest) { latest.charges else [] } else { review.complaints }
  charges.first_where(it => it.problem_id == id)?.charged_to
}

fn Office.fill_in(self, tab: BrowserTab, note: Str) -> Chosen {
  tab.click(verdict_box(:charge))
  tab.type(css(text_field), note)
  Chosen { verdict: :charge, parties: Fault.all.map(it => @present_party(it)), note }
}

fn Office.expect_shown(self, tab: BrowserTab, chosen: Chosen) {
  expect tab.is_checked(verdict_box(chosen.verdict)) and tab.value(css(text_field)) == chosen.note
  if chosen.verdict is not :charge { return }
  expect chosen.parties == Fault.all.map(fault => {
    if not tab.is_checked(try @control(tab, fault, "input")) { return none }
    PartyKind.from_name(tab.value(try @control(tab, fault, "select")))
  })
}

test "a ruling keeps what she chose, and is stopped once by any other ruling or dispute" (
  steps: StaffSteps,
) {
  set_time_limit(5m)
  play(() => {
    office = open_office()
    tab = office.market.admin.open_tab("/reviews/{office.id}")
    var chosen = office.fill_in(tab, "Hers")

    // She's behind until she has been stopped, or has a new form.
    var has_news = false, is_behind = false
    for i, step in steps + [StaffStep.send_if_behind] {
      var is_news = false
      match step {
        :choose(verdict) => {
          tab.click(verdict_box(verdict))
          chosen.verdict = verdict
        }
        :tick(fault) => if office.control(tab, fault, "input") is some(box) {
          tab.click(box)
          chosen.parties[Int(fault)] = if chosen.parties[Int(fault)] is none {
            office.present_party(fault) else fault.now(office.ani).details.charged_to
          } else {
            none
          }
        }
        :give(fault, kind) => if office.control(tab, fault, "select") is some(select) {
          if chosen.parties[Int(fault)] is none { continue }
          tab.type(select, kind.name)
          chosen.parties[Int(fault)] = kind
        }
        :change_list(change) => change.make(office.ani)
        :come(news) => is_news = office.bring(news)
        :leave(absence, change, news) => {
          absence.take_place(tab, () => {
            if change is some(made) { made.make(office.ani) }
            if office.bring(news) { has_news = true }
          })

          if has_news {
            expect tab.count(css("form :checked")) == 0 and tab.value(css(text_field)) == ""
            expect is_quoted(tab, chosen.note)
            chosen = office.fill_in(tab, "Again {i}")
            (has_news, is_behind) = (false, false)
          }
        }
        :hide_or_show_slowly(meanwhile) => {
          tab.set_network(:late_request(2s))
          tab.click(css(".review > .words + .row button"))
          is_news = office.bring(meanwhile)
          wait(10s)
          tab.set_network(:ok)
        }
        :remove_reply_much_later => if tab.count(css(".reply")) > 0 {
          wait(11m)
          for target in [".reply button", "dialog .danger"] { tab.click(css(target)) }
        }
        :sign_in_again(meanwhile) =>
          sign_in_again(tab, "admin", () => { is_news = office.bring(meanwhile) })
        :send_if_behind => if is_behind {
          press_send(tab)
          expect not office.has_note(chosen.note)
          is_behind = false
        }
      }

      if is_news { (has_news, is_behind) = (true, true) }
      wait(3s)
      office.expect_shown(tab, chosen)
    }

    // A test above has what happens if a problem that she ticked is still retired.
    for fault in Fault.all {
      if fault.now(office.ani).is_retired { ListChange.retire(fault).make(office.ani) }
    }

    press_send(tab)
    saved = office.ani.send(Server.rulings.case(office.id)).review.ruling
    expect saved?.verdict == chosen.verdict and saved?.note == chosen.note
    if chosen.verdict is :charge {
      expect Fault.all.map(it => office.present_party(it)) == chosen.parties
    }
  })
}
