// Whatever happens around an open form, it sends what its writer chose or is stopped. These tests
// draw the steps.
import calls { Edit, Seen }
import test_tabs { BrowserTab, css }
import server/scenarios { TestClient, wait }
import ../share/party_kinds { PartyKind }
import ../share/wording { Wording }
import ./account { end_sessions, joined }
import ./disputes
import ./main { play }
import ./market { Market, charging_to, invite_ani, open_market, retire, ruling }
import ./people { invited }
import ./problems { Problem, ProblemDetails }
import ./replies
import ./reviews { Verdict }
import ./rulings
import ./sales
import ./screens { is_quoted }

with scenarios, test_tabs

// Two problems are enough, and with so few, the steps often meet at one.
table Fault | position: Size {
  stale     | 1
  late      | 6
}

fn Fault.now(self, member: TestClient) -> Problem {
  copy member.send(Server.problems.list())[@position]
}

// Making one of these twice leaves the list as it was.
type ListChange = move(Fault) | reword(Fault) | retire(Fault)

fn ListChange.make(self, staff: TestClient) {
  (:move(fault) | :reword(fault) | :retire(fault)) = self
  problem = fault.now(staff)
  ProblemDetails { wording, charged_to } = problem.details
  if self is :retire(_) {
    staff.send(Server.problems.set_retired(Seen.of(problem), not problem.is_retired))
  } else {
    details = if self is :move(_) {
      ProblemDetails { wording, charged_to: if charged_to is :maker { :courier } else { :maker } }
    } else {
      swapped = Wording { english: wording.indonesian, indonesian: wording.english }
      ProblemDetails { wording: swapped, charged_to }
    }

    _ = staff.send(Server.problems.update(problem.id, Edit.of(problem.details, details)))
  }

  wait(3s)
}

type Absence = reload | back | link | other_language

// Leaves the screen, and comes back to it.
fn Absence.take_place(self, tab: BrowserTab, meanwhile: fn()) {
  path = Text(tab.address().cut('?').0)
  wait(3s)
  if self is :reload { tab.set_network(:offline) } else { tab.click(css("a.account")) }
  if self is :other_language { tab.click(css("main a[lang]")) }
  meanwhile()
  tab.set_network(:ok)
  match self {
    :reload => tab.reload()
    :link => tab.visit(path)
    else => while not tab.address().starts_with(path) { tab.back() }
  }

  wait(3s)
}

fn sign_in_again(tab: BrowserTab, name: Str, meanwhile: fn()) {
  end_sessions(name)
  wait(5s)
  meanwhile()
  tab.type(css("[name=email]"), "{name}@example.com")
  tab.type(css("[name=password]"), "a-password")
  tab.press("enter")
  wait(3s)
}

fn press_send(tab: BrowserTab) {
  tab.click(css("form .primary"))
  wait(3s)
}

const text_field = "form textarea"

// ## The buyer's form

type BuyerStep =
  | choose_stars(is_high: Bool)
  | tick(Fault)
  | staff_change(ListChange)
  | staff_change_and_undo(ListChange)
  | leave(Absence, meanwhile: ListChange?)
  | sign_in_again(meanwhile: ListChange?)
  | send_if_behind

type BuyerSteps = List<BuyerStep> where it.size <= 6

data ShownReview { stars: Int? = none, ticked: List<Fault> = [], comment: Text = "" }

fn star_box(stars: Int) -> Text { css("[name=stars][value='{stars}']") }

fn tick_box(fault: Fault, member: TestClient) -> Text {
  css("form input[value='{fault.now(member).id}']")
}

fn shown_review(tab: BrowserTab, member: TestClient) -> ShownReview {
  ShownReview {
    stars: [1, 4].first_where(it => tab.is_checked(star_box(it))),
    ticked: Fault.all.filter(
      it => not it.now(member).is_retired and tab.is_checked(tick_box(it, member))
    ),
    comment: tab.value(css(text_field)),
  }
}

fn fill_in_review(tab: BrowserTab, member: TestClient, comment: Str) {
  tab.click(star_box(1))
  if not Fault.late.now(member).is_retired { tab.click(tick_box(:late, member)) }
  tab.type(css(text_field), comment)
}

test "a review comes back whole or blank, and is stopped once by any change to the list" (
  steps: BuyerSteps,
) {
  set_time_limit(5m)
  play(() => {
    (market, dewi) = (open_market(), joined("dewi"))
    id = market.sell("dewi")
    tab = dewi.open_tab("/purchases/{id}")
    fill_in_review(tab, market.admin, "First")

    // She's behind until she has been stopped, or has a new form.
    var has_list_changed = false, is_behind = false
    for i, step in steps + [BuyerStep.send_if_behind] {
      match step {
        :choose_stars(is_high) => tab.click(star_box(if is_high { 4 } else { 1 }))
        :tick(fault) => if not fault.now(market.admin).is_retired {
          tab.click(tick_box(fault, market.admin))
        }
        :staff_change(change) | :staff_change_and_undo(change) => {
          change.make(market.admin)
          if step is :staff_change_and_undo(_) { change.make(market.admin) }
          (has_list_changed, is_behind) = (true, true)
        }
        :leave(absence, meanwhile) => {
          left = shown_review(tab, market.admin)
          absence.take_place(tab, () => if meanwhile is some(change) { change.make(market.admin) })
          if has_list_changed or meanwhile is not none {
            expect shown_review(tab, market.admin) == ShownReview {}
              and is_quoted(tab, left.comment)
            fill_in_review(tab, market.admin, "Again {i}")
            (has_list_changed, is_behind) = (false, false)
          } else {
            expect shown_review(tab, market.admin) == left
          }
        }
        :sign_in_again(meanwhile) => {
          sign_in_again(tab, "dewi", () => if meanwhile is some(change) {
            change.make(market.admin)
          })

          if meanwhile is not none { (has_list_changed, is_behind) = (true, true) }
        }
        :send_if_behind => if is_behind {
          press_send(tab)
          expect market.admin.send(Server.sales.one(id)).review is none
          is_behind = false
        }
      }
    }

    shown = shown_review(tab, market.admin)
    press_send(tab)
    saved = market.admin.send(Server.rulings.case(id)).review
    expect saved.stars == shown.stars and saved.comment == shown.comment
    expect saved.complaints.map(it => (copy it.problem_id, it.charged_to))
      == shown.ticked.map(it => it.now(market.admin)).map(it => (copy it.id, it.details.charged_to))
  })
}

// ## The form for a ruling

type News = struck_out | let_stand | charged(Fault, PartyKind) | disputed(PartyKind)

// One review, its three parties' workers, and a colleague of the admin's.
data Office { market: Market, id: Text, ani: TestClient, workers: List<TestClient> }

fn open_office() -> Office {
  market = open_market()
  id = market.reviewed(joined("dewi"), 1, ["Arrived late"], "Nine days.")
  workers = PartyKind.all.map(kind => invited(kind.name, party_id: market.ids.of(kind)).0)
  workers[Int(PartyKind.courier)].send(Server.replies.add(id, market.ids.courier, "Sorry."))
  Office { market, id, ani: invite_ani(), workers }
}

// Returns false if it's refused, as a second dispute is.
fn Office.bring(self, news: News?) -> Bool {
  (sender, call) = match news else return false {
    :struck_out => (@ani, ruling(@ani, @id, :strike))
    :let_stand => (@ani, ruling(@ani, @id, :stand))
    :charged(fault, kind) => (
      @ani,
      ruling(@ani, @id, charging_to(@ani, [(fault.now(@ani).details.wording.english, kind)])),
    )
    :disputed(kind) =>
      (@workers[Int(kind)], Server.disputes.add(@id, @market.ids.of(kind), "Not ours."))
  }

  sender.post_call(call).status() == 200
}

fn Office.has_note(self, note: Str) -> Bool {
  @ani.send(Server.rulings.case(@id)).rulings.any(it => it.ruling.note == note)
}

type StaffStep =
  | choose(Verdict)
  | tick(Fault)
  | give(Fault, PartyKind)
  | change_list(ListChange)
  | come(News)
  | leave(Absence, change: ListChange?, news: News?)
  | hide_or_show_slowly(meanwhile: News?)
  | remove_reply_much_later
  | sign_in_again(meanwhile: News?)
  | send_if_behind

type StaffSteps = List<StaffStep> where it.size <= 6

// `parties` has each Fault's, or none if that isn't ticked.
data Chosen { verdict: Verdict, parties: List<PartyKind?>, note: Text }

fn verdict_box(verdict: Verdict) -> Text { css("[name=verdict][value={verdict.name}]") }

// Finds a control in this problem's row, in either language, if the form has that row.
fn Office.control(self, tab: BrowserTab, fault: Fault, tag: Str) -> Text? {
  Wording { english, indonesian } = fault.now(@ani).details.wording
  labels = tab.texts(css(".choice label"))
  at = try labels.find_where(it => it.starts_with(english) or it.starts_with(indonesian))
  css(".choice:nth-of-type({at + 1}) {tag}")
}

// Returns the party that's now charged with this problem, if there is one.
fn Office.present_party(self, fault: Fault) -> PartyKind? {
  (review, id) = (@ani.send(Server.rulings.case(@id)).review, fault.now(@ani).id)
  charges = if review.ruling is some(latest) { latest.charges else [] } else { review.complaints }
  charges.first_where(it => it.problem_id == id)?.charged_to
}

fn Office.fill_in(self, tab: BrowserTab, note: Str) -> Chosen {
  tab.click(verdict_box(:charge))
  tab.type(css(text_field), note)
  Chosen { verdict: :charge, parties: Fault.all.map(it => @present_party(it)), note }
}

fn Office.expect_shown(self, tab: BrowserTab, chosen: Chosen) {
  expect tab.is_checked(verdict_box(chosen.verdict)) and tab.value(css(text_field)) == chosen.note
  if chosen.verdict is not :charge { return }
  expect chosen.parties == Fault.all.map(fault => {
    if not tab.is_checked(try @control(tab, fault, "input")) { return none }
    PartyKind.from_name(tab.value(try @control(tab, fault, "select")))
  })
}

test "a ruling keeps what she chose, and is stopped once by any other ruling or dispute" (
  steps: StaffSteps,
) {
  set_time_limit(5m)
  play(() => {
    office = open_office()
    tab = office.market.admin.open_tab("/reviews/{office.id}")
    var chosen = office.fill_in(tab, "Hers")

    // She's behind until she has been stopped, or has a new form.
    var has_news = false, is_behind = false
    for i, step in steps + [StaffStep.send_if_behind] {
      var is_news = false
      match step {
        :choose(verdict) => {
          tab.click(verdict_box(verdict))
          chosen.verdict = verdict
        }
        :tick(fault) => if office.control(tab, fault, "input") is some(box) {
          tab.click(box)
          chosen.parties[Int(fault)] = if chosen.parties[Int(fault)] is none {
            office.present_party(fault) else fault.now(office.ani).details.charged_to
          } else {
            none
          }
        }
        :give(fault, kind) => if office.control(tab, fault, "select") is some(select) {
          if chosen.parties[Int(fault)] is none { continue }
          tab.type(select, kind.name)
          chosen.parties[Int(fault)] = kind
        }
        :change_list(change) => change.make(office.ani)
        :come(news) => is_news = office.bring(news)
        :leave(absence, change, news) => {
          absence.take_place(tab, () => {
            if change is some(made) { made.make(office.ani) }
            if office.bring(news) { has_news = true }
          })

          if has_news {
            expect tab.count(css("form :checked")) == 0 and tab.value(css(text_field)) == ""
            expect is_quoted(tab, chosen.note)
            chosen = office.fill_in(tab, "Again {i}")
            (has_news, is_behind) = (false, false)
          }
        }
        :hide_or_show_slowly(meanwhile) => {
          tab.set_network(:late_request(2s))
          tab.click(css(".review > .words + .row button"))
          is_news = office.bring(meanwhile)
          wait(10s)
          tab.set_network(:ok)
        }
        :remove_reply_much_later => if tab.count(css(".reply")) > 0 {
          wait(11m)
          for target in [".reply button", "dialog .danger"] { tab.click(css(target)) }
        }
        :sign_in_again(meanwhile) =>
          sign_in_again(tab, "admin", () => { is_news = office.bring(meanwhile) })
        :send_if_behind => if is_behind {
          press_send(tab)
          expect not office.has_note(chosen.note)
          is_behind = false
        }
      }

      if is_news { (has_news, is_behind) = (true, true) }
      wait(3s)
      office.expect_shown(tab, chosen)
    }

    // rulings.tests has what happens if a problem that she ticked is still retired.
    for fault in Fault.all {
      if fault.now(office.ani).is_retired { ListChange.retire(fault).make(office.ani) }
    }

    press_send(tab)
    saved = office.ani.send(Server.rulings.case(office.id)).review.ruling
    expect saved?.verdict == chosen.verdict and saved?.note == chosen.note
    if chosen.verdict is :charge {
      expect Fault.all.map(it => office.present_party(it)) == chosen.parties
    }
  })
}
