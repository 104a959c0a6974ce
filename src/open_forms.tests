// Whatever happens around an open form, it sends what its writer chose or is stopped. These tests
// draw the steps.
import test_tabs { BrowserTab, css }
import server/scenarios { TestClient, wait }
import ../share/party_kinds { PartyKind }
import ../share/wording { Wording }
import ./account { joined }
import ./disputes
import ./interruptions { Absence, Fault, ListChange, sign_in_again }
import ./main { play }
import ./market { Market, charging_to, invite_ani, open_market, ruling }
import ./people { invited }
import ./replies
import ./reviews { Verdict }
import ./rulings
import ./screens { is_quoted, press_send, text_field }

with scenarios, test_tabs

// ## The form for a ruling

type News = struck_out | let_stand | charged(Fault, PartyKind) | disputed(PartyKind)

// One review, its three parties' workers, and a colleague of the admin's.
data Office { market: Market, id: Text, ani: TestClient, workers: List<TestClient> }

fn open_office() -> Office {
  market = open_market()
  id = market.reviewed(joined("dewi"), 1, ["Arrived late"], "Nine days.")
  workers = PartyKind.all.map(kind => invited(kind.name, party_id: market.ids.of(kind)).0)
  workers[Int(PartyKind.courier)].send(Server.replies.add(id, market.ids.courier, "Sorry."))
  Office { market, id, ani: invite_ani(), workers }
}

// Returns false if it's refused, as a second dispute is.
fn Office.bring(self, news: News?) -> Bool {
  (sender, call) = match news else return false {
    :struck_out => (@ani, ruling(@ani, @id, :strike))
    :let_stand => (@ani, ruling(@ani, @id, :stand))
    :charged(fault, kind) => (
      @ani,
      ruling(@ani, @id, charging_to(@ani, [(fault.now(@ani).details.wording.english, kind)])),
    )
    :disputed(kind) =>
      (@workers[Int(kind)], Server.disputes.add(@id, @market.ids.of(kind), "Not ours."))
  }

  sender.post_call(call).status() == 200
}

fn Office.has_note(self, note: Str) -> Bool {
  @ani.send(Server.rulings.case(@id)).rulings.any(it => it.ruling.note == note)
}

type StaffStep =
  | choose(Verdict)
  | tick(Fault)
  | give(Fault, PartyKind)
  | change_list(ListChange)
  | come(News)
  | leave(Absence, change: ListChange?, news: News?)
  | hide_or_show_slowly(meanwhile: News?)
  | remove_reply_much_later
  | sign_in_again(meanwhile: News?)
  | send_if_behind

type StaffSteps = List<StaffStep> where it.size <= 6

// `parties` has each Fault's, or none if that isn't ticked.
data Chosen { verdict: Verdict, parties: List<PartyKind?>, note: Text }

fn verdict_box(verdict: Verdict) -> Text { css("[name=verdict][value={verdict.name}]") }

// Finds a control in this problem's row, in either language, if the form has that row.
fn Office.control(self, tab: BrowserTab, fault: Fault, tag: Str) -> Text? {
  Wording { english, indonesian } = fault.now(@ani).details.wording
  labels = tab.texts(css(".choice label"))
  at = try labels.find_where(it => it.starts_with(english) or it.starts_with(indonesian))
  css(".choice:nth-of-type({at + 1}) {tag}")
}

// Returns the party that's now charged with this problem, if there is one.
fn Office.present_party(self, fault: Fault) -> PartyKind? {
  (review, id) = (@ani.send(Server.rulings.case(@id)).review, fault.now(@ani).id)
  charges = if review.ruling is some(latest) { latest.charges else [] } else { review.complaints }
  charges.first_where(it => it.problem_id == id)?.charged_to
}

fn Office.fill_in(self, tab: BrowserTab, note: Str) -> Chosen {
  tab.click(verdict_box(:charge))
  tab.type(css(text_field), note)
  Chosen { verdict: :charge, parties: Fault.all.map(it => @present_party(it)), note }
}

fn Office.expect_shown(self, tab: BrowserTab, chosen: Chosen) {
  expect tab.is_checked(verdict_box(chosen.verdict)) and tab.value(css(text_field)) == chosen.note
  if chosen.verdict is not :charge { return }
  expect chosen.parties == Fault.all.map(fault => {
    if not tab.is_checked(try @control(tab, fault, "input")) { return none }
    PartyKind.from_name(tab.value(try @control(tab, fault, "select")))
  })
}

test "a ruling keeps what she chose, and is stopped once by any other ruling or dispute" (
  steps: StaffSteps,
) {
  set_time_limit(5m)
  play(() => {
    office = open_office()
    tab = office.market.admin.open_tab("/reviews/{office.id}")
    var chosen = office.fill_in(tab, "Hers")

    // She's behind until she has been stopped, or has a new form.
    var has_news = false, is_behind = false
    for i, step in steps + [StaffStep.send_if_behind] {
      var is_news = false
      match step {
        :choose(verdict) => {
          tab.click(verdict_box(verdict))
          chosen.verdict = verdict
        }
        :tick(fault) => if office.control(tab, fault, "input") is some(box) {
          tab.click(box)
          chosen.parties[Int(fault)] = if chosen.parties[Int(fault)] is none {
            office.present_party(fault) else fault.now(office.ani).details.charged_to
          } else {
            none
          }
        }
        :give(fault, kind) => if office.control(tab, fault, "select") is some(select) {
          if chosen.parties[Int(fault)] is none { continue }
          tab.type(select, kind.name)
          chosen.parties[Int(fault)] = kind
        }
        :change_list(change) => change.make(office.ani)
        :come(news) => is_news = office.bring(news)
        :leave(absence, change, news) => {
          absence.take_place(tab, () => {
            if change is some(made) { made.make(office.ani) }
            if office.bring(news) { has_news = true }
          })

          if has_news {
            expect tab.count(css("form :checked")) == 0 and tab.value(css(text_field)) == ""
            expect is_quoted(tab, chosen.note)
            chosen = office.fill_in(tab, "Again {i}")
            (has_news, is_behind) = (false, false)
          }
        }
        :hide_or_show_slowly(meanwhile) => {
          tab.set_network(:late_request(2s))
          tab.click(css(".review > .words + .row button"))
          is_news = office.bring(meanwhile)
          wait(10s)
          tab.set_network(:ok)
        }
        :remove_reply_much_later => if tab.count(css(".reply")) > 0 {
          wait(11m)
          for target in [".reply button", "dialog .danger"] { tab.click(css(target)) }
        }
        :sign_in_again(meanwhile) =>
          sign_in_again(tab, "admin", () => { is_news = office.bring(meanwhile) })
        :send_if_behind => if is_behind {
          press_send(tab)
          expect not office.has_note(chosen.note)
          is_behind = false
        }
      }

      if is_news { (has_news, is_behind) = (true, true) }
      wait(3s)
      office.expect_shown(tab, chosen)
    }

    // rulings.tests has what happens if a problem that she ticked is still retired.
    for fault in Fault.all {
      if fault.now(office.ani).is_retired { ListChange.retire(fault).make(office.ani) }
    }

    press_send(tab)
    saved = office.ani.send(Server.rulings.case(office.id)).review.ruling
    expect saved?.verdict == chosen.verdict and saved?.note == chosen.note
    if chosen.verdict is :charge {
      expect Fault.all.map(it => office.present_party(it)) == chosen.parties
    }
  })
}
