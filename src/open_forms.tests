// Whatever happens around an open form, it keeps what its writer chose. These tests draw the steps.
import calls { Edit, Seen }
import test_tabs { BrowserTab, css }
import server/scenarios { TestClient, wait }
import ../share/party_kinds { PartyKind }
import ../share/wording { Wording }
import ./account { joined }
import ./form_cases { is_quoted }
import ./main { play }
import ./market { open_market }
import ./problems { Problem, ProblemDetails }

with scenarios, test_tabs

// Two problems are enough, and with so few, the steps often meet at one.
table Fault | position: Size {
  stale     | 1
  late      | 6
}

fn Fault.now(self, member: TestClient) -> Problem {
  copy member.send(Server.problems.list())[@position]
}

// Making one of these twice leaves the list as it was.
type ListChange = move(Fault) | reword(Fault) | retire(Fault)

fn ListChange.make(self, staff: TestClient) {
  (:move(fault) | :reword(fault) | :retire(fault)) = self
  problem = fault.now(staff)
  ProblemDetails { wording, charged_to } = problem.details
  if self is :retire(_) {
    staff.send(Server.problems.set_retired(Seen.of(problem), not problem.is_retired))
  } else {
    details = if self is :move(_) {
      ProblemDetails { wording, charged_to: if charged_to is :maker { :courier } else { :maker } }
    } else {
      swapped = Wording { english: wording.indonesian, indonesian: wording.english }
      ProblemDetails { wording: swapped, charged_to }
    }

    _ = staff.send(Server.problems.update(problem.id, Edit.of(problem.details, details)))
  }

  wait(2s)
}

type Absence = reload | back | link | other_language

// Leaves the screen, and comes back to it.
fn Absence.take_place(self, tab: BrowserTab, meanwhile: fn()) {
  path = Text(tab.address().cut('?').0)
  wait(2s)
  if self is :reload { tab.set_network(:offline) } else { tab.click(css("a.account")) }
  if self is :other_language { tab.click(css("main a[lang]")) }
  meanwhile()
  tab.set_network(:ok)
  match self {
    :reload => tab.reload()
    :link => tab.visit(path)
    else => while not tab.address().starts_with(path) { tab.back() }
  }

  wait(2s)
}

const text_field = "form textarea"

// ## The buyer's form

type BuyerStep =
  | choose_stars(is_high: Bool)
  | tick(Fault)
  | staff_change(ListChange)
  | staff_change_and_undo(ListChange)
  | leave(Absence, meanwhile: ListChange?)

type BuyerSteps = List<BuyerStep> where it.size <= 6

data ShownReview { stars: Int? = none, ticked: List<Fault> = [], comment: Text = "" }

fn tick_box(fault: Fault, member: TestClient) -> Text {
  css("form input[value='{fault.now(member).id}']")
}

fn shown_review(tab: BrowserTab, buyer: TestClient) -> ShownReview {
  ShownReview {
    stars: [1, 4].first_where(it => tab.is_checked(css("[name=stars][value='{it}']"))),
    ticked: Fault.all.filter(
      it => not it.now(buyer).is_retired and tab.is_checked(tick_box(it, buyer))
    ),
    comment: tab.value(css(text_field)),
  }
}

test "a review comes back whole, or else blank with its comment quoted" (
  steps: BuyerSteps,
  last_absence: Absence,
) {
  set_time_limit(5m)
  play(() => {
    (market, dewi) = (open_market(), joined("dewi"))
    tab = dewi.open_tab("/purchases/{market.sell("dewi")}")
    var has_list_changed = false
    for i, step in steps + [BuyerStep.leave(last_absence, none)] {
      if shown_review(tab, dewi) == ShownReview {} {
        tab.click(css("[name=stars][value='1']"))
        if not Fault.late.now(dewi).is_retired { tab.click(tick_box(:late, dewi)) }
        tab.type(css(text_field), "Comment {i}")
        has_list_changed = false
      }

      match step {
        :choose_stars(is_high) =>
          tab.click(css("[name=stars][value='{if is_high { 4 } else { 1 }}']"))
        :tick(fault) => if not fault.now(dewi).is_retired { tab.click(tick_box(fault, dewi)) }
        :staff_change(change) | :staff_change_and_undo(change) => {
          change.make(market.admin)
          if step is :staff_change_and_undo(_) { change.make(market.admin) }
          has_list_changed = true
        }
        :leave(absence, meanwhile) => {
          left = shown_review(tab, dewi)
          absence.take_place(tab, () => if meanwhile is some(change) { change.make(market.admin) })
          if shown_review(tab, dewi) != left {
            expect shown_review(tab, dewi) == ShownReview {} and is_quoted(tab, left.comment)
            expect has_list_changed or meanwhile is not none
          }
        }
      }
    }
  })
}
