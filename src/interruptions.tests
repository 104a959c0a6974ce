// What can happen while the form for a review or a ruling is open.
import calls { Edit, Seen }
import test_tabs { BrowserTab, css }
import server/scenarios { TestClient, wait }
import ../share/wording { Wording }
import ./account { end_sessions }
import ./problems { Problem, ProblemDetails }

// Two problems are enough, and with so few, the steps often meet at one.
pub table Fault | position: Size {
  stale         | 1
  late          | 6
}

pub fn Fault.now(self, member: TestClient) -> Problem {
  copy member.send(Server.problems.list())[@position]
}

// Making one of these twice leaves the list as it was.
pub type ListChange = move(Fault) | reword(Fault) | retire(Fault)

pub fn ListChange.make(self, staff: TestClient) {
  (:move(fault) | :reword(fault) | :retire(fault)) = self
  problem = fault.now(staff)
  ProblemDetails { wording, charged_to } = problem.details
  if self is :retire(_) {
    staff.send(Server.problems.set_retired(Seen.of(problem), not problem.is_retired))
  } else {
    details = if self is :move(_) {
      ProblemDetails { wording, charged_to: if charged_to is :maker { :courier } else { :maker } }
    } else {
      swapped = Wording { english: wording.indonesian, indonesian: wording.english }
      ProblemDetails { wording: swapped, charged_to }
    }

    _ = staff.send(Server.problems.update(problem.id, Edit.of(problem.details, details)))
  }

  wait(3s)
}

// A way to leave a screen and come back to it. `address` loads the page afresh, and `links`
// doesn't.
pub type Absence = reload | back | address | links | other_language

pub fn Absence.take_place(self, tab: BrowserTab, meanwhile: fn()) {
  path = Text(tab.address().cut('?').0)
  wait(3s)
  if self is :reload { tab.set_network(:offline) } else { tab.click(css("a.account")) }
  if self is :other_language { tab.click(css("main a[lang]")) }
  meanwhile()
  tab.set_network(:ok)
  match self {
    :reload => tab.reload()
    :address => tab.visit(path)
    :links => follow_links_to(tab, path)
    :back | :other_language => while not tab.address().starts_with(path) { tab.back() }
  }

  wait(3s)
}

// A buyer finds her form among her purchases, and staff find theirs by way of the reseller's sales.
fn follow_links_to(tab: BrowserTab, path: Str) {
  on_the_way: List<Str> = if path.starts_with("/purchases") {
    ["nav [href^='/purchases']"]
  } else {
    ["nav [href^='/ratings']", ".row-link", "main [href^='/sales']", ".row-link"]
  }

  for link in on_the_way { tab.click(css(link)) }
  tab.click(css("main [href^='{path}']"))
}

// Ends their session under the open screen, and signs in there in either language.
pub fn sign_in_again(tab: BrowserTab, name: Str, meanwhile: fn()) {
  end_sessions(name)
  wait(5s)
  meanwhile()
  tab.type(css("[name=email]"), "{name}@example.com")
  tab.type(css("[name=password]"), "a-password")
  tab.press("enter")
  wait(3s)
}
