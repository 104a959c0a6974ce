// Each screen fits a small phone. These tests need layout, so they run in Chromium.
import test_tabs { css }
import server/scenarios { TestClient }
import ../share/wording { Label, Wording }
import ./account { joined }
import ./main { play }
import ./market { open_market }
import ./problems { ProblemDetails }

with scenarios, test_tabs

fn add_problem(staff: TestClient, words: Label) {
  wording = Wording { english: words, indonesian: words }
  staff.send(Server.problems.add(ProblemDetails { wording, charged_to: :courier }))
}

// Returns those of the screens that have to be scrolled sideways.
fn too_wide(member: TestClient, paths: [Text]) -> List<Text> {
  tab = member.open_tab("/account")
  tab.resize(360, 740)
  paths.filter(path => {
    tab.visit(path)
    tab.overflows_horizontally(css("html"))
  })
}

test "a review fits a phone when its problem takes a whole sentence" {
  set_time_limit(2m)
  play(() => {
    (market, words) =
      (open_market(), "The parcel was left with a neighbor without anyone asking me")
    add_problem(market.admin, words)
    id = market.reviewed(joined("dewi"), 1, [words])
    expect too_wide(market.sari, ["/sales/{id}"]) == []
  })
}
