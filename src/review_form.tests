// The form on which a buyer writes her review. Whatever happens around it, it sends what she chose
// or she's stopped to look again.
import test_tabs { BrowserTab, css }
import server/scenarios { TestClient, wait }
import ../share/party_kinds { PartyKind }
import ./account { end_sessions, joined, sign_in_by_form }
import ./interruptions { Absence, Fault, ListChange, sign_in_again }
import ./lookups { received, star_count }
import ./main { play }
import ./market {
  for_all_three, for_kilat_alone, move_problem, open_market, retire, reviewing, unrated,
}
import ./purchases
import ./rulings
import ./sales
import ./screens { is_quoted, press_send, refusals, text_field }

with scenarios, test_tabs

const look_again =
  "The list of problems has just changed. Check who gets your stars, and send it again."

// How many stars are lit under the maker, the reseller and the courier.
fn lit(tab: BrowserTab) -> List<Int> {
  PartyKind.all.map(kind => tab.count(css(".trio li.kind-{kind.name} .lit")))
}

fn complain(tab: BrowserTab) {
  for target in ["1 star", "Arrived late"] { tab.click(target) }
  tab.type("Anything to add?", "Nine days.")
}

// Whether the form has just what `complain` put there.
fn has_complaint(tab: BrowserTab) -> Bool {
  tab.is_checked("1 star")
    and tab.is_checked("Arrived late")
    and tab.count(css("form :checked")) == 2
    and tab.value("Anything to add?") == "Nine days."
}

fn is_blank(tab: BrowserTab) -> Bool {
  tab.count(css("form :checked")) == 0 and tab.value("Anything to add?") == ""
}

// ## Filling it in and sending it

test "the form shows where the stars will go, and that's where they go" {
  play(() => {
    market = open_market()
    _ = (market.sell("dewi", "Sambal"), market.sell("dewi", "Coffee"))
    tab = joined("dewi").open_tab("/purchases")
    expect tab.texts(css(".waiting h2")) == ["Coffee", "Sambal"]
    tab.click("Write a review of Sambal")
    tab.click("Send my review")
    expect tab.count(css("fieldset[name=stars] .field-error")) == 1

    tab.click("2 stars")
    expect lit(tab) == [2, 2, 2] and tab.has_text(css("form"), "this counts against all three")
    tab.click("Stale or expired")
    tab.click("Arrived late")
    expect lit(tab) == [2, 0, 2]
    tab.click("Stale or expired")
    expect lit(tab) == [0, 0, 2] and not tab.has_text(css("form"), "this counts against all three")

    tab.type("Anything to add?", "Four days late.")
    tab.click("Send my review")
    expect tab.is_visible("Thank you. This is where your stars went.") and lit(tab) == [0, 0, 2]
    expect tab.texts(css(".complaint")) == ["Arrived late"] and tab.is_visible("Four days late.")

    tab.click("Purchases")
    expect tab.texts(css(".waiting h2")) == ["Coffee"]
      and tab.texts(css(".earlier a")) == ["Sambal"]
    expect tab.count(css(".earlier .lit")) == 2
  })
}

test "a buyer reviews in Indonesian, with the staff's own words for each problem" {
  play(() => {
    _ = open_market().sell("dewi")
    tab = joined("dewi").open_tab("/account")
    tab.click("Bahasa Indonesia")
    tab.click("Pembelian")
    tab.click("Tulis ulasan untuk Sambal")
    tab.click("2 bintang")
    tab.click("Datang terlambat")
    tab.click("Kirim ulasan")
    expect tab.texts(css(".complaint")) == ["Datang terlambat"] and lit(tab) == [0, 0, 2]
    tab.click("Kilat")
    expect tab.texts(css(".own-rating p")) == ["2,0", "Dari 1 ulasan"]
  })
}

test "a buyer on a bad connection is thanked, and her review counts once" {
  play(() => {
    (market, dewi) = (open_market(), joined("dewi"))
    tab = dewi.open_tab("/purchases/{market.sell("dewi")}")
    tab.click("4 stars")
    tab.set_network(each(:lost_request(1), :lost_reply(1), :repeat(5s)))
    tab.click("Send my review")
    wait(45s)
    expect tab.is_visible("Thank you. This is where your stars went.")
    expect not tab.has_text(css("body"), "already reviewed")
    expect star_count(dewi, market.ids.maker) == 4
  })
}

test "a second device is told that the purchase has been reviewed" {
  play(() => {
    (market, dewi) = (open_market(), joined("dewi"))
    id = market.sell("dewi")
    tab = dewi.open_tab("/purchases/{id}")
    tab.click("1 star")
    tab.set_network(:late_request(1s))
    tab.click("Send my review")
    dewi.send(reviewing(dewi, id, 5))
    wait(3s)
    expect tab.has_text(css("body"), "You've already reviewed this purchase.")
    expect star_count(dewi, market.ids.maker) == 5
  })
}

// ## When the list changes under it

test "a buyer is stopped if a problem that she has ticked is retired meanwhile" {
  play(() => {
    (market, dewi) = (open_market(), joined("dewi"))
    id = market.sell("dewi")
    tab = dewi.open_tab("/purchases/{id}")
    tab.click("1 star")
    tab.click("Arrived late")
    retire(market.admin, "Arrived late")
    wait(2s)
    tab.click("Send my review")
    expect refusals(tab) == [look_again] and lit(tab) == [1, 1, 1]
    expect received(dewi, id) is none

    tab.click("Never arrived")
    tab.click("Send my review")
    expect received(dewi, id) == (0, 0, 1)
  })
}

test "a tick follows its problem if that's moved, and outlasts a comment that's too long" {
  play(() => {
    (market, dewi) = (open_market(), joined("dewi"))
    id = market.sell("dewi")
    tab = dewi.open_tab("/purchases/{id}")
    tab.click("1 star")
    tab.click("Arrived late")
    tab.type("Anything to add?", "x".repeat(601))
    tab.click("Send my review")
    expect tab.is_visible("Keep the comment to 600 characters.") and lit(tab) == [0, 0, 1]

    tab.type("Anything to add?", "Nine days.")
    move_problem(market.admin, "Arrived late", :maker)
    wait(2s)
    tab.click("Send my review")
    expect tab.is_checked("Arrived late") and lit(tab) == [1, 0, 0] and received(dewi, id) is none

    tab.click("Send my review")
    wait(2s)
    expect received(dewi, id) == (1, 0, 0) and not tab.screen().contains("may not have been saved")
  })
}

test "after she signs in again, a buyer is stopped just if the list has changed" {
  set_time_limit(2m)
  play(() => {
    (market, dewi) = (open_market(), joined("dewi"))
    tab = dewi.open_tab("/purchases/{market.sell("dewi")}")
    for target in ["1 star", "Arrived late"] { tab.click(target) }
    end_sessions("dewi")
    wait(5s)
    change = each("none", "moved", "retired")
    if change == "moved" { move_problem(market.admin, "Arrived late", :reseller) }
    if change == "retired" { retire(market.admin, "Arrived late") }
    sign_in_by_form(tab, "dewi", "a-password")
    wait(2s)
    tab.click("Send my review")
    if change == "none" {
      expect market.figures() == for_kilat_alone
    } else {
      expect market.figures() == unrated
      expect refusals(tab) == [look_again]
    }
  })
}

// ## Leaving it and coming back

test "a reload brings back a buyer's stars, her tick and her comment" {
  play(() => {
    (market, dewi) = (open_market(), joined("dewi"))
    tab = dewi.open_tab("/purchases/{market.sell("dewi")}")
    complain(tab)
    wait(2s)
    tab.reload()
    expect has_complaint(tab)
  })
}

test "a buyer who looks at her courier's rating comes back to her review" {
  play(() => {
    (market, dewi) = (open_market(), joined("dewi"))
    tab = dewi.open_tab("/purchases/{market.sell("dewi")}")
    complain(tab)
    tab.click("Kilat")
    tab.back()
    expect has_complaint(tab)
  })
}

test "a review returns whole after she has changed her mind, or her language" {
  play(() => {
    (market, dewi) = (open_market(), joined("dewi"))
    tab = dewi.open_tab("/purchases/{market.sell("dewi")}")
    for target in ["4 stars", "Arrived late"] { tab.click(target) }
    tab.type("Anything to add?", "Nine days.")
    tab.click("1 star")
    tab.click("Your account")
    if each(true, false) { tab.click("Bahasa Indonesia") }
    while not tab.address().starts_with("/purchases") { tab.back() }
    tab.click(css("form .primary"))
    expect market.figures() == for_kilat_alone and tab.is_visible("Nine days.")
    expect not is_quoted(tab, "Nine days.")
  })
}

// Fills in the form with a change of mind, and leaves it for a while.
fn write_and_leave(buyer: TestClient, id: Str, meanwhile: fn()) -> BrowserTab {
  tab = buyer.open_tab("/purchases/{id}")
  for target in ["2 stars", "Stale or expired", "Never arrived", "Arrived late", "Never arrived"] {
    tab.click(target)
  }

  tab.type("Anything to add?", "Nine days.")
  each(Absence.reload, :back, :address, :links).take_place(tab, meanwhile)
  tab
}

test "however a buyer leaves her form, she can send it as it was when she returns" {
  play(() => {
    (market, dewi) = (open_market(), joined("dewi"))
    id = market.sell("dewi")
    tab = write_and_leave(dewi, id, () => {})
    tab.click("Send my review")
    review = dewi.send(Server.purchases.one(id)).review
    expect review?.stars == 2 and review?.comment == "Nine days."
    expect tab.texts(css(".complaint")) == ["Stale or expired", "Arrived late"]
  })
}

test "if the list changed while she was away, her review is quoted above a blank form" {
  set_time_limit(2m)
  play(() => {
    (market, dewi) = (open_market(), joined("dewi"))
    tab = write_and_leave(dewi, market.sell("dewi"), () => if each(true, false) {
      for words in ["Stale or expired", "Arrived late"] { retire(market.admin, words) }
    } else {
      move_problem(market.admin, "Arrived late", :reseller)
    })

    expect is_blank(tab) and is_quoted(tab, "Nine days.")
    tab.click("Send my review")
    expect market.figures() == unrated
  })
}

test "if a ticked problem is changed and changed back, her review starts over" {
  set_time_limit(3m)
  play(() => {
    (market, dewi, is_moved) = (open_market(), joined("dewi"), each(true, false))
    tab = dewi.open_tab("/purchases/{market.sell("dewi")}")
    complain(tab)

    // She stays and reloads, or leaves before one of the two changes and comes back.
    leaves_at = each(0..3)
    for step in 0..2 {
      if step == leaves_at { tab.click("Kilat") }
      if is_moved {
        move_problem(market.admin, "Arrived late", if step == 0 { :maker } else { :courier })
      } else {
        retire(market.admin, "Arrived late", step == 0)
      }

      wait(3s)
    }

    if leaves_at == 2 { tab.reload() } else { tab.back() }
    wait(2s)
    expect is_blank(tab) and is_quoted(tab, "Nine days.")
  })
}

test "an unsent review waits in its own form while she reviews another purchase" {
  play(() => {
    (market, dewi) = (open_market(), joined("dewi"))
    (sambal, _) = (market.sell("dewi", "Sambal"), market.sell("dewi", "Kopi"))
    tab = dewi.open_tab("/purchases/{sambal}")
    complain(tab)
    for target in ["Purchases", "Write a review of Kopi"] { tab.click(target) }
    expect is_blank(tab)
    for target in ["5 stars", "Send my review"] { tab.click(target) }

    for target in ["Purchases", "Write a review of Sambal"] { tab.click(target) }
    expect has_complaint(tab)
    tab.click("Send my review")
    expect market.figures()
      == ["5.0 from 1, 1 kept off", "5.0 from 1, 1 kept off", "3.0 from 2, 0 kept off"]
  })
}

test "on a shared phone, an unsent review outlasts a sign-out, and only its writer sees it" {
  play(() => {
    (market, dewi, _) = (open_market(), joined("dewi"), joined("rina"))
    _ = market.sell("rina", "Kopi")
    tab = dewi.open_tab("/purchases/{market.sell("dewi")}")
    complain(tab)
    for target in ["Your account", "Sign out"] { tab.click(target) }
    expect tab.is_visible("Sign in") and not tab.screen().contains("Nine days.")

    sign_in_by_form(tab, "rina", "a-password")
    expect tab.address() == "/purchases" and not tab.screen().contains("Nine days.")
    tab.click("Write a review of Kopi")
    expect is_blank(tab) and not tab.screen().contains("Nine days.")
    for target in ["Your account", "Sign out"] { tab.click(target) }

    sign_in_by_form(tab, "dewi", "a-password")
    tab.click("Write a review of Sambal")
    expect has_complaint(tab)
  })
}

test "a quoted review stays after she sends another, until she discards it" {
  play(() => {
    (market, dewi) = (open_market(), joined("dewi"))
    tab = dewi.open_tab("/purchases/{market.sell("dewi")}")
    complain(tab)
    move_problem(market.admin, "Never arrived", :maker)
    tab.reload()
    quoted = ["1 star", "Arrived late", "Nine days."]
    expect is_blank(tab) and quoted.all(it => is_quoted(tab, it))

    for target in ["4 stars", "Send my review"] { tab.click(target) }
    expect market.figures() == for_all_three("4.0 from 1, 0 kept off")
    expect quoted.all(it => is_quoted(tab, it))

    tab.click("Discard")
    tab.reload()
    expect not quoted.any(it => is_quoted(tab, it)) and not tab.screen().contains("Nine days.")
  })
}

// ## Against a model, through drawn steps

type BuyerStep =
  | choose_stars(is_high: Bool)
  | tick(Fault)
  | staff_change(ListChange)
  | staff_change_and_undo(ListChange)
  | leave(Absence, meanwhile: ListChange?)
  | sign_in_again(meanwhile: ListChange?)
  | send_if_behind

type BuyerSteps = List<BuyerStep> where it.size <= 6

data ShownReview { stars: Int? = none, ticked: List<Fault> = [], comment: Text = "" }

fn star_box(stars: Int) -> Text { css("[name=stars][value='{stars}']") }

fn tick_box(fault: Fault, member: TestClient) -> Text {
  css("form input[value='{fault.now(member).id}']")
}

fn shown_review(tab: BrowserTab, member: TestClient) -> ShownReview {
  ShownReview {
    stars: [1, 4].first_where(it => tab.is_checked(star_box(it))),
    ticked: Fault.all.filter(
      it => not it.now(member).is_retired and tab.is_checked(tick_box(it, member))
    ),
    comment: tab.value(css(text_field)),
  }
}

fn fill_in_review(tab: BrowserTab, member: TestClient, comment: Str) {
  tab.click(star_box(1))
  if not Fault.late.now(member).is_retired { tab.click(tick_box(:late, member)) }
  tab.type(css(text_field), comment)
}

test "a review comes back whole or blank, and is stopped once by any change to the list" (
  steps: BuyerSteps,
) {
  set_time_limit(5m)
  play(() => {
    (market, dewi) = (open_market(), joined("dewi"))
    id = market.sell("dewi")
    tab = dewi.open_tab("/purchases/{id}")
    fill_in_review(tab, market.admin, "First")

    // She's behind until she has been stopped, or has a new form.
    var has_list_changed = false, is_behind = false
    for i, step in steps + [BuyerStep.send_if_behind] {
      match step {
        :choose_stars(is_high) => tab.click(star_box(if is_high { 4 } else { 1 }))
        :tick(fault) => if not fault.now(market.admin).is_retired {
          tab.click(tick_box(fault, market.admin))
        }
        :staff_change(change) | :staff_change_and_undo(change) => {
          change.make(market.admin)
          if step is :staff_change_and_undo(_) { change.make(market.admin) }
          (has_list_changed, is_behind) = (true, true)
        }
        :leave(absence, meanwhile) => {
          left = shown_review(tab, market.admin)
          absence.take_place(tab, () => if meanwhile is some(change) { change.make(market.admin) })
          if has_list_changed or meanwhile is not none {
            expect shown_review(tab, market.admin) == ShownReview {}
              and is_quoted(tab, left.comment)
            fill_in_review(tab, market.admin, "Again {i}")
            (has_list_changed, is_behind) = (false, false)
          } else {
            expect shown_review(tab, market.admin) == left
          }
        }
        :sign_in_again(meanwhile) => {
          sign_in_again(tab, "dewi", () => if meanwhile is some(change) {
            change.make(market.admin)
          })

          if meanwhile is not none { (has_list_changed, is_behind) = (true, true) }
        }
        :send_if_behind => if is_behind {
          press_send(tab)
          expect market.admin.send(Server.sales.one(id)).review is none
          is_behind = false
        }
      }
    }

    shown = shown_review(tab, market.admin)
    press_send(tab)
    saved = market.admin.send(Server.rulings.case(id)).review
    expect saved.stars == shown.stars and saved.comment == shown.comment
    expect saved.complaints.map(it => (copy it.problem_id, it.charged_to))
      == shown.ticked.map(it => it.now(market.admin)).map(it => (copy it.id, it.details.charged_to))
  })
}
