import test_tabs { css }
import server/scenarios
import ./account { joined, signed_in }
import ./lookups { problem_named }
import ./main { play }
import ./market { move_problem, retire, start_history }

with scenarios

test "only staff change the list" {
  play(() => {
    (admin, bo) = (signed_in("admin"), joined("bo"))
    expect bo.send(Server.problems.add_usual()) fails e and e.kind is :forbidden
    admin.send(Server.problems.add_usual())
    expect move_problem(bo, "Arrived late", :maker) fails e and e.kind is :forbidden
    expect retire(bo, "Arrived late") fails e and e.kind is :forbidden
    expect bo.send(Server.problems.add(problem_named(bo, "Arrived late").details)) fails e
      and e.kind is :forbidden
  })
}

test "the same words are never listed twice, even by restoring a retired problem" {
  play(() => {
    admin = signed_in("admin")
    admin.send(Server.problems.add_usual())
    expect admin.send(Server.problems.add_usual()) fails e
      and e.message == "Someone has already started the list."

    wording = each(
      Wording { english: "arrived LATE ", indonesian: "Telat" },
      Wording { english: "Slow", indonesian: "datang terlambat" },
    )
    adding = Server.problems.add(ProblemDetails { wording, charged_to: :reseller })
    expect admin.send(adding) fails e and e.message == "That problem is already on the list."
    retire(admin, "Arrived late")
    admin.send(adding)
    expect retire(admin, "Arrived late", false) fails e
      and e.message == "That problem is already on the list."
  })
}

test "a doubled space doesn't get the same words listed under a second party" {
  play(() => {
    admin = signed_in("admin")
    admin.send(Server.problems.add_usual())
    wording = Wording { english: "Arrived  late", indonesian: "Datang  terlambat" }
    adding = Server.problems.add(ProblemDetails { wording, charged_to: :reseller })
    expect admin.send(adding) fails e and e.message == "That problem is already on the list."
  })
}

test "a screen that's behind can't undo another's move, or retire what it hasn't seen" {
  play(() => {
    admin = signed_in("admin")
    admin.send(Server.problems.add_usual())
    stale = problem_named(admin, "Arrived late")
    move_problem(admin, "Arrived late", :maker)
    change = Edit.of(stale.details, ProblemDetails { ..stale.details, charged_to: :reseller })
    expect admin.send(Server.problems.update(stale.id, change)) fails e
      and e.code == "changed_elsewhere"
    expect admin.send(Server.problems.set_retired(Seen.of(stale), true)) fails e
      and e.code == "changed_elsewhere"
  })
}

test "moving a retired problem doesn't put it back on the buyer's form" {
  play(() => {
    admin = signed_in("admin")
    admin.send(Server.problems.add_usual())
    retire(admin, "Arrived late")
    move_problem(admin, "Arrived late", :maker)
    expect problem_named(admin, "Arrived late").is_retired
  })
}

test "the history has each change, newest first, and no save that changed nothing" {
  play(() => {
    admin = signed_in("admin")
    admin.send(Server.problems.add_usual())
    for _ in 0..2 { move_problem(admin, "Arrived late", :maker) }
    for is_retired in [true, false] { retire(admin, "Arrived late", is_retired) }
    entries = joined("bo").send(Server.problems.history("")).entries
    expect entries.all(entry => entry.staff_name == "Admin")
    events = entries.flat_map(entry => entry.events)
    expect events.size == 12 and events[..4] == [Event.restored, :retired, :moved(:courier), :added]
  })
}

test "the history's pages have each change once, even if staff make more between them" {
  set_time_limit(2m)
  play(() => {
    (admin, bo, size) = (signed_in("admin"), joined("bo"), each(29, 30, 31, 60))
    start_history(admin, size - 2)
    var ids = List<Text>(), cursor: Text? = "", turns = 0
    while cursor is some(after) {
      page = bo.send(Server.problems.history(after))
      expect page.entries.size == min(30, size - ids.size)
      ids.extend(page.entries.map(it => copy it.id))
      cursor = page.next
      turns += 1
      retire(admin, "Late {size - 2}", turns % 2 == 1)
    }

    expect turns == size.ceil_div(30) and Set.of(ids).size == size
    expect ids == ids.sorted().reversed()
  })
}

// ## Through the page

test "a member reads 65 changes as 30, 30 and 5, back to the move and the adding" with test_tabs {
  set_time_limit(2m)
  play(() => {
    start_history(signed_in("admin"), 63)
    all = List.filled_by(63, i => Text("“Late {62 - i}” was reworded as “Late {63 - i}”."))
      + ["“Late 0” moved from Courier to Maker.", "“Late 0” was added under Courier."]

    (tab, lines) = (joined("bo").open_tab("/problems"), css(".history li p"))
    expect tab.texts(lines) == all[..30] and not tab.is_visible("Newest changes")
    tab.click("Older changes")
    expect tab.texts(lines) == all[30..60] and tab.is_focused(css("h2", text: "Earlier changes"))
    tab.click("Older changes")
    expect tab.texts(lines) == all[60..] and not tab.is_visible("Older changes")
    tab.click("Newest changes")
    expect tab.texts(lines) == all[..30] and tab.is_visible("Latest changes")
  })
}

test "staff start the list, and then add, move and retire a problem" with test_tabs {
  play(() => {
    tab = signed_in("admin").open_tab("/problems")
    tab.click("Start with the usual problems")
    tab.click("Add a problem")
    tab.type("In English", "Rude driver")
    tab.type("In Indonesian", "Kurir tidak sopan")
    tab.type("Who answers for it", "reseller")
    tab.click("Save")
    expect tab.texts(css("section.kind-reseller li p")).last() == "Rude driver"

    tab.click("Edit Rude driver")
    tab.type("Who answers for it", "courier")
    tab.click("Save")
    tab.click("Retire Never arrived")
    expect tab.texts(css("section.kind-courier li p"))
      == ["Arrived late", "Parcel crushed or wet", "Rude driver"]
    expect tab.texts(css(".history li p"))[..3] == [
      "“Never arrived” was retired.",
      "“Rude driver” moved from Reseller to Courier.",
      "“Rude driver” was added under Reseller.",
    ]

    tab.click("Restore Never arrived")
    expect tab.count(css("section.kind-courier li")) == 4
  })
}

test "a member reads the list, and is offered no way to change it" with test_tabs {
  play(() => {
    signed_in("admin").send(Server.problems.add_usual())
    tab = joined("bo").open_tab("/problems")
    expect tab.texts(css("section.kind-maker li p"))
      == ["Poor quality or faulty", "Stale or expired", "Not like the catalog"]
    expect tab.count(css("main button")) == 0
  })
}

test "a problem that's reworded as it's moved can still be followed in the history" with test_tabs {
  play(() => {
    admin = signed_in("admin")
    admin.send(Server.problems.add_usual())
    late = problem_named(admin, "Arrived late")
    wording = Wording { ..late.details.wording, english: "Kept me waiting" }
    change = Edit.of(late.details, ProblemDetails { wording, charged_to: :reseller })
    _ = admin.send(Server.problems.update(late.id, change))

    expect joined("bo").open_tab("/problems").texts(css(".history li:first-child p")) == [
      "“Arrived late” was reworded as “Kept me waiting”.",
      "“Kept me waiting” moved from Courier to Reseller.",
    ]
  })
}

test "the history gives the old and new value of all that an edit changed, and of nothing else"
    with test_tabs {
  set_time_limit(2m)
  play(() => {
    admin = signed_in("admin")
    was = ProblemDetails {
      wording: Wording { english: "Late", indonesian: "Telat" },
      charged_to: :courier,
    }

    admin.send(Server.problems.add(was))
    wording = Wording { english: each("Late", "Slow"), indonesian: each("Telat", "Lambat") }
    became = ProblemDetails { wording, charged_to: each(:courier, :maker) }
    _ = admin.send(Server.problems.update(problem_named(admin, "Late").id, Edit.of(was, became)))

    tab = joined("bo").open_tab("/problems")
    expect tab.count(css(".history li")) == if became == was { 1 } else { 2 }
    for (is_changed, old_value, new_value) in [
      (wording.english != "Late", "Late", "Slow"),
      (wording.indonesian != "Telat", "Telat", "Lambat"),
      (became.charged_to != :courier, "Courier", "Maker"),
    ] {
      lines = tab.texts(css(".history li:first-child p"))
      expect lines.any(it => it.contains(old_value) and it.contains(new_value)) == is_changed
    }

    reworded = tab.texts(css(".history p")).count(it => it.contains("reworded"))
    expect reworded == [wording.english != "Late", wording.indonesian != "Telat"].count(it => it)
  })
}
