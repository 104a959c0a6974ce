// These tests break each rule in `State.rules` on purpose. The mutations never do, so nothing else
// would notice if a rule were weakened or removed.

fn sample_state() -> State {
  var sample = State {}
  for kind in PartyKind.all { sample.parties.insert(kind.name, party(kind)) }
  sample.problems.insert("late", late)
  sample.list_history.insert("1", ListChange {
    at: Moment.epoch(),
    staff_id: "staff",
    was: none,
    became: late,
  })

  sample
}

const late = Problem {
  wording: Wording { english: "Late", indonesian: "Terlambat" },
  charged_to: :courier,
}

fn party(kind: PartyKind) -> Party { Party { kind, name: "Someone", town: "" } }

// Returns the name of the rule that this edit breaks, or "" if it's allowed. Only the user called
// "staff" is on the staff.
fn broken_by(user_id: Str, make_edit: fn(edit State)) -> Text {
  before = sample_state()
  role = if user_id == "staff" { Role.staff } else { Role.member }
  var after = copy before, tx = saved_state.fake_tx(user_id, Moment.epoch(), role.rank())
  make_edit(edit after)
  saved_state.run_rules(before, after, edit tx)
  if tx.broken_rule is some(rule) { "{rule.text()}" } else { "" }
}

test "only staff can set someone else's name" {
  expect broken_by(each("ann", "staff"), db => db.names.put("ann", "Ann")) == ""
  expect broken_by("bo", db => db.names.put("ann", "Ann"))
    == "only staff can set someone else's name"
}

test "only staff change the parties" {
  expect broken_by("staff", db => db.parties.put("new", party(:maker))) == ""
  expect broken_by("ann", db => db.parties.put("new", party(:maker)))
    == "only staff change the parties"
}

test "a party is never removed, and keeps its kind" {
  rule = "a party is never removed, and keeps its kind"
  expect broken_by("staff", db => db.parties.remove("maker")) == rule
  expect broken_by("staff", db => db.parties.put("maker", party(:courier))) == rule
}

test "only staff say who works for whom" {
  expect broken_by("staff", db => db.workplaces.put("ann", "maker")) == ""
  expect broken_by("ann", db => db.workplaces.put("ann", "maker"))
    == "only staff say who works for whom"
}

test "only staff change the list of problems" {
  moved = Problem { ..late, charged_to: :maker }
  expect broken_by("staff", db => db.problems.put("late", moved)) == ""
  expect broken_by("ann", db => db.problems.put(each("late", "new"), moved))
    == "only staff change the list of problems"
}

test "the list's history is never rewritten" {
  expect broken_by("staff", db => db.list_history.remove("1"))
    == "the list's history is never rewritten"
}
