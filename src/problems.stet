// The list that says which party answers for each kind of problem. Staff keep it. Every member may
// read it and its history, since their ratings depend on it.
import calls { Edit, Seen }
import server/backend { Staff, Tx, User }
import ../share/party_kinds { PartyKind }
import ../share/wording { Label, Wording }
import ./account
import ./likeness
import ./state { State }

pub data ProblemDetails { wording: Wording, charged_to: PartyKind }
pub data Problem { key id: Text, details: ProblemDetails, is_retired: Bool }

// What a buyer ticks from. `revision` goes up with every change, even one that undoes another.
pub data Checklist { revision: Int, problems: List<Problem> }

// `reworded` has the old and the new words in one language.
pub type Event = added | reworded(Label, Label) | moved(PartyKind) | retired | restored

// `problem` is as the change left it, so `moved` has the party that it was moved from.
pub data HistoryEntry {
  key id: Text,
  at: Moment,
  staff_name: Text,
  events: List<Event>,
  problem: ProblemDetails,
}

// `next` is what to pass as `after` for older changes, if there are any.
pub data HistoryPage { entries: List<HistoryEntry>, next: Text? }

const page_size = 30

fn details_of(saved: state.Problem) -> ProblemDetails {
  ProblemDetails { wording: saved.wording, charged_to: saved.charged_to }
}

pub fn shown(id: Str, saved: state.Problem) -> Problem {
  Problem { id, details: details_of(saved), is_retired: saved.is_retired }
}

pub fn all(db: State) -> List<Problem> {
  claim every id: Text {
    if db.problems.row(id) is some(saved) { result.has(shown(id, saved)) }
  }

  claim every it in result {
    db.problems.row(it.id) is some(saved) and it == shown(it.id, saved)
  }

  db.problems.all().map(row => shown(row.key(), row.value()))
}

pub fn tickable(db: State) -> List<Problem> {
  // A buyer is offered every problem that isn't retired, and no other.
  claim every id: Text {
    if db.problems.row(id) is some(saved) and not saved.is_retired { result.has(shown(id, saved)) }
  }

  claim every it in result { db.problems.row(it.id)?.is_retired == false }

  all(db).filter(problem => not problem.is_retired)
}

pub fn checklist(db: State) -> Checklist {
  Checklist { revision: db.list_history.size(), problems: tickable(db) }
}

export query list(_user: User, db: State) -> List<Problem> { all(db) }

export query to_tick(_user: User, db: State) -> Checklist { checklist(db) }

// Gives the newest first.
export query history(_user: User, db: State, after: Text) -> HistoryPage {
  page = db.list_history.all().reversed().page(after, page_size, (id, change) => some(HistoryEntry {
    id,
    at: change.at,
    staff_name: account.name_of(db, change.staff_id),
    events: events_of(change),
    problem: details_of(change.became),
  }))

  HistoryPage { entries: page.items, next: page.next }
}

// One save can both reword a problem and move it.
fn events_of(change: state.ListChange) -> List<Event> {
  state.Problem { wording, charged_to, is_retired } = change.was else return [:added]
  became = change.became
  var events = List<Event>()
  if wording.english != became.wording.english {
    events.push(:reworded(wording.english, became.wording.english))
  }

  if wording.indonesian != became.wording.indonesian {
    events.push(:reworded(wording.indonesian, became.wording.indonesian))
  }

  if charged_to != became.charged_to { events.push(:moved(charged_to)) }
  if is_retired != became.is_retired {
    events.push(if is_retired { :restored } else { :retired })
  }

  events
}

export mutation add(_staff: Staff, edit db: State, edit tx: Tx, details: ProblemDetails) {
  // It's listed under the party that staff chose, and the rest of the list stays.
  spec added = state.Problem { wording: details.wording, charged_to: details.charged_to }
  claim if succeeds {
    any id: Text {
      (old db).problems.row(id) is none and changes_only(old db, db, id, added)
    }
  }

  save_new(edit db, edit tx, details)
}

export mutation update(
  _staff: Staff,
  edit db: State,
  edit tx: Tx,
  id: Text,
  change: Edit<ProblemDetails>,
) -> ProblemDetails {
  claim if succeeds {
    (old db).problems.row(id) is some(was)
      and change.over(details_of(was)) returns typed
      and changes_only(old db, db, id, state.Problem {
        ..was,
        wording: typed.wording,
        charged_to: typed.charged_to,
      })
  }

  saved = find(db, id)
  details = change.over(details_of(saved))
  save(edit db, edit tx, id, state.Problem {
    ..saved,
    wording: details.wording,
    charged_to: details.charged_to,
  })

  details
}

export mutation set_retired(
  _staff: Staff,
  edit db: State,
  edit tx: Tx,
  seen: Seen<Problem>,
  is_retired: Bool,
) {
  claim if succeeds {
    (old db).problems.row(seen.value.id) is some(was)
      and changes_only(old db, db, seen.value.id, state.Problem { ..was, is_retired })
  }

  id = seen.value.id
  saved = find(db, id)
  seen.check_unchanged(shown(id, saved))
  save(edit db, edit tx, id, state.Problem { ..saved, is_retired })
}

spec fn changes_only(before: State, after: State, id: Text, became: state.Problem) -> Bool {
  after.problems.row(id) == became and every other: Text {
    other == id or after.problems.row(other) == before.problems.row(other)
  }
}

table Usual   | charged_to: PartyKind | english: Label             | indonesian: Label {
  faulty      | :maker                | "Poor quality or faulty"   | "Mutu buruk atau cacat"
  expired     | :maker                | "Stale or expired"         | "Basi atau kedaluwarsa"
  unlike      | :maker                | "Not like the catalog"     | "Tidak sesuai katalog"
  wrong_order | :reseller             | "Order taken down wrong"   | "Pesanan salah dicatat"
  overcharged | :reseller             | "Charged more than agreed" | "Harga melebihi kesepakatan"
  unhelpful   | :reseller             | "Messages went unanswered" | "Pesan tidak dibalas"
  late        | :courier              | "Arrived late"             | "Datang terlambat"
  damaged     | :courier              | "Parcel crushed or wet"    | "Paket penyok atau basah"
  lost        | :courier              | "Never arrived"            | "Paket tidak sampai"
}

// Gives staff a list to start from.
export mutation add_usual(_staff: Staff, edit db: State, edit tx: Tx) {
  if db.problems.size() > 0 { fail calls.invalid("Someone has already started the list.") }
  for usual in Usual.all {
    // Each problem so far has one new entry in the history. Without this, the proof of the rule on
    // that comes and goes with unrelated edits.
    invariant every id: Text {
      state.entries_added(old db, db, id) == if db.problems.row(id) is none { 0 } else { 1 }
    }

    wording = Wording { english: usual.english, indonesian: usual.indonesian }
    save_new(edit db, edit tx, ProblemDetails { wording, charged_to: usual.charged_to })
  }
}

fn find(db: State, id: Str) -> state.Problem {
  db.problems.get(id) else fail calls.not_found("That problem isn't on the list.")
}

fn save_new(edit db: State, edit tx: Tx, details: ProblemDetails) {
  id = tx.new_id()
  problem = state.Problem { wording: details.wording, charged_to: details.charged_to }
  check_no_twin(db, id, problem)
  db.problems.insert(id, problem)
  add_to_history(edit db, edit tx, id, none, problem)
}

fn save(edit db: State, edit tx: Tx, id: Str, problem: state.Problem) {
  was = db.problems.get(id)
  if was == problem { return }
  check_no_twin(db, id, problem)
  db.problems.put(id, problem)
  add_to_history(edit db, edit tx, id, was, problem)
}

fn add_to_history(
  edit db: State,
  edit tx: Tx,
  problem_id: Str,
  was: state.Problem?,
  became: state.Problem,
) {
  change = state.ListChange { at: tx.now, staff_id: tx.user_id, was, became, problem_id }
  db.list_history.insert(tx.new_id(), change)
}

// If the same words were listed under two parties, the buyer would decide who answers for them.
fn check_no_twin(db: State, id: Str, problem: state.Problem) {
  if problem.is_retired { return }
  for row in db.problems.all() {
    other = row.value()
    if row.key() != id and not other.is_retired and read_alike(other.wording, problem.wording) {
      fail calls.invalid("That problem is already on the list.")
    }
  }
}

fn read_alike(a: Wording, b: Wording) -> Bool {
  likeness.key(a.english) == likeness.key(b.english)
    or likeness.key(a.indonesian) == likeness.key(b.indonesian)
}
