// A party asks the staff to look at a review that counts for it. A dispute changes no figure, and
// only staff and that party's people know of it.
import server/backend { Tx, User }
import server/private_rows { Private }
import ../share/party_kinds { PartyKind, Trio }
import ./access
import ./state { State, Waiting }

pub type Reason = state.Reason

pub data Dispute { key kind: PartyKind, reason: Text, written_at: Moment, is_open: Bool }

// Gives those that this user may read.
pub fn of_review(db: State, user: User, id: Str, ids: Trio<Text>) -> List<Dispute> {
  PartyKind.all.map(kind => find(db, user, id, ids.of(kind), kind)).filter_map(it => it)
}

pub fn find(db: State, user: User, id: Str, party_id: Str, kind: PartyKind) -> Dispute? {
  (reason, written_at) = try access.dispute(db, user, id, party_id)
  is_open = db.waiting.get(id) is some(waiting) and waiting.party_ids.has(party_id)
  Dispute { kind, reason, written_at, is_open }
}

// `named_id` is the party that the form named.
export mutation add(
  user: User,
  edit db: State,
  edit tx: Tx,
  id: Text,
  named_id: Text,
  reason: Reason,
) {
  // A party that receives the stars can always dispute them, unless it has done so.
  claim succeeds
    == (db.workplaces.row(user.id) == named_id
      and db.reviews.row(id) is some(review)
      and review.is_owed_to(named_id)
      and (old db).disputes.row((id, named_id)) is none)
  claim if succeeds {
    db.disputes.row((id, named_id))?.reason == Private(named_id, reason)
  }

  // No other party's dispute is used up.
  claim db.disputes.differs_only_at((old db).disputes, (id, named_id))

  // Every figure is counted from this table.
  claim identical(db.reviews, (old db).reviews)

  access.check_may_answer(db, user, :dispute, id, named_id)
  dispute = state.Dispute {
    reason: Private(named_id, reason),
    user_id: user.id,
    written_at: tx.now,
  }

  db.disputes.insert((id, named_id), dispute)

  var waiting = db.waiting.get(id) else Waiting { since: tx.now, party_ids: [] }
  waiting.party_ids.push(named_id)
  db.waiting.put(id, waiting)
}
