// A buyer's side of a sale, and their one review of it.
import calls { Seen }
import server/backend { Tx, User }
import ../share/charging { Stars }
import ../share/party_kinds { Trio }
import ./access
import ./parties { Party }
import ./problems { Checklist }
import ./reviews { Review }
import ./state { Complaint, State }

pub type Comment = state.Comment

// `refusal` says why it can't be reviewed now, if it can't.
pub data Purchase {
  key id: Text,
  item: Text,
  parties: Trio<Party>,
  recorded_at: Moment,
  review: Review?,
  refusal: Text?,
}

// `ticked` has the ids of problems.
pub data NewReview { stars: Stars, ticked: List<Text>, comment: Comment }

fn shown(db: State, user: User, id: Str) -> Purchase {
  claim if succeeds { result.id == id }

  sale = access.purchase(db, user, id)
  Purchase {
    id,
    item: sale.item,
    parties: parties.find_all(db, sale.parties),
    recorded_at: sale.recorded_at,
    review: reviews.of_sale(db, user, id),
    refusal: access.review_refusal(db, user, id, sale)?.message,
  }
}

// Gives the newest first.
export query mine(user: User, db: State) -> List<Purchase> {
  // It has every sale that names the user, and nobody else's.
  claim if succeeds {
    every id: Text {
      (any it in result { it.id == id })
        == (db.sales.row(id) is some(sale) and db.mailboxes.row(user.id) == sale.buyer)
    }
  }

  access.purchase_ids(db, user).map(id => shown(db, user, id))
}

export query one(user: User, db: State, id: Text) -> Purchase { shown(db, user, id) }

// The buyer was shown who would receive their stars, so the list has to be the one that they saw.
export mutation review(
  user: User,
  edit db: State,
  edit tx: Tx,
  id: Text,
  seen_list: Seen<Checklist>,
  written: NewReview,
) {
  // It's accepted just when the named buyer sends the sale's first review, from today's list.
  claim succeeds
    == (awaits_review_by(old db, user, id)
      and seen_list.value.problems == problems.tickable(old db)
      and seen_list.value.revision == (old db).list_history.size()
      and every ticked in written.ticked { (old db).problems.row(ticked)?.is_retired == false })

  // What's saved has the buyer's own stars and comment, the time, each problem that they ticked,
  // and no other.
  claim if succeeds {
    db.reviews.row(id) is some(saved)
      and saved.stars == written.stars
      and saved.comment == written.comment
      and saved.written_at == tx.now
      and (every ticked in written.ticked {
        any it in saved.complaints { it.problem_id == ticked }
      })
      and (every it in saved.complaints { written.ticked.has(it.problem_id) })
  }

  // No party is charged with a problem unless the buyer's form had it under that party.
  claim if succeeds and db.reviews.row(id) is some(saved) {
    every it in saved.complaints {
      any seen in seen_list.value.problems {
        seen.id == it.problem_id
          and seen.details.wording == it.wording
          and seen.details.charged_to == it.charged_to
      }
    }
  }

  sale = access.purchase(db, user, id)
  if access.review_refusal(db, user, id, sale) is some(refusal) { fail refusal }
  seen_list.check_unchanged(
    problems.checklist(db),
    message: "The list of problems has just changed. Check who gets your stars, and send it again.",
  )

  complaints = complaints_for(db, written.ticked)
  db.reviews.insert(id, state.Review {
    parties: sale.parties,
    stars: written.stars,
    complaints,
    comment: written.comment,
    written_at: tx.now,
  })
}

// The user is the sale's buyer and works for none of its parties, and the sale is still open.
spec fn awaits_review_by(db: State, user: User, id: Text) -> Bool {
  sale = db.sales.row(id) else return false
  own = db.workplaces.row(user.id)
  db.mailboxes.row(user.id) == sale.buyer
    and own != sale.parties.maker
    and own != sale.parties.reseller
    and own != sale.parties.courier
    and db.reviews.row(id) is none
    and db.cancellations.row(id) is none
}

// Copies each ticked problem from the list, once however often it was sent.
fn complaints_for(db: State, ticked: [Text]) -> List<Complaint> {
  claim if succeeds {
    every it in result { state.is_as_listed(db, it) }
  }

  var complaints = List<Complaint>()
  for id in ticked {
    if complaints.any(it => it.problem_id == id) { continue }
    complaints.push(
      db.complaint_about(id) else fail calls.invalid("That problem isn't on the list.")
    )
  }

  complaints
}
