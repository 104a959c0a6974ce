// Staff rule on a review. Every member is sent its latest ruling by reviews.stet, and only staff
// are sent the rest.
import calls { Seen }
import server/backend { Staff, Tx, User }
import ../share/party_kinds { PartyKind }
import ./access
import ./account
import ./problems { Problem }
import ./reviews { Review, ReviewPage }
import ./state { Complaint, Ruling, State }

pub type Note = state.Note

pub data Charge { problem_id: Text, charged_to: PartyKind }
pub type Decision = stand | charge(List<Charge>) | strike

// What has come so far for one review. A ruling is refused if more has come since.
pub data Version { review_id: Text, ruling_id: Text?, dispute_count: Int }

pub data SignedRuling { key id: Text, staff_name: Text, ruling: reviews.Ruling }

// `rulings` has the latest first, and `problems` has those that a ruling may give the review.
// `refusal` says why this member of staff can't rule on it, if they can't.
pub data Case {
  version: Version,
  review: Review,
  rulings: List<SignedRuling>,
  problems: List<Problem>,
  refusal: Text?,
}

// Gives the reviews that have open disputes, longest waiting first.
export query waiting(staff: Staff, db: State, after: Text) -> ReviewPage {
  user = User.of_staff(staff)
  oldest_first = db.waiting.all_by(it => it.since)
  page = oldest_first.page(after, reviews.page_size, (id, _) => reviews.of_sale(db, user, id))
  ReviewPage { reviews: page.items, next: page.next }
}

export query waiting_count(_staff: Staff, db: State) -> Int { db.waiting.size() }

export query case(staff: Staff, db: State, id: Text) -> Case {
  saved = access.review(db, id)
  Case {
    version: version_of(db, id, saved),
    review: reviews.of_sale(db, User.of_staff(staff), id) else panic("it was just found"),
    rulings: all_rulings(db, id, saved).reversed().map(it => SignedRuling {
      id: it.id,
      staff_name: account.name_of(db, it.staff_id),
      ruling: reviews.shown_ruling(it),
    }),
    problems: chargeable(db, id, saved),
    refusal: access.ruling_refusal(db, staff.id, id)?.message,
  }
}

fn version_of(db: State, id: Str, review: state.Review) -> Version {
  Version {
    review_id: id,
    ruling_id: review.ruling?.id,
    dispute_count: db.disputes.count_under(id),
  }
}

// Gives the oldest first.
fn all_rulings(db: State, id: Str, review: state.Review) -> List<Ruling> {
  claim every it in result {
    review.ruling == it
      or any key: (Text, Text) { key.0 == id and db.earlier_rulings.row(key) == it }
  }

  claim if review.ruling is some(latest) { result.has(latest) }
  claim every key: (Text, Text) {
    if key.0 == id and db.earlier_rulings.row(key) is some(earlier) { result.has(earlier) }
  }

  var found = db.earlier_rulings.all().under(id).values()
  if review.ruling is some(latest) { found.push(latest) }
  found
}

// Today's list, and any problem that the buyer ticked or a ruling gave this review.
fn chargeable(db: State, id: Str, review: state.Review) -> List<Problem> {
  claim every problem_id: Text {
    (any it in result { it.id == problem_id }) == may_be_given(db, id, review, problem_id)
  }

  rulings = all_rulings(db, id, review)
  problems.all(db).filter(problem => {
    not problem.is_retired
      or has_problem(review.complaints, problem.id)
      or rulings.any(it => it.charges is some(charges) and has_problem(charges, problem.id))
  })
}

fn has_problem(complaints: [Complaint], problem_id: Str) -> Bool {
  complaints.any(it => it.problem_id == problem_id)
}

export mutation rule(
  _staff: Staff,
  edit db: State,
  edit tx: Tx,
  seen: Seen<Version>,
  decision: Decision,
  note: Note,
) {
  // It's accepted just when nothing has come since the form was opened, staff have no part in the
  // review, and they chose each problem once, from those that it may be given.
  spec key = seen.value.review_id
  spec before = old db
  claim succeeds
    == (before.reviews.row(key) is some(was)
      and access.is_impartial(before, tx.user_id, key)
      and seen.value.ruling_id == was.ruling?.id
      and seen.value.dispute_count == before.disputes.count_in(:under(key))
      and if decision is :charge(chosen) {
        are_distinct(chosen)
          and every it in chosen { may_be_given(before, key, was, it.problem_id) }
      })

  // The review is left as they decided, with their note.
  claim if succeeds {
    before.reviews.row(key) is some(was)
      and db.reviews.row(key)?.ruling is some(saved)
      and saved.note == note
      and match decision {
        :stand => saved.verdict is :stand and saved.charges == was.charges()
        :charge(chosen) =>
          saved.verdict is :charge and saved.charges is some(all) and are_as_chosen(all, chosen)
        :strike => saved.verdict is :strike and saved.charges is none
      }
  }

  // It leaves every other review, the list and the replies alone.
  claim db.reviews.differs_only_at(before.reviews, key)
  claim identical(db.problems, before.problems) and identical(db.replies, before.replies)

  id = seen.value.review_id
  review = access.review(db, id)
  if access.ruling_refusal(db, tx.user_id, id) is some(refusal) { fail refusal }
  seen.check_unchanged(
    version_of(db, id, review),
    message: "Another ruling or dispute has come. Read it, and then send yours again.",
  )

  (verdict, charges): (state.Verdict, List<Complaint>?) = match decision {
    :stand => (:stand, review.charges())
    :charge(chosen) => (:charge, complaints_for(chargeable(db, id, review), chosen))
    :strike => (:strike, none)
  }

  ruling = Ruling { id: tx.new_id(), verdict, charges, note, staff_id: tx.user_id, at: tx.now }
  if review.ruling is some(replaced) {
    if replaced.id == ruling.id { panic("an id is never given twice") }
    db.earlier_rulings.insert((id, replaced.id), replaced)
  }

  db.reviews.put(id, state.Review { ..review, ruling })
  db.waiting.remove(id)
}

// Gives each chosen problem its present words.
fn complaints_for(offered: [Problem], chosen: [Charge]) -> List<Complaint> {
  claim succeeds
    == (are_distinct(chosen) and every it in chosen {
      any problem in offered { problem.id == it.problem_id }
    })

  claim if succeeds { are_as_chosen(result, chosen) }

  var complaints = List<Complaint>()
  for charge in chosen {
    Charge { problem_id, charged_to } = charge
    problem = offered.first_where(it => it.id == problem_id)
      else fail calls.invalid("That problem isn't on the list.")
    if has_problem(complaints, problem_id) {
      fail calls.invalid("Each problem goes to just one partner.")
    }

    complaints.push(Complaint { problem_id, wording: problem.details.wording, charged_to })
  }

  complaints
}

spec fn are_distinct(chosen: [Charge]) -> Bool {
  every j in 0..chosen.size {
    every i in 0..j { chosen[i].problem_id != chosen[j].problem_id }
  }
}

spec fn are_as_chosen(saved: [Complaint], chosen: [Charge]) -> Bool {
  saved.size == chosen.size and every i in 0..chosen.size {
    saved[i].problem_id == chosen[i].problem_id and saved[i].charged_to == chosen[i].charged_to
  }
}

// Which problems a ruling may give a review.
spec fn may_be_given(db: State, id: Text, review: state.Review, problem_id: Text) -> Bool {
  db.problems.row(problem_id) is some(problem)
    and (not problem.is_retired
      or (any it in review.complaints { it.problem_id == problem_id })
      or gave(review.ruling, problem_id)
      or any key: (Text, Text) {
        key.0 == id and gave(db.earlier_rulings.row(key), problem_id)
      })
}

spec fn gave(ruling: Ruling?, problem_id: Text) -> Bool {
  ruling?.charges is some(charges) and any it in charges { it.problem_id == problem_id }
}
