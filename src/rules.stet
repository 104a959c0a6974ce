// What each of the rules in `State.rules` tests. Each compares the State before a change with the
// State after it.
part of state

fn is_by_staff(tx: Tx) -> Bool { tx.role >= Role.staff.rank() }

// ## Reviews

fn reviewed_by_buyers(before: State, after: State, tx: Tx) -> Bool {
  after.reviews.all_changes(before.reviews, (id, was, _) => {
    was is not none
      or (before.sales.get(id) is some(sale) and before.mailboxes.get(tx.user_id) == sale.buyer)
  })
}

fn reviews_stay(before: State, after: State) -> Bool {
  // A review is saved under its sale's id, so a second one would have to replace the first.
  after.reviews.all_changes(before.reviews, (_, was, review) => {
    written = was else return true
    review == Review { ..written, ruling: review?.ruling }
  })
}

fn reviewed_by_outsiders(before: State, after: State, tx: Tx) -> Bool {
  own = before.workplaces.get(tx.user_id)
  after.reviews.all_new_values(
    before.reviews,
    review => review.parties,
    ids => own != ids.maker and own != ids.reseller and own != ids.courier,
  )
}

fn reviews_match_sales(before: State, after: State) -> Bool {
  after.reviews.all_changes(
    before.reviews,
    (id, was, review) => was is not none or review?.parties == after.sales.get(id)?.parties,
  )
}

fn reviews_follow_list(before: State, after: State) -> Bool {
  after.reviews.all_new_values(
    before.reviews,
    review => review.complaints,
    complaints => complaints.all(complaint => is_as_listed(before, complaint)),
  )
}

pub fn is_as_listed(db: State, complaint: Complaint) -> Bool {
  Complaint { problem_id, wording, charged_to } = complaint
  db.problems.get(problem_id) == Problem { wording, charged_to, is_retired: false }
}

fn replies_are_own(before: State, after: State, tx: Tx) -> Bool {
  after.replies.all_changes(before.replies, ((_, party_id), _, reply) => {
    before.workplaces.get(tx.user_id) == party_id or (is_by_staff(tx) and reply is none)
  })
}

fn replies_follow_stars(before: State, after: State) -> Bool {
  after.replies.all_changes(before.replies, ((id, party_id), _, reply) => {
    reply is none or receives_stars(before, id, party_id)
  })
}

fn receives_stars(db: State, id: Str, party_id: Str) -> Bool {
  review = db.reviews.get(id) else return false
  PartyKind.all.any(kind => {
    review.parties.of(kind) == party_id and review.stars_for(kind) is not none
  })
}

// ## Rulings

// Tests each ruling that the change made, with its sale's id and its review as that was before. A
// review can't begin with a ruling, or lose one.
inline fn all_new_rulings(
  before: State,
  after: State,
  rule: fn(Text, Review, Ruling) -> Bool,
) -> Bool {
  after.reviews.all_changes(before.reviews, (id, was, review) => {
    was?.ruling == review?.ruling
      or (was is some(earlier) and review?.ruling is some(ruling) and rule(id, earlier, ruling))
  })
}

fn staff_make_rulings(before: State, after: State, tx: Tx) -> Bool {
  all_new_rulings(before, after, (_, _, ruling) => {
    is_by_staff(tx) and ruling.staff_id == tx.user_id and ruling.at == tx.now
  })
}

fn ruled_by_outsiders(before: State, after: State, tx: Tx) -> Bool {
  own = before.workplaces.get(tx.user_id)
  all_new_rulings(before, after, (id, review, _) => {
    ids = review.parties
    before.sales.get(id) is some(sale)
      and before.mailboxes.get(tx.user_id) != sale.buyer
      and PartyKind.all.all(kind => {
        own != ids.of(kind) and before.disputes.get((id, ids.of(kind)))?.user_id != tx.user_id
      })
  })
}

fn rulings_follow_verdicts(before: State, after: State) -> Bool {
  all_new_rulings(before, after, (_, review, ruling) => match ruling.verdict {
    :stand => ruling.charges == review.charges()
    :charge => ruling.charges is not none
    :strike => ruling.charges is none
  })
}

// The ruling that a new one replaces goes to `earlier_rulings`, and nothing else changes those.
fn rulings_stay(before: State, after: State) -> Bool {
  all_new_rulings(before, after, (id, review, _) => {
    replaced = review.ruling else return true
    after.earlier_rulings.get((id, replaced.id)) == replaced
  })
    and after.earlier_rulings.all_changes(before.earlier_rulings, ((id, ruling_id), was, kept) => {
      was is none
        and kept?.id == ruling_id
        and kept == before.reviews.get(id)?.ruling
        and kept != after.reviews.get(id)?.ruling
    })
}

// ## Disputes

// A dispute is saved under its review and its party, so a second one would have to replace the
// first.
fn disputes_stay(before: State, after: State) -> Bool {
  after.disputes.all_old_rows(before.disputes, _ => false)
}

fn disputes_are_own(before: State, after: State, tx: Tx) -> Bool {
  after.disputes.all_changes(before.disputes, ((id, party_id), _, saved) => {
    saved is some(dispute)
      and before.workplaces.get(tx.user_id) == party_id
      and receives_stars(before, id, party_id)
      and dispute.reason.owner == party_id
      and dispute.user_id == tx.user_id
      and dispute.written_at == tx.now
  })
}

// A dispute joins its review's row in `waiting`, a ruling removes that row, and nothing else
// changes it.
fn disputes_wait_for_rulings(before: State, after: State, tx: Tx) -> Bool {
  after.disputes.all_changes(before.disputes, ((id, party_id), _, _) => {
    after.waiting.get(id)?.party_ids.has(party_id) == true
  })
    and all_new_rulings(before, after, (id, _, _) => not after.waiting.has(id))
    and after.waiting.all_changes(before.waiting, (id, was, row) => {
      waiting = row else return before.reviews.get(id)?.ruling != after.reviews.get(id)?.ruling
      own = before.workplaces.get(tx.user_id) else return false
      waiting.since == (was?.since else tx.now)
        and waiting.party_ids == (was?.party_ids else []) + [own]
        and after.disputes.has((id, own))
        and not before.disputes.has((id, own))
    })
}

// ## Sales

fn sales_are_own(before: State, after: State, tx: Tx) -> Bool {
  after.sales.all_new_values(
    before.sales,
    sale => sale.parties.reseller,
    id => before.workplaces.get(tx.user_id) == id,
  )
}

fn sales_have_all_three(before: State, after: State) -> Bool {
  after.sales.all_new_values(
    before.sales,
    sale => sale.parties,
    ids => before.is_active(ids.maker, :maker)
      and before.is_active(ids.reseller, :reseller)
      and before.is_active(ids.courier, :courier),
  )
}

// A later date would give the reseller longer to cancel.
fn sales_are_dated_now(before: State, after: State, tx: Tx) -> Bool {
  after.sales.all_new_values(before.sales, sale => sale.recorded_at, at => at == tx.now)
}

// Otherwise the link would be mailed to someone who can't review, or a rival could read the
// address.
fn contacts_match_sales(before: State, after: State) -> Bool {
  after.sales.all_changes(before.sales, (id, _, _) => after.contacts.has(id))
    and after.contacts.all_changes(before.contacts, (id, _, contact) => {
      sale = after.sales.get(id) else return false
      contact is some(stored)
        and stored.read(private_rows.read_as(sale.parties.reseller)) is some(buyer)
        and mailbox.of(buyer.email) == sale.buyer
    })
}

fn sales_stay(before: State, after: State) -> Bool {
  after.sales.all_old_rows(before.sales, _ => false)
    and after.contacts.all_old_rows(before.contacts, _ => false)
}

fn canceling_is_final(before: State, after: State) -> Bool {
  State { cancellations, reviews, .. } = after
  reviews.all_changes(before.reviews, (id, was, _) => was is not none or not cancellations.has(id))
    and cancellations.all_changes(
      before.cancellations,
      (id, was, _) => was is none and not reviews.has(id),
    )
}

fn canceled_by_right(before: State, after: State, tx: Tx) -> Bool {
  after.cancellations.all_changes(before.cancellations, (id, _, canceler) => {
    sale = before.sales.get(id) else return false
    is_seller = before.workplaces.get(tx.user_id) == sale.parties.reseller
    match canceler {
      some(:buyer) => before.mailboxes.get(tx.user_id) == sale.buyer
      some(:staff) => is_by_staff(tx)
      some(:reseller) => is_seller and tx.now < sale.recorded_at + 15m
      none => false
    }
  })
}

// ## What staff keep

fn staff_keep_list(before: State, after: State, tx: Tx) -> Bool {
  after.problems.all_changes(before.problems, (_, _, _) => is_by_staff(tx))
}

// A scorecard finds its counts by going through the list, so it would lose a removed problem's.
fn problems_stay(before: State, after: State) -> Bool {
  after.problems.all_changes(before.problems, (_, _, problem) => problem is not none)
}

fn history_is_complete(before: State, after: State) -> Bool {
  after.problems.all_changes(before.problems, (id, _, _) => entries_added(before, after, id) == 1)
}

pub fn entries_added(before: State, after: State, problem_id: Text) -> i128 {
  after.list_history.total_change(
    before.list_history,
    change => if change.problem_id == problem_id { 1 } else { 0 },
  )
}

fn history_is_true(before: State, after: State, tx: Tx) -> Bool {
  after.list_history.all_changes(before.list_history, (_, _, entry) => {
    entry is some(change)
      and before.problems.get(change.problem_id) == change.was
      and after.problems.get(change.problem_id) == change.became
      and change.was != change.became
      and change.staff_id == tx.user_id
      and change.at == tx.now
  })
}

fn history_stays(before: State, after: State) -> Bool {
  after.list_history.all_old_rows(before.list_history, _ => false)
}

fn staff_keep_parties(before: State, after: State, tx: Tx) -> Bool {
  after.parties.all_changes(before.parties, (_, _, _) => is_by_staff(tx))
}

fn kinds_stay(before: State, after: State) -> Bool {
  after.parties.all_changes(
    before.parties,
    (_, was, party) => was is none or was?.kind == party?.kind,
  )
}

fn staff_keep_workplaces(before: State, after: State, tx: Tx) -> Bool {
  after.workplaces.all_changes(before.workplaces, (_, _, _) => is_by_staff(tx))
}

// These two look only at what the change gave, since an earlier release let someone be both staff
// and a party's worker.
fn staff_get_no_party(before: State, after: State, tx: Tx) -> Bool {
  after.workplaces.all_changes(before.workplaces, (id, _, _) => not is_both(after, tx, id))
}

fn workers_get_no_role(after: State, tx: Tx) -> Bool {
  tx.members.new_roles().all(given => not is_both(after, tx, given.id))
}

fn is_both(db: State, tx: Tx, user_id: Str) -> Bool {
  db.workplaces.has(user_id)
    and tx.members.get(user_id) is some(member)
    and member.role >= Role.staff.rank()
}

fn staff_hide_comments(before: State, after: State, tx: Tx) -> Bool {
  after.hidden_comments.all_changes(before.hidden_comments, (_, _, hider) => {
    is_by_staff(tx) and (hider is none or hider == tx.user_id)
  })
}

fn staff_hide_items(before: State, after: State, tx: Tx) -> Bool {
  after.hidden_items.all_changes(before.hidden_items, (_, _, hider) => {
    is_by_staff(tx) and (hider is none or hider == tx.user_id)
  })
}

// ## Accounts

fn names_are_own(before: State, after: State, tx: Tx) -> Bool {
  is_by_staff(tx) or after.names.all_changes(before.names, (id, _, _) => id == tx.user_id)
}

fn mailboxes_are_own(before: State, after: State, tx: Tx) -> Bool {
  after.mailboxes.all_changes(before.mailboxes, (id, _, saved) => {
    saved == tx.members.get(id).map(member => mailbox.of(member.name))
  })
}
