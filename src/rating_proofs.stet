// Which reviews are in the indexes from which a party's figures are counted, and its lists are
// read.
part of ratings

// `standing_of` counts no review that the party isn't owed. So a courier's late parcel can't lower
// a reseller's rating, and nor can anyone else's sale.
pub proof fn never_pays_for_another(db: State, party_id: Text, stars: Int, id: Text) {
  claim if db.reviews.rows_with(it => it.received, (party_id, stars)).has(id) {
    db.reviews.row(id) is some(review) and review.stars == stars and review.is_owed_to(party_id)
  }
}

// Nor is a party shown as spared, or listed with, a review that isn't so.
pub proof fn nothing_is_misfiled(db: State, party_id: Text, stars: Int, at: Moment, id: Text) {
  claim if db.reviews.rows_with(it => it.spared, (party_id, stars)).has(id) {
    db.reviews.row(id) is some(review) and review.stars == stars and review.is_kept_off(party_id)
  }

  claim every is_counted: Bool {
    if db.reviews.rows_with(it => it.timeline, (party_id, is_counted, at)).has(id) {
      db.reviews.row(id) is some(review)
        and review.written_at == at
        and if is_counted { review.is_owed_to(party_id) } else { review.is_kept_off(party_id) }
    }
  }
}

// Each review of a party's sales that isn't struck out is in exactly one of "counted" and "charged
// to others", and in the same one for the figures as for the two lists.
pub proof fn counted_or_kept_off(db: State, party_id: Text, id: Text, review: Review) {
  require db.has_distinct_parties() and db.reviews.row(id) == review
  require review.parties.has(party_id) and not review.is_struck_out() and is_indexed(db, id)

  spec is_counted = db.reviews.rows_with(it => it.received, (party_id, review.stars)).has(id)
  claim is_counted == review.is_owed_to(party_id)
  claim is_counted != db.reviews.rows_with(it => it.spared, (party_id, review.stars)).has(id)
  claim every list: Bool {
    db.reviews.rows_with(it => it.timeline, (party_id, list, review.written_at)).has(id)
      == (list == is_counted)
  }
}

// A struck-out review costs nobody a star, and gives nobody one.
pub proof fn struck_out_is_in_no_figure(db: State, id: Text, review: Review, ruling: state.Ruling) {
  require db.reviews.row(id) == review and review.ruling == ruling and ruling.charges is none
  claim every key: (Text, Int) {
    not db.reviews.rows_with(it => it.received, key).has(id)
      and not db.reviews.rows_with(it => it.spared, key).has(id)
  }

  claim every key: (Text, Bool, Moment) { not db.reviews.rows_with(it => it.timeline, key).has(id) }
  claim every key: (Text, Text, Int) { not db.reviews.rows_with(it => it.complaints, key).has(id) }
}

// "Ruled on" has each review of a party's sales that has a ruling, only at its latest, and no
// other.
pub proof fn ruled_on_is_complete(db: State, key: (Text, Text), id: Text, review: Review) {
  require db.reviews.row(id) == review and is_indexed(db, id)
  claim db.reviews.rows_with(it => it.ruled, key).has(id)
    == (review.parties.has(key.0) and review.ruling?.id == key.1)
}

// A problem's count has just the reviews of that party's sales in which it was charged that way.
pub proof fn problems_are_counted(db: State, key: (Text, Text, Int), id: Text, review: Review) {
  require db.reviews.row(id) == review and is_indexed(db, id)
  claim db.reviews.rows_with(it => it.complaints, key).has(id)
    == (review.parties.has(key.0) and review.is_charged_with(key.1, key.2))
}

// This is true of every saved review, since `add_keys` gives each to someone, or has its ruling. It
// has to be required because a proof doesn't know that the store's call of `add_keys` returned.
spec fn is_indexed(db: State, id: Text) -> Bool {
  (any key: (Text, Int) { db.reviews.rows_with(it => it.received, key).has(id) })
    or any key: (Text, Text) { db.reviews.rows_with(it => it.ruled, key).has(id) }
}
