// A review as it's saved, and the indexes from which ratings are counted.
part of state

// A ticked problem, as the list had it at the time.
pub data Complaint { problem_id: Text, wording: Wording, charged_to: PartyKind }

// It has its own copy of the sale's `parties`, so that it can be indexed by them.
pub data Review {
  parties: Trio<Text>,
  stars: Stars,
  complaints: List<Complaint>,
  comment: Comment,
  written_at: Moment,
}

pub fn Review.stars_for(self, party: PartyKind) -> Stars? {
  spec is_charged = any complaint in @complaints { complaint.charged_to == party }
  claim if is_charged or @complaints.size == 0 { result == some(@stars) } else { result is none }

  charging.stars_for(party, @stars, @complaints.map(complaint => complaint.charged_to))
}

// The brief's rule, for proofs: a party is owed a review of its sale if it answers for a ticked
// problem, or if nothing was ticked.
pub spec fn Review.is_owed_to(self, party_id: Text) -> Bool {
  (@parties.maker == party_id and @counts_for(:maker))
    or (@parties.reseller == party_id and @counts_for(:reseller))
    or (@parties.courier == party_id and @counts_for(:courier))
}

// The review is of this party's sale, and only others answer for what was ticked.
pub spec fn Review.is_kept_off(self, party_id: Text) -> Bool {
  (@parties.maker == party_id and not @counts_for(:maker))
    or (@parties.reseller == party_id and not @counts_for(:reseller))
    or (@parties.courier == party_id and not @counts_for(:courier))
}

spec fn Review.counts_for(self, kind: PartyKind) -> Bool {
  @complaints.size == 0 or any it in @complaints { it.charged_to == kind }
}

// `kind` is a PartyKind's number, as in the index.
pub spec fn Review.charges(self, problem_id: Text, kind: Int) -> Bool {
  any it in @complaints { it.problem_id == problem_id and Int(it.charged_to) == kind }
}

// Each key begins with the id of one of the review's three parties.
pub data ReviewIndexes {
  received: store.Index<(Text, Int)>,  // with the stars, if the party received them
  spared: store.Index<(Text, Int)>,  // with the stars, if it didn't
  timeline: store.Index<(Text, Bool, Moment)>,  // with whether it did, and the review's time
  complaints: store.Index<(Text, Text, Int)>,  // with a problem's id, and the kind that was charged
}

pub ReviewIndexes is store.Indexes<Text, Review> {
  fn add_keys(edit self, _id: Text, review: Review) {
    claim every key: (Text, Int) {
      @received.has(key)
        == (old @received.has(key) or (key.1 == review.stars and review.is_owed_to(key.0)))
    }

    claim every key: (Text, Int) {
      @spared.has(key)
        == (old @spared.has(key) or (key.1 == review.stars and review.is_kept_off(key.0)))
    }

    claim every key: (Text, Bool, Moment) {
      @timeline.has(key)
        == (old @timeline.has(key)
          or (key.2 == review.written_at
            and if key.1 { review.is_owed_to(key.0) } else { review.is_kept_off(key.0) }))
    }

    claim every key: (Text, Text, Int) {
      @complaints.has(key)
        == (old @complaints.has(key)
          or (review.parties.has(key.0) and review.charges(key.1, key.2)))
    }

    @add_party(review, :maker)
    @add_party(review, :reseller)
    @add_party(review, :courier)
  }
}

fn ReviewIndexes.add_party(edit self, review: Review, kind: PartyKind) {
  claim every key: (Text, Int) {
    @received.has(key)
      == (old @received.has(key)
        or (key.0 == review.parties.of(kind) and review.stars_for(kind) == key.1))
  }

  claim every key: (Text, Text, Int) {
    @complaints.has(key)
      == (old @complaints.has(key)
        or (key.0 == review.parties.of(kind) and review.charges(key.1, key.2)))
  }

  party_id = review.parties.of(kind)
  if review.stars_for(kind) is some(stars) {
    @received.add((party_id, stars))
  } else {
    @spared.add((party_id, review.stars))
  }

  @timeline.add((party_id, review.stars_for(kind) is not none, review.written_at))
  for it in review.complaints {
    @complaints.add((party_id, it.problem_id, Int(it.charged_to)))
  }
}
