// A review and its ruling as they're saved, and the indexes from which ratings are counted.
part of state

// A problem that a buyer ticked or a ruling gave, with the words that it had at the time.
pub data Complaint { problem_id: Text, wording: Wording, charged_to: PartyKind }

pub type Verdict = stand | charge | strike

// `charges` is how the ruling left its review, and is none if that's struck out. So the latest
// ruling is all that a figure needs. A later ruling's id sorts after an earlier one's.
pub data Ruling {
  id: Text,
  verdict: Verdict,
  charges: List<Complaint>?,
  note: Note,
  staff_id: Text,
  at: Moment,
}

// It has its own copy of the sale's `parties`, and the latest `ruling`, so that it can be indexed
// by them. The rest is the buyer's.
pub data Review {
  parties: Trio<Text>,
  stars: Stars,
  complaints: List<Complaint>,
  comment: Comment,
  written_at: Moment,
  ruling: Ruling? = none,
}

// Returns how it's charged now, or none if it's struck out.
pub fn Review.charges(self) -> List<Complaint>? {
  claim if @is_struck_out() { result is none } else { result is some(all) and all == @in_force() }

  if @ruling is some(ruling) { ruling.charges } else { @complaints }
}

pub fn Review.stars_for(self, party: PartyKind) -> Stars? {
  claim if @counts_for(party) { result == some(@stars) } else { result is none }

  charges = try @charges()
  charging.stars_for(party, @stars, charges.map(complaint => complaint.charged_to))
}

// The rule in SPEC.md, for proofs: a party is owed a review of its sale if it's charged with a
// problem, or if nobody is, unless the review is struck out.
pub spec fn Review.is_owed_to(self, party_id: Text) -> Bool {
  (@parties.maker == party_id and @counts_for(:maker))
    or (@parties.reseller == party_id and @counts_for(:reseller))
    or (@parties.courier == party_id and @counts_for(:courier))
}

// The review is of this party's sale, and only others are charged.
pub spec fn Review.is_kept_off(self, party_id: Text) -> Bool {
  not @is_struck_out()
    and ((@parties.maker == party_id and not @counts_for(:maker))
      or (@parties.reseller == party_id and not @counts_for(:reseller))
      or (@parties.courier == party_id and not @counts_for(:courier)))
}

spec fn Review.counts_for(self, kind: PartyKind) -> Bool {
  not @is_struck_out()
    and (@in_force().size == 0 or any it in @in_force() { it.charged_to == kind })
}

// `kind` is a PartyKind's number, as in the index.
pub spec fn Review.is_charged_with(self, problem_id: Text, kind: Int) -> Bool {
  any it in @in_force() { it.problem_id == problem_id and Int(it.charged_to) == kind }
}

pub spec fn Review.is_struck_out(self) -> Bool {
  @ruling is some(ruling) and ruling.charges is none
}

// The problems as its rulings have left them, or as the buyer ticked them if it has none.
pub spec fn Review.in_force(self) -> List<Complaint> {
  ruling = @ruling else return @complaints
  ruling.charges else []
}

// Each key begins with the id of one of the review's three parties. A struck-out review is only in
// `ruled`.
pub data ReviewIndexes {
  received: store.Index<(Text, Int)>,  // with the stars, if the party received them
  spared: store.Index<(Text, Int)>,  // with the stars, if it didn't
  timeline: store.Index<(Text, Bool, Moment)>,  // with whether it did, and the review's time
  complaints: store.Index<(Text, Text, Int)>,  // with a problem's id, and the kind that was charged
  ruled: store.Index<(Text, Text)>,  // with its latest ruling's id, if it has one
}

pub ReviewIndexes is store.Indexes<Text, Review> {
  fn add_keys(edit self, _id: Text, review: Review) {
    claim every key: (Text, Int) {
      @received.has(key)
        == (old @received.has(key) or (key.1 == review.stars and review.is_owed_to(key.0)))
    }

    claim every key: (Text, Int) {
      @spared.has(key)
        == (old @spared.has(key) or (key.1 == review.stars and review.is_kept_off(key.0)))
    }

    claim every key: (Text, Bool, Moment) {
      @timeline.has(key)
        == (old @timeline.has(key)
          or (key.2 == review.written_at
            and if key.1 { review.is_owed_to(key.0) } else { review.is_kept_off(key.0) }))
    }

    claim every key: (Text, Text, Int) {
      @complaints.has(key)
        == (old @complaints.has(key)
          or (review.parties.has(key.0) and review.is_charged_with(key.1, key.2)))
    }

    claim every key: (Text, Text) {
      @ruled.has(key)
        == (old @ruled.has(key) or (review.parties.has(key.0) and review.ruling?.id == key.1))
    }

    @add_party(review, :maker)
    @add_party(review, :reseller)
    @add_party(review, :courier)
  }
}

fn ReviewIndexes.add_party(edit self, review: Review, kind: PartyKind) {
  claim every key: (Text, Int) {
    @received.has(key)
      == (old @received.has(key)
        or (key.0 == review.parties.of(kind) and review.stars_for(kind) == key.1))
  }

  claim every key: (Text, Text, Int) {
    @complaints.has(key)
      == (old @complaints.has(key)
        or (key.0 == review.parties.of(kind) and review.is_charged_with(key.1, key.2)))
  }

  party_id = review.parties.of(kind)
  if review.ruling is some(ruling) { @ruled.add((party_id, ruling.id)) }
  charges = review.charges() else return
  if review.stars_for(kind) is some(stars) {
    @received.add((party_id, stars))
  } else {
    @spared.add((party_id, review.stars))
  }

  @timeline.add((party_id, review.stars_for(kind) is not none, review.written_at))
  for it in charges {
    @complaints.add((party_id, it.problem_id, Int(it.charged_to)))
  }
}
