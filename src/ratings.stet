// Each party's rating, which every member may see. No total is saved: every figure is counted from
// the reviews' indexes, so it can't drift from them.
part rating_proofs

import server/backend { User }
import ../share/charging { Stars }
import ../share/party_kinds { PartyKind }
import ../share/rating { Rating }
import ../share/wording { Wording }
import ./parties { Party }
import ./problems
import ./state { Review, State }

// `spared` has the reviews of this party's sales that were charged only to others.
pub data Standing { party: Party, rating: Rating, spared: Rating }

pub data ProblemCount { problem_id: Text, wording: Wording, charged_to: PartyKind, count: Int }

// `problems` has those that were charged on this party's sales, to any party, commonest first.
pub data Scorecard { standing: Standing, problems: List<ProblemCount> }

export query board(_user: User, db: State) -> List<Standing> {
  claim succeeds and every standing in result { counts_indexes(db, standing) }

  parties.all(db).map(party => standing_of(db, party))
}

export query scorecard(_user: User, db: State, party_id: Text) -> Scorecard {
  claim succeeds == (db.parties.row(party_id) is not none)
  claim if succeeds {
    result.standing.party.id == party_id
      and counts_indexes(db, result.standing)
      and result.problems == problem_counts(db, party_id)
  }

  Scorecard {
    standing: standing_of(db, parties.find(db, party_id)),
    problems: problem_counts(db, party_id),
  }
}

// Each figure is the number of reviews that its index has. The store counts up to `1 << 50`.
spec fn counts_indexes(db: State, standing: Standing) -> Bool {
  every stars in 1..=5 {
    standing.rating.counts[stars - 1]
        == min(db.reviews.rows_with(it => it.received, (standing.party.id, stars)).size(), 1 << 50)
      and standing.spared.counts[stars - 1]
        == min(db.reviews.rows_with(it => it.spared, (standing.party.id, stars)).size(), 1 << 50)
  }
}

fn standing_of(db: State, party: Party) -> Standing {
  claim result.party == party and counts_indexes(db, result)

  Standing {
    party,
    rating: counted(stars => db.reviews.count_by(it => it.received, (party.id, stars))),
    spared: counted(stars => db.reviews.count_by(it => it.spared, (party.id, stars))),
  }
}

fn counted(count: fn(Int) -> Size) -> Rating {
  Rating { counts: [count(1), count(2), count(3), count(4), count(5)] }
}

spec fn times_charged(db: State, party_id: Text, problem_id: Text, kind: PartyKind) -> Int {
  min(db.reviews.rows_with(it => it.complaints, (party_id, problem_id, Int(kind))).size(), 1 << 50)
}

spec fn are_right(db: State, party_id: Text, counts: [ProblemCount]) -> Bool {
  every it in counts {
    it.count == times_charged(db, party_id, it.problem_id, it.charged_to)
  }
}

spec fn leaves_out(
  db: State,
  party_id: Text,
  counts: [ProblemCount],
  id: Text,
  kind: PartyKind,
) -> Bool {
  times_charged(db, party_id, id, kind) > 0
    and not any it in counts { it.problem_id == id and it.charged_to == kind }
}

fn problem_counts(db: State, party_id: Text) -> List<ProblemCount> {
  claim are_right(db, party_id, result)

  // A problem keeps its counts, even once it has been moved or retired.
  claim every id: Text {
    every kind: PartyKind {
      db.problems.row(id) is none or not leaves_out(db, party_id, result, id, kind)
    }
  }

  var found = List<ProblemCount>()
  listed = problems.all(db)
  for at, problem in listed {
    invariant are_right(db, party_id, found)
    invariant every done in listed[..at] {
      every kind: PartyKind { not leaves_out(db, party_id, found, done.id, kind) }
    }

    // A problem that staff have moved may have been charged to several kinds of party.
    for kind_at, charged_to in PartyKind.all {
      invariant are_right(db, party_id, found)
      invariant every done in listed[..at] {
        every kind: PartyKind { not leaves_out(db, party_id, found, done.id, kind) }
      }

      invariant every kind in PartyKind.all[..kind_at] {
        not leaves_out(db, party_id, found, problem.id, kind)
      }

      count = db.reviews.count_by(it => it.complaints, (party_id, problem.id, Int(charged_to)))
      if count > 0 {
        found.push(ProblemCount {
          problem_id: problem.id,
          wording: problem.details.wording,
          charged_to,
          count,
        })
      }
    }
  }

  found.sorted_by(it => -it.count)
}
