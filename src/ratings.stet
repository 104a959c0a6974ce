// Each party's rating, which every member may see. No total is saved: every figure is counted from
// the reviews' indexes, so it can't drift from them.
import server/backend { User }
import ../share/charging { Stars }
import ../share/party_kinds { PartyKind }
import ../share/rating { Rating }
import ../share/wording { Wording }
import ./parties { Party }
import ./problems
import ./state { State }

// `spared` has the reviews of this party's sales that were charged only to others.
pub data Standing { party: Party, rating: Rating, spared: Rating }

pub data ProblemCount { problem_id: Text, wording: Wording, charged_to: PartyKind, count: Int }

// `problems` has what was ticked on this party's sales, whoever answered for it, commonest first.
pub data Scorecard { standing: Standing, problems: List<ProblemCount> }

export query board(_user: User, db: State) -> List<Standing> {
  parties.all(db).map(party => standing_of(db, party))
}

export query scorecard(_user: User, db: State, party_id: Text) -> Scorecard {
  Scorecard {
    standing: standing_of(db, parties.find(db, party_id)),
    problems: problem_counts(db, party_id),
  }
}

fn standing_of(db: State, party: Party) -> Standing {
  claim every stars in 1..=5 {
    result.rating.counts[stars - 1]
      == min(db.reviews.rows_with(it => it.received, (party.id, stars)).size(), 1 << 50)
  }

  Standing {
    party,
    rating: counted(stars => db.reviews.count_by(it => it.received, (party.id, stars))),
    spared: counted(stars => db.reviews.count_by(it => it.spared, (party.id, stars))),
  }
}

fn counted(count: fn(Int) -> Size) -> Rating {
  Rating { counts: [count(1), count(2), count(3), count(4), count(5)] }
}

// `standing_of` counts no review that the party isn't owed. So a courier's late parcel can't lower
// a reseller's rating, and nor can anyone else's sale. That it misses none is `add_keys`'s claim.
pub proof fn never_pays_for_another(db: State, party_id: Text, stars: Int, id: Text) {
  claim if db.reviews.rows_with(it => it.received, (party_id, stars)).has(id) {
    db.reviews.row(id) is some(review) and review.stars == stars and review.is_owed_to(party_id)
  }
}

fn problem_counts(db: State, party_id: Text) -> List<ProblemCount> {
  var found = List<ProblemCount>()
  for problem in problems.all(db) {
    // A problem that staff have moved may have been charged to several kinds of party.
    for charged_to in PartyKind.all {
      count = db.reviews.count_by(it => it.complaints, (party_id, problem.id, Int(charged_to)))
      if count > 0 {
        found.push(ProblemCount {
          problem_id: problem.id,
          wording: problem.details.wording,
          charged_to,
          count,
        })
      }
    }
  }

  found.sorted_by(it => -it.count)
}
