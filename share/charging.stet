// Who receives a buyer's rating. The server counts by this, and the review form previews with it.
import ./party_kinds { PartyKind }

pub type Stars = Int where 1 <= it <= 5, "Choose from 1 to 5 stars."

pub const all_stars: List<Stars> = [1, 2, 3, 4, 5]

// Returns what one party receives from a review. `at_fault` has the party that's charged with
// each problem.
pub fn stars_for(party: PartyKind, stars: Stars, at_fault: [PartyKind]) -> Stars? {
  // These three are the rule in SPEC.md.
  spec is_at_fault = any other in at_fault { other == party }
  claim if is_at_fault { result == some(stars) }
  claim if at_fault.size > 0 and not is_at_fault { result is none }
  claim if at_fault.size == 0 { result == some(stars) }

  if at_fault.is_empty() or at_fault.has(party) { stars } else { none }
}

// Whoever is charged, the buyer's rating reaches someone.
pub proof fn no_review_is_wasted(stars: Stars, at_fault: [PartyKind]) {
  claim stars_for(:maker, stars, at_fault) == some(stars)
    or stars_for(:reseller, stars, at_fault) == some(stars)
    or stars_for(:courier, stars, at_fault) == some(stars)
}

// A party at fault isn't let off because something else went wrong too.
pub proof fn nobody_hides_behind_another(
  party: PartyKind,
  stars: Stars,
  few: [PartyKind],
  more: [PartyKind],
) {
  require few.has(party) and every kind in few { more.has(kind) }
  claim stars_for(party, stars, more) == stars_for(party, stars, few)
}
