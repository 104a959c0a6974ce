// The stars that a party has received, and their average.
import ./charging { Stars }

// `counts` has how many reviews gave one star, then two, and so on.
pub data Rating { counts: [Size; 5] = [0; 5] }

pub fn Rating.with_stars(self, stars: Stars) -> Size { @counts[stars - 1] }

pub fn Rating.review_count(self) -> Int {
  claim result == @counts[0] + @counts[1] + @counts[2] + @counts[3] + @counts[4]

  @counts.sum()
}

pub fn Rating.star_count(self) -> Int {
  claim result == @counts[0] + 2 * @counts[1] + 3 * @counts[2] + 4 * @counts[3] + 5 * @counts[4]

  charging.all_stars.sum(stars => stars * @with_stars(stars))
}

// How far its reviews fell short of five stars, in all.
pub fn Rating.stars_lost(self) -> Int {
  claim result == 4 * @counts[0] + 3 * @counts[1] + 2 * @counts[2] + @counts[3]

  5 * @review_count() - @star_count()
}

// Returns the average in tenths of a star, or none if there are no reviews. A half rounds up.
pub fn Rating.tenths(self) -> Int? {
  claim (result is none) == (@review_count() == 0)
  claim if result is some(tenths) {
    10 <= tenths <= 50
      and -@review_count() < 2 * (tenths * @review_count() - 10 * @star_count()) <= @review_count()
  }

  count = @review_count()
  if count == 0 { none } else { (20 * @star_count() + count) / (2 * count) }
}

pub fn Rating.plus(self, other: Rating) -> Rating {
  claim every i in 0..5 { result.counts[i] == @counts[i] + other.counts[i] }

  var both = copy self
  for i, count in other.counts { both.counts[i] += count }
  both
}

expect Rating {}.tenths() is none
expect Rating { counts: [0, 0, 0, 3, 1] }.tenths() == 43
expect Rating { counts: [2, 1, 0, 0, 0] }.tenths() == 13
expect Rating { counts: [1, 0, 2, 0, 7] }.stars_lost() == 8
