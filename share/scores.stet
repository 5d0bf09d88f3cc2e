// Ratings are whole stars. Scores and totals are counted in tenths of a star, so that they add up
// exactly as they're shown.

pub type Stars = Int where 1 <= it <= 5, "Give from 1 to 5 stars."

pub const lowest = 10
pub const highest = 50

// The average to the nearest tenth, with halves rounded up. It's none if there are no ratings.
pub fn average(ratings: [Stars]) -> Int? {
  claim (result is none) == ratings.is_empty()
  claim if result is some(score) {
    -ratings.size < 2 * (score * ratings.size - 10 * ratings.sum()) <= ratings.size
  }

  // No number of ratings takes a score outside the range of a single one.
  claim if result is some(score) { lowest <= score <= highest }

  if ratings.is_empty() { return none }
  (20 * ratings.sum(stars => Int(stars)) + ratings.size) / (2 * ratings.size)
}

expect average([]) is none
expect average([4, 4, 5]) == 43
expect average([4, 5, 5]) == 47
expect average([3, 3, 3, 4]) == 33

pub fn shown(tenths: Int) -> Text { "{tenths / 10}.{tenths % 10}" }

expect shown(5) == "0.5" and shown(40) == "4.0" and shown(437) == "43.7"
