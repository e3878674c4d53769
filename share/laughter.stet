// The scale that coaches score on, and what a joke's scores say about it.

pub type Laughter = Int where 0 <= it <= 5

// Medians are counted in half points, since one can fall between two scores.
pub type Halves = Int where 0 <= it <= 10

pub const tryouts_to_prove = 3
pub const promising_score = 3

pub type Standing = proven | promising | unheard | weak

// How one wording has fared. It has no median until it has been heard.
pub data Verdict { hearings: Int, median: Halves?, standing: Standing }

// `scores` has one score for each tryout that heard the wording.
pub fn verdict(scores: [Laughter]) -> Verdict {
  claim result.is_for(scores)

  middle = median(scores)
  standing: Standing = match middle {
    none => :unheard
    some(_) if scores.size >= tryouts_to_prove => :proven
    some(halves) => if halves >= 2 * promising_score { :promising } else { :weak }
  }

  Verdict { hearings: scores.size, median: middle, standing }
}

// With an even number of scores, this is halfway between the two in the middle.
pub fn median(scores: [Laughter]) -> Halves? {
  claim (result is none) == scores.is_empty()
  claim if result is some(halves) { halves == middle_halves(scores) }

  // One freak room can't move it: at most half of the scores are above it, and at most half below.
  claim if result is some(halves) { 2 * scores.count(score => 2 * score > halves) <= scores.size }
  claim if result is some(halves) { 2 * scores.count(score => 2 * score < halves) <= scores.size }

  if scores.is_empty() { return none }
  sorted = scores.sorted()
  proof sorting_finds_nth_lowest(scores, sorted, (sorted.size - 1) / 2)
  proof sorting_finds_nth_lowest(scores, sorted, sorted.size / 2)
  sorted[(sorted.size - 1) / 2] + sorted[sorted.size / 2]
}

pub type SecondsPerPoint = Int where 0 <= it <= 5, "Enter from 0 to 5 seconds."

// The seconds that a room gets for laughing after a joke, rounded up.
pub fn pause(halves: Halves?, seconds_per_point: SecondsPerPoint) -> Int {
  ((halves else 0) * seconds_per_point).ceil_div(2)
}

// ## What the claims mean

// This is the verdict that the rules give for these scores, and no other is.
pub spec fn Verdict.is_for(self, scores: [Laughter]) -> Bool {
  @hearings == scores.size
    and (@median is none) == scores.is_empty()
    and (if @median is some(halves) { halves == middle_halves(scores) })
    and (@standing is :proven) == (scores.size >= 3)
    and (@standing is :promising) == is_promising(scores)
    and (@standing is :unheard) == scores.is_empty()
}

pub spec fn is_promising(scores: [Laughter]) -> Bool {
  1 <= scores.size <= 2 and middle_halves(scores) >= 6
}

// The sum of the two scores in the middle, which are the same one if there's an odd number.
spec fn middle_halves(scores: [Laughter]) -> Int {
  nth_lowest(scores, (scores.size + 1) / 2) + nth_lowest(scores, scores.size / 2 + 1)
}

// The first level on the scale that has `n` scores at or below it. This counts, where the code
// sorts.
spec fn nth_lowest(scores: [Laughter], n: Int) -> Int {
  range_list(0, 5).first_where(level => scores.count(score => score <= level) >= n) else 5
}

pub proof fn order_is_ignored(judged: Verdict, a: [Laughter], b: [Laughter]) {
  require is_permutation(a, b)
  claim judged.is_for(a) == judged.is_for(b)

  prove every level in 0..=5 {
    a.count(score => score <= level) == b.count(score => score <= level)
  }
}

proof fn sorting_finds_nth_lowest(scores: [Laughter], sorted: [Laughter], at: Int) {
  require sorted == scores.sorted() and 0 <= at < sorted.size
  claim sorted[at] == nth_lowest(scores, at + 1)

  prove every level in 0..=5 {
    (sorted.count(score => score <= level) > at) == (sorted[at] <= level)
  } by {
    if sorted[at] <= level {
      prove sorted[..at + 1].count(score => score <= level) == at + 1
    } else {
      prove sorted[at..].count(score => score <= level) == 0
    }
  }
}
