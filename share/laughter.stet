// The scale that coaches score on, and what a joke's scores say about it.

pub type Laughter = Int where 0 <= it <= 5

// Medians are counted in half points, since one can fall between two scores.
pub type Halves = Int where 0 <= it <= 10

pub const tryouts_to_prove = 3
pub const promising_score = 3

pub type Standing = proven | promising | unheard | weak

// How one wording has fared. It has no median until it has been heard.
pub data Verdict { hearings: Int, median: Halves?, standing: Standing }

// `scores` has one score for each tryout that heard the wording.
pub fn verdict(scores: [Laughter]) -> Verdict {
  claim result.hearings == scores.size
  claim result.median == median(scores)
  claim (result.standing is :proven) == (scores.size >= 3)
  claim (result.standing is :unheard) == scores.is_empty()
  claim (result.standing is :promising)
    == (scores.size < 3 and result.median is some(halves) and halves >= 6)

  middle = median(scores)
  standing: Standing = match middle {
    none => :unheard
    some(_) if scores.size >= tryouts_to_prove => :proven
    some(halves) => if halves >= 2 * promising_score { :promising } else { :weak }
  }

  Verdict { hearings: scores.size, median: middle, standing }
}

// With an even number of scores, this is halfway between the two in the middle.
pub fn median(scores: [Laughter]) -> Halves? {
  claim (result is none) == scores.is_empty()

  // One freak room can't move it: at most half of the scores are above it, and at most half below.
  claim if result is some(halves) { 2 * scores.count(score => 2 * score > halves) <= scores.size }
  claim if result is some(halves) { 2 * scores.count(score => 2 * score < halves) <= scores.size }

  if scores.is_empty() { return none }
  sorted = scores.sorted()
  sorted[(sorted.size - 1) / 2] + sorted[sorted.size / 2]
}
