// Finds the jokes that give the most laughter within a slot. Taking the best jokes first wouldn't
// do, since two good ones may fit where one great one does.
//
// A choice of jokes is a list of their positions, from the highest down. A set-up's callbacks have
// to be just below it, so that passing over it passes over them too.
import ../share/laughter { Halves }

pub type Seconds = Int where 0 <= it <= 1_800

// `set_up` is the position of a joke that has to be chosen if this one is.
pub data Candidate { seconds: Seconds, laughter: Halves, set_up: Int? = none }

pub fn best_choice(jokes: [Candidate], slot: Seconds) -> List<Int> {
  proved require is_grouped(jokes)
  claim is_choice(result, jokes.size) and has_set_ups(jokes, jokes.size, result)
  claim every position in result {
    jokes[position].laughter > 0 or jokes.any(joke => joke.set_up == position)
  }

  claim length(jokes, result) <= slot
  claim laughs(jokes, result) == most(jokes, jokes.size, slot)
  claim every less in 0..length(jokes, result) {
    most(jokes, jokes.size, less) < laughs(jokes, result)
  }

  best = tabulate(jokes, slot)
  goal = best[jokes.size][slot]
  needed = best[jokes.size].find_where(total => total >= goal) else never
  proof time_never_hurts(jokes, jokes.size, needed, slot)

  // Going back through the table, a joke is chosen if it did better than those before it could.
  var choice = List<Int>(), left: Int = needed, count: Int = jokes.size
  while count > 0 {
    invariant 0 <= left <= needed and length(jokes, choice) + left == needed
    invariant laughs(jokes, choice) + most(jokes, count, left) == most(jokes, jokes.size, slot)
    invariant is_choice(choice, jokes.size) and every chosen in choice { chosen >= count }
    invariant every chosen in choice {
      jokes[chosen].laughter > 0 or jokes.any(joke => joke.set_up == chosen)
    }

    invariant every joke in jokes[..count] {
      if joke.set_up is some(at) { at < count or choice.has(at) }
    }

    position = count - 1
    without = group_start(jokes, position)
    if best[count][left] > best[without][left] {
      proof time_never_hurts(jokes, position, left - jokes[position].seconds, left)
      choice.push(position)
      left -= jokes[position].seconds
      count = position
    } else {
      count = without
    }
  }

  choice
}

// The position of a joke's first callback, or its own if it has none.
pub fn group_start(jokes: [Candidate], position: Int) -> Int {
  proved require 0 <= position < jokes.size
  claim 0 <= result <= position

  jokes[..position].find_where(joke => joke.set_up == position) else position
}

// The result has a row for each number of jokes, and a column for each number of seconds.
fn tabulate(jokes: [Candidate], slot: Seconds) -> List<List<Int>> {
  claim result.size == jokes.size + 1
  claim every count, row in result { is_row(row, jokes, count, slot) }

  var rows: List<List<Int>> = [List.filled(slot + 1, 0)]
  for position, joke in jokes {
    rows.push(next_row(rows[group_start(jokes, position)], rows[position], joke))
  }

  rows
}

// `without` is for the jokes that can be told without this one, and `beside` for all before it.
fn next_row(without: [Int], beside: [Int], joke: Candidate) -> List<Int> {
  List.filled_by(without.size, time => {
    if joke.seconds > time { return without[time] }
    max(without[time], beside[time - joke.seconds] + joke.laughter)
  })
}

// ## For the proofs

// Since the positions fall, none comes twice.
pub spec fn is_choice(choice: [Int], count: Int) -> Bool {
  every i in 0..choice.size {
    0 <= choice[i] < count and every j in 0..i { choice[j] > choice[i] }
  }
}

// Each set-up is above its callbacks, with no other joke between them, and is no callback itself.
pub spec fn is_grouped(jokes: [Candidate]) -> Bool {
  every position, joke in jokes {
    if joke.set_up is some(at) {
      position < at < jokes.size
        and jokes[at].set_up is none
        and every between in position..at { jokes[between].set_up == at }
    }
  }
}

// The choice has each set-up that it needs from among the first `count` jokes.
pub spec fn has_set_ups(jokes: [Candidate], count: Int, choice: [Int]) -> Bool {
  every position in choice {
    if jokes.get(position)?.set_up is some(at) { at >= count or choice.has(at) }
  }
}

pub spec fn length(jokes: [Candidate], choice: [Int]) -> Int {
  choice.sum(position => jokes.get(position)?.seconds else 0)
}

pub spec fn laughs(jokes: [Candidate], choice: [Int]) -> Int {
  choice.sum(position => jokes.get(position)?.laughter else 0)
}

// The most laughter that the first `count` jokes can give within `time`.
pub spec fn most(jokes: [Candidate], count: Int, time: Int) -> Int {
  decreases count

  if count <= 0 or count > jokes.size { return 0 }
  (joke, without) = (jokes[count - 1], most(jokes, group_start(jokes, count - 1), time))
  if joke.seconds > time { return without }
  max(without, most(jokes, count - 1, time - joke.seconds) + joke.laughter)
}

spec fn is_row(row: [Int], jokes: [Candidate], count: Int, slot: Int) -> Bool {
  row.size == slot + 1 and every time in 0..=slot { row[time] == most(jokes, count, time) }
}

proof fn time_never_hurts(jokes: [Candidate], count: Int, less: Int, more: Int) {
  require 0 <= count <= jokes.size and less <= more
  claim most(jokes, count, less) <= most(jokes, count, more)
  decreases count

  if count == 0 { return }
  used = jokes[count - 1].seconds
  time_never_hurts(jokes, group_start(jokes, count - 1), less, more)
  time_never_hurts(jokes, count - 1, less - used, more - used)
}
