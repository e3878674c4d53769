// Assembles a speech from a speaker's jokes.
import ../share/laughter { Halves }
import ./jokes { ListedJoke }
import ./knapsack { Candidate }
import ./state { Slot }

// The proven jokes that give the most laughter within the slot.
pub fn pick(jokes: [ListedJoke], slot: Slot) -> List<ListedJoke> {
  claim result.sum(seconds) <= slot
  claim every joke in result { jokes.has(joke) and joke.verdict.standing is :proven }
  claim if has_no_repeats(jokes) { has_no_repeats(result) }
  claim every joke in result { worth(joke) > 0 }
  claim every rival: List<ListedJoke> {
    if is_taken_from(rival, jokes) and rival.sum(seconds) <= slot { is_as_good(result, rival) }
  }

  candidates = jokes.map(candidate)
  choice = knapsack.best_choice(candidates, slot)
  picked = choice.map(position => copy jokes[position])
  prove picked.sum(laughs) == knapsack.laughs(candidates, choice)
  prove picked.sum(seconds) == knapsack.length(candidates, choice)
  prove every rival: List<ListedJoke> {
    if is_taken_from(rival, jokes) and rival.sum(seconds) <= slot { is_as_good(picked, rival) }
  } by {
    most_is_a_limit(jokes, jokes.size, slot, rival)
    most_is_a_limit(jokes, jokes.size, rival.sum(seconds), rival)
  }

  picked
}

fn candidate(joke: ListedJoke) -> Candidate {
  Candidate { seconds: joke.seconds, laughter: worth(joke) }
}

// A joke that can't be used is worth nothing, and so is never chosen.
pub fn worth(joke: ListedJoke) -> Halves {
  if joke.verdict.standing is :proven { joke.verdict.median else 0 } else { 0 }
}

pub fn seconds(joke: ListedJoke) -> Int { joke.seconds }

// Puts the jokes in the speaker's own order, followed by any that they haven't placed. With no such
// order, the second best joke opens, to win the room, and the rest build up to the best.
pub fn arrange(picked: [ListedJoke], own_order: [Text]) -> List<ListedJoke> {
  claim is_permutation(result, picked)

  rising = picked.sorted_by(worth)
  opener = rising.get(rising.size - 2)?.id
  rising.sorted_by(joke => (own_order.find(joke.id) else own_order.size, joke.id != opener))
}

// ## For the proofs

pub spec fn has_no_repeats(jokes: [ListedJoke]) -> Bool { jokes.all_distinct(joke => joke.id) }

// This doesn't call `worth`, so that a mistake there would show.
pub spec fn laughs(joke: ListedJoke) -> Int { joke.verdict.median else 0 }

// The rival gives less laughter, or the same in no less time.
pub spec fn is_as_good(speech: [ListedJoke], rival: [ListedJoke]) -> Bool {
  rival.sum(laughs) < speech.sum(laughs)
    or (rival.sum(laughs) == speech.sum(laughs) and rival.sum(seconds) >= speech.sum(seconds))
}

// Any of the proven jokes, in any order, and none of them twice.
pub spec fn is_taken_from(rival: [ListedJoke], jokes: [ListedJoke]) -> Bool {
  has_no_repeats(rival)
    and every joke in rival { jokes.has(joke) and joke.verdict.standing is :proven }
}

proof fn most_is_a_limit(jokes: [ListedJoke], count: Int, time: Int, rival: [ListedJoke]) {
  require 0 <= count <= jokes.size
    and is_taken_from(rival, jokes[..count])
    and rival.sum(seconds) <= time
  claim rival.sum(laughs) <= knapsack.most(jokes.map(candidate), count, time)

  if count == 0 { return }
  last = jokes[count - 1]
  if rival.find(last) is some(at) {
    distinct_without(rival, at, joke => joke.id)
    most_is_a_limit(jokes, count - 1, time - last.seconds, rival.without(at))
  } else {
    most_is_a_limit(jokes, count - 1, time, rival)
  }
}
