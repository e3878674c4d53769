// Assembles a speech from a speaker's jokes.
import ../share/laughter { Halves }
import ./jokes { ListedJoke }
import ./knapsack { Candidate }
import ./state { Slot }

// The proven jokes that give the most laughter within the slot.
pub fn pick(jokes: [ListedJoke], slot: Slot) -> List<ListedJoke> {
  claim result.sum(seconds) <= slot
  claim every joke in result { jokes.has(joke) and joke.verdict.standing is :proven }
  claim if has_no_repeats(jokes) { has_no_repeats(result) }

  candidates = jokes.map(joke => Candidate { seconds: joke.seconds, laughter: worth(joke) })
  knapsack.best_choice(candidates, slot).map(position => copy jokes[position])
}

// A joke that can't be used is worth nothing, and so is never chosen.
pub fn worth(joke: ListedJoke) -> Halves {
  if joke.verdict.standing is :proven { joke.verdict.median else 0 } else { 0 }
}

pub fn seconds(joke: ListedJoke) -> Int { joke.seconds }

// Puts the jokes in the speaker's own order, followed by any that they haven't placed. With no such
// order, the second best joke opens, to win the room, and the rest build up to the best.
pub fn arrange(picked: [ListedJoke], own_order: [Text]) -> List<ListedJoke> {
  claim is_permutation(result, picked)

  rising = picked.sorted_by(worth)
  opener = rising.get(rising.size - 2)?.id
  rising.sorted_by(joke => (own_order.find(joke.id) else own_order.size, joke.id != opener))
}

spec fn has_no_repeats(jokes: [ListedJoke]) -> Bool {
  every i in 0..jokes.size {
    every j in 0..i { jokes[i].id != jokes[j].id }
  }
}
