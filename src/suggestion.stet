// Assembles a speech from a speaker's jokes.
import ../share/laughter { Halves, pause }
import ./jokes { ListedJoke }
import ./knapsack { Candidate }
import ./speech_rules { has_no_repeats, is_as_good, is_best, is_speech, laughs, running_time }
import ./state { Debut }

// The proven jokes that give the most laughter within the slot.
pub fn pick(jokes: [ListedJoke], debut: Debut) -> List<ListedJoke> {
  proved require has_no_repeats(jokes)
  claim is_best(jokes, debut, result)
  claim every joke in result { worth(joke) > 0 }

  candidates = jokes.map(joke => candidate(debut, joke))
  choice = knapsack.best_choice(candidates, debut.slot - debut.bookend_seconds())
  picked = choice.map(position => copy jokes[position])
  prove picked.sum(laughs) == knapsack.laughs(candidates, choice)
  prove running_time(debut, picked) == debut.bookend_seconds() + knapsack.length(candidates, choice)
  prove every rival: List<ListedJoke> {
    if is_speech(jokes, debut, rival) { is_as_good(debut, picked, rival) }
  } by {
    most_is_a_limit(jokes, debut, jokes.size, debut.slot - debut.bookend_seconds(), rival)
    most_is_a_limit(
      jokes,
      debut,
      jokes.size,
      running_time(debut, rival) - debut.bookend_seconds(),
      rival,
    )
  }

  picked
}

fn candidate(debut: Debut, joke: ListedJoke) -> Candidate {
  Candidate { seconds: seconds(debut, joke), laughter: worth(joke) }
}

// A joke that can't be used is worth nothing, and so is never chosen.
pub fn worth(joke: ListedJoke) -> Halves {
  if joke.verdict.standing is :proven { joke.verdict.median else 0 } else { 0 }
}

// How long a joke takes, with its pause.
pub fn seconds(debut: Debut, joke: ListedJoke) -> Int {
  joke.seconds + pause(joke.verdict.median, debut.seconds_per_point)
}

// Puts the jokes in the speaker's own order, followed by any that they haven't placed. With no such
// order, the second best joke opens, to win the room, and the rest build up to the best.
pub fn arrange(picked: [ListedJoke], own_order: [Text]) -> List<ListedJoke> {
  claim is_permutation(result, picked)

  rising = picked.sorted_by(worth)
  opener = rising.get(rising.size - 2)?.id
  rising.sorted_by(joke => (own_order.find(joke.id) else own_order.size, joke.id != opener))
}

// ## For the proofs

proof fn most_is_a_limit(
  jokes: [ListedJoke],
  debut: Debut,
  count: Int,
  time: Int,
  rival: [ListedJoke],
) {
  require 0 <= count <= jokes.size
    and is_speech(jokes[..count], debut, rival)
    and running_time(debut, rival) <= debut.bookend_seconds() + time
  claim rival.sum(laughs) <= knapsack.most(jokes.map(joke => candidate(debut, joke)), count, time)

  if count == 0 { return }
  last = jokes[count - 1]
  if rival.find(last) is some(at) {
    distinct_without(rival, at, joke => joke.id)
    most_is_a_limit(jokes, debut, count - 1, time - seconds(debut, last), rival.without(at))
  } else {
    most_is_a_limit(jokes, debut, count - 1, time, rival)
  }
}
