// Assembles a speech from a speaker's jokes.
import ../share/laughter { Halves, pause }
import ./jokes { ListedJoke }
import ./knapsack { Candidate }
import ./speech_rules { has_no_repeats, is_best }
import ./state { Debut }

// Why a joke isn't in a speech. One that's `outdone` would fit, but others give more laughter.
pub type Absence = left_out | unproven | no_room | no_laughs | outdone

// The kept jokes, and those that give the most laughter in the time that remains.
pub fn pick(jokes: [ListedJoke], debut: Debut) -> List<ListedJoke> {
  proved require has_no_repeats(jokes)
  claim is_best(jokes, debut, result)
  claim every joke in result { worth(joke) > 0 or debut.kept.has(joke.id) }

  taken = take_kept(jokes, debut)
  open = jokes.filter(joke => obstacle(debut, joke) is none and not taken.has(joke))
  candidates = open.map(joke => Candidate { seconds: seconds(debut, joke), laughter: worth(joke) })
  choice = knapsack.best_choice(candidates, time_left(debut, taken))
  taken + choice.map(position => copy open[position])
}

pub fn take_kept(jokes: [ListedJoke], debut: Debut) -> List<ListedJoke> {
  var taken = List<ListedJoke>()
  for id in debut.kept {
    joke = jokes.first_where(it => it.id == id) else continue
    if obstacle(debut, joke) is none
        and not taken.has(joke)
        and seconds(debut, joke) <= time_left(debut, taken) {
      taken.push(joke)
    }
  }

  taken
}

// `taken` is what `take_kept` gave.
pub fn why_missing(debut: Debut, taken: [ListedJoke], joke: ListedJoke) -> Absence {
  if obstacle(debut, joke) is some(reason) { return reason }
  if seconds(debut, joke) > time_left(debut, taken) { return :no_room }
  if worth(joke) == 0 { :no_laughs } else { :outdone }
}

// What keeps a joke out of a speech of any length.
fn obstacle(debut: Debut, joke: ListedJoke) -> Absence? {
  if debut.left_out.has(joke.id) { return :left_out }
  if joke.verdict.standing is not :proven { return :unproven }
  none
}

pub fn time_left(debut: Debut, told: [ListedJoke]) -> Int {
  debut.slot - debut.bookend_seconds() - told.sum(joke => seconds(debut, joke))
}

pub fn worth(joke: ListedJoke) -> Halves { joke.verdict.median else 0 }

// How long a joke takes, with its pause.
pub fn seconds(debut: Debut, joke: ListedJoke) -> Int {
  joke.seconds + pause(joke.verdict.median, debut.seconds_per_point)
}

// Puts the jokes in the speaker's own order, followed by any that they haven't placed. With no such
// order, the second best joke opens, to win the room, and the rest build up to the best. Of two
// that are as good, the newer comes first, however they were picked.
pub fn arrange(picked: [ListedJoke], own_order: [Text]) -> List<ListedJoke> {
  claim is_permutation(result, picked)

  rising = picked.sorted_by(joke => joke.id[..]).reversed().sorted_by(worth)
  opener = rising.get(rising.size - 2)?.id
  rising.sorted_by(joke => (own_order.find(joke.id) else own_order.size, joke.id != opener))
}
