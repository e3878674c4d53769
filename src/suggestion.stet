// Assembles a speech from a speaker's jokes.
import ../share/laughter { Halves, pause }
import ../share/telling
import ./jokes { ListedJoke }
import ./knapsack { Candidate, Seconds }
import ./on_record
import ./speech_rules {
  ends_on_closer, has_no_repeats, has_set_up, has_set_ups_earlier, is_as_good, is_best,
  is_placed_before, is_seated, is_speech, laughs, may_be_told, running_time, taken_first, time_of,
  waits_for,
}
import ./state { Debut }

part suggestion_proofs

// Why a joke isn't in a speech. One that's `outdone` would fit, but others give more laughter.
pub type Absence =
  | left_out
  | unproven
  | set_up_left_out
  | set_up_unproven
  | no_room
  | no_laughs
  | outdone

// The kept jokes, and those that give the most laughter in the time that remains.
pub fn pick(jokes: [ListedJoke], debut: Debut) -> List<ListedJoke> {
  proved require has_no_repeats(jokes)
  require debut.bookend_seconds() <= debut.slot
  claim is_best(jokes, debut, result)
  claim every joke in result {
    worth(joke) > 0
      or debut.kept.has(joke.id)
      or result.any(other => debut.set_ups.get(other.id) == joke.id)
  }

  taken = take_kept(jokes, debut)
  open = grouped(
    jokes.filter(joke => obstacle(jokes, debut, joke) is none and not taken.has(joke)),
    debut,
  )
  added = fill(open, debut, time_left(debut, taken))
  proof makes_best_speech(jokes, debut, taken, open, added)
  proof has_no_needless_flop(jokes, debut, taken + added)
  taken + added
}

pub fn take_kept(jokes: [ListedJoke], debut: Debut) -> List<ListedJoke> {
  proved require has_no_repeats(jokes)
  require debut.bookend_seconds() <= debut.slot
  claim result == taken_first(jokes, debut, debut.kept.size)
  claim is_speech(jokes, debut, result)

  var taken = List<ListedJoke>()
  for count, id in debut.kept {
    invariant taken == taken_first(jokes, debut, count)
    invariant has_no_repeats(taken)
      and (every joke in taken { jokes.has(joke) })
      and may_be_told(debut, taken)

    joke = jokes.first_where(it => it.id == id) else continue
    proof next_turn(jokes, debut, taken, joke)
    if obstacle(jokes, debut, joke) is not none { continue }
    more = still_needed(jokes, debut, taken, id)
    if total_seconds(debut, more) <= time_left(debut, taken) { taken.extend(more) }
  }

  taken
}

// A joke and its set-up, apart from any that's taken already.
fn still_needed(
  jokes: [ListedJoke],
  debut: Debut,
  taken: [ListedJoke],
  id: Str,
) -> List<ListedJoke> {
  claim result == speech_rules.still_needed(jokes, debut, taken, id)

  set_up = debut.set_ups.get(id)
  jokes.filter(joke => (joke.id == id or set_up == joke.id) and not taken.has(joke))
}

// Puts each set-up just after its callbacks, as the knapsack needs.
fn grouped(jokes: [ListedJoke], debut: Debut) -> List<ListedJoke> {
  proved require has_no_repeats(jokes)
  claim is_permutation(result, jokes)
  claim is_grouped(debut, result)

  jokes.sorted_by(joke => (debut.set_ups.get(joke.id) else joke.id, not debut.set_ups.has(joke.id)))
}

fn fill(open: [ListedJoke], debut: Debut, time: Seconds) -> List<ListedJoke> {
  proved require has_no_repeats(open) and is_grouped(debut, open)
  claim is_best_filling(open, debut, time, result)

  candidates = open.map(joke => candidate(open, debut, joke))
  proof candidates_are_grouped(candidates, open, debut)
  choice = knapsack.best_choice(candidates, time)
  added = choice.map(position => copy open[position])
  prove added.sum(laughs) == knapsack.laughs(candidates, choice)
  prove length(debut, added) == knapsack.length(candidates, choice)
  prove is_filling(open, debut, added)
  prove every rival: List<ListedJoke> {
    if is_filling(open, debut, rival) and length(debut, rival) <= time {
      is_as_good(debut, added, rival)
    }
  } by {
    most_is_a_limit(candidates, open, debut, open.size, time, rival)
    most_is_a_limit(candidates, open, debut, open.size, length(debut, rival), rival)
  }

  added
}

// If a callback's set-up isn't among the open jokes, it has been taken already.
fn candidate(open: [ListedJoke], debut: Debut, joke: ListedJoke) -> Candidate {
  Candidate {
    seconds: seconds(debut, joke),
    laughter: worth(joke),
    set_up: find_set_up(open, debut, joke),
  }
}

fn find_set_up(jokes: [ListedJoke], debut: Debut, joke: ListedJoke) -> Int? {
  id = try debut.set_ups.get(joke.id)
  jokes.find_where(other => other.id == id)
}

// `taken` is what `take_kept` gave.
pub fn why_missing(
  jokes: [ListedJoke],
  debut: Debut,
  taken: [ListedJoke],
  joke: ListedJoke,
) -> Absence {
  if obstacle(jokes, debut, joke) is some(reason) { return reason }
  more = still_needed(jokes, debut, taken, joke.id)
  if total_seconds(debut, more) > time_left(debut, taken) { return :no_room }
  if worth(joke) == 0 { :no_laughs } else { :outdone }
}

// What keeps a joke out of a speech of any length.
fn obstacle(jokes: [ListedJoke], debut: Debut, joke: ListedJoke) -> Absence? {
  claim (result is none) == is_available(jokes, debut, joke)

  if debut.left_out.has(joke.id) { return :left_out }
  if joke.verdict.standing is not :proven { return :unproven }
  id = try debut.set_ups.get(joke.id)
  if debut.left_out.has(id) { return :set_up_left_out }
  if not jokes.any(it => it.id == id and it.verdict.standing is :proven) { return :set_up_unproven }
  none
}

pub fn time_left(debut: Debut, told: [ListedJoke]) -> Int {
  debut.slot - debut.bookend_seconds() - total_seconds(debut, told)
}

fn total_seconds(debut: Debut, told: [ListedJoke]) -> Int {
  claim result == length(debut, told)

  told.sum(joke => seconds(debut, joke))
}

pub fn worth(joke: ListedJoke) -> Halves { joke.verdict.median else 0 }

// How long a joke takes, with its pause.
fn seconds(debut: Debut, joke: ListedJoke) -> Int {
  claim result == time_of(debut, joke)

  joke.seconds + pause(joke.verdict.median, debut.seconds_per_point)
}

// The running order.
pub fn arrange(picked: [ListedJoke], debut: Debut) -> List<ListedJoke> {
  proved require every joke in picked { has_set_up(debut, joke, picked) }
  require not debut.closes_on_set_up()
  claim is_permutation(result, picked)
  claim has_set_ups_earlier(debut, result)
  claim if has_no_repeats(picked) { ends_on_closer(debut, result) }
  claim if has_no_repeats(picked) and not debut.order.is_empty() { is_seated(debut, result) }

  wanted = if debut.order.is_empty() {
    in_suggested_order(picked, debut.closer)
  } else {
    in_own_order(picked, debut.order)
  }

  spec placed = wanted
  told = telling.in_order(wanted, it => it.id, it => debut.set_ups.get(it.id), debut.closer)
  prove every i, callback in told {
    every j, set_up in told {
      if debut.set_ups.get(callback.id) == set_up.id { j < i }
    }
  }

  prove if has_no_repeats(picked) { has_no_repeats(told) }
  proof if has_no_repeats(picked) and not debut.order.is_empty() {
    takes_seats(debut, placed, placed.map(joke => joke.id), told)
  }

  told
}

// The jokes that the speaker has placed, and then the others, oldest first. Nothing else about a
// joke or the speech has a say, since speakers learn their order by heart.
fn in_own_order(picked: [ListedJoke], order: [Text]) -> List<ListedJoke> {
  claim is_permutation(result, picked)

  picked.sorted_by(joke => (order.find(joke.id) else order.size, joke.id[..]))
}

// The best joke that doesn't close the speech opens it, to win the room, and the rest build up. Of
// two that are as good, the newer comes first, however they were picked.
fn in_suggested_order(picked: [ListedJoke], closer: Text?) -> List<ListedJoke> {
  claim is_permutation(result, picked)

  rising = picked.sorted_by(joke => joke.id[..]).reversed().sorted_by(worth)
  ending = if rising.any(joke => closer == joke.id) { closer } else { rising.last()?.id }
  opener = rising.last_where(joke => ending != joke.id)?.id
  rising.sorted_by(joke => joke.id != opener)
}
