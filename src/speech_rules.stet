// What the rules ask of a speech, for claims to compare the suggested one with. None of this runs,
// and it calls none of the code that picks the jokes, so that a mistake there would show.
import ./jokes { ListedJoke }
import ./state { Debut }

// No speech from this notebook gives more laughter, or as much in less time.
pub spec fn is_best(notebook: [ListedJoke], debut: Debut, told: [ListedJoke]) -> Bool {
  is_speech(notebook, debut, told) and every rival: List<ListedJoke> {
    if is_speech(notebook, debut, rival) { is_as_good(debut, told, rival) }
  }
}

// Any speech that the rules allow, in any order.
pub spec fn is_speech(notebook: [ListedJoke], debut: Debut, told: [ListedJoke]) -> Bool {
  has_no_repeats(told)
    and (every joke in told { notebook.has(joke) })
    and may_be_told(debut, told)
    and every joke in taken_first(notebook, debut, debut.kept.size) { told.has(joke) }
}

// Each joke is proven, isn't left out and has any set-up that it needs, and together they fit.
pub spec fn may_be_told(debut: Debut, told: [ListedJoke]) -> Bool {
  (every joke in told {
    joke.verdict.standing is :proven and not debut.left_out.has(joke.id)
  })
    and (every joke in told { has_set_up(debut, joke, told) })
    and running_time(debut, told) <= debut.slot
}

// The joke needs no set-up, or else that's among `others`.
pub spec fn has_set_up(debut: Debut, joke: ListedJoke, others: [ListedJoke]) -> Bool {
  if debut.set_ups.get(joke.id) is some(id) { others.any(other => other.id == id) }
}

pub spec fn has_set_ups_earlier(debut: Debut, told: [ListedJoke]) -> Bool {
  every position, joke in told { has_set_up(debut, joke, told[..position]) }
}

// If the closer is told, no joke comes after it.
pub spec fn ends_on_closer(debut: Debut, told: [ListedJoke]) -> Bool {
  every position, joke in told {
    if debut.closer == joke.id { position == told.size - 1 }
  }
}

// Each joke has a seat in the speaker's own order, which doesn't depend on what else is picked.
pub spec fn is_seated(debut: Debut, told: [ListedJoke]) -> Bool {
  every j in 0..told.size {
    every i in 0..j { sits_before(debut, told[i].id, told[j].id) }
  }
}

spec fn sits_before(debut: Debut, a: Str, b: Str) -> Bool {
  if (debut.closer == a) != (debut.closer == b) { return debut.closer == b }
  if waits_for(debut, a) != waits_for(debut, b) {
    return is_placed_before(debut, waits_for(debut, a), waits_for(debut, b))
  }

  if debut.set_ups.has(a) != debut.set_ups.has(b) { return debut.set_ups.has(b) }
  is_placed_before(debut, a, b)
}

// The joke itself, or its set-up if that's placed later.
pub spec fn waits_for(debut: Debut, id: Str) -> Text {
  if debut.set_ups.get(id) is some(set_up) and is_placed_before(debut, id, set_up) {
    set_up
  } else {
    id
  }
}

pub spec fn is_placed_before(debut: Debut, a: Str, b: Str) -> Bool {
  (debut.order.find(a) else debut.order.size, a) < (debut.order.find(b) else debut.order.size, b)
}

// Any two jokes that are in both come in the same order.
pub spec fn has_no_swap(told: [ListedJoke], retold: [ListedJoke]) -> Bool {
  every i in 0..told.size {
    every j in i + 1..told.size {
      every k in 0..retold.size {
        every l in 0..retold.size {
          if retold[k].id == told[i].id and retold[l].id == told[j].id { k < l }
        }
      }
    }
  }
}

// The jokes that are taken for the sake of the first `count` that were marked "keep in".
pub spec fn taken_first(notebook: [ListedJoke], debut: Debut, count: Int) -> [ListedJoke] {
  claim every joke in result {
    debut.kept.has(joke.id) or result.any(other => debut.set_ups.get(other.id) == joke.id)
  }

  if count <= 0 or count > debut.kept.size { return [] }
  (id, taken) = (debut.kept[count - 1], taken_first(notebook, debut, count - 1))
  if not notebook.any(joke => joke.id == id) { return taken }
  more = taken + still_needed(notebook, debut, taken, id)
  if may_be_told(debut, more) { more } else { taken }
}

pub spec fn still_needed(
  notebook: [ListedJoke],
  debut: Debut,
  taken: [ListedJoke],
  id: Str,
) -> [ListedJoke] {
  notebook.filter(
    joke => (joke.id == id or debut.set_ups.get(id) == joke.id) and not taken.has(joke)
  )
}

// The rival gives less laughter, or the same in no less time.
pub spec fn is_as_good(debut: Debut, told: [ListedJoke], rival: [ListedJoke]) -> Bool {
  rival.sum(laughs) < told.sum(laughs)
    or (rival.sum(laughs) == told.sum(laughs)
      and running_time(debut, rival) >= running_time(debut, told))
}

pub spec fn has_no_repeats(jokes: [ListedJoke]) -> Bool { jokes.all_distinct(joke => joke.id) }

// In half points.
pub spec fn laughs(joke: ListedJoke) -> Int { joke.verdict.median else 0 }

pub spec fn running_time(debut: Debut, told: [ListedJoke]) -> Int {
  (debut.greeting?.seconds else 0)
    + told.sum(joke => time_of(debut, joke))
    + (debut.farewell?.seconds else 0)
}

// A joke and the pause that follows it.
pub spec fn time_of(debut: Debut, joke: ListedJoke) -> Int {
  joke.seconds + (laughs(joke) * debut.seconds_per_point + 1) / 2
}

pub proof fn order_is_ignored(
  notebook: [ListedJoke],
  debut: Debut,
  a: [ListedJoke],
  b: [ListedJoke],
) {
  require is_best(notebook, debut, a) and is_permutation(b, a)
  claim is_best(notebook, debut, b)
}
