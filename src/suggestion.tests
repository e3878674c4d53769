import ../share/laughter { SecondsPerPoint, Verdict }
import ./state { Bookend, SetUps }

// ## A plain model, which tries every speech

// `seconds` doesn't have the pause. `halves` is none until the joke is proven.
pub data PlainJoke { id: Text, seconds: Int, halves: Int?, set_up: Text?, is_left_out: Bool }

// `time` is what the greeting and the farewell leave of the slot.
pub data PlainSpeaker {
  jokes: List<PlainJoke>,
  kept: List<Text>,
  order: List<Text>,
  closer: Text?,
  seconds_per_point: Int,
  time: Int,
}

// The seconds and the half points that these jokes come to.
pub fn PlainSpeaker.totals(self, ids: [Text]) -> (Int, Int) {
  var time = 0, fun = 0
  for joke in @jokes.filter(it => ids.has(it.id)) {
    doubled = (joke.halves else 0) * @seconds_per_point
    time += joke.seconds + doubled / 2 + doubled % 2
    fun += joke.halves else 0
  }

  (time, fun)
}

pub fn PlainSpeaker.allowed_speeches(self) -> List<List<Text>> {
  var speeches: List<List<Text>> = [[]]
  for joke in @jokes.filter(it => it.halves is not none and not it.is_left_out) {
    speeches += speeches.map(ids => ids + [copy joke.id])
  }

  speeches.retain(ids => @totals(ids).0 <= @time)
  for joke in @jokes {
    if joke.set_up is some(set_up) {
      speeches.retain(ids => not ids.has(joke.id) or ids.has(set_up))
    }
  }

  // A kept joke is skipped just if no speech has room for it beside those that were taken before.
  for id in @kept {
    if speeches.any(ids => ids.has(id)) { speeches.retain(ids => ids.has(id)) }
  }

  speeches
}

pub fn PlainSpeaker.check_speech(self, told: [Text]) {
  allowed = @allowed_speeches()
  expect allowed.any(ids => ids.sorted() == told.sorted())
  expect allowed.map(ids => @totals(ids)).max_by(((time, fun)) => (fun, -time)) == @totals(told)
  expect told == @running_order(told)
}

fn PlainSpeaker.running_order(self, picked: [Text]) -> List<Text> {
  closing = picked.filter(id => @closer == id)

  // Of two jokes that are as good, the older counts as the better. `jokes` has the oldest first.
  var waiting = List<Text>()
  for halves in 0..=10 {
    waiting += @jokes.reversed()
      .filter(it => picked.has(it.id) and it.halves == halves)
      .map(it => it.id)
  }

  if not @order.is_empty() {
    waiting = @jokes.map(it => it.id)
  } else if not closing.is_empty() {
    waiting.retain(id => @closer != id)
    if waiting.pop() is some(best) { waiting.insert(0, best) }
  } else if waiting.size >= 2 {
    second_best = waiting.remove(waiting.size - 2)
    waiting.insert(0, second_best)
  }

  var others = List<Text>()
  for id in @order + waiting {
    if picked.has(id) and not others.has(id) and @closer != id { others.push(id) }
  }

  @with_callbacks_moved(others) + closing
}

// Each callback that comes too early waits for its set-up.
fn PlainSpeaker.with_callbacks_moved(self, order: [Text]) -> List<Text> {
  var told = List<Text>(), waiting = List<PlainJoke>()
  for id in order {
    joke = @jokes.first_where(it => it.id == id) else never
    if joke.set_up is some(set_up) and not told.has(set_up) {
      waiting.push(joke)
    } else {
      told.push(id)
      told += waiting.filter(it => it.set_up == id).map(it => it.id)
    }
  }

  told
}

// ## Against the model

type Short = Int where 1 <= it <= 30
type Place = Int where 0 <= it <= 6
type Standing = proven | also_proven | unproven | left_out
data Drawn { seconds: Short, halves: Halves, standing: Standing, set_up: Place? }
type Places = List<Place> where it.size <= 7
type Time = Int where 0 <= it <= 150

fn listed(id: Text, seconds: Short, halves: Halves, is_proven: Bool = true) -> ListedJoke {
  verdict = Verdict {
    hearings: if is_proven { 3 } else { 1 },
    median: halves,
    standing: if is_proven { :proven } else { :weak },
  }

  ListedJoke { id, title: id, words: id, seconds, verdict }
}

fn ids_of(jokes: [ListedJoke]) -> List<Text> { jokes.map(joke => joke.id) }

test "a speech is the best of all that the rules allow, in the order that they give" (
  drawn: [Drawn; 7],
  kept: Places,
  order: Places?,
  closer: Place?,
  seconds_per_point: SecondsPerPoint,
  time: Time,
) {
  var set_ups = Map<Text, Text>()
  for place, joke in drawn {
    (id, set_up) = ("{place}", "{joke.set_up else continue}")
    if id != set_up and not set_ups.has(set_up) and not set_ups.values().has(id) {
      set_ups[id] = set_up
    }
  }

  jokes = List.filled_by(
    7,
    i => listed("{i}", drawn[i].seconds, drawn[i].halves, drawn[i].standing is not :unproven),
  )
  debut = Debut {
    slot: time + 7,
    seconds_per_point,
    order: (order else []).map(place => "{place}"),
    greeting: Bookend { words: "Hello", seconds: 3 },
    farewell: Bookend { words: "Bye", seconds: 4 },
    kept: kept.map(place => "{place}"),
    left_out: List.filled_by(7, i => i).filter(i => drawn[i].standing is :left_out).map(i => "{i}"),
    set_ups: SetUps.of(set_ups) else never,
    closer: if closer is some(place) and not set_ups.values().has("{place}") {
      "{place}"
    } else {
      none
    },
  }

  plain = jokes.map(joke => PlainJoke {
    id: joke.id,
    seconds: joke.seconds,
    halves: if joke.verdict.hearings == 3 { Int(worth(joke)) } else { none },
    set_up: set_ups.get(joke.id),
    is_left_out: debut.left_out.has(joke.id),
  })

  model = PlainSpeaker {
    jokes: plain,
    kept: debut.kept,
    order: debut.order,
    closer: debut.closer,
    seconds_per_point,
    time,
  }

  picked = pick(jokes, debut)
  told = ids_of(arrange(picked, debut))
  model.check_speech(told)
  expect picked == pick(jokes, Debut { ..debut, closer: none })

  // A missing joke is only said to be outdone, or to get no laughs, if some speech could have it.
  (taken, allowed) = (take_kept(jokes, debut), model.allowed_speeches())
  for joke in jokes.filter(it => not told.has(it.id)) {
    expect (why_missing(jokes, debut, taken, joke) is :outdone | :no_laughs)
      == allowed.any(ids => ids.has(joke.id))
  }
}

test "of equal jokes the older are picked and the newer told first, even if one is kept in" {
  jokes = ["a", "b", "c", "d", "e"].map(id => listed(id, 10, 6))
  debut = Debut { slot: 40, kept: each([], ["a"], ["b", "d"]) }
  expect ids_of(arrange(pick(jokes, debut), debut)) == ["b", "d", "c", "a"]
}

test "with a closer, the oldest of the best opens, and the newer of equal jokes still come first" {
  jokes = ["a", "b", "c", "d"].map(id => listed(id, 10, 6))
  (closer, told) = each(("a", "bdca"), ("b", "adcb"), ("d", "acbd"), ("unpicked", "bdca"))
  expect ids_of(arrange(jokes, Debut { closer })).join("") == told
}

test "in the speaker's own order, a closer doesn't reshuffle the jokes that were picked later" {
  jokes = [listed("a", 10, 2), listed("b", 10, 4), listed("c", 10, 6), listed("d", 10, 8)]
  expect ids_of(arrange(jokes, Debut { order: ["a"] })).join("") == "abcd"
  (closer, told) = each(("a", "bcda"), ("b", "acdb"), ("c", "abdc"), ("d", "abcd"))
  expect ids_of(arrange(jokes, Debut { order: ["a"], closer })).join("") == told
}
