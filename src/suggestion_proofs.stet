// Why `pick` gives the best speech: any speech is the kept jokes and a *filling* of the time that
// they leave, and the knapsack finds the best filling.
part of suggestion

spec fn length(debut: Debut, told: [ListedJoke]) -> Int { told.sum(joke => time_of(debut, joke)) }

// Both it and any set-up that it needs are proven, and neither is left out.
spec fn is_available(jokes: [ListedJoke], debut: Debut, joke: ListedJoke) -> Bool {
  joke.verdict.standing is :proven
    and not debut.left_out.has(joke.id)
    and if debut.set_ups.get(joke.id) is some(id) {
      not debut.left_out.has(id) and jokes.any(it => it.id == id and it.verdict.standing is :proven)
    }
}

spec fn are_open(
  jokes: [ListedJoke],
  debut: Debut,
  taken: [ListedJoke],
  open: [ListedJoke],
) -> Bool {
  (every joke in open {
    jokes.has(joke) and is_available(jokes, debut, joke) and not taken.has(joke)
  })
    and every joke in jokes {
      if is_available(jokes, debut, joke) and not taken.has(joke) { open.has(joke) }
    }
}

spec fn is_grouped(debut: Debut, jokes: [ListedJoke]) -> Bool {
  every i, callback in jokes {
    every j, set_up in jokes {
      if debut.set_ups.get(callback.id) == set_up.id {
        i < j
          and not debut.set_ups.has(set_up.id)
          and every k in i..j { debut.set_ups.get(jokes[k].id) == set_up.id }
      }
    }
  }
}

// Some of the open jokes, with each set-up that they need from among those.
spec fn is_filling(open: [ListedJoke], debut: Debut, told: [ListedJoke]) -> Bool {
  has_no_repeats(told) and (every joke in told { open.has(joke) }) and every joke in told {
    every other in open {
      if debut.set_ups.get(joke.id) == other.id { told.has(other) }
    }
  }
}

spec fn is_best_filling(open: [ListedJoke], debut: Debut, time: Int, told: [ListedJoke]) -> Bool {
  is_filling(open, debut, told) and length(debut, told) <= time and every rival: List<ListedJoke> {
    if is_filling(open, debut, rival) and length(debut, rival) <= time {
      is_as_good(debut, told, rival)
    }
  }
}

spec fn stands_for(candidates: [Candidate], open: [ListedJoke], debut: Debut) -> Bool {
  candidates.size == open.size and every i, it in candidates {
    it.seconds == time_of(debut, open[i])
      and it.laughter == laughs(open[i])
      and (if it.set_up is some(at) {
        0 <= at < open.size and debut.set_ups.get(open[i].id) == open[at].id
      })
      and every j, other in open {
        (it.set_up == j) == (debut.set_ups.get(open[i].id) == other.id)
      }
  }
}

proof fn candidates_are_grouped(candidates: [Candidate], open: [ListedJoke], debut: Debut) {
  require stands_for(candidates, open, debut) and is_grouped(debut, open)
  claim knapsack.is_grouped(candidates)
}

proof fn most_is_a_limit(
  candidates: [Candidate],
  open: [ListedJoke],
  debut: Debut,
  count: Int,
  time: Int,
  rival: [ListedJoke],
) {
  require stands_for(candidates, open, debut)
    and knapsack.is_grouped(candidates)
    and has_no_repeats(open)
  require 0 <= count <= open.size
    and is_filling(open[..count], debut, rival)
    and length(debut, rival) <= time
  claim rival.sum(laughs) <= knapsack.most(candidates, count, time)
  decreases count

  if count == 0 { return }
  last = open[count - 1]
  if rival.find(last) is some(at) {
    most_is_a_limit(
      candidates,
      open,
      debut,
      count - 1,
      time - time_of(debut, last),
      rival.without(at),
    )
  } else {
    start = knapsack.group_start(candidates, count - 1)
    most_is_a_limit(candidates, open, debut, start, time, rival)
  }
}

// The code's tests of a kept joke come to the same as trying it beside those that are taken.
proof fn next_turn(jokes: [ListedJoke], debut: Debut, taken: [ListedJoke], kept: ListedJoke) {
  require has_no_repeats(jokes) and jokes.has(kept)
  require has_no_repeats(taken)
    and (every joke in taken { jokes.has(joke) })
    and may_be_told(debut, taken)

  spec more = speech_rules.still_needed(jokes, debut, taken, kept.id)
  claim may_be_told(debut, taken + more)
    == (is_available(jokes, debut, kept)
      and running_time(debut, taken) + length(debut, more) <= debut.slot)
  claim has_no_repeats(taken + more)

  prove (taken + more).has(kept)

  prove if may_be_told(debut, taken + more) { is_available(jokes, debut, kept) }
  prove if is_available(jokes, debut, kept) {
    every joke in taken + more { has_set_up(debut, joke, taken + more) }
  }
}

// Every speech is the kept jokes and a filling of the time that they leave.
proof fn makes_best_speech(
  jokes: [ListedJoke],
  debut: Debut,
  taken: [ListedJoke],
  open: [ListedJoke],
  added: [ListedJoke],
) {
  require has_no_repeats(jokes)
    and is_speech(jokes, debut, taken)
    and taken == taken_first(jokes, debut, debut.kept.size)
  require are_open(jokes, debut, taken, open)
  require is_best_filling(open, debut, debut.slot - running_time(debut, taken), added)
  claim is_best(jokes, debut, taken + added)

  prove has_no_repeats(taken + added)
  prove every joke in added { has_set_up(debut, joke, taken + added) }
  prove is_speech(jokes, debut, taken + added)
  prove every rival: List<ListedJoke> {
    if is_speech(jokes, debut, rival) { is_as_good(debut, taken + added, rival) }
  } by {
    rest = rival.filter(joke => not taken.has(joke))
    splits_up(rival, taken, laughs)
    splits_up(rival, taken, joke => time_of(debut, joke))
    rest_is_filling(jokes, debut, taken, open, rival)
    prove length(debut, rival) == length(debut, taken) + length(debut, rest)
    prove is_as_good(debut, added, rest)
  }
}

proof fn splits_up(told: [ListedJoke], taken: [ListedJoke], amount: fn(ListedJoke) -> Int) {
  require has_no_repeats(told) and has_no_repeats(taken) and every joke in taken { told.has(joke) }
  claim told.sum(amount) == taken.sum(amount) + told.filter(joke => not taken.has(joke)).sum(amount)

  kept = told.filter(joke => taken.has(joke))
  on_record.same_items(kept, taken)
  permutation_sum(kept, taken, amount)
}

proof fn rest_is_filling(
  jokes: [ListedJoke],
  debut: Debut,
  taken: [ListedJoke],
  open: [ListedJoke],
  told: [ListedJoke],
) {
  require has_no_repeats(jokes) and are_open(jokes, debut, taken, open)
  require has_no_repeats(told)
    and (every joke in told { jokes.has(joke) })
    and may_be_told(debut, told)
  claim is_filling(open, debut, told.filter(joke => not taken.has(joke)))

  prove every joke in told { is_available(jokes, debut, joke) }
}

proof fn has_no_needless_flop(jokes: [ListedJoke], debut: Debut, told: [ListedJoke]) {
  require is_best(jokes, debut, told)
  claim every joke in told {
    laughs(joke) > 0
      or debut.kept.has(joke.id)
      or told.any(other => debut.set_ups.get(other.id) == joke.id)
  }

  prove every at, joke in told {
    if not debut.kept.has(joke.id)
        and not told.any(other => debut.set_ups.get(other.id) == joke.id) {
      laughs(joke) > 0
    }
  } by {
    prove not taken_first(jokes, debut, debut.kept.size).has(joke)
    prove is_speech(jokes, debut, told.without(at))
    prove is_as_good(debut, told, told.without(at))
  }
}

// ## A closer has no say in what's picked

pub proof fn closer_is_ignored(jokes: [ListedJoke], debut: Debut, other: Debut) {
  require has_no_repeats(jokes) and debut.bookend_seconds() <= debut.slot
  require identical(other, Debut { ..debut, closer: other.closer })
  claim if pick(jokes, debut) returns a and pick(jokes, other) returns b { identical(a, b) }
}

// ## A speaker's own order doesn't reshuffle itself

// Two speeches may differ in their slots, marks, scores, words and other jokes. So long as they
// have the same own order, set-ups and closer, no two jokes change places from one to the other.
pub proof fn own_order_is_steady(
  picked: [ListedJoke],
  debut: Debut,
  picked_later: [ListedJoke],
  later: Debut,
) {
  require not debut.order.is_empty() and not debut.closes_on_set_up()
  require identical(
    (later.order, later.set_ups, later.closer),
    (debut.order, debut.set_ups, debut.closer),
  )
  require has_no_repeats(picked) and every joke in picked { has_set_up(debut, joke, picked) }
  require has_no_repeats(picked_later)
    and every joke in picked_later { has_set_up(later, joke, picked_later) }
  claim if arrange(picked, debut) returns a and arrange(picked_later, later) returns b {
    speech_rules.has_no_swap(a, b)
  }
}

// `arrange` goes by positions in `ids`, which vary with what's picked. They compare as seats do.
proof fn takes_seats(debut: Debut, wanted: [ListedJoke], ids: [Text], told: [ListedJoke]) {
  require has_no_repeats(wanted) and every joke in wanted { has_set_up(debut, joke, wanted) }
  require ids == wanted.map(joke => joke.id)
  require every j in 0..ids.size {
    every i in 0..j { is_placed_before(debut, ids[i], ids[j]) }
  }

  require told.sorted((a, b) => sort_key(debut, ids, a) < sort_key(debut, ids, b))
  require keeps_ties(told, wanted, (a, b) => sort_key(debut, ids, a) < sort_key(debut, ids, b))
  claim is_seated(debut, told)

  prove every a in ids {
    every b in ids {
      is_placed_before(debut, a, b) == ((ids.find(a) else 0) < (ids.find(b) else 0))
    }
  }

  prove every joke in told { ids.has(joke.id) and ids.has(waits_for(debut, joke.id)) }
  prove every joke in told {
    sort_key(debut, ids, joke)
      == (
        debut.closer == joke.id,
        ids.find(waits_for(debut, joke.id)) else 0,
        debut.set_ups.has(joke.id),
      )
  }
}

spec fn sort_key(debut: Debut, ids: [Text], joke: ListedJoke) -> (Bool, Int, Bool) {
  telling.sort_key(ids, joke.id, debut.set_ups.get(joke.id), debut.closer)
}
