fn joke(seconds: Seconds, laughter: Halves) -> Candidate { Candidate { seconds, laughter } }

test "two good jokes beat the funniest one, and the one with the most laughs per second" {
  expect best_choice([joke(40, 10), joke(30, 6), joke(30, 6)], 60) == [2, 1]
}

test "a joke may fill the slot exactly, but not overrun it by a second" {
  expect best_choice([joke(60, 8)], 60) == [0]
  expect best_choice([joke(61, 8)], 60).is_empty()
  expect best_choice([], 60).is_empty()
}

test "a tie goes to the shorter speech, so a joke that gets silence is left out" {
  expect best_choice([joke(50, 8), joke(40, 8), joke(5, 0)], 60) == [1]
}

fn callback(seconds: Seconds, laughter: Halves, set_up: Int) -> Candidate {
  Candidate { seconds, laughter, set_up }
}

test "a set-up that gets silence is chosen for its callbacks, and is only paid for once" {
  jokes = [joke(60, 7), callback(10, 4, 3), callback(10, 4, 3), joke(40, 0)]
  expect best_choice(jokes, 60) == [3, 2, 1]
  expect best_choice(jokes, 59) == [3, 1]
  expect best_choice(jokes, 49).is_empty()
  expect best_choice(jokes, 109) == [3, 2, 1]
}

type Short = Int where 1 <= it <= 40
type Few = List<(Short, Halves)> where it.size <= 8
type SmallSlot = Int where 0 <= it <= 120

test "it does as well as trying every choice" (drawn: Few, slot: SmallSlot) {
  jokes = drawn.map(((seconds, laughter)) => joke(seconds, laughter))
  var totals: List<(Int, Int)> = [(0, 0)]
  for next in jokes {
    totals += totals.map(((time, fun)) => (time + next.seconds, fun + next.laughter))
  }

  wanted = totals.filter(((time, _)) => time <= slot).max_by(((time, fun)) => (fun, -time))
  choice = best_choice(jokes, slot)
  expect wanted
    == (choice.sum(at => Int(jokes[at].seconds)), choice.sum(at => Int(jokes[at].laughter)))
}

// The last joke of each group is the set-up of the others.
type Group = List<(Short, Halves)> where 1 <= it.size <= 3
type Groups = List<Group> where it.size <= 4

test "with callbacks, it does as well as trying every choice that has its set-ups" (
  groups: Groups,
  slot: SmallSlot,
) {
  var jokes = List<Candidate>(), choices: List<List<Int>> = [[]]
  for group in groups {
    last = jokes.size + group.size - 1
    for (seconds, laughter) in group {
      jokes.push(
        if jokes.size < last { callback(seconds, laughter, last) } else { joke(seconds, laughter) }
      )
    }
  }

  for position, next in reverse jokes {
    choices += choices
      .filter(it => next.set_up is none or it.has(next.set_up else never))
      .map(it => it + [position])
  }

  totals =
    choices.map(it => (it.sum(at => Int(jokes[at].seconds)), it.sum(at => Int(jokes[at].laughter))))
  wanted = totals.filter(((time, _)) => time <= slot).max_by(((time, fun)) => (fun, -time))
  expect choices.find(best_choice(jokes, slot)) is some(at) and wanted == totals[at]
}
