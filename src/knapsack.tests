fn joke(seconds: Seconds, laughter: Halves) -> Candidate { Candidate { seconds, laughter } }

test "two good jokes beat the funniest one, and the one with the most laughs per second" {
  expect best_choice([joke(40, 10), joke(30, 6), joke(30, 6)], 60) == [2, 1]
}

test "a joke may fill the slot exactly, but not overrun it by a second" {
  expect best_choice([joke(60, 8)], 60) == [0]
  expect best_choice([joke(61, 8)], 60).is_empty()
  expect best_choice([], 60).is_empty()
}

test "a tie goes to the shorter speech, so a joke that gets silence is left out" {
  expect best_choice([joke(50, 8), joke(40, 8), joke(5, 0)], 60) == [1]
}

type Short = Int where 1 <= it <= 40
type Few = List<(Short, Halves)> where it.size <= 8
type SmallSlot = Int where 0 <= it <= 120

test "it does as well as trying every choice" (drawn: Few, slot: SmallSlot) {
  jokes = drawn.map(((seconds, laughter)) => joke(seconds, laughter))
  var totals: List<(Int, Int)> = [(0, 0)]
  for next in jokes {
    totals += totals.map(((time, fun)) => (time + next.seconds, fun + next.laughter))
  }

  wanted = totals.filter(((time, _)) => time <= slot).max_by(((time, fun)) => (fun, -time))
  choice = best_choice(jokes, slot)
  expect wanted
    == (choice.sum(at => Int(jokes[at].seconds)), choice.sum(at => Int(jokes[at].laughter)))
}
