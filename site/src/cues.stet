// When each part of a speech comes.
import ../../share/laughter
import ../../src/jokes { ListedJoke }
import ../../src/speeches { Note, Speech }

// A joke's place in a speech, counted from 1, the second at which it starts, and the pause after
// it.
pub data Cue {
  joke: ListedJoke,
  note: Note?,
  is_closer: Bool,
  number: Int,
  starts: Int,
  pause: Int,
}

// `order` has the speech's jokes, as they're shown.
pub fn cues(speech: Speech, order: [ListedJoke]) -> List<Cue> {
  var found = List<Cue>(), starts: Int = speech.greeting?.seconds else 0
  for joke in order {
    pause = laughter.pause(joke.verdict.median, speech.slot.seconds_per_point)
    found.push(Cue {
      joke,
      note: speech.notes.get(joke.id),
      is_closer: speech.closer == joke.id,
      number: found.size + 1,
      starts,
      pause,
    })

    starts += joke.seconds + pause
  }

  found
}

pub fn has_script(speech: Speech) -> Bool {
  not speech.running_order.is_empty() or speech.greeting is not none or speech.farewell is not none
}
