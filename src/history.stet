// One joke, with each wording that it has had.
import time
import server/backend { User }
import ./access { Speaker }
import ./cologne
import ./jokes { Details }
import ./state { State, Wording }

pub data Version { key number: Int, words: Text, written_on: time.Date }

// The earlier versions are oldest first.
pub data History { speaker: Speaker, details: Details, present: Version, earlier: List<Version> }

export query of_joke(user: User, db: State, id: Text) -> History {
  (speaker_id, joke) = access.joke(db, user, id)
  var earlier = List<Version>()
  for index, wording in joke.earlier { earlier.push(version(index + 1, wording)) }

  History {
    speaker: access.speaker(db, user, speaker_id),
    details: Details(joke),
    present: version(joke.wording_number(), joke.wording),
    earlier,
  }
}

fn version(number: Int, wording: Wording) -> Version {
  Version { number, words: wording.words, written_on: cologne.day(wording.written_at) }
}
