// What each person sees first. A speaker gets their speech, and a coach the whole class.
import fields
import server/backend { User }
import ./access
import ./roles { Role }
import ./speeches { Speech }
import ./state { State }

pub type Overview = speech(Speech) | roster(List<Progress>)

// How far along one speaker is. `filled` is the percentage of their slot that the speech takes up.
pub data Progress {
  key id: Text,
  name: Text,
  proven: Int,
  promising: Int,
  seconds: Int,
  slot: Int,
  filled: Int,
  laughter: Int,
}

pub Progress is fields.Fields

export query overview(user: User, db: State) -> Overview {
  // So all that's proved of a speech is true of the one on a speaker's first screen.
  claim if succeeds and user.role <= Role.speaker.rank() {
    result == :speech(speeches.suggested(user, db, user.id))
  }

  if not access.is_coach(user) { return :speech(speeches.suggested(user, db, user.id)) }
  writers =
    access.speakers(db, user).filter(speaker => db.jokes.count_by(it => it.speaker, speaker.id) > 0)
  :roster(writers.map(speaker => progress(speeches.suggested(user, db, speaker.id))))
}

fn progress(speech: Speech) -> Progress {
  slot = speech.slot.in_seconds()
  Progress {
    id: speech.speaker.id,
    name: speech.speaker.name,
    proven: speech.running_order.size + speech.reserves.size,
    promising: speech.promising.size,
    seconds: speech.seconds,
    slot,
    filled: 100 * speech.seconds / slot,
    laughter: speech.laughter,
  }
}
