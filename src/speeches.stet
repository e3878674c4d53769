// A speaker's suggested speech, and the slot that it has to fit.
import calls { Edit }
import server/backend { User }
import server/private_rows { Private }
import ./access { Speaker }
import ./jokes { ListedJoke }
import ./on_record
import ./state { Slot, State }
import ./suggestion

// `laughter` is the sum of the running order's medians, in half points. The reserves are the proven
// jokes that weren't picked.
pub data Speech {
  speaker: Speaker,
  slot: Length,
  running_order: List<ListedJoke>,
  has_own_order: Bool,
  seconds: Int,
  spare_seconds: Int,
  laughter: Int,
  reserves: List<ListedJoke>,
  promising: List<ListedJoke>,
  unheard: List<ListedJoke>,
}

pub type Minutes = Int where 0 <= it <= 30, "Enter from 0 to 30 minutes."
pub type OddSeconds = Int where 0 <= it <= 59, "Enter from 0 to 59 seconds."

// A slot, as it's typed.
pub data Length { minutes: Minutes, seconds: OddSeconds }

fn Length.new(slot: Slot) -> Length { Length { minutes: slot / 60, seconds: slot % 60 } }

export query suggested(user: User, db: State, speaker_id: Text) -> Speech {
  claim if succeeds {
    result.running_order.sum(suggestion.seconds) <= 60 * result.slot.minutes + result.slot.seconds
  }

  claim if succeeds {
    every joke in result.running_order { joke.verdict.standing is :proven }
  }

  claim if succeeds {
    60 * result.slot.minutes + result.slot.seconds == on_record.slot(db, speaker_id)
  }

  claim if db.is_valid() {
    succeeds == (on_record.may_see(user, speaker_id) and db.names.has(speaker_id))
  }

  claim if succeeds and db.is_valid() { on_record.is_speech(db, speaker_id, result.running_order) }
  claim if succeeds and db.is_valid() {
    every rival: List<ListedJoke> {
      if on_record.is_speech(db, speaker_id, rival) {
        suggestion.is_as_good(result.running_order, rival)
      }
    }
  }

  // The figures at the top of the screen are those of the running order.
  claim if succeeds {
    result.seconds == result.running_order.sum(suggestion.seconds)
      and result.spare_seconds == on_record.slot(db, speaker_id) - result.seconds
      and result.laughter == result.running_order.sum(suggestion.laughs)
  }

  debut = access.debut(db, user, speaker_id)
  all = jokes.listed(db, user, speaker_id)
  running_order = suggestion.arrange(suggestion.pick(all, debut.slot), debut.order)
  prove every rival: List<ListedJoke> {
    if db.is_valid() and on_record.is_speech(db, speaker_id, rival) {
      suggestion.is_taken_from(rival, all)
    }
  } by {
    on_record.speech_is_from_notebook(db, speaker_id, all, rival)
  }

  seconds = running_order.sum(suggestion.seconds)
  others = best_first(all.filter(joke => not running_order.any(picked => picked.id == joke.id)))
  Speech {
    speaker: access.speaker(db, user, speaker_id),
    slot: Length(debut.slot),
    running_order,
    has_own_order: not debut.order.is_empty(),
    seconds,
    spare_seconds: debut.slot - seconds,
    laughter: running_order.sum(joke => Int(suggestion.worth(joke))),
    reserves: others.filter(joke => joke.verdict.standing is :proven),
    promising: others.filter(joke => joke.verdict.standing is :promising),
    unheard: others.filter(joke => joke.verdict.standing is :unheard),
  }
}

fn best_first(listed: [ListedJoke]) -> List<ListedJoke> {
  listed.sorted_by(joke => (-(joke.verdict.median else 0), -joke.verdict.hearings))
}

export mutation set_slot(
  user: User,
  edit db: State,
  speaker_id: Text,
  typed: Edit<Length>,
) -> Length {
  var debut = access.debut(db, user, speaker_id)
  length = typed.over(Length(debut.slot))
  debut.slot = Slot.of(60 * length.minutes + length.seconds)
    else fail calls.invalid("A slot lasts from one second to 30 minutes.")
  db.debuts.put(speaker_id, Private(speaker_id, debut))
  length
}

// An empty order goes back to the suggested one.
export mutation set_order(user: User, edit db: State, order: List<Text>) {
  var debut = access.debut(db, user, user.id)
  own_ids = access.jokes_of(db, user, user.id).keys()
  debut.order = own_ids.filter(id => order.has(id)).sorted_by(id => order.find(id) else never)
  db.debuts.put(user.id, Private(user.id, debut))
}
