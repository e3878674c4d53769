// Which jokes are performed at a tryout.
import calls
import server/backend { Now, User }
import server/private_rows { Private }
import ../share/laughter { Verdict }
import ./access { Speaker }
import ./jokes { ListedJoke }
import ./on_record
import ./scores { Mark }
import ./state { Entry, State }
import ./tryouts { Evening, Timing }

// One joke on a line-up. `words` are those that this tryout hears, which may since have changed.
pub data Turn {
  joke: ListedJoke,
  entered_at: Moment,
  words: Text,
  is_reworded_since: Bool,
  mark: Mark,
}

// One speaker's part of a line-up, in the order in which the jokes were entered.
pub data Act { speaker: Speaker, turns: List<Turn>, may_score: Bool }

// A joke that could be added to a line-up.
pub data Spare { key id: Text, title: Text, speaker_name: Text, seconds: Int, verdict: Verdict }

pub data Sheet {
  details: Evening,
  timing: Timing,
  has_begun: Bool,
  acts: List<Act>,
  spares: List<Spare>,
  is_for_coach: Bool,
  may_change_lineup: Bool,
  may_withdraw: Bool,
}

export query sheet(user: User, db: State, now: Now, tryout_id: Text) -> Sheet {
  claim if succeeds and db.is_valid() {
    every act in result.acts {
      on_record.may_see(user, act.speaker.id)
        and act.turns.all(turn => is_as_heard(db, act.speaker.id, tryout_id, turn))
    }
  }

  claim if succeeds and db.is_valid() {
    result.spares.all(spare => on_record.may_see_joke(db, user, spare.id))
  }

  tryout = access.tryout(db, tryout_id)
  (timing, has_begun) = (tryouts.timing(tryout.day, now), tryout.has_begun(now))
  var acts = List<Act>(), spares = List<Spare>()
  for speaker in access.speakers(db, user) {
    (turns, unused) = split_jokes(db, user, speaker, tryout_id)
    may_score = has_begun and access.may_score(user, speaker.id)
    if not turns.is_empty() { acts.push(Act { speaker, turns, may_score }) }
    spares.extend(unused)
  }

  Sheet {
    details: Evening(tryout),
    timing,
    has_begun,
    acts,
    spares,
    is_for_coach: access.is_coach(user),
    may_change_lineup: access.may_change_lineup(user, is_over: timing is :past),
    may_withdraw: access.may_withdraw(user, has_begun),
  }
}

// Divides a speaker's jokes into those that are on a tryout's line-up and those that aren't.
fn split_jokes(
  db: State,
  user: User,
  speaker: Speaker,
  tryout_id: Str,
) -> (List<Turn>, List<Spare>) {
  claim if succeeds and db.is_valid() and on_record.may_see(user, speaker.id) {
    result.0.all(turn => is_as_heard(db, speaker.id, tryout_id, turn))
      and result.1.all(spare => on_record.may_see_joke(db, user, spare.id))
  }

  var turns = List<Turn>(), spares = List<Spare>()
  for joke in jokes.listed(db, user, speaker.id) {
    invariant if db.is_valid() and on_record.may_see(user, speaker.id) {
      turns.all(turn => is_as_heard(db, speaker.id, tryout_id, turn))
    }

    if access.entry(db, user, joke.id, tryout_id) is some(entry) {
      turns.push(turn_of(db, user, tryout_id, joke, entry))
    } else {
      ListedJoke { id, title, seconds, verdict, .. } = joke
      spares.push(Spare { id, title, speaker_name: speaker.name, seconds, verdict })
    }
  }

  (turns.sorted_by(turn => turn.entered_at), spares)
}

fn turn_of(db: State, user: User, tryout_id: Str, listed: ListedJoke, entry: Entry) -> Turn {
  claim if succeeds
      and db.is_valid()
      and db.jokes.row(listed.id) is some(row)
      and on_record.is_as_saved(db, row.owner, listed) {
    is_as_heard(db, row.owner, tryout_id, result)
  }

  (_, joke) = access.joke(db, user, listed.id)
  score = access.score(db, user, listed.id, tryout_id)
  mark = Mark(joke, access.tryout(db, tryout_id), score)
  Turn {
    joke: listed,
    entered_at: entry.entered_at,
    words: joke.words_of(mark.wording),
    is_reworded_since: mark.wording != joke.wording_number(),
    mark,
  }
}

export mutation enter(user: User, edit db: State, now: Now, tryout_id: Text, joke_id: Text) {
  (speaker_id, _) = access.joke(db, user, joke_id)
  check_open(db, user, now, tryout_id)
  if db.entries.has((joke_id, tryout_id)) { return }
  db.entries.insert((joke_id, tryout_id), Private(speaker_id, Entry { entered_at: now }))
}

export mutation withdraw(user: User, edit db: State, now: Now, tryout_id: Text, joke_id: Text) {
  _ = access.joke(db, user, joke_id)
  check_open(db, user, now, tryout_id)
  if db.scores.has((joke_id, tryout_id)) {
    fail calls.invalid("That joke has been scored, so it stays on the line-up.")
  }

  if not access.may_withdraw(user, access.tryout(db, tryout_id).has_begun(now)) {
    fail calls.forbidden("That tryout has begun. Ask a coach to take the joke off.")
  }

  db.entries.remove((joke_id, tryout_id))
}

fn check_open(db: State, user: User, now: Moment, tryout_id: Str) {
  is_over = tryouts.timing(access.tryout(db, tryout_id).day, now) is :past
  if not access.may_change_lineup(user, is_over) {
    fail calls.forbidden("That tryout is over. Ask a coach to change its line-up.")
  }
}

// A coach scores the words that the sheet shows, so they have to be those that the score is saved
// for.
spec fn is_as_heard(db: State, speaker_id: Str, tryout_id: Str, turn: Turn) -> Bool {
  joke = on_record.joke(db, speaker_id, turn.joke.id) else return false
  tryout = db.tryouts.row(tryout_id) else return false
  is_right_wording = match db.scores.row((turn.joke.id, tryout_id)) {
    some(row) => on_record.inside(row)?.wording == turn.mark.wording
    none => joke.is_heard_at(turn.mark.wording, tryout)
  }

  is_right_wording
    and turn.words == joke.words_of(turn.mark.wording)
    and turn.mark.laughter == on_record.laughter_at(db, turn.joke.id, tryout_id)
    and on_record.is_as_saved(db, speaker_id, turn.joke)
}
