// Which jokes are performed at a tryout.
import calls
import server/backend { Now, User }
import server/private_rows { Private }
import ../share/laughter { Verdict }
import ./access { Speaker }
import ./jokes { ListedJoke }
import ./scores { Mark }
import ./state { Entry, Remark, State }
import ./tryouts { Evening, Timing }

// One joke on a line-up. `words` are those that this tryout hears, which may since have changed.
pub data Turn {
  joke: ListedJoke,
  entered_at: Moment,
  words: Text,
  is_reworded_since: Bool,
  mark: Mark,
  remark: Remark,
}

// One speaker's part of a line-up, in the order in which the jokes were entered.
pub data Act { speaker: Speaker, turns: List<Turn>, may_score: Bool }

// A joke that could be added to a line-up.
pub data Spare { key id: Text, title: Text, speaker_name: Text, seconds: Int, verdict: Verdict }

pub data Sheet {
  details: Evening,
  timing: Timing,
  acts: List<Act>,
  spares: List<Spare>,
  is_for_coach: Bool,
  may_change_lineup: Bool,
}

export query sheet(user: User, db: State, now: Now, tryout_id: Text) -> Sheet {
  details = Evening(access.tryout(db, tryout_id))
  timing = tryouts.timing(details.day, now)
  var acts = List<Act>(), spares = List<Spare>()
  for speaker in access.speakers(db, user) {
    (turns, unused) = split_jokes(db, user, speaker, tryout_id)
    may_score = timing is not :upcoming and access.may_score(user, speaker.id)
    if not turns.is_empty() { acts.push(Act { speaker, turns, may_score }) }
    spares.extend(unused)
  }

  Sheet {
    details,
    timing,
    acts,
    spares,
    is_for_coach: access.is_coach(user),
    may_change_lineup: access.may_change_lineup(user, is_over: timing is :past),
  }
}

// Divides a speaker's jokes into those that are on a tryout's line-up and those that aren't.
fn split_jokes(
  db: State,
  user: User,
  speaker: Speaker,
  tryout_id: Str,
) -> (List<Turn>, List<Spare>) {
  var turns = List<Turn>(), spares = List<Spare>()
  for joke in jokes.listed(db, user, speaker.id) {
    if access.entry(db, user, joke.id, tryout_id) is some(entry) {
      turns.push(turn_of(db, user, tryout_id, joke, entry))
    } else {
      ListedJoke { id, title, seconds, verdict, .. } = joke
      spares.push(Spare { id, title, speaker_name: speaker.name, seconds, verdict })
    }
  }

  (turns.sorted_by(turn => turn.entered_at), spares)
}

fn turn_of(db: State, user: User, tryout_id: Str, listed: ListedJoke, entry: Entry) -> Turn {
  (_, joke) = access.joke(db, user, listed.id)
  score = access.score(db, user, listed.id, tryout_id)
  mark = Mark(joke, access.tryout(db, tryout_id), score)
  Turn {
    joke: listed,
    entered_at: entry.entered_at,
    words: joke.words_of(mark.wording),
    is_reworded_since: mark.wording != joke.wording_number(),
    mark,
    remark: score?.remark else "",
  }
}

export mutation enter(user: User, edit db: State, now: Now, tryout_id: Text, joke_id: Text) {
  (speaker_id, _) = access.joke(db, user, joke_id)
  check_open(db, user, now, tryout_id)
  if db.entries.has((joke_id, tryout_id)) { return }
  db.entries.insert((joke_id, tryout_id), Private(speaker_id, Entry { entered_at: now }))
}

export mutation withdraw(user: User, edit db: State, now: Now, tryout_id: Text, joke_id: Text) {
  _ = access.joke(db, user, joke_id)
  check_open(db, user, now, tryout_id)
  if db.scores.has((joke_id, tryout_id)) {
    fail calls.invalid("That joke has been scored, so it stays on the line-up.")
  }

  db.entries.remove((joke_id, tryout_id))
}

fn check_open(db: State, user: User, now: Moment, tryout_id: Str) {
  is_over = tryouts.timing(access.tryout(db, tryout_id).day, now) is :past
  if not access.may_change_lineup(user, is_over) {
    fail calls.forbidden("That tryout is over. Ask a coach to change its line-up.")
  }
}
