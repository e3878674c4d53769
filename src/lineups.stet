// Which jokes are performed at a tryout.
import calls
import json { Json }
import server/backend { Now, Request, Tx, User }
import server/members { Members }
import server/private_rows { Private }
import server/saved_state
import ../share/laughter { Verdict }
import ./access { Speaker }
import ./jokes { ListedJoke }
import ./on_record
import ./scores { ScoreCard }
import ./state { database, Entry, State }
import ./tryouts { Evening, Timing }

// One joke on a line-up. `words` are those that this tryout hears, which may since have changed.
pub data Turn {
  joke: ListedJoke,
  entered_at: Moment,
  words: Text,
  is_reworded_since: Bool,
  card: ScoreCard,
}

// Pages that are open during a release still know the field by its earlier name.
pub Turn is Json { card as "mark" }

// One speaker's part of a line-up, in the order in which the jokes were entered.
pub data Act { speaker: Speaker, turns: List<Turn>, may_score: Bool }

// A joke that could be added to a line-up.
pub data Spare { key id: Text, title: Text, speaker_name: Text, seconds: Int, verdict: Verdict }

pub data Sheet {
  details: Evening,
  timing: Timing,
  has_begun: Bool,
  acts: List<Act>,
  spares: List<Spare>,
  is_for_coach: Bool,
  may_change_lineup: Bool,
  may_withdraw: Bool,
}

// A query that took `db` couldn't see which accounts are disabled. So its claims take the accounts
// from the store's answer, and the rows from the call that reads them.
export query sheet(user: User, request: Request, now: Now, tryout_id: Text) -> Sheet {
  claim if succeeds {
    any draw_up(db, _, _, _, _) returned _ {
      if db.is_valid() { result.is_for(db, user, tryout_id) }
    }
  }

  claim if succeeds {
    any saved_state.Database<State>.members(_) returned accounts {
      any draw_up(db, _, _, _, _) returned _ {
        if db.is_valid() { result.leaves_off_disabled(db, accounts, tryout_id) }
      }
    }
  }

  accounts = database.members()
  database.read(request, db => draw_up(db, accounts, user, now, tryout_id))
}

fn draw_up(db: State, accounts: Members, user: User, now: Moment, tryout_id: Str) -> Sheet {
  claim if succeeds and db.is_valid() { result.is_for(db, user, tryout_id) }
  claim if succeeds and db.is_valid() { result.leaves_off_disabled(db, accounts, tryout_id) }

  tryout = access.tryout(db, tryout_id)
  (timing, has_begun) = (tryouts.timing(tryout.day, now), tryout.has_begun(now))
  var acts = List<Act>(), spares = List<Spare>()
  for speaker in access.speakers(db, user) {
    shown = if access.is_disabled(accounts, speaker.id) {
      scored_jokes(db, user, speaker.id, tryout_id)
    } else {
      jokes.listed(db, user, speaker.id)
    }

    (turns, unused) = split_jokes(db, user, speaker, tryout_id, shown)
    may_score = has_begun and access.may_score(user, speaker.id)
    if not turns.is_empty() { acts.push(Act { speaker, turns, may_score }) }
    spares.extend(unused)
  }

  Sheet {
    details: Evening(tryout),
    timing,
    has_begun,
    acts,
    spares,
    is_for_coach: access.is_coach(user),
    may_change_lineup: access.may_change_lineup(user, is_over: timing is :past),
    may_withdraw: access.may_withdraw(user, has_begun),
  }
}

// This reads none of the speaker's other jokes, which may be why they were disabled.
fn scored_jokes(db: State, user: User, speaker_id: Str, tryout_id: Str) -> List<ListedJoke> {
  claim if succeeds and db.is_valid() {
    every joke in result {
      on_record.is_as_saved(db, speaker_id, joke) and db.scores.has((joke.id, tryout_id))
    }
  }

  ids = db.jokes.all_with_key(it => it.speaker, speaker_id).keys()
  ids
    .filter(id => db.scores.has((id, tryout_id)))
    .map(id => jokes.listing(db, user, id, access.joke(db, user, id).1))
}

// Divides a speaker's jokes into those that are on a tryout's line-up and those that aren't.
fn split_jokes(
  db: State,
  user: User,
  speaker: Speaker,
  tryout_id: Str,
  shown: [ListedJoke],
) -> (List<Turn>, List<Spare>) {
  spec is_sound = db.is_valid()
    and on_record.may_see(user, speaker.id)
    and shown.all(joke => on_record.is_as_saved(db, speaker.id, joke))
  claim if succeeds and is_sound {
    result.0.all(turn => is_as_heard(db, speaker.id, tryout_id, turn))
      and result.1.all(spare => on_record.may_see_joke(db, user, spare.id))
  }

  claim if succeeds {
    result.0.all(turn => shown.any(joke => joke.id == turn.joke.id))
      and result.1.all(spare => shown.any(joke => joke.id == spare.id))
  }

  var turns = List<Turn>(), spares = List<Spare>()
  for joke in shown {
    invariant if is_sound {
      turns.all(turn => is_as_heard(db, speaker.id, tryout_id, turn))
    }

    if access.entry(db, user, joke.id, tryout_id) is some(entry) {
      turns.push(turn_of(db, user, tryout_id, joke, entry))
    } else {
      ListedJoke { id, title, seconds, verdict, .. } = joke
      spares.push(Spare { id, title, speaker_name: speaker.name, seconds, verdict })
    }
  }

  (turns.sorted_by(turn => turn.entered_at), spares)
}

fn turn_of(db: State, user: User, tryout_id: Str, listed: ListedJoke, entry: Entry) -> Turn {
  claim if succeeds
      and db.is_valid()
      and db.jokes.row(listed.id) is some(row)
      and on_record.is_as_saved(db, row.owner, listed) {
    is_as_heard(db, row.owner, tryout_id, result)
  }

  (_, joke) = access.joke(db, user, listed.id)
  score = access.score(db, user, listed.id, tryout_id)
  card = ScoreCard(joke, access.tryout(db, tryout_id), score)
  Turn {
    joke: listed,
    entered_at: entry.entered_at,
    words: joke.words_of(card.wording),
    is_reworded_since: card.wording != joke.wording_number(),
    card,
  }
}

export mutation enter(user: User, edit db: State, edit tx: Tx, tryout_id: Text, joke_id: Text) {
  (speaker_id, _) = access.joke(db, user, joke_id)
  check_open(db, user, tx.now, tryout_id)
  if access.is_disabled(tx.members, speaker_id) {
    fail calls.invalid("That speaker's account is disabled.")
  }

  if db.entries.has((joke_id, tryout_id)) { return }
  db.entries.insert((joke_id, tryout_id), Private(speaker_id, Entry { entered_at: tx.now }))
}

export mutation withdraw(user: User, edit db: State, now: Now, tryout_id: Text, joke_id: Text) {
  _ = access.joke(db, user, joke_id)
  check_open(db, user, now, tryout_id)
  if db.scores.has((joke_id, tryout_id)) {
    fail calls.invalid("That joke has been scored, so it stays on the line-up.")
  }

  if not access.may_withdraw(user, access.tryout(db, tryout_id).has_begun(now)) {
    fail calls.forbidden("That tryout has begun. Ask a coach to take the joke off.")
  }

  db.entries.remove((joke_id, tryout_id))
}

fn check_open(db: State, user: User, now: Moment, tryout_id: Str) {
  is_over = tryouts.timing(access.tryout(db, tryout_id).day, now) is :past
  if not access.may_change_lineup(user, is_over) {
    fail calls.forbidden("That tryout is over. Ask a coach to change its line-up.")
  }
}

// ## What the claims mean

// A sheet has only what this user may see, as this tryout heard it.
spec fn Sheet.is_for(self, db: State, user: User, tryout_id: Str) -> Bool {
  opaque

  has_right_acts = every act in @acts {
    on_record.may_see(user, act.speaker.id)
      and act.turns.all(turn => is_as_heard(db, act.speaker.id, tryout_id, turn))
  }

  has_right_acts and @spares.all(spare => on_record.may_see_joke(db, user, spare.id))
}

// All that a sheet has of a disabled account is what the tryout has scored.
spec fn Sheet.leaves_off_disabled(self, db: State, accounts: Members, tryout_id: Str) -> Bool {
  opaque

  @acts.all(act => act.turns.all(turn => may_show(db, accounts, tryout_id, turn.joke.id)))
    and @spares.all(spare => may_show(db, accounts, tryout_id, spare.id))
}

// A coach scores the words that the sheet shows, so they have to be those that the score is saved
// for.
spec fn is_as_heard(db: State, speaker_id: Str, tryout_id: Str, turn: Turn) -> Bool {
  joke = on_record.joke(db, speaker_id, turn.joke.id) else return false
  tryout = db.tryouts.row(tryout_id) else return false
  is_right_wording = match db.scores.row((turn.joke.id, tryout_id)) {
    some(row) => on_record.inside(row)?.wording == turn.card.wording
    none => joke.is_heard_at(turn.card.wording, tryout)
  }

  is_right_wording
    and turn.words == joke.words_of(turn.card.wording)
    and turn.card.laughter == on_record.laughter_at(db, turn.joke.id, tryout_id)
    and on_record.is_as_saved(db, speaker_id, turn.joke)
}

spec fn may_show(db: State, accounts: Members, tryout_id: Str, joke_id: Str) -> Bool {
  row = db.jokes.row(joke_id) else return false
  accounts.get(row.owner)?.disabled != true or db.scores.row((joke_id, tryout_id)) is not none
}
