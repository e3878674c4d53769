// Who may see and do what. Queries and mutations get speakers' material from these functions, and
// don't test the user themselves.
import calls
import unicode
import server/backend { Staff, Tx, User }
import server/members { Members }
import server/private_rows { Private }
import ./on_record
import ./roles { Role }
import ./state { Debut, Entry, Joke, Score, State, Tryout }

pub data Speaker { key id: Text, name: Text, is_me: Bool }

pub fn is_coach(user: User) -> Bool { user.role >= Role.coach.rank() }

pub fn is_disabled(accounts: Members, id: Str) -> Bool { accounts.get(id)?.disabled == true }

fn may_see(user: User, speaker_id: Str) -> Bool { user.id == speaker_id or is_coach(user) }

// This is the only way for an export to look inside a private row (see main.stet).
pub fn open<T>(user: User, stored: Private<T>) -> read T? {
  from stored

  claim (result is not none) == on_record.may_see(user, stored.owner)
  claim if result is not none { result == on_record.inside(stored) }

  if not may_see(user, stored.owner) { return none }
  stored.read(private_rows.read_as(stored.owner))
}

pub fn speaker(db: State, user: User, id: Str) -> Speaker {
  if may_see(user, id) and db.names.get(id) is some(name) {
    return Speaker { id, name, is_me: id == user.id }
  }

  fail calls.not_found("There's no such speaker, or their material isn't yours to see.")
}

// Everyone whose material the user may see, in order of name.
pub fn speakers(db: State, user: User) -> List<Speaker> {
  ids = db.names.all().keys().filter(id => may_see(user, id))
  ids.map(id => speaker(db, user, id)).sorted_by(it => unicode.name_key(it.name))
}

// A speaker's jokes by id, oldest first.
pub fn jokes_of(db: State, user: User, speaker_id: Str) -> Map<Text, Joke> {
  spec sees_all = on_record.may_see(user, speaker_id)
  claim if sees_all {
    every id: Text { result.get(id) == on_record.joke(db, speaker_id, id) }
  }

  claim sees_all or result.is_empty()
  claim result.keys().strictly_sorted((a, b) => a < b)

  var jokes = Map<Text, Joke>()
  for row in db.jokes.all_with_key(it => it.speaker, speaker_id) {
    invariant every id: Text {
      if sees_all and not _rest.rows_left().has(id) {
        jokes.get(id) == on_record.joke(db, speaker_id, id)
      }
    }

    invariant every id, found in jokes { sees_all and on_record.joke(db, speaker_id, id) == found }
    invariant jokes.keys().strictly_sorted((a, b) => a < b)
    invariant every id, _ in jokes {
      every later: Text {
        if _rest.rows_left().has(later) { id < later }
      }
    }

    stored = row.value()
    if open(user, stored) is some(joke) { jokes[row.key()] = joke }
  }

  jokes
}

// Returns the joke's speaker's id too. Someone else's joke looks just like one that doesn't exist.
pub fn joke(db: State, user: User, id: Str) -> (Text, Joke) {
  if db.jokes.get(id) is some(stored) and open(user, stored) is some(found) {
    return (stored.owner, found)
  }

  fail calls.not_found("That joke has been deleted, or isn't yours to see.")
}

pub fn own_joke(db: State, user: User, id: Str) -> Joke {
  (speaker_id, found) = joke(db, user, id)
  if speaker_id != user.id { fail calls.forbidden("Only its speaker can change a joke.") }
  found
}

// Everyone in the school may know when and where the tryouts are.
pub fn tryout(db: State, id: Str) -> Tryout {
  db.tryouts.get(id) else fail calls.not_found("That tryout has been called off.")
}

pub fn entry(db: State, user: User, joke_id: Str, tryout_id: Str) -> Entry? {
  stored = try db.entries.get((joke_id, tryout_id))
  open(user, stored)
}

// Once a tryout is over, only a coach can say what was performed at it.
pub fn may_change_lineup(user: User, is_over: Bool) -> Bool { is_coach(user) or not is_over }

// Once a tryout has begun, a speaker may know that a joke has flopped.
pub fn may_withdraw(user: User, has_begun: Bool) -> Bool { is_coach(user) or not has_begun }

pub fn score(db: State, user: User, joke_id: Str, tryout_id: Str) -> Score? {
  stored = try db.scores.get((joke_id, tryout_id))
  open(user, stored)
}

// The scores that one wording of a joke was given, by tryout.
pub fn scores_of(db: State, user: User, joke_id: Str, wording_number: Int) -> Map<Text, Score> {
  claim every _, found in result { found.wording == wording_number }
  spec sees_all = db.is_valid() and on_record.may_see_joke(db, user, joke_id)
  claim if sees_all {
    on_record.are_all_scores(db, joke_id, wording_number, result)
  }

  var scores = Map<Text, Score>()
  for row in db.scores.all().under(joke_id) {
    invariant every tryout_id: Text {
      if sees_all and not _rest.rows_left().has((joke_id, tryout_id)) {
        scores.get(tryout_id) == on_record.score(db, joke_id, wording_number, tryout_id)
      }
    }

    invariant every tryout_id, found in scores {
      on_record.score(db, joke_id, wording_number, tryout_id) == found
    }

    stored = row.value()
    if open(user, stored) is some(given) and given.wording == wording_number {
      scores[row.key().1] = given
    }
  }

  scores
}

pub fn may_score(user: User, speaker_id: Str) -> Bool { is_coach(user) and speaker_id != user.id }

pub fn joke_to_score(db: State, coach: Staff, tx: Tx, id: Str) -> (Text, Joke) {
  (speaker_id, found) = joke(db, User.of_staff(coach), id)
  if speaker_id == tx.user_id {
    fail calls.forbidden("Another coach has to score your own jokes.")
  }

  (speaker_id, found)
}

pub fn debut(db: State, user: User, speaker_id: Str) -> Debut {
  _ = speaker(db, user, speaker_id)
  stored = db.debuts.get(speaker_id) else return Debut {}
  open(user, stored) else fail calls.not_found()
}
