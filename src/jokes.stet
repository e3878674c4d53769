// A speaker's jokes.
import calls { Edit, Seen }
import fields
import server/backend { Tx, User }
import server/private_rows { Private }
import ../share/laughter { Verdict }
import ../share/limits { max_jokes }
import ../share/wording { becomes_blank, is_rewording }
import ./access { Speaker }
import ./blanks
import ./on_record
import ./state { Joke, RunningTime, State, Title, Wording, Words }
import ./wishes

// What a speaker types.
pub data Details { title: Title, words: Words, seconds: RunningTime }

pub fn Details.new(joke: Joke) -> Details {
  Details { title: joke.title, words: joke.wording.words, seconds: joke.seconds }
}

pub data ListedJoke {
  key id: Text,
  title: Text,
  words: Text,
  seconds: RunningTime,
  verdict: Verdict,
}

pub ListedJoke is fields.Fields

pub data Notebook { speaker: Speaker, jokes: List<ListedJoke> }

pub fn verdict_on(db: State, user: User, id: Str, wording_number: Int) -> Verdict {
  claim if db.is_valid() and on_record.may_see_joke(db, user, id) {
    result.is_for(on_record.scores(db, id, wording_number))
  }

  given = access.scores_of(db, user, id, wording_number)
  levels = given.map((_, score) => score.laughter)
  verdict = laughter.verdict(levels)
  proof if on_record.are_all_scores(db, id, wording_number, given) {
    on_record.none_is_missed(db, id, wording_number, given)
    laughter.order_is_ignored(verdict, levels, on_record.scores(db, id, wording_number))
  }

  verdict
}

// A speaker's jokes, oldest first.
pub fn listed(db: State, user: User, speaker_id: Str) -> List<ListedJoke> {
  claim if db.is_valid() and on_record.may_see(user, speaker_id) {
    on_record.is_notebook(db, speaker_id, result)
  }

  claim result.strictly_sorted((a, b) => a.id < b.id)

  access.jokes_of(db, user, speaker_id).map((id, joke) => listing(db, user, id, joke))
}

pub fn listing(db: State, user: User, id: Str, joke: Joke) -> ListedJoke {
  ListedJoke {
    id,
    title: joke.title,
    words: joke.wording.words,
    seconds: joke.seconds,
    verdict: verdict_on(db, user, id, joke.wording_number()),
  }
}

export query notebook(user: User, db: State, speaker_id: Text) -> Notebook {
  claim succeeds == (on_record.may_see(user, speaker_id) and db.names.has(speaker_id))
  claim if succeeds and db.is_valid() { on_record.is_notebook(db, speaker_id, result.jokes) }

  speaker = access.speaker(db, user, speaker_id)
  Notebook { speaker, jokes: listed(db, user, speaker_id).reversed() }
}

export mutation add(user: User, edit db: State, edit tx: Tx, details: Details) -> Text {
  claim if succeeds { on_record.is_unused(old db, user.id, details.words) }

  if db.jokes.count_by(it => it.speaker, user.id) >= max_jokes {
    fail calls.invalid("You can keep up to {max_jokes} jokes. Delete one to make room.")
  }

  check_shown(none, details)
  Details { title, words, seconds } = details
  check_unused(db, user, words)
  wording = Wording { words, written_at: tx.now }
  id = tx.new_id()
  db.jokes.insert(id, Private(user.id, Joke { title, seconds, wording }))
  id
}

export mutation change(
  user: User,
  edit db: State,
  edit tx: Tx,
  id: Text,
  typed: Edit<Details>,
) -> Details {
  claim if succeeds {
    on_record.joke(db, user.id, id) is some(saved) and Details(saved) == result
  }

  claim if (old db).is_valid() { db.is_valid() }

  claim if succeeds and on_record.joke(old db, user.id, id) is some(was) {
    not is_rewording(was.wording.words, result.words)
      or on_record.is_unused(old db, user.id, result.words)
  }

  // New words have no scores, whatever the old ones had, and any other edit keeps them all.
  claim if succeeds and (old db).is_valid() {
    on_record.joke(old db, user.id, id) is some(was)
      and on_record.joke(db, user.id, id) is some(now)
      and on_record.present_scores(db, id, now)
        == if is_rewording(was.wording.words, result.words) {
          []
        } else {
          on_record.present_scores(old db, id, was)
        }
  }

  before = access.own_joke(db, user, id)
  details = typed.over(Details(before))
  check_shown(Details(before), details)
  if is_rewording(before.wording.words, details.words) { check_unused(db, user, details.words) }
  var joke = copy before
  joke.title = details.title
  joke.seconds = details.seconds
  joke.rewrite(details.words, tx.now)
  if not state.stays_small(before, joke) {
    fail calls.invalid("This joke can't keep another wording. Add the new words as a new joke.")
  }

  proof on_record.next_wording_is_unheard(db, user.id, id)
  db.jokes.put(id, Private(user.id, joke))
  details
}

// Refuses a title or a text that shows as nothing.
fn check_shown(saved: Details?, typed: Details) {
  if becomes_blank(saved?.title, typed.title) {
    fail calls.invalid(blanks.title_refusal, field: "title")
  }

  if becomes_blank(saved?.words, typed.words) {
    fail calls.invalid(blanks.words_refusal, field: "words")
  }
}

// Fails if one of the user's jokes has these words now.
fn check_unused(db: State, user: User, words: Str) {
  claim if succeeds { on_record.is_unused(db, user.id, words) }

  key = state.words_key(user.id, words)
  if db.jokes.count_by(it => it.words, key) == 0 { return }
  twin = access.own_joke(db, user, db.jokes.all_with_key(it => it.words, key).keys()[0])
  fail calls.invalid("Your joke “{twin.title}” already has these words.", field: "words")
}

export mutation delete(user: User, edit db: State, id: Text, seen: Seen<Details>) {
  claim every key: (Text, Text) {
    key.0 == id or identical(db.entries.row(key), (old db).entries.row(key))
  }

  seen.check_unchanged(Details(access.own_joke(db, user, id)))
  wishes.forget(edit db, user, id)
  for key in db.entries.all().under(id).keys() { db.entries.remove(key) }
  for key in db.scores.all().under(id).keys() { db.scores.remove(key) }
  db.jokes.remove(id)
}
