// What the saved rows say, for claims to compare replies with. None of this runs, and it reads the
// tables directly, so that it shares no mistake with the queries.
import server/backend { User }
import server/private_rows { Private }
import ../share/laughter { Laughter }
import ../share/wording { is_rewording }
import ./jokes { ListedJoke }
import ./roles { Role }
import ./state { Debut, Joke, Score, State }

pub spec fn may_see(user: User, speaker_id: Str) -> Bool {
  user.id == speaker_id or user.role > Role.speaker.rank()
}

pub spec fn may_see_joke(db: State, user: User, id: Str) -> Bool {
  db.jokes.row(id) is some(row) and may_see(user, row.owner)
}

pub spec fn inside<T>(row: Private<T>) -> T? { row.read(private_rows.read_as(row.owner)) }

// The joke with this id, if it's this speaker's.
pub spec fn joke(db: State, speaker_id: Str, id: Str) -> Joke? {
  row = try db.jokes.row(id)
  if row.owner == speaker_id { inside(row) } else { none }
}

// A room could tell these words from the present ones of each of the speaker's jokes.
pub spec fn is_unused(db: State, speaker_id: Str, words: Str) -> Bool {
  opaque

  every id: Text {
    if joke(db, speaker_id, id) is some(saved) { is_rewording(saved.wording.words, words) }
  }
}

// A reply shows one of the speaker's jokes as it's saved, and judges it by all of the scores of its
// present wording, and no others.
pub spec fn is_as_saved(db: State, speaker_id: Str, shown: ListedJoke) -> Bool {
  saved = joke(db, speaker_id, shown.id) else return false
  shown.title == saved.title
    and shown.words == saved.wording.words
    and shown.seconds == saved.seconds
    and shown.verdict.is_for(present_scores(db, shown.id, saved))
}

// A list has each of the speaker's jokes that's wanted, once, and nothing else. `is_wanted` is
// given a joke's id and the scores of its present wording.
pub spec fn lists_just(
  db: State,
  speaker_id: Str,
  shown: [ListedJoke],
  is_wanted: fn(Text, [Laughter]) -> Bool,
) -> Bool {
  has_just_those = every id: Text {
    shown.any(it => it.id == id)
      == (joke(db, speaker_id, id) is some(saved) and is_wanted(id, present_scores(db, id, saved)))
  }

  has_just_those
    and shown.all_distinct(it => it.id)
    and shown.all(it => is_as_saved(db, speaker_id, it))
}

pub spec fn is_notebook(db: State, speaker_id: Str, shown: [ListedJoke]) -> Bool {
  lists_just(db, speaker_id, shown, (_, _) => true)
}

// A slot is five minutes until someone sets it, whatever the type's default.
pub spec fn debut(db: State, speaker_id: Str) -> Debut {
  row = db.debuts.row(speaker_id) else return Debut { slot: 300 }
  inside(row) else Debut {}
}

// The score that one tryout gave to one wording of a joke.
pub spec fn score(db: State, joke_id: Str, wording: Int, tryout_id: Str) -> Score? {
  given = try inside(try db.scores.row((joke_id, tryout_id)))
  if given.wording == wording { given } else { none }
}

pub spec fn laughter_at(db: State, joke_id: Str, tryout_id: Str) -> Laughter? {
  inside(try db.scores.row((joke_id, tryout_id)))?.laughter
}

// Every score in the table that was given to one wording of a joke.
pub spec fn scores(db: State, joke_id: Str, wording: Int) -> [Laughter] {
  score_rows(db, joke_id, wording).map(row => inside(row.1)?.laughter else 0)
}

pub spec fn present_scores(db: State, joke_id: Str, saved: Joke) -> [Laughter] {
  scores(db, joke_id, saved.earlier.size + 1)
}

pub spec fn score_rows(db: State, joke_id: Str, wording: Int) -> [((Text, Text), Private<Score>)] {
  db.scores.entries().filter(((key, row)) => key.0 == joke_id and inside(row)?.wording == wording)
}

pub spec fn are_all_scores(db: State, joke_id: Str, wording: Int, found: Map<Text, Score>) -> Bool {
  every tryout_id: Text {
    found.get(tryout_id) == score(db, joke_id, wording, tryout_id)
  }
}

// ## Lemmas

// Whoever has each tryout's score has all of the table's, and none of them twice.
pub proof fn none_is_missed(db: State, joke_id: Str, wording: Int, found: Map<Text, Score>) {
  require are_all_scores(db, joke_id, wording, found)
  claim is_permutation(found.map((_, given) => given.laughter), scores(db, joke_id, wording))

  rows = score_rows(db, joke_id, wording)
  saved = rows.map(row => (row.0.1, inside(row.1)?.laughter else 0))
  read_back = found.entry_list().map(entry => (entry.key, entry.value.laughter))
  prove db.scores.entries().all_distinct(row => row.0)
  prove rows.all_distinct(row => row.0)
  prove saved.all_distinct(pair => pair)
  prove read_back.all_distinct(pair => pair)
  prove every pair in saved { read_back.has(pair) }
  prove every entry in found.entry_list() { saved.has((entry.key, entry.value.laughter)) } by {
    prove score(db, joke_id, wording, entry.key) == entry.value
    if db.scores.row((joke_id, entry.key)) is some(row) {
      prove db.scores.entries().has(((joke_id, entry.key), row))
      prove rows.has(((joke_id, entry.key), row))
    }
  }

  prove every pair in read_back { saved.has(pair) }
  same_items(read_back, saved)
  permutation_map(read_back, saved, pair => pair.1)
  prove read_back.map(pair => pair.1) == found.map((_, given) => given.laughter)
  prove saved.map(pair => pair.1) == scores(db, joke_id, wording)
}

pub proof fn next_wording_is_unheard(db: State, speaker_id: Str, id: Str) {
  claim if db.is_valid() and joke(db, speaker_id, id) is some(saved) {
    scores(db, id, saved.earlier.size + 2).is_empty()
  }
}

pub proof fn same_items<T: Exact>(a: [T], b: [T]) {
  require a.all_distinct(x => x) and b.all_distinct(x => x)
  require (every x in a { b.has(x) }) and every x in b { a.has(x) }
  claim is_permutation(a, b)
}
