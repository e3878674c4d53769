// What a speaker has set for their debut speech.
part of state

pub type Slot = Int where 1 <= it <= 1_800

pub type BookendWords = Text
  where not unicode.trim(it).is_empty() and it.char_count() <= 3_000,
    "Write it out, in up to 3,000 characters."

// A greeting or a farewell.
pub data Bookend { words: BookendWords, seconds: RunningTime }

pub fn stays_shown(before: Bookend?, after: Bookend?) -> Bool {
  written = after else return true
  not becomes_blank(before?.words, written.words)
}

// The id of each callback's set-up, by the callback's id. No joke is both.
pub type SetUps = Map<Text, Text> where it.all((_, set_up) => not it.has(set_up))

// The speech itself isn't saved, but worked out afresh, so that it can't be out of date.
// `order` has the ids of jokes as the speaker arranged them, and is empty if they haven't.
pub data Debut {
  slot: Slot = 300,
  seconds_per_point: SecondsPerPoint = 0,
  order: List<Text> = [],
  greeting: Bookend? = none,
  farewell: Bookend? = none,
  kept: List<Text> = [],  // Jokes' ids, in the order in which they were marked.
  left_out: List<Text> = [],
  set_ups: SetUps = Map(),
  closer: Text? = none,  // A joke's id, whether or not it's picked.
}

pub fn Debut.bookend_seconds(self) -> Int {
  (@greeting?.seconds else 0) + (@farewell?.seconds else 0)
}

// A speech couldn't both end on such a joke and tell its callback afterward.
pub fn Debut.closes_on_set_up(self) -> Bool { @set_ups.any((_, set_up) => @closer == set_up) }

fn State.has_named_jokes(self, speaker_id: Str) -> Bool {
  debut = opened(@debuts.get(speaker_id)) else return true
  own = Set.of(@jokes.all_with_key(it => it.speaker, speaker_id).keys())
  if debut.closer is some(id) and not own.has(id) { return false }
  (debut.kept + debut.left_out + debut.set_ups.keys() + debut.set_ups.values()).all(
    id => own.has(id)
  )
}
