// What a speaker has set for their debut speech.
part of state

pub type BookendWords = Text
  where not unicode.trim(it).is_empty() and it.char_count() <= 3_000,
    "Write it out, in up to 3,000 characters."

// A greeting or a farewell. The page sends and gets it as it is, so it has only what's typed.
pub data Bookend { words: BookendWords, seconds: RunningTime }

pub fn stays_shown(before: Bookend?, after: Bookend?) -> Bool {
  written = after else return true
  not becomes_blank(before?.words, written.words)
}

// The id of each callback's set-up, by the callback's id. No joke is both.
pub type SetUps = Map<Text, Text> where it.all((_, set_up) => not it.has(set_up))

// The speech itself isn't saved, but worked out afresh, so that it can't be out of date.
// `order` has the ids of jokes as the speaker arranged them, and is empty if they haven't.
pub data Debut {
  slot: Slot = 300,
  seconds_per_point: SecondsPerPoint = 0,
  order: List<Text> = [],
  greeting: Bookend? = none,
  farewell: Bookend? = none,
  kept: List<Text> = [],  // Jokes' ids, in the order in which they were marked.
  left_out: List<Text> = [],
  set_ups: SetUps = Map(),
  closer: Text? = none,  // A joke's id, whether or not it's picked.
}

pub fn Debut.bookend_seconds(self) -> Int {
  (@greeting?.seconds else 0) + (@farewell?.seconds else 0)
}

// A speech couldn't both end on such a joke and tell its callback afterward.
pub fn Debut.closes_on_set_up(self) -> Bool { @set_ups.any((_, set_up) => @closer == set_up) }

fn State.has_named_jokes(self, speaker_id: Str) -> Bool {
  debut = opened(@debuts.get(speaker_id)) else return true
  own = Set.of(@jokes.all_with_key(it => it.speaker, speaker_id).keys())
  if debut.closer is some(id) and not own.has(id) { return false }
  (debut.kept + debut.left_out + debut.set_ups.keys() + debut.set_ups.values()).all(
    id => own.has(id)
  )
}

// ## Rules

fn debut_rules(before: State, after: State, edit tx: saved_state.Tx) {
  State { debuts, .. } = after

  only_own_debut = debuts.all_changes(before.debuts, (id, _, _) => id == tx.user_id)
  kept_debut =
    tx.keeps_rule("a speaker changes only their own debut", only_own_debut or is_by_coach(tx))
  proved require kept_debut

  only_times_of_others = debuts.all_changes(before.debuts, (id, old_row, new_row) => {
    (was, now) = (opened(old_row) else Debut {}, opened(new_row) else Debut {})
    id == tx.user_id
      or now == Debut { ..was, slot: now.slot, seconds_per_point: now.seconds_per_point }
  })

  kept_material =
    tx.keeps_rule("a coach sets only the slot and the time for laughter", only_times_of_others)
  proved require kept_material

  bookends_show = debuts.all_changes(before.debuts, (_, old_row, new_row) => {
    (was, some(now)) = (opened(old_row), opened(new_row)) else return true
    stays_shown(was?.greeting, now.greeting) and stays_shown(was?.farewell, now.farewell)
  })

  tx.guard_rule("no greeting or farewell becomes blank", bookends_show)
}

fn debut_invariants(before: State, after: State, edit checks: saved_state.Checks) {
  State { jokes, debuts, .. } = after

  debuts_fit =
    debuts.all_changes(before.debuts, (id, _, debut) => debut is none or debut?.owner == id)
  checks.guard_rule("a debut belongs to its speaker", debuts_fit)

  bookends_fit = debuts.all_changes(before.debuts, (_, _, row) => {
    debut = opened(row) else return true
    debut.bookend_seconds() <= debut.slot
  })

  checks.guard_rule("a greeting and a farewell fit their slot", bookends_fit)

  closers_can_close =
    debuts.all_changes(before.debuts, (_, _, row) => opened(row)?.closes_on_set_up() != true)
  checks.guard_rule("a closer isn't a set-up", closers_can_close)

  debuts_name_own_jokes = debuts.all_changes(before.debuts, (id, _, _) => after.has_named_jokes(id))
    and jokes.all_changes(
      before.jokes,
      (_, was, now) => now is not none or after.has_named_jokes(was?.owner else ""),
    )
  checks.guard_rule("a debut names only its speaker's own jokes", debuts_name_own_jokes)
}
