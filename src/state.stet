// What the server saves, and the rules that it follows. Rows are held in memory, and each change is
// synced to a log on disk before the reply is sent.
import sha256
import time
import unicode
import server/members
import server/private_rows { Private }
import server/saved_state
import server/store
import ../share/laughter { Laughter, SecondsPerPoint }
import ../share/wording { as_heard, becomes_blank, is_rewording }
import ./cologne
import ./roles { Role }

// A form shows the message that follows each `where`.
pub type UserName = Text
  where not it.is_blank() and it.char_count() <= 100, "Enter a name of up to 100 characters."

pub type Title = Text
  where not unicode.trim(it).is_empty() and it.char_count() <= 60,
    "Enter a title of up to 60 characters."

pub type Words = Text
  where not unicode.trim(it).is_empty() and it.char_count() <= 3_000,
    "Write the joke out, in up to 3,000 characters."

pub type RunningTime = Int where 1 <= it <= 600, "Enter from 1 to 600 seconds."

pub data Wording { words: Words, written_at: Moment }

// Wordings are numbered from 1, so the present one's number is one more than the size of `earlier`.
pub data Joke { title: Title, seconds: RunningTime, wording: Wording, earlier: List<Wording> = [] }

pub fn Joke.wording_number(self) -> Int { @earlier.size + 1 }

pub fn Joke.rewrite(edit self, words: Words, now: Moment) {
  claim @wording.words == words
  claim is_numbered_afresh(old self, self) and keeps_history(old self, self, now)

  // So a score that's given once its tryout has begun is never left with words that weren't heard.
  claim every tryout: Tryout, number: Int {
    if tryout.has_begun(now) and (old self).is_heard_at(number, tryout) {
      @is_heard_at(number, tryout)
    }
  }

  if is_rewording(@wording.words, words) {
    @earlier.push(@wording)
    @wording.written_at = now
  }

  @wording.words = words
}

// The coaches' screens read every joke, and each edit saves the whole of one again, so a joke has
// to stay small. One that an earlier release let grow may stay as it is.
pub fn stays_small(before: Joke?, after: Joke) -> Bool {
  after.earlier == before?.earlier
    or (after.earlier.size <= 100 and after.earlier.sum(it => Int(it.words.size)) <= 100_000)
}

// Scores go by a wording's number, so new words must never get a number that has been used.
fn is_numbered_afresh(before: Joke, after: Joke) -> Bool {
  step = if is_rewording(before.wording.words, after.wording.words) { 1 } else { 0 }
  after.wording_number() == before.wording_number() + step
}

// `wording_at` goes by when each wording was written, so nothing may backdate or drop one.
fn keeps_history(before: Joke?, after: Joke, now: Moment) -> Bool {
  was = before else return after.earlier.is_empty() and after.wording.written_at == now
  if after.earlier == was.earlier { return after.wording.written_at == was.wording.written_at }
  after.earlier == was.earlier + [was.wording] and after.wording.written_at == now
}

pub data JokeIndexes { speaker: store.Index<Text>, words: store.Index<(Text, [u8; 32])> }

pub JokeIndexes is store.Indexes<Text, Private<Joke>> {
  fn add_keys(edit self, _id: Text, joke: Private<Joke>) {
    @speaker.add(joke.owner)
    key = words_key(joke.owner, joke.read_for_index(@words).wording.words)
    @words.add(key)
  }
}

// Words have the same key unless changing one into the other is rewording. It's a hash, since any
// code can read an index's keys, and the words may be too long for one.
pub fn words_key(speaker_id: Str, words: Str) -> (Text, [u8; 32]) {
  (speaker_id, sha256.sha256(as_heard(words)))
}

pub type Room = Text
  where not unicode.trim(it).is_empty() and it.char_count() <= 60,
    "Name the room, in up to 60 characters."

pub data Tryout { day: time.Date, starts: time.TimeOfDay, room: Room }

pub data TryoutIndexes { evening: store.Index<(time.Date, Text)> }

// A rule keeps evenings apart. A unique index would stop a release from starting on two that an
// earlier one let in.
pub TryoutIndexes is store.Indexes<Text, Tryout> {
  fn add_keys(edit self, _id: Text, tryout: Tryout) { @evening.add(tryout.evening()) }
}

pub fn Tryout.evening(self) -> (time.Date, Text) {
  (@day, unicode.name_key(unicode.words(@room).join(" ")))
}

pub fn Tryout.has_begun(self, at: Moment) -> Bool { cologne.moment(@day, @starts) < at }

// The number of the wording that a joke had when a tryout began. A joke that was typed in afterward
// is taken to have been heard in its first wording.
pub fn Joke.wording_at(self, tryout: Tryout) -> Int {
  claim @is_heard_at(result, tryout)

  for number in 1..@wording_number() {
    invariant every earlier in 2..=number { @was_written_by(earlier, tryout) }

    next = @earlier.get(number)?.written_at else @wording.written_at
    if tryout.has_begun(next) { return number }
  }

  @wording_number()
}

// A tryout doesn't count for words that came after it began, or for any that had been replaced.
pub spec fn Joke.is_heard_at(self, number: Int, tryout: Tryout) -> Bool {
  latest = @earlier.size + 1
  1 <= number <= latest
    and (every earlier in 2..=number { @was_written_by(earlier, tryout) })
    and (number == latest or not @was_written_by(number + 1, tryout))
}

spec fn Joke.was_written_by(self, number: Int, tryout: Tryout) -> Bool {
  wording = @earlier.get(number - 1) else @wording
  wording.written_at <= cologne.moment(tryout.day, tryout.starts)
}

pub fn Joke.words_of(self, wording_number: Int) -> Text {
  claim every index, wording in @earlier + [@wording] {
    if wording_number == index + 1 { result == wording.words }
  }

  @earlier.get(wording_number - 1)?.words else @wording.words
}

// A joke's place on a tryout's line-up.
pub data Entry { entered_at: Moment }

pub type Remark = Text where it.char_count() <= 300, "Keep the remark to 300 characters."

// How one room took a joke. `wording` is the number of the wording that it heard.
pub data Score { wording: Int, laughter: Laughter, remark: Remark = "", coach_id: Text }

// Finds a tryout's rows in a table whose key is a joke's id and then a tryout's.
pub data ByTryout { tryout: store.Index<Text> }

pub ByTryout is store.Indexes<(Text, Text), Private<Entry>> {
  fn add_keys(edit self, key: (Text, Text), _entry: Private<Entry>) { @tryout.add(key.1) }
}

pub type Slot = Int where 1 <= it <= 1_800

pub type BookendWords = Text
  where not unicode.trim(it).is_empty() and it.char_count() <= 3_000,
    "Write it out, in up to 3,000 characters."

// A greeting or a farewell.
pub data Bookend { words: BookendWords, seconds: RunningTime }

pub fn stays_shown(before: Bookend?, after: Bookend?) -> Bool {
  written = after else return true
  not becomes_blank(before?.words, written.words)
}

// The id of each callback's set-up, by the callback's id. No joke is both.
pub type SetUps = Map<Text, Text> where it.all((_, set_up) => not it.has(set_up))

// The speech itself isn't saved, but worked out afresh, so that it can't be out of date.
// `order` has the ids of jokes as the speaker arranged them, and is empty if they haven't.
pub data Debut {
  slot: Slot = 300,
  seconds_per_point: SecondsPerPoint = 0,
  order: List<Text> = [],
  greeting: Bookend? = none,
  farewell: Bookend? = none,
  kept: List<Text> = [],  // Jokes' ids, in the order in which they were marked.
  left_out: List<Text> = [],
  set_ups: SetUps = Map(),
  closer: Text? = none,  // A joke's id, whether or not it's picked.
}

pub fn Debut.bookend_seconds(self) -> Int {
  (@greeting?.seconds else 0) + (@farewell?.seconds else 0)
}

// A speech couldn't both end on such a joke and tell its callback afterward.
pub fn Debut.closes_on_set_up(self) -> Bool { @set_ups.any((_, set_up) => @closer == set_up) }

// The owner of each private row is the speaker whose material it is.
pub type State {
  // By user id. Show these to others, and not email addresses.
  pub names: store.Table<Text, UserName> = store.Table(),
  pub jokes: store.Table<Text, Private<Joke>, store.InMemory, JokeIndexes> = store.Table(),
  pub tryouts: store.Table<Text, Tryout, store.InMemory, TryoutIndexes> = store.Table(),

  // These two are by joke and tryout, so a joke can't have two scores from one tryout.
  pub entries: store.Table<(Text, Text), Private<Entry>, store.InMemory, ByTryout> = store.Table(),
  pub scores: store.Table<(Text, Text), Private<Score>> = store.Table(),

  // By speaker.
  pub debuts: store.Table<Text, Private<Debut>> = store.Table(),
}

pub State is store.Tables

// The claims on replies rest on this. `invariants` ends with a proof of each part, so add any new
// part there too.
pub spec fn State.is_valid(self) -> Bool { @has_right_owners() and @has_no_score_ahead() }

// Each row is filed under the speaker whose material it is, so whoever may see a joke may see all
// of its scores.
spec fn State.has_right_owners(self) -> Bool {
  entries_fit = every key: (Text, Text) {
    if @entries.row(key) is some(entry) { @jokes.row(key.0)?.owner == entry.owner }
  }

  scores_fit = every key: (Text, Text) {
    if @scores.row(key) is some(score) { @jokes.row(key.0)?.owner == score.owner }
  }

  debuts_fit = every id: Text {
    if @debuts.row(id) is some(debut) { debut.owner == id }
  }

  entries_fit and scores_fit and debuts_fit
}

// The next wording of a joke has no scores waiting for it.
spec fn State.has_no_score_ahead(self) -> Bool {
  every key: (Text, Text) {
    if @scores.row(key) is some(score) and @jokes.row(key.0) is some(joke) {
      wording_heard(score) <= latest_wording(joke)
    }
  }
}

pub proof fn new_state_is_valid() { claim State {}.is_valid() }

pub fn State.entry_keys(self, tryout_id: Str) -> List<(Text, Text)> {
  @entries.all_with_key(it => it.tryout, tryout_id).keys()
}

pub fn State.has_scores(self, tryout_id: Str) -> Bool {
  @entry_keys(tryout_id).any(key => @scores.has(key))
}

pub const database = saved_state.Database<State>.new()

// Users sign in with an email address that they've shown is theirs. Their session is in a cookie.
pub const store_options: saved_state.Options = saved_state.Options {
  members: members.Options {
    token_transport: :cookie,
    names: :confirmed_emails,
    // This lets one head coach remove another who has left.
    top_role: Role.head_coach.rank(),
  },
}

// ## For the rules, which alone may open a row with these (see main.stet)

fn opened<T: Copy>(row: Private<T>?) -> T? {
  stored = try row
  stored.read(private_rows.read_as(stored.owner))
}

fn State.scores_are_for_wordings(self) -> Bool {
  claim if result { @has_no_score_ahead() }

  for (key, score) in @scores.all().to_list() {
    if @jokes.get(key.0) is some(joke) and wording_heard(score) > latest_wording(joke) {
      return false
    }
  }

  true
}

fn State.has_named_jokes(self, speaker_id: Str) -> Bool {
  debut = opened(@debuts.get(speaker_id)) else return true
  own = Set.of(@jokes.all_with_key(it => it.speaker, speaker_id).keys())
  if debut.closer is some(id) and not own.has(id) { return false }
  (debut.kept + debut.left_out + debut.set_ups.keys() + debut.set_ups.values()).all(
    id => own.has(id)
  )
}

fn wording_heard(row: Private<Score>) -> Int {
  row.read(private_rows.read_as(row.owner))?.wording else 0
}

fn latest_wording(row: Private<Joke>) -> Int {
  row.read(private_rows.read_as(row.owner))?.wording_number() else 0
}

pub State is saved_state.Stored {
  keeps_members = true
  keeps_jobs = true
  staff_role = Role.coach.rank()  // The lowest rank for an export that takes `Staff`.

  // This runs after every change, whichever mutation or sign-up made it. If a rule is broken,
  // nothing is saved. Each `proved require` shows that no mutation can break its rule.
  fn rules(before: State, after: State, edit tx: saved_state.Tx) {
    State { names, jokes, tryouts, entries, scores, debuts } = after
    is_coach = tx.role >= Role.coach.rank()

    only_own_name = names.all_changes(before.names, (member_id, _, _) => member_id == tx.user_id)
    tx.guard_rule("only a coach can set someone else's name", only_own_name or is_coach)

    only_own_jokes = jokes.all_old_rows(before.jokes, joke => joke.owner == tx.user_id)
      and jokes.all_new_values(before.jokes, joke => joke.owner, owner => owner == tx.user_id)
    kept_own_jokes = tx.keeps_rule("only its speaker can write or change a joke", only_own_jokes)
    proved require kept_own_jokes

    rewording_restarts = jokes.all_changes(before.jokes, (_, old_row, new_row) => {
      (some(old_joke), some(new_joke)) = (opened(old_row), opened(new_row)) else return true
      is_numbered_afresh(old_joke, new_joke)
    })

    kept_restart = tx.keeps_rule("new words start a new wording", rewording_restarts)
    proved require kept_restart

    history_is_kept = jokes.all_changes(before.jokes, (_, old_row, new_row) => {
      joke = opened(new_row) else return true
      keeps_history(opened(old_row), joke, tx.now)
    })

    kept_history = tx.keeps_rule("a wording is never backdated or dropped", history_is_kept)
    proved require kept_history

    jokes_stay_small = jokes.all_changes(before.jokes, (_, old_row, new_row) => {
      joke = opened(new_row) else return true
      stays_small(opened(old_row), joke)
    })

    kept_small = tx.keeps_rule("a joke's earlier wordings don't pile up", jokes_stay_small)
    proved require kept_small

    // A speech could tell both. Twins that an earlier release let in may stay.
    words_differ = jokes.all_new_values(
      before.jokes,
      row => words_key(row.owner, opened(row)?.wording.words else ""),
      key => jokes.count_by(it => it.words, key) == 1,
    )

    tx.guard_rule("a speaker gets no new pair of jokes with the same words", words_differ)

    jokes_show = jokes.all_changes(before.jokes, (_, old_row, new_row) => {
      (was, some(now)) = (opened(old_row), opened(new_row)) else return true
      not becomes_blank(was?.title, now.title)
        and not becomes_blank(was?.wording.words, now.wording.words)
    })

    tx.guard_rule("no title or text becomes blank", jokes_show)

    bookends_show = debuts.all_changes(before.debuts, (_, old_row, new_row) => {
      (was, some(now)) = (opened(old_row), opened(new_row)) else return true
      stays_shown(was?.greeting, now.greeting) and stays_shown(was?.farewell, now.farewell)
    })

    tx.guard_rule("no greeting or farewell becomes blank", bookends_show)

    coaches_plan = tryouts.all_changes(before.tryouts, (_, _, _) => is_coach)
    kept_planning = tx.keeps_rule("only a coach can plan a tryout", coaches_plan)
    proved require kept_planning

    // If two coaches could each add the same evening, it would count twice toward proving a joke.
    evenings_differ = tryouts.all_new_values(
      before.tryouts,
      tryout => tryout.evening(),
      evening => tryouts.count_by(it => it.evening, evening) == 1,
    )

    tx.guard_rule("a room has one tryout a day", evenings_differ)

    scored_stay_put = tryouts.all_changes(before.tryouts, (id, old_tryout, new_tryout) => {
      (some(was), some(now)) = (old_tryout, new_tryout) else return true
      (was.day, was.starts) == (now.day, now.starts) or not after.has_scores(id)
    })

    kept_in_place = tx.keeps_rule("a tryout that has scores isn't moved", scored_stay_put)
    proved require kept_in_place

    only_own_entries = entries.all_old_rows(before.entries, entry => entry.owner == tx.user_id)
      and entries.all_new_values(before.entries, entry => entry.owner, id => id == tx.user_id)
    tx.guard_rule(
      "a speaker changes only their own part of a line-up",
      only_own_entries or is_coach,
    )
    if not tx.skips_proof {
      proved require if before.is_valid() { only_own_entries or is_coach }
    }

    none_of_disabled = entries.all_new_values(
      before.entries,
      entry => entry.owner,
      id => tx.members.get(id)?.disabled != true,
    )

    kept_out = tx.keeps_rule("a disabled account's joke isn't entered", none_of_disabled)
    proved require kept_out

    // Or a joke that flopped could be gone before it's scored.
    performed_stay_on = entries.all_changes(before.entries, (key, _, entry) => {
      is_taken_off = entry is none and jokes.has(key.0)
      not is_taken_off or is_coach or before.tryouts.get(key.1)?.has_begun(tx.now) != true
    })

    kept_on =
      tx.keeps_rule("only a coach takes a joke off a tryout that has begun", performed_stay_on)
    proved require kept_on

    coaches_score = scores.all_changes(before.scores, (key, _, score) => {
      goes_with_its_joke = score is none and not jokes.has(key.0)
      goes_with_its_joke or (is_coach and jokes.get(key.0)?.owner != tx.user_id)
    })

    kept_scoring = tx.keeps_rule("only a coach changes a score, and never their own", coaches_score)
    proved require kept_scoring

    for_what_was_heard = scores.all_changes(before.scores, (key, old_row, new_row) => {
      score = opened(new_row) else return true
      if opened(old_row) is some(was) { return score.wording == was.wording }
      joke = opened(jokes.get(key.0)) else return false
      tryouts.get(key.1) is some(tryout) and score.wording == joke.wording_at(tryout)
    })

    kept_heard =
      tx.keeps_rule("a score stays with the words that the room heard", for_what_was_heard)
    proved require kept_heard

    // Until a tryout has begun, a rewording can still change which words it hears.
    none_in_advance = scores.all_changes(before.scores, (key, old_row, new_row) => {
      is_new = old_row is none and new_row is not none
      not is_new or (tryouts.get(key.1) is some(tryout) and tryout.has_begun(tx.now))
    })

    kept_waiting = tx.keeps_rule("no tryout is scored before it begins", none_in_advance)
    proved require kept_waiting

    only_own_debut = debuts.all_changes(before.debuts, (id, _, _) => id == tx.user_id)
    kept_debut = tx.keeps_rule("a speaker changes only their own debut", only_own_debut or is_coach)
    proved require kept_debut

    only_times_of_others = debuts.all_changes(before.debuts, (id, old_row, new_row) => {
      (was, now) = (opened(old_row) else Debut {}, opened(new_row) else Debut {})
      id == tx.user_id
        or now == Debut { ..was, slot: now.slot, seconds_per_point: now.seconds_per_point }
    })

    kept_material =
      tx.keeps_rule("a coach sets only the slot and the time for laughter", only_times_of_others)
    proved require kept_material
  }

  // These say how rows agree with one another, and are also tested when a new release starts.
  fn invariants(before: State, after: State, edit checks: saved_state.Checks) {
    State { jokes, tryouts, entries, scores, debuts, .. } = after

    entries_fit = entries.all_changes(before.entries, (key, _, entry) => {
      entry is none or (jokes.get(key.0)?.owner == entry?.owner and tryouts.has(key.1))
    })

    checks.guard_rule("an entry is for a tryout, and belongs to its joke's speaker", entries_fit)

    no_entries_left = jokes.all_changes(
      before.jokes,
      (id, _, _) => jokes.has(id) or entries.count_under(id) == 0,
    )
      and tryouts.all_changes(
        before.tryouts,
        (id, _, _) => tryouts.has(id) or entries.count_by(it => it.tryout, id) == 0,
      )
    checks.guard_rule("an entry goes with its joke or its tryout", no_entries_left)

    scores_fit = scores.all_changes(
      before.scores,
      (key, _, score) => score is none or entries.get(key)?.owner == score?.owner,
    )
      and entries.all_changes(
        before.entries,
        (key, _, _) => entries.has(key) or not scores.has(key),
      )
    checks.guard_rule("a scored joke is on the line-up", scores_fit)

    owners_stay = jokes.all_changes(
      before.jokes,
      (_, was, now) => was is none or now is none or was?.owner == now?.owner,
    )
    checks.guard_rule("a joke stays with its speaker", owners_stay)

    debuts_fit =
      debuts.all_changes(before.debuts, (id, _, debut) => debut is none or debut?.owner == id)
    checks.guard_rule("a debut belongs to its speaker", debuts_fit)

    bookends_fit = debuts.all_changes(before.debuts, (_, _, row) => {
      debut = opened(row) else return true
      debut.bookend_seconds() <= debut.slot
    })

    checks.guard_rule("a greeting and a farewell fit their slot", bookends_fit)

    closers_can_close =
      debuts.all_changes(before.debuts, (_, _, row) => opened(row)?.closes_on_set_up() != true)
    checks.guard_rule("a closer isn't a set-up", closers_can_close)

    debuts_name_own_jokes = debuts.all_changes(
      before.debuts,
      (id, _, _) => after.has_named_jokes(id),
    )
      and jokes.all_changes(
        before.jokes,
        (_, was, now) => now is not none or after.has_named_jokes(was?.owner else ""),
      )
    checks.guard_rule("a debut names only its speaker's own jokes", debuts_name_own_jokes)

    // `rules` keeps this true from then on, so the whole table is only read at a start.
    wordings_exist = before.scores.size() > 0 or after.scores_are_for_wordings()
    checks.guard_rule("a score is for a wording that its joke has had", wordings_exist)

    // As one goal, this is at the limit of the prover's search.
    proved require if before.is_valid() and checks.have_passed() { after.has_right_owners() }
    proved require if before.is_valid() and checks.have_passed() { after.has_no_score_ahead() }
  }
}
