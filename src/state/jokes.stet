// A joke, and each wording that it has had.
part of state

pub type Title = Text
  where not unicode.trim(it).is_empty() and it.char_count() <= 60,
    "Enter a title of up to 60 characters."

pub type Words = Text
  where not unicode.trim(it).is_empty() and it.char_count() <= 3_000,
    "Write the joke out, in up to 3,000 characters."

pub type RunningTime = Int where 1 <= it <= 600, "Enter from 1 to 600 seconds."

pub data Wording { words: Words, written_at: Moment }

// Wordings are numbered from 1, so the present one's number is one more than the size of `earlier`.
pub data Joke { title: Title, seconds: RunningTime, wording: Wording, earlier: List<Wording> = [] }

pub fn Joke.wording_number(self) -> Int { @earlier.size + 1 }

pub fn Joke.words_of(self, wording_number: Int) -> Text {
  claim every index, wording in @earlier + [@wording] {
    if wording_number == index + 1 { result == wording.words }
  }

  @earlier.get(wording_number - 1)?.words else @wording.words
}

pub fn Joke.rewrite(edit self, words: Words, now: Moment) {
  claim @wording.words == words
  claim is_numbered_afresh(old self, self) and keeps_history(old self, self, now)

  // So a score that's given once its tryout has begun is never left with words that weren't heard.
  claim every tryout: Tryout, number: Int {
    if tryout.has_begun(now) and (old self).is_heard_at(number, tryout) {
      @is_heard_at(number, tryout)
    }
  }

  if is_rewording(@wording.words, words) {
    @earlier.push(@wording)
    @wording.written_at = now
  }

  @wording.words = words
}

// The coaches' screens read every joke, and each edit saves the whole of one again, so a joke has
// to stay small. One that an earlier release let grow may stay as it is.
pub fn stays_small(before: Joke?, after: Joke) -> Bool {
  after.earlier == before?.earlier
    or (after.earlier.size <= 100 and after.earlier.sum(it => Int(it.words.size)) <= 100_000)
}

// Scores go by a wording's number, so new words must never get a number that has been used.
fn is_numbered_afresh(before: Joke, after: Joke) -> Bool {
  step = if is_rewording(before.wording.words, after.wording.words) { 1 } else { 0 }
  after.wording_number() == before.wording_number() + step
}

// `wording_at` goes by when each wording was written, so nothing may backdate or drop one.
fn keeps_history(before: Joke?, after: Joke, now: Moment) -> Bool {
  was = before else return after.earlier.is_empty() and after.wording.written_at == now
  if after.earlier == was.earlier { return after.wording.written_at == was.wording.written_at }
  after.earlier == was.earlier + [was.wording] and after.wording.written_at == now
}

// ## Which wording a tryout hears

// The number of the wording that a joke had when a tryout began. A joke that was typed in afterward
// is taken to have been heard in its first wording.
pub fn Joke.wording_at(self, tryout: Tryout) -> Int {
  claim @is_heard_at(result, tryout)

  for number in 1..@wording_number() {
    next = @earlier.get(number)?.written_at else @wording.written_at
    if tryout.has_begun(next) { return number }
  }

  @wording_number()
}

// A tryout doesn't count for words that came after it began, or for any that had been replaced.
pub spec fn Joke.is_heard_at(self, number: Int, tryout: Tryout) -> Bool {
  latest = @earlier.size + 1
  1 <= number <= latest
    and (every earlier in 2..=number { @was_written_by(earlier, tryout) })
    and (number == latest or not @was_written_by(number + 1, tryout))
}

spec fn Joke.was_written_by(self, number: Int, tryout: Tryout) -> Bool {
  wording = @earlier.get(number - 1) else @wording
  wording.written_at <= cologne.moment(tryout.day, tryout.starts)
}

// ## Finding a speaker's jokes, and their twins

pub data JokeIndexes { speaker: store.Index<Text>, words: store.Index<(Text, [u8; 32])> }

pub JokeIndexes is store.Indexes<Text, Private<Joke>> {
  fn add_keys(edit self, _id: Text, joke: Private<Joke>) {
    @speaker.add(joke.owner)
    key = words_key(joke.owner, joke.read_for_index(@words).wording.words)
    @words.add(key)
  }
}

// Words have the same key unless changing one into the other is rewording. It's a hash, since any
// code can read an index's keys, and the words may be too long for one.
pub fn words_key(speaker_id: Str, words: Str) -> (Text, [u8; 32]) {
  (speaker_id, sha256.sha256(as_heard(words)))
}

// ## Rules

fn joke_rules(before: State, after: State, edit tx: saved_state.Tx) {
  State { jokes, .. } = after

  only_own_jokes = jokes.all_old_rows(before.jokes, joke => joke.owner == tx.user_id)
    and jokes.all_new_values(before.jokes, joke => joke.owner, owner => owner == tx.user_id)
  kept_own_jokes = tx.keeps_rule("only its speaker can write or change a joke", only_own_jokes)
  proved require kept_own_jokes

  rewording_restarts = jokes.all_changes(before.jokes, (_, old_row, new_row) => {
    (some(old_joke), some(new_joke)) = (opened(old_row), opened(new_row)) else return true
    is_numbered_afresh(old_joke, new_joke)
  })

  kept_restart = tx.keeps_rule("new words start a new wording", rewording_restarts)
  proved require kept_restart

  history_is_kept = jokes.all_changes(before.jokes, (_, old_row, new_row) => {
    joke = opened(new_row) else return true
    keeps_history(opened(old_row), joke, tx.now)
  })

  kept_history = tx.keeps_rule("a wording is never backdated or dropped", history_is_kept)
  proved require kept_history

  jokes_stay_small = jokes.all_changes(before.jokes, (_, old_row, new_row) => {
    joke = opened(new_row) else return true
    stays_small(opened(old_row), joke)
  })

  kept_small = tx.keeps_rule("a joke's earlier wordings don't pile up", jokes_stay_small)
  proved require kept_small

  // A speech could tell both. Twins that an earlier release let in may stay.
  words_differ = jokes.all_new_values(
    before.jokes,
    row => words_key(row.owner, opened(row)?.wording.words else ""),
    key => jokes.count_by(it => it.words, key) == 1,
  )

  tx.guard_rule("a speaker gets no new pair of jokes with the same words", words_differ)

  jokes_show = jokes.all_changes(before.jokes, (_, old_row, new_row) => {
    (was, some(now)) = (opened(old_row), opened(new_row)) else return true
    not becomes_blank(was?.title, now.title)
      and not becomes_blank(was?.wording.words, now.wording.words)
  })

  tx.guard_rule("no title or text becomes blank", jokes_show)
}

fn joke_invariants(before: State, after: State, edit checks: saved_state.Checks) {
  State { jokes, .. } = after

  owners_stay = jokes.all_changes(
    before.jokes,
    (_, was, now) => was is none or now is none or was?.owner == now?.owner,
  )
  checks.guard_rule("a joke stays with its speaker", owners_stay)
}
