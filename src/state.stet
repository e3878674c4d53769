// What the server saves, and the rules that it follows. Rows are held in memory, and each change is
// synced to a log on disk before the reply is sent. Each subject's rows are in a part of this
// module, in state/. A form shows the message that follows each `where`.
import sha256
import time
import unicode
import server/members
import server/private_rows { Private }
import server/saved_state
import server/store
import ../share/laughter { Laughter, SecondsPerPoint }
import ../share/wording { as_heard, becomes_blank, is_rewording }
import ./cologne
import ./roles { Role }

part state/jokes, state/tryouts, state/lineups, state/scores, state/debuts

pub type UserName = Text
  where not it.is_blank() and it.char_count() <= 100, "Enter a name of up to 100 characters."

// The owner of each private row is the speaker whose material it is.
pub type State {
  // By user id. Show these to others, and not email addresses.
  pub names: store.Table<Text, UserName> = store.Table(),
  pub jokes: store.Table<Text, Private<Joke>, store.InMemory, JokeIndexes> = store.Table(),
  pub tryouts: store.Table<Text, Tryout, store.InMemory, TryoutIndexes> = store.Table(),

  // These two are by joke and tryout, so a joke can't have two scores from one tryout.
  pub entries: store.Table<(Text, Text), Private<Entry>, store.InMemory, ByTryout> = store.Table(),
  pub scores: store.Table<(Text, Text), Private<Score>> = store.Table(),

  // By speaker.
  pub debuts: store.Table<Text, Private<Debut>> = store.Table(),
}

pub State is store.Tables

// The claims on replies rest on this. `invariants` ends with a proof of each part, so add any new
// part there too.
pub spec fn State.is_valid(self) -> Bool { @has_right_owners() and @has_no_score_ahead() }

// Each row is filed under the speaker whose material it is, so whoever may see a joke may see all
// of its scores.
spec fn State.has_right_owners(self) -> Bool {
  entries_fit = every key: (Text, Text) {
    if @entries.row(key) is some(entry) { @jokes.row(key.0)?.owner == entry.owner }
  }

  scores_fit = every key: (Text, Text) {
    if @scores.row(key) is some(score) { @jokes.row(key.0)?.owner == score.owner }
  }

  debuts_fit = every id: Text {
    if @debuts.row(id) is some(debut) { debut.owner == id }
  }

  entries_fit and scores_fit and debuts_fit
}

pub proof fn new_state_is_valid() { claim State {}.is_valid() }

pub const database = saved_state.Database<State>.new()

// Users sign in with an email address that they've shown is theirs. Their session is in a cookie.
pub const store_options: saved_state.Options = saved_state.Options {
  members: members.Options {
    token_transport: :cookie,
    names: :confirmed_emails,
    // This lets one head coach remove another who has left.
    top_role: Role.head_coach.rank(),
  },
}

// ## For the rules, which alone may open a row with these (see main.stet)

fn opened<T: Copy>(row: Private<T>?) -> T? {
  stored = try row
  stored.read(private_rows.read_as(stored.owner))
}

pub State is saved_state.Stored {
  keeps_members = true
  keeps_jobs = true
  staff_role = Role.coach.rank()  // The lowest rank for an export that takes `Staff`.

  // This runs after every change, whichever mutation or sign-up made it. If a rule is broken,
  // nothing is saved. Each `proved require` shows that no mutation can break its rule.
  fn rules(before: State, after: State, edit tx: saved_state.Tx) {
    State { names, jokes, tryouts, entries, scores, debuts } = after
    is_coach = tx.role >= Role.coach.rank()

    only_own_name = names.all_changes(before.names, (member_id, _, _) => member_id == tx.user_id)
    tx.guard_rule("only a coach can set someone else's name", only_own_name or is_coach)

    only_own_jokes = jokes.all_old_rows(before.jokes, joke => joke.owner == tx.user_id)
      and jokes.all_new_values(before.jokes, joke => joke.owner, owner => owner == tx.user_id)
    kept_own_jokes = tx.keeps_rule("only its speaker can write or change a joke", only_own_jokes)
    proved require kept_own_jokes

    rewording_restarts = jokes.all_changes(before.jokes, (_, old_row, new_row) => {
      (some(old_joke), some(new_joke)) = (opened(old_row), opened(new_row)) else return true
      is_numbered_afresh(old_joke, new_joke)
    })

    kept_restart = tx.keeps_rule("new words start a new wording", rewording_restarts)
    proved require kept_restart

    history_is_kept = jokes.all_changes(before.jokes, (_, old_row, new_row) => {
      joke = opened(new_row) else return true
      keeps_history(opened(old_row), joke, tx.now)
    })

    kept_history = tx.keeps_rule("a wording is never backdated or dropped", history_is_kept)
    proved require kept_history

    jokes_stay_small = jokes.all_changes(before.jokes, (_, old_row, new_row) => {
      joke = opened(new_row) else return true
      stays_small(opened(old_row), joke)
    })

    kept_small = tx.keeps_rule("a joke's earlier wordings don't pile up", jokes_stay_small)
    proved require kept_small

    // A speech could tell both. Twins that an earlier release let in may stay.
    words_differ = jokes.all_new_values(
      before.jokes,
      row => words_key(row.owner, opened(row)?.wording.words else ""),
      key => jokes.count_by(it => it.words, key) == 1,
    )

    tx.guard_rule("a speaker gets no new pair of jokes with the same words", words_differ)

    jokes_show = jokes.all_changes(before.jokes, (_, old_row, new_row) => {
      (was, some(now)) = (opened(old_row), opened(new_row)) else return true
      not becomes_blank(was?.title, now.title)
        and not becomes_blank(was?.wording.words, now.wording.words)
    })

    tx.guard_rule("no title or text becomes blank", jokes_show)

    bookends_show = debuts.all_changes(before.debuts, (_, old_row, new_row) => {
      (was, some(now)) = (opened(old_row), opened(new_row)) else return true
      stays_shown(was?.greeting, now.greeting) and stays_shown(was?.farewell, now.farewell)
    })

    tx.guard_rule("no greeting or farewell becomes blank", bookends_show)

    coaches_plan = tryouts.all_changes(before.tryouts, (_, _, _) => is_coach)
    kept_planning = tx.keeps_rule("only a coach can plan a tryout", coaches_plan)
    proved require kept_planning

    // If two coaches could each add the same evening, it would count twice toward proving a joke.
    evenings_differ = tryouts.all_new_values(
      before.tryouts,
      tryout => tryout.evening(),
      evening => tryouts.count_by(it => it.evening, evening) == 1,
    )

    tx.guard_rule("a room has one tryout a day", evenings_differ)

    scored_stay_put = tryouts.all_changes(before.tryouts, (id, old_tryout, new_tryout) => {
      (some(was), some(now)) = (old_tryout, new_tryout) else return true
      (was.day, was.starts) == (now.day, now.starts) or not after.has_scores(id)
    })

    kept_in_place = tx.keeps_rule("a tryout that has scores isn't moved", scored_stay_put)
    proved require kept_in_place

    only_own_entries = entries.all_old_rows(before.entries, entry => entry.owner == tx.user_id)
      and entries.all_new_values(before.entries, entry => entry.owner, id => id == tx.user_id)
    tx.guard_rule(
      "a speaker changes only their own part of a line-up",
      only_own_entries or is_coach,
    )
    if not tx.skips_proof {
      proved require if before.is_valid() { only_own_entries or is_coach }
    }

    none_of_disabled = entries.all_new_values(
      before.entries,
      entry => entry.owner,
      id => tx.members.get(id)?.disabled != true,
    )

    kept_out = tx.keeps_rule("a disabled account's joke isn't entered", none_of_disabled)
    proved require kept_out

    // Or a joke that flopped could be gone before it's scored.
    performed_stay_on = entries.all_changes(before.entries, (key, _, entry) => {
      is_taken_off = entry is none and jokes.has(key.0)
      not is_taken_off or is_coach or before.tryouts.get(key.1)?.has_begun(tx.now) != true
    })

    kept_on =
      tx.keeps_rule("only a coach takes a joke off a tryout that has begun", performed_stay_on)
    proved require kept_on

    coaches_score = scores.all_changes(before.scores, (key, _, score) => {
      goes_with_its_joke = score is none and not jokes.has(key.0)
      goes_with_its_joke or (is_coach and jokes.get(key.0)?.owner != tx.user_id)
    })

    kept_scoring = tx.keeps_rule("only a coach changes a score, and never their own", coaches_score)
    proved require kept_scoring

    for_what_was_heard = scores.all_changes(before.scores, (key, old_row, new_row) => {
      score = opened(new_row) else return true
      if opened(old_row) is some(was) { return score.wording == was.wording }
      joke = opened(jokes.get(key.0)) else return false
      tryouts.get(key.1) is some(tryout) and score.wording == joke.wording_at(tryout)
    })

    kept_heard =
      tx.keeps_rule("a score stays with the words that the room heard", for_what_was_heard)
    proved require kept_heard

    // Until a tryout has begun, a rewording can still change which words it hears.
    none_in_advance = scores.all_changes(before.scores, (key, old_row, new_row) => {
      is_new = old_row is none and new_row is not none
      not is_new or (tryouts.get(key.1) is some(tryout) and tryout.has_begun(tx.now))
    })

    kept_waiting = tx.keeps_rule("no tryout is scored before it begins", none_in_advance)
    proved require kept_waiting

    only_own_debut = debuts.all_changes(before.debuts, (id, _, _) => id == tx.user_id)
    kept_debut = tx.keeps_rule("a speaker changes only their own debut", only_own_debut or is_coach)
    proved require kept_debut

    only_times_of_others = debuts.all_changes(before.debuts, (id, old_row, new_row) => {
      (was, now) = (opened(old_row) else Debut {}, opened(new_row) else Debut {})
      id == tx.user_id
        or now == Debut { ..was, slot: now.slot, seconds_per_point: now.seconds_per_point }
    })

    kept_material =
      tx.keeps_rule("a coach sets only the slot and the time for laughter", only_times_of_others)
    proved require kept_material
  }

  // These say how rows agree with one another, and are also tested when a new release starts.
  fn invariants(before: State, after: State, edit checks: saved_state.Checks) {
    State { jokes, tryouts, entries, scores, debuts, .. } = after

    entries_fit = entries.all_changes(before.entries, (key, _, entry) => {
      entry is none or (jokes.get(key.0)?.owner == entry?.owner and tryouts.has(key.1))
    })

    checks.guard_rule("an entry is for a tryout, and belongs to its joke's speaker", entries_fit)

    no_entries_left = jokes.all_changes(
      before.jokes,
      (id, _, _) => jokes.has(id) or entries.count_under(id) == 0,
    )
      and tryouts.all_changes(
        before.tryouts,
        (id, _, _) => tryouts.has(id) or entries.count_by(it => it.tryout, id) == 0,
      )
    checks.guard_rule("an entry goes with its joke or its tryout", no_entries_left)

    scores_fit = scores.all_changes(
      before.scores,
      (key, _, score) => score is none or entries.get(key)?.owner == score?.owner,
    )
      and entries.all_changes(
        before.entries,
        (key, _, _) => entries.has(key) or not scores.has(key),
      )
    checks.guard_rule("a scored joke is on the line-up", scores_fit)

    owners_stay = jokes.all_changes(
      before.jokes,
      (_, was, now) => was is none or now is none or was?.owner == now?.owner,
    )
    checks.guard_rule("a joke stays with its speaker", owners_stay)

    debuts_fit =
      debuts.all_changes(before.debuts, (id, _, debut) => debut is none or debut?.owner == id)
    checks.guard_rule("a debut belongs to its speaker", debuts_fit)

    bookends_fit = debuts.all_changes(before.debuts, (_, _, row) => {
      debut = opened(row) else return true
      debut.bookend_seconds() <= debut.slot
    })

    checks.guard_rule("a greeting and a farewell fit their slot", bookends_fit)

    closers_can_close =
      debuts.all_changes(before.debuts, (_, _, row) => opened(row)?.closes_on_set_up() != true)
    checks.guard_rule("a closer isn't a set-up", closers_can_close)

    debuts_name_own_jokes = debuts.all_changes(
      before.debuts,
      (id, _, _) => after.has_named_jokes(id),
    )
      and jokes.all_changes(
        before.jokes,
        (_, was, now) => now is not none or after.has_named_jokes(was?.owner else ""),
      )
    checks.guard_rule("a debut names only its speaker's own jokes", debuts_name_own_jokes)

    // `rules` keeps this true from then on, so the whole table is only read at a start.
    wordings_exist = before.scores.size() > 0 or after.scores_are_for_wordings()
    checks.guard_rule("a score is for a wording that its joke has had", wordings_exist)

    // As one goal, this is at the limit of the prover's search.
    proved require if before.is_valid() and checks.have_passed() { after.has_right_owners() }
    proved require if before.is_valid() and checks.have_passed() { after.has_no_score_ahead() }
  }
}
