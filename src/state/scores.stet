// The scores that coaches give.
part of state

pub type Remark = Text where it.char_count() <= 300, "Keep the remark to 300 characters."

// How one room took a joke. `wording` is the number of the wording that it heard.
pub data Score { wording: Int, laughter: Laughter, remark: Remark = "", coach_id: Text }

pub fn State.has_scores(self, tryout_id: Str) -> Bool {
  @entry_keys(tryout_id).any(key => @scores.has(key))
}

// ## No score is for words that are yet to be written

// The next wording of a joke has no scores waiting for it.
spec fn State.has_no_score_ahead(self) -> Bool {
  every key: (Text, Text) {
    if @scores.row(key) is some(score) and @jokes.row(key.0) is some(joke) {
      wording_heard(score) <= latest_wording(joke)
    }
  }
}

fn State.scores_are_for_wordings(self) -> Bool {
  claim if result { @has_no_score_ahead() }

  for (key, score) in @scores.all().to_list() {
    if @jokes.get(key.0) is some(joke) and wording_heard(score) > latest_wording(joke) {
      return false
    }
  }

  true
}

fn wording_heard(row: Private<Score>) -> Int {
  row.read(private_rows.read_as(row.owner))?.wording else 0
}

fn latest_wording(row: Private<Joke>) -> Int {
  row.read(private_rows.read_as(row.owner))?.wording_number() else 0
}

// ## Rules

fn score_rules(before: State, after: State, edit tx: saved_state.Tx) {
  State { jokes, tryouts, scores, .. } = after

  coaches_score = scores.all_changes(before.scores, (key, _, score) => {
    goes_with_its_joke = score is none and not jokes.has(key.0)
    goes_with_its_joke or (is_by_coach(tx) and jokes.get(key.0)?.owner != tx.user_id)
  })

  kept_scoring = tx.keeps_rule("only a coach changes a score, and never their own", coaches_score)
  proved require kept_scoring

  for_what_was_heard = scores.all_changes(before.scores, (key, old_row, new_row) => {
    score = opened(new_row) else return true
    if opened(old_row) is some(was) { return score.wording == was.wording }
    joke = opened(jokes.get(key.0)) else return false
    tryouts.get(key.1) is some(tryout) and score.wording == joke.wording_at(tryout)
  })

  kept_heard = tx.keeps_rule("a score stays with the words that the room heard", for_what_was_heard)
  proved require kept_heard

  // Until a tryout has begun, a rewording can still change which words it hears.
  none_in_advance = scores.all_changes(before.scores, (key, old_row, new_row) => {
    is_new = old_row is none and new_row is not none
    not is_new or (tryouts.get(key.1) is some(tryout) and tryout.has_begun(tx.now))
  })

  kept_waiting = tx.keeps_rule("no tryout is scored before it begins", none_in_advance)
  proved require kept_waiting
}

fn score_invariants(before: State, after: State, edit checks: saved_state.Checks) {
  State { entries, scores, .. } = after

  scores_fit = scores.all_changes(
    before.scores,
    (key, _, score) => score is none or entries.get(key)?.owner == score?.owner,
  ) and entries.all_changes(before.entries, (key, _, _) => entries.has(key) or not scores.has(key))
  checks.guard_rule("a scored joke is on the line-up", scores_fit)

  // `rules` keeps this true from then on, so the whole table is only read at a start.
  wordings_exist = before.scores.size() > 0 or after.scores_are_for_wordings()
  checks.guard_rule("a score is for a wording that its joke has had", wordings_exist)
}
