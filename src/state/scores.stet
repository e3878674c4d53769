// The scores that coaches give.
part of state

pub type Remark = Text where it.char_count() <= 300, "Keep the remark to 300 characters."

// How one room took a joke. `wording` is the number of the wording that it heard.
pub data Score { wording: Int, laughter: Laughter, remark: Remark = "", coach_id: Text }

pub fn State.has_scores(self, tryout_id: Str) -> Bool {
  @entry_keys(tryout_id).any(key => @scores.has(key))
}

// ## No score is for words that are yet to be written

// The next wording of a joke has no scores waiting for it.
spec fn State.has_no_score_ahead(self) -> Bool {
  every key: (Text, Text) {
    if @scores.row(key) is some(score) and @jokes.row(key.0) is some(joke) {
      wording_heard(score) <= latest_wording(joke)
    }
  }
}

fn State.scores_are_for_wordings(self) -> Bool {
  claim if result { @has_no_score_ahead() }

  for (key, score) in @scores.all().to_list() {
    if @jokes.get(key.0) is some(joke) and wording_heard(score) > latest_wording(joke) {
      return false
    }
  }

  true
}

fn wording_heard(row: Private<Score>) -> Int {
  row.read(private_rows.read_as(row.owner))?.wording else 0
}

fn latest_wording(row: Private<Joke>) -> Int {
  row.read(private_rows.read_as(row.owner))?.wording_number() else 0
}
