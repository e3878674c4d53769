// Coaches score the room's laughter for each joke on a line-up.
import calls { Edit, Seen }
import server/backend { Staff, Tx, User }
import server/private_rows { Private }
import ../share/laughter { Laughter }
import ./access
import ./on_record
import ./state { Joke, Remark, Score, State, Tryout }

// What a coach has in front of them as they score. If the speaker has changed the words since, or
// another coach the score or its remark, nothing is saved.
pub data ScoreCard { wording: Int, laughter: Laughter?, remark: Remark }

// Once a score has been given, it stays with the wording that it was given for.
pub fn ScoreCard.new(joke: Joke, tryout: Tryout, score: Score?) -> ScoreCard {
  ScoreCard {
    wording: score?.wording else joke.wording_at(tryout),
    laughter: score?.laughter,
    remark: score?.remark else "",
  }
}

// Saves a score if the card is still `expected`, or with no `laughter` clears it. It returns the
// card that it leaves, which is what the coach's next tap expects.
//
// `seen` isn't for the server. Stet's page holds back a call that's given one if someone else's
// change has just come on the screen. It can't stand for `expected`, as it only ever has what the
// screen shows, and a tap may have waited behind the coach's own saves.
export mutation set(
  coach: Staff,
  edit db: State,
  edit tx: Tx,
  tryout_id: Text,
  joke_id: Text,
  seen: Seen<ScoreCard>,
  laughter: Laughter?,
  expected: ScoreCard,
) -> ScoreCard {
  claim if succeeds { on_record.laughter_at(db, joke_id, tryout_id) == laughter }
  claim db.scores.differs_only_at(old db.scores, (joke_id, tryout_id))
  claim if (old db).is_valid() { db.is_valid() }

  _ = seen
  (speaker_id, joke) = access.joke_to_score(db, coach, tx, joke_id)
  tryout = access.tryout(db, tryout_id)
  if not tryout.has_begun(tx.now) { fail calls.invalid("That tryout hasn't taken place yet.") }
  if not db.entries.has((joke_id, tryout_id)) {
    fail calls.invalid("That joke isn't on the line-up.")
  }

  saved = access.score(db, User.of_staff(coach), joke_id, tryout_id)
  card = ScoreCard(joke, tryout, saved)
  Seen.of(expected).check_unchanged(card)
  given = laughter else {
    db.scores.remove((joke_id, tryout_id))
    return ScoreCard(joke, tryout, none)
  }

  score = Score { wording: card.wording, laughter: given, remark: card.remark, coach_id: coach.id }

  db.scores.put((joke_id, tryout_id), Private(speaker_id, score))
  ScoreCard { ..card, laughter }
}

export mutation set_remark(
  coach: Staff,
  edit db: State,
  edit tx: Tx,
  tryout_id: Text,
  joke_id: Text,
  typed: Edit<Remark>,
) -> Remark {
  claim every key: (Text, Text) {
    on_record.laughter_at(db, key.0, key.1) == on_record.laughter_at(old db, key.0, key.1)
  }

  (speaker_id, _) = access.joke_to_score(db, coach, tx, joke_id)
  saved = access.score(db, User.of_staff(coach), joke_id, tryout_id)
    else fail calls.invalid("Score the joke before you add a remark.")
  remark = typed.over(saved.remark)
  db.scores.put((joke_id, tryout_id), Private(speaker_id, Score { ..saved, remark }))
  remark
}
