// One joke on a tryout's sheet.
import calls
import editing { Draft }
import ../../share/laughter { Laughter }
import ../../src/lineups { Turn }
import ../../src/scores { ScoreCard }
import ./figures { clock, reaction }

pub view TurnCard(tryout_id: Text, turn: Turn, may_score: Bool, may_withdraw: Bool) {
  live joke = turn.joke

  <article class="card turn">
    <div class="stack">
      <div class="row">
        <h3><a href="/jokes/{@joke.id}">{@joke.title}</a></h3>
        <span class="muted time">{clock(@joke.seconds)}</span>
        if may_withdraw and turn.card.laughter is none {
          <button
            class="ghost small end"
            aria-label="Take off {@joke.title}"
            on.click={await Server.lineups.withdraw(tryout_id, @joke.id)}
          >
            "Take off"
          </button>
        }
      </div>
      <p class="words">{turn.words}</p>
      if turn.is_reworded_since {
        <small class="warning">
          "Reworded since. This tryout counts for the old words, shown here."
        </small>
      }
    </div>
    <div class="stack">
      if may_score {
        <ScorePad tryout_id={tryout_id} turn={turn}/>
      } else if turn.card.laughter is some(laughter) {
        <p class="given"><b>"{laughter}"</b>" {reaction(laughter)}"</p>
        if not turn.card.remark.is_blank() { <p class="remark">{turn.card.remark}</p> }
      }
    </div>
  </article>
}

view ScorePad(tryout_id: Text, turn: Turn) {
  live title = turn.joke.title
  live decision = calls.deciding_on(turn.card)
  live unsaved_remark = Server.scores.set_remark.pending.first_where(
    call => call.args.joke_id == turn.joke.id
  )?.args.typed
  var is_remarking = false

  // What the next tap should find, if only this coach has touched the card. It's none once a tap
  // has failed, which drops those that were waiting behind it.
  var expected: ScoreCard? = none

  fn tap(laughter: Laughter?) {
    if not save_tap.running {
      var card = @decision.seen.value
      if @unsaved_remark is some(typed) { card.remark = typed.over(card.remark) }
      @expected = card
    }

    save_tap(laughter)
  }

  action save_tap(laughter: Laughter?) {
    queue if running

    // allow(old-parameter): each card is keyed by its joke, whose id never changes.
    await until @unsaved_remark is none
    card = @expected.take() else return
    @expected = await Server.scores.set(tryout_id, turn.joke.id, @decision.seen, laughter, card)
  }

  <div class="pad" role="group" aria-label="Laughter for {@title}" aria-busy={save_tap.running}>
    for score in 0..=5 {
      <button
        aria-label="{score} {reaction(score)} for {@title}"
        aria-pressed={turn.card.laughter == score}
        on.click={tap(score)}
      >
        <b>"{score}"</b>{reaction(score)}
      </button>
    }
  </div>
  if @is_remarking {
    <RemarkForm
      tryout_id={tryout_id}
      turn={turn}
      on.wait_for_taps={await until not save_tap.running}
      on.close={@is_remarking = false}
    />
  } else {
    // This row is always there, so that the next joke's buttons don't move as a score is given.
    <div class="row" class.unscored={turn.card.laughter is none}>
      <p class="remark">{turn.card.remark}</p>
      <button class="ghost small" aria-label="Remark on {@title}" on.click={@is_remarking = true}>
        "Remark"
      </button>
      <button class="ghost small" aria-label="Clear {@title}" on.click={tap(none)}>"Clear"</button>
    </div>
  }
}

view RemarkForm(tryout_id: Text, turn: Turn, on.wait_for_taps, on.close) {
  var draft = Draft.of(turn.card.remark)

  <form
    class="row"
    edits={edit @draft}
    key={turn.joke.id}
    on.submit={
      await on.wait_for_taps()
      await Server.scores.set_remark(tryout_id, turn.joke.id, form)
      await on.close()
    }
  >
    <div><input aria-label="Remark" value={edit @draft} autofocus/></div>
    <button class="primary">"Save"</button>
    <button type="button" on.click={on.close()}>"Cancel"</button>
  </form>
}
