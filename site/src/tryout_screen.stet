// One tryout. A coach sees the whole line-up, and a speaker their own part of it.
import avatar { Avatar }
import ../../src/lineups { Act, Sheet }
import ./figures { clock, date_and_time }
import ./layout { Shell }
import ./spare_jokes { JokeSearch, SpareList }
import ./tryout_forms { CallOffButton, ChangeTryoutDialog }
import ./turn_card { TurnCard }

view TryoutScreen(id: Text) at "/tryouts/{id}" in Shell {
  live sheet = await Server.lineups.sheet(id)
  var is_changing = false

  <title>{@sheet.details.room}</title>
  <header>
    <hgroup>
      <h1>{@sheet.details.room}</h1>
      <p>
        if @sheet.timing is :today { "Today, " }
        {date_and_time(@sheet.details)}
      </p>
    </hgroup>
    if @sheet.is_for_coach {
      <CallOffButton id={id} saved={@sheet.details}/>
      <button on.click={@is_changing = true}>"Change"</button>
    }
  </header>
  if @sheet.is_for_coach and @sheet.timing is :today and not @sheet.has_begun {
    <p class="alert">
      "Scoring opens when the tryout starts. If it's starting early, change its time."
    </p>
  }
  if not @sheet.may_withdraw {
    <p class="muted">"This tryout has begun. To take a joke off, ask a coach."</p>
  }
  if @sheet.is_for_coach { <JokeSearch tryout_id={id} spares={@sheet.spares}/> }
  if @sheet.acts.is_empty() {
    <p class="empty">
      if @sheet.is_for_coach {
        "Nobody has entered a joke yet."
      } else {
        "None of your jokes is on this line-up."
      }
    </p>
  }
  for act in @sheet.acts key act.speaker.id {
    <ActSection tryout_id={id} sheet={@sheet} act={act}/>
  }
  if not @sheet.is_for_coach and @sheet.may_change_lineup and not @sheet.spares.is_empty() {
    <SpareList tryout_id={id} spares={@sheet.spares}/>
  }
  if @is_changing {
    <ChangeTryoutDialog id={id} saved={@sheet.details} on.close={@is_changing = false}/>
  }
}

view ActSection(tryout_id: Text, sheet: Sheet, act: Act) {
  live seconds = act.turns.sum(turn => Int(turn.joke.seconds))
  live scored = act.turns.count(turn => turn.card.laughter is not none)

  <section class="act">
    <header>
      <Avatar name={act.speaker.name}/>
      <h2>{act.speaker.name}</h2>
      <span class="muted">"{act.turns.size.with_noun("joke", "jokes")} · {clock(@seconds)}"</span>
      if sheet.has_begun {
        <span class="badge" class.success={@scored == act.turns.size}>"{@scored} scored"</span>
      }
    </header>
    for turn in act.turns key turn.joke.id {
      <TurnCard
        tryout_id={tryout_id}
        turn={turn}
        may_score={act.may_score}
        may_withdraw={sheet.may_withdraw}
      />
    }
  </section>
}
