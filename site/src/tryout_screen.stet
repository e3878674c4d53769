// One tryout. A coach sees the whole line-up, and a speaker their own part of it.
import locale
import ../../src/lineups
import ./layout { Shell }
import ./tryout_forms { CallOffButton, ChangeTryoutDialog }

view TryoutScreen(id: Text) at "/tryouts/{id}" in Shell {
  live sheet = await Server.lineups.sheet(id)
  var is_changing = false

  <title>{@sheet.details.room}</title>
  <header>
    <hgroup>
      <h1>{@sheet.details.room}</h1>
      <p>
        if @sheet.timing is :today { "Today, " }
        {locale.date(@sheet.details.day, :full)}
      </p>
    </hgroup>
    if @sheet.is_for_coach {
      <CallOffButton id={id} saved={@sheet.details}/>
      <button on.click={@is_changing = true}>"Change"</button>
    }
  </header>
  if @is_changing {
    <ChangeTryoutDialog id={id} saved={@sheet.details} on.close={@is_changing = false}/>
  }
}
