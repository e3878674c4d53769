// The tryouts that are coming up, and those that are over.
import icons { Icon }
import locale
import ../../src/account
import ../../src/tryouts { ListedTryout }
import ./figures { date_and_time }
import ./layout { Shell }
import ./tryout_forms { NewTryoutDialog }

view CalendarScreen() at "/tryouts" in Shell {
  live me = await Server.account.me()
  live calendar = await Server.tryouts.calendar()
  live coming = @calendar.filter(tryout => tryout.timing is not :past)
  live past = @calendar.filter(tryout => tryout.timing is :past).reversed()
  var is_planning = false

  <title>"Tryouts"</title>
  <header>
    <hgroup><h1>"Tryouts"</h1><p>"A joke is proven once it has been heard at three."</p></hgroup>
    if @me.is_coach {
      <button class="primary" on.click={@is_planning = true}>
        <Icon name={icons.plus}/>"New tryout"
      </button>
    }
  </header>
  <section id="coming">
    <h2>"Coming up"</h2>
    if @coming.is_empty() {
      <p class="empty">"The coaches haven't planned the next tryout yet."</p>
    }
    <ul class="tickets">
      for tryout in @coming { <Ticket tryout={tryout}/> }
    </ul>
  </section>
  if not @past.is_empty() {
    <section id="past">
      <h2>"Earlier"</h2>
      <ul class="tickets">
        for tryout in @past { <Ticket tryout={tryout}/> }
      </ul>
    </section>
  }
  if @is_planning { <NewTryoutDialog on.close={@is_planning = false}/> }
}

view Ticket(tryout: ListedTryout) {
  live day = tryout.details.day

  <li>
    <a class="ticket" class.past={tryout.timing is :past} href="/tryouts/{tryout.id}">
      <span class="stub"><b>{@day.day}</b>{locale.date(@day, :short_month)}</span>
      <span class="about">
        <strong>{tryout.details.room}</strong>
        <small>{date_and_time(tryout.details)}</small>
      </span>
      if tryout.timing is :today { <span class="badge primary">"Today"</span> }
    </a>
  </li>
}
