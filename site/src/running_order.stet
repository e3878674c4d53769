// The jokes of a speech, in the order in which they're told.
import extra/sortable { Sortable }
import ../../src/jokes { ListedJoke }
import ../../src/speeches { Speech }
import ./figures { clock }
import ./verdicts { Meter }

pub view RunningOrder(speech: Speech) {
  <header>
    <hgroup>
      <h2>"Running order"</h2>
      if speech.speaker.is_me { <p>"Drag the jokes to suit your story."</p> }
    </hgroup>
    if speech.speaker.is_me and speech.has_own_order {
      <button class="small" on.click={await Server.speeches.set_order([])}>"Reset order"</button>
    }
  </header>
  <div id="order">
    if speech.speaker.is_me {
      <OwnOrder saved={speech.running_order}/>
    } else {
      <ul class="list">
        for joke in speech.running_order {
          <li><div><Cue joke={joke} order={speech.running_order}/></div></li>
        }
      </ul>
    }
  </div>
}

view OwnOrder(saved: List<ListedJoke>) {
  // A move shows at once, and goes back if it can't be saved.
  live unsaved = Server.speeches.set_order.pending.last()?.args.order else []
  live shown = saved.sorted_by(joke => @unsaved.find(joke.id) else @unsaved.size)

  fn move_joke(move: sortable.Move<Text>) {
    var order = @shown.map(joke => copy joke.id)
    move.apply(edit order, id => id)
    Server.speeches.set_order(order)
  }

  <Sortable
    items={@shown}
    id={joke => joke.id}
    name={joke => joke.title}
    label="Running order"
    on.move={move_joke(value)}
  >
    view row(joke) { <Cue joke={joke} order={@shown}/> }
  </Sortable>
}

view Cue(joke: ListedJoke, order: List<ListedJoke>) {
  live position = order.find_where(other => other.id == joke.id) else 0
  live starts = order[..@position].sum(earlier => Int(earlier.seconds))

  <div class="cue">
    <span class="place">"{@position + 1}"</span>
    <div class="about">
      <a href="/jokes/{joke.id}">{joke.title}</a>
      <small class="time">"{clock(@starts)} to {clock(@starts + joke.seconds)}"</small>
    </div>
    <Meter halves={joke.verdict.median}/>
  </div>
}
