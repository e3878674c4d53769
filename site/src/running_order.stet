// The jokes of a speech, in the order in which they're told.
import ../../src/jokes { ListedJoke }
import ../../src/speeches { Speech }
import ./figures { clock }
import ./verdicts { Meter }

pub view RunningOrder(speech: Speech) {
  <h2>"Running order"</h2>
  <ul class="list" id="order">
    for joke in speech.running_order { <li><Cue joke={joke} order={speech.running_order}/></li> }
  </ul>
}

view Cue(joke: ListedJoke, order: List<ListedJoke>) {
  live position = order.find_where(other => other.id == joke.id) else 0
  live starts = order[..@position].sum(earlier => Int(earlier.seconds))

  <div class="cue">
    <span class="place">"{@position + 1}"</span>
    <div class="about">
      <a href="/jokes/{joke.id}">{joke.title}</a>
      <small class="time">"{clock(@starts)} to {clock(@starts + joke.seconds)}"</small>
    </div>
    <Meter halves={joke.verdict.median}/>
  </div>
}
