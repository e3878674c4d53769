// The jokes of a speech, in the order in which they're told.
import icons { Icon }
import extra/sortable { Sortable }
import ../../share/telling
import ../../src/speeches { Speech }
import ./bookends { BookendRow }
import ./closer { CloserRow }
import ./cues { Cue, cues }
import ./figures { clock }
import ./joke_notes { JokeNote }
import ./verdicts { Meter }
import ./wishes_form { WishesButton }

pub view RunningOrder(speech: Speech, on.mark: Text) {
  <header>
    <hgroup>
      <h2>"Running order"</h2>
      if speech.speaker.is_me and not speech.running_order.is_empty() {
        <p>
          "Drag the jokes to suit your story. " "Mark one to keep it in, leave it out or make it a callback."
        </p>
      }
    </hgroup>
    if speech.speaker.is_me and speech.has_own_order {
      <button class="small" on.click={await Server.speeches.set_order([])}>"Reset order"</button>
    }
  </header>
  <BookendRow speech={speech} end={:greeting}/>
  <div id="order">
    if speech.running_order.is_empty() {
      <NoJokesYet speech={speech}/>
    } else if speech.speaker.is_me {
      <OwnOrder speech={speech} on.mark={on.mark(value)}/>
    } else {
      <ul class="list">
        for cue in cues(speech, speech.running_order) key cue.joke.id {
          <li><div><CueRow cue={cue}/></div></li>
        }
      </ul>
    }
  </div>
  <CloserRow speech={speech}/>
  <BookendRow speech={speech} end={:farewell}/>
}

view NoJokesYet(speech: Speech) {
  <div class="empty">
    if speech.reserves.is_empty() {
      <p>"No joke is proven yet. Each has to be heard at three tryouts first."</p>
      if speech.speaker.is_me {
        <a class="button primary" href="/speakers/{speech.speaker.id}/jokes">"Write some jokes"</a>
      }
    } else if speech.reserves.any(joke => speech.notes.has(joke.id)) {
      <p>"No joke is picked. Each proven one is held back, doesn't fit or gets no laugh."</p>
    } else {
      <p>"No proven joke both fits the slot and gets a laugh."</p>
    }
  </div>
}

view OwnOrder(speech: Speech, on.mark: Text) {
  // A move shows at once, and goes back if it can't be saved.
  live unsaved = Server.speeches.set_order.pending.last()?.args.order else []
  live dragged = speech.running_order.sorted_by(joke => @unsaved.find(joke.id) else @unsaved.size)
  live told = telling.in_order(
    @dragged,
    it => it.id,
    it => speech.notes.get(it.id)?.wishes.set_up,
    speech.closer,
  )
  live shown = cues(speech, @told)

  // The closer is drawn below the list that can be dragged, so nothing can be dropped after it.
  live movable = @shown.filter(cue => not cue.is_closer)
  live closer = @shown.first_where(cue => cue.is_closer)

  fn move_joke(move: sortable.Move<Text>) {
    var order = @movable.map(cue => copy cue.joke.id)
    move.apply(edit order, id => id)
    if @closer is some(cue) { order.push(cue.joke.id) }
    Server.speeches.set_order(order)
  }

  if not @movable.is_empty() {
    <Sortable
      items={@movable}
      id={cue => cue.joke.id}
      name={cue => cue.joke.title}
      label="Running order"
      on.move={move_joke(value)}
    >
      view row(cue) {
        <CueRow cue={cue}/>
        <WishesButton title={cue.joke.title} on.press={on.mark(cue.joke.id)}/>
      }
    </Sortable>
  }
  if @closer is some(cue) {
    <ul class="pinned" aria-label="Last joke">
      <li>
        <Icon name={icons.pin}/>
        <CueRow cue={cue}/>
        <WishesButton title={cue.joke.title} on.press={on.mark(cue.joke.id)}/>
      </li>
    </ul>
  }
}

view CueRow(cue: Cue) {
  <div class="cue">
    <span class="place">"{cue.number}"</span>
    <div class="about">
      <a href="/jokes/{cue.joke.id}">{cue.joke.title}</a>
      <small>
        <span class="time">"{clock(cue.starts)} to {clock(cue.starts + cue.joke.seconds)}"</span>
        if cue.pause > 0 { ", then {cue.pause} s of laughter" }
      </small>
      <JokeNote title={cue.joke.title} note={cue.note} is_closer={cue.is_closer}/>
    </div>
    <Meter halves={cue.joke.verdict.median}/>
  </div>
}
