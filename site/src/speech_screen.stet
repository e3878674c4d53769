// A speaker's suggested speech, and the jokes that could still get into it.
import ../../src/jokes { ListedJoke }
import ../../src/speeches { Speech }
import ./cues { has_script }
import ./figures { clock, points }
import ./joke_notes { JokeNote }
import ./layout { Shell }
import ./running_order { RunningOrder }
import ./slot_form { SlotDialog }
import ./timeline { Timeline }
import ./verdicts { Meter, Rooms }
import ./wishes_form { WishesButton, WishesDialog }

view SpeechScreen(speaker_id: Text) at "/speakers/{speaker_id}" in Shell {
  live speech = await Server.speeches.suggested(speaker_id)

  <SpeechOverview speech={@speech}/>
}

pub view SpeechOverview(speech: Speech) {
  live speaker = speech.speaker
  live heading: Text = if @speaker.is_me { "Your debut speech" } else { "{@speaker.name}'s speech" }
  var is_setting_slot = false
  var joke_to_mark: Text? = none

  <title>{@heading}</title>
  <header>
    <hgroup>
      <h1>{@heading}</h1>
      <p>
        "The proven jokes that give the most laughter within the slot. "
        "Laughter points are the sum of their medians."
      </p>
    </hgroup>
    if not @speaker.is_me {
      <a class="button" href="/speakers/{@speaker.id}/jokes">"All jokes"</a>
    }
    <button on.click={@is_setting_slot = true}>"Change slot"</button>
    if has_script(speech) {
      <a class="button primary" href="/speakers/{@speaker.id}/script">"Read the script"</a>
    }
  </header>
  <dl class="stats">
    <div><dt>"Slot"</dt><dd>{clock(speech.slot.in_seconds())}</dd></div>
    <div><dt>"Running time"</dt><dd>{clock(speech.seconds)}</dd></div>
    <div><dt>"To spare"</dt><dd>{clock(speech.spare_seconds)}</dd></div>
    <div><dt>"Laughter points"</dt><dd>{points(speech.laughter)}</dd></div>
  </dl>
  if has_script(speech) { <Timeline speech={speech}/> }
  <div class="columns">
    <section><RunningOrder speech={speech} on.mark={@joke_to_mark = value}/></section>
    <section><InTheWings speech={speech} on.mark={@joke_to_mark = value}/></section>
  </div>
  if @is_setting_slot {
    <SlotDialog speaker_id={@speaker.id} saved={speech.slot} on.close={@is_setting_slot = false}/>
  }
  if @joke_to_mark is some(id) {
    <WishesDialog speech={speech} id={id} on.close={@joke_to_mark = none}/>
  }
}

view InTheWings(speech: Speech, on.mark: Text) {
  <hgroup>
    <h2>"Needs another airing"</h2>
    <p>
      "Jokes with a median of 3 or more that aren't proven yet. "
      <a href="/tryouts">"Find a tryout"</a>
    </p>
  </hgroup>
  if speech.promising.is_empty() {
    <p class="empty">"There are none at the moment."</p>
  } else {
    <Shortlist id="promising" jokes={speech.promising} speech={speech} on.mark={on.mark(value)}/>
  }
  if not speech.unheard.is_empty() {
    <h2>"Not heard yet"</h2>
    <Shortlist id="unheard" jokes={speech.unheard} speech={speech} on.mark={on.mark(value)}/>
  }
  if not speech.reserves.is_empty() {
    <h2>"Proven, but not picked"</h2>
    <Shortlist id="reserves" jokes={speech.reserves} speech={speech} on.mark={on.mark(value)}/>
  }
  if not speech.weak.is_empty() {
    <h2>"Weak so far"</h2>
    <Shortlist id="weak" jokes={speech.weak} speech={speech} on.mark={on.mark(value)}/>
  }
}

view Shortlist(jokes: List<ListedJoke>, speech: Speech, on.mark: Text, ...ul) {
  <ul class="list shortlist" ...>
    for joke in jokes {
      <li>
        <div>
          <a href="/jokes/{joke.id}">{joke.title}</a><small>{clock(joke.seconds)}</small>
          <JokeNote
            title={joke.title}
            note={speech.notes.get(joke.id)}
            is_closer={speech.closer == joke.id}
          />
        </div>
        <Rooms hearings={joke.verdict.hearings}/>
        <Meter halves={joke.verdict.median}/>
        if speech.speaker.is_me {
          <WishesButton title={joke.title} on.press={on.mark(joke.id)}/>
        }
      </li>
    }
  </ul>
}
