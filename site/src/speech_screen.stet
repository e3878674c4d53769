// A speaker's suggested speech, and the jokes that could still get into it.
import ../../src/jokes { ListedJoke }
import ../../src/speeches { Speech }
import ./cues { has_script }
import ./figures { clock, points }
import ./layout { Shell }
import ./running_order { RunningOrder }
import ./slot_form { SlotDialog }
import ./timeline { Timeline }
import ./verdicts { Meter, Rooms }

view SpeechScreen(speaker_id: Text) at "/speakers/{speaker_id}" in Shell {
  live speech = await Server.speeches.suggested(speaker_id)

  <SpeechOverview speech={@speech}/>
}

pub view SpeechOverview(speech: Speech) {
  live speaker = speech.speaker
  live heading: Text = if @speaker.is_me { "Your debut speech" } else { "{@speaker.name}'s speech" }
  var is_setting_slot = false

  <title>{@heading}</title>
  <header>
    <hgroup>
      <h1>{@heading}</h1>
      <p>
        "The proven jokes that give the most laughter within the slot. "
        "Laughter points are the sum of their medians."
      </p>
    </hgroup>
    if not @speaker.is_me {
      <a class="button" href="/speakers/{@speaker.id}/jokes">"All jokes"</a>
    }
    <button on.click={@is_setting_slot = true}>"Change slot"</button>
    if has_script(speech) {
      <a class="button primary" href="/speakers/{@speaker.id}/script">"Read the script"</a>
    }
  </header>
  <dl class="stats">
    <div><dt>"Slot"</dt><dd>{clock(speech.seconds + speech.spare_seconds)}</dd></div>
    <div><dt>"Running time"</dt><dd>{clock(speech.seconds)}</dd></div>
    <div><dt>"To spare"</dt><dd>{clock(speech.spare_seconds)}</dd></div>
    <div><dt>"Laughter points"</dt><dd>{points(speech.laughter)}</dd></div>
  </dl>
  if has_script(speech) { <Timeline speech={speech}/> }
  <div class="columns">
    <section><RunningOrder speech={speech}/></section>
    <section><InTheWings speech={speech}/></section>
  </div>
  if @is_setting_slot {
    <SlotDialog speaker_id={@speaker.id} saved={speech.slot} on.close={@is_setting_slot = false}/>
  }
}

view InTheWings(speech: Speech) {
  <hgroup>
    <h2>"Needs another airing"</h2>
    <p>
      "Jokes with a median of 3 or more that aren't proven yet. "
      <a href="/tryouts">"Find a tryout"</a>
    </p>
  </hgroup>
  if speech.promising.is_empty() {
    <p class="empty">"There are none at the moment."</p>
  } else {
    <Shortlist id="promising" jokes={speech.promising}/>
  }
  if not speech.unheard.is_empty() {
    <h2>"Not heard yet"</h2>
    <Shortlist id="unheard" jokes={speech.unheard}/>
  }
  if not speech.reserves.is_empty() {
    <h2>"Proven, but not picked"</h2>
    <Shortlist id="reserves" jokes={speech.reserves}/>
  }
}

view Shortlist(jokes: List<ListedJoke>, ...ul) {
  <ul class="list" ...>
    for joke in jokes {
      <li>
        <div><a href="/jokes/{joke.id}">{joke.title}</a><small>{clock(joke.seconds)}</small></div>
        <Rooms hearings={joke.verdict.hearings}/>
        <Meter halves={joke.verdict.median}/>
      </li>
    }
  </ul>
}
