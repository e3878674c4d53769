// The speech written out in large type, to read from or to print.
import ../../src/speeches { End }
import ../../src/state { Bookend }
import ./bookends { heading }
import ./cues { cues }
import ./figures { clock }
import ./layout { Shell }

view ScriptScreen(speaker_id: Text) at "/speakers/{speaker_id}/script" in Shell {
  live speech = await Server.speeches.suggested(speaker_id)

  <title>"{@speech.speaker.name}'s script"</title>
  <header>
    <hgroup>
      <h1>"{@speech.speaker.name}'s script"</h1>
      <p>"{@speech.running_order.size.with_noun("joke", "jokes")} · {clock(@speech.seconds)}"</p>
    </hgroup>
    <a class="button on-screen" href="/speakers/{speaker_id}">"Back"</a>
    <button class="primary on-screen" on.click={Window.print()}>"Print"</button>
  </header>
  <BookendText end={:greeting} bookend={@speech.greeting}/>
  for cue in cues(@speech, @speech.running_order) key cue.joke.id {
    <article>
      <h2>"{cue.number}. {cue.joke.title}"</h2>
      <p class="words">{cue.joke.words}</p>
      if cue.pause > 0 {
        <p class="pause">"Pause for laughter: {cue.pause.with_noun("second", "seconds")}"</p>
      }
    </article>
  }
  <BookendText end={:farewell} bookend={@speech.farewell}/>
}

view BookendText(end: End, bookend: Bookend?) {
  written = bookend else return

  <article><h2>{heading(end)}</h2><p class="words">{written.words}</p></article>
}
