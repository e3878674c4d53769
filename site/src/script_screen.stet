// The speech written out in large type, to read from or to print.
import ../../src/speeches
import ./figures { clock }
import ./layout { Shell }

view ScriptScreen(speaker_id: Text) at "/speakers/{speaker_id}/script" in Shell {
  live speech = await Server.speeches.suggested(speaker_id)

  <title>"{@speech.speaker.name}'s script"</title>
  <header>
    <hgroup>
      <h1>"{@speech.speaker.name}'s script"</h1>
      <p>"{@speech.running_order.size.with_noun("joke", "jokes")} · {clock(@speech.seconds)}"</p>
    </hgroup>
    <a class="button on-screen" href="/speakers/{speaker_id}">"Back"</a>
    <button class="primary on-screen" on.click={Window.print()}>"Print"</button>
  </header>
  for position, joke in @speech.running_order {
    <article><h2>"{position + 1}. {joke.title}"</h2><p class="words">{joke.words}</p></article>
  }
}
