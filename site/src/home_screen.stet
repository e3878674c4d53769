// The first screen, which is the person's own speech.
import ../../src/home
import ./layout { Shell }
import ./speech_screen { SpeechOverview }

view Home() at "/" in Shell {
  live speech = await Server.home.overview()

  <SpeechOverview speech={@speech}/>
}
