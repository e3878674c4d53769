// The first screen.
import ../../src/home
import ./layout { Shell }
import ./roster { Roster }
import ./speech_screen { SpeechOverview }

view Home() at "/" in Shell {
  live overview = await Server.home.overview()

  match @overview {
    :speech(speech) => <SpeechOverview speech={speech}/>
    :roster(speakers) => <Roster speakers={speakers}/>
  }
}
