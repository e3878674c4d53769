// The slot from left to right. Each joke is as wide as its running time, and as tall as its median.
// The gap after it is its pause.
import ../../src/speeches { Speech }
import ./cues { cues }
import ./figures { clock }

pub view Timeline(speech: Speech) {
  live slot = speech.slot.in_seconds()

  fn width(seconds: Int) -> F64 { 100.0 * F64(seconds) / F64(@slot) }

  <figure>
    <div class="bars" role="img" aria-label="Laughter over the course of the speech">
      if speech.greeting is some(greeting) {
        <div class="bar framing" title="Greeting" style.width="{width(greeting.seconds)}%"></div>
      }
      for cue in cues(speech, speech.running_order) key cue.joke.id {
        <div
          class="bar"
          class.even={cue.number % 2 == 0}
          class.silent={cue.joke.verdict.median == 0}
          title={cue.joke.title}
          style.width="{width(cue.joke.seconds)}%"
          style.height="{10 * (cue.joke.verdict.median else 0)}%"
        >
          "{cue.number}"
        </div>
        if cue.pause > 0 {
          <div class="pause" title="Laughter" style.width="{width(cue.pause)}%"></div>
        }
      }
      if speech.farewell is some(farewell) {
        <div class="bar framing" title="Farewell" style.width="{width(farewell.seconds)}%"></div>
      }
    </div>
    <figcaption>
      <span>"0:00"</span>"The taller the bar, the bigger the laugh"<span>{clock(@slot)}</span>
    </figcaption>
  </figure>
}
