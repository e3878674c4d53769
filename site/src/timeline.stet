// The slot from left to right. Each joke is as wide as its running time, and as tall as its median.
import ../../src/speeches { Speech }
import ./figures { clock }

pub view Timeline(speech: Speech) {
  live slot = speech.seconds + speech.spare_seconds

  <figure>
    <div class="bars" role="img" aria-label="Laughter over the course of the speech">
      for position, joke in speech.running_order {
        <div
          class="bar"
          title={joke.title}
          style.width="{100.0 * F64(joke.seconds) / F64(@slot)}%"
          style.height="{10 * (joke.verdict.median else 0)}%"
        >
          "{position + 1}"
        </div>
      }
    </div>
    <figcaption>
      <span>"0:00"</span>"The taller the bar, the bigger the laugh"<span>{clock(@slot)}</span>
    </figcaption>
  </figure>
}
