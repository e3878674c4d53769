// One joke, and how each of its wordings fared.
import calls
import locale
import router
import extra/diff_view
import extra/prose_diff
import widgets/dialog
import ../../share/laughter { Verdict }
import ../../share/wording { visible }
import ../../src/history { Hearing, History, Version }
import ../../src/jokes
import ./figures { clock, reaction }
import ./joke_forms { JokeEditor }
import ./layout { Shell }
import ./verdicts { Meter, Rooms, standing_name }

view JokeScreen(id: Text) at "/jokes/{id}" in Shell {
  live joke = await Server.history.of_joke(id)
  var is_editing = false

  <title>{@joke.details.title}</title>
  <header>
    <hgroup>
      <h1>{@joke.details.title}</h1>
      <p>
        <a href="/speakers/{@joke.speaker.id}/jokes">{@joke.speaker.name}</a>
        " · runs {clock(@joke.details.seconds)} · worded on {locale.date(@joke.present.written_on)}"
      </p>
    </hgroup>
    if @joke.speaker.is_me and not @is_editing {
      <DeleteButton id={id} joke={@joke}/>
      <button class="primary" on.click={@is_editing = true}>"Edit"</button>
    }
  </header>
  if @is_editing {
    <JokeEditor id={id} saved={@joke.details} on.close={@is_editing = false}/>
  } else {
    <p class="words on-stage">{@joke.details.words}</p>
  }
  <Figures verdict={@joke.present.verdict}/>
  <section id="hearings">
    <h2>"How the rooms took it"</h2>
    if @joke.present.hearings.is_empty() {
      <div class="empty">
        "No room has heard this wording yet."<a href="/tryouts">"Find a tryout"</a>
      </div>
    }
    <Hearings hearings={@joke.present.hearings}/>
  </section>
  if not @joke.earlier.is_empty() {
    <section>
      <h2>"Earlier wordings"</h2>
      for version in @joke.earlier.reversed() {
        next_words = @joke.earlier.get(version.number)?.words else @joke.present.words
        <EarlierWording version={version} next_words={next_words}/>
      }
    </section>
  }
}

view DeleteButton(id: Text, joke: History) {
  live decision = calls.deciding_on(joke.details)

  fn delete() {
    is_sure = await dialog.confirm(
      "Delete “{joke.details.title}”?",
      detail: "All its wordings and scores go with it.",
      accept: "Delete for good",
      is_destructive: true,
    )
    if not is_sure { return }
    await Server.jokes.delete(id, @decision.seen)
    router.replace("/speakers/{joke.speaker.id}/jokes")
  }

  <button class="ghost" on.click={await delete()}>"Delete"</button>
}

view Figures(verdict: Verdict) {
  <dl class="stats">
    <div><dt>"Standing"</dt><dd>{standing_name(verdict.standing)}</dd></div>
    <div><dt>"Tryouts"</dt><dd>"{verdict.hearings} "<Rooms hearings={verdict.hearings}/></dd></div>
    <div><dt>"Median score"</dt><dd><Meter halves={verdict.median}/></dd></div>
  </dl>
}

view Hearings(hearings: List<Hearing>) {
  if hearings.is_empty() { return }
  <ul class="list">
    for hearing in hearings {
      <li>
        <div>
          <a href="/tryouts/{hearing.tryout_id}">{hearing.evening.room}</a>
          <small>"{locale.date(hearing.evening.day)} · scored by {hearing.coach_name}"</small>
          if not hearing.remark.is_blank() { <small>"Remark: {hearing.remark}"</small> }
        </div>
        <span class="muted wide-only">{reaction(hearing.laughter)}</span>
        <Meter halves={2 * hearing.laughter}/>
      </li>
    }
  </ul>
}

view EarlierWording(version: Version, next_words: Str) {
  <div class="card stack earlier">
    <h3>"Wording {version.number}, from {locale.date(version.written_on)}"</h3>
    <p class="words">{version.words}</p>
    <Hearings hearings={version.hearings}/>
    <details>
      <summary>"What changed next"</summary>
      <diff_view.Prose
        before={prose_diff.from_text(visible(version.words))}
        after={prose_diff.from_text(visible(next_words))}
      />
    </details>
  </div>
}
