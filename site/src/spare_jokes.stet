// The two ways to add a joke to a line-up.
import widgets/combobox
import widgets/toasts
import ../../src/lineups { Spare }
import ./figures { clock }
import ./search
import ./verdicts { Rooms, StandingBadge }

// A speaker chooses from a list of their own jokes. Those that most need a room come first.
pub view SpareList(tryout_id: Text, spares: List<Spare>) {
  <section id="spares">
    <h2>"What else will you try?"</h2>
    <ul class="list">
      for spare in spares.sorted_by(
        it => (it.verdict.standing is :proven, Int(it.verdict.standing))
      ) {
        <li>
          <div><strong>{spare.title}</strong><small>{clock(spare.seconds)}</small></div>
          <StandingBadge standing={spare.verdict.standing}/>
          <Rooms hearings={spare.verdict.hearings}/>
          <button
            aria-label="Enter {spare.title}"
            on.click={await Server.lineups.enter(tryout_id, spare.id)}
          >
            "Enter"
          </button>
        </li>
      }
    </ul>
  </section>
}

// A coach searches everyone's, for a joke that was performed without being entered.
pub view JokeSearch(tryout_id: Text, spares: List<Spare>) {
  var typed = ""
  live matches = spares.filter(spare => search.is_match(label(spare), @typed))

  fn enter(spare: Spare) {
    @typed = ""
    await Server.lineups.enter(tryout_id, spare.id)
    toasts.show("“{spare.title}” is on the line-up.", kind: :success)
  }

  <combobox.Combobox
    class="joke-search"
    aria-label="Add a joke"
    placeholder="Add a joke, by its title or its speaker"
    text={@typed}
    options={@matches}
    mode={:auto_highlight}
    no_options="No other joke matches."
    on.input={@typed = value}
    on.pick={await enter(value)}
  >
    view row(spare) { {label(spare)} }
  </combobox.Combobox>
}

fn label(spare: Spare) -> Text { "{spare.speaker_name}: {spare.title}" }
