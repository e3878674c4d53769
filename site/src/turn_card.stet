// One joke on a tryout's sheet.
import ../../src/lineups { Turn }
import ./figures { clock }

pub view TurnCard(tryout_id: Text, turn: Turn, may_withdraw: Bool) {
  live joke = turn.joke

  <article class="card turn">
    <div class="stack">
      <div class="row">
        <h3><a href="/jokes/{@joke.id}">{@joke.title}</a></h3>
        <span class="muted time">{clock(@joke.seconds)}</span>
        if may_withdraw {
          <button
            class="ghost small end"
            aria-label="Take off {@joke.title}"
            on.click={await Server.lineups.withdraw(tryout_id, @joke.id)}
          >
            "Take off"
          </button>
        }
      </div>
      <p class="words">{@joke.words}</p>
    </div>
  </article>
}
