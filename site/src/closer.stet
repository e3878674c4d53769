// The line below the running order that names the closer, and the form that chooses it.
import calls { Edit }
import editing { Draft }
import widgets/dialog
import ../../src/speeches { Speech }
import ../../src/wishes
import ./joke_field { JokeField, all_jokes, options }

pub view CloserRow(speech: Speech) {
  live jokes = all_jokes(speech)
  live whose: Text = if speech.speaker.is_me { "Your" } else { "{speech.speaker.name}'s" }
  var is_choosing = false

  <div id="closer">
    if @jokes.first_where(joke => speech.closer == joke.id) is some(closer) {
      if speech.running_order.any(joke => joke.id == closer.id) {
        <p>"{@whose} closer is {closer.title}."</p>
      } else {
        <p class="missing">"{@whose} closer, {closer.title}, isn't in the speech."</p>
      }
      if speech.speaker.is_me {
        <button class="small" aria-label="Change the closer" on.click={@is_choosing = true}>
          "Change"
        </button>
      }
    } else if speech.speaker.is_me and not @jokes.is_empty() {
      <button class="small" on.click={@is_choosing = true}>"Choose a closer"</button>
    }
  </div>
  if @is_choosing {
    <CloserDialog speech={speech} on.close={@is_choosing = false}/>
  }
}

view CloserDialog(speech: Speech, on.close) {
  var draft = Draft.of(speech.closer)

  fn have_none() {
    _ = await Server.wishes.set_closer(Edit.of(speech.closer, none))
    await on.close()
  }

  <dialog.Dialog aria-label="Which joke closes your speech?" on.close={on.close()}>
    <form
      edits={edit @draft}
      key={speech.speaker.id}
      on.submit={
        await Server.wishes.set_closer(form)
        on.close()
      }
    >
      <h2>"Which joke closes your speech?"</h2>
      <JokeField
        label="Closer"
        id={edit @draft}
        saved={speech.closer}
        choices={options(all_jokes(speech))}
      />
      <p class="muted">
        "Whenever it's picked, it comes last. To insist on it, also mark it “Keep in”."
      </p>
      <footer>
        if speech.closer is not none {
          <button type="button" class="ghost" on.click={await have_none()}>"No closer"</button>
        }
        <button type="button" on.click={on.close()}>"Cancel"</button>
        <button class="primary">"Save closer"</button>
      </footer>
    </form>
  </dialog.Dialog>
}
