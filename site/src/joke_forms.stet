// The forms in which a speaker writes a joke.
import editing { Draft }
import widgets/dialog
import ../../src/jokes { Details }
import ./layout { Field }

pub view NewJokeDialog(on.close) {
  var draft = Draft<Details>.blank()

  <dialog.AlertDialog aria-label="Write a joke" class="roomy" on.close={on.close()}>
    <form
      edits={edit @draft}
      key={1}
      on.submit={
        _ = await Server.jokes.add(form)
        on.close()
      }
    >
      <h2>"Write a joke"</h2>
      <JokeFields joke={edit @draft}/>
      <footer>
        <button type="button" on.click={on.close()}>"Cancel"</button>
        <button class="primary">"Add joke"</button>
      </footer>
    </form>
  </dialog.AlertDialog>
}

view JokeFields(edit joke: Draft<Details>) {
  <Field label="Title" value={edit @joke.title} required autofocus/>
  <div>
    <label>"Wording" <textarea rows="5" value={edit @joke.words} required></textarea></label>
  </div>
  <Field label="Running time in seconds" inputmode="numeric" value={edit @joke.seconds} required/>
}
