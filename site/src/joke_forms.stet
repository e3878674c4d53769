// The forms in which a speaker writes a joke.
import editing { Draft }
import widgets/dialog
import ../../share/wording { is_rewording }
import ../../src/jokes { Details }
import ./layout { Field }

pub view NewJokeDialog(on.close) {
  var draft = Draft<Details>.blank()

  // Escape is easily pressed by mistake, and a joke can take long to write.
  fn ask_and_close() {
    is_blank = @draft.title.text().is_blank() and @draft.words.text().is_blank()
    is_sure = is_blank
      or await dialog.confirm(
        "Discard this joke?",
        accept: "Discard it",
        decline: "Keep writing",
        is_destructive: true,
      )
    if is_sure { await on.close() }
  }

  <dialog.AlertDialog aria-label="Write a joke" class="roomy" on.close={await ask_and_close()}>
    <form
      edits={edit @draft}
      key={1}
      on.submit={
        _ = await Server.jokes.add(form)
        on.close()
      }
    >
      <h2>"Write a joke"</h2>
      <JokeFields joke={edit @draft}/>
      <footer>
        <button type="button" on.click={on.close()}>"Cancel"</button>
        <button class="primary">"Add joke"</button>
      </footer>
    </form>
  </dialog.AlertDialog>
}

pub view JokeEditor(id: Text, saved: Details, on.close) {
  var draft = Draft.of(saved)
  live is_reworded = is_rewording(saved.words, @draft.words.text())

  <form
    class="card"
    edits={edit @draft}
    key={id}
    on.submit={
      await Server.jokes.change(id, form)
      on.close()
    }
  >
    <JokeFields joke={edit @draft}/>
    if @is_reworded {
      <p class="alert warning" role="status">"New words restart this joke's tryouts."</p>
    }
    <footer>
      <button type="button" on.click={on.close()}>"Cancel"</button>
      <button class="primary">
        if @is_reworded { "Reword and restart" } else { "Save" }
      </button>
    </footer>
  </form>
}

view JokeFields(edit joke: Draft<Details>) {
  <Field label="Title" value={edit @joke.title} required autofocus/>
  <div>
    <label>"Wording" <textarea rows="5" value={edit @joke.words} required></textarea></label>
  </div>
  <p class="muted">
    "When wordings are compared, extra spaces are ignored, and so are these invisible characters: "
    "soft hyphens (U+00AD), zero-width spaces, joiners and direction marks "
    "(U+200B to U+200F, U+2060 and U+FEFF)."
  </p>
  <Field label="Running time in seconds" inputmode="numeric" value={edit @joke.seconds} required/>
}
