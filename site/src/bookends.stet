// The greeting and the farewell, above and below the running order.
import calls { Edit }
import editing { Draft }
import widgets/dialog
import ../../src/speeches { End, Speech }
import ../../src/state { Bookend }
import ./figures { clock }
import ./layout { Field }

pub table heading(end: End) -> Str {
  :greeting => "Greeting"
  :farewell => "Farewell"
}

pub view BookendRow(speech: Speech, end: End) {
  live saved = if end is :greeting { speech.greeting } else { speech.farewell }
  var is_writing = false

  <div class="bookend {end.name}">
    if @saved is some(bookend) {
      starts = if end is :greeting { 0 } else { speech.seconds - bookend.seconds }
      <div class="about">
        <strong>{heading(end)}</strong>
        <small class="time">"{clock(starts)} to {clock(starts + bookend.seconds)}"</small>
        <small class="excerpt">{bookend.words}</small>
      </div>
      if speech.speaker.is_me {
        <button class="small" aria-label="Change the {end.name}" on.click={@is_writing = true}>
          "Change"
        </button>
      }
    } else if speech.speaker.is_me {
      <button class="small" on.click={@is_writing = true}>"Write a {end.name}"</button>
    }
  </div>
  if @is_writing {
    <BookendDialog end={end} saved={@saved} on.close={@is_writing = false}/>
  }
}

view BookendDialog(end: End, saved: Bookend?, on.close) {
  var draft = Draft.of(saved).preset((edit new) => new.switch(true))

  fn remove() {
    shown = copy saved
    if await dialog.confirm("Remove the {end.name}?", accept: "Remove it", is_destructive: true) {
      _ = await Server.speeches.set_bookend(end, Edit.of(shown, none))
      await on.close()
    }
  }

  // Escape is easily pressed by mistake.
  fn ask_and_close() {
    is_sure = @draft.words.text() == (saved?.words else "")
      or await dialog.confirm(
        "Discard what you've typed?",
        accept: "Discard it",
        decline: "Keep writing",
        is_destructive: true,
      )
    if is_sure { await on.close() }
  }

  <dialog.AlertDialog aria-label={heading(end)} class="roomy" on.close={await ask_and_close()}>
    <form
      edits={edit @draft}
      key={end}
      on.submit={
        await Server.speeches.set_bookend(end, form)
        on.close()
      }
    >
      <h2>{heading(end)}</h2>
      <div>
        <label>
          "Wording" <textarea rows="5" value={edit @draft.words} required autofocus></textarea>
        </label>
      </div>
      <Field
        label="Running time in seconds"
        inputmode="numeric"
        value={edit @draft.seconds}
        required
      />
      <footer>
        if saved is not none {
          <button type="button" class="ghost" on.click={await remove()}>"Remove"</button>
        }
        <button type="button" on.click={on.close()}>"Cancel"</button>
        <button class="primary">"Save {end.name}"</button>
      </footer>
    </form>
  </dialog.AlertDialog>
}
