// The form that sets how long a speech may be.
import editing { Draft }
import widgets/dialog
import ../../src/speeches { Length }
import ./layout { Field }

pub view SlotDialog(speaker_id: Text, saved: Length, on.close) {
  var draft = Draft.of(saved)

  <dialog.Dialog aria-label="How long is the slot?" on.close={on.close()}>
    <form
      edits={edit @draft}
      key={speaker_id}
      on.submit={
        await Server.speeches.set_slot(speaker_id, form)
        on.close()
      }
    >
      <h2>"How long is the slot?"</h2>
      <Field label="Minutes" inputmode="numeric" value={edit @draft.minutes} required autofocus/>
      <Field label="Seconds" inputmode="numeric" value={edit @draft.seconds} required/>
      <footer>
        <button type="button" on.click={on.close()}>"Cancel"</button>
        <button class="primary">"Save slot"</button>
      </footer>
    </form>
  </dialog.Dialog>
}
