// The form that sets how long a speech may be, and how long it waits for laughter.
import editing { Draft }
import widgets/dialog
import ../../share/slot { Length }
import ../../src/speeches
import ./layout { Field }

pub view SlotDialog(speaker_id: Text, saved: Length, on.close) {
  var draft = Draft.of(saved)

  <dialog.Dialog aria-label="How long is the slot?" on.close={on.close()}>
    <form
      edits={edit @draft}
      key={speaker_id}
      on.submit={
        await Server.speeches.set_slot(speaker_id, form)
        on.close()
      }
    >
      <h2>"How long is the slot?"</h2>
      <Field label="Minutes" inputmode="numeric" value={edit @draft.minutes} required autofocus/>
      <Field label="Seconds" inputmode="numeric" value={edit @draft.seconds} required/>
      <Field
        label="Seconds of laughter per point"
        inputmode="numeric"
        value={edit @draft.seconds_per_point}
        required
      />
      <p class="muted">"From 0 to 5. Each joke is followed by a pause of its median times this."</p>
      <footer>
        <button type="button" on.click={on.close()}>"Cancel"</button>
        <button class="primary">"Save slot"</button>
      </footer>
    </form>
  </dialog.Dialog>
}
