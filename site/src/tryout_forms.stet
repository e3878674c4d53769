// The forms in which a coach plans a tryout, changes it or calls it off.
import calls
import editing { Draft }
import router
import widgets/dialog
import ../../src/tryouts { Evening }
import ./layout { Field }

pub view NewTryoutDialog(on.close) {
  var draft = Draft<Evening>.blank()

  <dialog.Dialog aria-label="Plan a tryout" on.close={on.close()}>
    <form
      edits={edit @draft}
      key={1}
      on.submit={
        _ = await Server.tryouts.plan(form)
        on.close()
      }
    >
      <h2>"Plan a tryout"</h2>
      <TryoutFields tryout={edit @draft} on.cancel={on.close()}/>
    </form>
  </dialog.Dialog>
}

pub view ChangeTryoutDialog(id: Text, saved: Evening, on.close) {
  var draft = Draft.of(saved)

  <dialog.Dialog aria-label="Change this tryout" on.close={on.close()}>
    <form
      edits={edit @draft}
      key={id}
      on.submit={
        await Server.tryouts.change(id, form)
        on.close()
      }
    >
      <h2>"Change this tryout"</h2>
      <TryoutFields tryout={edit @draft} on.cancel={on.close()}/>
    </form>
  </dialog.Dialog>
}

view TryoutFields(edit tryout: Draft<Evening>, on.cancel) {
  <Field label="Room" value={edit @tryout.room} required autofocus/>
  <Field label="Date" type="date" value={edit @tryout.day} required/>
  <Field label="Starts at" type="time" value={edit @tryout.starts} required/>
  <footer>
    <button type="button" on.click={on.cancel()}>"Cancel"</button>
    <button class="primary">"Save tryout"</button>
  </footer>
}

pub view CallOffButton(id: Text, saved: Evening) {
  live decision = calls.deciding_on(saved)

  fn call_off() {
    question = "Call off the tryout at {saved.room}?"
    if not await dialog.confirm(question, accept: "Call it off", is_destructive: true) { return }
    await Server.tryouts.call_off(id, @decision.seen)
    router.replace("/tryouts")
  }

  <button class="ghost" on.click={await call_off()}>"Call off"</button>
}
