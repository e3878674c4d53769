// The form in which a speaker marks a joke.
import editing { Draft }
import icons { Icon }
import widgets/dialog
import ../../src/jokes { ListedJoke }
import ../../src/speeches { Speech }
import ../../src/wishes { Wishes }

pub view WishesButton(title: Str, on.press) {
  <button
    class="ghost small icon"
    aria-label="Mark {title}"
    title="Keep in or leave out"
    on.click={on.press()}
  >
    <Icon name={icons.sliders_horizontal}/>
  </button>
}

pub view WishesDialog(speech: Speech, id: Text, on.close) {
  live jokes =
    speech.running_order + speech.reserves + speech.promising + speech.unheard + speech.weak

  joke = @jokes.first_where(it => it.id == id) else return

  <dialog.Dialog aria-label="Mark {joke.title}" on.close={on.close()}>
    <WishesForm
      joke={joke}
      saved={speech.notes.get(id)?.wishes else Wishes {}}
      on.close={on.close()}
    />
  </dialog.Dialog>
}

view WishesForm(joke: ListedJoke, saved: Wishes, on.close) {
  var draft = Draft.of(saved)

  <form
    edits={edit @draft}
    key={joke.id}
    on.submit={
      await Server.wishes.set(joke.id, form)
      on.close()
    }
  >
    <h2>{joke.title}</h2>
    <label>
      "Mark"
      <select value={edit @draft.mark} autofocus>
        <option value="">"No mark"</option>
        <option value="keep_in">"Keep in"</option>
        <option value="leave_out">"Leave out"</option>
      </select>
    </label>
    <p class="muted">"Kept jokes are taken first, in the order in which you marked them."</p>
    <footer>
      <button type="button" on.click={on.close()}>"Cancel"</button>
      <button class="primary">"Save"</button>
    </footer>
  </form>
}
