// The form in which a speaker marks a joke, or names its set-up.
import editing { Draft }
import widgets/combobox { Option }
import widgets/dialog
import ../../src/jokes { ListedJoke }
import ../../src/speeches { Speech }
import ../../src/wishes { Wishes }
import ./joke_field { JokeField, all_jokes, options }

pub view WishesButton(title: Str, on.press) {
  <button class="small" aria-label="Mark {title}" on.click={on.press()}>"Mark"</button>
}

pub view WishesDialog(speech: Speech, id: Text, on.close) {
  live jokes = all_jokes(speech)

  joke = @jokes.first_where(it => it.id == id) else return

  <dialog.Dialog aria-label="Mark {joke.title}" on.close={on.close()}>
    <WishesForm
      joke={joke}
      others={options(@jokes).filter(it => it.value != id)}
      saved={speech.notes.get(id)?.wishes else Wishes {}}
      on.close={on.close()}
    />
  </dialog.Dialog>
}

view WishesForm(joke: ListedJoke, others: List<Option>, saved: Wishes, on.close) {
  var draft = Draft.of(saved)

  <form
    edits={edit @draft}
    key={joke.id}
    on.submit={
      await Server.wishes.set(joke.id, form)
      on.close()
    }
  >
    <h2>{joke.title}</h2>
    <label>
      "Mark"
      <select value={edit @draft.mark} autofocus>
        <option value="">"No mark"</option>
        <option value="keep_in">"Keep in"</option>
        <option value="leave_out">"Leave out"</option>
      </select>
    </label>
    <p class="muted">"Kept jokes are taken first, in the order in which you marked them."</p>
    <JokeField label="Set-up" id={edit @draft.set_up} saved={saved.set_up} choices={others}/>
    <p class="muted">
      "A joke that has a set-up is a callback, and is only told after it. Clear this to undo that."
    </p>
    <footer>
      <button type="button" on.click={on.close()}>"Cancel"</button>
      <button class="primary">"Save"</button>
    </footer>
  </form>
}
