// The form in which a speaker marks a joke, or names its set-up.
import editing { Draft }
import text_search
import widgets/combobox { Option }
import widgets/dialog
import ../../src/jokes { ListedJoke }
import ../../src/speeches { Speech }
import ../../src/wishes { Wishes }

pub view WishesButton(title: Str, on.press) {
  <button class="small" aria-label="Mark {title}" on.click={on.press()}>"Mark"</button>
}

pub view WishesDialog(speech: Speech, id: Text, on.close) {
  live jokes =
    speech.running_order + speech.reserves + speech.promising + speech.unheard + speech.weak

  joke = @jokes.first_where(it => it.id == id) else return

  <dialog.Dialog aria-label="Mark {joke.title}" on.close={on.close()}>
    <WishesForm
      joke={joke}
      others={options(@jokes).filter(it => it.value != id)}
      saved={speech.notes.get(id)?.wishes else Wishes {}}
      on.close={on.close()}
    />
  </dialog.Dialog>
}

// Jokes that share a title are told apart by how they begin.
fn options(jokes: [ListedJoke]) -> List<Option> {
  jokes.map(joke => {
    is_unique = jokes.count(other => other.title == joke.title) == 1
    Option {
      value: joke.id,
      label: if is_unique {
        joke.title
      } else {
        "{joke.title} ({joke.words.first_bytes(40).words().list().join(" ")}…)"
      },
    }
  })
}

view WishesForm(joke: ListedJoke, others: List<Option>, saved: Wishes, on.close) {
  var draft = Draft.of(saved)
  var typed = ""
  live matches =
    others.filter(it => text_search.contains(it.label, @typed)).sorted_by(it => it.label[..])

  <form
    edits={edit @draft}
    key={joke.id}
    on.submit={
      await Server.wishes.set(joke.id, form)
      on.close()
    }
  >
    <h2>{joke.title}</h2>
    <label>
      "Mark"
      <select value={edit @draft.mark} autofocus>
        <option value="">"No mark"</option>
        <option value="keep_in">"Keep in"</option>
        <option value="leave_out">"Leave out"</option>
      </select>
    </label>
    <p class="muted">"Kept jokes are taken first, in the order in which you marked them."</p>
    <div>
      <label>
        "Set-up"
        <combobox.SelectField
          value={edit @draft.set_up}
          options={@matches}
          saved={others.first_where(it => saved.set_up == it.value)}
          placeholder="None"
          style.width="100%"
          no_options="No other joke matches."
          on.search={@typed = value}
        />
      </label>
    </div>
    <p class="muted">
      "A joke that has a set-up is a callback, and is only told after it. Clear this to undo that."
    </p>
    <footer>
      <button type="button" on.click={on.close()}>"Cancel"</button>
      <button class="primary">"Save"</button>
    </footer>
  </form>
}
