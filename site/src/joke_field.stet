// A form's field for one of the speaker's jokes, or none.
import editing { Draft }
import widgets/combobox { Option }
import ../../src/jokes { ListedJoke }
import ../../src/speeches { Speech }
import ./search

pub fn all_jokes(speech: Speech) -> List<ListedJoke> {
  speech.running_order + speech.reserves + speech.promising + speech.unheard + speech.weak
}

// Jokes that share a title are told apart by how they begin.
pub fn options(jokes: [ListedJoke]) -> List<Option> {
  jokes.map(joke => {
    is_unique = jokes.count(other => other.title == joke.title) == 1
    Option {
      value: joke.id,
      label: if is_unique {
        joke.title
      } else {
        "{joke.title} ({joke.words.first_bytes(40).words().list().join(" ")}…)"
      },
    }
  })
}

pub view JokeField(label: Str, edit id: Draft<Text?>, saved: Text?, choices: List<Option>) {
  var typed = ""
  live matches =
    choices.filter(it => search.is_match(it.label, @typed)).sorted_by(it => it.label[..])

  <div>
    <label>
      {label}
      <combobox.SelectField
        id="joke-field"
        value={edit @id}
        options={@matches}
        saved={choices.first_where(it => saved == it.value)}
        placeholder="None"
        style.width="100%"
        no_options="No other joke matches."
        on.search={@typed = value}
      />
    </label>

    // A form's notice of a change elsewhere only finds a value's label in a select, and goes to the
    // last element that stands for the value. So this one is there just to name the joke.
    <select
      class="sr-only"
      tabindex="-1"
      aria-hidden="true"
      aria-label="Joke names"
      form-part={edit @id}
      on.focus={Window.focus("joke-field")}
    >
      <option value=""></option>
      for choice in choices key choice.value {
        <option value={choice.value}>{choice.label}</option>
      }
    </select>
  </div>
}
