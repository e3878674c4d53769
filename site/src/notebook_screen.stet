// All of one speaker's jokes.
import icons { Icon }
import extra/data_table { DataTable, FilterOption }
import ../../share/laughter { Standing }
import ../../src/jokes { ListedJoke }
import ./figures { clock }
import ./joke_forms { NewJokeDialog }
import ./layout { Shell }
import ./verdicts { Meter, Rooms, StandingBadge, standing_name }

view NotebookScreen(speaker_id: Text) at "/speakers/{speaker_id}/jokes" in Shell {
  live notebook = await Server.jokes.notebook(speaker_id)
  live speaker = @notebook.speaker
  live heading: Text = if @speaker.is_me { "Your jokes" } else { "{@speaker.name}'s jokes" }
  var is_adding = false

  <title>{@heading}</title>
  <header>
    <hgroup>
      <h1>{@heading}</h1>
      if @speaker.is_me { <p>"Only you and the coaches can see these."</p> }
    </hgroup>
    if @speaker.is_me {
      <button class="primary" on.click={@is_adding = true}>
        <Icon name={icons.plus}/>"New joke"
      </button>
    }
  </header>
  if @notebook.jokes.is_empty() {
    <p class="empty">"No jokes yet. Every Büttenrede starts with one."</p>
  } else {
    <JokeTable rows={@notebook.jokes}/>
  }
  if @is_adding { <NewJokeDialog on.close={@is_adding = false}/> }
}

view JokeTable(rows: List<ListedJoke>) {
  live standings = Standing.all.map(it => FilterOption { value: it.name, label: standing_name(it) })
  live columns = [
    data_table.column("title", "Joke", cell_class: "wrap", also_shows: ["words"]),
    data_table.column("verdict.standing", "Standing", options: @standings),
    data_table.column("verdict.hearings", "Tryouts", searchable: false),
    data_table.column("verdict.median", "Median", searchable: false),
    data_table.column("seconds", "Time", searchable: false),
  ]
  live table = data_table.table(rows, joke => joke.id, @columns)

  <DataTable table={@table} label="Jokes">
    view cell(joke, field) {
      match field {
        "title" => {
          <a class="row-link" href="/jokes/{joke.id}">{joke.title}</a>
          <small class="excerpt">{joke.words}</small>
        }
        "verdict.standing" => <StandingBadge standing={joke.verdict.standing}/>
        "verdict.hearings" => <Rooms hearings={joke.verdict.hearings}/>
        "verdict.median" => <Meter halves={joke.verdict.median}/>
        else => <span class="time">{clock(joke.seconds)}</span>
      }
    }
  </DataTable>
}
