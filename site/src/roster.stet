// The coaches' table of how far along each speaker is.
import avatar { Avatar }
import extra/data_table { DataTable }
import ../../src/home { Progress }
import ./figures { clock, points }

pub view Roster(speakers: List<Progress>) {
  <title>"The class"</title>
  <header>
    <hgroup>
      <h1>"The class"</h1><p>"How close each speaker is to a full slot of proven jokes."</p>
    </hgroup>
    <a class="button primary" href="/tryouts">"Score a tryout"</a>
  </header>
  if speakers.is_empty() {
    <p class="empty">"Speakers appear here once they've written a joke."</p>
  } else {
    <ProgressTable speakers={speakers}/>
  }
}

view ProgressTable(speakers: List<Progress>) {
  live columns = [
    data_table.column("name", "Speaker"),
    data_table.column("proven", "Proven", searchable: false),
    data_table.column("promising", "Promising", searchable: false),
    data_table.column("laughter", "Laughter points", searchable: false),
    data_table.column("filled", "Slot filled", searchable: false),
  ]
  live table = data_table.table(speakers, speaker => speaker.id, @columns)

  <DataTable table={@table} label="Speakers">
    view cell(speaker, field) {
      match field {
        "name" => <span class="row">
          <Avatar name={speaker.name}/>
          <a class="row-link" href="/speakers/{speaker.id}">{speaker.name}</a>
        </span>
        "laughter" => "{points(speaker.laughter)}"
        "filled" => <span class="filled">
          <progress aria-label="Slot filled" max="100" value={speaker.filled}></progress>
          "{clock(speaker.seconds)} of {clock(speaker.slot)}"
        </span>
        else => "{@table.cell_text(speaker, field)}"
      }
    }
  </DataTable>
}
