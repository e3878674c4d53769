// The class that most scenes start from, in which Ann has tried out her jokes.
import server/scenarios { TestClient }
import ../share/laughter { Laughter }
import ./helpers {
  change_closer, change_wishes, delete_joke, head_coach, hear, joined, plan_tryout, speech_of,
  three_past_tryouts, wishes_of, write_joke,
}
import ./state { RunningTime, Title }
import ./wishes { Marking, Wishes }

// A title means the same joke in each notebook.
pub table Sample | title: Title | seconds: RunningTime | scores: List<Laughter> {
  tram           | "Tram"       | 100                  | [5, 5, 4]
  dom            | "Dom"        | 120                  | [4, 0, 4]
  rhine          | "Rhine"      | 70                   | [3, 3, 3]
  zoch           | "Zoch"       | 60                   | [0, 0, 1]
  kamelle        | "Kamelle"    | 10                   | [4, 4, 5, 5]
  nubbel         | "Nubbel"     | 30                   | []
  buetzje        | "Bützje"     | 125                  | [3, 5, 3]
  koebes         | "Köbes"      | 5                    | [3]
  orden          | "Orden"      | 5                    | [5, 4]
  alt            | "Alt"        | 5                    | [2, 3]
}

// In five minutes, the best are Kamelle, Rhine, Dom and Tram, for 16.5 points in 5:00.
const usual_notebook: List<Sample> = [:tram, :dom, :rhine, :zoch, :kamelle, :nubbel]

// This has jokes in every standing. In five minutes, the best are Tram, Dom and Rhine, for 12
// points in 4:50. Going by the mean would pick Bützje in place of Dom, and ignoring the tryouts
// would pick Orden.
pub const mixed_notebook: List<Sample> = [
  :tram, :dom, :rhine, :buetzje, :koebes, :orden, :alt, :nubbel,
]

// Ann and the head coach. `ids` has her jokes' ids by title, and the methods take titles too.
pub data Class { ann: TestClient, coach: TestClient, ids: Map<Text, Text> }

pub fn Class.new(notebook: [Sample] = usual_notebook) -> Class {
  (ann, coach) = (joined("ann"), head_coach())
  rooms = three_past_tryouts(coach) + [plan_tryout(coach, "Hof", -2)]
  var ids = Map<Text, Text>()
  for sample in notebook {
    id = write_joke(ann, sample.title, sample.seconds)
    for room, score in sample.scores { hear(coach, rooms[room], id, score) }
    ids[sample.title] = id
  }

  Class { ann, coach, ids }
}

pub fn Class.title_of(self, id: Str) -> Text {
  @ids.keys().first_where(title => @ids[title] == id) else never
}

pub fn Class.told(self) -> List<Text> { speech_of(@ann).running_order.map(joke => joke.title) }

pub fn Class.wishes(self, title: Str) -> Wishes { wishes_of(@ann, @ids[title]) }

pub fn Class.closer(self) -> Text? { @title_of(try speech_of(@ann).closer) }

pub fn Class.mark(self, title: Str, mark: Marking?) {
  change_wishes(@ann, @ids[title], Wishes { ..@wishes(title), mark })
}

pub fn Class.name_set_up(self, title: Str, set_up: Str?) {
  change_wishes(@ann, @ids[title], Wishes {
    ..@wishes(title),
    set_up: set_up.map(it => copy @ids[it]),
  })
}

pub fn Class.choose(self, title: Str?) { change_closer(@ann, title.map(it => copy @ids[it])) }

pub fn Class.delete(self, title: Str) { delete_joke(@ann, @ids[title]) }
