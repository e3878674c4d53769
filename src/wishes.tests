import calls { Seen }
import server/scenarios
import ./jokes { details_of, reword }
import ./main { play }
import ./speeches { Class, change_slot, speech_of }

with scenarios

fn Class.wishes(self, title: Str) -> Wishes {
  speech_of(@ann).notes.get(@ids[title])?.wishes else Wishes {}
}

fn Class.mark(self, title: Str, mark: Marking?) {
  saved = @wishes(title)
  _ = @ann.send(Server.wishes.set(@ids[title], Edit.of(saved, Wishes { ..saved, mark })))
}

fn Class.delete(self, title: Str) {
  @ann.send(Server.jokes.delete(@ids[title], Seen.of(details_of(@ann, @ids[title]))))
}

fn Class.told(self) -> List<Text> { speech_of(@ann).running_order.map(joke => joke.title) }

test "kept jokes are taken in the order of their marks, and saving one again doesn't move it" {
  play(() => {
    class = Class()
    change_slot(class.ann, 120)
    for title in ["Dom", "Tram", "Dom"] { class.mark(title, :keep_in) }
    expect class.told() == ["Dom"]
    for mark in [Marking.leave_out, Marking.keep_in] { class.mark("Dom", mark) }
    expect class.told() == ["Kamelle", "Tram"]
  })
}

test "a mark isn't rewording, rewording keeps it, and it goes with its joke" {
  play(() => {
    class = Class()
    class.mark("Zoch", :keep_in)
    expect class.told() == ["Kamelle", "Zoch", "Dom", "Tram"]
    reword(class.ann, class.ids["Zoch"], "It's long.")
    expect class.wishes("Zoch").mark == :keep_in and not class.told().has("Zoch")
    class.delete("Zoch")
    expect speech_of(class.ann).notes.is_empty()
  })
}
