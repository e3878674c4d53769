// A speaker makes a joke a callback, by naming its set-up.
import calls { Edit, Seen }
import tasks
import test_tabs { BrowserTab, css }
import server/scenarios { wait }
import ../share/slot { Slot }
import ./class { Class }
import ./helpers {
  change_slot, choose_mark, details_of, drag_down, figures_on, order_on, reword, speech_of,
  type_slot,
}
import ./jokes
import ./main { play }
import ./wishes { Wishes }

with scenarios

test "no joke is both a callback and a set-up, and a set-up outlives its callbacks" {
  play(() => {
    class = Class()
    class.name_set_up("Kamelle", "Zoch")
    for (title, set_up, message) in [
      ("Dom", "Kamelle", "“Kamelle” is a callback, so it can't also be a set-up."),
      ("Zoch", "Tram", "This joke is the set-up for “Kamelle”, so it can't also be a callback."),
      ("Rhine", "Rhine", "A joke can't be its own set-up."),
    ] {
      expect class.name_set_up(title, set_up) fails e and e.message == message
    }

    expect class.delete("Zoch") fails e
      and e.message == "This joke is the set-up for “Kamelle”. Change or delete that first."
    class.delete("Kamelle")
    class.delete("Zoch")
    expect speech_of(class.ann).notes.is_empty()
  })
}

test "a set-up can be shared, changed and undone" {
  play(() => {
    class = Class()
    for title in ["Tram", "Kamelle"] { class.name_set_up(title, "Zoch") }
    expect class.told() == ["Zoch", "Kamelle", "Dom", "Tram"]
    class.name_set_up("Kamelle", "Dom")
    class.name_set_up("Tram", none)
    expect class.told() == ["Rhine", "Dom", "Kamelle", "Tram"]
  })
}

test "if a joke is named as a set-up while it's deleted or made a callback, only one of those is saved" {
  (is_deleting, naming_turn) = (each(true, false), each(0, 1))
  play(() => {
    Class { ann, ids, .. } = Class()
    naming = Server.wishes.set(ids["Kamelle"], Edit.of(Wishes {}, Wishes { set_up: ids["Zoch"] }))
    chaining = Server.wishes.set(ids["Zoch"], Edit.of(Wishes {}, Wishes { set_up: ids["Tram"] }))
    deleting = Server.jokes.delete(ids["Zoch"], Seen.of(details_of(ann, ids["Zoch"])))
    statuses = tasks.map_index(2, i => {
      if i == naming_turn { return ann.post_call(naming).status() }
      if is_deleting { ann.post_call(deleting).status() } else { ann.post_call(chaining).status() }
    })

    expect statuses.count(status => status == 200) == 1 and statuses.all(status => status < 500)
  })
}

fn choose_set_up(tab: BrowserTab, title: Str, set_up: Str) {
  tab.click("Mark {title}")
  tab.type("Set-up", set_up)
  tab.press("tab")
  tab.click("Save")
}

test "a callback brings its set-up, and stays after it when that's dragged" with test_tabs {
  set_time_limit(2m)
  play(() => {
    tab = Class().ann.open_tab("/")
    choose_set_up(tab, "Kamelle", "Zoch")
    expect order_on(tab) == ["Zoch", "Kamelle", "Dom", "Tram"]
    expect figures_on(tab) == ["5:00", "4:50", "0:10", "13.5"]
    expect tab.texts(css("#order .badge")) == ["Set-up", "Callback to Zoch"]

    // That's so even before the move has been saved.
    tab.set_network(:late_request(5s))
    drag_down(tab, "Zoch", 3)
    expect order_on(tab) == ["Dom", "Tram", "Zoch", "Kamelle"]
    tab.set_network(:ok)
    wait(15s)
    tab.reload()
    expect order_on(tab) == ["Dom", "Tram", "Zoch", "Kamelle"]

    choose_mark(tab, "Kamelle", "Keep in")
    type_slot(tab, "1", "10")
    expect order_on(tab) == ["Zoch", "Kamelle"]
    type_slot(tab, "1", "9")
    expect order_on(tab).is_empty() and tab.texts(css(".why")) == ["Kamelle doesn't fit."]
    choose_set_up(tab, "Kamelle", "")
    expect order_on(tab) == ["Kamelle"] and tab.texts(css(".badge")) == ["Kept in"]
  })
}

test "the screen says why a proven callback is missing" with test_tabs {
  set_time_limit(2m)
  play(() => {
    class = Class()
    class.name_set_up("Kamelle", "Zoch")
    tab = class.ann.open_tab("/")
    choose_mark(tab, "Zoch", "Leave out")
    expect order_on(tab) == ["Dom", "Rhine", "Tram"]
    expect figures_on(tab) == ["5:00", "4:50", "0:10", "12"]
    expect tab.texts(css(".why")) == ["Kamelle's set-up is left out."]

    choose_mark(tab, "Zoch", "No mark")
    reword(class.ann, class.ids["Zoch"], "It's long.")
    wait(15s)
    expect order_on(tab) == ["Dom", "Rhine", "Tram"]
    expect tab.texts(css(".why")) == ["Kamelle's set-up isn't proven."]

    choose_set_up(tab, "Dom", "Kamelle")
    expect tab.is_visible("“Kamelle” is a callback, so it can't also be a set-up.")
  })
}

test "it says why a callback whose set-up could be told is missing too" with test_tabs {
  (callback, slot, why) = each(
    ("Zoch", 600, "Zoch has a median of 0."),
    ("Dom", 190, "Other jokes make better use of the time than Dom."),
    ("Dom", 189, "Dom doesn't fit."),
  )
  play(() => {
    class = Class()
    class.name_set_up(callback, "Rhine")
    change_slot(class.ann, Slot.of(slot) else never)
    expect class.ann.open_tab("/").texts(css(".why")) == [why]
    class.mark(callback, :leave_out)
    expect class.ann.open_tab("/").texts(css(".why")) == ["{callback} is left out."]
  })
}
