// A speaker chooses the joke that ends their speech.
import calls { Edit }
import tasks
import test_tabs { css, role }
import server/scenarios { wait }
import ./class { Class }
import ./helpers {
  change_slot, choose_closer, choose_mark, closer_on, drag_down, figures_on, order_on, reword,
  speech_of, type_slot, write_bookend,
}
import ./main { play }
import ./speeches
import ./wishes { Wishes }

with scenarios

test "choosing a closer isn't rewording, rewording keeps it, and it goes with its joke" {
  play(() => {
    class = Class()
    class.choose("Kamelle")
    expect speech_of(class.ann).running_order
      .any(joke => joke.title == "Kamelle" and joke.verdict.hearings == 4)
    reword(class.ann, class.ids["Kamelle"], "It's sweet.")
    speech = speech_of(class.ann)
    expect class.told() == ["Dom", "Rhine", "Tram"]
      and (speech.laughter, speech.seconds) == (24, 290)
    class.delete("Nubbel")
    expect class.closer() == "Kamelle"
    class.delete("Kamelle")
    expect class.closer() is none
  })
}

test "a set-up can't be the closer, even while its callback is out, nor the closer a set-up" {
  play(() => {
    class = Class()
    class.name_set_up("Nubbel", "Tram")
    class.choose("Dom")
    before = speech_of(class.ann)
    expect class.choose("Tram") fails e
      and e.message == "“Tram” is the set-up for “Nubbel”, so it can't come last."
    expect class.name_set_up("Rhine", "Dom") fails e
      and e.message == "“Dom” is your closer, so no callback can come after it."
    expect speech_of(class.ann) == before

    class.name_set_up("Nubbel", none)
    class.choose("Tram")
    class.name_set_up("Rhine", "Dom")
    expect class.closer() == "Tram"
  })
}

test "if a joke is chosen as the closer while it's named as a set-up, only one of those is saved" {
  choosing_turn = each(0, 1)
  play(() => {
    class = Class()
    Class { ann, ids, .. } = class
    choosing = Server.wishes.set_closer(Edit.of(none, ids["Zoch"]))
    naming = Server.wishes.set(ids["Kamelle"], Edit.of(Wishes {}, Wishes { set_up: ids["Zoch"] }))
    statuses = tasks.map_index(2, i => {
      if i == choosing_turn {
        ann.post_call(choosing).status()
      } else {
        ann.post_call(naming).status()
      }
    })

    expect statuses.count(status => status == 200) == 1 and statuses.all(status => status < 500)
    expect (class.closer() == "Zoch") == (statuses[choosing_turn] == 200)
  })
}

test "a speaker chooses a closer, then another, and then none" with test_tabs {
  play(() => {
    tab = Class().ann.open_tab("/")
    first = order_on(tab)
    expect first == ["Kamelle", "Rhine", "Dom", "Tram"] and closer_on(tab).is_empty()
    choose_closer(tab, "Tram")
    expect order_on(tab) == first and closer_on(tab) == ["Your closer is Tram.", "Tram"]

    choose_closer(tab, "Kamelle")
    expect order_on(tab) == ["Tram", "Rhine", "Dom", "Kamelle"]
    expect tab.texts(css(".time"))
      == ["0:00 to 1:40", "1:40 to 2:50", "2:50 to 4:50", "4:50 to 5:00"]
    expect figures_on(tab) == ["5:00", "5:00", "0:00", "16.5"]
    expect closer_on(tab) == ["Your closer is Kamelle.", "Kamelle"]
    expect tab.texts(css(".badge")) == ["Closer"]

    tab.click("Change the closer")
    tab.click("No closer")
    expect order_on(tab) == first and closer_on(tab).is_empty()
  })
}

test "the closer stays last as jokes are added, dragged and put back in the suggested order"
    with test_tabs {
  set_time_limit(2m)
  play(() => {
    tab = Class().ann.open_tab("/")
    type_slot(tab, "4", "0")
    drag_down(tab, "Kamelle", 2)
    expect order_on(tab) == ["Dom", "Tram", "Kamelle"]
    choose_closer(tab, "Kamelle")
    type_slot(tab, "5", "0")
    expect order_on(tab) == ["Dom", "Tram", "Rhine", "Kamelle"]
    expect not tab.is_visible("Move Kamelle")

    // That's so even before the move has been saved.
    tab.set_network(:late_request(5s))
    drag_down(tab, "Tram", 3)
    expect order_on(tab) == ["Dom", "Rhine", "Tram", "Kamelle"]
    tab.set_network(:ok)
    wait(15s)
    tab.reload()
    expect order_on(tab) == ["Dom", "Rhine", "Tram", "Kamelle"]

    tab.click("Reset order")
    expect order_on(tab) == ["Tram", "Rhine", "Dom", "Kamelle"]
    expect closer_on(tab) == ["Your closer is Kamelle.", "Kamelle"]
  })
}

test "if the others were dragged, a joke that stops being the closer stays last" with test_tabs {
  set_time_limit(2m)
  play(() => {
    tab = Class().ann.open_tab("/")
    choose_closer(tab, "Rhine")
    expect order_on(tab) == ["Tram", "Dom", "Kamelle", "Rhine"]
    drag_down(tab, "Tram", 1)
    expect order_on(tab) == ["Dom", "Tram", "Kamelle", "Rhine"]
    tab.click("Change the closer")
    tab.click("No closer")
    expect order_on(tab) == ["Dom", "Tram", "Kamelle", "Rhine"] and closer_on(tab).is_empty()
    tab.click("Reset order")
    expect order_on(tab) == ["Kamelle", "Rhine", "Dom", "Tram"]
  })
}

test "an order that's sent can't move the closer, which goes back to its place once it's undone" {
  play(() => {
    class = Class()
    class.choose("Rhine")
    order = ["Dom", "Rhine", "Tram"].map(title => copy class.ids[title])
    class.ann.send(Server.speeches.set_order(order))
    expect class.told() == ["Dom", "Tram", "Kamelle", "Rhine"]
    class.choose(none)
    expect class.told() == ["Dom", "Rhine", "Tram", "Kamelle"]
  })
}

test "the starts, the chart and the script follow the closer, whenever it's picked" with test_tabs {
  play(() => {
    ann = Class().ann
    write_bookend(ann, :greeting, 20)
    write_bookend(ann, :farewell, 15)
    change_slot(ann, 300, seconds_per_point: 3)
    tab = ann.open_tab("/")
    choose_closer(tab, "Rhine")
    expect order_on(tab) == ["Tram", "Kamelle", "Rhine"]
    expect tab.texts(css(".time"))
      == ["0:00 to 0:20", "0:20 to 2:00", "2:15 to 2:25", "2:39 to 3:49", "3:58 to 4:13"]
    expect figures_on(tab) == ["5:00", "4:13", "0:47", "12.5"]
    expect [1, 2, 4, 6, 8].map(n => tab.attribute(css(".bars > :nth-child({n})"), "title") else "")
      == ["Greeting", "Tram", "Kamelle", "Rhine", "Farewell"]
    tab.click("Read the script")
    expect tab.texts(css("h2")) == ["Greeting", "1. Tram", "2. Kamelle", "3. Rhine", "Farewell"]

    tab.click("Back")
    type_slot(tab, "5", "6")
    expect order_on(tab) == ["Kamelle", "Dom", "Tram"]
    expect closer_on(tab) == ["Your closer, Rhine, isn't in the speech.", "Rhine"]
    type_slot(tab, "5", "0")
    expect order_on(tab) == ["Tram", "Kamelle", "Rhine"]
    expect closer_on(tab) == ["Your closer is Rhine.", "Rhine"]
  })
}

test "choosing a closer doesn't get it picked, and marking it keeps the choice" with test_tabs {
  play(() => {
    tab = Class().ann.open_tab("/")
    for title in ["Nubbel", "Zoch"] {
      choose_closer(tab, title)
      expect order_on(tab) == ["Kamelle", "Rhine", "Dom", "Tram"]
      expect closer_on(tab) == ["Your closer, {title}, isn't in the speech.", title]
    }

    choose_mark(tab, "Zoch", "Keep in")
    expect order_on(tab) == ["Tram", "Dom", "Kamelle", "Zoch"]
    expect figures_on(tab) == ["5:00", "4:50", "0:10", "13.5"]
    choose_mark(tab, "Zoch", "Leave out")
    expect order_on(tab) == ["Kamelle", "Rhine", "Dom", "Tram"]
    expect closer_on(tab) == ["Your closer, Zoch, isn't in the speech.", "Zoch"]
  })
}

test "on a phone, a callback can close the speech, and its set-up is refused with the reason"
    with test_tabs {
  set_time_limit(2m)
  play(() => {
    class = Class()
    class.name_set_up("Kamelle", "Zoch")
    tab = class.ann.open_tab("/")
    tab.resize(360, 740)
    for (button, title) in [("Choose a closer", "Kamelle"), ("Change the closer", "Zoch")] {
      tab.click(button)
      tab.click(role(:field, "Closer"))
      tab.click(css("[role=option]", text: title))
      tab.click("Save closer")
    }

    expect tab.is_visible("“Zoch” is the set-up for “Kamelle”, so it can't come last.")
    tab.click("Cancel")
    expect order_on(tab) == ["Tram", "Zoch", "Dom", "Kamelle"]
    expect closer_on(tab) == ["Your closer is Kamelle.", "Kamelle"]
    expect not tab.overflows_horizontally(css("main"))
  })
}
