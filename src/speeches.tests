import tasks
import test_tabs { BrowserTab, css }
import server/scenarios { wait }
import ./class { Class, mixed_notebook }
import ./helpers {
  change_slot, figures_on, head_coach, hear, id_of, joined, order_on, reword, speech_of,
  three_past_tryouts, type_slot, write_bookend, write_joke,
}
import ./main { play }

with scenarios

test "a speaker sees the best speech for their slot, and what needs another airing" with test_tabs {
  play(() => {
    tab = Class(mixed_notebook).ann.open_tab("/")
    expect figures_on(tab) == ["5:00", "4:50", "0:10", "12"]
    expect order_on(tab) == ["Dom", "Rhine", "Tram"]
    expect tab.texts(css("#order .time")) == ["0:00 to 2:00", "2:00 to 3:10", "3:10 to 4:50"]
    expect tab.texts(css("#order .meter")) == ["4", "3", "5"]
    expect tab.texts(css("#promising a")) == ["Orden", "Köbes"]
    expect tab.texts(css("#promising .meter")) == ["4.5", "3"]
    expect tab.texts(css("#unheard a")) == ["Nubbel"]
    expect tab.texts(css("#reserves a")) == ["Bützje"]
    expect tab.texts(css("#weak a")) == ["Alt"]
    expect tab.attribute(css(".bar[title=Dom]"), "style") == "width: 40%; height: 80%;"
  })
}

test "the speech follows the slot, to the second" with test_tabs {
  play(() => {
    tab = Class(mixed_notebook).ann.open_tab("/")
    type_slot(tab, "4", "50")
    expect figures_on(tab) == ["4:50", "4:50", "0:00", "12"]
    type_slot(tab, "4", "49")
    expect figures_on(tab) == ["4:49", "3:40", "1:09", "9"]
    type_slot(tab, "1", "9")
    expect tab.is_visible("No proven joke both fits the slot and gets a laugh.")
    type_slot(tab, "30", "1")
    expect tab.is_visible("A slot lasts from one second to 30 minutes.")
  })
}

test "a reworded joke leaves the speech, on the coach's open screen too" with test_tabs {
  play(() => {
    Class { ann, coach, ids } = Class(mixed_notebook)
    tab = coach.open_tab("/speakers/{id_of(ann)}")
    reword(ann, ids["Tram"], "It's early.")
    wait(15s)

    // The other three run for 5:15. Rhine is worth as much as Bützje, and is shorter.
    expect order_on(tab) == ["Rhine", "Dom"]
    expect tab.texts(css("#unheard a")) == ["Tram", "Nubbel"]
  })
}

test "a joke whose third score is cleared leaves the speech, and needs another airing"
    with test_tabs {
  play(() => {
    Class { ann, coach, .. } = Class()
    sheet = coach.open_tab("/tryouts")
    sheet.click(css(".ticket strong", text: "Keller"))
    sheet.click("Clear Tram")
    tab = ann.open_tab("/")
    expect order_on(tab) == ["Dom", "Rhine", "Kamelle"]
    expect figures_on(tab) == ["5:00", "3:20", "1:40", "11.5"]
    expect tab.texts(css("#promising :is(a, .meter)")) == ["Tram", "4.5"]
    expect tab.texts(css("#reserves a")) == ["Zoch"]
  })
}

test "a coach can set a speaker's slot, but another speaker can't, or see their speech" {
  play(() => {
    (ann, bo) = (joined("ann"), joined("bo"))
    setting = Server.speeches.set_slot(id_of(ann), Edit.of(Length(300), Length(660)))
    asking = Server.speeches.suggested(id_of(ann))
    expect bo.send(setting) fails e and e.kind is :not_found
    expect bo.send(asking) fails e and e.kind is :not_found
    _ = head_coach().send(setting)
    expect ann.send(asking).slot == Length { minutes: 11, seconds: 0 }
  })
}

test "of two promising jokes with one median, the one that's nearer to being proven is first"
    with test_tabs {
  play(() => {
    (ann, coach) = (joined("ann"), head_coach())
    rooms = three_past_tryouts(coach)
    (tram, dom) = (write_joke(ann, "Tram"), write_joke(ann, "Dom"))
    for (room, id) in [(0, tram), (0, dom), (1, dom)] { hear(coach, rooms[room], id, 4) }
    expect ann.open_tab("/").texts(css("#promising a")) == ["Dom", "Tram"]
  })
}

test "with nothing set, a speech is packed to the second" with test_tabs {
  play(() => {
    tab = Class().ann.open_tab("/")
    expect order_on(tab) == ["Kamelle", "Rhine", "Dom", "Tram"]
    expect figures_on(tab) == ["5:00", "5:00", "0:00", "16.5"]
  })
}

// ## Time for laughter

test "each joke is followed by its pause, the last too" with test_tabs {
  play(() => {
    ann = Class().ann
    tab = ann.open_tab("/")
    tab.click("Change slot")
    tab.type("Seconds of laughter per point", "3")
    tab.click("Save slot")
    expect order_on(tab) == ["Kamelle", "Dom", "Tram"]
    expect figures_on(tab) == ["5:00", "4:31", "0:29", "13.5"]
    expect tab.texts(css("#order .time")) == ["0:00 to 0:10", "0:24 to 2:24", "2:36 to 4:16"]
    expect tab.attribute(css(".bar[title=Tram] + .pause"), "style") == "width: 5%;"
    type_slot(tab, "4", "30")
    expect figures_on(tab) == ["4:30", "3:38", "0:52", "12.5"]
  })
}

test "a speaker or a coach sets up to five seconds of laughter per point, and nobody else any" {
  play(() => {
    (ann, bo, coach) = (joined("ann"), joined("bo"), head_coach())
    for (person, seconds, status) in [
      (ann, 6, 400),
      (coach, 6, 400),
      (ann, -1, 400),
      (bo, 5, 404),
      (coach, 5, 200),
    ] {
      was = `{"minutes": 5, "seconds": 0, "seconds_per_point": 0}`
      now = was.replace("0}", "{seconds}}")
      body = "\{\"speaker_id\": \"{id_of(ann)}\", \"typed\": \{\"was\": {was}, \"now\": {now}}}"
      expect person.post("/_calls/speeches/set_slot", body).status() == status
      expect speech_of(ann).slot.seconds_per_point == if status == 200 { 5 } else { 0 }
    }
  })
}

// ## Greeting and farewell

fn type_bookend(tab: BrowserTab, end: End, words: Str, seconds: Str) {
  tab.click("Write a {end.name}")
  tab.type("Wording", words)
  tab.type("Running time in seconds", seconds)
  tab.click("Save {end.name}")
}

test "the screens count the greeting, the pauses and the farewell" with test_tabs {
  play(() => {
    Class { ann, coach, .. } = Class()
    tab = ann.open_tab("/")
    type_bookend(tab, :greeting, "Leev Jecke!", "20")
    type_bookend(tab, :farewell, "Kölle Alaaf!", "15")
    coachs = coach.open_tab("/speakers/{id_of(ann)}")
    coachs.click("Change slot")
    coachs.type("Seconds of laughter per point", "3")
    coachs.click("Save slot")
    wait(15s)

    for screen in [tab, coachs] {
      expect order_on(screen) == ["Kamelle", "Rhine", "Tram"]
      expect screen.texts(css(".time"))
        == ["0:00 to 0:20", "0:20 to 0:30", "0:44 to 1:54", "2:03 to 3:43", "3:58 to 4:13"]
      expect figures_on(screen) == ["5:00", "4:13", "0:47", "12.5"]
    }

    expect tab.count(css(".bars > div")) == 8
    expect tab.attribute(css(".bars > [title=Farewell]:last-child"), "style") == "width: 5%;"
    expect coachs.count(css(".bookend button")) == 0
    expect coach.open_tab("/").texts(css("td + td")) == ["5", "0", "12.5", "4:13 of 5:00"]

    tab.click("Read the script")
    expect tab.is_visible("3 jokes · 4:13")
    expect tab.texts(css("article > *")) == [
      "Greeting", "Leev Jecke!",
      "1. Kamelle", "The one about Kamelle.", "Pause for laughter: 14 seconds",
      "2. Rhine", "The one about Rhine.", "Pause for laughter: 9 seconds",
      "3. Tram", "The one about Tram.", "Pause for laughter: 15 seconds",
      "Farewell", "Kölle Alaaf!",
    ]
  })
}

test "the greeting and the farewell take their time from the slot, and never overrun it"
    with test_tabs {
  play(() => {
    ann = Class().ann
    write_bookend(ann, :greeting, 20)
    write_bookend(ann, :farewell, 15)
    change_slot(ann, 305, seconds_per_point: 3)
    tab = ann.open_tab("/")
    expect order_on(tab) == ["Kamelle", "Rhine", "Tram"]
    type_slot(tab, "5", "6")
    expect order_on(tab) == ["Kamelle", "Dom", "Tram"]
    expect figures_on(tab) == ["5:06", "5:06", "0:00", "13.5"]
    type_slot(tab, "0", "34")
    expect tab.is_visible("The greeting and the farewell would take 35 seconds, in a slot of 34.")
    tab.click("Cancel")
    type_slot(tab, "0", "35")
    expect figures_on(tab) == ["0:35", "0:35", "0:00", "0"]

    tab.click("Change the greeting")
    tab.type("Running time in seconds", "21")
    tab.click("Save greeting")
    expect tab.is_visible("The greeting and the farewell would take 36 seconds, in a slot of 35.")
    tab.click("Cancel")
    tab.click("Read the script")
    expect tab.texts(css("article > *")) == ["Greeting", "My greeting.", "Farewell", "My farewell."]
  })
}

test "a speaker with no jokes writes, changes and removes a farewell, within a joke's limits"
    with test_tabs {
  play(() => {
    tab = joined("ann").open_tab("/")
    type_bookend(tab, :farewell, "a".repeat(3_001), "601")
    expect tab.is_visible("Write it out, in up to 3,000 characters.")
    expect tab.is_visible("Enter from 1 to 600 seconds.")
    tab.click("Cancel")
    type_bookend(tab, :farewell, "Tschö!", "5")
    tab.click("Change the farewell")
    tab.type("Wording", "Alaaf!")
    tab.press("escape")
    tab.click("Keep writing")
    tab.click("Save farewell")
    expect tab.texts(css(".farewell small")) == ["0:00 to 0:05", "Alaaf!"]
    tab.click("Change the farewell")
    tab.click("Remove")
    tab.click("Remove it")
    expect figures_on(tab) == ["5:00", "0:00", "5:00", "0"]
      and not tab.is_visible("Read the script")
  })
}

test "a greeting or a farewell that shows as nothing is refused, as an empty one is"
    with test_tabs {
  end = each(End.greeting, End.farewell)
  play(() => {
    ann = joined("ann")
    tab = ann.open_tab("/")
    type_bookend(tab, end, "\u{ad} \u{feff}", "5")
    expect tab.texts(css(".field-error")) == ["Write it out, in up to 3,000 characters."]
    expect speech_of(ann).seconds == 0
  })
}

test "if a coach shortens the slot as the speaker writes a greeting, one of them is refused" {
  coachs_turn = each(0, 1)
  play(() => {
    (ann, coach) = (joined("ann"), head_coach())
    shortening = Server.speeches.set_slot(id_of(ann), Edit.of(Length(300), Length(60)))
    writing = Server.speeches.set_bookend(:greeting, Edit.of(none, Bookend {
      words: "Alaaf!",
      seconds: 61,
    }))

    saved = tasks.map_index(2, i => {
      reply = if i == coachs_turn { coach.post_call(shortening) } else { ann.post_call(writing) }
      reply.status() == 200
    })

    expect saved[0] != saved[1]
    expect speech_of(ann).spare_seconds == if saved[coachs_turn] { 60 } else { 239 }
  })
}
