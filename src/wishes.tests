import calls { Seen }
import tasks
import test_tabs { BrowserTab, css, role }
import server/scenarios { wait }
import ./class { Class }
import ./helpers {
  change_closer, change_slot, choose_closer, choose_mark, details_of, drag_down, figures_on, hear,
  id_of, joined, order_on, plan_tryout, reword, speech_of, type_slot, write_bookend, write_joke,
  write_words,
}
import ./history
import ./jokes
import ./main { play }
import ./speeches { End }
import ./state { Slot }

with scenarios

test "kept jokes are taken in the order of their marks, and saving one again doesn't move it" {
  play(() => {
    class = Class()
    change_slot(class.ann, 120)
    for title in ["Dom", "Tram", "Dom"] { class.mark(title, :keep_in) }
    expect class.told() == ["Dom"]
    for mark in [Marking.leave_out, Marking.keep_in] { class.mark("Dom", mark) }
    expect class.told() == ["Kamelle", "Tram"]
  })
}

test "a mark isn't rewording, rewording keeps it, and it goes with its joke" {
  play(() => {
    class = Class()
    class.mark("Zoch", :keep_in)
    expect class.told() == ["Kamelle", "Zoch", "Dom", "Tram"]
    reword(class.ann, class.ids["Zoch"], "It's long.")
    expect class.wishes("Zoch").mark == :keep_in and not class.told().has("Zoch")
    class.delete("Zoch")
    expect speech_of(class.ann).notes.is_empty()
  })
}

test "a speaker leaves out her best joke and keeps in a flop, and then thinks again"
    with test_tabs {
  play(() => {
    tab = Class().ann.open_tab("/")
    choose_mark(tab, "Tram", "Leave out")
    choose_mark(tab, "Zoch", "Keep in")
    expect order_on(tab) == ["Dom", "Zoch", "Rhine", "Kamelle"]
    expect figures_on(tab) == ["5:00", "4:20", "0:40", "11.5"]
    expect tab.texts(css("#reserves :is(a, .badge)")) == ["Tram", "Left out"]
    expect tab.texts(css("#order li:nth-child(2) .badge")) == ["Kept in"]
    for title in ["Tram", "Zoch"] { choose_mark(tab, title, "No mark") }
    expect order_on(tab) == ["Kamelle", "Rhine", "Dom", "Tram"] and tab.count(css(".badge")) == 0
  })
}

test "the screen says why a kept joke is missing, and its mark stays" with test_tabs {
  play(() => {
    tab = Class().ann.open_tab("/")
    for title in ["Nubbel", "Dom", "Tram", "Rhine"] { choose_mark(tab, title, "Keep in") }
    type_slot(tab, "3", "20")
    expect order_on(tab) == ["Dom", "Rhine", "Kamelle"]
    expect figures_on(tab) == ["3:20", "3:20", "0:00", "11.5"]
    expect tab.texts(css(".why")) == ["Nubbel isn't proven.", "Tram doesn't fit."]
    type_slot(tab, "5", "0")
    expect order_on(tab) == ["Kamelle", "Rhine", "Dom", "Tram"]
    expect tab.count(css(".badge", text: "Kept in")) == 4
    expect tab.texts(css(".why")) == ["Nubbel isn't proven."]
  })
}

test "weak and promising jokes can be marked too, and stay on their lists" with test_tabs {
  play(() => {
    Class { ann, coach, .. } = Class()
    garten = plan_tryout(coach, "Garten", -3)
    hear(coach, garten, write_joke(ann, "Alt"), 1)
    hear(coach, garten, write_joke(ann, "Köbes"), 4)
    tab = ann.open_tab("/")
    choose_mark(tab, "Alt", "Keep in")
    choose_mark(tab, "Köbes", "Leave out")
    for screen in [tab, coach.open_tab("/speakers/{id_of(ann)}")] {
      expect screen.texts(css("#weak :is(a, .badge, .why)"))
        == ["Alt", "Kept in", "Alt isn't proven."]
      expect screen.texts(css("#promising :is(a, .badge, .why)")) == ["Köbes", "Left out"]
    }
  })
}

// ## Callbacks

test "no joke is both a callback and a set-up, and a set-up outlives its callbacks" {
  play(() => {
    class = Class()
    class.name_set_up("Kamelle", "Zoch")
    for (title, set_up, message) in [
      ("Dom", "Kamelle", "“Kamelle” is a callback, so it can't also be a set-up."),
      ("Zoch", "Tram", "This joke is the set-up for “Kamelle”, so it can't also be a callback."),
      ("Rhine", "Rhine", "A joke can't be its own set-up."),
    ] {
      expect class.name_set_up(title, set_up) fails e and e.message == message
    }

    expect class.delete("Zoch") fails e
      and e.message == "This joke is the set-up for “Kamelle”. Change or delete that first."
    class.delete("Kamelle")
    class.delete("Zoch")
    expect speech_of(class.ann).notes.is_empty()
  })
}

test "a set-up can be shared, changed and undone" {
  play(() => {
    class = Class()
    for title in ["Tram", "Kamelle"] { class.name_set_up(title, "Zoch") }
    expect class.told() == ["Zoch", "Kamelle", "Dom", "Tram"]
    class.name_set_up("Kamelle", "Dom")
    class.name_set_up("Tram", none)
    expect class.told() == ["Rhine", "Dom", "Kamelle", "Tram"]
  })
}

test "if a joke is named as a set-up while it's deleted or made a callback, only one of those is saved" {
  (is_deleting, naming_turn) = (each(true, false), each(0, 1))
  play(() => {
    Class { ann, ids, .. } = Class()
    naming = Server.wishes.set(ids["Kamelle"], Edit.of(Wishes {}, Wishes { set_up: ids["Zoch"] }))
    chaining = Server.wishes.set(ids["Zoch"], Edit.of(Wishes {}, Wishes { set_up: ids["Tram"] }))
    deleting = Server.jokes.delete(ids["Zoch"], Seen.of(details_of(ann, ids["Zoch"])))
    statuses = tasks.map_index(2, i => {
      if i == naming_turn { return ann.post_call(naming).status() }
      if is_deleting { ann.post_call(deleting).status() } else { ann.post_call(chaining).status() }
    })

    expect statuses.count(status => status == 200) == 1 and statuses.all(status => status < 500)
  })
}

fn choose_set_up(tab: BrowserTab, title: Str, set_up: Str) {
  tab.click("Mark {title}")
  tab.type("Set-up", set_up)
  tab.press("tab")
  tab.click("Save")
}

test "a callback brings its set-up, and stays after it when that's dragged" with test_tabs {
  set_time_limit(2m)
  play(() => {
    tab = Class().ann.open_tab("/")
    choose_set_up(tab, "Kamelle", "Zoch")
    expect order_on(tab) == ["Zoch", "Kamelle", "Dom", "Tram"]
    expect figures_on(tab) == ["5:00", "4:50", "0:10", "13.5"]
    expect tab.texts(css("#order .badge")) == ["Set-up", "Callback to Zoch"]

    // That's so even before the move has been saved.
    tab.set_network(:late_request(5s))
    tab.click(css("#order li:first-child button:first-child"))
    for key in ["down", "down", "down", "enter"] { tab.press(key) }
    expect order_on(tab) == ["Dom", "Tram", "Zoch", "Kamelle"]
    tab.set_network(:ok)
    wait(15s)
    tab.reload()
    expect order_on(tab) == ["Dom", "Tram", "Zoch", "Kamelle"]

    choose_mark(tab, "Kamelle", "Keep in")
    type_slot(tab, "1", "10")
    expect order_on(tab) == ["Zoch", "Kamelle"]
    type_slot(tab, "1", "9")
    expect order_on(tab).is_empty() and tab.texts(css(".why")) == ["Kamelle doesn't fit."]
    choose_set_up(tab, "Kamelle", "")
    expect order_on(tab) == ["Kamelle"] and tab.texts(css(".badge")) == ["Kept in"]
  })
}

test "the screen says why a proven callback is missing" with test_tabs {
  set_time_limit(2m)
  play(() => {
    class = Class()
    class.name_set_up("Kamelle", "Zoch")
    tab = class.ann.open_tab("/")
    choose_mark(tab, "Zoch", "Leave out")
    expect order_on(tab) == ["Dom", "Rhine", "Tram"]
    expect figures_on(tab) == ["5:00", "4:50", "0:10", "12"]
    expect tab.texts(css(".why")) == ["Kamelle's set-up is left out."]

    choose_mark(tab, "Zoch", "No mark")
    reword(class.ann, class.ids["Zoch"], "It's long.")
    wait(15s)
    expect order_on(tab) == ["Dom", "Rhine", "Tram"]
    expect tab.texts(css(".why")) == ["Kamelle's set-up isn't proven."]

    choose_set_up(tab, "Dom", "Kamelle")
    expect tab.is_visible("“Kamelle” is a callback, so it can't also be a set-up.")
  })
}

test "it says why a callback whose set-up could be told is missing too" with test_tabs {
  (callback, slot, why) = each(
    ("Zoch", 600, "Zoch has a median of 0."),
    ("Dom", 190, "Other jokes make better use of the time than Dom."),
    ("Dom", 189, "Dom doesn't fit."),
  )
  play(() => {
    class = Class()
    class.name_set_up(callback, "Rhine")
    change_slot(class.ann, Slot.of(slot) else never)
    expect class.ann.open_tab("/").texts(css(".why")) == [why]
    class.mark(callback, :leave_out)
    expect class.ann.open_tab("/").texts(css(".why")) == ["{callback} is left out."]
  })
}

test "on a phone, a speaker taps the set-up that she means, though another has its title"
    with test_tabs {
  set_time_limit(2m)
  play(() => {
    class = Class()
    _ = write_words(class.ann, "Zoch", "It's long.")
    second = write_words(class.ann, "Zoch", "It's\nloud.")
    tab = class.ann.open_tab("/")
    tab.resize(360, 740)
    tab.click("Mark Kamelle")
    tab.click("Set-up")
    tab.click(css("[role=option]", text: "Zoch (It's loud.…)"))
    tab.click("Save")
    expect class.wishes("Kamelle").set_up == second
  })
}

// ## The closer

test "choosing a closer isn't rewording, rewording keeps it, and it goes with its joke" {
  play(() => {
    class = Class()
    class.choose("Kamelle")
    expect speech_of(class.ann).running_order
      .any(joke => joke.title == "Kamelle" and joke.verdict.hearings == 4)
    reword(class.ann, class.ids["Kamelle"], "It's sweet.")
    speech = speech_of(class.ann)
    expect class.told() == ["Dom", "Rhine", "Tram"]
      and (speech.laughter, speech.seconds) == (24, 290)
    class.delete("Nubbel")
    expect class.closer() == "Kamelle"
    class.delete("Kamelle")
    expect class.closer() is none
  })
}

test "a set-up can't be the closer, even while its callback is out, nor the closer a set-up" {
  play(() => {
    class = Class()
    class.name_set_up("Nubbel", "Tram")
    class.choose("Dom")
    before = speech_of(class.ann)
    expect class.choose("Tram") fails e
      and e.message == "“Tram” is the set-up for “Nubbel”, so it can't come last."
    expect class.name_set_up("Rhine", "Dom") fails e
      and e.message == "“Dom” is your closer, so no callback can come after it."
    expect speech_of(class.ann) == before

    class.name_set_up("Nubbel", none)
    class.choose("Tram")
    class.name_set_up("Rhine", "Dom")
    expect class.closer() == "Tram"
  })
}

test "if a joke is chosen as the closer while it's named as a set-up, only one of those is saved" {
  choosing_turn = each(0, 1)
  play(() => {
    class = Class()
    Class { ann, ids, .. } = class
    choosing = Server.wishes.set_closer(Edit.of(none, ids["Zoch"]))
    naming = Server.wishes.set(ids["Kamelle"], Edit.of(Wishes {}, Wishes { set_up: ids["Zoch"] }))
    statuses = tasks.map_index(2, i => {
      if i == choosing_turn {
        ann.post_call(choosing).status()
      } else {
        ann.post_call(naming).status()
      }
    })

    expect statuses.count(status => status == 200) == 1 and statuses.all(status => status < 500)
    expect (class.closer() == "Zoch") == (statuses[choosing_turn] == 200)
  })
}

// The line about the closer, and then each joke that has its badge.
fn closer_on(tab: BrowserTab) -> List<Text> {
  tab.texts(css("#closer p")) + tab.texts(css("li:has(.badge.primary) a"))
}

test "a speaker chooses a closer, then another, and then none" with test_tabs {
  play(() => {
    tab = Class().ann.open_tab("/")
    first = order_on(tab)
    expect first == ["Kamelle", "Rhine", "Dom", "Tram"] and closer_on(tab).is_empty()
    choose_closer(tab, "Tram")
    expect order_on(tab) == first and closer_on(tab) == ["Your closer is Tram.", "Tram"]

    choose_closer(tab, "Kamelle")
    expect order_on(tab) == ["Tram", "Rhine", "Dom", "Kamelle"]
    expect tab.texts(css(".time"))
      == ["0:00 to 1:40", "1:40 to 2:50", "2:50 to 4:50", "4:50 to 5:00"]
    expect figures_on(tab) == ["5:00", "5:00", "0:00", "16.5"]
    expect closer_on(tab) == ["Your closer is Kamelle.", "Kamelle"]
    expect tab.texts(css(".badge")) == ["Closer"]

    tab.click("Change the closer")
    tab.click("No closer")
    expect order_on(tab) == first and closer_on(tab).is_empty()
  })
}

test "the closer stays last as jokes are added, dragged and put back in the suggested order"
    with test_tabs {
  set_time_limit(2m)
  play(() => {
    tab = Class().ann.open_tab("/")
    type_slot(tab, "4", "0")
    tab.click("Move Kamelle")
    for key in ["down", "down", "enter"] { tab.press(key) }
    expect order_on(tab) == ["Dom", "Tram", "Kamelle"]
    choose_closer(tab, "Kamelle")
    type_slot(tab, "5", "0")
    expect order_on(tab) == ["Dom", "Tram", "Rhine", "Kamelle"]
    expect not tab.is_visible("Move Kamelle")

    // That's so even before the move has been saved.
    tab.set_network(:late_request(5s))
    tab.click("Move Tram")
    for key in ["down", "down", "down", "enter"] { tab.press(key) }
    expect order_on(tab) == ["Dom", "Rhine", "Tram", "Kamelle"]
    tab.set_network(:ok)
    wait(15s)
    tab.reload()
    expect order_on(tab) == ["Dom", "Rhine", "Tram", "Kamelle"]

    tab.click("Reset order")
    expect order_on(tab) == ["Tram", "Rhine", "Dom", "Kamelle"]
    expect closer_on(tab) == ["Your closer is Kamelle.", "Kamelle"]
  })
}

test "an order that's sent can't move the closer, which goes back to its place once it's undone" {
  play(() => {
    class = Class()
    class.choose("Rhine")
    order = ["Dom", "Rhine", "Tram"].map(title => copy class.ids[title])
    class.ann.send(Server.speeches.set_order(order))
    expect class.told() == ["Dom", "Tram", "Kamelle", "Rhine"]
    class.choose(none)
    expect class.told() == ["Dom", "Rhine", "Tram", "Kamelle"]
  })
}

test "the starts, the chart and the script follow the closer, whenever it's picked" with test_tabs {
  play(() => {
    ann = Class().ann
    write_bookend(ann, :greeting, 20)
    write_bookend(ann, :farewell, 15)
    change_slot(ann, 300, seconds_per_point: 3)
    tab = ann.open_tab("/")
    choose_closer(tab, "Rhine")
    expect order_on(tab) == ["Tram", "Kamelle", "Rhine"]
    expect tab.texts(css(".time"))
      == ["0:00 to 0:20", "0:20 to 2:00", "2:15 to 2:25", "2:39 to 3:49", "3:58 to 4:13"]
    expect figures_on(tab) == ["5:00", "4:13", "0:47", "12.5"]
    expect [1, 2, 4, 6, 8].map(n => tab.attribute(css(".bars > :nth-child({n})"), "title") else "")
      == ["Greeting", "Tram", "Kamelle", "Rhine", "Farewell"]
    tab.click("Read the script")
    expect tab.texts(css("h2")) == ["Greeting", "1. Tram", "2. Kamelle", "3. Rhine", "Farewell"]

    tab.click("Back")
    type_slot(tab, "5", "6")
    expect order_on(tab) == ["Kamelle", "Dom", "Tram"]
    expect closer_on(tab) == ["Your closer, Rhine, isn't in the speech.", "Rhine"]
    type_slot(tab, "5", "0")
    expect order_on(tab) == ["Tram", "Kamelle", "Rhine"]
    expect closer_on(tab) == ["Your closer is Rhine.", "Rhine"]
  })
}

test "choosing a closer doesn't get it picked, and marking it keeps the choice" with test_tabs {
  play(() => {
    tab = Class().ann.open_tab("/")
    for title in ["Nubbel", "Zoch"] {
      choose_closer(tab, title)
      expect order_on(tab) == ["Kamelle", "Rhine", "Dom", "Tram"]
      expect closer_on(tab) == ["Your closer, {title}, isn't in the speech.", title]
    }

    choose_mark(tab, "Zoch", "Keep in")
    expect order_on(tab) == ["Tram", "Dom", "Kamelle", "Zoch"]
    expect figures_on(tab) == ["5:00", "4:50", "0:10", "13.5"]
    choose_mark(tab, "Zoch", "Leave out")
    expect order_on(tab) == ["Kamelle", "Rhine", "Dom", "Tram"]
    expect closer_on(tab) == ["Your closer, Zoch, isn't in the speech.", "Zoch"]
  })
}

test "on a phone, a callback can close the speech, and its set-up is refused with the reason"
    with test_tabs {
  set_time_limit(2m)
  play(() => {
    class = Class()
    class.name_set_up("Kamelle", "Zoch")
    tab = class.ann.open_tab("/")
    tab.resize(360, 740)
    for (button, title) in [("Choose a closer", "Kamelle"), ("Change the closer", "Zoch")] {
      tab.click(button)
      tab.click(role(:field, "Closer"))
      tab.click(css("[role=option]", text: title))
      tab.click("Save closer")
    }

    expect tab.is_visible("“Zoch” is the set-up for “Kamelle”, so it can't come last.")
    tab.click("Cancel")
    expect order_on(tab) == ["Tram", "Zoch", "Dom", "Kamelle"]
    expect closer_on(tab) == ["Your closer is Kamelle.", "Kamelle"]
    expect not tab.overflows_horizontally(css("main"))
  })
}

// ## The field that picks a closer or a set-up

table Picker | opening: Str        | label: Str | saving: Str {
  closer     | "Change the closer" | "Closer"   | "Save closer"
  set_up     | "Mark Kamelle"      | "Set-up"   | "Save"
}

fn Class.pick(self, picker: Picker, title: Str?) {
  if picker is :closer { @choose(title) } else { @name_set_up("Kamelle", title) }
}

fn Class.picked(self, picker: Picker) -> Text? {
  if picker is :closer { @closer() } else { @title_of(try @wishes("Kamelle").set_up) }
}

test "a title with a space after it is found, and spaces alone are like an empty field"
    with test_tabs {
  set_time_limit(2m)
  picker = each(Picker.closer, Picker.set_up)
  play(() => {
    class = Class()
    _ = write_joke(joined("bo"), "Tram")
    class.pick(picker, "Dom")
    tab = class.ann.open_tab("/")
    tab.click(picker.opening)
    tab.type(picker.label, "Tram ")
    expect tab.texts(css("[role=option]")) == ["Tram"]
    tab.click(css("[role=option]"))
    tab.click(picker.saving)
    expect class.picked(picker) == "Tram"

    tab.click(picker.opening)
    tab.type(picker.label, "  ")
    expect tab.count(css("[role=option]")) == if picker is :closer { 6 } else { 5 }
    tab.press("tab")
    tab.click(picker.saving)
    expect class.picked(picker) is none
  })
}

// She enters one joke, while another is chosen on her other device, and then saves.
fn Class.save_too_late(self, picker: Picker, entered: Str, elsewhere: Str?) -> BrowserTab {
  tab = @ann.open_tab("/")
  tab.click(picker.opening)
  tab.type(picker.label, entered)
  tab.press("tab")
  @pick(picker, elsewhere)
  tab.click(picker.saving)
  tab
}

test "a notice of a change on another device names the joke" with test_tabs {
  set_time_limit(2m)
  (picker, theirs) = each((Picker.closer, "Kamelle"), (Picker.set_up, "Zoch"))
  (answer, kept) = each(("Use theirs", theirs), ("Keep mine", "Rhine"))
  play(() => {
    class = Class()
    class.pick(picker, "Dom")
    tab = class.save_too_late(picker, "Rhine", elsewhere: theirs)
    expect class.picked(picker) == theirs
    expect tab.has_text(css("dialog"), "This changed to “{theirs}” while you were editing")
    tab.click(answer)
    expect tab.value(picker.label) == kept
    tab.click(picker.saving)
    expect class.picked(picker) == kept and tab.count(css("dialog")) == 0
  })
}

// Two of the jokes are titled Zoch, so the field's list tells them apart.
table Choice | title: Str?   | listed: Str {
  nothing    | none          | ""
  rhine      | "Rhine"       | "Rhine"
  zoch       | "Zoch"        | "Zoch (The one about Zoch.…)"
  twin       | "Second Zoch" | "Zoch (It's loud.…)"
}

test "whatever two devices choose, the form names jokes as its list does, and never by an id"
    with test_tabs {
  set_time_limit(2m)
  (picker, mine) = (each(Picker.closer, Picker.set_up), each(Choice.all))
  play(() => {
    class = Class()
    var ids = copy class.ids
    ids["Second Zoch"] = write_words(class.ann, "Zoch", "It's loud.")
    for theirs in Choice.all.filter(it => it != mine) {
      Class { ..class, ids }.check_notice(picker, mine, theirs)
    }
  })
}

fn Class.check_notice(self, picker: Picker, mine: Choice, theirs: Choice) {
  @pick(picker, "Dom")
  tab = @save_too_late(picker, mine.listed, elsewhere: theirs.title)
  expect not @ids.values().any(id => tab.screen().contains(id))
  news = if theirs is :nothing { "This changed" } else { "This changed to “{theirs.listed}”" }
  expect tab.has_text(css(".field-error"), "{news} while you were editing.")
  expect tab.is_focused(role(:field, picker.label))
  tab.click("Use theirs")
  expect tab.value(picker.label) == theirs.listed
  tab.click("Cancel")
  tab.close()
}

// ## Jokes that the speaker hasn't placed

test "in a speaker's own order, a joke that's picked later follows an older one" with test_tabs {
  set_time_limit(2m)
  play(() => {
    tab = Class().ann.open_tab("/")
    type_slot(tab, "4", "0")
    drag_down(tab, "Kamelle", 2)
    choose_closer(tab, "Kamelle")
    type_slot(tab, "6", "0")
    expect order_on(tab) == ["Dom", "Tram", "Rhine", "Kamelle"]
    choose_mark(tab, "Zoch", "Keep in")
    expect order_on(tab) == ["Dom", "Tram", "Rhine", "Zoch", "Kamelle"]
    tab.click("Change the closer")
    tab.click("No closer")
    expect order_on(tab) == ["Dom", "Tram", "Kamelle", "Rhine", "Zoch"]
    choose_closer(tab, "Kamelle")
    tab.click("Reset order")
    expect order_on(tab) == ["Tram", "Zoch", "Rhine", "Dom", "Kamelle"]
  })
}

fn expect_on_screen_and_script(tab: BrowserTab, titles: [Text]) {
  expect order_on(tab) == titles
  tab.click("Read the script")
  expect tab.texts(css("h2")) == List.filled_by(titles.size, i => "{i + 1}. {titles[i]}")
  tab.click("Back")
}

test "neither a mark nor a score reshuffles a speaker's own order" with test_tabs {
  set_time_limit(2m)
  play(() => {
    Class { ann, coach, ids } = Class()
    tab = ann.open_tab("/")
    type_slot(tab, "1", "50")
    drag_down(tab, "Kamelle", 1)
    choose_closer(tab, "Kamelle")
    type_slot(tab, "5", "0")
    expect_on_screen_and_script(tab, ["Tram", "Dom", "Rhine", "Kamelle"])
    choose_mark(tab, "Tram", "Leave out")
    expect_on_screen_and_script(tab, ["Dom", "Rhine", "Kamelle"])

    for hearing in coach.send(Server.history.of_joke(ids["Rhine"])).present.hearings {
      hear(coach, hearing.tryout_id, ids["Rhine"], 5)
    }

    wait(15s)
    expect tab.texts(css("#order .meter")) == ["4", "5", "4.5"]
    expect_on_screen_and_script(tab, ["Dom", "Rhine", "Kamelle"])
    choose_mark(tab, "Tram", "No mark")
    expect_on_screen_and_script(tab, ["Tram", "Dom", "Rhine", "Kamelle"])
  })
}

// ## Whose they are

test "a coach sees a speaker's closer and can't change it, and another speaker can do neither"
    with test_tabs {
  play(() => {
    class = Class()
    Class { ann, coach, ids } = class
    class.choose("Kamelle")
    before = speech_of(ann)
    tab = coach.open_tab("/speakers/{id_of(ann)}")
    expect order_on(tab) == ["Tram", "Rhine", "Dom", "Kamelle"]
    expect closer_on(tab) == ["ann's closer is Kamelle.", "Kamelle"]
    expect tab.texts(css("main button")) == ["Change slot"]

    bo = joined("bo")
    expect bo.send(Server.speeches.suggested(id_of(ann))) fails e and e.kind is :not_found
    expect change_closer(coach, ids["Tram"]) fails calls.CallError(e) and e.kind is :forbidden
    expect change_closer(bo, ids["Tram"]) fails calls.CallError(e) and e.kind is :not_found
    for outsider in [coach, bo] { change_closer(outsider, none) }
    expect speech_of(ann) == before and speech_of(bo).closer is none
  })
}

test "a coach sees a speaker's greeting, farewell, marks and set-ups, and can change none"
    with test_tabs {
  play(() => {
    class = Class()
    Class { ann, coach, ids } = class
    for end in End.all { write_bookend(ann, end, 5) }
    class.name_set_up("Kamelle", "Zoch")
    class.mark("Dom", :leave_out)
    before = speech_of(ann)

    tab = coach.open_tab("/speakers/{id_of(ann)}")
    expect tab.texts(css(".bookend .excerpt")) == ["My greeting.", "My farewell."]
    expect tab.texts(css(".badge")) == ["Set-up", "Callback to Zoch", "Left out"]
    expect tab.texts(css("main button")) == ["Change slot"]

    for title in ["Kamelle", "Dom"] {
      clearing = Server.wishes.set(ids[title], Edit.of(class.wishes(title), Wishes {}))
      expect coach.send(clearing) fails e and e.kind is :forbidden
    }

    borrowing = Edit.of(Wishes {}, Wishes { set_up: ids["Tram"] })
    expect coach.send(Server.wishes.set(write_joke(coach, "FC"), borrowing)) fails e
      and e.kind is :forbidden
    write_bookend(coach, :greeting, 60)
    expect speech_of(ann) == before
  })
}

test "to another speaker, her jokes are just like those that don't exist" {
  play(() => {
    Class { ids, .. } = Class()
    bo = joined("bo")
    fc = write_joke(bo, "FC")
    replies = [copy ids["Tram"], "no-such-joke"].flat_map(id => [
      bo.post_call(Server.wishes.set(id, Edit.of(Wishes {}, Wishes { mark: :leave_out }))),
      bo.post_call(Server.wishes.set(fc, Edit.of(Wishes {}, Wishes { set_up: id }))),
      bo.post_call(Server.wishes.set_closer(Edit.of(none, id))),
    ])

    expect replies.all(reply => reply.status() == 404 and reply.body == replies[0].body)
  })
}
