// The three fields that pick a joke: a coach's "Add a joke", and a speaker's Closer and Set-up.
import test_tabs { BrowserTab, css, role }
import server/scenarios
import ./class { Class }
import ./helpers { head_coach, joined, plan_tryout, write_joke, write_words }
import ./main { play }
import ./state { Title }

with scenarios

// The speaker's two fields, each with the buttons that open and save its form.
table Picker | opening: Str        | label: Str | saving: Str {
  closer     | "Change the closer" | "Closer"   | "Save closer"
  set_up     | "Mark Kamelle"      | "Set-up"   | "Save"
}

fn Picker.choose(self, class: Class, title: Str?) {
  if self is :closer { class.choose(title) } else { class.name_set_up("Kamelle", title) }
}

fn Picker.chosen(self, class: Class) -> Text? {
  if self is :closer { class.closer() } else { class.title_of(try class.wishes("Kamelle").set_up) }
}

// ## Searching

test "a coach finds a joke by any pieces of its title and its speaker's name" with test_tabs {
  play(() => {
    Class { coach, .. } = Class()
    _ = write_joke(joined("bo"), "Tram")
    tab = coach.open_tab("/tryouts/{plan_tryout(coach, "Garten")}")
    anns = ["Tram", "Dom", "Rhine", "Zoch", "Kamelle", "Nubbel"].map(title => "ann: {title}")
    searches: List<(Text, List<Text>)> = [
      ("Tram ", ["ann: Tram", "bo: Tram"]),
      ("Ann ", copy anns),
      ("  ", anns + ["bo: Tram"]),
      ("Bo Dom", []),
      ("Ann Tram", ["ann: Tram"]),
      ("Ann: Tram", ["ann: Tram"]),
      (" tram  ann ", ["ann: Tram"]),
    ]

    for (typed, offered) in searches {
      tab.type("Add a joke", typed)
      expect tab.texts(css("[role=option]")) == offered
      expect tab.is_visible("No other joke matches.") == offered.is_empty()
    }

    tab.press("enter")
    expect tab.texts(css(".act :is(h2, h3)")) == ["ann", "Tram"]
  })
}

// `listed` has the jokes below whose titles have the piece, by their first letters.
table Piece | text: Str | listed: Str {
  word      | "Tram"    | "TL"
  shouted   | "KOBES"   | "KL"
  ending    | "ate"     | "L"
  letter    | "r"       | "TL"
  stray     | "Dom"     | ""
}

// Searches for each piece and each pair of them, with up to two spaces more around each piece.
fn check_search(tab: BrowserTab, field: Str, titles: [Title], prefix: Str = "") {
  var turn = 0
  for first in Piece.all {
    for second in Piece.all {
      turn += 1
      (before, between, after) =
        (" ".repeat(turn % 3), " ".repeat(1 + turn % 2), " ".repeat(turn / 3 % 3))
      rest: Text = if second == first { "" } else { "{between}{second.text}" }
      tab.type(field, "{before}{first.text}{rest}{after}")
      offered = titles.filter(title => first.listed.has(title[0]) and second.listed.has(title[0]))
      expect tab.texts(css("[role=option]")) == offered.map(title => "{prefix}{title}")
    }
  }
}

test "each field that searches for a joke offers just those that have every piece that's typed"
    with test_tabs {
  set_time_limit(2m)
  (opening, field) =
    each(("", "Add a joke"), ("Choose a closer", "Closer"), ("Mark Zoch", "Set-up"))
  titles: List<Title> = ["Köbes", "Late tram, Köbes", "Tram", "Zoch"]
  play(() => {
    (ann, coach) = (joined("ann"), head_coach())
    for title in titles { _ = write_joke(ann, title) }
    if opening.is_empty() {
      sheet = coach.open_tab("/tryouts/{plan_tryout(coach, "Keller")}")
      check_search(sheet, field, titles, prefix: "ann: ")
    } else {
      speech = ann.open_tab("/")
      speech.click(opening)
      check_search(speech, field, titles)
    }
  })
}

test "a title with a space after it is found, and spaces alone are like an empty field"
    with test_tabs {
  set_time_limit(2m)
  picker = each(Picker.closer, Picker.set_up)
  play(() => {
    class = Class()
    _ = write_joke(joined("bo"), "Tram")
    picker.choose(class, "Dom")
    tab = class.ann.open_tab("/")
    tab.click(picker.opening)
    tab.type(picker.label, "Tram ")
    expect tab.texts(css("[role=option]")) == ["Tram"]
    tab.click(css("[role=option]"))
    tab.click(picker.saving)
    expect picker.chosen(class) == "Tram"

    tab.click(picker.opening)
    tab.type(picker.label, "  ")
    expect tab.count(css("[role=option]")) == if picker is :closer { 6 } else { 5 }
    tab.press("tab")
    tab.click(picker.saving)
    expect picker.chosen(class) is none
  })
}

test "on a phone, a speaker taps the set-up that she means, though another has its title"
    with test_tabs {
  set_time_limit(2m)
  play(() => {
    class = Class()
    _ = write_words(class.ann, "Zoch", "It's long.")
    second = write_words(class.ann, "Zoch", "It's\nloud.")
    tab = class.ann.open_tab("/")
    tab.resize(360, 740)
    tab.click("Mark Kamelle")
    tab.click("Set-up")
    tab.click(css("[role=option]", text: "Zoch (It's loud.…)"))
    tab.click("Save")
    expect class.wishes("Kamelle").set_up == second
  })
}

// ## A change on another device

// She enters one joke, while another is chosen on her other device, and then saves.
fn save_too_late(class: Class, picker: Picker, entered: Str, elsewhere: Str?) -> BrowserTab {
  tab = class.ann.open_tab("/")
  tab.click(picker.opening)
  tab.type(picker.label, entered)
  tab.press("tab")
  picker.choose(class, elsewhere)
  tab.click(picker.saving)
  tab
}

test "a notice of a change on another device names the joke" with test_tabs {
  set_time_limit(2m)
  (picker, theirs) = each((Picker.closer, "Kamelle"), (Picker.set_up, "Zoch"))
  (answer, kept) = each(("Use theirs", theirs), ("Keep mine", "Rhine"))
  play(() => {
    class = Class()
    picker.choose(class, "Dom")
    tab = save_too_late(class, picker, "Rhine", elsewhere: theirs)
    expect picker.chosen(class) == theirs
    expect tab.has_text(css("dialog"), "This changed to “{theirs}” while you were editing")
    tab.click(answer)
    expect tab.value(picker.label) == kept
    tab.click(picker.saving)
    expect picker.chosen(class) == kept and tab.count(css("dialog")) == 0
  })
}

// Two of the jokes are titled Zoch, so the field's list tells them apart.
table Choice | title: Str?   | listed: Str {
  nothing    | none          | ""
  rhine      | "Rhine"       | "Rhine"
  zoch       | "Zoch"        | "Zoch (The one about Zoch.…)"
  twin       | "Second Zoch" | "Zoch (It's loud.…)"
}

test "whatever two devices choose, the form names jokes as its list does, and never by an id"
    with test_tabs {
  set_time_limit(2m)
  (picker, mine) = (each(Picker.closer, Picker.set_up), each(Choice.all))
  play(() => {
    class = Class()
    var ids = copy class.ids
    ids["Second Zoch"] = write_words(class.ann, "Zoch", "It's loud.")
    for theirs in Choice.all.filter(it => it != mine) {
      check_notice(Class { ..class, ids }, picker, mine, theirs)
    }
  })
}

fn check_notice(class: Class, picker: Picker, mine: Choice, theirs: Choice) {
  picker.choose(class, "Dom")
  tab = save_too_late(class, picker, mine.listed, elsewhere: theirs.title)
  expect not class.ids.values().any(id => tab.screen().contains(id))
  news = if theirs is :nothing { "This changed" } else { "This changed to “{theirs.listed}”" }
  expect tab.has_text(css(".field-error"), "{news} while you were editing.")
  expect tab.is_focused(role(:field, picker.label))
  tab.click("Use theirs")
  expect tab.value(picker.label) == theirs.listed
  tab.click("Cancel")
  tab.close()
}
