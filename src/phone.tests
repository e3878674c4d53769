// Every screen and dialog on a phone that's 360 pixels wide, with the longest text that's accepted.
import calls { Edit }
import test_tabs { BoundingBox, BrowserTab, css }
import server/scenarios { TestClient }
import ./class { Class }
import ./helpers {
  change_closer, change_slot, change_wishes, details_of, head_coach, hear, id_of, invited, joined,
  plan_tryout, reword, scoring, three_past_tryouts, type_joke, unscored, write_joke, write_words,
}
import ./jokes { Details }
import ./lineups
import ./main { play }
import ./speeches
import ./state { Bookend, BookendWords, Remark, Room, Title, UserName, Words }
import ./wishes { Wishes }
import ./scores

with scenarios

fn on_phone(person: TestClient, address: Str) -> BrowserTab {
  tab = person.open_tab(address)
  tab.resize(360, 740)
  tab
}

const texts = ":is(h1, h2, h3, p, a:not(.button), small, strong, .badge, [role=option])"

// Nothing in this part of the page is wider than the phone, is cut off, or lies over a button.
fn expect_fit(tab: BrowserTab, part: Str = "main") {
  expect not tab.overflows_horizontally(css("html, {part}, {part} {texts}"))
  for box in tab.bounding_boxes(css("{part}, {part} :is({texts}, button, input)")) {
    expect box.x >= 0.0 and box.x + box.width <= 360.0
  }

  buttons = boxes(tab, "{part} button")
  for text in boxes(tab, "{part} {texts}:not(button, :has(button), button *)") {
    expect not buttons.any(button => button.overlaps(text))
  }
}

fn boxes(tab: BrowserTab, selector: Str) -> List<BoundingBox> {
  if tab.is_visible(css(selector)) { tab.bounding_boxes(css(selector)) } else { [] }
}

fn expect_dialog_fit(tab: BrowserTab, opening: Str, closing: Str = "Cancel") {
  tab.click(opening)
  expect_fit(tab, "dialog[open]")
  tab.click(closing)
}

fn retitle(speaker: TestClient, id: Str, title: Title) {
  saved = details_of(speaker, id)
  _ = speaker.send(Server.jokes.change(id, Edit.of(saved, Details { ..saved, title })))
}

test "a set-up with a long title fits a phone, on each screen that names it" with test_tabs {
  set_time_limit(2m)
  title = each(
    "Der Köbes und die Straßenbahn nach Nippes",
    "Karnevalsgesellschaftsvorstandssitzung",
    "W".repeat(60),
  )
  play(() => {
    class = Class()
    Class { ann, coach, ids } = class
    retitle(ann, ids["Rhine"], Title.of(title) else never)
    for callback in ["Kamelle", "Nubbel"] { class.name_set_up(callback, "Rhine") }
    tryout = plan_tryout(coach, "Garten")
    ann.send(Server.lineups.enter(tryout, ids["Rhine"]))

    tab = on_phone(ann, "/")
    expect tab.count(css(".badge", text: "Callback to {title}")) == 2
    expect_fit(tab)
    for opening in ["Change slot", "Choose a closer", "Mark Kamelle", "Mark {title}"] {
      expect_dialog_fit(tab, opening)
    }

    speech = "/speakers/{id_of(ann)}"
    for person in [ann, coach] {
      screen = on_phone(person, "/jokes/{ids["Rhine"]}")
      expect screen.texts(css("h1")) == [title]
      expect_fit(screen)
      for address in [copy speech, "{speech}/jokes", "{speech}/script", "/tryouts/{tryout}"] {
        screen.visit(address)
        expect_fit(screen)
      }
    }
  })
}

// ## The whole app, with every text at its limit

// Text that begins with a label and is filled up, either as one word or as many.
fn longest(label: Str, filler: Str, size: Int) -> Text {
  "{label}{filler.repeat(size)}".first_chars(size - 1) + "W"
}

// Each joke is titled as in `titles`, and has its id at the same place in `ids`. The first is the
// set-up of the second, which is the closer, and of the third, which is kept in but unheard.
data Crowded {
  speaker: TestClient,
  coach: TestClient,
  titles: List<Title>,
  ids: List<Text>,
  scored: Text,
  tonight: Text,
}

fn Crowded.new(filler: Str) -> Crowded {
  names = ["A", "C"].map(label => UserName.of(longest(label, filler, 100)) else never)
  speaker = invited(names[0], mailbox: "w".repeat(64))
  coach = invited(names[1], :head_coach, mailbox: "m".repeat(64))
  room = Room.of(longest("R", filler, 60)) else never
  past = [-3, -2, -1].map(days => plan_tryout(coach, room, days))
  titles = List.filled_by(4, n => Title.of(longest("{n}", filler, 60)) else never)
  ids = titles.map(title => write_words(speaker, title, Words.of(title.repeat(3)) else never))
  for id in ids[..2] {
    for tryout in past { hear(coach, tryout, id, 4) }
  }

  remark = Remark.of(longest("", filler, 300)) else never
  _ = coach.send(Server.scores.set_remark(past[0], ids[0], Edit.of("", remark)))
  hear(coach, past[0], ids[2], 1)
  reword(speaker, ids[2], Words.of(remark) else never)
  change_wishes(speaker, ids[1], Wishes { set_up: ids[0] })
  change_wishes(speaker, ids[2], Wishes { mark: :keep_in, set_up: ids[0] })
  change_closer(speaker, ids[1])
  greeting = Bookend { words: BookendWords.of(remark) else never, seconds: 5 }
  _ = speaker.send(Server.speeches.set_bookend(:greeting, Edit.of(none, greeting)))
  tonight = plan_tryout(coach, room)
  speaker.send(Server.lineups.enter(tonight, ids[0]))
  Crowded { speaker, coach, titles, ids, scored: past[0], tonight }
}

test "every screen fits a phone, whatever its titles, names and rooms" with test_tabs {
  set_time_limit(3m)
  filler = each("W", "Köbes ")
  play(() => {
    Crowded { speaker, coach, ids, scored, tonight, .. } = Crowded(filler)
    speech = "/speakers/{id_of(speaker)}"
    for (person, start) in [(speaker, "/"), (coach, "/people")] {
      tab = on_phone(person, start)
      expect_fit(tab)
      for address in [
        "/", copy speech, "{speech}/jokes", "{speech}/script", "/account", "/tryouts",
        "/tryouts/{scored}", "/tryouts/{tonight}", "/jokes/{ids[0]}", "/jokes/{ids[2]}",
      ] {
        tab.visit(address)
        expect_fit(tab)
      }

      tab.click("What changed next")
      expect_fit(tab)
    }
  })
}

test "so does each of a speaker's dialogs, lists and messages" with test_tabs {
  set_time_limit(3m)
  filler = each("W", "Köbes ")
  play(() => {
    Crowded { speaker, titles, ids, .. } = Crowded(filler)
    tab = on_phone(speaker, "/")
    for opening in ["Change slot", "Change the greeting", "Mark {titles[1]}"] {
      expect_dialog_fit(tab, opening)
    }

    tab.click("Change the closer")
    tab.type("Closer", "W")
    expect_fit(tab, "[role=listbox]")
    tab.click(css("[role=option]", text: titles[0]))
    tab.click("Save closer")
    expect tab.has_text(css("dialog"), "so it can't come last")
    expect_fit(tab, "dialog[open]")
    change_closer(speaker, ids[3])
    tab.click("Save closer")
    expect tab.is_visible("Use theirs")
    expect_fit(tab, "dialog[open]")
    tab.click("Cancel")

    tab.click("My jokes")
    tab.click("New joke")
    type_joke(tab, titles[0], titles[0].repeat(3), "5")
    tab.click("Add joke")
    expect tab.has_text(css("dialog"), "already has these words")
    expect_fit(tab, "dialog[open]")
    tab.click("Cancel")

    tab.click(titles[0])
    expect_dialog_fit(tab, "Delete", closing: "Delete for good")
    expect_fit(tab, "#notices")
    tab.click("Dismiss")
    tab.click("Edit")
    tab.type("Wording", titles[1].repeat(3))
    tab.click("Reword and restart")
    expect tab.has_text(css("form"), "already has these words")
    expect_fit(tab)
  })
}

test "and each of a coach's" with test_tabs {
  set_time_limit(3m)
  filler = each("W", "Köbes ")
  play(() => {
    Crowded { coach, titles, scored, .. } = Crowded(filler)
    tab = on_phone(coach, "/tryouts/{scored}")
    for opening in ["Call off", "Change"] { expect_dialog_fit(tab, opening) }
    tab.click("Remark on {titles[0]}")
    expect_fit(tab)
    tab.type("Add a joke", "3")
    expect_fit(tab, "[role=listbox]")
    tab.press("enter")
    expect_fit(tab, ".toast")
    tab.click("Tryouts")
    expect_dialog_fit(tab, "New tryout")
  })
}

test "the chart of a speech of 200 jokes fits too" with test_tabs {
  set_time_limit(3m)
  play(() => {
    (ann, coach) = (joined("ann"), head_coach())
    rooms = three_past_tryouts(coach)
    for n in 0..200 {
      id = write_joke(ann, "Tram {n}", seconds: 9)
      for room in rooms {
        coach.send(Server.lineups.enter(room, id))
        _ = coach.send(scoring(room, id, unscored, 3))
      }
    }

    change_slot(ann, 1_800)
    tab = on_phone(ann, "/")
    expect tab.count(css(".bar")) == 200 and not tab.overflows_horizontally(css(".bars"))
    expect_fit(tab)
  })
}
