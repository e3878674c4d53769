// Every screen and dialog on a phone that's 360 pixels wide, with the longest text that's accepted.
import calls { Edit }
import test_tabs { BrowserTab, css, role }
import server/scenarios { TestClient }
import ./jokes { Details, details_of, id_of }
import ./main { play }
import ./speeches { Class }
import ./state { Title }
import ./tryouts { plan_tryout }
import ./wishes { Wishes }
import ./lineups

with scenarios

fn on_phone(person: TestClient, address: Str) -> BrowserTab {
  tab = person.open_tab(address)
  tab.resize(360, 740)
  tab
}

const texts = ":is(h1, h2, h3, p, a:not(.button), small, strong, .badge, [role=option])"

// Nothing in this part of the page is wider than the phone, is cut off, or lies over a button.
fn expect_fit(tab: BrowserTab, part: Str = "main") {
  expect not tab.overflows_horizontally(css("html, {part}, {part} {texts}"))
  for box in tab.bounding_boxes(css("{part}, {part} :is({texts}, button, input)")) {
    expect box.x >= 0.0 and box.x + box.width <= 360.0
  }

  if tab.count(css("{part} button")) == 0 { return }
  buttons = tab.bounding_boxes(css("{part} button"))
  for text in tab.bounding_boxes(css("{part} {texts}:not(:has(button), button *)")) {
    expect not buttons.any(button => button.overlaps(text))
  }
}

fn expect_dialog_fit(tab: BrowserTab, opening: Str, closing: Str = "Cancel") {
  tab.click(opening)
  expect_fit(tab, "dialog[open]")
  tab.click(closing)
}

fn retitle(speaker: TestClient, id: Str, title: Title) {
  saved = details_of(speaker, id)
  _ = speaker.send(Server.jokes.change(id, Edit.of(saved, Details { ..saved, title })))
}

fn name_set_up(speaker: TestClient, id: Str, set_up: Text) {
  _ = speaker.send(Server.wishes.set(id, Edit.of(Wishes {}, Wishes { set_up })))
}

test "a set-up with a long title fits a phone, on each screen that names it" with test_tabs {
  set_time_limit(2m)
  title = each(
    "Der Köbes und die Straßenbahn nach Nippes",
    "Karnevalsgesellschaftsvorstandssitzung",
    "W".repeat(60),
  )
  play(() => {
    Class { ann, coach, ids } = Class()
    retitle(ann, ids["Rhine"], Title.of(title) else never)
    for callback in ["Kamelle", "Nubbel"] { name_set_up(ann, ids[callback], ids["Rhine"]) }
    tryout = plan_tryout(coach, "Garten")
    ann.send(Server.lineups.enter(tryout, ids["Rhine"]))

    tab = on_phone(ann, "/")
    expect tab.count(css(".badge", text: "Callback to {title}")) == 2
    expect_fit(tab)
    for opening in ["Change slot", "Choose a closer", "Mark Kamelle", "Mark {title}"] {
      expect_dialog_fit(tab, opening)
    }

    speech = "/speakers/{id_of(ann)}"
    for person in [ann, coach] {
      screen = on_phone(person, "/jokes/{ids["Rhine"]}")
      expect screen.texts(css("h1")) == [title]
      expect_fit(screen)
      for address in [copy speech, "{speech}/jokes", "{speech}/script", "/tryouts/{tryout}"] {
        screen.visit(address)
        expect_fit(screen)
      }
    }
  })
}
