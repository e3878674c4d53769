import test_tabs { BrowserTab, css, open_tab }
import server/scenarios { TestClient, anonymous }
import ./account { join_by_form, joined, signed_in }
import ./main { play }

pub fn id_of(person: TestClient) -> Text { person.send(Server.account.me()).id }

pub fn write_joke(speaker: TestClient, title: Title, seconds: RunningTime = 30) -> Text {
  speaker.send(Server.jokes.add(Details { title, words: "The one about {title}.", seconds }))
}

pub fn own_jokes(speaker: TestClient) -> List<ListedJoke> {
  speaker.send(Server.jokes.notebook(id_of(speaker))).jokes
}

pub fn type_joke(tab: BrowserTab, title: Str, words: Str, seconds: Str) {
  tab.type("Title", title)
  tab.type("Wording", words)
  tab.type("Running time in seconds", seconds)
}

test "a new speaker joins and writes two jokes, which are listed newest first"
    with scenarios, test_tabs {
  play(() => {
    tab = open_tab("/")
    join_by_form(tab, "ann")
    tab.click("My jokes")
    for (title, seconds) in [("Tram", "45"), ("Dom", "65")] {
      tab.click("New joke")
      type_joke(tab, title, "It's late.", seconds)
      tab.click("Add joke")
    }

    expect tab.texts(css("td .row-link")) == ["Dom", "Tram"]
    expect tab.texts(css("td .time")) == ["1:05", "0:45"]
  })
}

test "a joke needs words and a running time, and what was typed stays" with scenarios, test_tabs {
  play(() => {
    ann = joined("ann")
    tab = ann.open_tab("/speakers/{id_of(ann)}/jokes")
    tab.click("New joke")
    type_joke(tab, "Tram", " ", "0")
    tab.click("Add joke")
    expect tab.is_visible("Write the joke out, in up to 3,000 characters.")
    expect tab.is_visible("Enter from 1 to 600 seconds.") and tab.value("Title") == "Tram"
    expect own_jokes(ann).is_empty()
  })
}

test "a speaker's jokes are listed for them and the coaches, and nobody else" with scenarios {
  play(() => {
    (ann, bo, coach) = (joined("ann"), joined("bo"), signed_in("admin"))
    _ = write_joke(ann, "Tram")
    asking = Server.jokes.notebook(id_of(ann))
    expect coach.send(asking).jokes.map(joke => joke.title) == ["Tram"]
    expect bo.send(asking) fails e and e.kind is :not_found
    expect anonymous().send(asking) fails e and e.kind is :signed_out
    expect own_jokes(bo).is_empty()
  })
}
