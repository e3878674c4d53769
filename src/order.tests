// A speaker drags their speech into an order of their own.
import test_tabs { BrowserTab, css }
import server/scenarios { wait }
import ./class { Class, mixed_notebook }
import ./helpers { choose_closer, choose_mark, drag_down, hear, joined, order_on, type_slot }
import ./history
import ./main { play }
import ./speeches

with scenarios

test "a speaker reorders their speech, reads its script, and resets the order" with test_tabs {
  play(() => {
    tab = Class(mixed_notebook).ann.open_tab("/")
    drag_down(tab, "Dom", 2)
    expect tab.texts(css("#order .time")) == ["0:00 to 1:10", "1:10 to 2:50", "2:50 to 4:50"]
    tab.click("Read the script")
    expect tab.texts(css("h2")) == ["1. Rhine", "2. Tram", "3. Dom"]
    expect tab.is_visible("The one about Rhine.") and tab.is_visible("3 jokes · 4:50")
    tab.click("Back")
    tab.click("Reset order")
    expect order_on(tab) == ["Dom", "Rhine", "Tram"]
  })
}

test "an order can't repeat a joke, or bring in one that wasn't picked" {
  play(() => {
    class = Class(mixed_notebook)
    Class { ann, ids, .. } = class
    order: List<Text> = [ids["Orden"], ids["Tram"], ids["Tram"], "nonsense", ids["Bützje"]]
    ann.send(Server.speeches.set_order(order))
    expect class.told() == ["Tram", "Dom", "Rhine"]
  })
}

test "an order may be as long as a notebook, and no longer" {
  (size, status) = each((300, 200), (301, 400))
  play(() => {
    ids = List.filled_by(size, n => "\"{n}\"").join(",")
    expect joined("ann").post("/_calls/speeches/set_order", "\{\"order\": [{ids}]\}").status()
      == status
  })
}

// ## Jokes that the speaker hasn't placed

test "in a speaker's own order, a joke that's picked later follows an older one" with test_tabs {
  set_time_limit(2m)
  play(() => {
    tab = Class().ann.open_tab("/")
    type_slot(tab, "4", "0")
    drag_down(tab, "Kamelle", 2)
    choose_closer(tab, "Kamelle")
    type_slot(tab, "6", "0")
    expect order_on(tab) == ["Dom", "Tram", "Rhine", "Kamelle"]
    choose_mark(tab, "Zoch", "Keep in")
    expect order_on(tab) == ["Dom", "Tram", "Rhine", "Zoch", "Kamelle"]
    tab.click("Change the closer")
    tab.click("No closer")
    expect order_on(tab) == ["Dom", "Tram", "Kamelle", "Rhine", "Zoch"]
    choose_closer(tab, "Kamelle")
    tab.click("Reset order")
    expect order_on(tab) == ["Tram", "Zoch", "Rhine", "Dom", "Kamelle"]
  })
}

test "a drag forgets the places of the jokes that aren't in the speech just then" with test_tabs {
  set_time_limit(2m)
  play(() => {
    tab = Class().ann.open_tab("/")
    type_slot(tab, "4", "0")
    drag_down(tab, "Kamelle", 2)
    expect order_on(tab) == ["Dom", "Tram", "Kamelle"]
    type_slot(tab, "1", "50")
    expect order_on(tab) == ["Tram", "Kamelle"]
    drag_down(tab, "Tram", 1)
    expect order_on(tab) == ["Kamelle", "Tram"]
    type_slot(tab, "5", "0")
    expect order_on(tab) == ["Kamelle", "Tram", "Dom", "Rhine"]
  })
}

fn expect_on_screen_and_script(tab: BrowserTab, titles: [Text]) {
  expect order_on(tab) == titles
  tab.click("Read the script")
  expect tab.texts(css("h2")) == List.filled_by(titles.size, i => "{i + 1}. {titles[i]}")
  tab.click("Back")
}

test "neither a mark nor a score reshuffles a speaker's own order" with test_tabs {
  set_time_limit(2m)
  play(() => {
    Class { ann, coach, ids } = Class()
    tab = ann.open_tab("/")
    type_slot(tab, "1", "50")
    drag_down(tab, "Kamelle", 1)
    choose_closer(tab, "Kamelle")
    type_slot(tab, "5", "0")
    expect_on_screen_and_script(tab, ["Tram", "Dom", "Rhine", "Kamelle"])
    choose_mark(tab, "Tram", "Leave out")
    expect_on_screen_and_script(tab, ["Dom", "Rhine", "Kamelle"])

    for hearing in coach.send(Server.history.of_joke(ids["Rhine"])).present.hearings {
      hear(coach, hearing.tryout_id, ids["Rhine"], 5)
    }

    wait(15s)
    expect tab.texts(css("#order .meter")) == ["4", "5", "4.5"]
    expect_on_screen_and_script(tab, ["Dom", "Rhine", "Kamelle"])
    choose_mark(tab, "Tram", "No mark")
    expect_on_screen_and_script(tab, ["Tram", "Dom", "Rhine", "Kamelle"])
  })
}
