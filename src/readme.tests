// Follows the example in README.md, step by step. Change the two together.
import test_tabs { css, open_tab }
import server/scenarios
import ./helpers { figures_on, join_by_form, sign_in_by_form, type_joke }
import ./main { play }

test "the example leads from an empty school to a speech" with scenarios, test_tabs {
  set_time_limit(2m)
  play(() => {
    tab = open_tab("/")
    join_by_form(tab, "Ann")
    tab.click("My jokes")
    tab.click("New joke")
    type_joke(tab, "Tram", "The tram is late.", "100")
    tab.click("Add joke")
    tab.click("Sign out")

    sign_in_by_form(tab, "head", "a-password")
    for (room, day, score) in [
      ("Keller", "2026-11-11", "5 Rakete"),
      ("Saal", "2026-11-18", "1 Smiles"),
      ("Zelt", "2026-11-25", "4 Tusch"),
    ] {
      tab.click("Tryouts")
      tab.click("New tryout")
      tab.type("Room", room)
      tab.type("Date", day)
      tab.type("Starts at", "19:11")
      tab.click("Save tryout")
      tab.click(css("#past strong", text: room))
      tab.type("Add a joke", "Tram")
      tab.press("enter")
      tab.click("{score} for Tram")
    }

    tab.click("Sign out")
    sign_in_by_form(tab, "ann", "a-password")
    expect tab.texts(css("#order :is(a, .time, .meter)")) == ["Tram", "0:00 to 1:40", "4"]
    expect figures_on(tab) == ["5:00", "1:40", "3:20", "4"]
    tab.click("Read the script")
    expect tab.texts(css("article > *")) == ["1. Tram", "The tram is late."]
  })
}
