import test_tabs { css }
import server/scenarios
import ./class { Class, mixed_notebook }
import ./helpers { head_coach, joined, order_on, write_joke }
import ./main { play }

with scenarios

test "a coach sees how far along each speaker is, and opens their speech" with test_tabs {
  play(() => {
    _ = write_joke(joined("bo"), "FC")
    tab = Class(mixed_notebook).coach.open_tab("/")
    expect tab.texts(css(".row-link")) == ["ann", "bo"]
    expect tab.texts(css("td + td"))
      == ["4", "2", "12", "4:50 of 5:00", "0", "0", "0", "0:00 of 5:00"]
    expect tab.attribute(css("tr:first-child progress"), "value") == "96"
    tab.click("ann")
    expect order_on(tab) == ["Dom", "Rhine", "Tram"]
  })
}

test "in a new school, the first screens say what comes next" with test_tabs {
  play(() => {
    expect joined("ann").open_tab("/").is_visible("Write some jokes")
    expect head_coach().open_tab("/").has_text(css(".empty"), "Speakers appear here")
  })
}

test "it doesn't take a mouse to learn what the points are, or who is signed in" with test_tabs {
  play(() => {
    tab = joined("ann").open_tab("/")
    expect tab.has_text(css("main"), "Laughter points are the sum of their medians.")
    tab.click("Your account")
    expect tab.is_visible("Signed in as ann.")
  })
}
