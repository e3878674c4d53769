import tasks
import test_tabs { css }
import server/scenarios
import ./helpers { evening, head_coach, invited, joined, plan_tryout }
import ./main { play }

test "a day ends at midnight in Cologne, and not in UTC" {
  monday = evening("Keller", 0).day
  expect timing(monday, monday.start_of_day() - 61m) is :upcoming
  expect timing(monday, monday.start_of_day() - 59m) is :today
  expect timing(monday, monday.start_of_day() + 23h) is :past
}

test "the calendar has the next tryouts first, and then the latest" with scenarios, test_tabs {
  play(() => {
    tab = head_coach().open_tab("/tryouts")
    expect tab.is_visible("The coaches haven't planned the next tryout yet.")
    for (room, day) in [
      ("Saal", "03-08"), ("Keller", "02-01"), ("Zelt", "03-01"), ("Hof", "02-28"),
    ] {
      tab.click("New tryout")
      tab.type("Room", room)
      tab.type("Date", "2027-{day}")
      tab.type("Starts at", "19:30")
      tab.click("Save tryout")
    }

    expect tab.texts(css("#coming strong")) == ["Zelt", "Saal"]
    expect tab.texts(css("#past strong")) == ["Hof", "Keller"]
  })
}

test "a coach moves a tryout, and then calls it off" with scenarios, test_tabs {
  play(() => {
    coach = head_coach()
    tab = coach.open_tab("/tryouts/{plan_tryout(coach, "Keller")}")
    tab.click("Change")
    tab.type("Date", "2027-03-05")
    tab.click("Save tryout")
    expect tab.is_visible("Friday, March 5, 2027, 19:11")
    tab.click("Call off")
    tab.click("Call it off")
    expect tab.address() == "/tryouts" and tab.count(css(".ticket")) == 0
  })
}

test "two coaches who add the same evening at once make one tryout" with scenarios {
  play(() => {
    coaches = [head_coach(), invited("cy", :coach)]
    evenings = [evening("Keller", 0), evening(" keller", 0)]
    replies = tasks.map_index(2, i => coaches[i].post_call(Server.tryouts.plan(evenings[i])))
    expect replies.count(reply => reply.contains("There's already a tryout")) == 1
    expect coaches[0].send(Server.tryouts.calendar()).size == 1
  })
}

test "a room whose name is spaced differently is still the same room" with scenarios {
  room: Room = each("Großer  Saal", "Großer\u{a0}Saal", " großer\tsaal ")
  play(() => {
    coach = head_coach()
    (_, keller) = (plan_tryout(coach, "Großer Saal"), plan_tryout(coach, "Keller"))
    renaming = Server.tryouts.change(keller, Edit.of(evening("Keller", 0), evening(room, 0)))
    expect plan_tryout(coach, room) fails e and e.message.contains("already a tryout")
    expect coach.send(renaming) fails e and e.message.contains("already a tryout")
    _ = plan_tryout(coach, room, 1)
  })
}

test "a speaker sees the calendar, but can't change it" with scenarios, test_tabs {
  play(() => {
    (ann, keller) = (joined("ann"), plan_tryout(head_coach(), "Keller"))
    tab = ann.open_tab("/tryouts")
    expect tab.is_visible("Keller") and not tab.is_visible("New tryout")
    (saved, moved) = (evening("Keller", 0), evening("Keller", 1))
    expect ann.send(Server.tryouts.plan(moved)) fails e and e.kind is :forbidden
    expect ann.send(Server.tryouts.change(keller, Edit.of(saved, moved))) fails e
      and e.kind is :forbidden
    expect ann.send(Server.tryouts.call_off(keller, Seen.of(saved))) fails e
      and e.kind is :forbidden
  })
}
