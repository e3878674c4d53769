import calls { Seen }
import test_tabs { css }
import server/scenarios { wait }
import ./class { Class }
import ./helpers { delete_joke, evening, head_coach, hear, id_of, joined, plan_tryout, write_joke }
import ./main { play }
import ./people

with scenarios

test "a speaker sees their own part of a line-up, and a coach sees it all" with test_tabs {
  play(() => {
    (bo, ann, coach) = (joined("bo"), joined("ann"), head_coach())
    _ = (write_joke(ann, "Tram", 45), write_joke(ann, "Dom", 30), write_joke(ann, "Rhine", 20))
    _ = write_joke(bo, "Köbes", 50)
    address = "/tryouts/{plan_tryout(coach, "Keller", 2)}"
    (hers, coachs) = (ann.open_tab(address), coach.open_tab(address))
    for title in ["Dom", "Rhine", "Tram"] { hers.click("Enter {title}") }
    hers.click("Take off Rhine")
    coachs.type("Add a joke", "kob")
    coachs.press("enter")
    wait(15s)

    expect hers.texts(css(".turn h3")) == ["Dom", "Tram"]
    expect hers.texts(css("#spares strong")) == ["Rhine"]
    expect coachs.texts(css(".turn h3")) == ["Dom", "Tram", "Köbes"]
    expect coachs.texts(css(".act > header .muted")) == ["2 jokes · 1:15", "1 joke · 0:50"]
  })
}

test "a speaker is offered her promising jokes first, then the unheard, weak and proven ones"
    with test_tabs {
  play(() => {
    Class { ann, coach, .. } = Class()
    garten = plan_tryout(coach, "Garten", -3)
    hear(coach, garten, write_joke(ann, "Alt"), 1)
    hear(coach, garten, write_joke(ann, "Köbes"), 4)
    tab = ann.open_tab("/tryouts/{plan_tryout(coach, "Keller", 7)}")
    expect tab.texts(css("#spares h2")) == ["What else will you try?"]
    expect tab.texts(css("#spares strong"))
      == ["Köbes", "Nubbel", "Alt", "Tram", "Dom", "Rhine", "Zoch", "Kamelle"]
  })
}

test "once a tryout is over, only a coach can change its line-up" with test_tabs {
  play(() => {
    (ann, coach) = (joined("ann"), head_coach())
    (tram, yesterday) = (write_joke(ann, "Tram"), plan_tryout(coach, "Keller", -1))
    expect not ann.open_tab("/tryouts/{yesterday}").is_visible("Enter Tram")
    expect ann.send(Server.lineups.enter(yesterday, tram)) fails e and e.message.contains("is over")
    coach.send(Server.lineups.enter(yesterday, tram))
    expect ann.send(Server.lineups.withdraw(yesterday, tram)) fails e and e.kind is :forbidden
    coach.send(Server.lineups.withdraw(yesterday, tram))
  })
}

test "once a tryout has begun, a speaker can still enter a joke, but only a coach takes one off"
    with test_tabs {
  play(() => {
    (bo, coach) = (joined("bo"), head_coach())
    (koelsch, _, tonight) =
      (write_joke(bo, "Kölsch"), write_joke(bo, "Zoch"), plan_tryout(coach, "Keller"))
    bo.send(Server.lineups.enter(tonight, koelsch))
    notice = "This tryout has begun. To take a joke off, ask a coach."

    wait(9h + 10m)
    earlier = bo.open_tab("/tryouts/{tonight}", browser: "phone")
    earlier.click("Take off Kölsch")
    expect earlier.count(css(".turn")) == 0 and not earlier.is_visible(notice)
    wait(1s)
    earlier.click("Enter Kölsch")

    // This sheet doesn't hear of the start.
    earlier.set_network(:offline)
    wait(2m)
    earlier.click("Take off Kölsch")
    earlier.set_network(:ok)
    wait(10s)
    expect earlier.screen().contains("That tryout has begun. Ask a coach to take the joke off.")

    his = bo.open_tab("/tryouts/{tonight}")
    his.click("Enter Zoch")
    expect his.texts(css(".turn h3")) == ["Kölsch", "Zoch"]
    expect not his.screen().contains("Take off") and his.is_visible(notice)

    coachs = coach.open_tab("/tryouts/{tonight}")
    coachs.click("Take off Kölsch")
    expect coachs.texts(css(".turn h3")) == ["Zoch"] and not coachs.is_visible(notice)
  })
}

test "a speaker can't enter or withdraw someone else's joke" {
  play(() => {
    (ann, bo) = (joined("ann"), joined("bo"))
    (tram, keller) = (write_joke(ann, "Tram"), plan_tryout(head_coach(), "Keller"))
    expect bo.send(Server.lineups.enter(keller, tram)) fails e and e.kind is :not_found
    ann.send(Server.lineups.enter(keller, tram))
    expect bo.send(Server.lineups.withdraw(keller, tram)) fails e and e.kind is :not_found
  })
}

test "a joke is on a line-up once, and leaves when it's deleted or the tryout is called off" {
  play(() => {
    (ann, coach) = (joined("ann"), head_coach())
    (tram, dom, keller) =
      (write_joke(ann, "Tram"), write_joke(ann, "Dom"), plan_tryout(coach, "Keller"))
    for id in [tram, dom, dom] { ann.send(Server.lineups.enter(keller, id)) }
    delete_joke(ann, tram)
    expect coach.send(Server.lineups.sheet(keller)).acts[0].turns.map(it => it.joke.id) == [dom]
    coach.send(Server.tryouts.call_off(keller, Seen.of(evening("Keller", 0))))
    expect ann.send(Server.lineups.enter(keller, dom)) fails e and e.message.contains("called off")
  })
}

// ## Disabled accounts

test "a disabled speaker's jokes leave each sheet that hasn't scored them, until he's enabled"
    with test_tabs {
  set_time_limit(2m)
  play(() => {
    (bo, coach) = (joined("bo"), head_coach())
    (bo_id, koelsch, zoch) = (id_of(bo), write_joke(bo, "Kölsch"), write_joke(bo, "Zoch"))
    (yesterday, next_week) = (plan_tryout(coach, "Keller", -1), plan_tryout(coach, "Keller", 7))
    hear(coach, yesterday, koelsch, 2)
    for (tryout, joke) in [(yesterday, zoch), (next_week, koelsch), (next_week, zoch)] {
      coach.send(Server.lineups.enter(tryout, joke))
    }

    (past, coming) =
      (coach.open_tab("/tryouts/{yesterday}"), coach.open_tab("/tryouts/{next_week}"))
    before = (past.screen(), coming.screen())
    coach.send(Server.people.set_disabled(bo_id, true))
    wait(3s)
    expect past.texts(css(".turn h3")) == ["Kölsch"]
      and past.texts(css("[aria-pressed=true] b")) == ["2"]
    expect coming.count(css(".act")) == 0
    expect coach.open_tab("/").is_visible("bo")
    for tryout in [yesterday, next_week, plan_tryout(coach, "Saal")] {
      searching = coach.open_tab("/tryouts/{tryout}")
      searching.type("Add a joke", "bo")
      expect searching.is_visible("No other joke matches.")
      expect coach.send(Server.lineups.enter(tryout, zoch)) fails e
        and e.message == "That speaker's account is disabled."
    }

    coach.send(Server.people.set_disabled(bo_id, false))
    wait(3s)
    expect (past.screen(), coming.screen()) == before
  })
}
