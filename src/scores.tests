import tasks
import test_tabs { BrowserTab, css }
import server/scenarios { TestClient, kill, start, wait }
import ../share/laughter { Verdict }
import ./class { Class }
import ./helpers {
  begin_tryout, card_on_sheet, delete_joke, details_of, evening, head_coach, hear, invited, joined,
  own_jokes, plan_tryout, reword, scoring, set_score, three_past_tryouts, unscored, write_joke,
}
import ./history
import ./jokes { Details }
import ./lineups
import ./main { play }
import ./tryouts

with scenarios

fn only_verdict(speaker: TestClient) -> Verdict { own_jokes(speaker)[0].verdict }

const unheard = Verdict { hearings: 0, median: none, standing: :unheard }

test "it takes three tryouts to prove a joke, and not three scores at one" {
  play(() => {
    (ann, coach) = (joined("ann"), head_coach())
    (tram, rooms) = (write_joke(ann, "Tram"), three_past_tryouts(coach))
    for score in 3..=5 { hear(coach, rooms[0], tram, score) }
    hear(coach, rooms[1], tram, 4)
    expect only_verdict(ann) == Verdict { hearings: 2, median: 9, standing: :promising }
    hear(coach, rooms[2], tram, 0)
    expect only_verdict(ann) == Verdict { hearings: 3, median: 8, standing: :proven }
  })
}

test "rewording restarts the tryouts, and scoring the old ones again doesn't prove the new words" {
  play(() => {
    (ann, coach) = (joined("ann"), head_coach())
    (tram, rooms) = (write_joke(ann, "Tram"), three_past_tryouts(coach))
    for room in rooms { hear(coach, room, tram, 4) }
    saved = details_of(ann, tram)
    _ = ann.send(Server.jokes.change(tram, Edit.of(saved, Details {
      ..saved,
      title: "KVB",
      seconds: 9,
    })))

    expect only_verdict(ann).standing is :proven

    reword(ann, tram, "It's early.")
    expect only_verdict(ann) == unheard
    set_score(coach, rooms[0], tram, none)
    for room in rooms { hear(coach, room, tram, 5) }
    expect only_verdict(ann) == unheard
    hear(coach, begin_tryout(coach, "Hof"), tram, 2)
    expect only_verdict(ann) == Verdict { hearings: 1, median: 4, standing: :weak }
    reword(ann, tram, saved.words)
    expect only_verdict(ann) == unheard
  })
}

test "a score that's typed in the next morning goes to the words that the room heard" {
  play(() => {
    (ann, coach) = (joined("ann"), head_coach())
    (tram, tonight) = (write_joke(ann, "Tram"), plan_tryout(coach, "Keller"))
    wait(12h)
    reword(ann, tram, "Thought of on the way home.")
    wait(10h)
    hear(coach, tonight, tram, 5)
    expect only_verdict(ann) == unheard
  })
}

test "a score is refused if the joke was reworded after the coach's sheet was drawn" {
  play(() => {
    (ann, coach) = (joined("ann"), head_coach())
    (tram, tonight) = (write_joke(ann, "Tram"), plan_tryout(coach, "Keller"))
    ann.send(Server.lineups.enter(tonight, tram))
    reword(ann, tram, "It's early.")
    wait(10h)
    expect coach.send(scoring(tonight, tram, unscored, 5)) fails e and e.code == "changed_elsewhere"
  })
}

test "nobody scores in advance, off the line-up, as a speaker, or for themselves" {
  play(() => {
    (ann, coach) = (joined("ann"), head_coach())
    (tram, tonight) = (write_joke(ann, "Tram"), begin_tryout(coach, "Keller"))
    expect hear(coach, plan_tryout(coach, "Saal", 1), tram, 5) fails e
      and e.message == "That tryout hasn't taken place yet."
    expect coach.send(scoring(tonight, tram, unscored, 5)) fails e
      and e.message == "That joke isn't on the line-up."
    expect hear(ann, tonight, tram, 5) fails e and e.kind is :forbidden
    expect hear(coach, tonight, write_joke(coach, "Dom"), 5) fails e
      and e.message == "Another coach has to score your own jokes."
  })
}

test "a tryout can't be scored until it begins, so its score is for the words that it hears"
    with test_tabs {
  play(() => {
    (ann, coach) = (joined("ann"), head_coach())
    (tram, tonight) = (write_joke(ann, "Tram"), plan_tryout(coach, "Keller"))
    wait(9h + 10m)
    expect hear(coach, tonight, tram, 5) fails e
      and e.message == "That tryout hasn't taken place yet."
    reword(ann, tram, "Thought of in the wings.")
    sheet = coach.open_tab("/tryouts/{tonight}")
    notice = "Scoring opens when the tryout starts. If it's starting early, change its time."
    expect sheet.count(css(".pad")) == 0 and sheet.is_visible(notice)

    wait(70s)
    expect not sheet.is_visible(notice)
    sheet.click("4 Tusch for Tram")
    expect only_verdict(ann) == Verdict { hearings: 1, median: 8, standing: :promising }
  })
}

test "a bad score can't be shaken off, except by deleting the joke" {
  play(() => {
    (ann, coach) = (joined("ann"), head_coach())
    (tram, tonight, keller) =
      (write_joke(ann, "Tram"), begin_tryout(coach, "Keller"), evening("Keller", 0))
    hear(coach, tonight, tram, 0)
    moving = Server.tryouts.change(tonight, Edit.of(keller, evening("Keller", 3)))
    expect ann.send(Server.lineups.withdraw(tonight, tram)) fails e and e.message.contains("scored")
    expect coach.send(moving) fails e and e.message.contains("scored")
    expect coach.send(Server.tryouts.call_off(tonight, Seen.of(keller))) fails e
      and e.message.contains("scored")
    delete_joke(ann, tram)
    _ = coach.send(moving)
  })
}

test "of three coaches who score a joke at once, one is saved and the others are told" {
  play(() => {
    coaches = [head_coach(), invited("cy", :coach), invited("di", :coach)]
    ann = joined("ann")
    (tram, tonight) = (write_joke(ann, "Tram"), begin_tryout(coaches[0], "Keller"))
    ann.send(Server.lineups.enter(tonight, tram))
    replies = tasks.map_index(3, i => {
      coaches[i].post_call(scoring(tonight, tram, unscored, Laughter.of(i)))
    })

    expect replies.count(reply => reply.contains("changed_elsewhere")) == 2
    expect replies[card_on_sheet(ann, tonight, tram).laughter else never].status() == 200
  })
}

test "clearing a score doesn't wipe a remark that the coach hasn't seen" {
  play(() => {
    (ann, coach, cy) = (joined("ann"), head_coach(), invited("cy", :coach))
    (tram, tonight) = (write_joke(ann, "Tram"), begin_tryout(coach, "Keller"))
    hear(coach, tonight, tram, 4)
    shown = card_on_sheet(coach, tonight, tram)
    _ = cy.send(Server.scores.set_remark(tonight, tram, Edit.of("", "Slow down.")))
    expect coach.send(scoring(tonight, tram, shown, none)) fails e and e.code == "changed_elsewhere"
  })
}

// Has a coach leave a joke's card with this score and remark.
fn fill_card(coach: TestClient, tryout: Str, joke: Str, card: (Laughter, Remark)?) {
  set_score(coach, tryout, joke, none)
  (laughter, remark) = card else return
  hear(coach, tryout, joke, laughter)
  _ = coach.send(Server.scores.set_remark(tryout, joke, Edit.of("", remark)))
}

test "a press on a score pad is saved exactly when all that it could replace is as it was drawn" {
  cards: List<(Laughter, Remark)?> = [none, (4, ""), (2, ""), (4, "Slow down."), (4, "Louder.")]
  (drawn, saved) = (cards[each(0..5)], cards[each(0..5)])
  pressed: Laughter? = each(none, some(5))
  play(() => {
    (ann, coach) = (joined("ann"), head_coach())
    (tram, keller) = (write_joke(ann, "Tram"), plan_tryout(coach, "Keller", -1))
    coach.send(Server.lineups.enter(keller, tram))
    fill_card(coach, keller, tram, drawn)
    shown = card_on_sheet(coach, keller, tram)
    fill_card(coach, keller, tram, saved)
    reply = coach.post_call(scoring(keller, tram, shown, pressed))
    expect if drawn == saved { reply.status() == 200 } else { reply.contains("changed_elsewhere") }
  })
}

test "scores outlast a crash" {
  play(() => {
    (ann, coach) = (joined("ann"), head_coach())
    tram = write_joke(ann, "Tram")
    for room in three_past_tryouts(coach) { hear(coach, room, tram, 3) }
    kill()
    start([])
    expect only_verdict(ann) == Verdict { hearings: 3, median: 6, standing: :proven }
  })
}

// ## Through the page

test "a coach scores, remarks, corrects and clears, while the speaker watches" with test_tabs {
  play(() => {
    (ann, coach) = (joined("ann"), head_coach())
    tonight = begin_tryout(coach, "Keller")
    for id in [write_joke(ann, "Tram"), write_joke(ann, "Dom")] {
      ann.send(Server.lineups.enter(tonight, id))
    }

    (hers, sheet) = (ann.open_tab("/tryouts/{tonight}"), coach.open_tab("/tryouts/{tonight}"))
    sheet.click("2 Chuckles for Tram")
    sheet.click("Remark on Tram")
    sheet.type("Remark", "Wait for the laugh.")
    sheet.click("Save")
    sheet.click("4 Tusch for Tram")
    wait(15s)
    expect sheet.texts(css("[aria-pressed=true] b")) == ["4"] and sheet.is_visible("1 scored")
    expect hers.texts(css(".given")) == ["4 Tusch"] and hers.is_visible("Wait for the laugh.")
    expect hers.count(css(".pad")) == 0 and not hers.is_visible("Take off Tram")
    sheet.click("Clear Tram")
    expect sheet.is_visible("0 scored")
  })
}

test "a remark may have 300 characters, and no more" with test_tabs {
  play(() => {
    Class { ann, coach, ids } = Class()
    keller = ann.send(Server.history.of_joke(ids["Tram"])).present.hearings[0].tryout_id
    sheet = coach.open_tab("/tryouts/{keller}")
    sheet.click("Remark on Tram")
    sheet.type("Remark", "ä".repeat(301))
    sheet.click("Save")
    expect sheet.texts(css(".field-error")) == ["Keep the remark to 300 characters."]
    expect card_on_sheet(ann, keller, ids["Tram"]).remark == ""
    sheet.type("Remark", "ä".repeat(300))
    sheet.click("Save")
    expect card_on_sheet(ann, keller, ids["Tram"]).remark == "ä".repeat(300)
  })
}

test "a coach gets a score pad for others' jokes, but not for their own" with test_tabs {
  play(() => {
    coach = head_coach()
    tonight = begin_tryout(coach, "Keller")
    for id in [write_joke(joined("ann"), "Tram"), write_joke(coach, "Dom")] {
      coach.send(Server.lineups.enter(tonight, id))
    }

    sheet = coach.open_tab("/tryouts/{tonight}")
    expect sheet.is_visible("5 Rakete for Tram") and not sheet.is_visible("5 Rakete for Dom")
  })
}

test "a score is saved once, without a complaint, whatever the network does" with test_tabs {
  play(() => {
    (ann, coach) = (joined("ann"), head_coach())
    tonight = begin_tryout(coach, "Keller")
    ann.send(Server.lineups.enter(tonight, write_joke(ann, "Tram")))
    sheet = coach.open_tab("/tryouts/{tonight}")
    sheet.set_network(each(:lost_request(1), :lost_reply(1), :repeat(5s)))
    sheet.click("5 Rakete for Tram")
    wait(45s)
    expect only_verdict(ann) == Verdict { hearings: 1, median: 10, standing: :promising }
    expect sheet.is_visible("1 scored") and not sheet.screen().contains("changed")
  })
}

test "a coach's quick correction stands, unless another coach got in first" with test_tabs {
  is_beaten = each(false, true)
  play(() => {
    (ann, coach, cy) = (joined("ann"), head_coach(), invited("cy", :coach))
    (tram, keller) = (write_joke(ann, "Tram"), plan_tryout(coach, "Keller", -1))
    coach.send(Server.lineups.enter(keller, tram))
    sheet = coach.open_tab("/tryouts/{keller}")
    sheet.set_network(:late_request(1500ms))
    sheet.click("3 Laughs for Tram")
    sheet.click("4 Tusch for Tram")
    expect card_on_sheet(cy, keller, tram) == unscored
    if is_beaten { hear(cy, keller, tram, 1) }
    wait(10s)
    expect card_on_sheet(cy, keller, tram).laughter == if is_beaten { 1 } else { 4 }
    expect sheet.texts(css("[aria-pressed=true] b")) == [if is_beaten { "1" } else { "4" }]
    expect sheet.screen().contains("changed") == is_beaten
  })
}

// Each of these keeps the first save unanswered for a while.
table Delay    | has_arrived: Bool {
  late_request | false
  lost_request | false
  late_reply   | true
  lost_reply   | true
}

fn delay_next_save(sheet: BrowserTab, delay: Delay) {
  sheet.set_network(match delay {
    :late_request => :late_request(1500ms)
    :lost_request => :lost_request(1)
    :late_reply => :late_reply(1500ms)
    :lost_reply => :lost_reply(1)
  })
}

fn tap(sheet: BrowserTab, laughter: Laughter?) {
  given = laughter else return sheet.click("Clear Tram")
  sheet.click(css(".pad button:nth-child({given + 1})"))
}

type Taps = List<Laughter?> where 2 <= it.size <= 4

// What another coach does to the card while the first tap is unanswered.
type Rival = nobody | scores(Laughter?) | scores_like_first_tap | remarks

test "of any run of taps the last stands, unless someone else changes the card" (
  taps: Taps,
  delay: Delay,
  rival: Rival,
  is_hesitant: Bool,
) with test_tabs {
  set_time_limit(2m)
  play(() => {
    (ann, coach, cy) = (joined("ann"), head_coach(), invited("cy", :coach))
    (tram, keller) = (write_joke(ann, "Tram"), plan_tryout(coach, "Keller", -1))
    coach.send(Server.lineups.enter(keller, tram))
    fill_card(coach, keller, tram, (2, "Slow down."))
    sheet = coach.open_tab("/tryouts/{keller}")
    delay_next_save(sheet, delay)
    for laughter in taps {
      tap(sheet, laughter)

      // A lost save is sent again and answered before a pause would be over.
      if is_hesitant and delay is :late_request | :late_reply { wait(300ms) }
    }

    found = card_on_sheet(cy, keller, tram)
    expect found.laughter == if delay.has_arrived { taps[0] } else { 2 }
    match rival {
      :nobody => {}
      :scores(laughter) => _ = cy.send(scoring(keller, tram, found, laughter))
      :scores_like_first_tap => _ = cy.send(scoring(keller, tram, found, taps[0]))
      :remarks => if found.laughter is not none {
        _ = cy.send(Server.scores.set_remark(keller, tram, Edit.of(found.remark, "Louder.")))
      }
    }

    rivals = card_on_sheet(cy, keller, tram)
    wait(10s)
    remark: Remark = if taps.has(none) { "" } else { "Slow down." }
    own = ScoreCard { wording: 1, laughter: taps[taps.size - 1], remark }
    expect card_on_sheet(cy, keller, tram) == if rivals == found { own } else { rivals }
    expect sheet.screen().contains("changed") == (rivals != found)

    // Either way, the pad takes the next tap.
    if rivals != found { sheet.click("Dismiss") }
    tap(sheet, 5)
    expect card_on_sheet(cy, keller, tram).laughter == 5 and not sheet.screen().contains("changed")
  })
}

test "a coach's own remark doesn't stop their taps, wherever it comes among them" with test_tabs {
  set_time_limit(2m)
  (remark_at, delay, gap) = (each(0..=2), Delay.all[each(0..4)], each(0s, 600ms, 1100ms))
  play(() => {
    (ann, coach) = (joined("ann"), head_coach())
    (tram, keller) = (write_joke(ann, "Tram"), plan_tryout(coach, "Keller", -1))
    hear(coach, keller, tram, 2)
    sheet = coach.open_tab("/tryouts/{keller}")
    sheet.click("Remark on Tram")
    sheet.type("Remark", "Louder.")
    delay_next_save(sheet, delay)
    for place in 0..=2 {
      if place == remark_at { sheet.click("Save") }
      wait(gap)
      if place < 2 { tap(sheet, 3 + place) }
    }

    wait(10s)
    expect card_on_sheet(coach, keller, tram)
      == ScoreCard { wording: 1, laughter: 4, remark: "Louder." }
    expect not sheet.screen().contains("changed")
  })
}

test "taps and a remark that are still waiting are saved after the coach leaves the sheet"
    with test_tabs {
  delay = Delay.all[each(0..4)]
  play(() => {
    (ann, coach) = (joined("ann"), head_coach())
    (tram, keller) = (write_joke(ann, "Tram"), plan_tryout(coach, "Keller", -1))
    hear(coach, keller, tram, 2)
    sheet = coach.open_tab("/tryouts/{keller}")
    sheet.click("Remark on Tram")
    sheet.type("Remark", "Louder.")
    delay_next_save(sheet, delay)
    for laughter in [3, 5, 3, 4] { tap(sheet, Laughter.of(laughter)) }
    sheet.click("Save")
    sheet.click("Tryouts")
    wait(10s)
    expect card_on_sheet(coach, keller, tram)
      == ScoreCard { wording: 1, laughter: 4, remark: "Louder." }
    expect sheet.address() == "/tryouts" and not sheet.screen().contains("changed")
  })
}

test "a score that another coach has put on the screen stops the next tap, on that pad alone"
    with test_tabs {
  play(() => {
    (ann, coach, cy) = (joined("ann"), head_coach(), invited("cy", :coach))
    (tram, dom, keller) =
      (write_joke(ann, "Tram"), write_joke(ann, "Dom"), plan_tryout(coach, "Keller", -1))
    for joke in [tram, dom] { coach.send(Server.lineups.enter(keller, joke)) }
    sheet = coach.open_tab("/tryouts/{keller}")
    hear(cy, keller, tram, 1)
    wait(3s)
    delay_next_save(sheet, :late_request)
    for label in ["3 Laughs for Dom", "4 Tusch for Dom"] { sheet.click(label) }
    wait(10s)
    sheet.click("5 Rakete for Tram")
    expect sheet.texts(css("[aria-pressed=true] b")) == ["1", "4"]
      and sheet.screen().contains("changed")
    wait(1s)
    sheet.click("5 Rakete for Tram")
    expect sheet.texts(css("[aria-pressed=true] b")) == ["5", "4"]
  })
}

test "it also stops a tap that waits for the coach's own remark" with test_tabs {
  delay = each(Delay.late_request, Delay.late_reply)
  play(() => {
    (ann, coach, cy) = (joined("ann"), head_coach(), invited("cy", :coach))
    (tram, keller) = (write_joke(ann, "Tram"), plan_tryout(coach, "Keller", -1))
    hear(coach, keller, tram, 2)
    sheet = coach.open_tab("/tryouts/{keller}")
    hear(cy, keller, tram, 1)
    wait(3s)
    sheet.click("Remark on Tram")
    sheet.type("Remark", "Louder.")
    delay_next_save(sheet, delay)
    sheet.click("Save")
    tap(sheet, 3)
    wait(10s)
    expect card_on_sheet(cy, keller, tram)
      == ScoreCard { wording: 1, laughter: 1, remark: "Louder." }
    expect sheet.screen().contains("changed")
    tap(sheet, 5)
    expect card_on_sheet(cy, keller, tram).laughter == 5
  })
}

test "the screens show a joke's scores and median, and keep them with the old words"
    with test_tabs {
  play(() => {
    (ann, coach) = (joined("ann"), head_coach())
    (tram, rooms) = (write_joke(ann, "Tram"), three_past_tryouts(coach))
    for (room, score) in [(2, 4), (0, 5), (1, 0)] { hear(coach, rooms[room], tram, score) }
    tab = ann.open_tab("/")
    tab.click("My jokes")
    expect tab.texts(css("td .badge")) == ["Proven"] and tab.texts(css("td .meter")) == ["4"]
    expect tab.count(css(".lit")) == 3
    tab.click("Tram")
    expect tab.texts(css("dd")) == ["Proven", "3", "4"]
    expect tab.texts(css("#hearings a")) == ["Keller", "Saal", "Zelt"]
    expect tab.texts(css("#hearings .meter")) == ["5", "0", "4"]
    expect tab.has_text(css("#hearings"), "Head coach")

    reword(ann, tram, "It's early.")
    tab.reload()
    expect tab.texts(css("dd")) == ["Not heard yet", "0", "–"] and tab.count(css(".lit")) == 0
    expect tab.texts(css(".earlier .meter")) == ["5", "0", "4"]
    tab.click("Keller")
    expect tab.texts(css(".words")) == ["The one about Tram."]
    expect tab.is_visible("Reworded since. This tryout counts for the old words, shown here.")
  })
}

test "a joke's history names who scored it, and doesn't put a remark in their mouth"
    with test_tabs {
  play(() => {
    (ann, coach, cy) = (joined("ann"), head_coach(), invited("cy", :coach))
    (tram, keller) = (write_joke(ann, "Tram"), plan_tryout(coach, "Keller", -1))
    hear(coach, keller, tram, 4)
    _ = cy.send(Server.scores.set_remark(keller, tram, Edit.of("", "Slow down.")))
    expect ann.open_tab("/jokes/{tram}").texts(css("#hearings small"))
      == ["Feb 28, 2027 · scored by Head coach", "Remark: Slow down."]
  })
}
