import calls { Edit, Seen }
import test_tabs { css }
import server/access_test { Customer }
import server/scenarios { Reply, TestClient, anonymous, checkpoint }
import server/two_worlds
import ../share/laughter { Laughter }
import ../share/slot { Length }
import ./class { Class }
import ./helpers {
  change_closer, change_wishes, closer_on, details_of, evening, head_coach, hear, id_of, invited,
  joined, mailed_code, order_on, plan_tryout, reword, speech_of, three_past_tryouts, write_bookend,
  write_joke,
}
import ./history
import ./lineups
import ./main { play }
import ./people
import ./reset
import ./scores
import ./speeches { End }
import ./state { Bookend, Room, Title }
import ./tryouts
import ./wishes { Wishes }

// This fails if a speaker can see or change what's another's, or use what's only for coaches. It
// finds each export by itself.
test "each route keeps speakers apart" with scenarios {
  set_time_limit(5m)
  access_test.run(play, set_up_speaker, [
    :shared("/_calls/account/join"),
    :shared("/_calls/reset/*"),
    :shared("/_calls/tryouts/calendar"),
    :shared_input("POST /_calls/lineups/*", "tryout_id"),

    // A sheet shows everyone the room's name, but each speaker only their own jokes.
    :shared("/_calls/lineups/sheet"),
  ])
}

// The test above lets a `:shared` route send anything. This one plays a scene twice, changing only
// a secret, and fails if any route then sends an outsider something different.
test "only coaches can tell what a speaker's email address is" with scenarios {
  set_time_limit(5m)
  two_worlds.run(play, worlds => {
    (head, bo) = (head_coach(), invited("bo"))
    _ = worlds.secretly_either(
      owner: head,
      outsiders: [bo, anonymous()],
      () => head.post_call(Server.people.invite("Ann", "ann@example.com", :speaker)),
      () => head.post_call(Server.people.invite("Ann", "amy@example.com", :speaker)),
    )
    for outsider in [bo, anonymous()] { try_planning(outsider, "no-such-tryout") }
  })
}

test "nothing that another speaker reads or does reveals a joke, its scores or a slot"
    with scenarios {
  set_time_limit(5m)
  two_worlds.run(play, worlds => {
    (ann, bo, coach) = (joined("ann"), joined("bo"), head_coach())
    _ = joined("cy")
    rooms = three_past_tryouts(coach)
    hear(coach, rooms[0], write_joke(bo, "FC"), 3)
    _ = worlds.secretly_either(
      owner: ann,
      outsiders: [bo, anonymous()],
      () => prepare_debut(ann, coach, rooms, "Tram", 5),
      () => prepare_debut(ann, coach, rooms, "Dome", 1),
    )
    for outsider in [bo, anonymous()] {
      try_planning(outsider, rooms[0])
      try_resetting(outsider)
    }
  })
}

fn prepare_debut(
  speaker: TestClient,
  coach: TestClient,
  rooms: [Text],
  title: Title,
  score: Laughter,
) -> Reply {
  joke = write_joke(speaker, title, 30 + score)
  for room in rooms { hear(coach, room, joke, score) }
  _ = coach.send(Server.scores.set_remark(rooms[0], joke, Edit.of("", "More {title}!")))
  greeting = Bookend { words: "Hello from {title}!", seconds: 10 + score }
  _ = speaker.send(Server.speeches.set_bookend(:greeting, Edit.of(none, greeting)))
  change_wishes(speaker, joke, Wishes { mark: if score > 3 { :keep_in } else { :leave_out } })
  change_closer(speaker, if score > 3 { joke } else { none })
  slot = Edit.of(
    Length { minutes: 5, seconds: 0 },
    Length { minutes: 6, seconds: score, seconds_per_point: score },
  )
  speaker.post_call(Server.speeches.set_slot(id_of(speaker), slot))
}

// Here the worlds differ in whether there's any material, so a count would tell them apart.
test "another speaker can't tell whether a speaker has any material at all" with scenarios {
  set_time_limit(5m)
  two_worlds.run(play, worlds => {
    (ann, bo, coach) = (joined("ann"), joined("bo"), head_coach())
    _ = joined("cy")
    (rooms, tonight) = (three_past_tryouts(coach), plan_tryout(coach, "Hof"))
    fc = write_joke(bo, "FC")
    for room in rooms { hear(coach, room, fc, 3) }
    _ = worlds.secretly(
      owner: ann,
      outsiders: [bo, anonymous()],
      () => fill_notebook(ann, coach, rooms, tonight),
    )

    // An id that's made now mustn't show how many were made before it.
    bo.send(Server.lineups.enter(tonight, write_joke(bo, "Kölsch")))
    _ = plan_tryout(coach, "Garten", 7)
    for outsider in [bo, anonymous()] {
      try_planning(outsider, rooms[0])
      try_resetting(outsider)
    }
  })
}

// Gives a speaker some of each kind of material: jokes in every standing, an earlier wording,
// entries, scores, a remark, a slot, an order, a greeting, a farewell, a mark, a set-up and a
// closer.
fn fill_notebook(speaker: TestClient, coach: TestClient, rooms: [Text], tonight: Str) -> Reply {
  (dom, rhine, alt) =
    (write_joke(speaker, "Dom"), write_joke(speaker, "Rhine"), write_joke(speaker, "Alt"))
  _ = prepare_debut(speaker, coach, rooms, "Tram", 5)
  for room in rooms { hear(coach, room, dom, 4) }
  hear(coach, rooms[0], rhine, 4)
  hear(coach, rooms[1], alt, 1)
  reword(speaker, alt, "It's from Düsseldorf.")
  speaker.send(Server.lineups.enter(tonight, alt))
  speaker.send(Server.speeches.set_order([dom]))
  write_bookend(speaker, :farewell, 15)
  change_wishes(speaker, dom, Wishes { set_up: rhine })
  speaker.post_call(Server.history.of_joke(dom))
}

// two_worlds can't make up arguments for these calls.
fn try_planning(outsider: TestClient, tryout: Str) {
  keller = evening("Keller", -9)
  _ = outsider.post_call(Server.tryouts.plan(keller))
  _ = outsider.post_call(Server.tryouts.change(tryout, Edit.of(keller, evening("Keller", 1))))
  _ = outsider.post_call(Server.tryouts.call_off(tryout, Seen.of(keller)))
}

// The outsider guesses a code, and then uses a real one. That's for Cy's account, since resetting
// their own password would sign them out.
fn try_resetting(outsider: TestClient) {
  _ = outsider.post_call(Server.reset.set_password("a-guess", "a-password"))
  since = checkpoint()
  outsider.send(Server.reset.send_link("cy@example.com"))
  outsider.send(Server.reset.set_password(mailed_code("cy", since), "another-password"))
}

test "a coach who is made a speaker again loses sight of others' jokes at once" with scenarios {
  play(() => {
    cy = invited("cy", :coach)
    tram = write_joke(joined("ann"), "Tram")
    expect details_of(cy, tram).title == "Tram"
    head_coach().send(Server.people.set_role(id_of(cy), :speaker))
    expect details_of(cy, tram) fails e and e.kind is :not_found
  })
}

// List what a lower role may use after `except`, so that a route that's added later is refused too.
const only_for_head_coaches = """
  /_calls/people/* except /_calls/people/list /_calls/people/invite /_calls/people/withdraw
  /_calls/people/set_disabled
  """

// This is called for each of two speakers, on one server. If the test can't make an export work, it
// prints a line to add here, and a release waits for that.
fn set_up_speaker(name: Str) -> Customer {
  (speaker, signed_out, head) = (joined(name), joined("old-{name}"), head_coach())
  expect signed_out.post("/_calls/sign_out", "").status() == 204
  (coach, leaver) = (invited("coach-{name}", :coach), invited("left-{name}", :coach))
  make_calls_that_need_ids(speaker, head, room: "Room of {name}")
  Customer {
    people: [speaker],
    staff: [copy head, copy coach],  // They may see every speaker's material.
    staff_only: [
      "/_calls/people/*",
      "/_calls/scores/*",
      "/_calls/tryouts/* except /_calls/tryouts/calendar",
    ],
    refused: [(signed_out, "/_calls/account/me"), (coach, only_for_head_coaches)],
    leavers: [(leaver, head.new_call(Server.people.set_disabled(id_of(leaver), true)))],
  }
}

// These calls need the ids of a joke and a tryout, or of two jokes, which the test can't find by
// itself.
fn make_calls_that_need_ids(speaker: TestClient, coach: TestClient, room: Room) {
  (joke, tryout) = (write_joke(speaker, "Tram"), plan_tryout(coach, room))
  speaker.send(Server.lineups.enter(tryout, joke))
  speaker.send(Server.lineups.withdraw(tryout, joke))
  speaker.send(Server.speeches.set_order([]))
  change_closer(speaker, joke)
  change_closer(speaker, none)
  dom = write_joke(speaker, "Dom")
  hear(coach, plan_tryout(coach, room, -1), dom, 4)
  callback = Wishes { mark: :keep_in, set_up: dom }
  _ = speaker.send(Server.wishes.set(joke, Edit.of(Wishes {}, callback)))
  _ = speaker.send(Server.wishes.set(joke, Edit.of(callback, Wishes {})))
}

// ## Who may shape a speech

test "a coach sees a speaker's closer and can't change it, and another speaker can do neither"
    with scenarios, test_tabs {
  play(() => {
    class = Class()
    Class { ann, coach, ids } = class
    class.choose("Kamelle")
    before = speech_of(ann)
    tab = coach.open_tab("/speakers/{id_of(ann)}")
    expect order_on(tab) == ["Tram", "Rhine", "Dom", "Kamelle"]
    expect closer_on(tab) == ["ann's closer is Kamelle.", "Kamelle"]
    expect tab.texts(css("main button")) == ["Change slot"]

    bo = joined("bo")
    expect bo.send(Server.speeches.suggested(id_of(ann))) fails e and e.kind is :not_found
    expect change_closer(coach, ids["Tram"]) fails calls.CallError(e) and e.kind is :forbidden
    expect change_closer(bo, ids["Tram"]) fails calls.CallError(e) and e.kind is :not_found
    for outsider in [coach, bo] { change_closer(outsider, none) }
    expect speech_of(ann) == before and speech_of(bo).closer is none
  })
}

test "a coach sees a speaker's greeting, farewell, marks and set-ups, and can change none"
    with scenarios, test_tabs {
  play(() => {
    class = Class()
    Class { ann, coach, ids } = class
    for end in End.all { write_bookend(ann, end, 5) }
    class.name_set_up("Kamelle", "Zoch")
    class.mark("Dom", :leave_out)
    before = speech_of(ann)

    tab = coach.open_tab("/speakers/{id_of(ann)}")
    expect tab.texts(css(".bookend .excerpt")) == ["My greeting.", "My farewell."]
    expect tab.texts(css(".badge")) == ["Set-up", "Callback to Zoch", "Left out"]
    expect tab.texts(css("main button")) == ["Change slot"]

    for title in ["Kamelle", "Dom"] {
      clearing = Server.wishes.set(ids[title], Edit.of(class.wishes(title), Wishes {}))
      expect coach.send(clearing) fails e and e.kind is :forbidden
    }

    borrowing = Edit.of(Wishes {}, Wishes { set_up: ids["Tram"] })
    expect coach.send(Server.wishes.set(write_joke(coach, "FC"), borrowing)) fails e
      and e.kind is :forbidden
    write_bookend(coach, :greeting, 60)
    expect speech_of(ann) == before
  })
}

test "to another speaker, her jokes are just like those that don't exist" with scenarios {
  play(() => {
    Class { ids, .. } = Class()
    bo = joined("bo")
    fc = write_joke(bo, "FC")
    replies = [copy ids["Tram"], "no-such-joke"].flat_map(id => [
      bo.post_call(Server.wishes.set(id, Edit.of(Wishes {}, Wishes { mark: :leave_out }))),
      bo.post_call(Server.wishes.set(fc, Edit.of(Wishes {}, Wishes { set_up: id }))),
      bo.post_call(Server.wishes.set_closer(Edit.of(none, id))),
    ])

    expect replies.all(reply => reply.status() == 404 and reply.body == replies[0].body)
  })
}
