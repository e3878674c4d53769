// These tests break each rule in `State.rules` on purpose. The mutations never do, so nothing else
// would notice if a rule were weakened or removed.

const speaker = Role.speaker.rank()
const coach = Role.coach.rank()

fn wording(words: Words) -> Wording { Wording { words, written_at: Moment.epoch() } }

fn joke(words: Words) -> Joke { Joke { title: "Tram", seconds: 30, wording: wording(words) } }

fn tryout_in(days: Int) -> Tryout {
  day = time.date(Moment.epoch() + 24h * days)
  Tryout { day, starts: time.TimeOfDay.of(19, 0, 0) else never, room: "Keller" }
}

fn entry(owner: Str) -> Private<Entry> { Private(owner, Entry { entered_at: Moment.epoch() }) }

fn anns_score(laughter: Laughter) -> Private<Score> {
  Private("ann", Score { wording: 1, laughter, coach_id: "cy" })
}

// Ann has two jokes. The first was scored yesterday, and is entered for tonight and tomorrow. It's
// 01:00 in Cologne, and today's other tryout has just begun.
fn school() -> State {
  var db = State {}
  db.jokes.insert("tram", Private("ann", joke("It's late.")))
  db.jokes.insert("dom", Private("ann", joke("It's tall.")))
  for (id, days) in [("yesterday", -1), ("tonight", 0), ("tomorrow", 1)] {
    db.tryouts.insert(id, tryout_in(days))
    db.entries.insert(("tram", id), entry("ann"))
  }

  starts = time.TimeOfDay.of(0, 59, 0) else never
  db.tryouts.insert("today", Tryout { ..tryout_in(0), starts, room: "Saal" })
  db.scores.insert(("tram", "yesterday"), anns_score(1))
  db
}

// Returns whether the rules let `user_id` make this edit to the school.
fn is_allowed(user_id: Str, role: Int, make_edit: fn(edit State)) -> Bool {
  is_allowed_in(school(), user_id, role, make_edit)
}

fn is_allowed_in(before: State, user_id: Str, role: Int, make_edit: fn(edit State)) -> Bool {
  var after = copy before, tx = saved_state.fake_tx(user_id, Moment.epoch(), role)
  make_edit(edit after)
  saved_state.run_rules(before, after, edit tx)
  tx.broken_rule is none
}

// ## Names and texts

test "only a coach can set someone else's name" {
  expect is_allowed("ann", speaker, db => db.names.put("ann", "Ann"))
  expect not is_allowed("bo", speaker, db => db.names.put("ann", "Ann"))
  expect is_allowed("cy", coach, db => db.names.put("ann", "Ann"))
}

test "no title, text, greeting or farewell becomes blank, but one that was may stay" {
  invisible = each("\u{ad}", "\u{200b}", "\u{200c}", "\u{200d}", "\u{200e}", "\u{200f}", "\u{2060}")
  (letter, is_shown) = each(("", false), ("a", true))
  text = "{invisible} \u{feff}{letter}\u{a0}{invisible}"
  (title, words) = (Title.of(text) else never, Words.of(text) else never)
  for written in [Joke { ..joke("It's new."), title }, joke(words)] {
    (row, retimed) = (Private("ann", written), Private("ann", Joke { ..written, seconds: 40 }))
    expect is_allowed("ann", speaker, db => db.jokes.put("new", row)) == is_shown
    var db = school()
    db.jokes.put("old", row)
    expect is_allowed_in(db, "ann", speaker, it => it.jokes.put("old", retimed))
  }

  bookend = Bookend { words: BookendWords.of(text) else never, seconds: 5 }
  for written in [Debut { greeting: bookend }, Debut { farewell: bookend }] {
    (row, retimed) = (Private("ann", written), Private("ann", Debut { ..written, slot: 40 }))
    expect is_allowed("ann", speaker, db => db.debuts.put("ann", row)) == is_shown
    var db = school()
    db.debuts.put("ann", row)
    expect is_allowed_in(db, "ann", speaker, it => it.debuts.put("ann", retimed))
  }
}

// ## Jokes

test "only its speaker can write, change or delete a joke" {
  (user_id, role) = each(("ann", speaker), ("bo", speaker), ("cy", coach))
  is_ann = user_id == "ann"
  longer = Joke { ..joke("It's late."), seconds: 40 }
  expect is_allowed(user_id, role, db => db.jokes.put("new", Private("ann", joke("It's new."))))
    == is_ann
  expect is_allowed(user_id, role, db => db.jokes.put("tram", Private("ann", longer))) == is_ann
  expect is_allowed(user_id, role, db => db.jokes.remove("dom")) == is_ann
  expect not is_allowed(user_id, role, db => db.jokes.put("tram", Private("bo", longer)))
}

test "new words can't keep the old wording's number, and so its scores" {
  var reworded = joke("It's late.")
  reworded.rewrite("It's early.", Moment.epoch())
  expect is_allowed("ann", speaker, db => db.jokes.put("tram", Private("ann", reworded)))
  expect not is_allowed(
    "ann",
    speaker,
    db => db.jokes.put("tram", Private("ann", joke("It's early."))),
  )
}

test "a wording can't be backdated or dropped, to pass for what an earlier room heard" {
  (now, last_week) = (Moment.epoch(), Moment.epoch() - 24h * 7)
  written_at = each(now, last_week)
  fresh = Joke { ..joke("It's late."), wording: Wording { words: "It's late.", written_at } }
  added = Joke { ..fresh, wording: Wording { words: "It's new.", written_at } }
  var reworded = joke("It's late.")
  reworded.rewrite("It's early.", written_at)
  for (id, saved) in [("new", added), ("tram", fresh), ("tram", reworded)] {
    expect is_allowed("ann", speaker, db => db.jokes.put(id, Private("ann", saved)))
      == (written_at == now)
  }

  forged = Joke { ..reworded, earlier: [wording("It's on time.")] }
  expect not is_allowed(
    "ann",
    speaker,
    db => db.jokes.put(each("new", "tram"), Private("ann", forged)),
  )
}

test "a joke can't gain too many earlier wordings, but one that has them can still be retimed" {
  (count, size, has_room) =
    each((99, 1, true), (100, 1, false), (49, 2_000, true), (50, 2_000, false), (500, 1, false))
  words = Words.of("a".repeat(size)) else never
  worn = Joke { ..joke(words), earlier: List.filled(count, wording(words)) }
  var db = school(), reworded = copy worn
  db.jokes.put("dom", Private("ann", worn))
  reworded.rewrite("It's early.", Moment.epoch())
  for (saved, is_kept) in [(reworded, has_room), (Joke { ..worn, seconds: 40 }, true)] {
    expect is_allowed_in(db, "ann", speaker, it => it.jokes.put("dom", Private("ann", saved)))
      == is_kept
  }
}

test "a speaker can't get a new pair of twins, but an old pair can still be edited" {
  (late, spaced) = (joke("It's late."), joke(" It's  late."))
  var reworded = joke("It's tall.")
  reworded.rewrite("It's late.", Moment.epoch())
  expect not is_allowed("ann", speaker, db => db.jokes.put("new", Private("ann", spaced)))
  expect not is_allowed("ann", speaker, db => db.jokes.put("dom", Private("ann", reworded)))
  expect is_allowed("bo", speaker, db => db.jokes.put("new", Private("bo", late)))

  var db = school()
  db.jokes.put("twin", Private("ann", late))
  retimed = Private("ann", Joke { ..spaced, seconds: 40 })
  expect is_allowed_in(db, "ann", speaker, it => it.jokes.put("twin", retimed))
}

test "a tryout hears the wording that a joke had when it began, by the clock in Cologne" {
  start = time.parse("2027-03-01T19:00:00+01:00") else never
  tryout = Tryout {
    day: time.date(start),
    starts: time.TimeOfDay.of(19, 0, 0) else never,
    room: "Keller",
  }

  var tram = joke("First")
  tram.rewrite("Second", start - 1m)
  tram.rewrite("Third", start + 1m)
  expect tram.words_of(tram.wording_at(tryout)) == "Second"

  var latecomer = Joke {
    ..joke("First"),
    wording: Wording { words: "First", written_at: start + 1h },
  }

  latecomer.rewrite("Second", start + 2h)
  expect latecomer.wording_at(tryout) == 1
}

test "on the night that the clocks go back, a tryout doesn't count for words that came after it" {
  start = time.parse("2027-10-31T02:30:00+02:00") else never
  tryout = Tryout {
    day: time.date(start),
    starts: time.TimeOfDay.of(2, 30, 0) else never,
    room: "Keller",
  }

  var tram = joke("First")
  if each(true, false) { tram.rewrite("Second", start + 10m) }
  tram.rewrite("Third", start + 40m)  // The clock now shows 02:10.
  expect tram.words_of(tram.wording_at(tryout)) == "First"
}

// ## Tryouts and line-ups

test "only a coach can plan a tryout, or change someone else's part of a line-up" {
  (user_id, role) = each(("bo", speaker), ("cy", coach))
  is_coach = role == coach
  expect is_allowed(user_id, role, db => db.tryouts.put("new", tryout_in(7))) == is_coach
  expect is_allowed(user_id, role, db => db.entries.put(("tram", "today"), entry("ann")))
    == is_coach
  expect is_allowed(user_id, role, db => db.entries.remove(("tram", "tomorrow"))) == is_coach
}

test "a room can't have two tryouts on one day" {
  (room, is_free) = each(("Zelt", true), ("Keller", false), ("keller\u{a0}", false))
  tryout = Tryout { ..tryout_in(1), room: Room.of(room) else never }
  expect is_allowed("cy", coach, db => db.tryouts.put(each("new", "tonight"), tryout)) == is_free
}

test "a tryout that has scores can be renamed, but not moved" {
  yesterday = tryout_in(-1)
  later = Tryout { ..yesterday, starts: time.TimeOfDay.of(20, 0, 0) else never }
  expect is_allowed("cy", coach, db => db.tryouts.put("yesterday", Tryout {
    ..yesterday,
    room: "Saal",
  }))

  expect not is_allowed("cy", coach, db => db.tryouts.put("yesterday", each(later, tryout_in(-2))))
  expect is_allowed("cy", coach, db => db.tryouts.put("tomorrow", tryout_in(2)))
}

test "once a tryout has begun, a speaker can only take a joke off it by deleting the joke" {
  (tryout, has_begun) = each(("yesterday", true), ("today", true), ("tonight", false))
  key: (Text, Text) = ("dom", tryout)
  var db = school()
  db.entries.put(key, entry("ann"))
  expect is_allowed_in(db, "ann", speaker, it => it.entries.remove(key)) == not has_begun
  expect is_allowed_in(db, "cy", coach, it => it.entries.remove(key))
  expect is_allowed_in(db, "ann", speaker, it => {
    it.entries.remove(key)
    it.jokes.remove("dom")
  })
}

test "a disabled account's joke can't be entered" {
  is_disabled = each(true, false)
  var before = school(), tx = saved_state.fake_tx("cy", Moment.epoch(), coach)
  bo = members.add_account(edit tx, "bo@example.com", members.no_password(), database).id
  if is_disabled {
    members.disable(edit tx, bo, members.allowed_by_app(), database)
  }

  before.jokes.insert("zoch", Private(bo, joke("It's long.")))
  var after = copy before
  after.entries.insert(("zoch", "tomorrow"), entry(bo))
  saved_state.run_rules(before, after, edit tx)
  expect (tx.broken_rule is none) == not is_disabled
}

// ## Scores

test "only a coach changes a score, never their own, and never in advance" {
  (user_id, role) = each(("ann", speaker), ("ann", coach), ("bo", speaker), ("cy", coach))
  is_cy = user_id == "cy"
  expect is_allowed(user_id, role, db => db.scores.put(("tram", "yesterday"), anns_score(5)))
    == is_cy
  expect is_allowed(user_id, role, db => db.scores.remove(("tram", "yesterday"))) == is_cy
  for later in ["tonight", "tomorrow"] {
    expect not is_allowed(user_id, role, db => db.scores.put(("tram", later), anns_score(5)))
  }
}

test "a score goes to the wording that was heard, and can't be moved to another" {
  number = each(1, 2)
  score = Private("ann", Score { wording: number, laughter: 5, coach_id: "cy" })
  key: (Text, Text) = ("tram", each("yesterday", "today"))
  is_saved = is_allowed("cy", coach, db => {
    db.entries.put(key, entry("ann"))
    db.scores.put(key, score)
  })

  expect is_saved == (number == 1)
}

test "no entry or score is left without what it belongs to" {
  expect not is_allowed("ann", speaker, db => db.jokes.remove("tram"))
  expect not is_allowed("ann", speaker, db => db.entries.remove(("tram", "yesterday")))
  expect not is_allowed("bo", speaker, db => db.entries.put(("tram", "today"), entry("bo")))
  expect not is_allowed("cy", coach, db => db.tryouts.remove("tomorrow"))
  expect not is_allowed("cy", coach, db => db.scores.put(("tram", "today"), anns_score(5)))
}

test "a release doesn't start on a score for a wording that's yet to be written" {
  var db = school()
  expect db.scores_are_for_wordings()
  early = Score { wording: 2, laughter: 5, coach_id: "cy" }
  db.scores.put(("tram", "yesterday"), Private("ann", early))
  expect not db.scores_are_for_wordings()
}

// ## Debuts

fn callback(id: Text, set_up: Text) -> SetUps {
  SetUps.of(Map.of([id], it => (it, set_up))) else never
}

test "only its speaker or a coach can change a debut" {
  (user_id, role) = each(("ann", speaker), ("bo", speaker), ("cy", coach))
  debut = Private("ann", Debut { slot: 60 })
  expect is_allowed(user_id, role, db => db.debuts.put("ann", debut)) == (user_id != "bo")
}

test "a coach can set the time for laughter, but can't change the rest of a debut" {
  hello = Bookend { words: "Alaaf!", seconds: 20 }
  saved = Debut { greeting: hello }
  (changed, is_open_to_coaches) = each(
    (Debut { ..saved, seconds_per_point: 3 }, true),
    (Debut { ..saved, greeting: none }, false),
    (Debut { ..saved, farewell: hello }, false),
    (Debut { ..saved, order: ["dom"] }, false),
    (Debut { ..saved, kept: ["dom"] }, false),
    (Debut { ..saved, left_out: ["dom"] }, false),
    (Debut { ..saved, set_ups: callback("dom", "tram") }, false),
    (Debut { ..saved, closer: "dom" }, false),
  )
  var db = school()
  db.debuts.put("ann", Private("ann", saved))
  row = Private("ann", changed)
  expect is_allowed_in(db, "ann", speaker, it => it.debuts.put("ann", row))
  expect is_allowed_in(db, "cy", coach, it => it.debuts.put("ann", row)) == is_open_to_coaches
  expect not is_allowed_in(db, "cy", coach, it => it.debuts.remove("ann"))
}

test "a greeting and a farewell can't be longer than their slot" {
  (slot, hello) = (each(39, 40), Bookend { words: "Alaaf!", seconds: 20 })
  debut = Private("ann", Debut { slot, greeting: hello, farewell: hello })
  expect is_allowed("ann", speaker, db => db.debuts.put("ann", debut)) == (slot == 40)
}

test "no mark, set-up or closer is for someone else's joke, or outlives its own" {
  debut = each(
    Debut { kept: ["dom"] },
    Debut { left_out: ["dom"] },
    Debut { set_ups: callback("dom", "tram") },
    Debut { set_ups: callback("tram", "dom") },
    Debut { closer: "dom" },
  )
  expect is_allowed("ann", speaker, db => db.debuts.put("ann", Private("ann", debut)))
  expect not is_allowed("bo", speaker, db => db.debuts.put("bo", Private("bo", debut)))
  var db = school()
  db.debuts.put("ann", Private("ann", debut))
  expect not is_allowed_in(db, "ann", speaker, it => it.jokes.remove("dom"))
}

test "no joke can be saved as both a callback and a set-up" {
  set_up = each("tram", "dom", "zoch")
  set_ups = Map.of([("tram", "rhine"), ("dom", set_up)], ((id, its)) => (Text(id), Text(its)))
  expect (SetUps.of(set_ups) is not none) == (set_up == "zoch")
}

test "a closer can be saved as a callback, but not as a set-up" {
  closer = each("dom", "tram")
  debut = Private("ann", Debut { set_ups: callback("dom", "tram"), closer })
  expect is_allowed("ann", speaker, db => db.debuts.put("ann", debut)) == (closer == "dom")
}

test "a debut can't be filed under someone else, who could then read it" {
  expect not is_allowed("cy", coach, db => db.debuts.put("ann", Private("bo", Debut {})))
}
