import tasks
import test_tabs { css, open_tab }
import server/saved_state
import server/scenarios { anonymous, wait }
import ./class { Class }
import ./helpers {
  details_of, head_coach, hear, id_of, join_by_form, joined, own_jokes, reword, speech_of,
  three_past_tryouts, type_joke, write_joke, write_words,
}
import ./history
import ./main { play }
import ./state { Score }

test "a new speaker joins and writes two jokes, which are listed newest first"
    with scenarios, test_tabs {
  play(() => {
    tab = open_tab("/")
    join_by_form(tab, "ann")
    tab.click("My jokes")
    for (title, seconds) in [("Tram", "45"), ("Dom", "65")] {
      tab.click("New joke")
      type_joke(tab, title, "The {title} is late.", seconds)
      tab.click("Add joke")
    }

    expect tab.texts(css("td .row-link")) == ["Dom", "Tram"]
    expect tab.texts(css("td .time")) == ["1:05", "0:45"]
  })
}

test "a speaker searches her jokes by their titles and their words" with scenarios, test_tabs {
  play(() => {
    tab = Class().ann.open_tab("/")
    tab.click("My jokes")
    searches: List<(Text, List<Text>)> = [("Tram", ["Tram"]), ("about Zoch", ["Zoch"]), ("ko", [])]
    for (typed, listed) in searches {
      tab.type(css("input[type=search]"), typed)
      wait(1s)
      expect tab.texts(css("td .row-link")) == listed
    }
  })
}

test "a joke needs words and a running time, and what was typed stays" with scenarios, test_tabs {
  play(() => {
    ann = joined("ann")
    tab = ann.open_tab("/speakers/{id_of(ann)}/jokes")
    tab.click("New joke")
    type_joke(tab, "Tram", " ", "0")
    tab.click("Add joke")
    expect tab.is_visible("Write the joke out, in up to 3,000 characters.")
    expect tab.is_visible("Enter from 1 to 600 seconds.") and tab.value("Title") == "Tram"
    expect own_jokes(ann).is_empty()
  })
}

test "Escape doesn't throw away a new joke without asking" with scenarios, test_tabs {
  (title, words) = each(("Tram", ""), ("", "A long story."))
  play(() => {
    ann = joined("ann")
    tab = ann.open_tab("/speakers/{id_of(ann)}/jokes")
    tab.click("New joke")
    tab.press("escape")
    expect not tab.is_visible("Write a joke")

    tab.click("New joke")
    type_joke(tab, title, words, "")
    tab.press("escape")
    tab.click("Keep writing")
    expect (tab.value("Title"), tab.value("Wording")) == (title, words)
    tab.press("escape")
    tab.click("Discard it")
    expect not tab.is_visible("Write a joke") and own_jokes(ann).is_empty()
  })
}

test "a speaker's jokes are listed for them and the coaches, and nobody else" with scenarios {
  play(() => {
    (ann, bo, coach) = (joined("ann"), joined("bo"), head_coach())
    _ = write_joke(ann, "Tram")
    asking = Server.jokes.notebook(id_of(ann))
    expect coach.send(asking).jokes.map(joke => joke.title) == ["Tram"]
    expect bo.send(asking) fails e and e.kind is :not_found
    expect anonymous().send(asking) fails e and e.kind is :signed_out
    expect own_jokes(bo).is_empty()
  })
}

test "only new words make a new wording, and the form warns of that" with scenarios, test_tabs {
  play(() => {
    ann = joined("ann")
    tab = ann.open_tab("/jokes/{write_joke(ann, "Tram")}")
    tab.click("Edit")
    type_joke(tab, "Line 18", "The one\nabout Tram. ", "40")
    tab.click("Save")
    expect tab.texts(css("h1")) == ["Line 18"] and tab.has_text(css("hgroup"), "runs 0:40")
    expect not tab.is_visible("Earlier wordings")

    for words in ["It's late.", "It's early."] {
      tab.click("Edit")
      tab.type("Wording", words)
      expect tab.is_visible("New words restart this joke's tryouts.")
      tab.click("Reword and restart")
    }

    expect tab.texts(css(".words")) == ["It's early.", "It's late.", "The one about Tram."]
  })
}

test "a speaker deletes a joke, after being asked" with scenarios, test_tabs {
  play(() => {
    ann = joined("ann")
    tab = ann.open_tab("/jokes/{write_joke(ann, "Tram")}")
    tab.click("Delete")
    tab.click("Delete for good")
    expect tab.is_visible("No jokes yet. Every Büttenrede starts with one.")
  })
}

test "a screen that's out of date can't overwrite or delete a newer wording" with scenarios {
  play(() => {
    ann = joined("ann")
    tram = write_joke(ann, "Tram")
    stale = details_of(ann, tram)
    reword(ann, tram, "It's early.")
    retimed = Edit.of(stale, Details { ..stale, seconds: 50 })
    expect ann.send(Server.jokes.change(tram, retimed)) fails e and e.code == "changed_elsewhere"
    expect ann.send(Server.jokes.delete(tram, Seen.of(stale))) fails e
      and e.code == "changed_elsewhere"
    expect details_of(ann, tram).words == "It's early."
  })
}

test "a coach can read a joke but not change it, and another speaker can do neither"
    with scenarios, test_tabs {
  play(() => {
    (ann, bo, coach) = (joined("ann"), joined("bo"), head_coach())
    tram = write_joke(ann, "Tram")
    deleting = Server.jokes.delete(tram, Seen.of(details_of(coach, tram)))
    expect not coach.open_tab("/jokes/{tram}").is_visible("Edit")
    expect coach.send(deleting) fails e and e.message == "Only its speaker can change a joke."
    expect reword(coach, tram, "Mine now.") fails e and e.kind is :forbidden
    expect bo.send(deleting) fails e and e.kind is :not_found
    expect bo.open_tab("/jokes/{tram}")
      .is_visible("That joke has been deleted, or isn't yours to see.")
  })
}

test "a full notebook takes no more jokes, and still gives a speech" with scenarios {
  set_time_limit(2m)
  play(() => {
    ann = joined("ann")
    for n in 0..300 { _ = write_joke(ann, "Tram {n}") }
    expect write_joke(ann, "Dom") fails e and e.message.contains("up to 300 jokes")
    expect speech_of(ann).unheard.size == 300
    _ = write_joke(joined("bo"), "Dom")
  })
}

test "a joke can be reworded many times, but not without end" with scenarios {
  set_time_limit(2m)

  // The second is the longest joke that a person would write, and the third the largest there is.
  (filler, allowed) = each(("", 100), ("a".repeat(2_996), 33), ("🎭".repeat(2_996), 8))
  play(() => {
    ann = joined("ann")
    numbered = List.filled_by(allowed + 2, n => Words.of("{n.zero_pad(4)}{filler}") else never)
    tram = ann.send(Server.jokes.add(Details { title: "Tram", words: numbered[0], seconds: 30 }))
    for n in 1..=allowed { reword(ann, tram, numbered[n]) }
    expect reword(ann, tram, numbered[allowed + 1]) fails e
      and e.message.contains("Add the new words as a new joke.")

    // Any other edit still works.
    saved = details_of(ann, tram)
    expect saved.words == numbered[allowed]
    _ = ann.send(Server.jokes.change(tram, Edit.of(saved, Details { ..saved, seconds: 40 })))
  })
}

// ## Twins, which are two of a speaker's jokes with the same words

const tram_is_twin = "Your joke “Tram” already has these words."

test "a speaker can't add the words of one of their jokes again, but another speaker can"
    with scenarios {
  play(() => {
    (ann, bo) = (joined("ann"), joined("bo"))
    _ = write_words(ann, "Tram", "The tram is late.")
    expect write_words(ann, "Tram again", " The tram  is late.") fails e
      and e.message == tram_is_twin
    _ = write_words(ann, "Louder", "The tram is late!")
    _ = write_words(bo, "Bahn", "The tram is late.")
    expect own_jokes(ann).map(joke => joke.title) == ["Louder", "Tram"]
  })
}

test "a joke can't be reworded into another's present words, but earlier ones are free"
    with scenarios {
  play(() => {
    (ann, coach) = (joined("ann"), head_coach())
    (tram, dom) = (write_words(ann, "Tram", "The tram is late."), write_joke(ann, "Dom"))
    for i, room in three_past_tryouts(coach) { hear(coach, room, dom, 3 + i) }
    expect reword(ann, dom, "The tram is late.") fails e and e.message == tram_is_twin
    expect own_jokes(ann)[0].words == "The one about Dom."
    expect own_jokes(ann)[0].verdict == Verdict { hearings: 3, median: 8, standing: :proven }

    reword(ann, tram, "The tram is early.")
    _ = write_words(ann, "Tram again", "The tram is late.")
    expect own_jokes(ann)[0].verdict.standing is :unheard
  })
}

test "both forms name a joke's twin, and keep what was typed" with scenarios, test_tabs {
  (opening, saving) = each(("New joke", "Add joke"), ("Edit", "Reword and restart"))
  play(() => {
    ann = joined("ann")
    _ = (write_words(ann, "Tram", "The tram is late."), write_joke(ann, "Dom"))
    (tab, before) = (ann.open_tab("/speakers/{id_of(ann)}/jokes"), own_jokes(ann))
    if opening == "Edit" { tab.click("Dom") }
    tab.click(opening)
    type_joke(tab, "Tram again", "The tram\nis late.", "45")
    tab.click(saving)
    expect tab.is_visible(tram_is_twin) and own_jokes(ann) == before
    expect ["Title", "Wording", "Running time in seconds"].map(field => tab.value(field))
      == ["Tram again", "The tram\nis late.", "45"]
  })
}

test "of three tabs that add the same words at once, one is saved" with scenarios {
  play(() => {
    ann = joined("ann")
    adding = Server.jokes.add(Details { title: "Tram", words: "The tram is late.", seconds: 30 })
    replies = tasks.map_index(3, _ => ann.post_call(adding))
    expect replies.count(reply => reply.contains(tram_is_twin)) == 2 and own_jokes(ann).size == 1
  })
}

// The rows that have the same number sound the same.
table Line | words: Words                        | sound: Int {
  late     | "The Bähn is late."                 | 1
  spaced   | " The Bähn\n is\u{a0}late."         | 1
  pasted   | "The Ba\u{308}hn is late."          | 1
  divided  | "The Bähn is la\u{ad}te. \u{200b}"  | 1
  marked   | "\u{200e}The B\u{feff}ähn is late." | 1
  shouted  | "The Bähn is late!"                 | 2
  slurred  | "The Bähn islate."                  | 3
  joined   | "The Bähn is\u{2060}late."          | 3
  lower    | "the Bähn is late."                 | 4
}

data OldJoke { is_anns: Bool, line: Line, earlier: Line }

// Saves jokes as an earlier release may have, twins and all. Each one's id and title are its place.
fn saved_unchecked(jokes: [OldJoke]) -> State {
  var db = State {}
  for place, joke in jokes {
    (id, written_at) = (place.zero_pad(3), Moment.epoch())
    db.jokes.insert(id, Private(if joke.is_anns { "ann" } else { "bo" }, Joke {
      title: id,
      seconds: 30,
      wording: Wording { words: joke.line.words, written_at },
      earlier: [Wording { words: joke.earlier.words, written_at }],
    }))
  }

  db
}

test "a save is refused exactly when it would make a new twin, whatever twins there are" (
  first: OldJoke,
  others: List<OldJoke>,
  typed: Line,
  is_new: Bool,
) {
  jokes = [OldJoke { ..first, is_anns: true }] + others[..min(others.size, 8)]
  var db = saved_unchecked(jokes), tx = saved_state.fake_tx("ann", Moment.epoch())
  (ann, details) =
    (backend.fake_user("ann"), Details { title: "New", words: typed.words, seconds: 9 })
  refusal: Text? = {
    if is_new {
      _ = add(ann, edit db, edit tx, details)
    } else {
      saved = Details(access.own_joke(db, ann, "000"))
      _ = change(ann, edit db, edit tx, "000", Edit.of(saved, details))
    }

    none
  } catch calls.CallError(e) {
    e.message
  }

  has_new_words = is_new or typed.sound != first.line.sound
  twin = jokes.find_where(it => has_new_words and it.is_anns and it.line.sound == typed.sound)
  expect refusal == twin.map(place => "Your joke “{place.zero_pad(3)}” already has these words.")
}

test "twins from an earlier release keep their scores, and can be edited or deleted" {
  twin = OldJoke { is_anns: true, line: :late, earlier: :shouted }
  var db = saved_unchecked([twin, twin]), tx = saved_state.fake_tx("ann", Moment.epoch())
  for id in ["000", "001"] {
    db.scores.insert((id, "keller"), Private("ann", Score {
      wording: 2,
      laughter: 4,
      coach_id: "cy",
    }))
  }

  ann = backend.fake_user("ann")
  saved = Details(access.own_joke(db, ann, "001"))
  edited = Details { ..saved, title: "Tram again", seconds: 40 }
  _ = change(ann, edit db, edit tx, "001", Edit.of(saved, edited))
  expect listed(db, ann, "ann").map(it => (Int(it.seconds), it.verdict.median == 8))
    == [(30, true), (40, true)]
  expect add(ann, edit db, edit tx, saved) fails _

  delete(ann, edit db, "001", Seen.of(edited))
  expect listed(db, ann, "ann").map(joke => joke.id) == ["000"]
}

test "words that grow as they're compared are saved, and their twin is refused" with scenarios {
  play(() => {
    // Each of these notes is three characters in NFC, which makes 36,000 bytes.
    (ann, words) = (joined("ann"), Words.of("\u{1d160}".repeat(3_000)) else never)
    _ = write_words(ann, "Tram", words)
    expect write_words(ann, "Tram again", words) fails e and e.message == tram_is_twin
  })
}

// ## Invisible characters

test "a soft hyphen doesn't cost a joke its tryouts, but running two words together does"
    with scenarios {
  play(() => {
    class = Class()
    Class { ann, ids, .. } = class
    pasted: List<Words> = ["The one ab\u{ad}out Tram.", "The one about Tram."]
    for words in pasted {
      reword(ann, ids["Tram"], words)
      tram = ann.send(Server.history.of_joke(ids["Tram"]))
      expect tram.details.words == words and tram.earlier.is_empty()
      expect tram.present.hearings.map(it => Int(it.laughter)) == [5, 5, 4]
      expect class.told() == ["Kamelle", "Rhine", "Dom", "Tram"]
    }

    reword(ann, ids["Tram"], "The\u{200b}one about Tram.")
    expect speech_of(ann).unheard.map(it => it.title) == ["Tram", "Nubbel"]
  })
}

test "a zero-width space doesn't let in a twin" with scenarios {
  play(() => {
    Class { ann, ids, .. } = Class()
    refusal = "Your joke “Dom” already has these words."
    expect write_words(ann, "Twin", "The one about Dom. \u{200b}") fails e and e.message == refusal
    expect reword(ann, ids["Nubbel"], "The one about Dom. \u{200b}") fails e
      and e.message == refusal
  })
}

test "both forms refuse a title or a text that shows as nothing, as they do an empty one"
    with scenarios, test_tabs {
  (title, words, refusal) = each(
    ("\u{200b}", "It's late.", "Enter a title of up to 60 characters."),
    ("Bahn", "\u{ad} \u{feff}", "Write the joke out, in up to 3,000 characters."),
  )
  (opening, saving) = each(("New joke", "Add joke"), ("Edit", "Reword and restart"))
  play(() => {
    ann = joined("ann")
    _ = write_joke(ann, "Tram")
    (tab, before) = (ann.open_tab("/speakers/{id_of(ann)}/jokes"), own_jokes(ann))
    if opening == "Edit" { tab.click("Tram") }
    tab.click(opening)
    type_joke(tab, title, words, "45")
    tab.click(saving)
    expect tab.texts(css(".field-error")) == [refusal] and own_jokes(ann) == before
  })
}

test "an invisible character isn't shown as a change between two wordings"
    with scenarios, test_tabs {
  play(() => {
    ann = joined("ann")
    tram = write_words(ann, "Tram", "The tram is late.")
    reword(ann, tram, "The tr\u{ad}am is early.")
    tab = ann.open_tab("/jokes/{tram}")
    tab.click("What changed next")
    expect tab.texts(css("del")) == ["late"] and tab.texts(css("ins")) == ["early"]
  })
}

test "the editor says which characters it ignores, and doesn't warn of them"
    with scenarios, test_tabs {
  play(() => {
    ann = joined("ann")
    tab = ann.open_tab("/jokes/{write_joke(ann, "Tram")}")
    tab.click("Edit")
    for named in ["U+00AD", "U+200B to U+200F", "U+2060", "U+FEFF"] {
      expect tab.has_text(css("form"), named)
    }

    tab.type("Wording", "The one ab\u{ad}out Tram.")
    expect not tab.is_visible("New words restart this joke's tryouts.")
    tab.click("Save")
    expect own_jokes(ann)[0].words == "The one ab\u{ad}out Tram."
  })
}
