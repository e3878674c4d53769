// Scenes run the real main on a simulated network, disk and clock.
import calls { Edit, Seen }
import server/scenarios { TestClient, kill, start, wait }
import ../share/laughter { Laughter }
import ./account { joined, signed_in }
import ./jokes { Details, details_of, id_of, own_jokes, reword }
import ./lineups
import ./people
import ./scores { mark_on_sheet }
import ./speeches { Length, Speech }
import ./state { RunningTime, Slot, Words }
import ./tryouts { plan_tryout }

// Starts the server and runs a scene. Put any settings that the server needs here, as in "LIMIT=5".
pub fn play(scene: fn()) {
  settings: [Str] = [
    "ADMIN_EMAIL=admin@example.com",
    "ADMIN_PASSWORD=a-password",
    "SMTP={scenarios.mail_relay_address("smtp")}",
    "MAIL_FROM=app@example.com",
    "SITE_URL=https://app.example",
  ]

  scenarios.run(main, settings: settings, scene)
}

// ## The server against a plain model

type Who = Int where 0 <= it <= 1   // Ann or Bo
type Pick = Int where 0 <= it <= 5  // Which joke or tryout, counting around those that there are.

type Step =
  | write(Who, RunningTime)
  | write_again(Who, Pick, is_first_wording: Bool)
  | reword(Pick)
  | retime(Pick, RunningTime)
  | delete(Pick)
  | hold_tryout
  | score(joke: Pick, tryout: Pick, laughter: Laughter?)
  | tour(Pick, [Laughter; 3])
  | set_slot(Who, Slot)
  | reverse_order(Who)
  | disable_briefly(Who)
  | crash

type Steps = List<Step> where it.size <= 12

// The model keeps the words themselves, where the server numbers them. `heard` has what each tryout
// heard, if the joke had been written by then.
data ModelJoke {
  id: Text,
  who: Who,
  seconds: Int,
  first_words: Text,
  words: Text,
  heard: Map<Text, Text> = Map(),
  entered: Set<Text> = Set(),
  scores: Map<Text, Int> = Map(),
}

fn ModelJoke.present_scores(self) -> List<Int> {
  @scores.keys()
    .filter(tryout => (@heard.get(tryout) else @first_words) == @words)
    .map(tryout => @scores[tryout])
}

fn ModelJoke.median(self) -> Int? {
  var left = @present_scores().sorted()
  while left.size > 2 { left = left[1..left.size - 1].map(it => it) }
  (try left.first()) + (try left.last())
}

data School {
  speakers: List<TestClient>,
  coach: TestClient,
  jokes: List<ModelJoke> = [],
  tryouts: List<Text> = [],
  slots: [Int; 2] = [300, 300],
  orders: List<List<Text>> = [[], []],
  wordings: Int = 0,
}

test "the server agrees with a plain model of the school" (steps: Steps) with scenarios {
  set_time_limit(5m)
  compare_with_model(steps)
}

test "it still agrees after six weeks of tryouts, and a change of the clocks" with scenarios {
  set_time_limit(5m)
  tours = List.filled_by(12, i => Step.tour(i % 3, [i % 6, 5, i % 4]))
  compare_with_model(tours + [:reword(0), :tour(0, [5, 0, 2]), :set_slot(0, 289), :delete(1)])
}

fn compare_with_model(steps: [Step]) {
  play(() => {
    var school = School { speakers: [joined("ann"), joined("bo")], coach: signed_in("admin") }

    // Few drawn runs would get as far as a speech by themselves.
    opening: List<Step> = [
      :write(0, 200),
      :write(0, 90),
      :write(1, 60),
      :tour(0, [4, 1, 5]),
      :tour(1, [3, 3, 2]),
      :reverse_order(0),
    ]

    for step in opening { school.take_step(step) }
    for step in steps {
      school.take_step(step)
      for who in 0..=1 { school.compare(who) }
    }
  })
}

fn School.take_step(edit self, step: Step) {
  match step {
    :write(who, seconds) => {
      @wordings += 1
      @write(who, "Wording {@wordings}", seconds)
    }
    :write_again(who, pick, is_first_wording) => {
      joke = @jokes[@place(pick) else return]
      words = if is_first_wording { joke.first_words } else { joke.words }
      @write(who, words, 30)
    }
    :reword(pick) => {
      edit joke = @jokes[@place(pick) else return]
      @wordings += 1
      joke.words = "Wording {@wordings}"
      reword(@speakers[joke.who], joke.id, Words.of(joke.words) else never)
    }
    :retime(pick, seconds) => {
      edit joke = @jokes[@place(pick) else return]
      joke.seconds = seconds
      saved = details_of(@coach, joke.id)
      retimed = Edit.of(saved, Details { ..saved, seconds })
      _ = @speakers[joke.who].send(Server.jokes.change(joke.id, retimed))
    }
    :delete(pick) => {
      joke = @jokes.remove(@place(pick) else return)
      @speakers[joke.who].send(Server.jokes.delete(joke.id, Seen.of(details_of(@coach, joke.id))))
    }
    :hold_tryout => @hold_tryout()
    :score(pick, tryout, laughter) => {
      @score(@place(pick) else return, @tryouts[tryout % @tryouts.size], laughter)
    }
    :tour(pick, scores) => for laughter in scores {
      @hold_tryout()
      @score(@place(pick) else return, @tryouts.last() else never, laughter)
    }
    :set_slot(who, slot) => {
      typed = Edit.of(@speech(who).slot, Length { minutes: slot / 60, seconds: slot % 60 })
      _ = @coach.send(Server.speeches.set_slot(id_of(@speakers[who]), typed))
      @slots[who] = slot
    }
    :reverse_order(who) => {
      @orders[who] = @speech(who).running_order.map(joke => joke.id).reversed()
      @speakers[who].send(Server.speeches.set_order(@orders[who]))
    }
    :disable_briefly(who) => {
      id = id_of(@speakers[who])
      for is_disabled in [true, false] {
        @coach.send(Server.people.set_disabled(id, is_disabled))
        for tryout in @tryouts {
          @compare_sheet(tryout, disabled: if is_disabled { who } else { none })
        }
      }

      @speakers[who] = signed_in(["ann", "bo"][who])
    }
    :crash => {
      kill()
      start([])
    }
  }
}

fn School.write(edit self, who: Who, words: Text, seconds: RunningTime) {
  adding = Server.jokes.add(Details { title: "Tram", words: Words.of(words) else never, seconds })
  if @jokes.any(joke => joke.who == who and joke.words == words) {
    expect @speakers[who].send(adding) fails e and e.message.contains("already has these words")
  } else {
    id = @speakers[who].send(adding)
    @jokes.push(ModelJoke { id, who, seconds, first_words: words, words })
  }
}

fn School.place(self, pick: Pick) -> Int? {
  if @jokes.is_empty() { none } else { pick % @jokes.size }
}

// There's one each evening, and it's scored the next morning or later.
fn School.hold_tryout(edit self) {
  id = plan_tryout(@coach, "Keller", @tryouts.size)
  wait(24h)
  for edit joke in @jokes { joke.heard[id] = joke.words }
  @tryouts.push(id)

  // A session only lasts for 30 days.
  if @tryouts.size % 20 == 0 {
    @speakers = [signed_in("ann"), signed_in("bo")]
    @coach = signed_in("admin")
  }
}

fn School.score(edit self, place: Int, tryout: Text, laughter: Laughter?) {
  edit joke = @jokes[place]
  @coach.send(Server.lineups.enter(tryout, joke.id))
  joke.entered.add(tryout)
  seen = Seen.of(mark_on_sheet(@coach, tryout, joke.id))
  _ = @coach.send(Server.scores.set(tryout, joke.id, seen, laughter))
  if laughter is some(given) {
    joke.scores[tryout] = given
  } else {
    _ = joke.scores.swap_remove(tryout)
  }
}

fn School.speech(self, who: Who) -> Speech {
  @speakers[who].send(Server.speeches.suggested(id_of(@speakers[who])))
}

fn School.compare_sheet(self, tryout: Str, disabled: Who?) {
  sheet = @coach.send(Server.lineups.sheet(tryout))
  turns = sheet.acts.flat_map(act => copy act.turns)
  shown = @jokes.filter(joke => joke.who != disabled or joke.scores.has(tryout))
  expect turns.map(it => (it.joke.id, it.mark.laughter.map(n => Int(n)))).sorted_by(it => it.0)
    == shown.filter(it => it.entered.has(tryout)).map(it => (it.id, it.scores.get(tryout)))
  expect sheet.spares.map(it => it.id).sorted()
    == shown.filter(it => not it.entered.has(tryout)).map(it => it.id)
}

fn School.compare(self, who: Who) {
  own = @jokes.filter(joke => joke.who == who)
  shown = own_jokes(@speakers[who]).reversed()
  expect shown.map(
    it => (
      it.id,
      it.words,
      Int(it.seconds),
      it.verdict.hearings,
      it.verdict.median.map(halves => Int(halves)),
    )
  ) == own.map(it => (it.id, it.words, it.seconds, Int(it.present_scores().size), it.median()))

  // This tries every choice of the proven jokes.
  var totals: List<(Int, Int)> = [(0, 0)]
  for joke in own.filter(it => it.present_scores().size >= 3) {
    totals += totals.map(((time, fun)) => (time + joke.seconds, fun + (joke.median() else never)))
  }

  best = totals.filter(((time, _)) => time <= @slots[who]).max_by(((time, fun)) => (fun, -time))
  speech = @speech(who)
  expect best == (speech.seconds, speech.laughter)
  expect speech.seconds + speech.spare_seconds == @slots[who]

  told = speech.running_order.map(joke => joke.id)
  placed = @orders[who].filter(id => told.has(id))
  expect told[..placed.size] == placed

  promising = own.filter(it => it.present_scores().size < 3 and (it.median() else 0) >= 6)
  expect speech.promising.map(it => it.id).sorted() == promising.map(it => it.id).sorted()
}
