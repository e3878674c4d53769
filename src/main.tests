// Scenes run the real main on a simulated network, disk and clock.
import calls { Edit, Seen }
import server/scenarios { TestClient, kill, start, wait }
import ../share/laughter { Laughter, SecondsPerPoint }
import ../share/slot { Length, Slot }
import ./helpers {
  change_closer, choose_closer, details_of, head_coach, id_of, joined, own_jokes, plan_tryout,
  reword, set_score, signed_in, speech_of, write_bookend,
}
import ./jokes { Details }
import ./lineups
import ./speeches { End }
import ./state { RunningTime, Words }
import ./suggestion { PlainJoke, PlainSpeaker }
import ./wishes { Marking, Wishes }

// Starts the server and runs a scene. Put any settings that the server needs here, as in "LIMIT=5".
pub fn play(scene: fn()) {
  settings: [Str] = [
    "ADMIN_EMAIL=head@example.com",
    "ADMIN_PASSWORD=a-password",
    "SMTP={scenarios.mail_relay_address("smtp")}",
    "MAIL_FROM=app@example.com",
    "SITE_URL=https://app.example",
  ]

  scenarios.run(main, settings: settings, scene)
}

// ## The server against a plain model

type Who = Int where 0 <= it <= 1   // Ann or Bo
type Pick = Int where 0 <= it <= 5  // Which joke or tryout, counting around those that there are.

type Step =
  | write(Who, RunningTime)
  | write_again(Who, Pick, is_first_wording: Bool)
  | reword(Pick)
  | retime(Pick, RunningTime)
  | delete(Pick)
  | hold_tryout
  | score(joke: Pick, tryout: Pick, laughter: Laughter?)
  | tour(Pick, [Laughter; 3])
  | set_slot(Who, Slot, SecondsPerPoint)
  | set_bookend(Who, End, RunningTime?)
  | mark(Pick, Marking?)
  | name_set_up(joke: Pick, set_up: Pick?)
  | choose_closer(Who, Pick?)
  | reverse_order(Who)
  | disable_briefly(Who)
  | crash

type Steps = List<Step> where it.size <= 12

// The model keeps the words themselves, where the server numbers them. `heard` has what each tryout
// heard, if the joke had been written by then.
data ModelJoke {
  id: Text,
  who: Who,
  seconds: Int,
  first_words: Text,
  words: Text,
  heard: Map<Text, Text> = Map(),
  entered: Set<Text> = Set(),
  scores: Map<Text, Int> = Map(),
  mark: Marking? = none,
  set_up: Text? = none,
}

fn ModelJoke.present_scores(self) -> List<Int> {
  @scores.keys()
    .filter(tryout => (@heard.get(tryout) else @first_words) == @words)
    .map(tryout => @scores[tryout])
}

fn ModelJoke.median(self) -> Int? {
  var left = @present_scores().sorted()
  while left.size > 2 { left = left[1..left.size - 1].map(it => it) }
  (try left.first()) + (try left.last())
}

data School {
  speakers: List<TestClient>,
  coach: TestClient,
  jokes: List<ModelJoke> = [],
  tryouts: List<Text> = [],
  slots: [Int; 2] = [300, 300],
  seconds_per_point: [Int; 2] = [0, 0],
  bookends: List<[Int; 2]> = [[0, 0], [0, 0]],  // The seconds of each speaker's two.
  kept: List<Text> = [],
  orders: List<List<Text>> = [[], []],
  closers: List<Text?> = [none, none],
  wordings: Int = 0,
}

test "the server agrees with a plain model of the school" (steps: Steps) with scenarios {
  set_time_limit(5m)
  compare_with_model(steps)
}

test "it still agrees after six weeks of tryouts, and a change of the clocks" with scenarios {
  set_time_limit(5m)
  tours = List.filled_by(12, i => Step.tour(i % 3, [i % 6, 5, i % 4]))
  compare_with_model(tours + [:reword(0), :tour(0, [5, 0, 2]), :set_slot(0, 289, 0), :delete(1)])
}

test "it still agrees about marks, set-ups and bookends, and their order, after a crash"
    with scenarios {
  set_time_limit(5m)
  shaping: List<Step> = [
    :set_bookend(0, :greeting, 11), :mark(1, :keep_in), :mark(0, :keep_in), :crash,
  ]
  refused: List<Step> = [:set_slot(0, 10, 1), :name_set_up(1, 0), :name_set_up(1, 2), :delete(1)]
  compare_with_model(
    shaping
      + [:name_set_up(0, 1)]
      + refused
      + [:set_slot(0, 330, 4), :crash, :delete(0), :delete(0)]
  )
}

test "it still agrees about a closer, through refusals, a crash and its deletion" with scenarios {
  set_time_limit(5m)
  compare_with_model([
    :choose_closer(0, 1), :choose_closer(1, 1), :name_set_up(0, 1), :crash, :name_set_up(1, 0),
    :choose_closer(0, 0), :mark(1, :leave_out), :delete(1), :choose_closer(0, 0),
  ])
}

test "it still agrees about jokes that are picked after a drag, whatever happens to the others"
    with scenarios {
  set_time_limit(5m)
  latecomers: List<Step> = [
    :write(0, 3),
    :write(0, 3),
    :write(0, 3),
    :tour(3, [5, 5, 5]),
    :tour(4, [1, 1, 1]),
    :tour(5, [3, 3, 3]),
  ]
  compare_with_model(
    latecomers
      + [
        :mark(3, :leave_out), :set_slot(0, 6, 0), :set_bookend(0, :greeting, 1),
        :set_slot(0, 300, 0),
      ]
      + [:mark(3, :keep_in), :score(3, 5, 0), :reword(0), :retime(4, 9), :delete(1), :crash]
  )
}

fn compare_with_model(steps: [Step]) {
  play(() => {
    var school = School { speakers: [joined("ann"), joined("bo")], coach: head_coach() }

    // Few drawn runs would get as far as a speech by themselves.
    opening: List<Step> = [
      :write(0, 200),
      :write(0, 90),
      :write(1, 60),
      :tour(0, [4, 1, 5]),
      :tour(1, [3, 3, 2]),
      :reverse_order(0),
    ]

    for step in opening { school.take_step(step) }
    for step in steps {
      learned = school.told(0)
      school.take_step(step)
      for who in 0..=1 { school.compare(who) }

      // Ann has her own order from the opening, unless she has since sent an empty one.
      may_reorder = step is :reverse_order(_) | :name_set_up(_, _) | :choose_closer(_, _)
      if not may_reorder and not school.orders[0].is_empty() {
        told = school.told(0)
        expect told.filter(id => learned.has(id)) == learned.filter(id => told.has(id))
      }
    }
  })
}

fn School.take_step(edit self, step: Step) {
  match step {
    :write(who, seconds) => {
      @wordings += 1
      @write(who, "Wording {@wordings}", seconds)
    }
    :write_again(who, pick, is_first_wording) => {
      joke = @jokes[@place(pick) else return]
      words = if is_first_wording { joke.first_words } else { joke.words }
      @write(who, words, 30)
    }
    :reword(pick) => {
      edit joke = @jokes[@place(pick) else return]
      @wordings += 1
      joke.words = "Wording {@wordings}"
      reword(@speakers[joke.who], joke.id, Words.of(joke.words) else never)
    }
    :retime(pick, seconds) => {
      edit joke = @jokes[@place(pick) else return]
      joke.seconds = seconds
      saved = details_of(@coach, joke.id)
      retimed = Edit.of(saved, Details { ..saved, seconds })
      _ = @speakers[joke.who].send(Server.jokes.change(joke.id, retimed))
    }
    :delete(pick) => {
      joke = copy @jokes[@place(pick) else return]
      deleting = Server.jokes.delete(joke.id, Seen.of(details_of(@coach, joke.id)))
      if @jokes.any(other => other.set_up == joke.id) {
        expect @speakers[joke.who].send(deleting) fails e and e.kind is :invalid
      } else {
        @speakers[joke.who].send(deleting)
        @jokes.retain(other => other.id != joke.id)
        if @closers[joke.who] == joke.id { @closers[joke.who] = none }
      }
    }
    :hold_tryout => @hold_tryout()
    :score(pick, tryout, laughter) => {
      @score(@place(pick) else return, @tryouts[tryout % @tryouts.size], laughter)
    }
    :tour(pick, scores) => for laughter in scores {
      @hold_tryout()
      @score(@place(pick) else return, @tryouts.last() else never, laughter)
    }
    :set_slot(who, slot, seconds_per_point) => @set_slot(who, slot, seconds_per_point)
    :set_bookend(who, end, seconds) => @set_bookend(who, end, seconds)
    :mark(pick, mark) => {
      place = @place(pick) else return
      @wish(place, ModelJoke { ..@jokes[place], mark })
    }
    :name_set_up(pick, other) => {
      place = @place(pick) else return
      @wish(place, ModelJoke {
        ..@jokes[place],
        set_up: other.map(it => copy @jokes[it % @jokes.size].id),
      })
    }
    :choose_closer(who, pick) => @choose_closer(who, pick)
    :reverse_order(who) => {
      @orders[who] = @told(who).reversed()
      @speakers[who].send(Server.speeches.set_order(@orders[who]))
    }
    :disable_briefly(who) => {
      id = id_of(@speakers[who])
      for is_disabled in [true, false] {
        @coach.send(Server.people.set_disabled(id, is_disabled))
        for tryout in @tryouts {
          @compare_sheet(tryout, disabled: if is_disabled { who } else { none })
        }
      }

      @speakers[who] = signed_in(["ann", "bo"][who])
    }
    :crash => {
      kill()
      start([])
    }
  }
}

fn School.write(edit self, who: Who, words: Text, seconds: RunningTime) {
  adding = Server.jokes.add(Details { title: "Tram", words: Words.of(words) else never, seconds })
  if @jokes.any(joke => joke.who == who and joke.words == words) {
    expect @speakers[who].send(adding) fails e and e.message.contains("already has these words")
  } else {
    id = @speakers[who].send(adding)
    @jokes.push(ModelJoke { id, who, seconds, first_words: words, words })
  }
}

fn School.set_slot(edit self, who: Who, slot: Slot, seconds_per_point: SecondsPerPoint) {
  length = Length { minutes: slot / 60, seconds: slot % 60, seconds_per_point }
  setting =
    Server.speeches.set_slot(id_of(@speakers[who]), Edit.of(speech_of(@speakers[who]).slot, length))
  if slot < @bookends[who].sum() {
    expect @coach.send(setting) fails e and e.kind is :invalid
  } else {
    _ = @coach.send(setting)
    (@slots[who], @seconds_per_point[who]) = (slot, seconds_per_point)
  }
}

fn School.set_bookend(edit self, who: Who, end: End, seconds: RunningTime?) {
  var both = @bookends[who]
  both[Int(end)] = seconds else 0
  if both.sum() > @slots[who] {
    expect write_bookend(@speakers[who], end, seconds) fails calls.CallError(e)
      and e.kind is :invalid
  } else {
    write_bookend(@speakers[who], end, seconds)
    @bookends[who] = both
  }
}

// `wanted` is one of the jokes, with another mark or set-up.
fn School.wish(edit self, place: Int, wanted: ModelJoke) {
  was = copy @jokes[place]
  typed = Edit.of(
    Wishes { mark: was.mark, set_up: was.set_up },
    Wishes { mark: wanted.mark, set_up: wanted.set_up },
  )
  setting = Server.wishes.set(was.id, typed)
  if @jokes.first_where(other => wanted.set_up == other.id) is some(set_up) {
    is_both = set_up.id == was.id
      or set_up.set_up is not none
      or @jokes.any(other => other.set_up == was.id)
    if is_both or @closers[was.who] == set_up.id or set_up.who != was.who {
      expect @speakers[was.who].send(setting) fails e
        and (e.kind is :not_found) == (set_up.who != was.who)
      return
    }
  }

  _ = @speakers[was.who].send(setting)
  @jokes[place] = wanted
  if wanted.mark != :keep_in {
    @kept.retain(id => id != was.id)
  } else if was.mark != :keep_in {
    @kept.push(was.id)
  }
}

fn School.choose_closer(edit self, who: Who, pick: Pick?) {
  id: Text? = if pick is some(it) and @place(it) is some(place) {
    copy @jokes[place].id
  } else {
    none
  }

  if @jokes.first_where(it => id == it.id) is some(joke) {
    if joke.who != who or @jokes.any(other => other.set_up == joke.id) {
      expect change_closer(@speakers[who], id) fails calls.CallError(e)
        and (e.kind is :not_found) == (joke.who != who)
      return
    }
  }

  change_closer(@speakers[who], id)
  @closers[who] = id
}

fn School.place(self, pick: Pick) -> Int? {
  if @jokes.is_empty() { none } else { pick % @jokes.size }
}

// There's one each evening, and it's scored the next morning or later.
fn School.hold_tryout(edit self) {
  id = plan_tryout(@coach, "Keller", @tryouts.size)
  wait(24h)
  for edit joke in @jokes { joke.heard[id] = joke.words }
  @tryouts.push(id)

  // A session only lasts for 30 days.
  if @tryouts.size % 20 == 0 {
    @speakers = [signed_in("ann"), signed_in("bo")]
    @coach = head_coach()
  }
}

fn School.score(edit self, place: Int, tryout: Text, laughter: Laughter?) {
  edit joke = @jokes[place]
  @coach.send(Server.lineups.enter(tryout, joke.id))
  joke.entered.add(tryout)
  set_score(@coach, tryout, joke.id, laughter)
  if laughter is some(given) {
    joke.scores[tryout] = given
  } else {
    _ = joke.scores.swap_remove(tryout)
  }
}

fn School.told(self, who: Who) -> List<Text> {
  speech_of(@speakers[who]).running_order.map(joke => joke.id)
}

fn School.compare_sheet(self, tryout: Str, disabled: Who?) {
  sheet = @coach.send(Server.lineups.sheet(tryout))
  turns = sheet.acts.flat_map(act => copy act.turns)
  shown = @jokes.filter(joke => joke.who != disabled or joke.scores.has(tryout))
  expect turns.map(it => (it.joke.id, it.card.laughter.map(n => Int(n)))).sorted_by(it => it.0)
    == shown.filter(it => it.entered.has(tryout)).map(it => (it.id, it.scores.get(tryout)))
  expect sheet.spares.map(it => it.id).sorted()
    == shown.filter(it => not it.entered.has(tryout)).map(it => it.id)
}

fn School.compare(self, who: Who) {
  own = @jokes.filter(joke => joke.who == who)
  shown = own_jokes(@speakers[who]).reversed()
  expect shown.map(
    it => (
      it.id,
      it.words,
      Int(it.seconds),
      it.verdict.hearings,
      it.verdict.median.map(halves => Int(halves)),
    )
  ) == own.map(it => (it.id, it.words, it.seconds, Int(it.present_scores().size), it.median()))

  model = PlainSpeaker {
    jokes: own.map(it => PlainJoke {
      id: it.id,
      seconds: it.seconds,
      halves: if it.present_scores().size >= 3 { it.median() } else { none },
      set_up: it.set_up,
      is_left_out: it.mark == :leave_out,
    }),
    kept: @kept,
    order: @orders[who],
    closer: @closers[who],
    seconds_per_point: @seconds_per_point[who],
    time: @slots[who] - @bookends[who].sum(),
  }

  speech = speech_of(@speakers[who])
  told = speech.running_order.map(joke => joke.id)
  model.check_speech(told)
  expect model.totals(told) == (speech.seconds - @bookends[who].sum(), speech.laughter)
  expect speech.seconds + speech.spare_seconds == @slots[who]
  expect speech.closer == @closers[who]

  for joke in own {
    note = speech.notes.get(joke.id)
    expect (note?.wishes else Wishes {}) == Wishes { mark: joke.mark, set_up: joke.set_up }
    is_expected =
      joke.mark == :keep_in or (joke.set_up is not none and joke.present_scores().size >= 3)
    expect (note?.absence is not none) == (is_expected and not told.has(joke.id))
  }

  promising = own.filter(it => it.present_scores().size < 3 and (it.median() else 0) >= 6)
  expect speech.promising.map(it => it.id).sorted() == promising.map(it => it.id).sorted()
}
