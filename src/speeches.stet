// A speaker's suggested speech, and the slot that it has to fit.
import calls { Edit }
import server/backend { User }
import server/private_rows { Private }
import ../share/laughter { is_promising }
import ../share/limits { max_jokes }
import ../share/slot { Length, Slot }
import ./access { Speaker }
import ./blanks
import ./jokes { ListedJoke }
import ./on_record { lists_just }
import ./speech_rules { ends_on_closer, has_no_repeats, has_set_ups_earlier, laughs, running_time }
import ./state { Bookend, Debut, State }
import ./suggestion { Absence }
import ./wishes { Wishes }

// `seconds` counts the greeting, the pauses and the farewell too. `laughter` is the sum of the
// running order's medians, in half points. The reserves are the proven jokes that weren't picked.
// `closer` is the id of the joke that the speaker wants to end on, even if it wasn't picked.
pub data Speech {
  speaker: Speaker,
  slot: Length,
  greeting: Bookend?,
  running_order: List<ListedJoke>,
  farewell: Bookend?,
  closer: Text?,
  has_own_order: Bool,
  seconds: Int,
  spare_seconds: Int,
  laughter: Int,
  reserves: List<ListedJoke>,
  promising: List<ListedJoke>,
  unheard: List<ListedJoke>,
  weak: List<ListedJoke>,
  notes: Map<Text, Note>,  // By id, for the jokes that have anything to note.
}

// `absence` is there for a kept joke or a proven callback that's missing.
pub data Note { wishes: Wishes, set_up_title: Text?, is_set_up: Bool, absence: Absence? }

export query suggested(user: User, db: State, speaker_id: Text) -> Speech {
  claim if db.is_valid() {
    succeeds == (on_record.may_see(user, speaker_id) and db.names.has(speaker_id))
  }

  spec saved = on_record.debut(db, speaker_id)
  claim if succeeds { total(result.slot) == saved.slot }
  claim if succeeds {
    running_time(saved, result.running_order) <= total(result.slot)
  }

  claim if succeeds {
    result.running_order.all(joke => joke.verdict.standing is :proven)
  }

  claim if succeeds { has_set_ups_earlier(saved, result.running_order) }
  claim if succeeds {
    result.closer == saved.closer and ends_on_closer(saved, result.running_order)
  }

  // So `suggestion.own_order_is_steady` is true of what's sent.
  claim if succeeds and not saved.order.is_empty() {
    speech_rules.is_seated(saved, result.running_order)
  }

  // It's the best speech that the rules allow from all of the speaker's saved jokes.
  claim if succeeds and db.is_valid() {
    any notebook: List<ListedJoke> {
      on_record.is_notebook(db, speaker_id, notebook)
        and speech_rules.is_best(notebook, saved, result.running_order)
    }
  }

  claim if succeeds {
    result.greeting == saved.greeting and result.farewell == saved.farewell
  }

  claim if succeeds { result.has_right_figures(saved) }
  claim if succeeds and db.is_valid() { result.has_right_lists(db, speaker_id) }

  debut = access.debut(db, user, speaker_id)
  all = jokes.listed(db, user, speaker_id)
  chosen = suggestion.pick(all, debut)
  running_order = suggestion.arrange(chosen, debut)
  proof speech_rules.order_is_ignored(all, debut, chosen, running_order)
  prove identical(debut, saved)
  prove speech_rules.is_best(all, saved, running_order)
  spare_seconds = suggestion.time_left(debut, running_order)
  reserves = best_first(all, joke => {
    joke.verdict.standing is :proven and not running_order.any(picked => picked.id == joke.id)
  })

  promising = best_first(all, joke => joke.verdict.standing is :promising)
  unheard = best_first(all, joke => joke.verdict.standing is :unheard)
  weak = best_first(all, joke => joke.verdict.standing is :weak)
  Speech {
    speaker: access.speaker(db, user, speaker_id),
    slot: Length(debut.slot, debut.seconds_per_point),
    greeting: debut.greeting,
    running_order,
    farewell: debut.farewell,
    closer: debut.closer,
    has_own_order: not debut.order.is_empty(),
    seconds: debut.slot - spare_seconds,
    spare_seconds,
    laughter: running_order.sum(joke => Int(suggestion.worth(joke))),
    reserves,
    promising,
    unheard,
    weak,
    notes: notes(all, debut, running_order),
  }
}

fn notes(all: [ListedJoke], debut: Debut, told: [ListedJoke]) -> Map<Text, Note> {
  proved require has_no_repeats(all)

  taken = suggestion.take_kept(all, debut)
  set_ups = Set.of(debut.set_ups.values())
  var found = Map<Text, Note>()
  for joke in all {
    (wishes, is_set_up) = (Wishes(debut, joke.id), set_ups.has(joke.id))
    if wishes == Wishes {} and not is_set_up { continue }
    is_expected =
      wishes.mark == :keep_in or (wishes.set_up is not none and joke.verdict.standing is :proven)
    is_missed = is_expected and not told.any(it => it.id == joke.id)
    found[joke.id] = Note {
      wishes,
      set_up_title: all.first_where(it => wishes.set_up == it.id)?.title,
      is_set_up,
      absence: if is_missed { suggestion.why_missing(all, debut, taken, joke) } else { none },
    }
  }

  found
}

fn best_first(all: [ListedJoke], is_wanted: pure fn(ListedJoke) -> Bool) -> List<ListedJoke> {
  claim every joke in result { all.has(joke) and is_wanted(joke) }
  claim every joke in all {
    if is_wanted(joke) { result.has(joke) }
  }

  claim if has_no_repeats(all) { has_no_repeats(result) }

  all.filter(is_wanted).sorted_by(joke => (-(joke.verdict.median else 0), -joke.verdict.hearings))
}

export mutation set_slot(
  user: User,
  edit db: State,
  speaker_id: Text,
  typed: Edit<Length>,
) -> Length {
  claim if succeeds { on_record.debut(db, speaker_id).slot == total(result) }
  claim if succeeds {
    on_record.debut(db, speaker_id).seconds_per_point == result.seconds_per_point
  }

  claim if succeeds {
    running_time(on_record.debut(db, speaker_id), []) <= total(result)
  }

  claim db.debuts.differs_only_at(old db.debuts, speaker_id)

  var debut = access.debut(db, user, speaker_id)
  length = typed.over(Length(debut.slot, debut.seconds_per_point))
  debut.slot = Slot.of(length.in_seconds())
    else fail calls.invalid("A slot lasts from one second to 30 minutes.")
  debut.seconds_per_point = length.seconds_per_point
  check_bookends_fit(debut)
  db.debuts.put(speaker_id, Private(speaker_id, debut))
  length
}

pub type End = greeting | farewell

// Writes, changes or removes the user's own greeting or farewell.
export mutation set_bookend(
  user: User,
  edit db: State,
  end: End,
  typed: Edit<Bookend?>,
) -> Bookend? {
  claim if succeeds {
    after = on_record.debut(db, user.id)
    result == (if end is :greeting { after.greeting } else { after.farewell })
      and running_time(after, []) <= after.slot
  }

  var debut = access.debut(db, user, user.id)
  edit saved = if end is :greeting { debut.greeting } else { debut.farewell }
  written = typed.over(saved)
  if not state.stays_shown(saved, written) {
    fail calls.invalid(blanks.bookend_refusal, field: "words")
  }

  saved = written
  check_bookends_fit(debut)
  db.debuts.put(user.id, Private(user.id, debut))
  written
}

fn check_bookends_fit(debut: Debut) {
  if debut.bookend_seconds() <= debut.slot { return }
  fail calls.invalid(
    "The greeting and the farewell would take {debut.bookend_seconds()} seconds, in a slot of {debut.slot}."
  )
}

pub type Order = List<Text> where it.size <= max_jokes

// An empty order goes back to the suggested one.
export mutation set_order(user: User, edit db: State, order: Order) {
  claim every id: Text {
    on_record.debut(db, id).slot == on_record.debut(old db, id).slot
  }

  var debut = access.debut(db, user, user.id)
  own_ids = access.jokes_of(db, user, user.id).keys()
  debut.order = own_ids.filter(id => order.has(id)).sorted_by(id => order.find(id) else never)
  db.debuts.put(user.id, Private(user.id, debut))
}

// ## Proofs about several calls, which nothing runs

// Whether it's accepted or refused, choosing a closer changes neither the speech's jokes, its
// laughter nor its running time.
pub fn closer_only_reorders(edit db: State, user: User, typed: Edit<Text?>) -> ProofOnly<Bool>
    fails nothing {
  claim result

  before = suggested(user, db, user.id) catch _ { return proof_only(true) }
  spec earlier = db
  _ = wishes.set_closer(user, edit db, typed) catch _ { none }
  after = suggested(user, db, user.id) catch _ { return proof_only(not earlier.is_valid()) }
  proof if jokes.listed(db, user, user.id) returns all {
    suggestion.closer_is_ignored(
      all,
      on_record.debut(earlier, user.id),
      on_record.debut(db, user.id),
    )
  }

  proof_only(
    if earlier.is_valid() {
      is_permutation(after.running_order, before.running_order)
        and (after.laughter, after.seconds) == (before.laughter, before.seconds)
    }
  )
}

// ## What the claims mean

// The claims don't use `in_seconds`, so that a slip in it would show.
spec fn total(length: Length) -> Int { 60 * length.minutes + length.seconds }

spec fn Speech.has_right_figures(self, debut: Debut) -> Bool {
  @slot.seconds_per_point == debut.seconds_per_point
    and @seconds == running_time(debut, @running_order)
    and @spare_seconds == total(@slot) - @seconds
    and @laughter == @running_order.sum(laughs)
}

spec fn Speech.has_right_lists(self, db: State, speaker_id: Str) -> Bool {
  lists_just(db, speaker_id, @promising, (_, scores) => is_promising(scores))
    and lists_just(db, speaker_id, @unheard, (_, scores) => scores.is_empty())
    and lists_just(
      db,
      speaker_id,
      @weak,
      (_, scores) => 1 <= scores.size <= 2 and not is_promising(scores),
    )
    and lists_just(db, speaker_id, @reserves, (id, scores) => {
      scores.size >= 3 and not @running_order.any(picked => picked.id == id)
    })
}
