// Proves that these calls tell a speaker nothing about another's material, by a count, an order or
// a refusal. Each is made in two schools that differ in any way in the others' material, and has to
// give the same answer. Nothing runs this code, and it doesn't cover a new export until that's
// added.
import calls { Edit, Seen }
import server/backend { Now, Tx, User }
import server/private_rows { Private }
import ../share/laughter
import ../share/slot { Length }
import ./account
import ./history
import ./home
import ./jokes { Details, ListedJoke }
import ./lineups
import ./on_record { is_notebook, present_scores }
import ./roles { Role }
import ./speeches { End }
import ./state { Bookend, State }
import ./tryouts
import ./wishes { Wishes }

// The user is a speaker, and the two have the same people, the same tryouts and the same rows of
// the user's own. Anyone else's may differ, or be missing from one.
spec fn look_alike(a: State, b: State, user: User) -> Bool {
  same_jokes = every id: Text { same_if_own(user, a.jokes.row(id), b.jokes.row(id)) }
  same_turns = every key: (Text, Text) {
    same_if_own(user, a.entries.row(key), b.entries.row(key))
      and same_if_own(user, a.scores.row(key), b.scores.row(key))
  }

  user.role <= Role.speaker.rank()
    and a.is_valid()
    and b.is_valid()
    and identical(a.names, b.names)
    and identical(a.tryouts, b.tryouts)
    and same_jokes
    and same_turns
    and same_if_own(user, a.debuts.row(user.id), b.debuts.row(user.id))
}

spec fn same_if_own<T>(user: User, a: Private<T>?, b: Private<T>?) -> Bool {
  identical(a, b) or (a?.owner != user.id and b?.owner != user.id)
}

type Outcome<T, E> = replied(T) | refused(E)

fn outcome<T, E>(ask: fn() -> T fails E) -> Outcome<T, E> {
  :replied(ask() catch refusal { return :refused(refusal) })
}

pub fn me(a: State, b: State, user: User) -> ProofOnly<Bool> fails nothing {
  claim result

  first = outcome(() => account.me(user, a))
  second = outcome(() => account.me(user, b))
  proof_only(if look_alike(a, b, user) { identical(first, second) })
}

pub fn calendar(a: State, b: State, user: User, now: Now) -> ProofOnly<Bool> fails nothing {
  claim result

  first = outcome(() => tryouts.calendar(user, a, now))
  second = outcome(() => tryouts.calendar(user, b, now))
  proof_only(if look_alike(a, b, user) { identical(first, second) })
}

pub fn notebook(a: State, b: State, user: User, id: Text) -> ProofOnly<Bool> fails nothing {
  claim result

  first = outcome(() => jokes.notebook(user, a, id))
  second = outcome(() => jokes.notebook(user, b, id))
  proof same_listing(a, b, user)
  proof_only(if look_alike(a, b, user) { identical(first, second) })
}

pub fn speech(a: State, b: State, user: User, id: Text) -> ProofOnly<Bool> fails nothing {
  claim result

  first = outcome(() => speeches.suggested(user, a, id))
  second = outcome(() => speeches.suggested(user, b, id))
  proof same_listing(a, b, user)
  proof_only(if look_alike(a, b, user) { identical(first, second) })
}

pub fn overview(a: State, b: State, user: User) -> ProofOnly<Bool> fails nothing {
  claim result

  first = outcome(() => home.overview(user, a))
  second = outcome(() => home.overview(user, b))
  proof same_listing(a, b, user)
  proof_only(if look_alike(a, b, user) { identical(first, second) })
}

// The calls that a speaker can make about one joke.
pub type JokeCall =
  | history
  | change(Edit<Details>)
  | delete(Seen<Details>)
  | enter(tryout_id: Text)
  | withdraw(tryout_id: Text)
  | wish(Edit<Wishes>)

fn make_call(edit db: State, edit tx: Tx, user: User, now: Now, id: Text, call: JokeCall) {
  match call {
    :history => _ = history.of_joke(user, db, id)
    :change(typed) => _ = jokes.change(user, edit db, edit tx, id, typed)
    :delete(seen) => jokes.delete(user, edit db, id, seen)
    :enter(tryout_id) => lineups.enter(user, edit db, edit tx, tryout_id, id)
    :withdraw(tryout_id) => lineups.withdraw(user, edit db, now, tryout_id, id)
    :wish(typed) => _ = wishes.set(user, edit db, id, typed)
  }
}

// Someone else's joke is refused in just the same way as one that doesn't exist.
pub fn anothers_joke(
  edit a: State,
  edit b: State,
  edit tx: Tx,
  user: User,
  now: Now,
  id: Text,
  call: JokeCall,
) -> ProofOnly<Bool> fails nothing {
  claim result

  spec is_hidden = look_alike(a, b, user) and a.jokes.row(id)?.owner != user.id
  first = outcome(() => make_call(edit a, edit tx, user, now, id, call))
  second = outcome(() => make_call(edit b, edit tx, user, now, id, call))
  prove if is_hidden { first is :refused(_) and identical(first, second) } by { cases call }
  proof_only(if is_hidden { first is :refused(_) and identical(first, second) })
}

pub fn set_slot(
  edit a: State,
  edit b: State,
  user: User,
  id: Text,
  typed: Edit<Length>,
) -> ProofOnly<Bool> fails nothing {
  claim result

  spec is_hidden = look_alike(a, b, user)
  first = outcome(() => speeches.set_slot(user, edit a, id, typed))
  second = outcome(() => speeches.set_slot(user, edit b, id, typed))
  proof_only(if is_hidden { identical(first, second) })
}

pub fn set_bookend(
  edit a: State,
  edit b: State,
  user: User,
  end: End,
  typed: Edit<Bookend?>,
) -> ProofOnly<Bool> fails nothing {
  claim result

  spec is_hidden = look_alike(a, b, user)
  first = outcome(() => speeches.set_bookend(user, edit a, end, typed))
  second = outcome(() => speeches.set_bookend(user, edit b, end, typed))
  proof_only(if is_hidden { identical(first, second) })
}

// So naming someone else's joke as a set-up is just like naming one that doesn't exist.
pub fn set_wishes(
  edit a: State,
  edit b: State,
  user: User,
  id: Text,
  typed: Edit<Wishes>,
) -> ProofOnly<Bool> fails nothing {
  claim result

  spec is_hidden = look_alike(a, b, user)
  first = outcome(() => wishes.set(user, edit a, id, typed))
  second = outcome(() => wishes.set(user, edit b, id, typed))
  proof_only(if is_hidden { identical(first, second) })
}

// And so is choosing it as a closer.
pub fn set_closer(edit a: State, edit b: State, user: User, typed: Edit<Text?>) -> ProofOnly<Bool>
    fails nothing {
  claim result

  spec is_hidden = look_alike(a, b, user)
  first = outcome(() => wishes.set_closer(user, edit a, typed))
  second = outcome(() => wishes.set_closer(user, edit b, typed))
  proof_only(if is_hidden { identical(first, second) })
}

// ## Lemmas

proof fn same_listing(a: State, b: State, user: User) {
  claim if look_alike(a, b, user)
      and jokes.listed(a, user, user.id) returns x
      and jokes.listed(b, user, user.id) returns y {
    identical(x, y)
  }

  if look_alike(a, b, user)
      and jokes.listed(a, user, user.id) returns x
      and jokes.listed(b, user, user.id) returns y {
    is_in_other(a, b, user, x, y)
    is_in_other(b, a, user, y, x)  // Each has the other's jokes, and both are sorted by id.
    same_members_sorted(x, y, (p, q) => p.id < q.id)
  }
}

proof fn is_in_other(a: State, b: State, user: User, x: [ListedJoke], y: [ListedJoke]) {
  require look_alike(a, b, user) and is_notebook(a, user.id, x) and is_notebook(b, user.id, y)
  claim every joke in x { y.has(joke) }

  prove every joke in x { on_record.is_as_saved(b, user.id, joke) } by {
    if on_record.joke(a, user.id, joke.id) is some(saved) {
      same_scores(a, b, user, joke.id, saved.earlier.size + 1)
      laughter.order_is_ignored(
        joke.verdict,
        present_scores(a, joke.id, saved),
        present_scores(b, joke.id, saved),
      )
    }
  }
}

proof fn same_scores(a: State, b: State, user: User, id: Str, wording: Int) {
  require look_alike(a, b, user) and a.jokes.row(id)?.owner == user.id
  claim is_permutation(on_record.scores(a, id, wording), on_record.scores(b, id, wording))

  x = on_record.score_rows(a, id, wording)
  y = on_record.score_rows(b, id, wording)
  prove a.scores.entries().all_distinct(row => row.0)
  prove b.scores.entries().all_distinct(row => row.0)
  on_record.same_items(x, y)
}
