// What a speaker asks of the jokes in their speech: each one's mark and set-up, and the closer.
import calls { Edit }
import server/backend { User }
import server/private_rows { Private }
import ./access
import ./on_record
import ./state { Debut, State }

pub type Marking = keep_in | leave_out

// A joke is a callback if it has a `set_up`, which is another joke's id.
pub data Wishes { mark: Marking? = none, set_up: Text? = none }

pub fn Wishes.new(debut: Debut, id: Str) -> Wishes {
  mark: Marking? = if debut.left_out.has(id) {
    :leave_out
  } else if debut.kept.has(id) {
    :keep_in
  } else {
    none
  }

  Wishes { mark, set_up: debut.set_ups.get(id) }
}

export mutation set(user: User, edit db: State, id: Text, typed: Edit<Wishes>) -> Wishes {
  claim if succeeds {
    saved = on_record.debut(db, user.id)
    saved.set_ups.get(id) == result.set_up
      and saved.left_out.has(id) == (result.mark == :leave_out)
      and (if result.mark != :leave_out { saved.kept.has(id) == (result.mark == :keep_in) })
  }

  spec was = on_record.debut(old db, user.id)
  claim if succeeds { on_record.debut(db, user.id).closer == was.closer }
  claim if succeeds and result.set_up is not none { result.set_up != was.closer }

  // So it isn't rewording.
  claim identical(db.jokes, old db.jokes) and identical(db.scores, old db.scores)

  _ = access.own_joke(db, user, id)
  var debut = access.debut(db, user, user.id)
  wishes = typed.over(Wishes(debut, id))
  if wishes.set_up is some(set_up) { check_set_up(db, user, debut, id, set_up) }
  apply(edit debut, id, wishes)
  db.debuts.put(user.id, Private(user.id, debut))
  wishes
}

fn check_set_up(db: State, user: User, debut: Debut, id: Str, set_up_id: Str) {
  set_up = access.own_joke(db, user, set_up_id)
  if set_up_id == id { fail calls.invalid("A joke can't be its own set-up.") }
  if debut.set_ups.has(set_up_id) {
    fail calls.invalid("“{set_up.title}” is a callback, so it can't also be a set-up.")
  }

  if debut.closer == set_up_id {
    fail calls.invalid("“{set_up.title}” is your closer, so no callback can come after it.")
  }

  if callback_to(db, user, debut, id) is some(title) {
    fail calls.invalid("This joke is the set-up for “{title}”, so it can't also be a callback.")
  }
}

// Chooses the joke that ends the user's own speech, by its id, or goes back to having none.
export mutation set_closer(user: User, edit db: State, typed: Edit<Text?>) -> Text? {
  spec was = on_record.debut(old db, user.id)
  claim if succeeds {
    identical(on_record.debut(db, user.id), Debut { ..was, closer: result })
  }

  claim if succeeds and result is some(id) {
    on_record.joke(db, user.id, id) is not none and not was.set_ups.values().has(id)
  }

  claim identical(db.jokes, old db.jokes) and identical(db.scores, old db.scores)

  var debut = access.debut(db, user, user.id)
  closer = typed.over(debut.closer)
  if closer is some(id) { check_closer(db, user, debut, id) }
  debut.closer = closer
  db.debuts.put(user.id, Private(user.id, debut))
  closer
}

// It makes no difference whether a callback is picked now, since a new score could pick it.
fn check_closer(db: State, user: User, debut: Debut, id: Str) {
  closer = access.own_joke(db, user, id)
  if callback_to(db, user, debut, id) is some(title) {
    fail calls.invalid("“{closer.title}” is the set-up for “{title}”, so it can't come last.")
  }
}

// The title of one of a joke's callbacks.
fn callback_to(db: State, user: User, debut: Debut, id: Str) -> Text? {
  callback = try debut.set_ups.keys().first_where(it => debut.set_ups[it] == id)
  access.own_joke(db, user, callback).title
}

// For one of the user's jokes that's being deleted. Fails if it still has callbacks.
pub fn forget(edit db: State, user: User, id: Str) {
  if not db.debuts.has(user.id) { return }
  var debut = access.debut(db, user, user.id)
  if callback_to(db, user, debut, id) is some(title) {
    fail calls.invalid("This joke is the set-up for “{title}”. Change or delete that first.")
  }

  apply(edit debut, id, Wishes {})
  if debut.closer == id { debut.closer = none }
  db.debuts.put(user.id, Private(user.id, debut))
}

fn apply(edit debut: Debut, id: Str, wishes: Wishes) {
  var set_ups: Map<Text, Text> = copy debut.set_ups
  if wishes.set_up is some(set_up) { set_ups[id] = set_up } else { _ = set_ups.swap_remove(id) }

  // allow(slow-guard): this checks that no joke is both, with one lookup for each of a speaker's
  // callbacks. That's no more than the copy above costs.
  debut.set_ups = set_ups

  // A joke that stays kept in doesn't lose its turn.
  if wishes.mark == Wishes(debut, id).mark { return }
  debut.kept.retain(other => other != id)
  debut.left_out.retain(other => other != id)
  if wishes.mark == :keep_in { debut.kept.push(id) }
  if wishes.mark == :leave_out { debut.left_out.push(id) }
}
