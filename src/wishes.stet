// What a speaker asks for one joke in their speech.
import calls { Edit }
import server/backend { User }
import server/private_rows { Private }
import ./access
import ./state { Debut, State }

pub type Marking = keep_in | leave_out

pub data Wishes { mark: Marking? = none }

pub fn Wishes.new(debut: Debut, id: Str) -> Wishes {
  mark: Marking? = if debut.left_out.has(id) {
    :leave_out
  } else if debut.kept.has(id) {
    :keep_in
  } else {
    none
  }

  Wishes { mark }
}

export mutation set(user: User, edit db: State, id: Text, typed: Edit<Wishes>) -> Wishes {
  // So it isn't rewording.
  claim identical(db.jokes, old db.jokes) and identical(db.scores, old db.scores)

  _ = access.own_joke(db, user, id)
  var debut = access.debut(db, user, user.id)
  wishes = typed.over(Wishes(debut, id))
  apply(edit debut, id, wishes)
  db.debuts.put(user.id, Private(user.id, debut))
  wishes
}

// For one of the user's jokes that's being deleted.
pub fn forget(edit db: State, user: User, id: Str) {
  if not db.debuts.has(user.id) { return }
  var debut = access.debut(db, user, user.id)
  apply(edit debut, id, Wishes {})
  db.debuts.put(user.id, Private(user.id, debut))
}

fn apply(edit debut: Debut, id: Str, wishes: Wishes) {
  // A joke that stays kept in doesn't lose its turn.
  if wishes.mark == Wishes(debut, id).mark { return }
  debut.kept.retain(other => other != id)
  debut.left_out.retain(other => other != id)
  if wishes.mark == :keep_in { debut.kept.push(id) }
  if wishes.mark == :leave_out { debut.left_out.push(id) }
}
