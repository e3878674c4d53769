// The calendar of tryouts, which the coaches keep.
import calls { Edit, Seen }
import time
import server/backend { Now, Staff, Tx, User }
import ./access
import ./cologne
import ./state { Room, State, Tryout }

// A tryout, as the page sees and sends it. It's kept apart from the saved `Tryout` because that row
// isn't private, so a field that was added to it for the coaches would reach every speaker.
pub data Evening { day: time.Date, starts: time.TimeOfDay, room: Room }

pub fn Evening.new(saved: Tryout) -> Evening {
  Evening { day: saved.day, starts: saved.starts, room: saved.room }
}

fn Evening.to_save(self) -> Tryout { Tryout { day: @day, starts: @starts, room: @room } }

pub type Timing = past | today | upcoming

pub data ListedTryout { key id: Text, details: Evening, timing: Timing }

pub fn timing(day: time.Date, now: Moment) -> Timing {
  today = cologne.day(now)
  if day < today { :past } else if day == today { :today } else { :upcoming }
}

// Every tryout, earliest first.
export query calendar(_user: User, db: State, now: Now) -> List<ListedTryout> {
  listed = db.tryouts.all().map(row => {
    details = Evening(row.value())
    ListedTryout { id: row.key(), timing: timing(details.day, now), details }
  })

  listed.sorted_by(tryout => (tryout.details.day, tryout.details.starts))
}

export mutation plan(_: Staff, edit db: State, edit tx: Tx, details: Evening) -> Text {
  id = tx.new_id()
  db.tryouts.insert(id, in_free_room(db, id, details))
  id
}

export mutation change(_: Staff, edit db: State, id: Text, typed: Edit<Evening>) -> Evening {
  saved = access.tryout(db, id)
  details = typed.over(Evening(saved))
  if (details.day, details.starts) != (saved.day, saved.starts) and db.has_scores(id) {
    fail calls.invalid("This tryout has been scored, so its date and time can't change.")
  }

  db.tryouts.put(id, in_free_room(db, id, details))
  details
}

export mutation call_off(_: Staff, edit db: State, id: Text, seen: Seen<Evening>) {
  seen.check_unchanged(Evening(access.tryout(db, id)))
  if db.has_scores(id) {
    fail calls.invalid("This tryout has been scored, so it can't be called off.")
  }

  for key in db.entry_keys(id) { db.entries.remove(key) }
  db.tryouts.remove(id)
}

// Fails if another tryout has that room on that day.
fn in_free_room(db: State, id: Str, details: Evening) -> Tryout {
  tryout = details.to_save()
  if db.tryouts.all_with_key(it => it.evening, tryout.evening()).keys().any(other => other != id) {
    fail calls.invalid("There's already a tryout in that room on that day.", field: "room")
  }

  tryout
}
