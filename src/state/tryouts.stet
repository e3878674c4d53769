// When and where a tryout is.
part of state

pub type Room = Text
  where not unicode.trim(it).is_empty() and it.char_count() <= 60,
    "Name the room, in up to 60 characters."

pub data Tryout { day: time.Date, starts: time.TimeOfDay, room: Room }

pub fn Tryout.has_begun(self, at: Moment) -> Bool { cologne.moment(@day, @starts) < at }

pub fn Tryout.evening(self) -> (time.Date, Text) {
  (@day, unicode.name_key(unicode.words(@room).join(" ")))
}

pub data TryoutIndexes { evening: store.Index<(time.Date, Text)> }

// A rule keeps evenings apart. A unique index would stop a release from starting on two that an
// earlier one let in.
pub TryoutIndexes is store.Indexes<Text, Tryout> {
  fn add_keys(edit self, _id: Text, tryout: Tryout) { @evening.add(tryout.evening()) }
}

// ## Rules

fn tryout_rules(before: State, after: State, edit tx: saved_state.Tx) {
  State { tryouts, .. } = after

  coaches_plan = tryouts.all_changes(before.tryouts, (_, _, _) => is_by_coach(tx))
  kept_planning = tx.keeps_rule("only a coach can plan a tryout", coaches_plan)
  proved require kept_planning

  // If two coaches could each add the same evening, it would count twice toward proving a joke.
  evenings_differ = tryouts.all_new_values(
    before.tryouts,
    tryout => tryout.evening(),
    evening => tryouts.count_by(it => it.evening, evening) == 1,
  )

  tx.guard_rule("a room has one tryout a day", evenings_differ)

  scored_stay_put = tryouts.all_changes(before.tryouts, (id, old_tryout, new_tryout) => {
    (some(was), some(now)) = (old_tryout, new_tryout) else return true
    (was.day, was.starts) == (now.day, now.starts) or not after.has_scores(id)
  })

  kept_in_place = tx.keeps_rule("a tryout that has scores isn't moved", scored_stay_put)
  proved require kept_in_place
}
