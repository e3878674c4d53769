// When and where a tryout is.
part of state

pub type Room = Text
  where not unicode.trim(it).is_empty() and it.char_count() <= 60,
    "Name the room, in up to 60 characters."

pub data Tryout { day: time.Date, starts: time.TimeOfDay, room: Room }

pub fn Tryout.has_begun(self, at: Moment) -> Bool { cologne.moment(@day, @starts) < at }

pub fn Tryout.evening(self) -> (time.Date, Text) {
  (@day, unicode.name_key(unicode.words(@room).join(" ")))
}

pub data TryoutIndexes { evening: store.Index<(time.Date, Text)> }

// A rule keeps evenings apart. A unique index would stop a release from starting on two that an
// earlier one let in.
pub TryoutIndexes is store.Indexes<Text, Tryout> {
  fn add_keys(edit self, _id: Text, tryout: Tryout) { @evening.add(tryout.evening()) }
}
