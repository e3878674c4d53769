// Which jokes are entered for a tryout.
part of state

// A joke's place on a tryout's line-up.
pub data Entry { entered_at: Moment }

// Finds a tryout's rows in a table whose key is a joke's id and then a tryout's.
pub data ByTryout { tryout: store.Index<Text> }

pub ByTryout is store.Indexes<(Text, Text), Private<Entry>> {
  fn add_keys(edit self, key: (Text, Text), _entry: Private<Entry>) { @tryout.add(key.1) }
}

pub fn State.entry_keys(self, tryout_id: Str) -> List<(Text, Text)> {
  @entries.all_with_key(it => it.tryout, tryout_id).keys()
}
