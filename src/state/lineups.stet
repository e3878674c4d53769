// Which jokes are entered for a tryout.
part of state

// A joke's place on a tryout's line-up.
pub data Entry { entered_at: Moment }

// Finds a tryout's rows in a table whose key is a joke's id and then a tryout's.
pub data ByTryout { tryout: store.Index<Text> }

pub ByTryout is store.Indexes<(Text, Text), Private<Entry>> {
  fn add_keys(edit self, key: (Text, Text), _entry: Private<Entry>) { @tryout.add(key.1) }
}

pub fn State.entry_keys(self, tryout_id: Str) -> List<(Text, Text)> {
  @entries.all_with_key(it => it.tryout, tryout_id).keys()
}

// ## Rules

fn lineup_rules(before: State, after: State, edit tx: saved_state.Tx) {
  State { jokes, entries, .. } = after

  only_own_entries = entries.all_old_rows(before.entries, entry => entry.owner == tx.user_id)
    and entries.all_new_values(before.entries, entry => entry.owner, id => id == tx.user_id)
  tx.guard_rule(
    "a speaker changes only their own part of a line-up",
    only_own_entries or is_by_coach(tx),
  )
  if not tx.skips_proof {
    proved require if before.is_valid() { only_own_entries or is_by_coach(tx) }
  }

  none_of_disabled = entries.all_new_values(
    before.entries,
    entry => entry.owner,
    id => tx.members.get(id)?.disabled != true,
  )

  kept_out = tx.keeps_rule("a disabled account's joke isn't entered", none_of_disabled)
  proved require kept_out

  // Or a joke that flopped could be gone before it's scored.
  performed_stay_on = entries.all_changes(before.entries, (key, _, entry) => {
    is_taken_off = entry is none and jokes.has(key.0)
    not is_taken_off or is_by_coach(tx) or before.tryouts.get(key.1)?.has_begun(tx.now) != true
  })

  kept_on =
    tx.keeps_rule("only a coach takes a joke off a tryout that has begun", performed_stay_on)
  proved require kept_on
}

fn lineup_invariants(before: State, after: State, edit checks: saved_state.Checks) {
  State { jokes, tryouts, entries, .. } = after

  entries_fit = entries.all_changes(before.entries, (key, _, entry) => {
    entry is none or (jokes.get(key.0)?.owner == entry?.owner and tryouts.has(key.1))
  })

  checks.guard_rule("an entry is for a tryout, and belongs to its joke's speaker", entries_fit)

  no_entries_left = jokes.all_changes(
    before.jokes,
    (id, _, _) => jokes.has(id) or entries.count_under(id) == 0,
  )
    and tryouts.all_changes(
      before.tryouts,
      (id, _, _) => tryouts.has(id) or entries.count_by(it => it.tryout, id) == 0,
    )
  checks.guard_rule("an entry goes with its joke or its tryout", no_entries_left)
}
