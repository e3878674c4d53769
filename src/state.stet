// What the server saves, and the rules that it follows. Rows are held in memory, and each change is
// synced to a log on disk before the reply is sent. Each subject's rows and rules are in a part of
// this module, in state/. A form shows the message that follows each `where`.
import sha256
import time
import unicode
import server/members
import server/private_rows { Private }
import server/saved_state
import server/store
import ../share/laughter { Laughter, SecondsPerPoint }
import ../share/slot { Slot }
import ../share/wording { as_heard, becomes_blank, is_rewording }
import ./cologne
import ./roles { Role }

part state/jokes, state/tryouts, state/lineups, state/scores, state/debuts

pub type UserName = Text
  where not it.is_blank() and it.char_count() <= 100, "Enter a name of up to 100 characters."

// The owner of each private row is the speaker whose material it is.
pub type State {
  // By user id. Show these to others, and not email addresses.
  pub names: store.Table<Text, UserName> = store.Table(),
  pub jokes: store.Table<Text, Private<Joke>, store.InMemory, JokeIndexes> = store.Table(),
  pub tryouts: store.Table<Text, Tryout, store.InMemory, TryoutIndexes> = store.Table(),

  // These two are by joke and tryout, so a joke can't have two scores from one tryout.
  pub entries: store.Table<(Text, Text), Private<Entry>, store.InMemory, ByTryout> = store.Table(),
  pub scores: store.Table<(Text, Text), Private<Score>> = store.Table(),

  // By speaker.
  pub debuts: store.Table<Text, Private<Debut>> = store.Table(),
}

pub State is store.Tables

// The claims on replies rest on this. `invariants` ends with a proof of each condition, so add any
// new one there too.
pub spec fn State.is_valid(self) -> Bool { @has_right_owners() and @has_no_score_ahead() }

// Each row is filed under the speaker whose material it is, so whoever may see a joke may see all
// of its scores.
spec fn State.has_right_owners(self) -> Bool {
  entries_fit = every key: (Text, Text) {
    if @entries.row(key) is some(entry) { @jokes.row(key.0)?.owner == entry.owner }
  }

  scores_fit = every key: (Text, Text) {
    if @scores.row(key) is some(score) { @jokes.row(key.0)?.owner == score.owner }
  }

  debuts_fit = every id: Text {
    if @debuts.row(id) is some(debut) { debut.owner == id }
  }

  entries_fit and scores_fit and debuts_fit
}

pub proof fn new_state_is_valid() { claim State {}.is_valid() }

pub const database = saved_state.Database<State>.new()

// Users sign in with an email address that they've shown is theirs. Their session is in a cookie.
pub const store_options: saved_state.Options = saved_state.Options {
  members: members.Options {
    token_transport: :cookie,
    names: :confirmed_emails,
    // This lets one head coach remove another who has left.
    top_role: Role.head_coach.rank(),
  },
}

// ## The rules

// Only the rules may open a row (see main.stet), so no function of this module that does is `pub`.
fn opened<T: Copy>(row: Private<T>?) -> T? {
  stored = try row
  stored.read(private_rows.read_as(stored.owner))
}

fn is_by_coach(tx: saved_state.Tx) -> Bool { tx.role >= Role.coach.rank() }

pub State is saved_state.Stored {
  keeps_members = true
  keeps_jobs = true
  staff_role = Role.coach.rank()  // The lowest rank for an export that takes `Staff`.

  // This runs after every change, whichever mutation or sign-up made it. If a rule is broken,
  // nothing is saved. Each `proved require` shows that no mutation can break its rule.
  fn rules(before: State, after: State, edit tx: saved_state.Tx) {
    // A new table won't compile until it's listed here, which is the time to give it rules.
    State { names, jokes: _, tryouts: _, entries: _, scores: _, debuts: _ } = after

    only_own_name = names.all_changes(before.names, (member_id, _, _) => member_id == tx.user_id)

    // The parts' `proved require` lines only reach the mutations while this function has one too.
    kept_names =
      tx.keeps_rule("only a coach can set someone else's name", only_own_name or is_by_coach(tx))
    proved require kept_names

    joke_rules(before, after, edit tx)
    tryout_rules(before, after, edit tx)
    lineup_rules(before, after, edit tx)
    score_rules(before, after, edit tx)
    debut_rules(before, after, edit tx)
  }

  // These say how rows agree with one another, and are also tested when a new release starts.
  fn invariants(before: State, after: State, edit checks: saved_state.Checks) {
    joke_invariants(before, after, edit checks)
    lineup_invariants(before, after, edit checks)
    score_invariants(before, after, edit checks)
    debut_invariants(before, after, edit checks)

    // As one goal, this is at the limit of the prover's search.
    proved require if before.is_valid() and checks.have_passed() { after.has_right_owners() }
    proved require if before.is_valid() and checks.have_passed() { after.has_no_score_ahead() }
  }
}
