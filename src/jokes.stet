// A speaker's jokes.
import fields
import server/backend { Tx, User }
import server/private_rows { Private }
import ./access { Speaker }
import ./cologne
import ./state { Joke, RunningTime, State, Title, Wording, Words }

// What a speaker types.
pub data Details { title: Title, words: Words, seconds: RunningTime }

pub data ListedJoke { key id: Text, title: Text, words: Text, seconds: RunningTime }

pub ListedJoke is fields.Fields

pub data Notebook { speaker: Speaker, jokes: List<ListedJoke> }

// A speaker's jokes, oldest first.
pub fn listed(db: State, user: User, speaker_id: Str) -> List<ListedJoke> {
  access.jokes_of(db, user, speaker_id).map((id, joke) => ListedJoke {
    id,
    title: joke.title,
    words: joke.wording.words,
    seconds: joke.seconds,
  })
}

export query notebook(user: User, db: State, speaker_id: Text) -> Notebook {
  speaker = access.speaker(db, user, speaker_id)
  Notebook { speaker, jokes: listed(db, user, speaker_id).reversed() }
}

export mutation add(user: User, edit db: State, edit tx: Tx, details: Details) -> Text {
  Details { title, words, seconds } = details
  wording = Wording { words, written_on: cologne.today(tx.now) }
  id = tx.new_id()
  db.jokes.insert(id, Private(user.id, Joke { title, seconds, wording }))
  id
}
