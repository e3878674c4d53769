// One joke, with each wording that it has had and how that fared.
import time
import server/backend { User }
import ../share/laughter { Laughter, Verdict }
import ./access { Speaker }
import ./account
import ./cologne
import ./jokes { Details }
import ./on_record
import ./state { State, Wording }
import ./tryouts { Evening }

pub data Hearing {
  key tryout_id: Text,
  evening: Evening,
  laughter: Laughter,
  remark: Text,
  coach_name: Text,
}

pub data Version {
  key number: Int,
  words: Text,
  written_on: time.Date,
  hearings: List<Hearing>,
  verdict: Verdict,
}

// The earlier versions are oldest first.
pub data History { speaker: Speaker, details: Details, present: Version, earlier: List<Version> }

export query of_joke(user: User, db: State, id: Text) -> History {
  claim if succeeds { on_record.may_see_joke(db, user, id) }
  claim if succeeds and db.is_valid() {
    on_record.joke(db, result.speaker.id, id) is some(saved)
      and is_version(db, id, saved.earlier.size + 1, saved.wording, result.present)
      and result.earlier.size == saved.earlier.size
      and every i, shown in result.earlier { is_version(db, id, i + 1, saved.earlier[i], shown) }
  }

  (speaker_id, joke) = access.joke(db, user, id)
  var earlier = List<Version>()
  for index, wording in joke.earlier {
    invariant earlier.size == index
    invariant if db.is_valid() {
      every i, shown in earlier { is_version(db, id, i + 1, joke.earlier[i], shown) }
    }

    earlier.push(version(db, user, id, index + 1, wording))
  }

  History {
    speaker: access.speaker(db, user, speaker_id),
    details: Details(joke),
    present: version(db, user, id, joke.wording_number(), joke.wording),
    earlier,
  }
}

fn version(db: State, user: User, joke_id: Str, number: Int, wording: Wording) -> Version {
  hearings = access.scores_of(db, user, joke_id, number).map((tryout_id, score) => Hearing {
    tryout_id,
    evening: Evening(access.tryout(db, tryout_id)),
    laughter: score.laughter,
    remark: score.remark,
    coach_name: account.name_of(db, score.coach_id),
  })

  Version {
    number,
    words: wording.words,
    written_on: cologne.day(wording.written_at),
    hearings: hearings.sorted_by(it => (it.evening.day, it.evening.starts)),
    verdict: jokes.verdict_on(db, user, joke_id, number),
  }
}

// Words are shown with the verdict of the rooms that heard them.
spec fn is_version(db: State, id: Str, number: Int, saved: Wording, shown: Version) -> Bool {
  shown.words == saved.words and shown.verdict.is_for(on_record.scores(db, id, number))
}
