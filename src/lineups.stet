// One tryout's sheet.
import server/backend { Now, User }
import ./access
import ./state { State }
import ./tryouts { Timing, Evening }

pub data Sheet { details: Evening, timing: Timing, is_for_coach: Bool }

export query sheet(user: User, db: State, now: Now, tryout_id: Text) -> Sheet {
  details = Evening(access.tryout(db, tryout_id))
  Sheet { timing: tryouts.timing(details.day, now), details, is_for_coach: access.is_coach(user) }
}
