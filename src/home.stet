// What each person sees first.
import server/backend { User }
import ./speeches { Speech }
import ./state { State }

export query overview(user: User, db: State) -> Speech { speeches.suggested(user, db, user.id) }
