// The station's calendar.
import time { Date }
import server/backend { Now, User }
import ./state { State }

export query today(_member: User, db: State, now: Now) -> Date { db.today(now) }
