// The station's front page.
import time { Date }
import server/backend { Now, User }
import ./access
import ./state { State }
import ./summaries { ListedClimb, WantSummary }

pub data Board {
  today: Date,
  planned: List<ListedClimb>,
  open_wants: List<WantSummary>,
  to_report: List<ListedClimb>,  // The user's past climbs that still have promises.
}

export query get(user: User, db: State, now: Now) -> Board {
  today = db.today(now)
  own_past = access.own_climbs(db, user).filter(((_, climb)) => climb.plan.day < today)
  Board {
    today,
    planned: summaries.of_climbs(db, user, access.planned_climbs(db, user, today), today),
    open_wants: summaries.of_wants(db, user, access.open_wants(db, user, today), today),
    to_report: summaries.of_climbs(db, user, own_past, today)
      .filter(listed => listed.climb.promised > 0),
  }
}
