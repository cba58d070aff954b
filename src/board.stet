// The station's front page.
import time { Date }
import server/backend { Now, User }
import ./access
import ./state { State }
import ./summaries { ListedClimb, WantSummary }

pub data ToCheckIn { key want_id: Text, sample: Text, waiting: Int }

pub data Board {
  today: Date,
  planned: List<ListedClimb>,
  open_wants: List<WantSummary>,
  to_report: List<ListedClimb>,  // The user's past climbs that still have promises.
  to_check_in: List<ToCheckIn>,  // The user's wants that have samples waiting.
}

export query get(user: User, db: State, now: Now) -> Board {
  today = db.today(now)
  own_past = access.own_climbs(db, user).filter(((_, climb)) => climb.plan.day < today)
  Board {
    today,
    planned: summaries.of_climbs(db, user, access.planned_climbs(db, user, today), today),
    open_wants: summaries.of_wants(db, user, access.open_wants(db, user, today), today),
    to_report: summaries.of_climbs(db, user, own_past, today)
      .filter(listed => listed.climb.promised > 0),
    to_check_in: access.own_wants(db, user).filter_map(((want_id, want)) => {
      waiting = access.count_waiting(db, user, want_id, today)
      if waiting > 0 { ToCheckIn { want_id, sample: want.terms.sample, waiting } } else { none }
    }),
  }
}
