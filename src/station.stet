// The station's calendar.
import calls { Edit }
import time { Date }
import tzdata
import server/backend { Now, Staff, Tx, User }
import ./roles
import ./state { State }

export query today(_member: User, db: State, now: Now) -> Date { db.today(now) }

export query time_zone(_member: User, db: State) -> Text? { db.time_zone }

export mutation set_time_zone(
  _staff: Staff,
  edit db: State,
  edit tx: Tx,
  edited: Edit<Text?>,
) -> Text? {
  roles.check_at_least(tx.role, :admin)
  chosen = edited.over(db.time_zone)
  if chosen is some(name) and tzdata.load(name) is none {
    fail calls.invalid("Enter a zone's name, such as America/Panama.")
  }

  db.time_zone = chosen
  chosen
}
