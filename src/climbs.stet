// Planned climbs.
import calls
import time { Date }
import server/backend { Now, Tx, User }
import ../share/naming
import ./access
import ./matching
import ./records { Climb, Plan, Species, Status, Tag, Tree }
import ./state { State }
import ./summaries { ClimbSummary, WantSummary }

pub data NewClimb { tag: Tag, species: Species, plan: Plan }

// A later day is taken for a mistyped year. Its promises would hold their trees until then.
const max_days_ahead = 366

export query mine(user: User, db: State) -> List<ClimbSummary> {
  summaries.of_climbs(db, user, access.own_climbs(db, user))
}

pub data PromiseOnClimb {
  key id: Text,
  want: WantSummary,
  minutes: Int,
  status: Status,
  note: Text,
  warning: Text?,
}

// `offers` are the wants that the tree would advance, even if they need more minutes than are free.
pub data ClimbDetail {
  climb: ClimbSummary,
  promises: List<PromiseOnClimb>,
  offers: List<WantSummary>,
  today: Date,
}

export query get(user: User, db: State, now: Now, id: Text) -> ClimbDetail {
  today = db.today(now)
  climb = summaries.of_climb(db, user, id, access.climb(db, user, id))
  promises = access.promises_on(db, user, id).map(((promise_id, promise)) => {
    want = access.want(db, user, promise.want_id)
    PromiseOnClimb {
      id: promise_id,
      want: summaries.of_want(db, user, promise.want_id, want, today),
      minutes: promise.minutes,
      status: promise.status,
      note: promise.note,
      warning: summaries.warning(promise, want, climb),
    }
  })

  if climb.plan.day < today { return ClimbDetail { climb, promises, offers: [], today } }
  advanced = matching.advanced_by(db, access.wants(db, user), climb.tree_id, climb.plan.day)
  ClimbDetail { climb, promises, offers: summaries.of_wants(db, user, advanced, today), today }
}

export mutation post(edit db: State, edit tx: Tx, climb: NewClimb) -> Text {
  check_day(climb.plan.day, db.today(tx.now))
  tree_id = record_tree(edit db, Tree { tag: climb.tag, species: climb.species })
  id = tx.new_id()
  db.climbs.insert(id, Climb { climber_id: tx.user_id, tree_id, plan: climb.plan })
  id
}

fn check_day(day: Date, today: Date) {
  if day < today {
    fail calls.invalid("That day has already passed.", field: "plan.day")
  }

  if day.day_number() - today.day_number() > max_days_ahead {
    fail calls.invalid("Choose a day within the next year.", field: "plan.day")
  }
}

// Adds the tree unless it's on record, and returns its id.
fn record_tree(edit db: State, tree: Tree) -> Text {
  id = naming.tree_id(tree.tag)
  match db.trees.get(id) {
    none => db.trees.insert(id, tree)
    some(known) => if not naming.is_same_species(known.species, tree.species) {
      fail calls.invalid(
        "Tree {known.tag} is on record as {known.species}. Check the tag, or ask staff to correct the record.",
        field: "species",
      )
    }
  }

  id
}
