// Planned climbs.
import calls
import time { Date }
import server/backend { Tx, User }
import ../share/naming
import ./access
import ./records { Climb, Plan, Species, Tag, Tree }
import ./state { State }
import ./summaries { ClimbSummary }

pub data NewClimb { tag: Tag, species: Species, plan: Plan }

// A later day is taken for a mistyped year. Its promises would hold their trees until then.
const max_days_ahead = 366

export query mine(user: User, db: State) -> List<ClimbSummary> {
  summaries.of_climbs(db, user, access.own_climbs(db, user))
}

export mutation post(edit db: State, edit tx: Tx, climb: NewClimb) -> Text {
  check_day(climb.plan.day, db.today(tx.now))
  tree_id = record_tree(edit db, Tree { tag: climb.tag, species: climb.species })
  id = tx.new_id()
  db.climbs.insert(id, Climb { climber_id: tx.user_id, tree_id, plan: climb.plan })
  id
}

fn check_day(day: Date, today: Date) {
  if day < today {
    fail calls.invalid("That day has already passed.", field: "plan.day")
  }

  if day.day_number() - today.day_number() > max_days_ahead {
    fail calls.invalid("Choose a day within the next year.", field: "plan.day")
  }
}

// Adds the tree unless it's on record, and returns its id.
fn record_tree(edit db: State, tree: Tree) -> Text {
  id = naming.tree_id(tree.tag)
  match db.trees.get(id) {
    none => db.trees.insert(id, tree)
    some(known) => if not naming.is_same_species(known.species, tree.species) {
      fail calls.invalid(
        "Tree {known.tag} is on record as {known.species}. Check the tag, or ask staff to correct the record.",
        field: "species",
      )
    }
  }

  id
}
