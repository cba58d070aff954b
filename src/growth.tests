// An open page runs its queries again every two seconds, and any member can add rows. So no query
// should copy a row, or read a species or a tag, once for each pair of rows. All of those allocate,
// which a test can count exactly.
import sim
import time
import server/backend
import ./board
import ./climbs
import ./records { Climb, Plan, Promise, Terms, Tree, Want }
import ./sample_sheet
import ./state { State }
import ./trees
import ./wants

type Shape = all_different | one_species | any_species | one_tree | one_want | one_climb | misses

// Adds `size` promises, with the wants, trees and climbs that the shape calls for. The first of
// each has the id "0".
fn crowded(shape: Shape, size: Int) -> State {
  var db = State {}
  for number in 0..size {
    id: Text = "{number}"
    want_id: Text = if shape is :one_want | :misses { "0" } else { id }
    climb_id: Text = if shape is :one_climb | :misses { "0" } else { id }
    tree_id: Text = if shape is :one_tree { "0" } else { climb_id }
    species: Text = if shape is :all_different | :any_species { "Inga {id}" } else { "Inga" }
    terms = Terms {
      sample: "Leaves",
      species: if shape is :any_species { none } else { species },
      trees: 500,
      minutes_each: 1,
    }

    db.wants.put(want_id, Want { researcher_id: "ann", terms })
    db.trees.put(tree_id, Tree { tag: tree_id, species })
    plan = Plan { day: time.date(Moment.epoch()), spare_minutes: 1_440 }
    db.climbs.put(climb_id, Climb { climber_id: "ann", tree_id, plan })
    promise = Promise { climb_id, want_id, tree_id, minutes: 1 }
    db.promises.put(id, Promise {
      ..promise,
      status: if shape is :misses { :missed } else { :promised },
    })
  }

  db
}

type Query = board | my_climbs | climb | wants | want | sheet | trees | tree | suggestions

fn bytes_for(query: Query, db: State) -> Int {
  (user, now) = (backend.fake_user("ann"), Moment.epoch())
  sim.bytes_allocated(() => {
    match query {
      :board => _ = board.get(user, db, now)
      :my_climbs => _ = climbs.mine(user, db, now)
      :climb => _ = climbs.get(user, db, now, "0")
      :wants => _ = wants.list(user, db, now)
      :want => _ = wants.get(user, db, now, "0")
      :sheet => _ = sample_sheet.of_want(user, db, now, "0")
      :trees => _ = trees.list(user, db, now)
      :tree => _ = trees.get(user, db, now, "0")
      :suggestions => _ = trees.known(user, db)
    }
  })
}

test "with four times the rows, no query allocates more than five times as much" {
  set_time_limit(120s)
  var too_steep = List<(Shape, Query)>()
  for shape in Shape.all {
    (small, large) = (crowded(shape, 32), crowded(shape, 128))
    for query in Query.all {
      if bytes_for(query, large) > 5 * bytes_for(query, small) { too_steep.push((shape, query)) }
    }
  }

  expect too_steep == []
}
