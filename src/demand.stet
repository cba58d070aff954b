// Counts the wants that each tree in a list would advance. Asking `matching.obstacle` about every
// pair would be too slow, so what it reads from the store is gathered once for each want and tree.
import time { Date }
import ../share/naming
import ./matching
import ./records { Terms, Tree, Want }
import ./state { State }

// What an open want asks of a tree.
pub type Need { terms: Terms, species_key: Text?, counted_trees: Set<Text> }

pub fn Need.new(db: State, want_id: Str, want: Want) -> Need {
  Need {
    terms: want.terms,
    species_key: want.terms.species.map(name => naming.species_key(name)),
    counted_trees: db.counted_trees(want_id),
  }
}

pub fn Need.takes_at_most(self, minutes: Int) -> Bool { @terms.minutes_each <= minutes }

// A tree, on the day that it would be climbed.
pub type Supply { tree_id: Text, twins: List<Text>, species_key: Text, day: Date }

pub fn Supply.new(db: State, tree_id: Str, tree: Tree, day: Date) -> Supply {
  Supply {
    tree_id,
    twins: db.twins_of(tree_id),
    species_key: naming.species_key(tree.species),
    day,
  }
}

pub fn Supply.meets(self, need: Need) -> Bool {
  (need.species_key is none or need.species_key == @species_key)
    and not need.terms.has_ended_by(@day)
    and not need.counted_trees.has(@tree_id)
    and not @twins.any(twin => need.counted_trees.has(twin))
}

// So the counts in a list agree with the offers on a climb's own screen.
pub proof fn agrees_with_matching(
  db: State,
  want_id: Str,
  want: Want,
  tree_id: Str,
  tree: Tree,
  day: Date,
) {
  require db.trees.row(tree_id) == tree
  require not want.is_closed and db.trees_found(want_id) < want.terms.trees
  require not db.has_left(want.researcher_id)
  claim Supply(db, tree_id, tree, day).meets(Need(db, want_id, want))
    == matching.would_advance(db, want_id, want, tree_id, day)
}
