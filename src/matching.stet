// Which wants a tree would advance, and which of them come first.
import time { Date }
import ./access
import ./records { Climb, Want }
import ./state { State }
import ./summaries { WantSummary }

// Why a sample from a tree wouldn't advance a want.
pub table Obstacle | message: Str {
  researcher_left  | "The researcher has left the station."
  closed           | "The researcher has closed this want."
  too_late         | "This climb comes after the want's last day."
  other_species    | "This want is for another species."
  already_counts   | "This tree has already been promised for this want, and it only counts once."
  no_place         | "This want now has all the trees that it needs."
}

// What it means for a sample from this tree, on this day, to advance a want.
pub spec fn would_advance(db: State, want_id: Str, want: Want, tree_id: Str, day: Date) -> Bool {
  db.trees.row(tree_id) is some(tree)
    and want.terms.takes_species(tree.species)
    and not want.is_closed
    and not db.has_left(want.researcher_id)
    and day <= (want.terms.last_day else day)
    and not db.has_tree(want_id, tree_id)
    and db.trees_found(want_id) < want.terms.trees
}

pub fn obstacle(db: State, want_id: Str, want: Want, tree_id: Str, day: Date) -> Obstacle? {
  claim (result is none) == would_advance(db, want_id, want, tree_id, day)

  if db.has_left(want.researcher_id) { return :researcher_left }
  if want.is_closed { return :closed }
  if want.terms.has_ended_by(day) { return :too_late }
  if db.has_tree(want_id, tree_id) { return :already_counts }
  if db.trees_found(want_id) >= want.terms.trees { return :no_place }
  is_right_species = db.trees.get(tree_id) is some(tree) and want.terms.takes_species(tree.species)
  if is_right_species { none } else { :other_species }
}

// Returns those of `wants` that a sample from this tree, on this day, would advance.
pub fn advanced_by(
  db: State,
  wants: [(Text, Want)],
  tree_id: Str,
  day: Date,
) -> List<(Text, Want)> {
  claim if access.are_oldest_first(wants) { access.are_oldest_first(result) }
  claim every (_, want) in result { not db.has_left(want.researcher_id) }
  claim every (id, want) in wants {
    if would_advance(db, id, want, tree_id, day) { result.has((id, want)) }
  }

  wants.filter(((id, want)) => obstacle(db, id, want, tree_id, day) is none)
}

// A climb is offered the wants that its tree would advance, whatever minutes they take.
pub fn offered_to(
  db: State,
  wants: [(Text, Want)],
  climb: Climb,
  today: Date,
) -> List<(Text, Want)> {
  if climb.plan.day < today or db.has_left(climb.climber_id) { return [] }
  advanced_by(db, wants, climb.tree_id, climb.plan.day)
}

// No want comes before itself, so none is listed twice.
pub spec fn is_ranked(wants: [WantSummary]) -> Bool {
  every i in 1..wants.size { comes_before(wants[i - 1], wants[i]) }
}

spec fn comes_before(one: WantSummary, other: WantSummary) -> Bool {
  if one.to_find != other.to_find { return one.to_find < other.to_find }
  (found, other_found) = (one.terms.trees - one.to_find, other.terms.trees - other.to_find)
  if found != other_found { found > other_found } else { one.id < other.id }
}

// Those with the fewest trees to find come first, and then those that have found the most. Any
// that still tie keep their order.
pub fn nearest_completion_first(wants: [WantSummary]) -> List<WantSummary> {
  claim is_permutation(result, wants)
  claim every i in 1..result.size { result[i - 1].to_find <= result[i].to_find }
  claim if every j in 0..wants.size {
    every i in 0..j { wants[i].id < wants[j].id }
  } {
    is_ranked(result)
  }

  wants.sorted_by(want => (want.to_find, -want.terms.trees))
}
