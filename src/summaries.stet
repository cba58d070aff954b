// How a want, a climb and a sample are described to the page, wherever they're listed.
import time { Date }
import server/backend { User }
import ../share/samples { Sample }
import ./access
import ./account
import ./demand { Need, Supply }
import ./matching { Obstacle }
import ./records { Climb, Plan, Promise, Terms, Tree, Want }
import ./state { State }

pub type Stage =
  | open     // It needs more trees.
  | covered  // It needs no more trees, and a promise awaits its report.
  | to_check_in
  | complete  // All of its trees have been received.
  | expired   // Its last day passed while it still needed trees.
  | closed
  | researcher_left

pub data WantSummary {
  key id: Text,
  terms: Terms,
  researcher: Text,
  is_mine: Bool,
  stage: Stage,
  received: Int,
  collected: Int,
  promised: Int,
  to_find: Int,
}

pub fn of_want(db: State, user: User, id: Str, want: Want, today: Date) -> WantSummary {
  claim result.id == id and result.terms == want.terms
  claim result.to_find == want.terms.trees - db.trees_found(id)
  claim if db.has_left(want.researcher_id) { result.stage != :open }

  collected = access.count_for(db, user, id, :collected)
  promised = access.count_for(db, user, id, :promised)
  to_find = want.terms.trees - db.trees_found(id)
  WantSummary {
    id,
    terms: want.terms,
    researcher: account.name_of(db, want.researcher_id),
    is_mine: access.is_researcher(user, want),
    stage: stage_of(
      has_left: db.has_left(want.researcher_id),
      is_closed: want.is_closed,
      needs_trees: to_find > 0,
      has_ended: want.terms.has_ended_by(today),
      awaits_reports: promised > 0,
      awaits_verdicts: collected > 0,
    ),
    received: access.count_for(db, user, id, :received),
    collected,
    promised,
    to_find,
  }
}

table stage_of(
  has_left: Bool,
  is_closed: Bool,
  needs_trees: Bool,
  has_ended: Bool,
  awaits_reports: Bool,
  awaits_verdicts: Bool,
) -> Stage {
  true | _    | _     | _     | _     | _     => :researcher_left
  _    | true | _     | _     | _     | _     => :closed
  _    | _    | true  | true  | _     | _     => :expired
  _    | _    | true  | false | _     | _     => :open
  _    | _    | false | _     | true  | _     => :covered
  _    | _    | false | _     | false | true  => :to_check_in
  _    | _    | false | _     | false | false => :complete
}

// Describes several wants, with those nearest completion first.
pub fn of_wants(db: State, user: User, wants: [(Text, Want)], today: Date) -> List<WantSummary> {
  claim if access.are_oldest_first(wants) { matching.is_ranked(result) }
  claim every (id, _) in wants {
    any summary in result { summary.id == id }
  }

  matching.nearest_completion_first(wants.map(((id, want)) => of_want(db, user, id, want, today)))
}

pub data ClimbSummary {
  key id: Text,
  tree_id: Text,
  tree: Tree,
  plan: Plan,
  climber: Text,
  climber_has_left: Bool,
  is_mine: Bool,
  free_minutes: Int,
  received: Int,
  collected: Int,
  promised: Int,
  missed: Int,
  rejected: Int,
}

pub fn of_climb(db: State, user: User, id: Str, climb: Climb) -> ClimbSummary {
  claim if succeeds { result.climber_has_left == db.has_left(climb.climber_id) }

  ClimbSummary {
    id,
    tree_id: climb.tree_id,
    tree: access.tree(db, user, climb.tree_id),
    plan: climb.plan,
    climber: account.name_of(db, climb.climber_id),
    climber_has_left: db.has_left(climb.climber_id),
    is_mine: access.is_climber(user, climb),
    free_minutes: climb.free_minutes(),
    received: access.count_on(db, user, id, :received),
    collected: access.count_on(db, user, id, :collected),
    promised: access.count_on(db, user, id, :promised),
    missed: access.count_on(db, user, id, :missed),
    rejected: access.count_on(db, user, id, :rejected),
  }
}

// `wants_that_fit` counts those that the tree would advance, and that the climb has minutes for.
pub data ListedClimb { climb: ClimbSummary, wants_that_fit: Int }

// Describes several climbs, in the order of their days.
pub fn of_climbs(db: State, user: User, climbs: [(Text, Climb)], today: Date) -> List<ListedClimb> {
  needs = access.open_wants(db, user, today).map(((id, want)) => Need(db, id, want))
  listed = climbs.map(((id, saved)) => {
    climb = of_climb(db, user, id, saved)
    ListedClimb { wants_that_fit: count_that_fit(db, needs, climb, today), climb }
  })

  listed.sorted_by(it => it.climb.plan.day)
}

fn count_that_fit(db: State, needs: [Need], climb: ClimbSummary, today: Date) -> Int {
  if climb.plan.day < today { return 0 }
  supply = Supply(db, climb.tree_id, climb.tree, climb.plan.day)
  needs.count(need => need.takes_at_most(climb.free_minutes) and supply.meets(need))
}

pub fn of_sample(
  db: State,
  user: User,
  id: Str,
  promise: Promise,
  want: Want,
  today: Date,
) -> Sample {
  climb = of_climb(db, user, promise.climb_id, access.climb(db, user, promise.climb_id))
  Sample {
    id,
    climb_id: climb.id,
    tag: climb.tree.tag,
    species: climb.tree.species,
    day: climb.plan.day,
    climber: climb.climber,
    status: promise.status,
    note: promise.note,
    warnings: warnings(db, promise, want, climb),
    verdict: promise.verdict,
    bench_note: promise.bench_note,
    is_waiting: promise.is_waiting(climb.plan.day, today),
    revision: promise.revision,
  }
}

pub const sample_changed = "This want was for a different sample when the promise was made."

const climber_left = "The climber has left the station."
const instructions_changed = "The researcher has changed the instructions since this was promised."

// Gives the instructions that a promise was made under, if it awaits its report and they differ
// from its want's.
pub fn earlier_instructions(promise: Promise, want: Want) -> Text? {
  agreed = promise.agreed_instructions(want)
  if promise.awaits_report() and agreed != want.terms.instructions { agreed } else { none }
}

// Says what has changed since a promise was made, if its climber or its researcher should know.
pub fn warnings(db: State, promise: Promise, want: Want, climb: ClimbSummary) -> List<Text> {
  spec is_awaited = promise.status == :promised and promise.verdict is none
  spec made_under =
    promise.instructions else (want.unedited_instructions else want.terms.instructions)
  claim result.has(climber_left) == (is_awaited and climb.climber_has_left)
  claim result.has(Obstacle.researcher_left.message)
    == (is_awaited and db.has_left(want.researcher_id))
  claim result.has(instructions_changed) == (is_awaited and made_under != want.terms.instructions)

  var found = List<Text>()
  if promise.sample_version != want.sample_version { found.push(sample_changed) }
  if promise.counts() and not want.terms.takes_species(climb.tree.species) {
    found.push("This tree is now on record as {climb.tree.species}.")
  }

  if not promise.awaits_report() { return found }
  if climb.climber_has_left { found.push(climber_left) }
  if db.has_left(want.researcher_id) { found.push(Obstacle.researcher_left.message) }
  if want.is_closed { found.push(Obstacle.closed.message) }
  if want.terms.has_ended_by(climb.plan.day) { found.push(Obstacle.too_late.message) }
  if want.terms.minutes_each != promise.minutes {
    found.push("The researcher now says that this takes {want.terms.minutes_each} min.")
  }

  if earlier_instructions(promise, want) is not none { found.push(instructions_changed) }
  found
}
