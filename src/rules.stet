// What the rules and invariants in state.stet mean. Each compares the State before a change with
// the one after.
import time { Date }
import ./records { Climb, Promise }
import ./state { State }
import ../share/naming

// ## Who may change what

pub fn changes_only_own_wants(before: State, after: State, user_id: Str) -> Bool {
  after.wants.all_old_rows(before.wants, want => want.researcher_id == user_id)
    and after.wants.all_new_values(before.wants, want => want.researcher_id, id => id == user_id)
}

pub fn changes_only_own_climbs(before: State, after: State, user_id: Str) -> Bool {
  after.climbs.all_old_rows(before.climbs, climb => climb.climber_id == user_id)
    and after.climbs.all_new_values(before.climbs, climb => climb.climber_id, id => id == user_id)
}

pub fn changes_only_own_promises(before: State, after: State, user_id: Str) -> Bool {
  after.promises.all_changes(before.promises, (_, old_promise, new_promise) => {
    if changes_just_the_verdict(old_promise, new_promise) { return true }
    is_own_or_absent(before, old_promise, user_id) and is_own_or_absent(after, new_promise, user_id)
  })
}

fn is_own_or_absent(db: State, row: Promise?, user_id: Str) -> Bool {
  promise = row else return true
  db.climbs.get(promise.climb_id) is some(climb) and climb.climber_id == user_id
}

// A change to a verdict or a bench note is the researcher's, and changes nothing of the climber's.
pub fn changes_only_own_verdicts(before: State, after: State, user_id: Str) -> Bool {
  after.promises.all_changes(before.promises, (_, old_promise, new_promise) => {
    promise = new_promise else return true
    was = old_promise else return promise.verdict is none and promise.bench_note.is_empty()
    if (promise.verdict, promise.bench_note) == (was.verdict, was.bench_note) { return true }
    changes_just_the_verdict(old_promise, new_promise)
      and before.wants.get(was.want_id)?.researcher_id == user_id
  })
}

fn changes_just_the_verdict(old_promise: Promise?, new_promise: Promise?) -> Bool {
  (some(was), some(promise)) = (old_promise, new_promise) else return false
  Promise { verdict, bench_note, revision, .. } = promise
  verdict != was.verdict and promise == Promise { ..was, verdict, bench_note, revision }
}

// Any climber may add a tree, or remove one that no longer has a climb.
pub fn edits_no_tree(before: State, after: State) -> Bool {
  after.trees.all_changes(before.trees, (id, old_tree, new_tree) => {
    old_tree is none or (new_tree is none and after.climbs.count_by(it => it.tree, id) == 0)
  })
}

// ## Invitations

pub fn leavers_leave_no_invitations(before: State, after: State) -> Bool {
  after.leavers.all_changes(before.leavers, (id, _, _) => {
    not after.has_left(id) or after.senders.count_by(it => it.sender, id) == 0
  })
}

// ## What can't change

pub fn promises_keep_their_terms(before: State, after: State) -> Bool {
  after.promises.all_changes(before.promises, (_, old_promise, new_promise) => {
    (some(was), some(promise)) = (old_promise, new_promise) else return true
    Promise { status, note, verdict, bench_note, revision, .. } = promise
    promise == Promise { ..was, status, note, verdict, bench_note, revision }
      or follows_its_climb(before, after, old_promise, new_promise)
  })
}

// So a promise that still has the revision that a screen showed hasn't changed since.
pub fn changed_promises_get_new_revisions(before: State, after: State) -> Bool {
  after.promises.all_changes(before.promises, (_, old_promise, new_promise) => {
    (some(was), some(promise)) = (old_promise, new_promise) else return true
    promise == was or promise.revision > was.revision
  })
}

pub fn wants_keep_their_samples(before: State, after: State) -> Bool {
  after.wants.all_changes(before.wants, (id, old_want, new_want) => {
    (some(was), some(want)) = (old_want, new_want) else return true
    after.trees_found(id) == 0
      or (want.terms.sample == was.terms.sample and want.terms.species == was.terms.species)
  })
}

// So a want that still has a promise's version still asks for the sample that was promised.
pub fn new_samples_get_new_versions(before: State, after: State) -> Bool {
  after.wants.all_changes(before.wants, (_, old_want, new_want) => {
    (some(was), some(want)) = (old_want, new_want) else return true
    want.sample_version > was.sample_version
      or (want.sample_version == was.sample_version and want.terms.sample == was.terms.sample)
  })
}

// A promise is made under its want's instructions, and no edit changes which those were.
pub fn promises_keep_their_instructions(before: State, after: State) -> Bool {
  after.promises.all_changes(before.promises, (_, old_promise, new_promise) => {
    (none, some(promise)) = (old_promise, new_promise) else return true
    after.wants.get(promise.want_id) is some(want)
      and promise.instructions == want.terms.instructions
  })
    and after.wants.all_changes(before.wants, (_, old_want, new_want) => {
      (some(was), some(want)) = (old_want, new_want) else return true
      want.first_instructions() == was.first_instructions()
    })
}

// ## Names

// This isn't in their types, since an earlier release saved some that are blank.
pub fn gives_no_blank_name(before: State, after: State) -> Bool {
  State { names, wants, trees, .. } = after
  names.all_new_values(before.names, name => name, name => not naming.is_blank(name))
    and trees.all_new_values(before.trees, tree => tree.species, name => not naming.is_blank(name))
    and wants.all_new_values(
      before.wants,
      want => want.terms.sample,
      name => not naming.is_blank(name),
    )
    and wants.all_new_values(
      before.wants,
      want => want.terms.species,
      species => not (species is some(name) and naming.is_blank(name)),
    )
}

// ## Correcting a climb's tree

// No promise is left behind, and none is made, withdrawn or changed in any other way.
pub fn corrections_change_just_the_tree(before: State, after: State) -> Bool {
  after.climbs.all_changes(before.climbs, (id, old_climb, new_climb) => {
    (some(was), some(climb)) = (old_climb, new_climb) else return true
    tree_id = climb.tree_id
    tree_id == was.tree_id
      or (climb == Climb { ..was, tree_id }
        and after.promises
          .all_with_key(it => it.climb, id)
          .values()
          .all(it => it.tree_id == tree_id))
  })
    and after.promises.all_changes(before.promises, (_, old_promise, new_promise) => {
      climb_id = new_promise?.climb_id else (old_promise?.climb_id else return true)
      not is_corrected(before, after, climb_id)
        or follows_its_climb(before, after, old_promise, new_promise)
    })
}

// The screens show a sample under its climb's tree.
pub fn verdicts_keep_their_trees(before: State, after: State) -> Bool {
  after.climbs.all_changes(before.climbs, (id, _, _) => {
    not is_corrected(before, after, id)
      or before.promises.all_with_key(it => it.climb, id).values().all(it => it.verdict is none)
  })
}

fn is_corrected(before: State, after: State, climb_id: Str) -> Bool {
  before.climbs.get(climb_id) is some(was)
    and after.climbs.get(climb_id) is some(climb)
    and climb.tree_id != was.tree_id
}

fn follows_its_climb(
  before: State,
  after: State,
  old_promise: Promise?,
  new_promise: Promise?,
) -> Bool {
  (some(was), some(promise)) = (old_promise, new_promise) else return false
  Promise { tree_id, revision, .. } = promise
  promise == Promise { ..was, tree_id, revision } and is_corrected(before, after, was.climb_id)
}

// ## Reports

pub fn reports_stand_until_undone(before: State, after: State) -> Bool {
  after.promises.all_changes(before.promises, (_, old_promise, new_promise) => {
    match (old_promise?.status, new_promise?.status) {
      (none | some(:promised), _) | (_, some(:promised)) => true
      else => new_promise == old_promise
        or changes_just_the_verdict(old_promise, new_promise)
        or follows_its_climb(before, after, old_promise, new_promise)
    }
  })
}

pub fn reported_climbs_keep_their_days(before: State, after: State) -> Bool {
  after.climbs.all_changes(before.climbs, (id, old_climb, new_climb) => {
    (some(was), some(climb)) = (old_climb, new_climb) else return true
    climb.plan.day == was.plan.day
      or after.promises.all_with_key(it => it.climb, id).values().all(it => it.awaits_report())
  })
}

pub fn reports_nothing_early(before: State, after: State, today: Date) -> Bool {
  after.promises.all_new_values(
    before.promises,
    promise => (promise.status, promise.climb_id),
    ((status, climb_id)) => {
      status == :promised or (after.climbs.get(climb_id) is some(climb) and climb.plan.day <= today)
    },
  )
}

// ## Verdicts

pub fn verdicts_stand_until_undone(before: State, after: State) -> Bool {
  after.promises.all_changes(before.promises, (_, old_promise, new_promise) => {
    old_promise?.verdict is none
      or new_promise == old_promise
      or (new_promise is some(promise)
        and promise.verdict is none
        and promise.bench_note.is_empty())
  })
}

pub fn new_verdicts_suit_their_samples(before: State, after: State, today: Date) -> Bool {
  after.promises.all_changes(before.promises, (_, old_promise, new_promise) => {
    (some(was), some(promise)) = (old_promise, new_promise) else return true
    if promise.verdict is none or promise.verdict == was.verdict { return true }
    after.climbs.get(was.climb_id) is some(climb)
      and (was.status == :collected or (was.status == :promised and climb.plan.day < today))
      and (promise.verdict == :received or not naming.is_blank(promise.bench_note))
  })
}

// ## What may be promised

pub fn new_promises_suit_their_climbs(before: State, after: State, today: Date) -> Bool {
  after.promises.all_changes(before.promises, (_, old_promise, new_promise) => {
    (none, some(promise)) = (old_promise, new_promise) else return true
    after.climbs.get(promise.climb_id) is some(climb)
      and promise.tree_id == climb.tree_id
      and today <= climb.plan.day
  })
}

// A promise is taken on when it's made, and again when its miss is undone. One whose rejection is
// undone only has to be the right sample from the right species.
pub fn promises_taken_on_suit_their_wants(before: State, after: State) -> Bool {
  after.promises.all_changes(before.promises, (_, old_promise, new_promise) => {
    promise = new_promise else return true
    if old_promise is some(was) and (was.counts() or not promise.counts()) { return true }
    after.wants.get(promise.want_id) is some(want)
      and after.climbs.get(promise.climb_id) is some(climb)
      and after.trees.get(promise.tree_id) is some(tree)
      and promise.sample_version == want.sample_version
      and want.terms.takes_species(tree.species)
      and (old_promise?.verdict == :rejected
        or (promise.minutes == want.terms.minutes_each
          and not want.terms.has_ended_by(climb.plan.day)
          and not want.is_closed
          and not after.has_left(want.researcher_id)))
  })
}

// ## Trees that could be on record twice
// `counts_no_tree_twice` goes by a tree's id, so such a tree would get past it.

pub fn records_no_tag_twice(before: State, after: State) -> Bool {
  after.trees.all_new_values(
    before.trees,
    tree => tree.tag,
    tag => after.trees.count_by(it => it.tag, naming.tree_id(tag)) <= 1,
  )
}

// This is for the trees that an earlier release recorded twice. It isn't an invariant, since that
// release may have counted both.
pub fn counts_no_twin(before: State, after: State) -> Bool {
  after.promises.all_new_values(
    before.promises,
    promise => (promise.counts(), promise.want_id, promise.tree_id),
    ((counts, want_id, tree_id)) => not counts or not after.has_twin(want_id, tree_id),
  )
}

// ## Invariants
// A start also tests these on the saved rows, by comparing them with an empty State.

pub fn counts_no_tree_twice(before: State, after: State) -> Bool {
  after.promises.all_new_values(
    before.promises,
    promise => (promise.counts(), promise.want_id, promise.tree_id),
    ((counts, want_id, tree_id)) => not counts or after.times_counted(want_id, tree_id) <= 1,
  )
}

pub fn minutes_add_up(before: State, after: State) -> Bool {
  after.promises.totals_match(
    before.promises,
    key: promise => promise.climb_id,
    amount: promise => if promise.status == :missed { 0 } else { promise.minutes },
    totals: after.climbs,
    totals_before: before.climbs,
    total: climb => climb.promised_minutes,
  )
}

// No climb starts out overbooked, and none becomes so.
pub fn overbooks_no_climb(before: State, after: State) -> Bool {
  after.climbs.all_new_values(
    before.climbs,
    climb => climb.promised_minutes > climb.plan.spare_minutes,
    is_overbooked => not is_overbooked,
  )
}

// A want could be overfilled by one more promise, or by asking for fewer trees.
pub fn overfills_no_want(before: State, after: State) -> Bool {
  after.promises.all_new_values(
    before.promises,
    promise => (promise.counts(), promise.want_id),
    ((counts, want_id)) => not counts or not is_overfilled(after, want_id),
  )
    and after.wants.all_changes(before.wants, (id, old_want, new_want) => {
      (some(was), some(want)) = (old_want, new_want) else return true
      want.terms.trees >= was.terms.trees or not is_overfilled(after, id)
    })
}

fn is_overfilled(db: State, want_id: Str) -> Bool {
  db.wants.get(want_id) is some(want) and db.trees_found(want_id) > want.terms.trees
}

// Wants are closed, but never removed.
pub fn keeps_references(before: State, after: State) -> Bool {
  State { wants, trees, climbs, promises, .. } = after
  climbs.all_new_values(before.climbs, climb => climb.tree_id, id => trees.has(id))
    and promises.all_new_values(before.promises, promise => promise.want_id, id => wants.has(id))
    and promises.all_new_values(before.promises, promise => promise.climb_id, id => climbs.has(id))
    and trees.all_changes(
      before.trees,
      (id, _, _) => trees.has(id) or climbs.count_by(it => it.tree, id) == 0,
    )
    and climbs.all_changes(
      before.climbs,
      (id, _, _) => climbs.has(id) or promises.count_by(it => it.climb, id) == 0,
    )
    and wants.all_changes(before.wants, (id, _, _) => wants.has(id))
}
