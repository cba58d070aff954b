// What each rule in state.stet means. Each compares the State before a change with the one after.
import ./state { State }

// ## Who may change what

pub fn changes_only_own_wants(before: State, after: State, user_id: Str) -> Bool {
  after.wants.all_old_rows(before.wants, want => want.researcher_id == user_id)
    and after.wants.all_new_values(before.wants, want => want.researcher_id, id => id == user_id)
}

pub fn changes_only_own_climbs(before: State, after: State, user_id: Str) -> Bool {
  after.climbs.all_old_rows(before.climbs, climb => climb.climber_id == user_id)
    and after.climbs.all_new_values(before.climbs, climb => climb.climber_id, id => id == user_id)
}

// Any climber may add a tree, or remove one that no longer has a climb.
pub fn edits_no_tree(before: State, after: State) -> Bool {
  after.trees.all_changes(before.trees, (id, old_tree, new_tree) => {
    old_tree is none or (new_tree is none and after.climbs.count_by(it => it.tree, id) == 0)
  })
}

// ## What can't change

pub fn climbs_keep_their_trees(before: State, after: State) -> Bool {
  after.climbs.all_changes(before.climbs, (_, old_climb, new_climb) => {
    (some(was), some(climb)) = (old_climb, new_climb) else return true
    climb.tree_id == was.tree_id
  })
}
