// What each rule in state.stet means. Each compares the State before a change with the one after.
import ./state { State }

// ## Who may change what

pub fn changes_only_own_wants(before: State, after: State, user_id: Str) -> Bool {
  after.wants.all_old_rows(before.wants, want => want.researcher_id == user_id)
    and after.wants.all_new_values(before.wants, want => want.researcher_id, id => id == user_id)
}
