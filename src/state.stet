// What the server saves, and the rules that it follows. Rows are held in memory, and each change is
// synced to a log on disk before the reply is sent.
import time { Date }
import tzdata
import server/members
import server/saved_state
import server/store
import ./records { Climb, Tree, UserName, Want }
import ./roles { Role }
import ./rules

// Every member may see all of these rows. Email addresses are kept with the accounts, and not here.
pub type State {
  // By user id. Show these to others, and not email addresses.
  pub names: store.Table<Text, UserName> = store.Table(),
  pub wants: store.Table<Text, Want> = store.Table(),  // by id
  pub trees: store.Table<Text, Tree> = store.Table(),  // by `naming.tree_id` of the tag
  pub climbs: store.Table<Text, Climb, store.InMemory, ClimbIndexes> = store.Table(),  // by id
  pub time_zone: Text? = none,
}

pub State is store.Tables

pub data ClimbIndexes {
  climber: store.Index<Text>,
  tree: store.Index<Text>,
  day: store.Index<Date>,
}

pub ClimbIndexes is store.Indexes<Text, Climb> {
  fn add_keys(edit self, _id: Text, climb: Climb) {
    @climber.add(climb.climber_id)
    @tree.add(climb.tree_id)
    @day.add(climb.plan.day)
  }
}

// The day at the station, which goes by UTC until an admin sets its time zone.
pub fn State.today(self, now: Moment) -> Date {
  name = @time_zone else return time.date(now)
  tzdata.load(name)?.to_local(now).date else time.date(now)
}

pub const database = saved_state.Database<State>.new()

// Users sign in with an email address that they've shown is theirs. Their session is in a cookie.
pub const store_options: saved_state.Options = saved_state.Options {
  members: members.Options {
    token_transport: :cookie,
    names: :confirmed_emails,
    // So that an admin who leaves can be removed by another. Any admin can then demote or disable
    // the rest, so say that in your README.
    top_role: Role.admin.rank(),
  },
}

pub State is saved_state.Stored {
  keeps_members = true
  keeps_jobs = true
  staff_role = Role.staff.rank()  // The lowest rank for an export that takes `Staff`.

  // This runs after every change, whichever mutation, job or sign-up made it. If a rule is broken,
  // nothing is saved. Each `proved require` has the prover show that no mutation breaks its rule.
  fn rules(before: State, after: State, edit tx: saved_state.Tx) {
    // A new table won't compile until it's listed here. Give it a rule below.
    State { names, wants: _, trees: _, climbs: _, time_zone } = after

    only_own_name = names.all_changes(before.names, (member_id, _, _) => member_id == tx.user_id)
    tx.guard_rule(
      "only staff can set someone else's name",
      only_own_name or tx.role >= Role.staff.rank(),
    )

    kept_own_wants = tx.keeps_rule(
      "only its researcher can post, change or close a want",
      rules.changes_only_own_wants(before, after, tx.user_id),
    )
    proved require kept_own_wants

    kept_own_climbs = tx.keeps_rule(
      "only its climber can post, change or call off a climb",
      rules.changes_only_own_climbs(before, after, tx.user_id),
    )
    proved require kept_own_climbs

    kept_climbs_in_place = tx.keeps_rule(
      "a climb never moves to another tree",
      rules.climbs_keep_their_trees(before, after),
    )
    proved require kept_climbs_in_place

    kept_trees = tx.keeps_rule(
      "only staff can correct a tree",
      tx.role >= Role.staff.rank() or rules.edits_no_tree(before, after),
    )
    proved require kept_trees

    tx.guard_rule(
      "only an admin can set the time zone",
      time_zone == before.time_zone or tx.role >= Role.admin.rank(),
    )
  }
}
