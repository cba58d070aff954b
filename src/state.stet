// What the server saves, and the rules that it follows. Rows are held in memory, and each change is
// synced to a log on disk before the reply is sent.
import time { Date }
import tzdata
import server/members
import server/saved_state
import server/store
import ../share/naming
import ./records { Climb, Promise, Tree, UserName, Want }
import ./roles { Role }
import ./rules

// Every member may see all of these rows. Email addresses are kept with the accounts, and not here.
pub type State {
  // By user id. Show these to others, and not email addresses.
  pub names: store.Table<Text, UserName> = store.Table(),
  pub wants: store.Table<Text, Want, store.InMemory, WantIndexes> = store.Table(),
  pub trees: store.Table<Text, Tree, store.InMemory, TreeIndexes> = store.Table(),
  pub climbs: store.Table<Text, Climb, store.InMemory, ClimbIndexes> = store.Table(),
  pub promises: store.Table<Text, Promise, store.InMemory, PromiseIndexes> = store.Table(),
  pub time_zone: Text? = none,
  // The ids of the accounts that are disabled. A query's `db` doesn't include the accounts, so
  // src/people.stet keeps this copy.
  pub leavers: store.Table<Text, ()> = store.Table(),
  // For each invitation that hasn't been accepted, the id of whoever last sent it, by the invitee's
  // id. src/invitations.stet keeps this. Earlier releases didn't save these.
  pub senders: store.Table<Text, Text, store.InMemory, SenderIndexes> = store.Table(),
}

pub State is store.Tables { senders as "inviters" }  // Saved data has the table under that name.

pub data SenderIndexes { sender: store.Index<Text> }

pub SenderIndexes is store.Indexes<Text, Text> {
  fn add_keys(edit self, _invitee_id: Text, sender_id: Text) { @sender.add(sender_id) }
}

pub data WantIndexes { researcher: store.Index<Text> }

pub WantIndexes is store.Indexes<Text, Want> {
  fn add_keys(edit self, _id: Text, want: Want) { @researcher.add(want.researcher_id) }
}

// An index is rebuilt at each start, so this one also finds a tree that was saved by a release
// which read its tag differently.
pub data TreeIndexes { tag: store.Index<Text> }

pub TreeIndexes is store.Indexes<Text, Tree> {
  fn add_keys(edit self, _id: Text, tree: Tree) {
    // `tree_id` has a loop, so a proof needs this to know which rows have a key.
    claim every key: Text {
      @tag.has(key) == ((old @tag).has(key) or key == naming.tree_id(tree.tag))
    }

    @tag.add(naming.tree_id(tree.tag))
  }
}

pub data ClimbIndexes {
  climber: store.Index<Text>,
  tree: store.Index<Text>,
  day: store.Index<Date>,
}

pub ClimbIndexes is store.Indexes<Text, Climb> {
  fn add_keys(edit self, _id: Text, climb: Climb) {
    @climber.add(climb.climber_id)
    @tree.add(climb.tree_id)
    @day.add(climb.plan.day)
  }
}

pub data PromiseIndexes {
  climb: store.Index<Text>,
  want: store.Index<Text>,
  // These two are for counting, and have the standing as a number.
  climb_standing: store.Index<(Text, Int)>,
  want_standing: store.Index<(Text, Int)>,
  // These two leave out the promises that were missed or rejected.
  counted_want: store.Index<Text>,
  counted_tree: store.Index<(Text, Text)>,
}

pub PromiseIndexes is store.Indexes<Text, Promise> {
  fn add_keys(edit self, _id: Text, promise: Promise) {
    @climb.add(promise.climb_id)
    @want.add(promise.want_id)
    @climb_standing.add((promise.climb_id, Int(promise.standing())))
    @want_standing.add((promise.want_id, Int(promise.standing())))
    if promise.counts() {
      @counted_want.add(promise.want_id)
      @counted_tree.add((promise.want_id, promise.tree_id))
    }
  }
}

pub fn State.has_left(self, user_id: Str) -> Bool {
  // The rules and the claims call this too, so they wouldn't notice a mistake in it.
  claim result == (@leavers.row(user_id) is not none)

  @leavers.has(user_id)
}

// The promises that count toward a want, by id.
pub spec fn State.counting_toward(self, want_id: Str) -> SpecMap<Text, Promise> {
  @promises.rows_with(it => it.counted_want, want_id)
}

// The store's counts stop here, which is far more rows than memory holds.
pub const max_count = 1 << 50

// How many trees count toward a want.
pub fn State.trees_found(self, want_id: Str) -> Int {
  claim result == min(@counting_toward(want_id).size(), max_count)

  // The code and the rules all rely on the index, so this compares it with the rows.
  claim every id: Text {
    @counting_toward(want_id).has(id)
      == (@promises.row(id) is some(promise) and promise.want_id == want_id and promise.counts())
  }

  @promises.count_by(it => it.counted_want, want_id)
}

pub fn State.times_counted(self, want_id: Str, tree_id: Str) -> Int {
  claim (result == 0) == every id: Text { @counting_toward(want_id).get(id)?.tree_id != tree_id }
  claim (result > 0) == any id: Text {
    @promises.row(id) is some(promise)
      and promise.counts()
      and promise.want_id == want_id
      and promise.tree_id == tree_id
  }

  @promises.count_by(it => it.counted_tree, (want_id, tree_id))
}

pub fn State.counted_trees(self, want_id: Str) -> Set<Text> {
  claim every tree_id: Text {
    result.has(tree_id) == (@times_counted(want_id, tree_id) > 0)
  }

  Set.of(@promises.all_with_key(it => it.counted_want, want_id).values().map(it => it.tree_id))
}

// A release that read tags differently may have put one tree on record under several ids.
pub spec fn State.are_twins(self, one_id: Str, other_id: Str) -> Bool {
  one_id != other_id
    and @trees.row(one_id) is some(one)
    and @trees.row(other_id) is some(other)
    and naming.tree_id(one.tag) == naming.tree_id(other.tag)
}

pub fn State.twins_of(self, tree_id: Str) -> List<Text> {
  claim every id: Text { result.has(id) == @are_twins(tree_id, id) }

  tree = @trees.get(tree_id) else return []
  @trees.all_with_key(it => it.tag, naming.tree_id(tree.tag)).keys().filter(id => id != tree_id)
}

// Whether a twin of this tree counts toward a want.
pub fn State.has_twin(self, want_id: Str, tree_id: Str) -> Bool {
  claim result == any id: Text {
    @promises.row(id) is some(promise)
      and promise.want_id == want_id
      and promise.counts()
      and @are_twins(tree_id, promise.tree_id)
  }

  @twins_of(tree_id).any(twin => @times_counted(want_id, twin) > 0)
}

// Whether this tree counts toward a want, by any of its ids.
pub fn State.has_tree(self, want_id: Str, tree_id: Str) -> Bool {
  // The claims about offers and promises call this too, so they wouldn't notice a mistake in it.
  claim result == any id: Text {
    @promises.row(id) is some(promise)
      and promise.want_id == want_id
      and promise.counts()
      and (promise.tree_id == tree_id or @are_twins(tree_id, promise.tree_id))
  }

  @times_counted(want_id, tree_id) > 0 or @has_twin(want_id, tree_id)
}

// Whether any of a climb's samples has a verdict.
pub fn State.has_verdict_on(self, climb_id: Str) -> Bool {
  claim result == any id: Text {
    @promises.row(id) is some(promise)
      and promise.climb_id == climb_id
      and promise.verdict is not none
  }

  @promises.all_with_key(it => it.climb, climb_id).values().any(it => it.verdict is not none)
}

// The day at the station, which goes by UTC until an admin sets its time zone.
pub fn State.today(self, now: Moment) -> Date {
  name = @time_zone else return time.date(now)
  tzdata.load(name)?.to_local(now).date else time.date(now)
}

pub const database = saved_state.Database<State>.new()

// Users sign in with an email address that they've shown is theirs. Their session is in a cookie.
pub const store_options: saved_state.Options = saved_state.Options {
  members: members.Options {
    token_transport: :cookie,
    names: :confirmed_emails,
    // So that an admin who leaves can be removed by another. Any admin can then demote or disable
    // the rest.
    top_role: Role.admin.rank(),
  },
}

pub State is saved_state.Stored {
  keeps_members = true
  keeps_jobs = true
  staff_role = Role.staff.rank()  // The lowest rank for an export that takes `Staff`.

  // This runs after every change, whichever mutation or job made it. If a rule is broken,
  // nothing is saved. Each `proved require` has the prover show that no mutation breaks its rule.
  fn rules(before: State, after: State, edit tx: saved_state.Tx) {
    // A new table won't compile until it's listed here. Give it a rule below.
    State { names, wants: _, trees: _, climbs: _, promises: _, time_zone, leavers, senders } = after

    only_own_name = names.all_changes(before.names, (member_id, _, _) => member_id == tx.user_id)
    tx.guard_rule(
      "only staff can set someone else's name",
      only_own_name or tx.role >= Role.staff.rank(),
    )

    matches_accounts = leavers.all_changes(before.leavers, (id, _, _) => {
      leavers.has(id) == (tx.members.get(id)?.disabled == true)
    })

    tx.guard_rule("someone has left just while their account is disabled", matches_accounts)

    keeps_senders = senders.all_changes(before.senders, (id, _, sender_id) => {
      sender_id == if tx.members.get(id)?.invited == true { some(tx.user_id) } else { none }
    })

    tx.guard_rule("an invitation's last sender is on record for as long as it lasts", keeps_senders)

    tx.guard_rule(
      "someone who is disabled leaves no invitation behind",
      rules.leavers_leave_no_invitations(before, after),
    )

    kept_own_wants = tx.keeps_rule(
      "only its researcher can post, change or close a want",
      rules.changes_only_own_wants(before, after, tx.user_id),
    )
    proved require kept_own_wants

    kept_own_climbs = tx.keeps_rule(
      "only its climber can post, change or call off a climb",
      rules.changes_only_own_climbs(before, after, tx.user_id),
    )
    proved require kept_own_climbs

    kept_own_promises = tx.keeps_rule(
      "only the climber can make, withdraw or report on a climb's promises",
      rules.changes_only_own_promises(before, after, tx.user_id),
    )
    proved require kept_own_promises

    kept_own_verdicts = tx.keeps_rule(
      "only a want's researcher gives or undoes its verdicts",
      rules.changes_only_own_verdicts(before, after, tx.user_id),
    )
    proved require kept_own_verdicts

    kept_checked_trees = tx.keeps_rule(
      "a sample keeps its tree for as long as it has a verdict",
      rules.verdicts_keep_their_trees(before, after),
    )
    proved require kept_checked_trees

    kept_verdicts = tx.keeps_rule(
      "a sample with a verdict stays as it is until that's undone",
      rules.verdicts_stand_until_undone(before, after),
    )
    proved require kept_verdicts

    kept_to_waiting = tx.keeps_rule(
      "only a waiting sample gets a verdict, and a rejection says why",
      rules.new_verdicts_suit_their_samples(before, after, before.today(tx.now)),
    )
    proved require kept_to_waiting

    kept_suitable = tx.keeps_rule(
      "a promise that's new, or counts again, suits its want and its climb",
      rules.new_promises_suit_their_climbs(before, after, before.today(tx.now))
        and rules.promises_taken_on_suit_their_wants(before, after),
    )
    proved require kept_suitable

    kept_agreements = tx.keeps_rule(
      "what was promised doesn't change",
      rules.promises_keep_their_terms(before, after)
        and rules.wants_keep_their_samples(before, after)
        and rules.new_samples_get_new_versions(before, after),
    )
    proved require kept_agreements

    kept_instructions = tx.keeps_rule(
      "a promise keeps the instructions that it was made under",
      rules.promises_keep_their_instructions(before, after),
    )
    proved require kept_instructions

    kept_to_the_tree = tx.keeps_rule(
      "a correction changes just the tree, of a climb and all of its promises",
      rules.corrections_change_just_the_tree(before, after),
    )
    proved require kept_to_the_tree

    kept_reports = tx.keeps_rule(
      "a collected or missed sample stays on record until its report is undone",
      rules.reports_stand_until_undone(before, after),
    )
    proved require kept_reports

    kept_days = tx.keeps_rule(
      "a climb with a report or a verdict keeps its day",
      rules.reported_climbs_keep_their_days(before, after),
    )
    proved require kept_days

    kept_until_the_day = tx.keeps_rule(
      "nothing is reported before its climb's day",
      rules.reports_nothing_early(before, after, before.today(tx.now)),
    )
    proved require kept_until_the_day

    kept_revisions = tx.keeps_rule(
      "each change to a promise raises its revision",
      rules.changed_promises_get_new_revisions(before, after),
    )
    proved require kept_revisions

    kept_trees = tx.keeps_rule(
      "only staff can correct a tree",
      tx.role >= Role.staff.rank() or rules.edits_no_tree(before, after),
    )
    proved require kept_trees

    kept_tags = tx.keeps_rule(
      "a tag that's on record isn't given to a second tree",
      rules.records_no_tag_twice(before, after),
    )
    proved require kept_tags

    kept_twins = tx.keeps_rule(
      "a tree that's on record twice isn't counted again by its other id",
      rules.counts_no_twin(before, after),
    )
    proved require kept_twins

    kept_names = tx.keeps_rule(
      "no person, sample or species is given a blank name",
      rules.gives_no_blank_name(before, after),
    )
    proved require kept_names

    kept_time_zone = tx.keeps_rule(
      "only an admin can set the time zone",
      time_zone == before.time_zone or tx.role >= Role.admin.rank(),
    )
    proved require kept_time_zone
  }

  // These also run after every change, and a new release tests them on the rows that it starts
  // with.
  fn invariants(before: State, after: State, edit checks: saved_state.Checks) {
    kept_once = checks.keeps_rule(
      "the same tree never counts twice toward one want",
      rules.counts_no_tree_twice(before, after),
    )
    proved require kept_once

    kept_totals = checks.keeps_rule(
      "a climb's promised minutes are the sum of its promises",
      rules.minutes_add_up(before, after),
    )
    proved require kept_totals

    kept_minutes = checks.keeps_rule(
      "promised work never exceeds a climb's spare minutes",
      rules.overbooks_no_climb(before, after),
    )
    proved require kept_minutes

    kept_places = checks.keeps_rule(
      "a want never has more trees than it asks for",
      rules.overfills_no_want(before, after),
    )
    proved require kept_places

    kept_references = checks.keeps_rule(
      "no row refers to one that's missing",
      rules.keeps_references(before, after),
    )
    proved require kept_references
  }
}
