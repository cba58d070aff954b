// Making promises, withdrawing them, and reporting what came of them. The rules would all hold if
// everything were refused, so each mutation also claims just when it's accepted, and what it does.
import calls { Seen }
import time { Date }
import server/backend { Tx }
import ../share/samples { Status }
import ./access
import ./matching
import ./records { Climb, Note, Promise, Terms }
import ./state { State }
import ./summaries

// `seen` is what the climber was shown, so they can't promise an edited want unread.
export mutation make(
  edit db: State,
  edit tx: Tx,
  climb_id: Text,
  want_id: Text,
  seen: Seen<Terms>,
) -> Text {
  claim succeeds
    == ((checked_promise(old db, tx.user_id, climb_id, want_id, (old db).today(tx.now)) succeeds)
      and (old db).wants.row(want_id)?.terms == seen.value)

  claim if succeeds {
    db.promises.row(result) is some(saved)
      and (saved.climb_id, saved.want_id, saved.status) == (climb_id, want_id, Status.promised)
      and db.promises.differs_only_at((old db).promises, result)
  }

  promise = checked_promise(db, tx.user_id, climb_id, want_id, db.today(tx.now))
  if db.wants.get(want_id) is some(want) { seen.check_unchanged(want.terms) }
  id = tx.new_id()
  hold_minutes(edit db, climb_id, promise.minutes)
  db.promises.insert(id, promise)
  id
}

export mutation withdraw(edit db: State, edit tx: Tx, id: Text) {
  claim succeeds
    == ((old db).promises.row(id) is some(was)
      and (old db).climbs.row(was.climb_id)?.climber_id == tx.user_id
      and was.status == :promised
      and was.verdict is none)
  claim if succeeds { db.promises.row(id) is none and reopens_need(old db, db, id) }

  take_back(edit db, tx.user_id, id)
}

pub fn take_back(edit db: State, user_id: Str, id: Str) {
  promise = access.own_promise(db, user_id, id)
  check_unreported(promise)
  hold_minutes(edit db, promise.climb_id, -promise.minutes)
  db.promises.remove(id)
}

// The promise's place, its tree and its minutes are free again, and no other promise has changed.
spec fn reopens_need(before: State, after: State, id: Str) -> Bool {
  before.promises.row(id) is some(was)
    and before.climbs.row(was.climb_id) is some(climb)
    and is_one_fewer(after.trees_found(was.want_id), before.trees_found(was.want_id))
    and is_one_fewer(
      after.times_counted(was.want_id, was.tree_id),
      before.times_counted(was.want_id, was.tree_id),
    )
    and after.climbs.row(was.climb_id)?.promised_minutes == climb.promised_minutes - was.minutes
    and identical(after.wants, before.wants)
    and after.promises.differs_only_at(before.promises, id)
}

spec fn is_one_fewer(count: Int, earlier: Int) -> Bool {
  count == earlier - 1 or earlier == state.max_count
}

pub type Outcome = collected | missed

export mutation report(edit db: State, edit tx: Tx, id: Text, outcome: Outcome, note: Note) {
  claim succeeds
    == ((old db).promises.row(id) is some(was)
      and (old db).climbs.row(was.climb_id) is some(climb)
      and climb.climber_id == tx.user_id
      and climb.plan.day <= (old db).today(tx.now)
      and was.status == :promised
      and was.verdict is none)

  claim if succeeds {
    db.promises.row(id) is some(saved) and saved.note == note and match outcome {
      :collected => saved.status == :collected and identical(db.climbs, (old db).climbs)
      :missed => saved.status == :missed and reopens_need(old db, db, id)
    }
  }

  claim if succeeds { db.promises.differs_only_at((old db).promises, id) }

  promise = access.own_promise(db, tx.user_id, id)
  check_unreported(promise)
  if db.today(tx.now) < access.own_climb(db, tx.user_id, promise.climb_id).plan.day {
    fail calls.invalid(
      "This climb's day hasn't come yet. If you went up early, change its day first."
    )
  }

  match outcome {
    :collected => db.promises.put(id, promise.with_report(:collected, note))
    :missed => {
      hold_minutes(edit db, promise.climb_id, -promise.minutes)
      db.promises.put(id, promise.with_report(:missed, note))
    }
  }
}

// A promise as its climber saw it when they chose to undo its report.
pub data Report { id: Text, status: Status, note: Text }

export mutation undo_report(edit db: State, edit tx: Tx, seen: Seen<Report>) {
  claim succeeds
    == ((old db).promises.row(seen.value.id) is some(was)
      and (old db).climbs.row(was.climb_id) is some(climb)
      and climb.climber_id == tx.user_id
      and was.verdict is none
      and (was.status, was.note) == (seen.value.status, seen.value.note)
      and (was.status != :missed or can_undo_miss(old db, was, climb)))
  claim if succeeds { db.promises.row(seen.value.id)?.status == :promised }
  claim if succeeds {
    db.promises.differs_only_at((old db).promises, seen.value.id)
  }

  id = seen.value.id
  promise = access.own_promise(db, tx.user_id, id)
  check_no_verdict(promise)
  seen.check_unchanged(Report { id, status: promise.status, note: promise.note })
  if promise.status == :missed { reclaim(edit db, tx.user_id, promise) }
  db.promises.put(id, promise.with_report(:promised, ""))
}

spec fn can_undo_miss(db: State, promise: Promise, climb: Climb) -> Bool {
  db.wants.row(promise.want_id) is some(want)
    and matching.would_advance(db, promise.want_id, want, promise.tree_id, climb.plan.day)
    and promise.sample_version == want.sample_version
    and promise.minutes == want.terms.minutes_each
    and climb.promised_minutes + promise.minutes <= climb.plan.spare_minutes
}

// A miss gave up its tree, its place and its minutes, and any of them may have been taken since.
// It may also have left the researcher free to ask for something else.
fn reclaim(edit db: State, user_id: Str, promise: Promise) {
  want = db.wants.get(promise.want_id) else panic("a want is never removed")
  climb = access.own_climb(db, user_id, promise.climb_id)
  if matching.obstacle(db, promise.want_id, want, promise.tree_id, climb.plan.day)
      is some(obstacle) {
    fail calls.invalid(obstacle.message)
  }

  if promise.sample_version != want.sample_version { fail calls.invalid(summaries.sample_changed) }
  if promise.minutes != want.terms.minutes_each {
    fail calls.invalid(
      "You promised {promise.minutes} min, and the researcher now says that this takes {want.terms.minutes_each} min."
    )
  }

  check_minutes(climb, promise.minutes)
  hold_minutes(edit db, promise.climb_id, promise.minutes)
}

// Returns the promise to save, or fails with the reason why it can't be made.
fn checked_promise(db: State, user_id: Str, climb_id: Str, want_id: Str, today: Date) -> Promise {
  claim succeeds
    == (db.climbs.get(climb_id) is some(planned)
      and db.wants.get(want_id) is some(wanted)
      and db.trees.get(planned.tree_id) is some(tree)
      and planned.climber_id == user_id
      and today <= planned.plan.day
      and not wanted.is_closed
      and not db.has_left(wanted.researcher_id)
      and planned.plan.day <= (wanted.terms.last_day else planned.plan.day)
      and wanted.terms.takes_species(tree.species)
      and not db.has_tree(want_id, planned.tree_id)
      and db.trees_found(want_id) < wanted.terms.trees
      and planned.promised_minutes + wanted.terms.minutes_each <= planned.plan.spare_minutes)

  // No researcher gets two samples from one tree. This reads the rows, and trusts no index.
  claim if succeeds {
    every id: Text {
      if db.promises.row(id) is some(other) and other.counts() {
        other.want_id != result.want_id or other.tree_id != result.tree_id
      }
    }
  }

  climb = access.own_climb(db, user_id, climb_id)
  want = db.wants.get(want_id) else fail calls.not_found(access.no_such_want)
  if climb.plan.day < today { fail calls.invalid("This climb's day has passed.") }
  if matching.obstacle(db, want_id, want, climb.tree_id, climb.plan.day) is some(obstacle) {
    fail calls.invalid(obstacle.message)
  }

  check_minutes(climb, want.terms.minutes_each)
  Promise {
    climb_id,
    want_id,
    tree_id: climb.tree_id,
    minutes: want.terms.minutes_each,
    sample_version: want.sample_version,
    instructions: want.terms.instructions,
  }
}

fn check_minutes(climb: Climb, minutes: Int) {
  if minutes > climb.free_minutes() {
    fail calls.invalid(
      "This sample takes {minutes} min, and the climb has {climb.free_minutes()} min free."
    )
  }
}

fn check_no_verdict(promise: Promise) {
  if promise.verdict is some(verdict) {
    fail calls.invalid("The researcher has {verdict.name} this sample, so you can't change it.")
  }
}

fn check_unreported(promise: Promise) {
  check_no_verdict(promise)
  if promise.status != :promised {
    fail calls.invalid("This sample has already been marked {promise.status.name}.")
  }
}

// A negative number gives minutes back.
fn hold_minutes(edit db: State, climb_id: Str, minutes: Int) {
  var climb = db.climbs.get(climb_id) else panic("a promise's climb is never missing")
  climb.promised_minutes += minutes
  db.climbs.put(climb_id, climb)
}
