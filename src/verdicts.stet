// Checking samples in: a researcher records what really arrived at the bench. As with promises,
// each mutation claims just when it's accepted, and what it does.
import calls { Seen }
import time { Date }
import server/backend { Tx, User }
import ../share/naming
import ../share/samples { Snapshot, Verdict }
import ./access
import ./matching { Obstacle }
import ./records { Note, Promise, Want }
import ./state { State }
import ./summaries

export mutation give(
  user: User,
  edit db: State,
  edit tx: Tx,
  seen: Seen<Snapshot>,
  verdict: Verdict,
  bench_note: Note,
) {
  claim succeeds
    == (is_theirs_as_shown(old db, user, tx.user_id, seen.value)
      and (old db).promises.row(seen.value.id) is some(was)
      and was.verdict is none
      and (was.status == :collected
        or (was.status == :promised and seen.value.day < (old db).today(tx.now)))
      and (verdict == :received or not naming.is_blank(bench_note)))
  claim if succeeds { has_verdict(old db, db, seen.value.id, verdict, bench_note) }
  claim db.promises.differs_only_at((old db).promises, seen.value.id)
  claim identical(db, State { ..old db, promises: db.promises })

  today = db.today(tx.now)
  (promise, _) = own_as_shown(db, user, tx.user_id, seen, today)
  check_waiting(promise, seen.value.day, today)
  if verdict == :rejected and naming.is_blank(bench_note) {
    fail calls.invalid("Say why this sample is rejected.", field: "bench_note")
  }

  db.promises.put(seen.value.id, promise.with_verdict(verdict, bench_note))
}

// `seen` is the samples that qualified on the researcher's screen. If one is refused, none is
// saved.
export mutation receive_all(user: User, edit db: State, edit tx: Tx, seen: Seen<List<Snapshot>>) {
  claim succeeds == every shown in seen.value { is_ready(old db, user, tx.user_id, shown) }
  claim if succeeds {
    every shown in seen.value { has_verdict(old db, db, shown.id, :received, "") }
  }

  claim every id: Text {
    seen.value.any(shown => shown.id == id) or db.promises.row(id) == (old db).promises.row(id)
  }

  claim identical(db, State { ..old db, promises: db.promises })

  check_all_ready(db, user, tx.user_id, seen.value, db.today(tx.now))
  for shown in seen.value {
    promise = db.promises.get(shown.id) else panic("it has just been checked")
    db.promises.put(shown.id, promise.with_verdict(:received, ""))
  }
}

fn check_all_ready(db: State, user: User, user_id: Str, chosen: [Snapshot], today: Date) {
  claim succeeds == every shown in chosen { is_ready(db, user, user_id, shown) }

  for shown in chosen { check_ready(db, user, user_id, shown, today) }
}

fn check_ready(db: State, user: User, user_id: Str, shown: Snapshot, today: Date) {
  claim succeeds == is_ready(db, user, user_id, shown)

  (promise, _) = own_as_shown(db, user, user_id, Seen.of(shown), today)
  if promise.standing() != :collected or not shown.warnings.is_empty() {
    fail calls.invalid("Only collected samples with no verdict or warning are received together.")
  }
}

export mutation undo(user: User, edit db: State, edit tx: Tx, seen: Seen<Snapshot>) {
  claim succeeds
    == (is_theirs_as_shown(old db, user, tx.user_id, seen.value)
      and (old db).promises.row(seen.value.id) is some(was)
      and (was.verdict == :received
        or (was.verdict == :rejected and can_undo_rejection(old db, was))))
  claim if succeeds { has_verdict(old db, db, seen.value.id, none, "") }
  claim db.promises.differs_only_at((old db).promises, seen.value.id)
  claim identical(db, State { ..old db, promises: db.promises })

  (promise, want) = own_as_shown(db, user, tx.user_id, seen, db.today(tx.now))
  verdict = promise.verdict else fail calls.invalid("This sample has no verdict.")
  if verdict == :rejected { check_can_undo_rejection(db, user, promise, want) }
  db.promises.put(seen.value.id, promise.with_verdict(none, ""))
}

// The sample is for this researcher's want, and hasn't changed since their screen showed it.
spec fn is_theirs_as_shown(db: State, user: User, user_id: Str, shown: Snapshot) -> Bool {
  promise = db.promises.row(shown.id) else return false
  want = db.wants.row(promise.want_id) else return false
  saved = db.climbs.row(promise.climb_id) else return false
  climb = summaries.of_climb(db, user, promise.climb_id, saved) catch _ { return false }
  want.researcher_id == user_id
    and (shown.revision, shown.day) == (promise.revision, saved.plan.day)
    and db.trees.row(saved.tree_id)?.species == shown.species
    and shown.warnings == summaries.warnings(db, promise, want, climb)
}

spec fn is_ready(db: State, user: User, user_id: Str, shown: Snapshot) -> Bool {
  is_theirs_as_shown(db, user, user_id, shown)
    and db.promises.row(shown.id) is some(promise)
    and promise.status == :collected
    and promise.verdict is none
    and shown.warnings.is_empty()
}

// The sample now has this verdict and bench note, and all that its climber did is as it was.
spec fn has_verdict(before: State, after: State, id: Str, verdict: Verdict?, note: Note) -> Bool {
  before.promises.row(id) is some(was)
    and after.promises.row(id) is some(saved)
    and saved == Promise { ..was, verdict, bench_note: note, revision: saved.revision }
}

spec fn can_undo_rejection(db: State, promise: Promise) -> Bool {
  db.wants.row(promise.want_id) is some(want)
    and db.trees.row(promise.tree_id) is some(tree)
    and not db.has_tree(promise.want_id, promise.tree_id)
    and db.trees_found(promise.want_id) < want.terms.trees
    and promise.sample_version == want.sample_version
    and want.terms.takes_species(tree.species)
}

// Gives one of this researcher's samples, with its want, unless it has changed since it was shown.
fn own_as_shown(
  db: State,
  user: User,
  user_id: Str,
  seen: Seen<Snapshot>,
  today: Date,
) -> (Promise, Want) {
  (promise, want) = access.own_sample(db, user_id, seen.value.id)
  seen.check_unchanged(
    summaries.of_sample(db, user, seen.value.id, promise, want, today).snapshot()
  )
  (promise, want)
}

fn check_waiting(promise: Promise, day: Date, today: Date) {
  if promise.is_waiting(day, today) { return }
  fail calls.invalid(match promise.standing() {
    :received | :rejected => "This sample already has a verdict. Undo that first."
    :missed => "This sample was missed, so there's nothing to check in."
    else => "This sample hasn't been reported, and its climb's day hasn't passed."
  })
}

// A rejection gave up its tree and its place, and may have left the researcher free to ask for
// something else. Unlike a miss it kept its minutes, and undoing it takes on no new work.
fn check_can_undo_rejection(db: State, user: User, promise: Promise, want: Want) {
  species = access.tree(db, user, promise.tree_id).species
  if promise.sample_version != want.sample_version { fail calls.invalid(summaries.sample_changed) }
  if not want.terms.takes_species(species) { fail calls.invalid(Obstacle.other_species.message) }
  if db.has_tree(promise.want_id, promise.tree_id) {
    fail calls.invalid(Obstacle.already_counts.message)
  }

  if db.trees_found(promise.want_id) >= want.terms.trees {
    fail calls.invalid(Obstacle.no_place.message)
  }
}
