// Checking samples in: a researcher records what really arrived at the bench.
import calls { Seen }
import time { Date }
import unicode
import server/backend { Tx, User }
import ./access
import ./matching { Obstacle }
import ./records { Note, Promise, Verdict, Want }
import ./state { State }
import ./summaries

// A sample as its researcher saw it. The revision stands for its report, its verdict and their
// notes, so it also shows a change that was changed back.
pub data Snapshot { id: Text, revision: Int, day: Date, species: Text, warnings: List<Text> }

export mutation give(
  user: User,
  edit db: State,
  edit tx: Tx,
  seen: Seen<Snapshot>,
  verdict: Verdict,
  bench_note: Note,
) {
  id = seen.value.id
  (promise, want) = access.own_sample(db, tx.user_id, id)
  current = snapshot_of(db, user, id, promise, want)
  seen.check_unchanged(current)
  check_waiting(promise, current.day, db.today(tx.now))
  if verdict == :rejected and unicode.trim(bench_note).is_empty() {
    fail calls.invalid("Say why this sample is rejected.", field: "bench_note")
  }

  db.promises.put(id, promise.with_verdict(verdict, bench_note))
}

// `seen` is the samples that qualified on the researcher's screen. If one is refused, none is
// saved.
export mutation receive_all(user: User, edit db: State, edit tx: Tx, seen: Seen<List<Snapshot>>) {
  for shown in seen.value {
    (promise, want) = access.own_sample(db, tx.user_id, shown.id)
    Seen.of(shown).check_unchanged(snapshot_of(db, user, shown.id, promise, want))
    if promise.standing() != :collected or not shown.warnings.is_empty() {
      fail calls.invalid("Only collected samples with no verdict or warning are received together.")
    }

    db.promises.put(shown.id, promise.with_verdict(:received, ""))
  }
}

export mutation undo(user: User, edit db: State, edit tx: Tx, seen: Seen<Snapshot>) {
  id = seen.value.id
  (promise, want) = access.own_sample(db, tx.user_id, id)
  current = snapshot_of(db, user, id, promise, want)
  seen.check_unchanged(current)
  verdict = promise.verdict else fail calls.invalid("This sample has no verdict.")
  if verdict == :rejected { check_can_count_again(db, promise, want, current.species) }
  db.promises.put(id, promise.with_verdict(none, ""))
}

fn snapshot_of(db: State, user: User, id: Str, promise: Promise, want: Want) -> Snapshot {
  climb = summaries.of_climb(db, user, promise.climb_id, access.climb(db, user, promise.climb_id))
  Snapshot {
    id,
    revision: promise.revision,
    day: climb.plan.day,
    species: climb.tree.species,
    warnings: summaries.warnings(db, promise, want, climb),
  }
}

fn check_waiting(promise: Promise, day: Date, today: Date) {
  if promise.is_waiting(day, today) { return }
  fail calls.invalid(match promise.standing() {
    :received | :rejected => "This sample already has a verdict. Undo that first."
    :missed => "This sample was missed, so there's nothing to check in."
    else => "This sample hasn't been reported, and its climb's day hasn't passed."
  })
}

// A rejection gave up its tree and its place, and may have left the researcher free to ask for
// something else. Unlike a miss it kept its minutes, and undoing it takes on no new work.
fn check_can_count_again(db: State, promise: Promise, want: Want, species: Str) {
  if promise.sample_version != want.sample_version { fail calls.invalid(summaries.sample_changed) }
  if not want.terms.takes_species(species) { fail calls.invalid(Obstacle.other_species.message) }
  if db.has_tree(promise.want_id, promise.tree_id) {
    fail calls.invalid(Obstacle.already_counts.message)
  }

  if db.trees_found(promise.want_id) >= want.terms.trees {
    fail calls.invalid(Obstacle.no_place.message)
  }
}
