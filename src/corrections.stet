// Correcting a climb's tree: the steps, then what they're claimed to do, and last what only the
// proofs need. A call's address has its file's name, so the export stays `climbs.correct_tree`.
import calls { Edit }
import server/backend { Tx, User }
import ../share/naming
import ./access
import ./records { Climb, Promise, Tree }
import ./rules
import ./state { State }
import ./trees

// Moves a climb, with its promises, to the tree that it really goes up, and returns that tree.
pub fn apply(user: User, edit db: State, edit tx: Tx, id: Text, edited: Edit<Tree>) -> Tree {
  claim if is_allowed(old db, tx.user_id, id, edited) { succeeds }
  claim if succeeds { gives_the_tree(old db, db, id, edited) }
  claim if succeeds { keeps_the_rest(old db, db, id) }

  // The proof of the store's rules needs these.
  claim if succeeds { not (old db).has_verdict_on(id) }
  claim if succeeds { moved_trees_count_once(old db, db) }
  claim if succeeds { rules.gives_no_blank_name(old db, db) }
  claim if succeeds { rules.minutes_add_up(old db, db) }

  climb = access.own_climb(db, tx.user_id, id)
  was = access.tree(db, user, climb.tree_id)
  given = edited.over(was)
  check_no_verdict(db, id)
  tree_id = trees.record(edit db, edit tx, given)

  // This goes by the tag, since the id that was found may be a twin's.
  if naming.tree_id(given.tag) == naming.tree_id(was.tag) { return was }
  proof allowed_tree_is_free(old db, db, tx.user_id, id, edited, tree_id)
  move_promises(edit db, id, tree_id)
  db.climbs.put(id, Climb { ..climb, tree_id })
  trees.forget_if_unclimbed(edit db, climb.tree_id)
  proof minutes_still_add_up(old db, db)
  access.tree(db, user, tree_id)
}

fn check_no_verdict(db: State, climb_id: Str) {
  if db.has_verdict_on(climb_id) {
    fail calls.invalid(
      "A sample from this climb has a verdict. Its researcher has to undo that before the tree can be corrected."
    )
  }
}

fn move_promises(edit db: State, climb_id: Str, tree_id: Str) {
  claim if is_free_for_all(old db, climb_id, tree_id) { succeeds }
  claim if succeeds {
    are_moved(old db, db, climb_id, tree_id) and keeps_minutes(old db, db)
  }

  claim if succeeds {
    every id: Text {
      if db.promises.row(id) is some(moved) and moved.climb_id == climb_id and moved.counts() {
        not is_taken(old db, moved.want_id, tree_id)
          and times_given(db, moved.want_id, tree_id) <= 1
      }
    }
  }

  ids = db.promises.all_with_key(it => it.climb, climb_id).keys()
  for done, id in ids {
    invariant every other: Text {
      identical(
        db.promises.row(other),
        if ids[..done].has(other) {
          (old db).promises.row(other).map(was => was.with_tree(tree_id))
        } else {
          (old db).promises.row(other)
        },
      )
    }

    invariant every other in ids[..done] {
      if db.promises.row(other) is some(moved) and moved.counts() {
        not is_taken(old db, moved.want_id, tree_id)
          and times_given(db, moved.want_id, tree_id) <= 1
      }
    }

    invariant adds_no_second_count(old db, db, tree_id)
    invariant keeps_minutes(old db, db)

    move_promise(edit db, id, tree_id)
  }
}

fn move_promise(edit db: State, id: Str, tree_id: Str) {
  claim adds_no_second_count(old db, db, tree_id)

  promise = db.promises.get(id) else panic("it has just been listed")
  if promise.counts() and db.has_tree(promise.want_id, tree_id) {
    want = db.wants.get(promise.want_id) else panic("a want is never removed")
    fail calls.invalid(
      "That tree already counts toward “{want.terms.sample}”, and it only counts once. Withdraw your sample or mark it missed first.",
      field: "tag",
    )
  }

  db.promises.put(id, promise.with_tree(tree_id))
}

// ## What a correction does

// The climb is this climber's, and its tree is as their form showed it. None of its samples has a
// verdict, the species isn't blank, the tag has no other, and no want would get a second sample
// from the new tree.
pub spec fn is_allowed(db: State, user_id: Str, id: Str, edited: Edit<Tree>) -> Bool {
  climb = db.climbs.row(id) else return false
  was = db.trees.row(climb.tree_id) else return false
  given = edited.over(was) catch _ { return false }
  reading = naming.tree_id(given.tag)
  has_no_verdict = every _, promise in db.promises.contents() {
    promise.climb_id != id or promise.verdict is none
  }

  counts_once = every own_id, own in db.promises.contents() {
    every other_id, other in db.promises.contents() {
      if own.climb_id == id and own.counts() and other.counts() and other.want_id == own.want_id {
        db.trees.row(other.tree_id) is some(tree)
          and naming.tree_id(tree.tag) != reading
          and (other.climb_id != id or other_id == own_id)
      }
    }
  }

  climb.climber_id == user_id
    and has_no_verdict
    and not naming.is_blank(given.species)
    and trees.agrees_with_the_record(db, given)
    and (reading == naming.tree_id(was.tag) or counts_once)
}

// Giving its own tag changes nothing. Otherwise the climb is on the tree that was given, and the
// old tree is on record just if it still has a climb.
pub spec fn gives_the_tree(before: State, after: State, id: Str, edited: Edit<Tree>) -> Bool {
  opaque  // The proof of the store's rules is too slow if it looks at the reading of tags.

  climb = before.climbs.row(id) else return false
  was = before.trees.row(climb.tree_id) else return false
  given = edited.over(was) catch _ { return false }
  if naming.tree_id(given.tag) == naming.tree_id(was.tag) { return identical(after, before) }
  after.climbs.row(id) is some(saved)
    and after.trees.row(saved.tree_id) is some(tree)
    and naming.tree_id(tree.tag) == naming.tree_id(given.tag)
    and (tree.species == given.species or naming.is_same_species(tree.species, given.species))
    and (after.trees.row(climb.tree_id) is not none)
      == any other: Text { after.climbs.row(other)?.tree_id == climb.tree_id }
}

// If anything changes, it's this climb's tree, and its promises go with it.
pub spec fn keeps_the_rest(before: State, after: State, id: Str) -> Bool {
  climb = before.climbs.row(id) else return false
  saved = after.climbs.row(id) else return false
  if saved.tree_id == climb.tree_id { return identical(after, before) }
  saved == Climb { ..climb, tree_id: saved.tree_id }
    and are_moved(before, after, id, saved.tree_id)
    and after.climbs.differs_only_at(before.climbs, id)
    and identical(after.wants, before.wants)
}

// The climb's promises are for this tree, at new revisions. Nothing else in any promise has
// changed.
spec fn are_moved(before: State, after: State, climb_id: Str, tree_id: Str) -> Bool {
  opaque  // The proof of the rule about twins is too slow if it starts here.

  every id: Text {
    if before.promises.row(id) is some(was) and was.climb_id == climb_id {
      after.promises.row(id) is some(saved)
        and identical(saved, Promise { ..was, tree_id, revision: saved.revision })
        and saved.revision > was.revision
    } else {
      identical(after.promises.row(id), before.promises.row(id))
    }
  }
}

// ## For the proofs

// No promise that's gone to another tree counts beside another for that tree, or for its twin.
spec fn moved_trees_count_once(before: State, after: State) -> Bool {
  every id: Text {
    if after.promises.row(id) is some(moved)
        and moved.counts()
        and not identical(before.promises.row(id), some(moved)) {
      times_given(after, moved.want_id, moved.tree_id) <= 1
        and not after.has_twin(moved.want_id, moved.tree_id)
    }
  }
}

// These two are `State.times_counted` and `State.has_tree`, in a form that a loop's proof can
// follow.
spec fn times_given(db: State, want_id: Str, tree_id: Str) -> Int {
  db.promises.rows_with(it => it.counted_tree, (want_id, tree_id)).size()
}

spec fn is_taken(db: State, want_id: Str, tree_id: Str) -> Bool {
  any id: Text {
    db.promises.row(id) is some(promise)
      and promise.want_id == want_id
      and promise.counts()
      and (promise.tree_id == tree_id or db.are_twins(tree_id, promise.tree_id))
  }
}

// Each sample that counts on this climb is for a different want, which doesn't have this tree.
spec fn is_free_for_all(db: State, climb_id: Str, tree_id: Str) -> Bool {
  every (id, promise) in db.promises.entries() {
    if promise.climb_id == climb_id and promise.counts() {
      not is_taken(db, promise.want_id, tree_id)
        and every (other_id, other) in db.promises.entries() {
          other_id == id
            or other.climb_id != climb_id
            or other.want_id != promise.want_id
            or not other.counts()
        }
    }
  }
}

// `recorded` is `before` with the given tree on record, as `tree_id`.
proof fn allowed_tree_is_free(
  before: State,
  recorded: State,
  user_id: Str,
  climb_id: Str,
  edited: Edit<Tree>,
  tree_id: Str,
) {
  require identical(recorded.promises, before.promises)
  require every id, tree in before.trees.contents() { recorded.trees.row(id) == tree }
  require before.climbs.row(climb_id) is some(climb)
    and before.trees.row(climb.tree_id) is some(was)
    and recorded.trees.row(tree_id) is some(tree)
    and naming.tree_id(tree.tag) == naming.tree_id((edited.over(was) catch _ { was }).tag)
    and naming.tree_id(tree.tag) != naming.tree_id(was.tag)
  claim before.climbs.row(climb_id)?.tree_id != tree_id
  claim if is_allowed(before, user_id, climb_id, edited) {
    is_free_for_all(recorded, climb_id, tree_id)
  }
}

spec fn adds_no_second_count(before: State, after: State, tree_id: Str) -> Bool {
  every want_id: Text {
    times_given(after, want_id, tree_id) <= max(1, times_given(before, want_id, tree_id))
  }
}

spec fn keeps_minutes(before: State, after: State) -> Bool {
  every climb_id: Text {
    after.promises.sum_change(before.promises, it => if it.climb_id == climb_id {
      it.minutes_held()
    } else {
      0
    }) == 0
  }
}

proof fn minutes_still_add_up(before: State, after: State) {
  require keeps_minutes(before, after)
    and after.promises.has_same_origin(before.promises)
    and after.climbs.has_same_origin(before.climbs)
  require every id: Text {
    (after.climbs.row(id)?.promised_minutes else 0)
      == (before.climbs.row(id)?.promised_minutes else 0)
  }

  claim rules.minutes_add_up(before, after)
}
