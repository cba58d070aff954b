// Listing, posting, changing and calling off climbs. src/corrections.stet corrects their trees.
import calls { Edit, Seen }
import time { Date }
import server/backend { Now, Tx, User }
import ../share/naming
import ../share/samples { Status, Verdict }
import ./access
import ./corrections
import ./matching
import ./promises { take_back }
import ./records { Climb, Plan, Species, Standing, Tag, Tree }
import ./state { State }
import ./summaries { ClimbSummary, ListedClimb, WantSummary }
import ./trees

pub data NewClimb { tag: Tag, species: Species, plan: Plan }

// A later day is taken for a mistyped year. Its promises would hold their trees until then.
const max_days_ahead = 366

export query mine(user: User, db: State, now: Now) -> List<ListedClimb> {
  summaries.of_climbs(db, user, access.own_climbs(db, user), db.today(now))
}

pub data PromiseOnClimb {
  key id: Text,
  want: WantSummary,
  minutes: Int,
  status: Status,
  note: Text,
  verdict: Verdict?,
  bench_note: Text,
  standing: Standing,
  warnings: List<Text>,
  earlier_instructions: Text?,
}

// `offers` are the wants that the tree would advance, even if they need more minutes than are free.
pub data ClimbDetail {
  climb: ClimbSummary,
  promises: List<PromiseOnClimb>,
  offers: List<WantSummary>,
  today: Date,
}

export query get(user: User, db: State, now: Now, id: Text) -> ClimbDetail {
  claim if succeeds {
    db.climbs.row(id) is some(planned) and are_its_offers(db, planned, db.today(now), result.offers)
  }

  // No member is refused a climb whose tree and wants are on record, and `State.invariants` keeps
  // them there.
  claim if db.climbs.row(id) is some(planned)
      and db.trees.has(planned.tree_id)
      and every (_, promise) in db.promises.entries() { db.wants.has(promise.want_id) } {
    succeeds
  }

  (saved, today) = (access.climb(db, user, id), db.today(now))
  climb = summaries.of_climb(db, user, id, saved)
  promises = access.promises_on(db, user, id).map(((promise_id, promise)) => {
    want = access.want(db, user, promise.want_id)
    PromiseOnClimb {
      id: promise_id,
      want: summaries.of_want(db, user, promise.want_id, want, today),
      minutes: promise.minutes,
      status: promise.status,
      note: promise.note,
      verdict: promise.verdict,
      bench_note: promise.bench_note,
      standing: promise.standing(),
      warnings: summaries.warnings(db, promise, want, climb),
      earlier_instructions: summaries.earlier_instructions(promise, want),
    }
  })

  ClimbDetail { climb, promises, offers: offers_for(db, user, saved, today), today }
}

// The offers are just the wants that the tree would advance, each with its true count of trees to
// find, and nearest completion first. A past climb has none, and nor does one whose climber has
// left.
spec fn are_its_offers(db: State, climb: Climb, today: Date, offers: [WantSummary]) -> Bool {
  if climb.plan.day < today or db.has_left(climb.climber_id) { return offers.is_empty() }
  are_all_advanced = every offer in offers {
    db.wants.row(offer.id) is some(want)
      and matching.would_advance(db, offer.id, want, climb.tree_id, climb.plan.day)
      and offer.terms == want.terms
      and offer.to_find == want.terms.trees - db.trees_found(offer.id)
  }

  none_is_left_out = every (id, want) in db.wants.entries() {
    if matching.would_advance(db, id, want, climb.tree_id, climb.plan.day) {
      any offer in offers { offer.id == id }
    }
  }

  are_all_advanced and none_is_left_out and matching.is_ranked(offers)
}

fn offers_for(db: State, user: User, climb: Climb, today: Date) -> List<WantSummary> {
  claim are_its_offers(db, climb, today, result)

  offered = matching.offered_to(db, access.wants(db, user), climb, today)
  summaries.of_wants(db, user, offered, today)
}

export mutation post(edit db: State, edit tx: Tx, climb: NewClimb) -> Text {
  // The climb goes up the tree that has its tag, which is of the species that its climber gave.
  claim if succeeds {
    db.climbs.row(result) is some(saved)
      and saved.plan == climb.plan
      and db.trees.row(saved.tree_id) is some(tree)
      and naming.tree_id(tree.tag) == naming.tree_id(climb.tag)
      and (tree.species == climb.species or naming.is_same_species(tree.species, climb.species))
  }

  check_day(climb.plan.day, db.today(tx.now), field: "plan.day")
  tree_id = trees.record(edit db, edit tx, Tree { tag: climb.tag, species: climb.species })
  id = tx.new_id()
  db.climbs.insert(id, Climb { climber_id: tx.user_id, tree_id, plan: climb.plan })
  id
}

export mutation change(
  user: User,
  edit db: State,
  edit tx: Tx,
  id: Text,
  edited: Edit<Plan>,
) -> Plan {
  claim identical(db.promises, (old db).promises)

  climb = access.own_climb(db, tx.user_id, id)
  plan = edited.over(climb.plan)
  if plan.spare_minutes < climb.promised_minutes {
    fail calls.invalid(
      "You've promised {climb.promised_minutes} min. Withdraw a promise to go lower.",
      field: "spare_minutes",
    )
  }

  if plan.day != climb.plan.day {
    check_day(plan.day, db.today(tx.now), field: "day")
    check_promises_can_move(db, user, id, plan.day)
  }

  db.climbs.put(id, Climb { ..climb, plan })
  plan
}

// allow(mass-assignment): a climber gives all of a new tree, as they do when they post a climb.
export mutation correct_tree(
  user: User,
  edit db: State,
  edit tx: Tx,
  id: Text,
  edited: Edit<Tree>,
) -> Tree {
  claim if corrections.is_allowed(old db, tx.user_id, id, edited) { succeeds }
  claim if succeeds { corrections.gives_the_tree(old db, db, id, edited) }
  claim if succeeds { corrections.keeps_the_rest(old db, db, id) }

  corrections.apply(user, edit db, edit tx, id, edited)
}

// A climb as its climber saw it when they chose to call it off.
pub data CallingOff { id: Text, day: Date, promised: Int }

export mutation call_off(edit db: State, edit tx: Tx, seen: Seen<CallingOff>) {
  id = seen.value.id
  climb = access.own_climb(db, tx.user_id, id)
  promise_ids = db.promises.all_with_key(it => it.climb, id).keys()
  if why_settled(db, id) is some(reason) {
    fail calls.invalid("{reason}, so it can't be called off.")
  }

  seen.check_unchanged(CallingOff { id, day: climb.plan.day, promised: promise_ids.size })
  for promise_id in promise_ids {
    // No promise is added or edited, and no other climb changes.
    invariant every other: Text {
      db.promises.row(other) is none
        or identical(db.promises.row(other), (old db).promises.row(other))
    }

    invariant every other: Text {
      other == id or identical(db.climbs.row(other), (old db).climbs.row(other))
    }

    take_back(edit db, tx.user_id, promise_id)
  }

  remove_climb(edit db, tx.user_id, id)
}

fn remove_climb(edit db: State, user_id: Str, id: Str) {
  climb = access.own_climb(db, user_id, id)
  if climb.promised_minutes > 0 or db.promises.count_by(it => it.climb, id) > 0 {
    panic("a climb's promises are withdrawn before it's removed")
  }

  db.climbs.remove(id)
  trees.forget_if_unclimbed(edit db, climb.tree_id)
}

// Says why a climb can't be moved or called off, unless all of its promises await their reports.
fn why_settled(db: State, id: Str) -> Text? {
  if db.has_verdict_on(id) { return "A sample from this climb has a verdict" }
  promises = db.promises.all_with_key(it => it.climb, id).values()
  if promises.any(it => it.status != :promised) { return "You've reported on this climb" }
  none
}

fn check_promises_can_move(db: State, user: User, id: Str, day: Date) {
  if why_settled(db, id) is some(reason) {
    fail calls.invalid("{reason}, so its day can't change.", field: "day")
  }

  for (_, promise) in access.promises_on(db, user, id) {
    terms = access.want(db, user, promise.want_id).terms
    if terms.has_ended_by(day) {
      fail calls.invalid(
        "That's after the last day for “{terms.sample}”. Withdraw that promise first.",
        field: "day",
      )
    }
  }
}

fn check_day(day: Date, today: Date, field: Str) {
  if day < today {
    fail calls.invalid("That day has already passed.", field: field)
  }

  if day.day_number() - today.day_number() > max_days_ahead {
    fail calls.invalid("Choose a day within the next year.", field: field)
  }
}
