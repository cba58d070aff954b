// These tests break each rule on purpose. The mutations never do, so nothing else would notice if
// a rule were weakened or removed.
import ../share/samples { Status, Verdict }
import ./records { Plan, Terms }

// Rae wants leaves from two figs, at ten minutes each. Ann and Bo each have 15 minutes in tree 1,
// and Ann has promised its leaves.
fn sample_state() -> State {
  var db = State {}
  db.wants.insert("leaves", leaves_for("rae"))
  for tag in ["1", "2"] { db.trees.insert(tag, Tree { tag, species: "Ficus" }) }
  for name in ["ann", "bo"] { db.climbs.insert("{name}'s", climb_by(name, "1")) }
  force_promise(edit db, "first", leaves_from("ann's", "1"))
  db
}

const test_day = time.date(Moment.epoch())

fn climb_by(climber_id: Str, tree_id: Str) -> Climb {
  Climb { climber_id, tree_id, plan: Plan { day: test_day, spare_minutes: 15 } }
}

fn leaves_for(researcher_id: Str) -> Want {
  Want {
    researcher_id,
    terms: Terms { sample: "Leaves", species: "Ficus", trees: 2, minutes_each: 10 },
  }
}

fn leaves_from(climb_id: Str, tree_id: Str) -> Promise {
  Promise { climb_id, want_id: "leaves", tree_id, minutes: 10, instructions: "" }
}

// Saves a promise without any of the mutations' checks.
fn force_promise(edit db: State, id: Str, promise: Promise) {
  _ = db.climbs.update(promise.climb_id, climb => {
    climb.promised_minutes += promise.minutes_held()
  })

  db.promises.insert(id, promise)
}

fn promise_on_new_climb(edit db: State, climb: Climb) {
  id = "up {climb.tree_id}"
  db.climbs.insert(id, climb)
  force_promise(edit db, id, leaves_from(id, climb.tree_id))
}

// Returns the name of the rule that stops `user_id` from making this edit, if any does.
fn broken_rule(user_id: Str, role: Role = :member, make_edit: fn(edit State)) -> Text? {
  broken_rule_from(sample_state(), user_id, role, make_edit)
}

fn broken_rule_from(
  before: State,
  user_id: Str,
  role: Role = :member,
  make_edit: fn(edit State),
) -> Text? {
  var after = copy before, tx = saved_state.fake_tx(user_id, Moment.epoch(), role.rank())
  make_edit(edit after)
  saved_state.run_rules(before, after, edit tx)
  tx.broken_rule.map(rule => "{rule.text()}")
}

test "only staff can set someone else's name" {
  rule = "only staff can set someone else's name"
  expect broken_rule("ann", db => db.names.put("ann", "Ann")) is none
  expect broken_rule("bo", db => db.names.put("ann", "Ann")) == rule
  expect broken_rule("bo", :staff, db => db.names.put("ann", "Ann")) is none
}

test "someone has left just while their account is disabled" {
  expect broken_rule("cy", :admin, db => db.leavers.put("rae", ()))
    == "someone has left just while their account is disabled"
}

// No account exists here, so nobody is invited. src/invitations.tests has those who are.
test "a sender is only on record for an invitation that hasn't been accepted" {
  expect broken_rule("cy", :admin, db => db.senders.put("eve", "cy"))
    == "an invitation's last sender is on record for as long as it lasts"
}

test "someone who is disabled leaves no invitation behind" {
  var before = sample_state()
  before.senders.put("eve", "dee")
  var after = copy before
  after.leavers.put("dee", ())
  expect not rules.leavers_leave_no_invitations(before, after)
  after.senders.remove("eve")
  expect rules.leavers_leave_no_invitations(before, after)
}

test "only its researcher can post, change or close a want" {
  rule = "only its researcher can post, change or close a want"
  expect broken_rule("bo", db => db.wants.put("more", leaves_for("bo"))) is none
  expect broken_rule("bo", :admin, db => db.wants.put("more", leaves_for("rae"))) == rule
  expect broken_rule("bo", :admin, db => db.wants.put("leaves", leaves_for("bo"))) == rule
}

test "only its climber can post, change or call off a climb" {
  rule = "only its climber can post, change or call off a climb"
  expect broken_rule("bo", db => db.climbs.remove("bo's")) is none
  expect broken_rule("cy", :admin, db => db.climbs.remove("bo's")) == rule
  expect broken_rule("cy", :admin, db => db.climbs.put("more", climb_by("bo", "1"))) == rule
}

test "only staff can correct a tree" {
  (rule, ceiba) = ("only staff can correct a tree", Tree { tag: "1", species: "Ceiba" })
  expect broken_rule("cy", :staff, db => db.trees.put("1", ceiba)) is none
  expect broken_rule("bo", db => db.trees.put("1", ceiba)) == rule
  expect broken_rule("bo", db => db.trees.remove("1")) == rule
  expect broken_rule("bo", db => db.trees.remove("2")) is none
}

test "a tag that's on record isn't given to a second tree" {
  (rule, tree) =
    ("a tag that's on record isn't given to a second tree", Tree { tag: "#01", species: "Ficus" })
  expect broken_rule("bo", db => db.trees.put("new", tree)) == rule
  expect broken_rule("cy", :staff, db => db.trees.put("2", tree)) == rule
  expect broken_rule("bo", db => db.trees.put("new", Tree { ..tree, tag: "#10" })) is none
}

test "no person, sample or species is given a blank name, but an older one can stay" {
  (rule, want) = ("no person, sample or species is given a blank name", leaves_for("rae"))
  expect broken_rule("rae", db => db.names.put("rae", "\u{ad}")) == rule
  expect broken_rule("rae", db => db.trees.put("3", Tree { tag: "3", species: "\u{ad}" })) == rule
  terms = each(Terms { ..want.terms, sample: "\u{ad}" }, Terms { ..want.terms, species: "\u{ad}" })
  blank = Want { ..want, terms }
  expect broken_rule("rae", db => db.wants.put("more", blank)) == rule

  var before = sample_state()
  before.wants.put("more", blank)
  closed = Want { ..blank, is_closed: true }
  expect broken_rule_from(before, "rae", db => db.wants.put("more", closed)) is none
}

test "only an admin can set the time zone" {
  expect broken_rule("cy", :admin, db => { db.time_zone = "America/Lima" }) is none
  expect broken_rule("cy", :staff, db => { db.time_zone = "America/Lima" })
    == "only an admin can set the time zone"
}

test "only the climber can make, withdraw or report on a climb's promises" {
  rule = "only the climber can make, withdraw or report on a climb's promises"
  collected = Promise { ..leaves_from("ann's", "1"), status: :collected, revision: 1 }
  expect broken_rule("ann", db => db.promises.put("first", collected)) is none
  expect broken_rule(each("bo", "rae"), :admin, db => db.promises.put("first", collected)) == rule

  // This one takes no minutes, so it gets past the rule about climbs.
  missed = Promise { ..collected, status: :missed }
  expect broken_rule("bo", db => db.promises.put("second", missed)) == rule
}

test "the same tree never counts twice toward one want" {
  again = Promise { ..leaves_from("bo's", "1"), status: each(:promised, :collected) }
  expect broken_rule("bo", db => force_promise(edit db, "second", again))
    == "the same tree never counts twice toward one want"
  expect broken_rule("bo", db => force_promise(edit db, "second", Promise {
    ..again,
    status: :missed,
  })) is none

  expect broken_rule("bo", db => promise_on_new_climb(edit db, climb_by("bo", "2"))) is none
}

test "a tree that's on record twice isn't counted again by its other id" {
  var before = sample_state()
  before.trees.insert("twin", Tree { tag: "๑", species: "Ficus" })
  expect broken_rule_from(before, "bo", db => promise_on_new_climb(edit db, climb_by("bo", "twin")))
    == "a tree that's on record twice isn't counted again by its other id"

  // If an earlier release counted both, they can still be reported on.
  promise_on_new_climb(edit before, climb_by("bo", "twin"))
  expect broken_rule_from(before, "ann", db => force_status(edit db, :collected)) is none
}

fn spare(edit db: State, minutes: Int) {
  _ = db.climbs.update("ann's", climb => { climb.plan.spare_minutes = minutes })
}

test "promised work never exceeds a climb's spare minutes" {
  expect broken_rule("ann", db => spare(edit db, 10)) is none
  expect broken_rule("ann", db => spare(edit db, 9))
    == "promised work never exceeds a climb's spare minutes"
  expect broken_rule("ann", db => db.climbs.put("ann's", climb_by("ann", "1")))
    == "a climb's promised minutes are the sum of its promises"
}

test "a want never has more trees than it asks for" {
  broken = broken_rule("bo", db => {
    db.trees.insert("3", Tree { tag: "3", species: "Ficus" })
    for tree_id in ["2", "3"] { promise_on_new_climb(edit db, climb_by("bo", tree_id)) }
  })

  expect broken == "a want never has more trees than it asks for"
}

const suitable_rule = "a promise that's new, or counts again, suits its want and its climb"

type Flaw =
  | other_tree
  | other_species
  | other_sample
  | fewer_minutes
  | past_climb
  | ended_want
  | closed_want

test "a new promise suits its want and its climb" (flaw: Flaw) {
  var want = leaves_for("rae"), climb = climb_by("rae", "3"), promise = leaves_from("rae's", "3")
  var tree = Tree { tag: "3", species: "Ficus" }
  yesterday = test_day.plus_days(-1) else never
  match flaw {
    :other_tree => promise.tree_id = "2"
    :other_species => tree.species = "Ceiba"
    :other_sample => want.sample_version = 1
    :fewer_minutes => promise.minutes = 9
    :past_climb => climb.plan.day = yesterday
    :ended_want => want.terms.last_day = yesterday
    :closed_want => want.is_closed = true
  }

  broken = broken_rule("rae", db => {
    db.wants.put("leaves", want)
    db.trees.insert("3", tree)
    db.climbs.insert("rae's", climb)
    force_promise(edit db, "second", promise)
  })

  expect broken == suitable_rule
}

fn anns_promise(db: State) -> Promise { db.promises.get("first") else panic("it was withdrawn") }

// Sets the status of Ann's promise, and has her climb's minutes follow.
fn force_status(edit db: State, status: Status) {
  promise = anns_promise(db).with_report(status, "")
  _ = db.climbs.update("ann's", climb => { climb.promised_minutes = promise.minutes_held() })
  db.promises.put("first", promise)
}

fn state_with(status: Status) -> State {
  var db = sample_state()
  force_status(edit db, status)
  db
}

test "a missed promise only counts again if it still suits its want" {
  want = leaves_for("rae")
  var before = state_with(:missed)
  expect broken_rule_from(before, "ann", db => force_status(edit db, :promised)) is none
  for changed in [
    Want { ..want, terms: Terms { ..want.terms, sample: "Branch cores" }, sample_version: 1 },
    Want { ..want, terms: Terms { ..want.terms, minutes_each: 90 } },
    Want { ..want, terms: Terms { ..want.terms, species: "Ceiba" } },
    Want { ..want, terms: Terms { ..want.terms, last_day: test_day.plus_days(-1) } },
    Want { ..want, is_closed: true },
  ] {
    before.wants.put("leaves", changed)
    expect broken_rule_from(before, "ann", db => force_status(edit db, :promised)) == suitable_rule
  }
}

test "no promise is made, or counts again, for a researcher who has left" {
  var before = state_with(:missed)
  before.leavers.put("rae", ())
  expect broken_rule_from(before, "ann", db => force_status(edit db, :promised)) == suitable_rule
  expect broken_rule_from(before, "bo", db => promise_on_new_climb(edit db, climb_by("bo", "2")))
    == suitable_rule
}

test "a want's sample only changes along with its version, which never goes back" {
  (rule, before) = ("what was promised doesn't change", state_with(:missed))
  bark = Terms { ..leaves_for("rae").terms, sample: "Bark" }
  for sample_version in [-1, 0, 1] {
    changed = Want { researcher_id: "rae", terms: bark, sample_version }
    broken = broken_rule_from(before, "rae", db => db.wants.put("leaves", changed))
    expect if sample_version == 1 { broken is none } else { broken == rule }
  }
}

test "what was promised doesn't change" {
  rule = "what was promised doesn't change"
  expect broken_rule("ann", db => db.promises.put("first", leaves_from("ann's", "2"))) == rule
  var changed = leaves_for("rae")
  if each(true, false) { changed.terms.sample = "Bark" } else { changed.terms.species = none }
  expect broken_rule("rae", db => db.wants.put("leaves", changed)) == rule
}

test "a promise keeps the instructions that it was made under" {
  rule = "a promise keeps the instructions that it was made under"
  var rewritten = leaves_for("rae")
  rewritten.terms.instructions = "Thirty leaves"
  expect broken_rule("rae", db => db.wants.put("leaves", rewritten)) == rule
  rewritten.unedited_instructions = ""
  expect broken_rule("rae", db => db.wants.put("leaves", rewritten)) is none

  var before = state_with(:missed)
  before.wants.put("leaves", rewritten)
  for instructions in [none, some(""), some("Thirty leaves")] {
    promise = Promise { ..leaves_from("bo's", "1"), instructions }
    broken = broken_rule_from(before, "bo", db => force_promise(edit db, "second", promise))
    expect if instructions == "Thirty leaves" { broken is none } else { broken == rule }
  }
}

test "no row refers to one that's missing" {
  rule = "no row refers to one that's missing"
  expect broken_rule("bo", db => db.climbs.put("more", climb_by("bo", "9"))) == rule
  expect broken_rule("cy", :staff, db => db.trees.remove("1")) == rule
  expect broken_rule("rae", db => db.wants.remove("leaves")) == rule
}

// A start compares the saved rows with an empty State, and only runs the invariants.
test "a start finds a promise whose want or climb is missing" {
  var db = sample_state()
  expect rules.keeps_references(State {}, db)
  if each(true, false) { db.wants.remove("leaves") } else { db.climbs.remove("ann's") }
  expect not rules.keeps_references(State {}, db)
}

// ## Reports

fn force_removal(edit db: State) {
  db.promises.remove("first")
  db.climbs.put("ann's", climb_by("ann", "1"))
}

test "a collected or missed sample stays on record until its report is undone" {
  rule = "a collected or missed sample stays on record until its report is undone"
  expect broken_rule("ann", force_removal) is none
  for (status, opposite) in [(Status.collected, Status.missed), (:missed, :collected)] {
    before = state_with(status)
    expect broken_rule_from(before, "ann", :admin, force_removal) == rule
    expect broken_rule_from(before, "ann", db => force_status(edit db, opposite)) == rule
    reworded = Promise { ..leaves_from("ann's", "1"), status, note: "Bag 15" }
    expect broken_rule_from(before, "ann", db => db.promises.put("first", reworded)) == rule
    expect broken_rule_from(before, "ann", db => force_status(edit db, :promised)) is none
  }
}

fn move_climb(edit db: State, days: Int) {
  day = test_day.plus_days(days) else panic("that's outside the calendar")
  _ = db.climbs.update("ann's", climb => { climb.plan.day = day })
}

test "a climb that's been reported on keeps its day" {
  (before, days) = (state_with(each(:collected, :missed)), each(-1, 1))
  expect broken_rule("ann", db => move_climb(edit db, days)) is none
  expect broken_rule_from(before, "ann", db => spare(edit db, 60)) is none
  expect broken_rule_from(before, "ann", db => move_climb(edit db, days))
    == "a climb with a report or a verdict keeps its day"
}

test "nothing is reported before its climb's day" {
  (status, days) = (each(Status.collected, :missed), each(-1, 0, 1))
  var before = sample_state()
  move_climb(edit before, days)
  broken = broken_rule_from(before, "ann", db => force_status(edit db, status))
  expect if days > 0 {
    broken == "nothing is reported before its climb's day"
  } else {
    broken is none
  }
}

test "each change to a promise raises its revision" {
  collected = Promise { ..leaves_from("ann's", "1"), status: :collected, revision: each(-1, 0) }
  expect broken_rule("ann", db => db.promises.put("first", collected))
    == "each change to a promise raises its revision"
}

// ## Verdicts

fn force_verdict(edit db: State, verdict: Verdict?, note: Str = "Noted") {
  db.promises.put("first", anns_promise(db).with_verdict(verdict, note))
}

// Ann's climb was yesterday, and she hasn't reported on it.
fn checked_in(verdict: Verdict) -> State {
  var db = sample_state()
  move_climb(edit db, -1)
  force_verdict(edit db, verdict)
  db
}

test "only a want's researcher gives or undoes its verdicts, and changes nothing else by it" {
  rule = "only a want's researcher gives or undoes its verdicts"
  (verdict, other) = (each(Verdict.received, :rejected), each("ann", "bo"))
  collected = state_with(:collected)
  expect broken_rule_from(collected, "rae", db => force_verdict(edit db, verdict)) is none
  expect broken_rule_from(collected, other, :admin, db => force_verdict(edit db, verdict)) == rule
  expect broken_rule_from(
    checked_in(verdict),
    other,
    :admin,
    db => force_verdict(edit db, none, ""),
  ) == rule
  expect broken_rule_from(collected, "ann", db => force_verdict(edit db, none)) == rule
  born_with_one = Promise { ..leaves_from("bo's", "1"), verdict }
  expect broken_rule("bo", db => force_promise(edit db, "second", born_with_one)) == rule

  reworded =
    anns_promise(collected).with_report(:collected, "Bag 15").with_verdict(verdict, "Noted")
  expect broken_rule_from(collected, "ann", db => db.promises.put("first", reworded)) == rule
  expect broken_rule_from(collected, "rae", db => db.promises.put("first", reworded))
    == "only the climber can make, withdraw or report on a climb's promises"
}

test "a sample with a verdict stays as it is until that's undone, and its climb keeps its day" {
  rule = "a sample with a verdict stays as it is until that's undone"
  (verdict, opposite) = each((Verdict.received, Verdict.rejected), (:rejected, :received))
  before = checked_in(verdict)
  expect broken_rule_from(before, "ann", force_removal) == rule
  expect broken_rule_from(before, "ann", db => force_status(edit db, :collected)) == rule
  expect broken_rule_from(before, "rae", db => force_verdict(edit db, opposite)) == rule
  expect broken_rule_from(before, "rae", db => force_verdict(edit db, none, "Noted")) == rule
  expect broken_rule_from(before, "ann", db => move_climb(edit db, 1))
    == "a climb with a report or a verdict keeps its day"
}

test "only a waiting sample gets a verdict, and a rejection says why" {
  rule = "only a waiting sample gets a verdict, and a rejection says why"
  var overdue = sample_state()
  move_climb(edit overdue, -1)
  expect broken_rule_from(overdue, "rae", db => force_verdict(edit db, :received, "")) is none
  blank = each(" ", "\u{200b}")
  expect broken_rule_from(overdue, "rae", db => force_verdict(edit db, :rejected, blank)) == rule
  expect broken_rule("rae", db => force_verdict(edit db, :received)) == rule
  force_status(edit overdue, :missed)
  expect broken_rule_from(overdue, "rae", db => force_verdict(edit db, :rejected)) == rule
}

test "a rejection is only undone for the right sample and species, with its tree and place free" {
  (want, rejected) = (leaves_for("rae"), checked_in(:rejected))
  var before = copy rejected
  before.wants.put("leaves", Want {
    ..want,
    terms: Terms { ..want.terms, minutes_each: 90, last_day: test_day.plus_days(-2) },
    is_closed: true,
  })

  expect broken_rule_from(before, "rae", force_no_verdict) is none
  for changed in [
    Want { ..want, sample_version: 2 },
    Want { ..want, terms: Terms { ..want.terms, species: "Ceiba" } },
  ] {
    before.wants.put("leaves", changed)
    expect broken_rule_from(before, "rae", force_no_verdict) == suitable_rule
  }

  for (tree_id, rule) in [
    ("1", "the same tree never counts twice toward one want"),
    ("twin", "a tree that's on record twice isn't counted again by its other id"),
    ("2", "a want never has more trees than it asks for"),
  ] {
    before = copy rejected
    before.wants.put("leaves", Want { ..want, terms: Terms { ..want.terms, trees: 1 } })
    before.trees.insert("twin", Tree { tag: "๑", species: "Ficus" })
    promise_on_new_climb(edit before, climb_by("bo", tree_id))
    expect broken_rule_from(before, "rae", force_no_verdict) == rule
  }
}

fn force_no_verdict(edit db: State) { force_verdict(edit db, none, "") }

// ## Corrections

fn force_tree(edit db: State) {
  _ = db.climbs.update("ann's", climb => { climb.tree_id = "2" })
}

fn force_correction(edit db: State) {
  force_tree(edit db)
  db.promises.put("first", anns_promise(db).with_tree("2"))
}

test "only its climber can correct a climb's tree" {
  before = state_with(each(:promised, :collected, :missed))
  expect broken_rule_from(before, "ann", force_correction) is none
  expect broken_rule_from(before, each("bo", "rae"), :admin, force_correction)
    == "only its climber can post, change or call off a climb"
}

type Slip = left_behind | sent_elsewhere | made | withdrawn | reported | noted | replanned

test "a correction changes just the tree, of a climb and all of its promises" (slip: Slip) {
  // A miss takes no minutes, so making or removing one leaves its climb as it was.
  var before = sample_state()
  miss = Promise { ..leaves_from("ann's", "1"), status: :missed }
  before.promises.insert("second", miss)
  broken = broken_rule_from(before, "ann", db => {
    force_correction(edit db)
    db.promises.put("second", miss.with_tree("2"))
    match slip {
      :left_behind => db.promises.put("second", miss)
      :sent_elsewhere => db.promises.put("second", miss.with_tree("3"))
      :made => db.promises.put("third", miss.with_tree("2"))
      :withdrawn => db.promises.remove("second")
      :reported => db.promises.put("first", anns_promise(before).with_report(:collected, ""))
      :noted => db.promises.put("first", anns_promise(before).with_report(:promised, "Bag 14"))
      :replanned => spare(edit db, 60)
    }
  })

  expect broken == "a correction changes just the tree, of a climb and all of its promises"
}

test "a promise that goes with its climb keeps its minutes, instructions, report and note" {
  var moved = anns_promise(sample_state()).with_tree("2")
  match each(0..4) {
    0 => moved.minutes = 9
    1 => moved.instructions = "Thirty leaves"
    2 => moved.status = :collected
    else => moved.note = "Bag 14"
  }

  broken = broken_rule("ann", db => {
    force_tree(edit db)
    db.promises.put("first", moved)
  })

  expect broken == "what was promised doesn't change"
}

test "a sample keeps its tree for as long as it has a verdict" {
  (rule, before) = (
    "a sample keeps its tree for as long as it has a verdict",
    checked_in(each(:received, :rejected)),
  )
  expect broken_rule_from(before, "ann", force_correction) == rule
  expect broken_rule_from(before, "ann", force_tree) == rule
  expect broken_rule_from(
    before,
    "ann",
    db => db.promises.put("first", anns_promise(db).with_tree("2")),
  ) == "a sample with a verdict stays as it is until that's undone"
}

test "a correction doesn't make a tree count twice" {
  var before = sample_state()
  promise_on_new_climb(edit before, climb_by("bo", "2"))
  expect broken_rule_from(before, "ann", force_correction)
    == "the same tree never counts twice toward one want"
}
