// These tests break each rule on purpose. The mutations never do, so nothing else would notice if
// a rule were weakened or removed.
import ./records { Plan, Terms }

// Rae wants leaves from two figs, at ten minutes each. Ann and Bo each have 15 minutes in tree 1.
fn sample_state() -> State {
  var db = State {}
  db.wants.insert("leaves", leaves_for("rae"))
  for tag in ["1", "2"] { db.trees.insert(tag, Tree { tag, species: "Ficus" }) }
  for name in ["ann", "bo"] { db.climbs.insert("{name}'s", climb_by(name, "1")) }
  db
}

const test_day = time.date(Moment.epoch())

fn climb_by(climber_id: Str, tree_id: Str) -> Climb {
  Climb { climber_id, tree_id, plan: Plan { day: test_day, spare_minutes: 15 } }
}

fn leaves_for(researcher_id: Str) -> Want {
  Want {
    researcher_id,
    terms: Terms { sample: "Leaves", species: "Ficus", trees: 2, minutes_each: 10 },
  }
}

// Returns the name of the rule that stops `user_id` from making this edit, if any does.
fn broken_rule(user_id: Str, role: Role = :member, make_edit: fn(edit State)) -> Text? {
  before = sample_state()
  var after = copy before, tx = saved_state.fake_tx(user_id, Moment.epoch(), role.rank())
  make_edit(edit after)
  saved_state.run_rules(before, after, edit tx)
  tx.broken_rule.map(rule => "{rule.text()}")
}

test "only staff can set someone else's name" {
  rule = "only staff can set someone else's name"
  expect broken_rule("ann", db => db.names.put("ann", "Ann")) is none
  expect broken_rule("bo", db => db.names.put("ann", "Ann")) == rule
  expect broken_rule("bo", :staff, db => db.names.put("ann", "Ann")) is none
}

test "only its researcher can post, change or close a want" {
  rule = "only its researcher can post, change or close a want"
  expect broken_rule("bo", db => db.wants.put("more", leaves_for("bo"))) is none
  expect broken_rule("bo", :admin, db => db.wants.put("more", leaves_for("rae"))) == rule
  expect broken_rule("bo", :admin, db => db.wants.put("leaves", leaves_for("bo"))) == rule
}

test "only its climber can post, change or call off a climb" {
  rule = "only its climber can post, change or call off a climb"
  expect broken_rule("bo", db => db.climbs.remove("bo's")) is none
  expect broken_rule("cy", :admin, db => db.climbs.remove("bo's")) == rule
  expect broken_rule("cy", :admin, db => db.climbs.put("more", climb_by("bo", "1"))) == rule
}

test "a climb never moves to another tree" {
  expect broken_rule("bo", db => db.climbs.put("bo's", climb_by("bo", "2")))
    == "a climb never moves to another tree"
}

test "only staff can correct a tree" {
  (rule, ceiba) = ("only staff can correct a tree", Tree { tag: "1", species: "Ceiba" })
  expect broken_rule("cy", :staff, db => db.trees.put("1", ceiba)) is none
  expect broken_rule("bo", db => db.trees.put("1", ceiba)) == rule
  expect broken_rule("bo", db => db.trees.remove("1")) == rule
  expect broken_rule("bo", db => db.trees.remove("2")) is none
}

test "only an admin can set the time zone" {
  expect broken_rule("cy", :admin, db => { db.time_zone = "America/Lima" }) is none
  expect broken_rule("cy", :staff, db => { db.time_zone = "America/Lima" })
    == "only an admin can set the time zone"
}
