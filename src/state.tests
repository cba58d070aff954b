// These tests break each rule on purpose. The mutations never do, so nothing else would notice if
// a rule were weakened or removed.
import ./records { Terms }

// Rae wants leaves from two figs, at ten minutes each.
fn sample_state() -> State {
  var db = State {}
  db.wants.insert("leaves", leaves_for("rae"))
  db
}

fn leaves_for(researcher_id: Str) -> Want {
  Want {
    researcher_id,
    terms: Terms { sample: "Leaves", species: "Ficus", trees: 2, minutes_each: 10 },
  }
}

// Returns the name of the rule that stops `user_id` from making this edit, if any does.
fn broken_rule(user_id: Str, role: Role = :member, make_edit: fn(edit State)) -> Text? {
  before = sample_state()
  var after = copy before, tx = saved_state.fake_tx(user_id, Moment.epoch(), role.rank())
  make_edit(edit after)
  saved_state.run_rules(before, after, edit tx)
  tx.broken_rule.map(rule => "{rule.text()}")
}

test "only staff can set someone else's name" {
  rule = "only staff can set someone else's name"
  expect broken_rule("ann", db => db.names.put("ann", "Ann")) is none
  expect broken_rule("bo", db => db.names.put("ann", "Ann")) == rule
  expect broken_rule("bo", :staff, db => db.names.put("ann", "Ann")) is none
}

test "only its researcher can post, change or close a want" {
  rule = "only its researcher can post, change or close a want"
  expect broken_rule("bo", db => db.wants.put("more", leaves_for("bo"))) is none
  expect broken_rule("bo", :admin, db => db.wants.put("more", leaves_for("rae"))) == rule
  expect broken_rule("bo", :admin, db => db.wants.put("leaves", leaves_for("bo"))) == rule
}
