import random
import test_tabs { css }
import server/scenarios { TestClient, wait }
import ./main { play }
import ./records { Terms }
import ./scene_users { joined, signed_in }
import ./scenes { fig, kapok, march, mark, post_climb, post_want, progress, promise, terms }
import ./trees
import ./wants

with scenarios

test "a tag has one species, however either is spelled" {
  play(() => {
    (ann, bo) = (joined("ann"), joined("bo"))
    _ = post_climb(ann, "T-042")
    expect post_climb(bo, "t42", species: kapok) fails e
      and e.message.starts_with("Tree T-042 is on record as Ficus insipida.")
    _ = post_climb(bo, "t42", species: "ficus  INSIPIDA")
    expect bo.send(Server.climbs.mine()).map(listed => listed.climb.tree)
      == [Tree { tag: "T-042", species: fig }]
  })
}

test "a climb is posted for a day from today to a year ahead" {
  play(() => {
    ann = joined("ann")
    for (written, is_accepted) in [
      ("2027-02-28", false), ("2027-03-01", true), ("2028-03-01", true), ("2028-03-02", false),
      ("9999-12-31", false),
    ] {
      plan = Plan { day: Date.parse(written) else never, spare_minutes: 30 }
      posting = Server.climbs.post(NewClimb { tag: "1", species: fig, plan })
      expect is_accepted != (ann.send(posting) fails _)
    }
  })
}

fn replan(climber: TestClient, id: Str, day: Int = 1, minutes: Int = 30) {
  was = climber.send(Server.climbs.get(id)).climb.plan
  _ = climber.send(Server.climbs.change(id, Edit.of(was, Plan {
    day: march(day),
    spare_minutes: minutes,
  })))
}

fn send_call_off(climber: TestClient, id: Str, promised: Int = 0) {
  climber.send(Server.climbs.call_off(Seen.of(CallingOff { id, day: march(1), promised })))
}

test "only its climber can change a climb or call it off" {
  play(() => {
    climb = post_climb(joined("ann"), "1")
    for other in [joined("bo"), signed_in("admin")] {
      expect replan(other, climb, minutes: 5) fails e and e.kind is :forbidden
      expect send_call_off(other, climb) fails e and e.kind is :forbidden
    }
  })
}

test "a climb isn't moved into the past, past a want's last day, or once it's reported on" {
  play(() => {
    (rae, ann) = (joined("rae"), joined("ann"))
    climb = post_climb(ann, "1")
    id = promise(ann, climb, rae.send(Server.wants.post(Terms {
      ..terms("Leaves"),
      last_day: march(3),
    })))

    wait(48h)
    expect replan(ann, climb, day: 2) fails e and e.message == "That day has already passed."
    expect replan(ann, climb, day: 4) fails e and e.message.contains("the last day for “Leaves”")
    replan(ann, climb, day: 3)
    mark(ann, id, each(:collected, :missed))
    expect replan(ann, climb, day: 5) fails e and e.message.contains("its day can't change")
    expect send_call_off(ann, climb) fails e and e.message.contains("it can't be called off")
  })
}

test "a climb isn't called off from a screen that hasn't shown its latest promise" {
  play(() => {
    ann = joined("ann")
    climb = post_climb(ann, "1")
    _ = promise(ann, climb, post_want(ann, "Leaves"))
    expect send_call_off(ann, climb, promised: 0) fails e and e.code == "changed_elsewhere"
  })
}

test "a tree is forgotten when its last climb is called off" {
  play(() => {
    ann = joined("ann")
    (first, second) = (post_climb(ann, "1"), post_climb(ann, "1"))
    send_call_off(ann, first)
    expect ann.send(Server.trees.known()).trees.size == 1
    send_call_off(ann, second)
    expect ann.send(Server.trees.known()).trees.is_empty()
  })
}

// ## Through the page

test "the form fills in a known tree's species, and explains a day that has passed" with test_tabs {
  play(() => {
    _ = post_climb(joined("bo"), "T-042")
    tab = joined("ann").open_tab("/climbs/new")
    expect tab.value("Day") == "2027-03-01"
    tab.type("Tree tag", "t42")
    tab.press("tab")
    expect tab.value("Species") == fig
    tab.type("Spare minutes", "45")
    tab.type("Day", "2027-02-28")
    tab.click("Post climb")
    expect tab.texts(css(".field-error")) == ["That day has already passed."]
    tab.type("Day", "2027-03-02")
    tab.click("Post climb")
    expect tab.has_text(css("main"), "T-042 Ficus insipida")
  })
}

test "a mistyped tag is caught by the species that its climber typed first" with test_tabs {
  play(() => {
    _ = post_climb(joined("bo"), "T-42")
    tab = joined("ann").open_tab("/climbs/new")
    tab.type("Species", kapok)
    tab.type("Tree tag", "T-42")
    tab.type("Spare minutes", "45")
    tab.click("Post climb")
    expect tab.has_text(css("main"), "Tree T-42 is on record as Ficus insipida. Check the tag")
  })
}

test "a new tree isn't given the species of a tag that was typed by mistake" with test_tabs {
  play(() => {
    _ = post_climb(joined("bo"), "T-42")
    tab = joined("ann").open_tab("/climbs/new")
    tab.type("Tree tag", "T-42")
    tab.type("Spare minutes", "45")
    tab.type("Tree tag", "T-43")
    expect tab.value("Species") == ""
  })
}

// A climber enters a tag, which has this species on record, or enters a species.
type Entry = typed_tag(Text, Text) | picked_tag(Text, Text) | species(Text)

const entries: List<Entry> = [
  :typed_tag("f01", fig),
  :typed_tag("K-1", kapok),
  :typed_tag("N-1", ""),
  :picked_tag("K-1", kapok),
  :species("Inga"),
  :species(fig),
  :species(""),
]

test "the form's species is the one that was typed, or else that of the tree with its tag"
    with test_tabs {
  set_time_limit(120s)
  seed = each(0..4)  // Each run takes seconds, since it needs a real browser.
  play(() => {
    ann = joined("ann")
    _ = (post_climb(ann, "F-1"), post_climb(ann, "K-1", species: kapok))
    tab = ann.open_tab("/trees/F-1")
    tab.click("Climb this tree")
    var rng = random.new(seed), typed = ""
    for _ in 0..30 {
      entry = entries[rng.below(entries.size)]
      match entry {
        :typed_tag(tag, _) => {
          tab.type("Tree tag", tag)
          tab.press("tab")
        }
        :picked_tag(tag, _) => {
          tab.type("Tree tag", tag[..1])
          tab.click(css("[role=option]", text: "{tag} {kapok}"))
          typed = ""  // The suggestion showed its species, so that's their choice now.
        }
        :species(name) => {
          tab.type("Species", name)
          typed = name
        }
      }

      expect tab.value("Species") == match entry {
        :typed_tag(_, on_record) | :picked_tag(_, on_record) if typed.is_empty() => on_record
        else => typed
      }
    }
  })
}

test "my climbs are the planned ones, soonest first, and then the past, latest first"
    with test_tabs {
  play(() => {
    ann = joined("ann")
    for day in [6, 1, 3, 2, 4] { _ = post_climb(ann, "T-{day}", minutes: day * 10, day: day) }
    _ = post_climb(joined("bo"), "T-5", day: 5)
    wait(48h)
    tab = ann.open_tab("/climbs")
    expect tab.texts(css("#planned h3")) == ["Today, Mar 3", "Tomorrow, Mar 4", "Saturday, Mar 6"]
    expect tab.texts(css(".free-minutes"))
      == ["30 of 30 min free", "40 of 40 min free", "60 of 60 min free"]
    expect tab.texts(css("#past h3")) == ["Yesterday, Mar 2", "Monday, Mar 1"]
    expect tab.texts(css("#past .tag")) == ["T-2", "T-1"]
  })
}

test "spare minutes can be cut to what's promised, and no lower" with test_tabs {
  play(() => {
    ann = joined("ann")
    climb = post_climb(ann, "1")
    _ = promise(ann, climb, post_want(ann, "Leaves"))
    tab = ann.open_tab("/climbs/{climb}")
    tab.click("Edit")
    tab.type("Spare minutes", "9")
    tab.click("Save")
    expect tab.texts(css(".field-error"))
      == ["You've promised 10 min. Withdraw a promise to go lower."]
    tab.type("Spare minutes", "10")
    tab.click("Save")
    expect tab.texts(css(".gauge p")) == ["0 of 10 spare minutes free"]
  })
}

test "calling off a climb reopens what it had promised" with test_tabs {
  play(() => {
    (rae, ann) = (joined("rae"), joined("ann"))
    (climb, leaves) = (post_climb(ann, "1"), post_want(rae, "Leaves"))
    for want in [copy leaves, post_want(rae, "Bark")] { _ = promise(ann, climb, want) }
    expect rae.open_tab("/climbs/{climb}").count(css("main button")) == 0
    tab = ann.open_tab("/climbs/{climb}")
    tab.click("Call off")
    expect tab.is_visible("Your 2 promises will be withdrawn.")
    tab.click("Call it off")
    expect tab.address() == "/climbs" and tab.count(css(".climb")) == 0
    expect progress(rae, leaves) == "0 collected, 0 promised, 3 to find"
  })
}
