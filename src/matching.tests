// What a climb's screen offers.
import test_tabs { css }
import server/scenarios { becomes_true, wait }
import ./main { play }
import ./records { Terms }
import ./scene_users { joined }
import ./scenes { kapok, march, mark, post_climb, post_want, progress, promise, terms }
import ./wants
import ./climbs

with scenarios

test "a climber sees just the wants that their tree would advance, nearest completion first"
    with test_tabs {
  play(() => {
    (rae, ann, bo) = (joined("rae"), joined("ann"), joined("bo"))
    (same_tree, other_tree) = (post_climb(bo, "1", minutes: 99), post_climb(bo, "2", minutes: 99))
    _ = post_want(rae, "Far off", trees: 25)
    for sample in ["Older", "Newer"] { _ = post_want(rae, sample, trees: 2) }
    mark(bo, promise(bo, other_tree, post_want(rae, "Begun", trees: 3)), :collected)
    _ = promise(bo, other_tree, post_want(rae, "Nearly done", trees: 2))
    _ = rae.send(Server.wants.post(Terms { ..terms("Any species"), species: none }))

    // None of these is offered.
    _ = promise(bo, same_tree, post_want(rae, "Has this tree"))
    _ = promise(bo, other_tree, post_want(rae, "Full", trees: 1))
    _ = rae.send(Server.wants.post(Terms { ..terms("Kapok"), species: kapok }))
    _ = rae.send(Server.wants.post(Terms { ..terms("Too soon"), last_day: march(1) }))

    tab = ann.open_tab("/climbs/{post_climb(ann, "1", day: 2)}")
    expect tab.texts(css("#offers strong"))
      == ["Nearly done", "Begun", "Older", "Newer", "Any species", "Far off"]
    expect tab.texts(css("#offers .progress")) == [
      "1 promised · 1 to find",
      "1 collected · 2 to find",
      "2 to find",
      "2 to find",
      "3 to find",
      "25 to find",
    ]
    expect tab.texts(css("#offers .badge")) == ["Last tree needed"]
    expect (
      tab.count(css(".leaf")),
      tab.count(css(".leaf.collected")),
      tab.count(css(".leaf.promised")),
    ) == (12, 1, 1)
  })
}

test "promising uses up minutes, and a want that no longer fits says what it needs" with test_tabs {
  play(() => {
    (rae, ann) = (joined("rae"), joined("ann"))
    for (sample, minutes) in [("Leaves", 10), ("Bark", 30), ("Cores", 35)] {
      _ = post_want(rae, sample, minutes: minutes)
    }

    tab = ann.open_tab("/climbs/{post_climb(ann, "1", minutes: 40)}")
    tab.click("Promise Leaves")
    expect tab.texts(css(".gauge p")) == ["30 of 40 spare minutes free"]
    expect tab.attribute(css(".gauge .promised"), "style")?.contains("25%") == true
    expect tab.is_visible("Promise Bark") and not tab.is_visible("Promise Cores")
    expect tab.texts(css("#offers .badge")) == ["Needs 5 more min"]
  })
}

test "only the climber is offered a button, and a past climb offers nothing" with test_tabs {
  play(() => {
    (rae, ann) = (joined("rae"), joined("ann"))
    (_, climb) = (post_want(rae, "Leaves"), post_climb(ann, "1"))
    tab = rae.open_tab("/climbs/{climb}")
    expect tab.texts(css("#offers strong")) == ["Leaves"] and not tab.is_visible("Promise Leaves")
    tab.close()
    wait(24h)
    expect ann.send(Server.climbs.get(climb)).offers.is_empty()
  })
}

test "of two climbers who both see a tree as needed, the slower is told that it's taken"
    with test_tabs {
  play(() => {
    (rae, ann, bo) = (joined("rae"), joined("ann"), joined("bo"))
    leaves = post_want(rae, "Leaves")
    slow = ann.open_tab("/climbs/{post_climb(ann, "T-7")}")
    quick = bo.open_tab("/climbs/{post_climb(bo, "t07")}")
    slow.set_network(:late_request(2s))
    slow.click("Promise Leaves")
    quick.click("Promise Leaves")
    expect becomes_true(15s, () => slow.has_text(css("body"), "it only counts once"))
    expect not slow.is_visible("Promise Leaves")
    expect slow.texts(css(".gauge p")) == ["30 of 30 spare minutes free"]
    expect progress(rae, leaves) == "0 collected, 1 promised, 2 to find"
  })
}

test "a promise is made once, with no error, whatever the network does" with test_tabs {
  play(() => {
    (rae, ann) = (joined("rae"), joined("ann"))
    _ = post_want(rae, "Leaves")
    tab = ann.open_tab("/climbs/{post_climb(ann, "1")}")
    tab.set_network(each(:lost_request(1), :lost_reply(1), :repeat(5s)))
    tab.click("Promise Leaves")
    wait(45s)
    expect tab.texts(css(".gauge p")) == ["20 of 30 spare minutes free"]
    expect not tab.has_text(css("body"), "already")
  })
}
