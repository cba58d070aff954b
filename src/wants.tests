import test_tabs { css }
import server/scenarios { becomes_true, wait }
import ./board
import ./climbs
import ./main { play }
import ./sample_sheet
import ./scene_users { joined, signed_in }
import ./scenes {
  amend, correct_species_by_admin, fig, kapok, march, mark, post_climb, post_want, promise,
  promising, receive, reject, terms, undo_verdict, want_as_shown,
}

with scenarios

test "only its researcher can change or close a want" {
  play(() => {
    leaves = post_want(joined("rae"), "Leaves")
    for other in [joined("ann"), signed_in("admin")] {
      expect amend(other, leaves, terms("Bark")) fails e and e.kind is :forbidden
      expect other.send(Server.wants.set_closed(leaves, true)) fails e and e.kind is :forbidden
    }
  })
}

test "a want can't be changed so that its promises no longer suit it" {
  play(() => {
    (rae, ann) = (joined("rae"), joined("ann"))
    leaves = post_want(rae, "Leaves")
    for tag in ["1", "2"] { _ = promise(ann, post_climb(ann, tag), leaves) }
    expect amend(rae, leaves, terms("Bark")) fails e and e.field == "sample"
    expect amend(rae, leaves, Terms { ..terms("Leaves"), species: kapok }) fails e
      and e.field == "species"
    expect amend(rae, leaves, terms("Leaves", trees: 1)) fails e
      and e.message == "2 trees are already promised or collected."
    amend(rae, leaves, terms("Leaves", trees: 2))
  })
}

test "an edited want isn't promised from a screen that's behind" {
  play(() => {
    (rae, ann) = (joined("rae"), joined("ann"))
    leaves = post_want(rae, "Leaves")
    stale = promising(ann, post_climb(ann, "1"), leaves)
    amend(rae, leaves, terms("Leaves", minutes: 25))
    expect ann.send(stale) fails e and e.code == "changed_elsewhere"
  })
}

test "a want expires after its last day, until it's given a later one" {
  play(() => {
    (rae, by_monday) = (joined("rae"), Terms { ..terms("Leaves"), last_day: march(1) })
    leaves = rae.send(Server.wants.post(by_monday))
    expect want_as_shown(rae, leaves).stage == :open
    wait(24h)
    expect want_as_shown(rae, leaves).stage == :expired
    expect rae.send(Server.wants.post(by_monday)) fails e and e.field == "last_day"
    amend(rae, leaves, Terms { ..by_monday, last_day: march(2) })
    expect want_as_shown(rae, leaves).stage == :open
    expect amend(rae, leaves, by_monday) fails e and e.field == "last_day"
  })
}

// ## Through the page

test "a researcher posts a want, after being told of a mistake in it" with test_tabs {
  play(() => {
    tab = joined("rae").open_tab("/wants/new")
    tab.type("Sample", "Sun leaves")
    tab.type("Species", "Ficus insipida")
    tab.type("Different trees", "0")
    tab.type("Minutes per tree", "10")
    tab.click("Post want")
    expect tab.is_visible("Ask for 1 to 500 trees.")
    tab.type("Different trees", "5")
    tab.click("Post want")
    expect tab.texts(css("hgroup")) == ["Sun leaves Ficus insipida · 10 min · for rae"]
    expect tab.texts(css(".gauge")) == ["0 of 5 trees collected 5 to find"]
  })
}

test "a want that's half written keeps its species through a reload" with test_tabs {
  play(() => {
    tab = joined("rae").open_tab("/wants/new")
    tab.type("Sample", "Sun leaves")
    tab.type("Species", fig)
    tab.type("Different trees", "5")
    tab.reload()
    tab.type("Minutes per tree", "10")
    tab.click("Post want")
    expect tab.texts(css("hgroup")) == ["Sun leaves Ficus insipida · 10 min · for rae"]
    tab.visit("/wants/new")
    expect tab.value("Sample") == "" and tab.value("Species") == ""
  })
}

test "a want's screen lists its samples, and the planned climbs that could add one" with test_tabs {
  play(() => {
    (rae, ann, bo) = (joined("rae"), joined("ann"), joined("bo"))
    leaves = post_want(rae, "Leaves", trees: 6)
    _ = promise(bo, post_climb(bo, "4", day: 4), leaves)
    mark(ann, promise(ann, post_climb(ann, "1"), leaves), :collected, note: "Bag 14")
    mark(bo, promise(bo, post_climb(bo, "2"), leaves), :missed, note: "Wasps")
    _ = promise(ann, post_climb(ann, "3"), leaves)
    for tag in ["1", "2", "5"] { _ = post_climb(ann, tag, day: 5) }
    _ = post_climb(ann, "6", day: 5, species: kapok)
    wait(24h)

    tab = rae.open_tab("/wants/{leaves}")
    expect tab.texts(css(".gauge"))
      == ["1 of 6 trees collected 1 collected · 2 promised · 3 to find"]
    expect tab.texts(css("tbody tr")) == [
      "1 Collected Mar 1, 2027 ann Bag 14 Receive Reject",
      "2 Missed Mar 1, 2027 bo Wasps",
      "3 Awaiting report Mar 1, 2027 ann Receive Reject",
      "4 Promised Mar 4, 2027 bo",
    ]
    expect tab.texts(css("#candidates .tag")) == ["2", "5"]
  })
}

test "a researcher watches their want become promised, ready to check in, and complete"
    with test_tabs {
  play(() => {
    (rae, ann) = (joined("rae"), joined("ann"))
    leaves = post_want(rae, "Leaves", trees: 1)
    tab = rae.open_tab("/wants/{leaves}")
    id = promise(ann, post_climb(ann, "1"), leaves)
    expect becomes_true(15s, () => tab.texts(css("h1")) == ["Leaves All promised"])
    expect tab.texts(css("tbody .badge")) == ["Promised"]
    expect ann.open_tab("/wants/{leaves}").count(css("main > header button")) == 0
    mark(ann, id, :collected)
    expect becomes_true(15s, () => tab.texts(css("h1")) == ["Leaves To check in"])
    receive(rae, id)
    expect becomes_true(15s, () => tab.texts(css("h1")) == ["Leaves Complete"])
  })
}

test "a want's progress counts each tree once, as received, collected or promised" with test_tabs {
  trees = each(10, 25)
  play(() => {
    (rae, ann) = (joined("rae"), joined("ann"))
    leaves = post_want(rae, "Leaves", trees: trees)
    ids = List.filled_by(8, i => promise(ann, post_climb(ann, "{i}"), leaves))
    for id in ids[..5] { mark(ann, id, :collected) }
    wait(24h)
    for at in [0, 1, 5] { receive(rae, ids[at]) }
    for at in [2, 6] { reject(rae, ids[at], "Mouldy") }

    tab = rae.open_tab("/wants/{leaves}")
    expect tab.texts(css(".gauge p")) == ["5 of {trees} trees collected or received"]
    expect tab.texts(css(".gauge small"))
      == ["3 received · 2 collected · 1 promised · {trees - 6} to find"]
    if trees == 10 {
      expect [".received", ".collected", ".promised", ""].map(it => tab.count(css(".leaf{it}")))
        == [3, 2, 1, 10]
    } else {
      expect tab.attribute(css(".gauge .received"), "style")?.contains("12%") == true
    }
  })
}

test "a want is drawn as leaves for up to 20 trees, and as a bar for more" with test_tabs {
  play(() => {
    rae = joined("rae")
    for (trees, leaves, bars) in [(20, 20, 0), (21, 0, 1)] {
      tab = rae.open_tab("/wants/{post_want(rae, "Leaves", trees: trees)}")
      expect tab.count(css(".leaf")) == leaves and tab.count(css(".rope")) == bars
    }
  })
}

test "a want is complete just while its unreported sample is received" with test_tabs {
  play(() => {
    (cy, ann) = (joined("cy"), joined("ann"))
    leaves = post_want(cy, "Leaves", trees: 1)
    id = promise(ann, post_climb(ann, "T-1"), leaves)
    wait(24h)
    receive(cy, id)
    tab = cy.open_tab("/wants/{leaves}")
    expect tab.texts(css("h1, .gauge p")) == ["Leaves Complete", "1 of 1 tree received"]
    tab.click("Edit")
    expect tab.has_text(css("dialog"), "its sample and species stay as they are")
    undo_verdict(cy, id)
    expect want_as_shown(cy, leaves).stage == :covered
    expect ann.send(Server.board.get()).to_report.size == 1
    mark(ann, id, :collected)
    expect want_as_shown(cy, leaves).stage == :to_check_in
    cy.send(Server.wants.set_closed(leaves, true))
    expect want_as_shown(cy, leaves).stage == :closed
  })
}

test "a climber is warned when a want that they've promised is changed or closed" with test_tabs {
  play(() => {
    (rae, ann) = (joined("rae"), joined("ann"))
    (leaves, climb) = (post_want(rae, "Leaves"), post_climb(ann, "1", day: 2))
    _ = promise(ann, climb, leaves)
    (lab, forest) = (rae.open_tab("/wants/{leaves}"), ann.open_tab("/climbs/{climb}"))
    lab.click("Edit")
    lab.type("Minutes per tree", "25")
    lab.click("Save")
    expect becomes_true(
      15s,
      () => forest.is_visible("The researcher now says that this takes 25 min."),
    )
    expect forest.texts(css(".gauge p")) == ["20 of 30 spare minutes free"]

    amend(rae, leaves, Terms { ..terms("Leaves"), last_day: march(1) })
    expect becomes_true(15s, () => forest.is_visible("This climb comes after the want's last day."))

    lab.click("Close want")
    expect becomes_true(15s, () => forest.is_visible("The researcher has closed this want."))
    expect promise(ann, post_climb(ann, "2"), leaves) fails e and e.message.contains("closed")
    lab.click("Reopen")
    _ = promise(ann, post_climb(ann, "2"), leaves)
  })
}

test "a warning about a tree's species doesn't hide that its sample now takes longer"
    with test_tabs {
  play(() => {
    (rae, ann) = (joined("rae"), joined("ann"))
    (leaves, climb) = (post_want(rae, "Leaves"), post_climb(ann, "1"))
    _ = promise(ann, climb, leaves)
    correct_species_by_admin("1", kapok)
    amend(rae, leaves, terms("Leaves", minutes: 90))
    expect ann.open_tab("/climbs/{climb}").texts(css("#promises .alert")) == [
      "This tree is now on record as Ceiba pentandra.",
      "The researcher now says that this takes 90 min.",
    ]
  })
}

test "wants are sorted onto shelves, and can be searched" with test_tabs {
  play(() => {
    (rae, ann) = (joined("rae"), joined("ann"))
    (_, _, climb) =
      (post_want(rae, "Leaves", trees: 5), post_want(ann, "Bark"), post_climb(ann, "1"))
    _ = promise(ann, climb, post_want(ann, "Latex", trees: 1))
    (figs, seeds) = (post_want(rae, "Figs", trees: 1), post_want(ann, "Seeds", trees: 1))
    ids = [figs, seeds].map(want => promise(ann, climb, want))
    for id in ids { mark(ann, id, :collected) }
    receive(rae, ids[0])
    ann.send(Server.wants.set_closed(post_want(ann, "Moss"), true))

    tab = rae.open_tab("/wants")
    expect tab.texts(css(".want strong")) == ["Latex", "Seeds", "Bark", "Leaves"]
    expect tab.texts(css(".want .badge")) == ["All promised", "To check in"]
    tab.click("Mine")
    expect tab.texts(css(".want strong")) == ["Leaves", "Figs"]
    tab.click("Finished")
    expect tab.texts(css(".want strong")) == ["Figs", "Moss"]
    expect tab.texts(css(".want .badge")) == ["Complete", "Closed"]
    tab.type("Search", "ANN ficus")
    expect tab.texts(css(".want strong")) == ["Moss"]
    tab.type("Search", "kapok")
    expect tab.is_visible("No want here matches that.")
  })
}

test "each change since a promise gets its warning, for the climb, the want and the sheet" {
  set_time_limit(120s)
  (is_corrected, is_closed) = (each(false, true), each(false, true))
  (is_late, is_longer) = (each(false, true), each(false, true))
  play(() => {
    (rae, ann) = (joined("rae"), joined("ann"))
    (leaves, climb) = (post_want(rae, "Leaves"), post_climb(ann, "1", day: 2))
    _ = promise(ann, climb, leaves)
    if is_corrected { correct_species_by_admin("1", kapok) }

    rae.send(Server.wants.set_closed(leaves, is_closed))
    amend(rae, leaves, Terms {
      ..terms("Leaves", minutes: if is_longer { 90 } else { 10 }),
      last_day: march(if is_late { 1 } else { 2 }),
    })

    for reply in [
      ann.post_call(Server.climbs.get(climb)),
      rae.post_call(Server.wants.get(leaves)),
      rae.post_call(Server.sample_sheet.of_want(leaves)),
    ] {
      expect reply.contains("now on record as Ceiba pentandra") == is_corrected
      expect reply.contains("has closed this want") == is_closed
      expect reply.contains("after the want's last day") == is_late
      expect reply.contains("takes 90 min") == is_longer
    }
  })
}
