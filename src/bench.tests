// Checking samples in through the page, and what everyone then sees.
import test_tabs { css }
import server/scenarios { becomes_true, wait }
import ./main { play }
import ./sample_sheet
import ./scene_users { disable, joined }
import ./scenes {
  correct_species_by_admin, kapok, mark, post_climb, post_want, promise, receive, reject,
  sample_as_shown, undo_report,
}
import ./wants

with scenarios

test "a verdict stands beside the report, on the climb's screen, its printed list and its card"
    with test_tabs {
  set_time_limit(120s)
  play(() => {
    (cy, ann, bo) = (joined("cy"), joined("ann"), joined("bo"))
    climb = post_climb(ann, "T-1", minutes: 60)
    wants = ["Leaves", "Bark", "Moss", "Figs"].map(sample => post_want(cy, sample))
    ids = wants.map(want => promise(ann, climb, want))
    mark(ann, ids[0], :collected, note: "Bag 14")
    mark(ann, ids[1], :collected, note: "Bag 15")
    wait(24h)
    reject(cy, ids[0], "Mouldy")
    receive(cy, ids[1], "Freezer B2")
    reject(cy, ids[2], "Never arrived")

    tab = bo.open_tab("/climbs/{climb}")
    for is_printing in [true, false] {
      tab.set_printing(is_printing)
      expect tab.texts(css("#promises li")) == [
        "Leaves 10 min · for cy Collected Bag 14 Rejected Mouldy",
        "Bark 10 min · for cy Collected Bag 15 Received Freezer B2",
        "Moss 10 min · for cy Not reported Rejected Never arrived",
        "Figs 10 min · for cy Awaiting report",
      ]
    }

    expect tab.texts(css(".gauge p")) == ["20 of 60 spare minutes free"]
    expect tab.count(css(".gauge .rope span")) == 4
    tab.visit("/trees/T-1")
    expect tab.texts(css(".climb small")) == ["ann · 1 received · 1 promised · 2 rejected"]
    tab.visit("/wants/{wants[0]}")
    expect tab.texts(css("tbody tr")) == ["T-1 Collected Mar 1, 2027 ann Bag 14 Rejected Mouldy"]
  })
}

test "a sample that never arrived is no longer asked about, and is a promised row in the sheet"
    with test_tabs {
  play(() => {
    (cy, ann) = (joined("cy"), joined("ann"))
    (leaves, climb) = (post_want(cy, "Leaves", trees: 1), post_climb(ann, "T-1"))
    id = promise(ann, climb, leaves)
    wait(24h)
    if each(true, false) {
      disable("ann")
      reject(cy, id, "Never arrived")
    } else {
      reject(cy, id, "Never arrived")
      tab = ann.open_tab("/")
      expect tab.count(css(".alert")) == 0
      tab.visit("/climbs")
      expect tab.texts(css(".climb small, .climb .badge")) == ["You · 1 rejected"]
      tab.visit("/climbs/{climb}")
      expect tab.texts(css("main button")) == ["Correct tree", "Edit"]
    }

    expect cy.send(Server.sample_sheet.of_want(leaves)).lines()[1..]
      == ["T-1,Ficus insipida,2027-03-01,ann,promised,,,rejected,Never arrived"]
  })
}

test "a researcher receives one sample and rejects another, and only they have the buttons"
    with test_tabs {
  set_time_limit(120s)
  play(() => {
    (cy, ann) = (joined("cy"), joined("ann"))
    leaves = post_want(cy, "Leaves", trees: 2)
    for tag in ["T-1", "T-2"] {
      mark(ann, promise(ann, post_climb(ann, tag), leaves), :collected)
    }

    tab = cy.open_tab("/wants/{leaves}")
    tab.click("Receive T-2")
    tab.type("Bench note (optional)", "Meant for T-2")
    tab.click("Cancel")
    tab.click("Receive T-1")
    expect tab.value("Bench note (optional)") == ""
    tab.type("Bench note (optional)", "x".repeat(1_001))
    tab.click("Mark received")
    expect tab.texts(css(".field-error")) == ["Keep this to 1,000 characters."]
    tab.type("Bench note (optional)", "Freezer B2")
    tab.click("Mark received")
    expect tab.texts(css(".gauge small")) == ["1 received · 1 collected"]

    tab.click("Reject T-2")
    tab.type("Bench note", "   ")
    tab.click("Mark rejected")
    expect tab.texts(css(".field-error")) == ["Say why this sample is rejected."]
    tab.type("Bench note", "Mouldy")
    tab.click("Mark rejected")
    expect tab.texts(css(".verdict")) == ["Received Freezer B2", "Rejected Mouldy"]
    expect tab.texts(css(".gauge small")) == ["1 received · 1 to find"]

    other = ann.open_tab("/wants/{leaves}")
    expect other.texts(css(".verdict")) == ["Received Freezer B2", "Rejected Mouldy"]
    expect other.count(css("tbody button")) == 0
  })
}

test "a researcher is asked before a verdict is undone, and told why if it can't be"
    with test_tabs {
  set_time_limit(120s)
  play(() => {
    (cy, ann) = (joined("cy"), joined("ann"))
    leaves = post_want(cy, "Leaves", trees: 2)
    ids = ["T-1", "T-2"].map(tag => promise(ann, post_climb(ann, tag), leaves))
    for id in ids { mark(ann, id, :collected) }
    receive(cy, ids[0])
    reject(cy, ids[1], "Mouldy")
    _ = promise(ann, post_climb(ann, "T-3"), leaves)

    tab = cy.open_tab("/wants/{leaves}")
    tab.click("Undo T-1")
    tab.click("Keep it")
    tab.click("Undo T-2")
    expect tab.is_visible("Your bench note will be erased: “Mouldy”")
    tab.click("Undo it")
    expect tab.screen().contains("This want now has all the trees that it needs.")
    expect tab.texts(css(".verdict")) == ["Received", "Rejected Mouldy"]
    tab.click("Undo T-1")
    tab.click("Undo it")
    expect tab.texts(css(".verdict")) == ["Rejected Mouldy"] and tab.is_visible("Receive T-1")
  })
}

test "a verdict is stopped if the sample changes while its note is being written" with test_tabs {
  set_time_limit(120s)
  play(() => {
    (cy, ann) = (joined("cy"), joined("ann"))
    leaves = post_want(cy, "Leaves")
    id = promise(ann, post_climb(ann, "T-1"), leaves)
    wait(24h)
    tab = cy.open_tab("/wants/{leaves}")
    tab.click("Reject T-1")
    tab.type("Bench note", "Never arrived")
    mark(ann, id, :collected, note: "In the other fridge")
    expect becomes_true(15s, () => tab.has_text(css("dialog"), "In the other fridge"))
    tab.click("Mark rejected")
    expect sample_as_shown(cy, id).verdict is none and tab.value("Bench note") == "Never arrived"
    tab.click("Mark rejected")
    expect sample_as_shown(cy, id).verdict == :rejected
  })
}

test "a sample that's collected while the screen is open is received at the first try"
    with test_tabs {
  set_time_limit(120s)
  play(() => {
    (cy, ann) = (joined("cy"), joined("ann"))
    leaves = post_want(cy, "Leaves")
    ids = ["T-1", "T-2"].map(tag => promise(ann, post_climb(ann, tag), leaves))
    tab = cy.open_tab("/wants/{leaves}")
    for id in ids { mark(ann, id, :collected) }
    expect becomes_true(15s, () => tab.is_visible("Receive T-2"))
    tab.click("Receive T-1")
    tab.click("Mark received")
    expect sample_as_shown(cy, ids[0]).verdict == :received

    // If it stops waiting, its dialog stays to say why nothing was saved.
    tab.click("Receive T-2")
    undo_report(ann, ids[1], :collected)
    expect becomes_true(15s, () => tab.texts(css("tbody .badge")).has("Promised"))
    tab.click("Mark received")
    expect tab.has_text(css("dialog"), "That wasn't saved")
    expect sample_as_shown(cy, ids[1]).verdict is none
  })
}

test "on a phone, long notes fit and each button is large enough for a thumb" with test_tabs {
  set_time_limit(120s)
  play(() => {
    (cy, ann, longest) = (joined("cy"), joined("ann"), "W".repeat(1_000))
    leaves = post_want(cy, "Leaves")
    ids = ["T-1", "T-2"].map(tag => promise(ann, post_climb(ann, tag), leaves))
    for id in ids { mark(ann, id, :collected, note: longest) }
    reject(cy, ids[0], longest)
    tab = cy.open_tab("/wants/{leaves}")
    tab.resize(360, 740)
    buttons = tab.bounding_boxes(css("tbody button"))
    expect buttons.size == 3 and buttons.all(it => it.height >= 44.0 and it.x + it.width <= 360.0)
    tab.click("Receive T-2")
    expect not tab.overflows_horizontally(css("dialog"))
    tab.click("Mark received")
    expect tab.count(css(".verdict")) == 2 and not tab.overflows_horizontally(css("html"))
    tab.visit("/climbs/{sample_as_shown(cy, ids[0]).climb_id}")
    expect not tab.overflows_horizontally(css("html"))
  })
}

test "Receive all takes the collected samples that have no warning" with test_tabs {
  set_time_limit(120s)
  play(() => {
    (cy, ann) = (joined("cy"), joined("ann"))
    leaves = post_want(cy, "Leaves", trees: 5)
    ids = List.filled_by(5, i => promise(ann, post_climb(ann, "T-{i + 1}"), leaves))
    for id in ids[..3] { mark(ann, id, :collected) }
    mark(ann, ids[4], :missed)
    wait(24h)
    correct_species_by_admin("T-3", kapok)
    expect not ann.open_tab("/wants/{leaves}").is_visible("Receive all")

    tab = cy.open_tab("/wants/{leaves}")
    expect tab.texts(css("#waiting")) == ["4 waiting · 2 collected with no warning"]
    expect not tab.is_visible("Receive T-5") and not tab.is_visible("Reject T-5")
    tab.click("Receive all")
    expect tab.texts(css("tr:has(.verdict) .tag")) == ["T-1", "T-2"]
    expect not tab.is_visible("Receive all") and tab.count(css("tbody div.warning")) == 1
    tab.click("Reject T-3")
    tab.type("Bench note", "Not a fig")
    tab.click("Mark rejected")
    expect tab.count(css("tbody div.warning")) == 0
    expect tab.texts(css(".gauge small")) == ["2 received · 1 promised · 2 to find"]
    tab.click("Undo T-3")
    tab.click("Undo it")
    expect tab.screen().contains("This want is for another species.")
  })
}

test "Receive all takes the samples on every page of the table" with test_tabs {
  set_time_limit(120s)
  play(() => {
    (cy, ann) = (joined("cy"), joined("ann"))
    leaves = post_want(cy, "Leaves", trees: 60)
    for number in 1..=60 {
      mark(ann, promise(ann, post_climb(ann, "T-{number}"), leaves), :collected)
    }

    tab = cy.open_tab("/wants/{leaves}")
    expect tab.count(css("tbody tr")) == 25
    expect tab.texts(css("#waiting")) == ["60 waiting · 60 collected with no warning"]
    tab.click("Receive all")
    expect tab.texts(css("h1, .gauge p")) == ["Leaves Complete", "60 of 60 trees received"]
  })
}

test "Receive all is stopped by a sample that has just appeared, but not by one's own verdict"
    with test_tabs {
  set_time_limit(120s)
  play(() => {
    (cy, ann) = (joined("cy"), joined("ann"))
    leaves = post_want(cy, "Leaves", trees: 4)
    ids = List.filled_by(4, i => promise(ann, post_climb(ann, "T-{i + 1}"), leaves))
    for id in ids[..2] { mark(ann, id, :collected) }
    tab = cy.open_tab("/wants/{leaves}")
    tab.click("Reject T-1")
    tab.type("Bench note", "Mouldy")
    tab.click("Mark rejected")
    tab.click("Receive all")
    expect tab.texts(css(".gauge small")) == ["1 received · 2 promised · 1 to find"]

    mark(ann, ids[2], :collected)
    tab.reload()
    mark(ann, ids[3], :collected)
    expect becomes_true(15s, () => tab.is_visible("Receive T-4"))
    tab.click("Receive all")
    expect tab.texts(css(".gauge small")) == ["1 received · 2 collected · 1 to find"]
    tab.click("Receive all")
    expect tab.texts(css(".gauge small")) == ["3 received · 1 to find"]
    tab.click("Undo T-4")
    tab.click("Undo it")
    expect tab.texts(css(".gauge small")) == ["2 received · 1 collected · 1 to find"]
  })
}

test "the board tells a researcher of each want's waiting samples, until they're checked in"
    with test_tabs {
  set_time_limit(120s)
  play(() => {
    (cy, ann, bo) = (joined("cy"), joined("ann"), joined("bo"))
    (leaves, bark) = (post_want(cy, "Leaves", trees: 2), post_want(cy, "Bark", trees: 5))
    mark(ann, promise(ann, post_climb(ann, "T-1"), leaves), :collected)
    mark(bo, promise(bo, post_climb(bo, "T-2"), leaves), :collected)
    for day in [1, 2, 3] { _ = promise(bo, post_climb(bo, "B-{day}", day: day), bark) }
    mark(bo, promise(bo, post_climb(bo, "B-4"), bark), :missed)
    cy.send(Server.wants.set_closed(bark, true))
    wait(24h)
    expect ann.open_tab("/").count(css(".alert")) == 0

    tab = cy.open_tab("/")
    expect tab.texts(css(".alert")) == [
      "2 samples are waiting for “Leaves”. Check in",
      "1 sample is waiting for “Bark”. Check in",
    ]
    tab.click("Check in Leaves")
    expect tab.texts(css("h1")) == ["Leaves To check in"]
    tab.click("Receive all")
    expect tab.texts(css("h1")) == ["Leaves Complete"]
    tab.click("Board")
    expect tab.texts(css(".alert")) == ["1 sample is waiting for “Bark”. Check in"]
  })
}
