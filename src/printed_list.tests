// The list that a climber prints and takes up the tree.
import test_tabs { css }
import server/scenarios
import ./climbs { NewClimb }
import ./main { play }
import ./promises
import ./records { Plan, Terms }
import ./scene_users { joined }
import ./scenes { amend, fig, march, mark, post_climb, post_want, promise, terms }
import ./wants

with scenarios

test "the printed list has the tree, the day and each promise, and no offer or button"
    with test_tabs {
  play(() => {
    (rae, ann, bo) = (joined("rae"), joined("ann"), joined("bo"))
    plan = Plan { day: march(1), spare_minutes: 60, note: "Rig from the east" }
    climb = ann.send(Server.climbs.post(NewClimb { tag: "T-042", species: fig, plan }))
    leaves = Terms {
      ..terms("Sun leaves"),
      last_day: march(9),
      instructions: "Ten leaves.\nKeep them dry.",
    }

    _ = promise(ann, climb, rae.send(Server.wants.post(leaves)))
    bark = post_want(bo, "Bark", minutes: 15)
    _ = promise(ann, climb, bark)
    amend(bo, bark, terms("Bark", minutes: 25))
    mark(ann, promise(ann, climb, post_want(rae, "Figs", minutes: 5)), :collected, note: "Bag 14")
    mark(ann, promise(ann, climb, post_want(rae, "Moss")), :missed, note: "Wasps")

    // None of these is printed.
    ann.send(Server.promises.withdraw(promise(ann, climb, post_want(rae, "Withdrawn"))))
    _ = promise(bo, post_climb(bo, "T-042"), post_want(rae, "Another climber's"))
    _ = post_want(rae, "Only offered")

    tab = ann.open_tab("/climbs/{climb}")
    expect tab.is_visible("Only offered")
    tab.click("Print list")
    tab.set_printing(true)
    expect tab.texts(css("main > header"))
      == ["T-042 Ficus insipida Today, Mar 1 · ann · About this tree"]
    expect tab.is_visible("Rig from the east")
    expect tab.texts(css(".gauge p")) == ["30 of 60 spare minutes free"]
    expect tab.texts(css("main li")) == [
      "Sun leaves 10 min · for rae · by Mar 9, 2027 Promised Ten leaves. Keep them dry.",
      "Bark 15 min · for bo Promised The researcher now says that this takes 25 min.",
      "Figs 5 min · for rae Collected Bag 14",
      "Moss 10 min · for rae Missed Wasps",
    ]
    expect tab.texts(css("main button")).is_empty()
  })
}

test "a long list runs on down the paper, and nothing is cut off" with test_tabs {
  play(() => {
    ann = joined("ann")
    climb = post_climb(ann, "1", minutes: 120)
    for number in 1..=12 {
      wordy = Terms { ..terms("Sample {number}"), instructions: "W".repeat(1_000) }
      _ = promise(ann, climb, ann.send(Server.wants.post(wordy)))
    }

    tab = ann.open_tab("/climbs/{climb}")
    tab.resize(each(700, 1_000), 700)  // A sheet's width, upright or on its side.
    tab.set_printing(true)
    (page, cards) = (tab.bounding_box(css("body")), tab.bounding_boxes(css("main li")))
    expect cards.size == 12 and not tab.overflows_horizontally(css("main"))
    expect cards.all(card => card.x + card.width <= page.x + page.width)
    expect cards.all(card => card.y + card.height <= page.y + page.height)
  })
}

test "a list can be printed only while there's something to collect" with test_tabs {
  play(() => {
    ann = joined("ann")
    _ = post_want(ann, "Leaves")
    tab = ann.open_tab("/climbs/{post_climb(ann, "1")}")
    expect not tab.is_visible("Print list")
    tab.click("Promise Leaves")
    expect tab.is_visible("Print list")
    tab.click("Collected Leaves")
    tab.click("Mark collected")
    expect not tab.is_visible("Print list")
  })
}
