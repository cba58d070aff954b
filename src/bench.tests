// Checking samples in through the page, and what everyone then sees.
import test_tabs { css }
import server/scenarios { wait }
import ./account { joined }
import ./main { play }
import ./people { disable }
import ./sample_sheet
import ./scenes { mark, post_climb, post_want, promise, receive, reject }

with scenarios

test "a verdict stands beside the report, on the climb's screen, its printed list and its card"
    with test_tabs {
  set_time_limit(120s)
  play(() => {
    (cy, ann, bo) = (joined("cy"), joined("ann"), joined("bo"))
    climb = post_climb(ann, "T-1", minutes: 60)
    wants = ["Leaves", "Bark", "Moss", "Figs"].map(sample => post_want(cy, sample))
    ids = wants.map(want => promise(ann, climb, want))
    mark(ann, ids[0], :collected, note: "Bag 14")
    mark(ann, ids[1], :collected, note: "Bag 15")
    wait(24h)
    reject(cy, ids[0], "Mouldy")
    receive(cy, ids[1], "Freezer B2")
    reject(cy, ids[2], "Never arrived")

    tab = bo.open_tab("/climbs/{climb}")
    for is_printing in [true, false] {
      tab.set_printing(is_printing)
      expect tab.texts(css("#promises li")) == [
        "Leaves 10 min · for cy Collected Bag 14 Rejected Mouldy",
        "Bark 10 min · for cy Collected Bag 15 Received Freezer B2",
        "Moss 10 min · for cy Not reported Rejected Never arrived",
        "Figs 10 min · for cy Awaiting report",
      ]
    }

    expect tab.texts(css(".gauge p")) == ["20 of 60 spare minutes free"]
    expect tab.count(css(".gauge .rope span")) == 4
    tab.visit("/trees/T-1")
    expect tab.texts(css(".climb small")) == ["ann · 1 received · 1 promised · 2 rejected"]
    tab.visit("/wants/{wants[0]}")
    expect tab.texts(css("tbody tr")) == ["T-1 Collected Mar 1, 2027 ann Bag 14 Rejected Mouldy"]
  })
}

test "a sample that never arrived is no longer asked about, and is a promised row in the sheet"
    with test_tabs {
  play(() => {
    (cy, ann) = (joined("cy"), joined("ann"))
    (leaves, climb) = (post_want(cy, "Leaves", trees: 1), post_climb(ann, "T-1"))
    id = promise(ann, climb, leaves)
    wait(24h)
    if each(true, false) {
      disable("ann")
      reject(cy, id, "Never arrived")
    } else {
      reject(cy, id, "Never arrived")
      tab = ann.open_tab("/")
      expect tab.count(css(".alert")) == 0
      tab.visit("/climbs")
      expect tab.texts(css(".climb small, .climb .badge")) == ["You · 1 rejected"]
      tab.visit("/climbs/{climb}")
      expect tab.texts(css("main button")) == ["Edit"]
    }

    expect cy.send(Server.sample_sheet.of_want(leaves)).lines()[1..]
      == ["T-1,Ficus insipida,2027-03-01,ann,promised,,,rejected,Never arrived"]
  })
}
