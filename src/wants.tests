import test_tabs { css }
import server/scenarios { becomes_true, wait }
import ./account { joined }
import ./main { play }
import ./scenes { kapok, mark, post_climb, post_want, promise }

with scenarios

test "a researcher posts a want, after being told of a mistake in it" with test_tabs {
  play(() => {
    tab = joined("rae").open_tab("/wants/new")
    tab.type("Sample", "Sun leaves")
    tab.type("Species", "Ficus insipida")
    tab.type("Different trees", "0")
    tab.type("Minutes per tree", "10")
    tab.click("Post want")
    expect tab.is_visible("Ask for 1 to 500 trees.")
    tab.type("Different trees", "5")
    tab.click("Post want")
    expect tab.texts(css("hgroup")) == ["Sun leaves Ficus insipida · 10 min · for rae"]
    expect tab.texts(css(".gauge")) == ["0 of 5 trees collected 5 to find"]
  })
}

test "a want's screen lists its samples, and the planned climbs that could add one" with test_tabs {
  play(() => {
    (rae, ann, bo) = (joined("rae"), joined("ann"), joined("bo"))
    leaves = post_want(rae, "Leaves", trees: 6)
    _ = promise(bo, post_climb(bo, "4", day: 4), leaves)
    mark(ann, promise(ann, post_climb(ann, "1"), leaves), :collected, note: "Bag 14")
    mark(bo, promise(bo, post_climb(bo, "2"), leaves), :missed, note: "Wasps")
    _ = promise(ann, post_climb(ann, "3"), leaves)
    for tag in ["1", "2", "5"] { _ = post_climb(ann, tag, day: 5) }
    _ = post_climb(ann, "6", day: 5, species: kapok)
    wait(24h)

    tab = rae.open_tab("/wants/{leaves}")
    expect tab.texts(css(".gauge"))
      == ["1 of 6 trees collected 1 collected · 2 promised · 3 to find"]
    expect tab.texts(css("tbody tr")) == [
      "1 Collected Mar 1, 2027 ann Bag 14",
      "2 Missed Mar 1, 2027 bo Wasps",
      "3 Awaiting report Mar 1, 2027 ann",
      "4 Promised Mar 4, 2027 bo",
    ]
    expect tab.texts(css("#candidates .tag")) == ["2", "5"]
  })
}

test "a researcher watches their want become promised, and then complete" with test_tabs {
  play(() => {
    (rae, ann) = (joined("rae"), joined("ann"))
    leaves = post_want(rae, "Leaves", trees: 1)
    tab = rae.open_tab("/wants/{leaves}")
    id = promise(ann, post_climb(ann, "1"), leaves)
    expect becomes_true(15s, () => tab.texts(css("h1")) == ["Leaves All promised"])
    mark(ann, id, :collected)
    expect becomes_true(15s, () => tab.texts(css("h1")) == ["Leaves Complete"])
  })
}
