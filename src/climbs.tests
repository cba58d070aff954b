import test_tabs { css }
import server/scenarios { wait }
import ./account { joined }
import ./main { play }
import ./scenes { fig, kapok, post_climb }

with scenarios

test "a tag has one species, however either is spelled" {
  play(() => {
    (ann, bo) = (joined("ann"), joined("bo"))
    _ = post_climb(ann, "T-042")
    expect post_climb(bo, "t42", species: kapok) fails e
      and e.message.starts_with("Tree T-042 is on record as Ficus insipida.")
    _ = post_climb(bo, "t42", species: "ficus  INSIPIDA")
    expect bo.send(Server.climbs.mine()).map(climb => climb.tree)
      == [Tree { tag: "T-042", species: fig }]
  })
}

test "a climb is posted for a day from today to a year ahead" {
  play(() => {
    ann = joined("ann")
    for (written, is_accepted) in [
      ("2027-02-28", false), ("2027-03-01", true), ("2028-03-01", true), ("2028-03-02", false),
      ("9999-12-31", false),
    ] {
      plan = Plan { day: Date.parse(written) else never, spare_minutes: 30 }
      posting = Server.climbs.post(NewClimb { tag: "1", species: fig, plan })
      expect is_accepted != (ann.send(posting) fails _)
    }
  })
}

// ## Through the page

test "the form fills in a known tree's species, and explains a day that has passed" with test_tabs {
  play(() => {
    _ = post_climb(joined("bo"), "T-042")
    tab = joined("ann").open_tab("/climbs/new")
    expect tab.value("Day") == "2027-03-01"
    tab.type("Tree tag", "t42")
    tab.press("tab")
    expect tab.value("Species") == fig
    tab.type("Spare minutes", "45")
    tab.type("Day", "2027-02-28")
    tab.click("Post climb")
    expect tab.texts(css(".field-error")) == ["That day has already passed."]
    tab.type("Day", "2027-03-02")
    tab.click("Post climb")
    expect tab.has_text(css("main"), "T-042 Ficus insipida")
  })
}

test "my climbs are the planned ones, soonest first, and then the past, latest first"
    with test_tabs {
  play(() => {
    ann = joined("ann")
    for day in [6, 1, 3, 2, 4] { _ = post_climb(ann, "T-{day}", minutes: day * 10, day: day) }
    _ = post_climb(joined("bo"), "T-5", day: 5)
    wait(48h)
    tab = ann.open_tab("/climbs")
    expect tab.texts(css("#planned h3")) == ["Today, Mar 3", "Tomorrow, Mar 4", "Saturday, Mar 6"]
    expect tab.texts(css(".free-minutes"))
      == ["30 of 30 min free", "40 of 40 min free", "60 of 60 min free"]
    expect tab.texts(css("#past h3")) == ["Yesterday, Mar 2", "Monday, Mar 1"]
    expect tab.texts(css("#past .tag")) == ["T-2", "T-1"]
  })
}
