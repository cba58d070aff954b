import server/scenarios
import ./account { joined }
import ./main { play }
import ./scenes { fig, kapok, post_climb }

with scenarios

test "a tag has one species, however either is spelled" {
  play(() => {
    (ann, bo) = (joined("ann"), joined("bo"))
    _ = post_climb(ann, "T-042")
    expect post_climb(bo, "t42", species: kapok) fails e
      and e.message.starts_with("Tree T-042 is on record as Ficus insipida.")
    _ = post_climb(bo, "t42", species: "ficus  INSIPIDA")
    expect bo.send(Server.climbs.mine()).map(climb => climb.tree)
      == [Tree { tag: "T-042", species: fig }]
  })
}

test "a climb is posted for a day from today to a year ahead" {
  play(() => {
    ann = joined("ann")
    for (written, is_accepted) in [
      ("2027-02-28", false), ("2027-03-01", true), ("2028-03-01", true), ("2028-03-02", false),
      ("9999-12-31", false),
    ] {
      plan = Plan { day: Date.parse(written) else never, spare_minutes: 30 }
      posting = Server.climbs.post(NewClimb { tag: "1", species: fig, plan })
      expect is_accepted != (ann.send(posting) fails _)
    }
  })
}
