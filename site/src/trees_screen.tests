import messages

with Intl = messages.English {}

test "trees whose species an earlier release left invisible share a choice that can be ticked" {
  rows = ["\u{200b}", "Inga", "\u{ad} "].map(species => {
    row_for(ListedTree { id: "1", tag: "1", species, wants: 0, climbs: 1, latest_day: none })
  })

  expect rows.map(row => row.species_key) == ["(Blank)", "inga", "(Blank)"]
  expect species_choices(rows).map(it => (it.value, it.label))
    == [("(Blank)", "(Blank)"), ("inga", "Inga")]
}
