import csv
import server/scenarios
import ./account { joined }
import ./main { play }
import ./scenes { mark, post_climb, post_want, promise }

test "a tag only gets an apostrophe if it's a formula, and a note keeps its own" with scenarios {
  play(() => {
    ann = joined("ann")
    leaves = post_want(ann, "Leaves", trees: 7)
    for tag in ["0042", "1-23", "3.5", "12/3", "1,234", "MAR-12", "=1+7"] {
      mark(ann, promise(ann, post_climb(ann, tag), leaves), :collected, note: "-80 freezer")
    }

    rows = csv.rows(ann.send(Server.sample_sheet.of_want(leaves)), ',')[1..]
    expect rows.map(row => row[0]) == ["0042", "1-23", "3.5", "12/3", "1,234", "MAR-12", "'=1+7"]
    expect rows.all(row => row[5] == "'-80 freezer")
  })
}
