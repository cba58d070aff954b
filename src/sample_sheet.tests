import csv
import test_tabs
import time
import server/backend
import server/scenarios
import ./main { play }
import ./records { Climb, Plan, Promise, Tag, Tree, Want }
import ./scene_users { joined }
import ./scenes {
  correct_species_by_admin, kapok, mark, post_climb, post_want, promise, receive, terms,
}

test "a want's samples download as a sheet, in which no note can run as a formula"
    with scenarios, test_tabs {
  play(() => {
    (rae, ann) = (joined("rae"), joined("ann"))
    leaves = post_want(rae, "Leaves")
    _ = promise(ann, post_climb(ann, "T-9", day: 4), leaves)
    mark(ann, promise(ann, post_climb(ann, "T-1"), leaves), :collected, note: "=1+1")
    received = promise(ann, post_climb(ann, "T-2"), leaves)
    mark(ann, received, :collected)
    receive(rae, received, "=2+2")
    tab = rae.open_tab("/wants/{leaves}")
    tab.click("Download CSV")
    [file] = tab.downloads() else panic("expected one file")
    expect file.name == "Leaves.csv" and file.body.starts_with("\u{feff}")
    expect file.text().lines() == [
      "Tree,Species,Day,Climber,Status,Note,Warnings,Verdict,Bench note",
      `"T-1","Ficus insipida","2027-03-01","ann","collected","'=1+1","","",""`,
      `"T-2","Ficus insipida","2027-03-01","ann","collected","","","received","'=2+2"`,
      "T-9,Ficus insipida,2027-03-04,ann,promised,,,,",
    ]
  })
}

test "the sheet warns of a sample whose tree has turned out to be another species" with scenarios {
  play(() => {
    (rae, ann) = (joined("rae"), joined("ann"))
    leaves = post_want(rae, "Leaves")
    mark(ann, promise(ann, post_climb(ann, "1"), leaves), :collected)
    correct_species_by_admin("1", kapok)
    expect rae.send(Server.sample_sheet.of_want(leaves)).lines()[1]
      == "1,Ceiba pentandra,2027-03-01,ann,collected,,This tree is now on record as Ceiba pentandra.,,"
  })
}

test "a tag only gets an apostrophe if it's a formula, and a note keeps its own" with scenarios {
  play(() => {
    ann = joined("ann")
    leaves = post_want(ann, "Leaves", trees: 7)
    for tag in ["0042", "1-23", "3.5", "12/3", "1,234", "MAR-12", "=1+7"] {
      mark(ann, promise(ann, post_climb(ann, tag), leaves), :collected, note: "-80 freezer")
    }

    rows = csv.rows(ann.send(Server.sample_sheet.of_want(leaves)), ',')[1..]
    expect rows.map(row => row[0]) == ["0042", "1-23", "3.5", "12/3", "1,234", "MAR-12", "'=1+7"]
    expect rows.all(row => row[5] == "'-80 freezer")
  })
}

test "a tag keeps its own apostrophe, in whichever row, and a number keeps its sign"
    with scenarios {
  play(() => {
    ann = joined("ann")
    (leaves, tags) = (post_want(ann, "Leaves", trees: 4), ["-5", "'042", "T-1", "'=1+7"])
    for tag in tags {
      mark(ann, promise(ann, post_climb(ann, tag), leaves), :collected, note: "Bag 1\r\nBag 2")
    }

    rows = csv.rows(ann.send(Server.sample_sheet.of_want(leaves)), ',')[1..]
    expect rows.map(row => row[0]).join(" ") == tags.join(" ")
  })
}

test "a tag gets an apostrophe before each sign that could start a formula" with scenarios {
  play(() => {
    ann = joined("ann")
    leaves = post_want(ann, "Leaves", trees: 5)
    for tag in ["O'Neil 4", "-5a", "@9", "+A1", "6;=A2"] {
      mark(ann, promise(ann, post_climb(ann, tag), leaves), :collected)
    }

    rows = csv.rows(ann.send(Server.sample_sheet.of_want(leaves)), ',')[1..]
    expect rows.map(row => row[0]) == ["O'Neil 4", "'-5a", "'@9", "'+A1", "6;'=A2"]
  })
}

// ## Every short tag

// Returns the row for a sample that has this text as its tag, and in every other field of text.
fn row_with(text: Tag) -> List<Text> {
  var db = State {}
  plan = Plan { day: time.date(Moment.epoch()), spare_minutes: 10 }
  db.names.put("ann", text)
  db.wants.put("want", Want { researcher_id: "ann", terms: terms("Leaves") })
  db.trees.put("tree", Tree { tag: text, species: text })
  db.climbs.put("climb", Climb { climber_id: "ann", tree_id: "tree", plan })
  promised = Promise { climb_id: "climb", want_id: "want", tree_id: "tree", minutes: 10 }
  db.promises.put("sample", promised.with_report(:collected, text).with_verdict(:received, text))
  copy csv.rows(of_want(backend.fake_user("ann"), db, Moment.epoch(), "want"), ',')[1]
}

// A spreadsheet that's set to another separator starts a new cell at each of these.
fn parts_of(cell: Str) -> List<Text> {
  cell.replace(";", ",").replace("\t", ",").split(',').list().map(it => Text(it))
}

// A sign that's followed by a number is just that number.
fn is_formula(part: Str) -> Bool {
  match part.bytes {
    ['=' | '@', ..] => true
    ['+' | '-', ..] => part.bytes[1..].any(byte => byte is 'A' | '=' | '@' | '+' | '-' | '/')
    else => false
  }
}

fn starts_with_a_sign(part: Str) -> Bool { part.bytes is ['=' | '@' | '+' | '-', ..] }

const symbols: [Str] = ["", "0", "7", "A", " ", ".", "/", ",", ";", "\t", "'", "=", "@", "+", "-"]

test "each tag is as it's on record unless a sign could start a formula, and no cell is one" {
  set_time_limit(120s)
  var texts: List<Text> = [""]
  for _ in 0..4 {
    texts = texts.flat_map(text => symbols.map(symbol => "{text}{symbol}"))
  }

  for text in Set.of(texts) {
    row = row_with(Tag.of(text) else continue)
    expect not row.flat_map(parts_of).any(is_formula)
    if text.contains("\t") or parts_of(text).any(starts_with_a_sign) {
      expect row[0].replace("'", "") == text.replace("'", "")
    } else {
      expect row[0] == text
    }
  }
}
