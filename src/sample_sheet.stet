// A want's samples as a spreadsheet, for the researcher's own records.
import csv
import server/backend { Now, User }
import ./state { State }
import ./wants

// Excel needs this mark to read accented names.
const byte_order_mark = "\u{feff}"

export query of_want(user: User, db: State, now: Now, id: Text) -> Text {
  // A tag has to match the station's own list, so it's :general, which only marks a formula.
  var sheet = csv.Writer.for_people(',', [
    :general, :words, :general, :words, :words, :words, :words, :words, :words,
  ])
  sheet.write_row([
    "Tree", "Species", "Day", "Climber", "Status", "Note", "Warnings", "Verdict", "Bench note",
  ])
  var exact_tags = List<csv.Change>()
  for i, sample in wants.get(user, db, now, id).samples.sorted_by(it => it.day) {
    // The writer may double a tag's own apostrophe, as in '042, so such a tag is put back.
    if sample.tag.has('\'') and not could_run(sample.tag) {
      exact_tags.push(:set(row: i + 2, column: 0, value: sample.tag))
    }

    sheet.write_row([
      sample.tag,
      sample.species,
      "{sample.day}",
      sample.climber,
      sample.status.name,
      sample.note,
      sample.warnings.join(" "),
      sample.verdict?.name else "",
      sample.bench_note,
    ])
  }

  text = csv.with_changes(sheet.take_text(), csv.Writer.for_programs(','), exact_tags) catch _ {
    panic("the sheet has just been written, with those rows")
  }

  "{byte_order_mark}{text}"
}

// Whether the writer takes this for a formula, when its own apostrophes are read as letters.
fn could_run(tag: Str) -> Bool {
  var probe = csv.Writer.for_people(',')
  probe.write_cell(tag.replace("'", "A"))
  probe.take_text().has('\'')
}
