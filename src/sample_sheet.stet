// A want's samples as a spreadsheet, for the researcher's own records.
import csv { ColumnFormat }
import server/backend { Now, User }
import ../share/samples { Sample }
import ./state { State }
import ./wants

// The writer puts an apostrophe before a formula, and in :words also before what a spreadsheet
// would change, such as 007. A tag has to match the station's own list, so it isn't :words.
table Column | heading: Str | format: ColumnFormat {
  tree       | "Tree"       | :general
  species    | "Species"    | :words
  day        | "Day"        | :general
  climber    | "Climber"    | :words
  status     | "Status"     | :words
  note       | "Note"       | :words
  warnings   | "Warnings"   | :words
  verdict    | "Verdict"    | :words
  bench_note | "Bench note" | :words
}

fn Column.cell(self, sample: Sample) -> Text {
  match self {
    :tree => sample.tag
    :species => sample.species
    :day => "{sample.day}"
    :climber => sample.climber
    :status => sample.status.name
    :note => sample.note
    :warnings => sample.warnings.join(" ")
    :verdict => sample.verdict?.name else ""
    :bench_note => sample.bench_note
  }
}

// Excel needs this mark to read accented names.
const byte_order_mark = "\u{feff}"

export query of_want(user: User, db: State, now: Now, id: Text) -> Text {
  var writer = csv.Writer.for_people(',', Column.all.map(column => column.format))
  writer.write_row(Column.all.map(column => Text(column.heading)))
  var sheet: Text = "{byte_order_mark}{writer.take_text()}"
  for sample in wants.get(user, db, now, id).samples.sorted_by(it => it.day) {
    writer.write_row(Column.all.map(column => column.cell(sample)))
    sheet.add(with_own_apostrophes(writer.take_text(), sample.tag))
  }

  sheet
}

// The writer may double a tag's own apostrophe, as in '042, and can't be told not to. If that's all
// that it did to the tag in this row, the tag is put back. One that it marked as a formula stays.
fn with_own_apostrophes(take row: Text, tag: Str) -> Text {
  if not tag.has('\'') or not row.contains("''") { return row }
  column = Int(Column.tree)
  {
    written = csv.rows(row, ',')[0][column]
    if without_doubles(written) != without_doubles(tag) { return row }
    csv.with_changes(row, csv.Writer.for_programs(','), [:set(row: 1, column, value: tag)])
  } catch _ {
    panic("the writer has just made this row")
  }
}

fn without_doubles(text: Str) -> Text {
  var single = Text(text)
  while single.contains("''") { single = single.replace("''", "'") }
  single
}
