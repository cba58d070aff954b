// A want's samples as a spreadsheet, for the researcher's own records.
import csv
import server/backend { Now, User }
import ./state { State }
import ./wants

// Excel needs this mark to read accented names.
const byte_order_mark = "\u{feff}"

export query of_want(user: User, db: State, now: Now, id: Text) -> Text {
  var sheet = csv.Writer.for_people(',', [
    :words, :words, :general, :words, :words, :words, :words, :words, :words,
  ])
  sheet.write_row([
    "Tree", "Species", "Day", "Climber", "Status", "Note", "Warnings", "Verdict", "Bench note",
  ])
  for sample in wants.get(user, db, now, id).samples.sorted_by(it => it.day) {
    sheet.write_row([
      sample.tag,
      sample.species,
      "{sample.day}",
      sample.climber,
      sample.status.name,
      sample.note,
      sample.warnings.join(" "),
      sample.verdict?.name else "",
      sample.bench_note,
    ])
  }

  "{byte_order_mark}{sheet.take_text()}"
}
