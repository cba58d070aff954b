// Phrases that several screens use.
import locale
import time { Date }
import ../../src/summaries { WantSummary }

// Gives a day such as "Today, Mar 1" or "Friday, Mar 5", with its year if that isn't this one.
pub fn day_name(day: Date, today: Date) -> Text {
  name: Text = match day.day_number() - today.day_number() {
    -1 => "Yesterday"
    0 => "Today"
    1 => "Tomorrow"
    else => locale.date(day, :weekday)
  }

  "{name}, {locale.date(day, if day.year == today.year { :month_and_day } else { :medium })}"
}

// Gives counts such as "2 collected · 1 promised", leaving out those that are 0.
pub fn tally(counts: [(Int, Str)]) -> Text {
  counts.filter(((count, _)) => count > 0).map(((count, word)) => "{count} {word}").join(" · ")
}

// Gives a line such as "10 min · for Rae · by Mar 9, 2027".
pub fn conditions(want: WantSummary, minutes: Int) -> Text {
  line = "{minutes} min · for {want.researcher}"
  last_day = want.terms.last_day else return line
  "{line} · by {locale.date(last_day)}"
}
