// A promise as its researcher thinks of it. The page and the server both take snapshots of one.
import fields
import time { Date }

// What the climber reports, and what the researcher finds at the bench. These two are saved.
pub type Status = promised | collected | missed
pub type Verdict = received | rejected

pub data Sample {
  id: Text,
  climb_id: Text,
  tag: Text,
  species: Text,
  day: Date,
  climber: Text,
  status: Status,
  note: Text,
  warnings: List<Text>,
  verdict: Verdict?,
  bench_note: Text,
  is_waiting: Bool,
  revision: Int,
}

pub Sample is fields.Fields

// What a verdict depends on. The page sends it as it was shown, and the server compares that with
// its own. The revision stands for the sample's tree, its report, its verdict and their notes, so
// it also shows a change that was changed back.
pub data Snapshot { id: Text, revision: Int, day: Date, species: Text, warnings: List<Text> }

pub fn Sample.snapshot(self) -> Snapshot {
  Sample { id, revision, day, species, warnings, .. } = self
  Snapshot { id, revision, day, species, warnings }
}
