// The rows that the server saves. A form shows the message that follows each `where`.
import calls
import json { Json }
import time { Date }
import unicode
import ../share/naming
import ../share/samples { Status, Verdict }

pub type Note = Text where it.char_count() <= 1_000, "Keep this to 1,000 characters."

// Nobody spends more than a day's minutes on one day's climb.
pub type Minutes = Int where 1 <= it <= 1_440, "Enter from 1 to 1,440 minutes."

// ## Names
// A name is blank if `naming.is_blank` says so, and a change calls a check below on each new one.
// The types only say what can be read, from a call or from the disk. Each keeps the looser test
// that it was first saved under, since earlier releases took some invisible text.

pub type UserName = Text
  where not it.is_blank() and it.char_count() <= 100, "Enter a name of up to 100 characters."

pub type Species = Text
  where not unicode.trim(it).is_empty() and it.char_count() <= 80,
    "Enter a species of up to 80 characters."

pub type SampleName = Text
  where not unicode.trim(it).is_empty() and it.char_count() <= 80,
    "Name the sample, in up to 80 characters."

pub fn check_user_name(name: UserName) { refuse_blank<UserName>(name, field: "name") }
pub fn check_species(name: Species) { refuse_blank<Species>(name, field: "species") }
pub fn check_sample_name(name: SampleName) { refuse_blank<SampleName>(name, field: "sample") }

// Refuses a blank name with its type's own message.
fn refuse_blank<Name: Json + Owned>(name: Str, field: Str) {
  if naming.is_blank(name) { fail calls.invalid(message_of<Name>(), field: field) }
}

// A `where`'s message can't be a constant, so this gets it by reading an empty name.
fn message_of<Name: Json + Owned>() -> Text {
  _ = json.decode<Name>(json.quote("")) catch refusal { return "{refusal.reason}" }
  panic("no name may be empty")
}

// ## Wants

pub type TreeCount = Int where 1 <= it <= 500, "Ask for 1 to 500 trees."

// What a researcher asks for: one sample from each of several different trees.
pub data Terms {
  sample: SampleName,
  species: Species?,  // With none, any tree will do.
  trees: TreeCount,
  minutes_each: Minutes,
  last_day: Date? = none,
  instructions: Note = "",
}

pub fn Terms.takes_species(self, species: Str) -> Bool {
  // The rules and the claims about offers call this too, so they wouldn't notice a mistake in it.
  claim if @species is some(name) {
    result == naming.is_same_species(name, species)
  } else {
    result
  }

  wanted = @species else return true
  naming.is_same_species(wanted, species)
}

pub fn Terms.has_ended_by(self, day: Date) -> Bool { @last_day is some(last) and last < day }

pub data Want {
  researcher_id: Text,
  terms: Terms,
  is_closed: Bool = false,
  sample_version: Int = 0,              // This goes up whenever `terms.sample` changes.
  unedited_instructions: Note? = none,  // The first edit sets this.
}

// The instructions as they were posted, or for an older want, as they were at the upgrade.
pub fn Want.first_instructions(self) -> Note { @unedited_instructions else @terms.instructions }

// ## Trees and climbs

pub type Tag = Text
  where it.char_count() <= 30 and not naming.tree_id(it).is_empty(),
    "Enter the letters and digits on the tag, up to 30."

// `tag` is as its first climber wrote it.
pub data Tree { tag: Tag, species: Species }

// The page is sent the whole of a Tree, unlike the other rows.
pub Tree is Json

// The part of a climb that its climber can edit. Its tree is corrected separately.
pub data Plan { day: Date, spare_minutes: Minutes, note: Note = "" }

pub data Climb { climber_id: Text, tree_id: Text, plan: Plan, promised_minutes: Size = 0 }

pub fn Climb.free_minutes(self) -> Int { @plan.spare_minutes - @promised_minutes }

// ## Promises

// Where a sample stands: at its verdict if it has one, and otherwise at its report.
pub type Standing = promised | collected | missed | received | rejected

// One sample, for one want, from the tree that one climb goes up. It repeats the climb's tree so
// that an index can find it, and keeps the terms that its climber agreed to.
pub data Promise {
  climb_id: Text,
  want_id: Text,
  tree_id: Text,
  minutes: Minutes,
  status: Status = :promised,
  note: Note = "",  // Where the sample was left, or why it was missed.
  sample_version: Int = 0,
  instructions: Note? = none,  // Earlier releases didn't save these.
  verdict: Verdict? = none,
  bench_note: Note = "",
  revision: Int = 0,  // This goes up with each change.
}

pub fn Promise.with_report(self, status: Status, note: Note) -> Promise {
  Promise { ..self, status, note, revision: @revision + 1 }
}

pub fn Promise.with_verdict(self, verdict: Verdict?, bench_note: Note) -> Promise {
  Promise { ..self, verdict, bench_note, revision: @revision + 1 }
}

pub fn Promise.with_tree(self, tree_id: Str) -> Promise {
  Promise { ..self, tree_id, revision: @revision + 1 }
}

pub fn Promise.standing(self) -> Standing { standing_of(@verdict, @status) }

table standing_of(verdict: Verdict?, status: Status) -> Standing {
  some(:received) | _          => :received
  some(:rejected) | _          => :rejected
  none            | :promised  => :promised
  none            | :collected => :collected
  none            | :missed    => :missed
}

pub fn Promise.awaits_report(self) -> Bool { @status == :promised and @verdict is none }

// Whether it's waiting to be checked in. `day` is its climb's.
pub fn Promise.is_waiting(self, day: Date, today: Date) -> Bool {
  @standing() == :collected or (@awaits_report() and day < today)
}

// An older promise counts as made under the instructions that its want had at the upgrade.
pub fn Promise.agreed_instructions(self, want: Want) -> Note {
  @instructions else want.first_instructions()
}

// A promise that counts holds a place in its want, and its tree.
pub fn Promise.counts(self) -> Bool {
  // The indexes, the rules and the code all call this, so only this claim would notice a mistake.
  claim if @verdict is some(verdict) {
    result == (verdict == :received)
  } else {
    result == (@status is :promised | :collected)
  }

  @standing() is :promised | :collected | :received
}

// A rejected sample doesn't count, but its minutes stay spent.
pub fn Promise.minutes_held(self) -> Int {
  if @status == :missed { 0 } else { @minutes }
}
