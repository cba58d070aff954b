// A plain model of the board, written from NOTES.md, which shares no logic with the server. People,
// trees, species and days are numbers, and one row refers to another by its position.
import ../share/samples { Status, Verdict }

pub data PlainWant {
  id: Text = "",
  owner: Int,
  species: Int?,
  trees: Int,
  minutes: Int,
  renames: Int = 0,
  instructions: Text = "",
  last_day: Int? = none,
  is_closed: Bool = false,
}

pub data PlainClimb {
  id: Text = "",
  owner: Int,
  tree: Int,
  species: Int,
  day: Int,
  spare: Int,
  is_called_off: Bool = false,
  corrections: Int = 0,  // This counts those that gave its own tree too.
}

// `agreed` is the want as it was when it was promised.
pub data Entry {
  id: Text = "",
  climb: Int,
  want: Int,
  agreed: PlainWant,
  status: Status = :promised,
  verdict: Verdict? = none,
}

pub fn Entry.is_awaited(self) -> Bool { @status == :promised and @verdict is none }

fn Entry.counts(self) -> Bool { @status != :missed and @verdict != :rejected }

pub data Model {
  today: Int = 0,
  wants: List<PlainWant> = [],
  climbs: List<PlainClimb> = [],
  entries: List<Entry> = [],
  disabled: List<Int> = [],
}

pub fn positions<T>(rows: [T], is_chosen: fn(T) -> Bool) -> List<Int> {
  List.filled_by(rows.size, i => i).filter(i => is_chosen(rows[i]))
}

fn Model.counted(self) -> List<Entry> { @entries.filter(entry => entry.counts()) }

pub fn Model.free(self, climb: Int) -> Int {
  spent = @entries.filter(it => it.climb == climb and it.status != :missed)
  @climbs[climb].spare - spent.sum(it => it.agreed.minutes)
}

pub fn Model.is_waiting(self, entry: Entry) -> Bool {
  is_overdue = entry.status == :promised and @climbs[entry.climb].day < @today
  entry.verdict is none and (entry.status == :collected or is_overdue)
}

// Whether "Receive all" takes it.
pub fn Model.is_ready(self, entry: Entry) -> Bool {
  @is_waiting(entry) and entry.status == :collected and @warnings(entry).is_empty()
}

// The name of the stage that the want's badge shows.
pub fn Model.stage(self, at: Int) -> Text {
  (want, entries) = (@wants[at], @entries.filter(it => it.want == at))
  if @disabled.has(want.owner) { return "researcher_left" }
  if want.is_closed { return "closed" }
  if entries.count(it => it.verdict == :received) == want.trees { return "complete" }
  if @to_find(at) > 0 {
    return if is_in_time(want, @today) { "open" } else { "expired" }
  }

  if entries.any(it => it.is_awaited()) { "covered" } else { "to_check_in" }
}

fn Model.trees_of(self, want: Int) -> List<Int> {
  @counted().filter(it => it.want == want).map(it => @climbs[it.climb].tree)
}

pub fn Model.to_find(self, want: Int) -> Int { @wants[want].trees - @trees_of(want).size }

fn is_in_time(want: PlainWant, day: Int) -> Bool { day <= (want.last_day else day) }

fn Model.suits(self, want: PlainWant, climb: PlainClimb) -> Bool {
  @is_open(want, climb.day) and (want.species else climb.species) == climb.species
}

pub fn Model.is_open(self, want: PlainWant, day: Int) -> Bool {
  not want.is_closed and not @disabled.has(want.owner) and is_in_time(want, day)
}

pub fn Model.is_planned(self, climb: PlainClimb) -> Bool {
  @today <= climb.day and not climb.is_called_off and not @disabled.has(climb.owner)
}

pub fn Model.is_on_record(self, tree: Int) -> Bool {
  @climbs.any(it => it.tree == tree and not it.is_called_off)
}

// `words` are in that warning, and in no other.
pub table Warning    | words: Str {
  other_sample       | "a different sample"
  other_species      | "now on record as"
  climber_left       | "climber has left"
  researcher_left    | "researcher has left"
  closed             | "has closed"
  too_late           | "last day"
  other_minutes      | "this takes"
  other_instructions | "the instructions"
}

pub fn Model.warnings(self, entry: Entry) -> List<Warning> {
  (climb, want) = (@climbs[entry.climb], @wants[entry.want])
  is_awaited = entry.is_awaited()
  Warning.all.filter(warning => match warning {
    :other_sample => want.renames != entry.agreed.renames
    :other_species => entry.counts() and (want.species else climb.species) != climb.species
    :climber_left => is_awaited and @disabled.has(climb.owner)
    :researcher_left => is_awaited and @disabled.has(want.owner)
    :closed => is_awaited and want.is_closed
    :too_late => is_awaited and not is_in_time(want, climb.day)
    :other_minutes => is_awaited and want.minutes != entry.agreed.minutes
    :other_instructions => is_awaited and want.instructions != entry.agreed.instructions
  })
}

// The wants that a climb's tree would advance, nearest completion first.
pub fn Model.offers(self, climb: PlainClimb) -> List<Int> {
  if not @is_planned(climb) { return [] }
  positions(@wants, want => @suits(want, climb))
    .filter(want => @to_find(want) > 0 and not @trees_of(want).has(climb.tree))
    .sorted_by(want => (@to_find(want), -@trees_of(want).size, want))
}

pub fn Model.wants_that_fit(self, climb: Int) -> Int {
  @offers(@climbs[climb]).count(want => @wants[want].minutes <= @free(climb))
}

// ## Harm
// The model doesn't say when a step is allowed. A test takes the step, and then looks for harm.

pub fn is_harmless(before: Model, after: Model) -> Bool {
  for want in 0..before.wants.size {
    if not want_is_sound(before, after, want) { return false }
  }

  for climb in 0..after.climbs.size {
    if not climb_is_sound(before, after, climb) { return false }
  }

  after.entries.all(entry => entry_is_sound(before, after, entry))
    and after.entries.all(entry => verdict_is_sound(before, after, entry))
    and before.entries.all(was => was.is_awaited() or after.entries.any(it => it.id == was.id))
}

fn want_is_sound(before: Model, after: Model, at: Int) -> Bool {
  (was, want, trees) = (before.wants[at], after.wants[at], after.trees_of(at))
  trees.size <= want.trees
    and Set.of(trees).size == trees.size
    and (trees.is_empty() or (want.renames == was.renames and want.species == was.species))
    and (want.last_day == was.last_day or is_in_time(want, after.today))
}

fn climb_is_sound(before: Model, after: Model, at: Int) -> Bool {
  climb = after.climbs[at]
  if climb.is_called_off { return true }
  has_one_species =
    after.climbs.all(it => it.is_called_off or it.tree != climb.tree or it.species == climb.species)
  may_take_its_day = after.today <= climb.day
    and after.entries
      .filter(it => it.climb == at)
      .all(it => it.is_awaited() and is_in_time(after.wants[it.want], climb.day))
  has_one_species
    and correction_is_sound(before, after, at)
    and after.free(at) >= 0
    and (before.climbs.get(at)?.day == climb.day or may_take_its_day)
}

fn correction_is_sound(before: Model, after: Model, at: Int) -> Bool {
  (was, climb) = (before.climbs.get(at) else return true, after.climbs[at])
  climb.corrections == was.corrections
    or ((climb.tree != was.tree or climb.species == was.species)
      and after.entries.all(it => it.climb != at or it.verdict is none))
}

fn entry_is_sound(before: Model, after: Model, entry: Entry) -> Bool {
  (climb, want) = (after.climbs[entry.climb], after.wants[entry.want])
  is_as_agreed = want.renames == entry.agreed.renames and want.minutes == entry.agreed.minutes
  match (before.entries.first_where(it => it.id == entry.id)?.status, entry.status) {
    (none, _) => after.suits(want, climb) and after.today <= climb.day
    (some(:missed), :promised) => after.suits(want, climb) and is_as_agreed
    (some(:promised), :collected | :missed) => climb.day <= after.today
    (some(:collected), :missed) | (some(:missed), :collected) => false
    else => true
  }
}

fn verdict_is_sound(before: Model, after: Model, entry: Entry) -> Bool {
  was = before.entries.first_where(it => it.id == entry.id) else return true
  (climb, want) = (after.climbs[entry.climb], after.wants[entry.want])
  match (was.verdict, entry.verdict) {
    (none, some(_)) => before.is_waiting(was)
    (some(_), some(_)) => entry == was
    (some(:rejected), none) =>
      want.renames == entry.agreed.renames and (want.species else climb.species) == climb.species
    else => true
  }
}
