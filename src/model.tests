// Plays generated steps against the server and against a plain model, and compares the two.
import calls { Edit, Seen }
import random { Rng }
import time { Date }
import server/scenarios { TestClient, wait }
import ../share/samples { Snapshot, Status, Verdict }
import ./board
import ./climbs { CallingOff, NewClimb }
import ./main { play }
import ./people
import ./plain_board { Entry, Model, PlainClimb, PlainWant, Warning, is_harmless, positions }
import ./promises
import ./records { Plan, Terms }
import ./scene_users { id_of, joined, signed_in }
import ./scenes { correcting, correcting_species, fig, kapok, march, mark, undo_report }
import ./trees
import ./verdicts
import ./wants

// Four trees and two species, each spelled in two ways.
const tags: [[Str; 2]] = [["T-1", "t01"], ["T-2", "t 2"], ["T-12", "#T.012"], ["T-21", "t21"]]
const species_names: [[Str; 2]] = [[fig, "ficus  INSIPIDA"], [kapok, "ceiba pentandra"]]

const instructions: [Str] = ["", "Three leaves", "three leaves", "Thirty sun leaves"]

// Two members come before the admin, who climbs and posts wants too.
const names: [Str] = ["ann", "bo", "admin"]
const people_count = 3
const admin = 2

// Promises and reports come most often, so that the other steps have something to disturb.
table Step        | weight: F64 {
  make            | 4.0
  take_offer      | 5.0
  withdraw        | 2.0
  collect         | 3.0
  miss            | 4.0
  undo            | 5.0
  receive         | 2.0
  reject          | 3.0
  receive_all     | 4.0
  undo_verdict    | 3.0
  post_climb      | 2.0
  move_climb      | 2.0
  change_spare    | 2.0
  call_off        | 1.0
  correct_tree    | 3.0
  post_want       | 1.0
  change_want     | 7.0
  set_closed      | 1.0
  correct_species | 1.5
  set_disabled    | 1.5
  let_a_day_pass  | 0.5
}

fn date_of(day: Int) -> Date {
  march(1).plus_days(day) else panic("that's outside the calendar")
}

fn plan_of(climb: PlainClimb) -> Plan {
  Plan { day: date_of(climb.day), spare_minutes: climb.spare }
}

fn terms_of(want: PlainWant) -> Terms {
  Terms {
    sample: "Sample {want.renames}",
    species: want.species.map(species => Text(species_names[species][0])),
    trees: want.trees,
    minutes_each: want.minutes,
    last_day: want.last_day.map(date_of),
    instructions: want.instructions,
  }
}

type Answer = accepted | invalid | forbidden | signed_out

// `turned_away` is the answer that's due if the latest step's sender had no right to take it.
type Season {
  people: List<TestClient>,
  rng: Rng,
  model: Model = Model {},
  turned_away: Answer? = none,
}

fn Season.new(seed: Int) -> Season {
  var season = Season {
    people: [joined("ann"), joined("bo"), signed_in("admin")],
    rng: random.new(seed),
  }

  for want in [
    PlainWant { owner: 0, species: 0, trees: 1, minutes: 10 },
    PlainWant { owner: 1, species: 0, trees: 2, minutes: 15 },
    PlainWant { owner: 1, species: 1, trees: 2, minutes: 10 },
    PlainWant { owner: admin, species: none, trees: 2, minutes: 5 },
  ] {
    id = season.people[want.owner].send(Server.wants.post(terms_of(want)))
    season.model.wants.push(PlainWant { ..want, id })
  }

  season
}

// Who sends a step that's only for `owner`. Now and then it's someone else.
fn Season.sender(edit self, owner: Int) -> TestClient {
  other = (owner + 1 + @rng.below(people_count - 1)) % people_count
  person = if @rng.chance(0.2) { other } else { owner }
  if person != owner { @turned_away = :forbidden }
  @client_of(person)
}

fn Season.client_of(edit self, person: Int) -> TestClient {
  if @model.disabled.has(person) { @turned_away = :signed_out }
  @people[person]
}

fn Season.pick<T: Copy>(edit self, choices: [T]) -> T {
  @rng.choice(choices) else panic("a step is only taken if it has a target")
}

// Most steps go to the latest few rows, so that they compete for trees and minutes.
fn Season.pick_recent(edit self, rows: [Int]) -> Int { @pick(rows[max(0, rows.size - 3)..]) }

fn Season.recent_climb(edit self) -> Int {
  @pick_recent(positions(@model.climbs, climb => not climb.is_called_off))
}

// Each climb, paired with each want that it's offered.
fn all_offers(model: Model) -> List<(Int, Int)> {
  positions(model.climbs, _ => true)
    .flat_map(climb => model.offers(model.climbs[climb]).map(want => (climb, want)))
}

fn has_a_target(model: Model, step: Step) -> Bool {
  match step {
    :post_climb | :post_want | :set_disabled => true
    :take_offer => not all_offers(model).is_empty()
    :withdraw => not model.entries.is_empty()
    :collect => model.entries.any(entry => entry.status != :collected)
    :miss => model.entries.any(entry => entry.status != :missed)
    :undo => model.entries.any(entry => entry.status != :promised)
    :receive => model.entries.any(entry => entry.verdict != :received)
    :reject => model.entries.any(entry => entry.verdict != :rejected)
    :receive_all => model.entries.any(entry => model.is_ready(entry))
    :undo_verdict => model.entries.any(entry => entry.verdict is not none)
    else => model.climbs.any(climb => not climb.is_called_off)
  }
}

// ## Steps
// Each is taken in the model, and then sent to the server, which may refuse it.

fn Season.take_step(edit self, step: Step) {
  want = @model.wants.size - 1 - @rng.below(4)
  match step {
    :make => @make(@recent_climb(), want)
    :take_offer => {
      (climb, offered) = @pick(all_offers(@model))
      @make(climb, offered)
    }
    :withdraw => @withdraw()
    :collect => @set_status(:collected)
    :miss => @set_status(:missed)
    :undo => @set_status(:promised)
    :receive => @set_verdict(:received)
    :reject => @set_verdict(:rejected)
    :receive_all => @receive_all()
    :undo_verdict => @set_verdict(none)
    :post_climb => @post_climb()
    :move_climb => @replan(day: @model.today + @rng.between(-1, 2))
    :change_spare => @replan(spare: @pick([4, 9, 10, 15, 20, 30]))
    :call_off => @call_off(@recent_climb())
    :correct_tree => @correct_tree(@recent_climb())
    :post_want => @post_want()
    :change_want => @change_want(want)
    :set_closed => @set_closed(want)
    :correct_species => @correct_species(@recent_climb())
    :set_disabled => @set_disabled(@rng.below(admin), @rng.chance(0.25))
    :let_a_day_pass => {
      @model.today += 1
      wait(24h)
    }
  }
}

fn Season.make(edit self, climb: Int, want: Int) {
  (planned, agreed) = (copy @model.climbs[climb], copy @model.wants[want])
  @model.entries.push(Entry { climb, want, agreed })
  id = @sender(planned.owner)
    .send(Server.promises.make(planned.id, agreed.id, Seen.of(terms_of(agreed))))
  @model.entries[@model.entries.size - 1].id = id
}

fn Season.withdraw(edit self) {
  at = @pick_recent(positions(@model.entries, _ => true))
  entry = @model.entries.remove(at)
  @sender(@model.climbs[entry.climb].owner).send(Server.promises.withdraw(entry.id))
}

fn Season.set_status(edit self, status: Status) {
  at = @pick_recent(positions(@model.entries, entry => entry.status != status))
  was = copy @model.entries[at]
  @model.entries[at].status = status
  sender = @sender(@model.climbs[was.climb].owner)
  match status {
    :collected => mark(sender, was.id, :collected)
    :missed => mark(sender, was.id, :missed)
    :promised => undo_report(sender, was.id, was.status)
  }
}

fn Season.as_shown(self, entry: Entry) -> Snapshot {
  samples = @people[admin].send(Server.wants.get(@model.wants[entry.want].id)).samples
  (samples.first_where(it => it.id == entry.id) else panic("not listed")).snapshot()
}

fn Season.set_verdict(edit self, verdict: Verdict?) {
  var targets = positions(@model.entries, entry => entry.verdict != verdict)
  waiting = targets.filter(it => @model.is_waiting(@model.entries[it]))
  if not waiting.is_empty() and @rng.chance(0.8) { targets = waiting }
  at = @pick_recent(targets)
  @model.entries[at].verdict = verdict
  seen = Seen.of(@as_shown(@model.entries[at]))
  sender = @sender(@model.wants[@model.entries[at].want].owner)
  if verdict is some(given) {
    sender.send(Server.verdicts.give(seen, given, given.name))
  } else {
    sender.send(Server.verdicts.undo(seen))
  }
}

fn Season.receive_all(edit self) {
  ready = positions(@model.entries, entry => @model.is_ready(entry))
  chosen = @pick_recent(ready)
  want = @model.entries[chosen].want
  taken = ready.filter(at => @model.entries[at].want == want)
  for at in taken { @model.entries[at].verdict = :received }
  seen = Seen.of(taken.map(at => @as_shown(@model.entries[at])))
  @sender(@model.wants[want].owner).send(Server.verdicts.receive_all(seen))
}

fn Season.post_climb(edit self) {
  climb = PlainClimb {
    owner: @rng.below(people_count),
    tree: @rng.below(tags.size - 1),  // Only a correction reaches the last, so it comes and goes.
    species: if @rng.chance(0.3) { 1 } else { 0 },
    day: @model.today + @pick([-1, 0, 0, 0, 1, 2]),
    spare: 20,
  }

  @model.climbs.push(climb)
  (tag, species) = (tags[climb.tree][@rng.below(2)], species_names[climb.species][@rng.below(2)])
  posting = Server.climbs.post(NewClimb { tag, species, plan: plan_of(climb) })
  id = @client_of(climb.owner).send(posting)
  @model.climbs[@model.climbs.size - 1].id = id
}

fn Season.replan(edit self, day: Int? = none, spare: Int? = none) {
  at = @recent_climb()
  was = copy @model.climbs[at]
  climb = PlainClimb { ..was, day: day else was.day, spare: spare else was.spare }
  @model.climbs[at] = climb
  _ = @sender(was.owner).send(Server.climbs.change(was.id, Edit.of(plan_of(was), plan_of(climb))))
}

fn Season.call_off(edit self, at: Int) {
  (climb, promised) = (copy @model.climbs[at], @model.entries.count(entry => entry.climb == at))
  @model.climbs[at].is_called_off = true
  @model.entries.retain(entry => entry.climb != at)
  seen = Seen.of(CallingOff { id: climb.id, day: date_of(climb.day), promised })
  @sender(climb.owner).send(Server.climbs.call_off(seen))
}

fn Season.correct_tree(edit self, at: Int) {
  (tree, species) = (@rng.below(tags.size), if @rng.chance(0.3) { 1 } else { 0 })
  climb = PlainClimb {
    ..@model.climbs[at],
    tree,
    species,
    corrections: @model.climbs[at].corrections + 1,
  }

  (tag, name) = (tags[tree][@rng.below(2)], species_names[species][@rng.below(2)])
  correction = correcting(@people[admin], climb.id, tag, name)
  @model.climbs[at] = climb
  _ = @sender(climb.owner).send(correction)
}

// Otherwise the wants would fill up with samples that their verdicts keep in place.
fn Season.post_want(edit self) {
  want = PlainWant { owner: @rng.below(people_count), species: 0, trees: 2, minutes: 5 }
  id = @client_of(want.owner).send(Server.wants.post(terms_of(want)))
  @model.wants.push(PlainWant { ..want, id })
}

fn Season.change_want(edit self, at: Int) {
  var want = @model.wants[at]
  match @rng.below(7) {
    0 => want.renames += 1
    1 => want.species = if @rng.chance(0.4) { none } else { @rng.below(2) }
    2 => want.trees = @rng.between(1, 3)
    3 => want.minutes = 5 * @rng.between(1, 3)
    4 | 5 => want.instructions = instructions[@rng.below(instructions.size)]
    else => want.last_day = if @rng.chance(0.3) { none } else { @model.today + @rng.between(-1, 1) }
  }

  was = replace(edit @model.wants[at], want)
  _ = @sender(was.owner).send(Server.wants.change(was.id, Edit.of(terms_of(was), terms_of(want))))
}

fn Season.set_closed(edit self, at: Int) {
  @model.wants[at].is_closed = @rng.chance(0.3)
  want = copy @model.wants[at]
  @sender(want.owner).send(Server.wants.set_closed(want.id, want.is_closed))
}

fn Season.correct_species(edit self, at: Int) {
  (tree, species) = (@model.climbs[at].tree, @rng.below(2))
  for edit climb in @model.climbs {
    if climb.tree == tree { climb.species = species }
  }

  shown = @people[admin].send(Server.climbs.get(@model.climbs[at].id)).climb
  correction = correcting_species(@people[admin], shown.tree_id, species_names[species][0])
  _ = @sender(admin).send(correction)
}

fn Season.set_disabled(edit self, person: Int, is_disabled: Bool) {
  @sender(admin).send(Server.people.set_disabled(id_of(@people[admin], names[person]), is_disabled))
  if not is_disabled and @model.disabled.has(person) { @people[person] = signed_in(names[person]) }
  @model.disabled.retain(it => it != person)
  if is_disabled { @model.disabled.push(person) }
}

// ## Comparing

fn Season.play_step(edit self) -> (Step, Answer) {
  steps = Step.all.filter(it => has_a_target(@model, it))
  step = steps[@rng.weighted(steps.map(it => it.weight)) else panic("a climb can always be posted")]
  before = copy @model
  var answer = Answer.accepted
  @turned_away = none
  @take_step(step) catch refusal {
    answer = match refusal.kind {
      :invalid => :invalid
      :forbidden => :forbidden
      :signed_out => :signed_out
      else => fail refusal
    }
  }

  expected: Answer = @turned_away
    else if is_harmless(before, @model) { :accepted } else { :invalid }
  expect (step, answer) == (step, expected)
  if answer != :accepted { @model = before }
  (step, answer)
}

fn kinds_of(warnings: [Text]) -> List<Warning> {
  warnings.map(
    text => Warning.all.first_where(it => text.contains(it.words))
      else panic("the model has no such warning")
  )
}

fn tree_with(tag: Str) -> Int {
  tags.find_where(spellings => spellings.has(tag)) else panic("the model has no such tag")
}

fn expect_agreement(member: TestClient, model: Model) {
  overview = member.send(Server.board.get())
  expect overview.planned.map(it => it.climb.id)
    == model.climbs.filter(it => model.is_planned(it)).sorted_by(it => it.day).map(it => it.id)
  expect overview.open_wants.map(it => it.id).sorted()
    == positions(model.wants, want => model.is_open(want, model.today))
      .filter(want => model.to_find(want) > 0)
      .map(want => model.wants[want].id)

  expect overview.to_check_in.map(it => (it.want_id, it.waiting))
    == positions(model.wants, want => want.owner == admin)
      .map(
        at => (
          model.wants[at].id,
          model.entries.count(it => it.want == at and model.is_waiting(it)),
        )
      )
      .filter(((_, waiting)) => waiting > 0)

  expect member.send(Server.trees.known()).trees.map(it => tree_with(it.tag)).sorted()
    == positions(tags, _ => true).filter(tree => model.is_on_record(tree))

  for at, climb in model.climbs {
    if climb.is_called_off {
      expect member.send(Server.climbs.get(climb.id)) fails e and e.kind is :not_found
      continue
    }

    shown = member.send(Server.climbs.get(climb.id))
    expect shown.climb.plan == plan_of(climb) and shown.climb.free_minutes == model.free(at)
    expect tree_with(shown.climb.tree.tag) == climb.tree
    expect species_names[climb.species].has(shown.climb.tree.species)
    expect shown.offers.map(it => it.id) == model.offers(climb).map(want => model.wants[want].id)
    expect shown.promises.map(it => (it.id, it.status, it.minutes))
      == model.entries.filter(it => it.climb == at).map(it => (it.id, it.status, it.agreed.minutes))
    expect shown.promises.map(it => kinds_of(it.warnings))
      == model.entries.filter(it => it.climb == at).map(it => model.warnings(it))
    expect shown.climb.rejected
      == model.entries.count(it => it.climb == at and it.verdict == :rejected)
    expect shown.climb.promised == model.entries.count(it => it.climb == at and it.is_awaited())
    of_its_tree = member.send(Server.trees.get(shown.climb.tree_id)).climbs
    expect of_its_tree.any(it => it.climb.id == climb.id)
      == (model.is_planned(climb) or climb.day < model.today)
  }

  for at, want in model.wants {
    shown = member.send(Server.wants.get(want.id))
    expect shown.want.terms == terms_of(want) and shown.want.to_find == model.to_find(at)
    entries = model.entries.filter(it => it.want == at)
    expect shown.want.stage.name == model.stage(at)
    expect shown.want.received == entries.count(it => it.verdict == :received)
    expect shown.want.collected
      == entries.count(it => it.status == :collected and it.verdict is none)
    expect shown.want.promised == entries.count(it => it.is_awaited())
    expect shown.samples.map(it => tree_with(it.tag))
      == entries.map(it => model.climbs[it.climb].tree)
    expect shown.samples.map(it => (it.verdict, it.is_waiting))
      == entries.map(it => (it.verdict, model.is_waiting(it)))
    expect shown.samples.map(it => kinds_of(it.warnings))
      == model.entries.filter(it => it.want == at).map(it => model.warnings(it))
    candidates = positions(model.climbs, climb => model.offers(climb).has(at))
      .sorted_by(climb => model.climbs[climb].day)
    expect shown.candidates.map(it => (it.climb.id, it.wants_that_fit))
      == candidates.map(climb => (model.climbs[climb].id, model.wants_that_fit(climb)))
  }
}

// Returns the answers that each kind of step got.
fn play_season(seed: Int, steps: Int) -> Set<(Step, Answer)> {
  var season = Season(seed), answers = Set<(Step, Answer)>()
  for number in 1..=steps {
    _ = answers.add(season.play_step())
    if number % 20 == 0 { expect_agreement(season.people[admin], season.model) }
  }

  answers
}

test "the server refuses just the steps that would do harm" (seed: Int) with scenarios {
  set_time_limit(5m)
  play(() => { _ = play_season(seed, steps: 100) })
}

// Otherwise a change to the weights could leave the test above passing, but trying little.
test "a long season has every kind of step accepted, and refused in each way that it can be"
    with scenarios {
  set_time_limit(5m)
  play(() => {
    answers = play_season(1, steps: 2_000)
    for step in Step.all {
      expect answers.has((step, :accepted))
      expect answers.has((step, :forbidden)) or step is :post_climb | :post_want | :let_a_day_pass
      expect answers.has((step, :invalid))
        or step is :receive_all | :post_want | :set_closed | :correct_species | :set_disabled
          | :let_a_day_pass
    }

    expect answers.has((:make, :signed_out))
  })
}
