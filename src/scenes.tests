// What the scenes share. Each scene starts on Monday, March 1, 2027, just after 09:00 UTC.
// `Server.FILE.NAME(…)` makes the call that the page would. A client's `send` sends it and returns
// the result, or fails as it would on the page. `post_call` returns the whole reply.
import calls { Edit, ExportCall, Seen }
import tasks
import test_tabs { css }
import time { Date }
import server/scenarios { Call, Reply, TestClient }
import ../share/samples { Sample, Status, Verdict }
import ./climbs { NewClimb }
import ./promises { Outcome, Report }
import ./records { Plan, Species, Terms, Tree }
import ./sample_sheet
import ./scene_users { signed_in }
import ./summaries { WantSummary }
import ./trees
import ./verdicts
import ./wants

pub const fig = "Ficus insipida"
pub const kapok = "Ceiba pentandra"

pub fn march(day: Int) -> Date { Date.of(2027, 3, day) else panic("that isn't in March") }

// ## Wants

pub fn terms(sample: Str, trees: Int = 3, minutes: Int = 10) -> Terms {
  Terms { sample, species: fig, trees, minutes_each: minutes }
}

// Posts a want from figs, and returns its id.
pub fn post_want(researcher: TestClient, sample: Str, trees: Int = 3, minutes: Int = 10) -> Text {
  researcher.send(Server.wants.post(terms(sample, trees, minutes)))
}

pub fn want_as_shown(member: TestClient, id: Str) -> WantSummary {
  member.send(Server.wants.list()).first_where(want => want.id == id) else panic("not listed")
}

pub fn amend(researcher: TestClient, id: Str, new_terms: Terms) {
  _ = researcher.send(
    Server.wants.change(id, Edit.of(want_as_shown(researcher, id).terms, new_terms))
  )
}

// This leaves out the received trees while there are none.
pub fn progress(member: TestClient, want_id: Str) -> Text {
  want = want_as_shown(member, want_id)
  received: Text = if want.received > 0 { "{want.received} received, " } else { "" }
  "{received}{want.collected} collected, {want.promised} promised, {want.to_find} to find"
}

// ## Climbs and trees

pub fn post_climb(
  climber: TestClient,
  tag: Str,
  minutes: Int = 30,
  day: Int = 1,
  species: Str = fig,
) -> Text {
  plan = Plan { day: march(day), spare_minutes: minutes }
  climber.send(Server.climbs.post(NewClimb { tag, species, plan }))
}

pub fn free_minutes(climber: TestClient, climb_id: Str) -> Int {
  climber.send(Server.climbs.get(climb_id)).climb.free_minutes
}

// Gives each offer's sample, with the number of trees that it has to find.
pub fn offers(member: TestClient, climb_id: Str) -> List<Text> {
  member.send(Server.climbs.get(climb_id)).offers.map(it => "{it.terms.sample}: {it.to_find}")
}

pub fn tree_as_shown(member: TestClient, climb_id: Str) -> Tree {
  member.send(Server.climbs.get(climb_id)).climb.tree
}

// The call that corrects a climb's tree, as `reader` now sees it.
pub fn correcting(reader: TestClient, id: Str, tag: Str, species: Str = fig) -> ExportCall<Tree> {
  Server.climbs.correct_tree(id, Edit.of(tree_as_shown(reader, id), Tree { tag, species }))
}

pub fn correct_tree(climber: TestClient, id: Str, tag: Str, species: Str = fig) {
  _ = climber.send(correcting(climber, id, tag, species))
}

// The call that corrects a tree's species, as `reader` now sees it.
pub fn correcting_species(
  reader: TestClient,
  tree_id: Str,
  species: Species,
) -> ExportCall<Species> {
  shown = reader.send(Server.trees.get(tree_id)).tree
  Server.trees.correct(tree_id, Edit.of(shown.species, species))
}

pub fn correct_species_by_admin(tree_id: Str, species: Species) {
  admin = signed_in("admin")
  _ = admin.send(correcting_species(admin, tree_id, species))
}

// ## Promises and reports

// The call that promises a want, as `reader` now sees it.
pub fn promising(reader: TestClient, climb_id: Str, want_id: Str) -> ExportCall<Text> {
  Server.promises.make(climb_id, want_id, Seen.of(want_as_shown(reader, want_id).terms))
}

pub fn promise(climber: TestClient, climb_id: Str, want_id: Str) -> Text {
  climber.send(promising(climber, climb_id, want_id))
}

pub fn mark(climber: TestClient, promise_id: Str, outcome: Outcome, note: Str = "") {
  climber.send(Server.promises.report(promise_id, outcome, note))
}

// The call that undoes a report, from a screen that showed this status and note.
pub fn undoing_report(id: Str, status: Status, note: Str = "") -> ExportCall<()> {
  Server.promises.undo_report(Seen.of(Report { id, status, note }))
}

pub fn undo_report(climber: TestClient, id: Str, status: Status, note: Str = "") {
  climber.send(undoing_report(id, status, note))
}

// Returns the warnings about a climb's only promise. Its screen, its printed list, its want's
// screen and the spreadsheet all have to have the same ones.
pub fn warnings_shown(member: TestClient, climb_id: Str) -> List<Text> {
  detail = member.send(Server.climbs.get(climb_id))
  [promised] = detail.promises else panic("expected one promise")
  tab = member.open_tab("/climbs/{climb_id}")
  warnings = tab.texts(css("#promises .warning.alert"))
  tab.set_printing(true)
  expect tab.texts(css("#promises .warning.alert")) == warnings
  tab.set_printing(false)
  tab.visit("/wants/{promised.want.id}")
  expect tab.texts(css(`tr:has([href="/climbs/` + climb_id + `"]) div.warning`)) == warnings
  tab.close()

  sheet = member.send(Server.sample_sheet.of_want(promised.want.id))
  row = sheet.lines().first_where(it => it.starts_with(detail.climb.tree.tag)) else panic("no row")
  expect row.split(',').list()[6] == warnings.join(" ")
  warnings
}

// ## Verdicts

pub fn sample_as_shown(member: TestClient, promise_id: Str) -> Sample {
  member.send(Server.wants.list())
      .flat_map(want => member.send(Server.wants.get(want.id)).samples)
      .first_where(sample => sample.id == promise_id)
    else panic("not listed")
}

// The call that gives a verdict on a sample, as `reader` now sees it.
pub fn giving(reader: TestClient, id: Str, verdict: Verdict, note: Str = "") -> ExportCall<()> {
  Server.verdicts.give(Seen.of(sample_as_shown(reader, id).snapshot()), verdict, note)
}

pub fn receive(researcher: TestClient, id: Str, note: Str = "") {
  researcher.send(giving(researcher, id, :received, note))
}

pub fn reject(researcher: TestClient, id: Str, note: Str) {
  researcher.send(giving(researcher, id, :rejected, note))
}

pub fn receiving_all(reader: TestClient, ids: [Text]) -> ExportCall<()> {
  Server.verdicts.receive_all(Seen.of(ids.map(id => sample_as_shown(reader, id).snapshot())))
}

pub fn undoing_verdict(reader: TestClient, id: Str) -> ExportCall<()> {
  Server.verdicts.undo(Seen.of(sample_as_shown(reader, id).snapshot()))
}

pub fn undo_verdict(researcher: TestClient, id: Str) {
  researcher.send(undoing_verdict(researcher, id))
}

// ## Races

// Sends calls from `new_call` at once, and returns their replies in the same order. The test runs
// again with each call started first, and with the server's tasks in other orders.
pub fn race(requests: [Call]) -> List<Reply> {
  (count, first) = (requests.size, each(0..requests.size))
  replies =
    simulate(only: [], () => tasks.map_index(count, i => requests[(first + i) % count].send()))
  expect replies.all(reply => reply.status() < 500)
  List.filled_by(count, i => replies[(count + i - first) % count])
}

pub fn is_accepted(reply: Reply) -> Bool { reply.status() < 300 }

// Checks that just one of two racing calls is accepted, and returns whether it's the first.
pub fn wins_race(request: Call, rival: Call) -> Bool {
  replies = race([request, rival])
  expect replies.count(is_accepted) == 1
  is_accepted(replies[0])
}
