// What the scenes share. Each scene starts on Monday, March 1, 2027, just after 09:00 UTC.
import calls { Edit, ExportCall, Seen }
import time { Date }
import server/scenarios { TestClient }
import ./climbs { NewClimb }
import ./promises { Outcome }
import ./records { Plan, Terms }
import ./summaries { WantSummary }
import ./wants

pub const fig = "Ficus insipida"
pub const kapok = "Ceiba pentandra"

pub fn march(day: Int) -> Date { Date.of(2027, 3, day) else panic("that isn't in March") }

pub fn terms(sample: Str, trees: Int = 3, minutes: Int = 10) -> Terms {
  Terms { sample, species: fig, trees, minutes_each: minutes }
}

// Posts a want from figs, and returns its id.
pub fn post_want(researcher: TestClient, sample: Str, trees: Int = 3, minutes: Int = 10) -> Text {
  researcher.send(Server.wants.post(terms(sample, trees, minutes)))
}

pub fn post_climb(
  climber: TestClient,
  tag: Str,
  minutes: Int = 30,
  day: Int = 1,
  species: Str = fig,
) -> Text {
  plan = Plan { day: march(day), spare_minutes: minutes }
  climber.send(Server.climbs.post(NewClimb { tag, species, plan }))
}

pub fn want_as_shown(member: TestClient, id: Str) -> WantSummary {
  member.send(Server.wants.list()).first_where(want => want.id == id) else panic("not listed")
}

pub fn amend(researcher: TestClient, id: Str, new_terms: Terms) {
  _ = researcher.send(
    Server.wants.change(id, Edit.of(want_as_shown(researcher, id).terms, new_terms))
  )
}

// The call that promises a want, as `reader` now sees it.
pub fn promising(reader: TestClient, climb_id: Str, want_id: Str) -> ExportCall<Text> {
  Server.promises.make(climb_id, want_id, Seen.of(want_as_shown(reader, want_id).terms))
}

pub fn promise(climber: TestClient, climb_id: Str, want_id: Str) -> Text {
  climber.send(promising(climber, climb_id, want_id))
}

pub fn mark(climber: TestClient, promise_id: Str, outcome: Outcome, note: Str = "") {
  climber.send(Server.promises.report(promise_id, outcome, note))
}

pub fn progress(member: TestClient, want_id: Str) -> Text {
  want = want_as_shown(member, want_id)
  "{want.collected} collected, {want.promised} promised, {want.to_find} to find"
}

pub fn free_minutes(climber: TestClient, climb_id: Str) -> Int {
  climber.send(Server.climbs.get(climb_id)).climb.free_minutes
}
