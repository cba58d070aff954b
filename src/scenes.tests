// What the scenes share. Each scene starts on Monday, March 1, 2027, just after 09:00 UTC.
import time { Date }
import server/scenarios { TestClient }
import ./climbs { NewClimb }
import ./records { Plan, Terms }
import ./wants

pub const fig = "Ficus insipida"
pub const kapok = "Ceiba pentandra"

pub fn march(day: Int) -> Date { Date.of(2027, 3, day) else panic("that isn't in March") }

pub fn terms(sample: Str, trees: Int = 3, minutes: Int = 10) -> Terms {
  Terms { sample, species: fig, trees, minutes_each: minutes }
}

// Posts a want from figs, and returns its id.
pub fn post_want(researcher: TestClient, sample: Str, trees: Int = 3, minutes: Int = 10) -> Text {
  researcher.send(Server.wants.post(terms(sample, trees, minutes)))
}

pub fn post_climb(
  climber: TestClient,
  tag: Str,
  minutes: Int = 30,
  day: Int = 1,
  species: Str = fig,
) -> Text {
  plan = Plan { day: march(day), spare_minutes: minutes }
  climber.send(Server.climbs.post(NewClimb { tag, species, plan }))
}
