// A climber's own climbs.
import icons { Icon }
import ../../src/climbs
import ../../src/station
import ./climb_parts { ClimbsByDay }
import ./layout { NarrowLayout }

view MyClimbs() at "/climbs" in NarrowLayout {
  live mine = await Server.climbs.mine()
  live today = await Server.station.today()
  live planned = @mine.filter(listed => listed.climb.plan.day >= @today)
  live past = @mine.filter(listed => listed.climb.plan.day < @today).reversed()

  <title>"My climbs"</title>
  <header>
    <h1>"My climbs"</h1>
    <a class="button primary" href="/climbs/new"><Icon name={icons.plus}/>"Post a climb"</a>
  </header>
  <section id="planned">
    <h2>"Planned"</h2>
    if @planned.is_empty() {
      <p class="empty">"Going up a tree soon? Post the climb, and see who you could help."</p>
    }
    <ClimbsByDay climbs={@planned} today={@today}/>
  </section>
  if not @past.is_empty() {
    <section id="past"><h2>"Past"</h2><ClimbsByDay climbs={@past} today={@today}/></section>
  }
}
