// How a climb is drawn, wherever it's listed.
import avatar { Avatar }
import time { Date }
import ../../src/records { Tree }
import ../../src/summaries { ClimbSummary }
import ./wording

pub view TreeName(tree: Tree) {
  <span class="tag">{tree.tag}</span> " " <i>{tree.species}</i>
}

// The climbs have to be in the order of their days, forward or backward.
pub view ClimbsByDay(climbs: [ClimbSummary], today: Date) {
  <div class="days">
    for i, climb in climbs {
      if i == 0 or climbs[i - 1].plan.day != climb.plan.day {
        <h3>{wording.day_name(climb.plan.day, today)}</h3>
      }
      <ClimbCard climb={climb} is_past={climb.plan.day < today}/>
    }
  </div>
}

view ClimbCard(climb: ClimbSummary, is_past: Bool) {
  live samples = wording.tally([
    (climb.collected, "collected"),
    (climb.promised, "promised"),
    (climb.missed, "missed"),
  ])

  <a class="card tile climb" href="/climbs/{climb.id}">
    <Avatar name={climb.climber}/>
    <div class="about">
      <strong><TreeName tree={climb.tree}/></strong>
      <small>
        if climb.is_mine { "You" } else { {climb.climber} }
        if not @samples.is_empty() { " · {@samples}" }
      </small>
    </div>
    if not is_past { <FreeMinutes climb={climb}/> }
  </a>
}

view FreeMinutes(climb: ClimbSummary) {
  live spare = climb.plan.spare_minutes

  <div class="free-minutes">
    <small><b>"{climb.free_minutes}"</b> " of {@spare} min free"</small>
    <div class="rope" aria-hidden="true">
      <span class="promised" style.width="{100 - climb.free_minutes * 100 / @spare}%"></span>
    </div>
  </div>
}
