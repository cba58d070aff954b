// How a climb is drawn, wherever it's listed.
import avatar { Avatar }
import time { Date }
import ../../src/records { Tree }
import ../../src/summaries { ClimbSummary, ListedClimb }
import ./wording

pub view TreeName(tree: Tree) {
  <span class="tag">{tree.tag}</span> " " <i>{tree.species}</i>
}

// The climbs have to be in the order of their days, forward or backward.
pub view ClimbsByDay(climbs: [ListedClimb], today: Date) {
  <div class="days">
    for i, listed in climbs key listed.climb.id {
      climb = listed.climb
      if i == 0 or climbs[i - 1].climb.plan.day != climb.plan.day {
        <h3>{wording.day_name(climb.plan.day, today)}</h3>
      }
      <ClimbCard
        climb={climb}
        wants_that_fit={listed.wants_that_fit}
        is_past={climb.plan.day < today}
      />
    }
  </div>
}

view ClimbCard(climb: ClimbSummary, wants_that_fit: Int, is_past: Bool) {
  live samples = wording.tally([
    (climb.received, "received"),
    (climb.collected, "collected"),
    (climb.promised, "promised"),
    (climb.missed, "missed"),
    (climb.rejected, "rejected"),
  ])

  <a class="card tile climb" href="/climbs/{climb.id}">
    <Avatar name={climb.climber}/>
    <div class="about">
      <strong><TreeName tree={climb.tree}/></strong>
      <small>
        if climb.is_mine { "You" } else { {climb.climber} }
        if not @samples.is_empty() { " · {@samples}" }
        if wants_that_fit > 0 {
          " · " <b class="fit">{wants_that_fit.with_noun("want fits", "wants fit")}</b>
        }
      </small>
    </div>
    if not is_past {
      <FreeMinutes climb={climb}/>
    } else if climb.promised > 0 {
      <span class="badge danger">"Awaiting report"</span>
    }
  </a>
}

view FreeMinutes(climb: ClimbSummary) {
  live spare = climb.plan.spare_minutes

  <div class="free-minutes">
    <small><b>"{climb.free_minutes}"</b> " of {@spare} min free"</small>
    <div class="rope" aria-hidden="true">
      <span class="promised" style.width="{100 - climb.free_minutes * 100 / @spare}%"></span>
    </div>
  </div>
}
