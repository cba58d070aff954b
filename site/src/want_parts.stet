// How a want is drawn, wherever it's listed.
import ../../src/records { Terms }
import ../../src/summaries { Stage, WantSummary }
import ./wording

// A want with more trees than this is drawn as a bar.
const max_leaves = 20

pub view WantCards(wants: [WantSummary]) {
  <div class="want-cards">
    for want in wants {
      <a class="card tile want" href="/wants/{want.id}">
        <div class="top">
          <div class="about">
            <strong>{want.terms.sample}</strong>
            <span><SpeciesWanted terms={want.terms}/></span>
            <small>{wording.conditions(want, want.terms.minutes_each)}</small>
          </div>
          <StageBadge stage={want.stage}/>
        </div>
        <Progress want={want}/>
      </a>
    }
  </div>
}

// Draws a leaf for each tree: half full while it's promised, pale once it's collected, and dark
// once it's received.
pub view Progress(want: WantSummary) {
  <div class="progress">
    if want.terms.trees <= max_leaves {
      <div class="leaves" aria-hidden="true">
        for _ in 0..want.received { <span class="leaf received"></span> }
        for _ in 0..want.collected { <span class="leaf collected"></span> }
        for _ in 0..want.promised { <span class="leaf promised"></span> }
        for _ in 0..want.to_find { <span class="leaf"></span> }
      </div>
    } else {
      <div class="rope" aria-hidden="true">
        <span class="received" style.width="{want.received * 100 / want.terms.trees}%"></span>
        <span class="collected" style.width="{want.collected * 100 / want.terms.trees}%"></span>
        <span class="promised" style.width="{want.promised * 100 / want.terms.trees}%"></span>
      </div>
    }
    <small>
      {wording.tally([
        (want.received, "received"),
        (want.collected, "collected"),
        (want.promised, "promised"),
        (want.to_find, "to find"),
      ])}
    </small>
  </div>
}

pub view SpeciesWanted(terms: Terms) {
  if terms.species is some(species) { <i>{species}</i> } else { "Any species" }
}

// An open want has no badge.
pub view StageBadge(stage: Stage) {
  match stage {
    :open => {}
    :covered => <span class="badge warning">"All promised"</span>
    :to_check_in => <span class="badge primary">"To check in"</span>
    :complete => <span class="badge success">"Complete"</span>
    :expired => <span class="badge">"Last day passed"</span>
    :closed => <span class="badge">"Closed"</span>
    :researcher_left => <span class="badge">"Researcher has left"</span>
  }
}

pub view Instructions(text: Str) {
  if not text.is_blank() { <p class="instructions">{text}</p> }
}

// The top of a card about a want, on a climb's screen.
pub view WantHeading(want: WantSummary, minutes: Int, children: view()) {
  <div class="top">
    <div class="about">
      <strong><a href="/wants/{want.id}">{want.terms.sample}</a></strong>
      <small>{wording.conditions(want, minutes)}</small>
    </div>
    children()
  </div>
}
