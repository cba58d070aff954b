// How a want is drawn, wherever it's listed.
import ../../src/summaries { WantSummary }
import ./wording

// A want with more trees than this is drawn as a bar.
const max_leaves = 20

// Draws a leaf for each tree: full once it's collected, and half full while it's promised.
pub view Progress(want: WantSummary) {
  <div class="progress">
    if want.terms.trees <= max_leaves {
      <div class="leaves" aria-hidden="true">
        for _ in 0..want.collected { <span class="leaf collected"></span> }
        for _ in 0..want.promised { <span class="leaf promised"></span> }
        for _ in 0..want.to_find { <span class="leaf"></span> }
      </div>
    } else {
      <div class="rope" aria-hidden="true">
        <span class="collected" style.width="{want.collected * 100 / want.terms.trees}%"></span>
        <span class="promised" style.width="{want.promised * 100 / want.terms.trees}%"></span>
      </div>
    }
    <small>
      {wording.tally([
        (want.collected, "collected"),
        (want.promised, "promised"),
        (want.to_find, "to find"),
      ])}
    </small>
  </div>
}

pub view Instructions(text: Str) {
  if not text.is_blank() { <p class="instructions">{text}</p> }
}

// The top of a card about a want, on a climb's screen.
pub view WantHeading(want: WantSummary, minutes: Int, children: view()) {
  <div class="top">
    <div class="about">
      <strong>{want.terms.sample}</strong>
      <small>"{minutes} min · for {want.researcher}"</small>
    </div>
    children()
  </div>
}
