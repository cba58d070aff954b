// Every want at the station.
import icons { Icon }
import text_search
import widgets/tabs
import ../../share/naming
import ../../src/summaries { WantSummary }
import ../../src/wants
import ./layout { WideLayout }
import ./want_parts { WantCards }

table Shelf | label: Str | when_empty: Str {
  active    | "Active"   | "Nobody is waiting for a sample."
  mine      | "Mine"     | "Need something from the canopy? Post a want, and climbers will see it."
  finished  | "Finished" | "Wants come here once they're complete, closed or past their last day, or their researcher has left."
}

fn is_finished(want: WantSummary) -> Bool {
  want.stage is :complete | :expired | :closed | :researcher_left
}

fn Shelf.holds(self, want: WantSummary) -> Bool {
  match self {
    :active => not is_finished(want)
    :mine => want.is_mine
    :finished => is_finished(want)
  }
}

fn mentions(want: WantSummary, search: Str) -> Bool {
  species = want.terms.species else ""
  words = "{want.terms.sample} {species} {want.researcher}"
  search.words().list().all(word => {
    text_search.contains(words, word) or naming.species_contains(species, word)
  })
}

view WantsScreen(edit shelf: Shelf = :active, edit search: Text = "") at "/wants" in WideLayout {
  live all_wants = await Server.wants.list()
  live shown =
    @all_wants.filter(want => @shelf.holds(want) and mentions(want, @search)).sorted_by(is_finished)

  <title>"Wants"</title>
  <header>
    <hgroup><h1>"Wants"</h1><p>"Nearest completion first"</p></hgroup>
    <a class="button primary" href="/wants/new"><Icon name={icons.plus}/>"Post a want"</a>
  </header>
  <div class="row">
    <tabs.Tabs
      id="shelves"
      aria-label="Which wants"
      items={Shelf.all}
      selected={@shelf}
      on.select={@shelf = value}
    >
      view label(tab) { {tab.label} }
    </tabs.Tabs>
    <input
      class="end search"
      type="search"
      aria-label="Search"
      placeholder="Sample, species or researcher"
      value={edit @search}
    />
  </div>
  <tabs.Panel id="shelves">
    if @shown.is_empty() {
      <p class="empty">
        if @search.is_blank() { {@shelf.when_empty} } else { "No want here matches that." }
      </p>
    }
    <WantCards wants={@shown}/>
  </tabs.Panel>
}
