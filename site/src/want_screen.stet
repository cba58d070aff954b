// One want: how far along it is, its samples, and the planned climbs that could advance it.
import icons { Icon }
import ../../src/summaries { WantSummary }
import ../../src/wants
import ./climb_parts { ClimbsByDay }
import ./layout { WideLayout }
import ./sample_table { Samples }
import ./want_form { WantEditor }
import ./want_parts { Instructions, Progress, SpeciesWanted, StageBadge }
import ./wording

view WantScreen(id: Text) at "/wants/{id}" in WideLayout {
  live detail = await Server.wants.get(id)
  live want = @detail.want

  <title>{@want.terms.sample}</title>
  <header>
    <hgroup>
      <h1>{@want.terms.sample} " " <StageBadge stage={@want.stage}/></h1>
      <p>
        <SpeciesWanted terms={@want.terms}/>
        " · {wording.conditions(@want, @want.terms.minutes_each)}"
      </p>
    </hgroup>
    if @want.is_mine { <ResearcherButtons want={@want}/> }
  </header>
  <Instructions text={@want.terms.instructions}/>
  <ProgressGauge want={@want}/>
  <Samples detail={@detail}/>
  if @want.stage == :open {
    <section id="candidates">
      <h2>"Planned climbs that could help"</h2>
      if @detail.candidates.is_empty() {
        <p class="empty">"Nobody is planning to climb a tree that this want needs."</p>
      }
      <ClimbsByDay climbs={@detail.candidates} today={@detail.today}/>
    </section>
  }
}

view ResearcherButtons(want: WantSummary) {
  var is_editing = false

  <div class="row actions">
    if want.stage == :closed {
      <button class="ghost" on.click={await Server.wants.set_closed(want.id, false)}>
        <Icon name={icons.archive_restore}/>"Reopen"
      </button>
    } else {
      <button class="ghost" on.click={await Server.wants.set_closed(want.id, true)}>
        <Icon name={icons.archive}/>"Close want"
      </button>
    }
    <button on.click={@is_editing = true}><Icon name={icons.pencil}/>"Edit"</button>
  </div>
  if @is_editing {
    <WantEditor key={want.id} want={want} on.close={@is_editing = false}/>
  }
}

view ProgressGauge(want: WantSummary) {
  live state: Text = match (want.collected, want.received) {
    (_, 0) => "collected"
    (0, _) => "received"
    else => "collected or received"
  }

  <div class="card gauge">
    <p>
      <b>"{want.collected + want.received}"</b> <span>
        " of {want.terms.trees.with_noun("tree", "trees")} {@state}"
      </span>
    </p>
    <Progress want={want}/>
  </div>
}
