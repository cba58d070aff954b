// One want: how far along it is, its samples, and the planned climbs that could advance it.
import ../../src/summaries { WantSummary }
import ../../src/wants
import ./climb_parts { ClimbsByDay }
import ./layout { WideLayout }
import ./sample_table { Samples }
import ./want_parts { Instructions, Progress, SpeciesWanted, StageBadge }
import ./wording

view WantScreen(id: Text) at "/wants/{id}" in WideLayout {
  live detail = await Server.wants.get(id)
  live want = @detail.want

  <title>{@want.terms.sample}</title>
  <header>
    <hgroup>
      <h1>{@want.terms.sample} " " <StageBadge stage={@want.stage}/></h1>
      <p><SpeciesWanted terms={@want.terms}/> " · {wording.conditions(@want, @want.terms.minutes_each)}"</p>
    </hgroup>
  </header>
  <Instructions text={@want.terms.instructions}/>
  <Standing want={@want}/>
  <Samples detail={@detail}/>
  if @want.stage == :open {
    <section id="candidates">
      <h2>"Planned climbs that could help"</h2>
      if @detail.candidates.is_empty() {
        <p class="empty">"Nobody is planning to climb a tree that this want needs."</p>
      }
      <ClimbsByDay climbs={@detail.candidates} today={@detail.today}/>
    </section>
  }
}

view Standing(want: WantSummary) {
  <div class="card gauge">
    <p><b>"{want.collected}"</b> <span>" of {want.terms.trees.with_noun("tree", "trees")} collected"</span></p>
    <Progress want={want}/>
  </div>
}
