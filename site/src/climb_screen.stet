// One climb: its minutes, its promises, and the wants that its tree would advance.
import calls
import icons { Icon }
import router
import widgets/dialog
import ../../src/climbs { CallingOff, ClimbDetail }
import ../../src/promises
import ../../src/summaries { ClimbSummary, WantSummary }
import ./climb_form { ClimbEditor, TreeCorrector }
import ./climb_parts { TreeName }
import ./layout { WideLayout }
import ./promise_parts { Promises }
import ./want_parts { Instructions, Progress, WantHeading }
import ./wording

view ClimbScreen(id: Text) at "/climbs/{id}" in WideLayout {
  live detail = await Server.climbs.get(id)
  live climb = @detail.climb

  <title>"Climb of {@climb.tree.tag}"</title>
  <header>
    <hgroup>
      <h1>
        <TreeName tree={@climb.tree}/>
        if @climb.climber_has_left { " " <span class="badge">"Climber has left"</span> }
      </h1>
      <p>
        "{wording.day_name(@climb.plan.day, @detail.today)} · {@climb.climber} · "
        <a href="/trees/{@climb.tree_id}">"About this tree"</a>
      </p>
    </hgroup>
    if @climb.is_mine { <ClimberButtons climb={@climb}/> }
  </header>
  <Instructions text={@climb.plan.note}/>
  <Budget detail={@detail}/>
  <div class="columns">
    <Promises detail={@detail}/>
    if @climb.plan.day >= @detail.today and not @climb.climber_has_left {
      <Offers climb={@climb} offers={@detail.offers}/>
    }
  </div>
}

view ClimberButtons(climb: ClimbSummary) {
  live decision =
    calls.deciding_on(CallingOff { id: climb.id, day: climb.plan.day, promised: climb.promised })
  var is_editing = false
  var is_correcting = false

  action call_off() {
    skip if running

    detail: Text = if climb.promised == 0 {
      ""
    } else {
      "Your {climb.promised.with_noun("promise", "promises")} will be withdrawn."
    }

    if await dialog.confirm(
      "Call off this climb?",
      detail: detail,
      accept: "Call it off",
      decline: "Keep it",
      is_destructive: true,
    ) {
      await Server.climbs.call_off(@decision.seen)
      router.replace("/climbs")
    }
  }

  <div class="row actions">
    if climb.promised > 0 {
      <button class="ghost" on.click={Window.print()}>
        <Icon name={icons.printer}/>"Print list"
      </button>
    }
    if climb.collected + climb.missed + climb.received + climb.rejected == 0 {
      <button class="ghost" on.click={call_off()}><Icon name={icons.calendar_x}/>"Call off"</button>
    }
    <button class="ghost" on.click={@is_correcting = true}>
      <Icon name={icons.tag}/>"Correct tree"
    </button>
    <button on.click={@is_editing = true}><Icon name={icons.pencil}/>"Edit"</button>
  </div>
  if @is_editing {
    <ClimbEditor climb={climb} on.close={@is_editing = false}/>
  }
  if @is_correcting {
    <TreeCorrector climb={climb} on.close={@is_correcting = false}/>
  }
}

// Draws the spare minutes as a rope, with a length of it for each promise.
view Budget(detail: ClimbDetail) {
  live spare = detail.climb.plan.spare_minutes

  <div class="card gauge">
    <p><b>"{detail.climb.free_minutes}"</b> <span>" of {@spare} spare minutes free"</span></p>
    <div class="rope" aria-hidden="true">
      for promise in detail.promises if promise.status != :missed {
        <span
          class={promise.standing.name}
          title="{promise.want.terms.sample}, {promise.minutes} min"
          style.width="{F64(promise.minutes) * 100.0 / F64(@spare)}%"
        ></span>
      }
    </div>
  </div>
}

view Offers(climb: ClimbSummary, offers: [WantSummary]) {
  <section id="offers">
    <hgroup>
      <h2>
        if climb.is_mine { "While you're up there" } else { "This tree could also advance" }
      </h2>
      <p>"Nearest completion first"</p>
    </hgroup>
    if offers.is_empty() {
      <p class="empty">"No other want needs this tree right now."</p>
    }
    <ul class="cards" tabindex="-1">
      for want in offers { <Offer climb={climb} want={want}/> }
    </ul>
  </section>
}

view Offer(climb: ClimbSummary, want: WantSummary) {
  live decision = calls.deciding_on(want.terms)
  live minutes_short = want.terms.minutes_each - climb.free_minutes

  <li class="card want">
    <WantHeading want={want} minutes={want.terms.minutes_each}>
      if @minutes_short > 0 {
        <span class="badge">"Needs {@minutes_short} more min"</span>
      } else if climb.is_mine {
        <button
          class="promise-button"
          aria-label="Promise {want.terms.sample}"
          on.click={_ = await Server.promises.make(climb.id, want.id, @decision.seen)}
        >
          <Icon name={icons.hand}/>"Promise"
        </button>
      }
    </WantHeading>
    <div class="row">
      <Progress want={want}/>
      if want.to_find == 1 { <span class="badge success">"Last tree needed"</span> }
    </div>
    <Instructions text={want.terms.instructions}/>
  </li>
}
