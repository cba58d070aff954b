// The front page: who is going up which tree, and which wants are nearly done.
import icons { Icon }
import locale
import ../../src/account
import ../../src/board { Board }
import ../../src/station
import ./climb_parts { ClimbsByDay }
import ./layout { WideLayout }
import ./want_parts { WantCards }

const wants_shown = 4

view BoardScreen() at "/" in WideLayout {
  live overview = await Server.board.get()
  live is_admin = await Server.account.is_admin()
  live time_zone = await Server.station.time_zone()
  live open_wants = @overview.open_wants

  <title>"The board"</title>
  <header>
    <hgroup><h1>"The board"</h1><p>{locale.date(@overview.today, :full)}</p></hgroup>
    <a class="button" href="/wants/new"><Icon name={icons.leaf}/>"Post a want"</a>
    <a class="button primary" href="/climbs/new"><Icon name={icons.plus}/>"Post a climb"</a>
  </header>
  if @is_admin and @time_zone is none {
    <p class="alert">
      <span>
        "Days here follow UTC for now. " <a href="/account">"Set the station's time zone"</a>
      </span>
    </p>
  }
  for listed in @overview.to_report key listed.climb.id {
    climb = listed.climb
    <p class="alert warning">
      <span>
        "How was your climb of {climb.tree.tag} on {locale.date(climb.plan.day, :month_and_day)}? "
        <a href="/climbs/{climb.id}">
          "Report on {climb.promised.with_noun("promise", "promises")}"
        </a>
      </span>
    </p>
  }
  for want in @overview.to_check_in {
    <p class="alert">
      <span>
        "{want.waiting.with_noun("sample is", "samples are")} waiting for “{want.sample}”. "
        <a href="/wants/{want.want_id}" aria-label="Check in {want.sample}">"Check in"</a>
      </span>
    </p>
  }
  <Totals overview={@overview}/>
  <div class="columns">
    <section class="wide">
      <h2>"Going up"</h2>
      if @overview.planned.is_empty() {
        <p class="empty">
          "No climbs are planned. Post yours, with the minutes that you can spare."
        </p>
      }
      <ClimbsByDay climbs={@overview.planned} today={@overview.today}/>
    </section>
    <section>
      <h2>"Nearest completion"</h2>
      if @open_wants.is_empty() { <p class="empty">"No want needs a tree right now."</p> }
      <WantCards wants={@open_wants[..min(@open_wants.size, wants_shown)]}/>
      if @open_wants.size > wants_shown { <a href="/wants">"See all the wants"</a> }
    </section>
  </div>
}

view Totals(overview: Board) {
  <dl class="totals">
    <div><dt>"Climbs planned"</dt><dd>"{overview.planned.size}"</dd></div>
    <div>
      <dt>"Minutes free aloft"</dt>
      <dd>"{overview.planned.sum(listed => listed.climb.free_minutes)}"</dd>
    </div>
    <div><dt>"Open wants"</dt><dd>"{overview.open_wants.size}"</dd></div>
    <div><dt>"Samples to find"</dt><dd>"{overview.open_wants.sum(want => want.to_find)}"</dd></div>
  </dl>
}
