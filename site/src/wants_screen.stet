// Every want at the station.
import icons { Icon }
import ../../src/wants
import ./layout { WideLayout }

view WantsScreen() at "/" in WideLayout {
  live all_wants = await Server.wants.list()

  <title>"Wants"</title>
  <header>
    <h1>"Wants"</h1>
    <a class="button primary" href="/wants/new"><Icon name={icons.plus}/>"Post a want"</a>
  </header>
  <ul class="list">
    for want in @all_wants {
      <li><div>{want.terms.sample}<small>"For {want.researcher}"</small></div></li>
    }
  </ul>
}
