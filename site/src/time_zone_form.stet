// Where an admin says what day it is at the station.
import editing { Draft }
import locale
import widgets/toasts
import ../../src/station
import ./layout { Field }

pub view TimeZoneForm(saved: Text?) {
  var draft = Draft.of(saved)

  <form
    class="card"
    edits={edit @draft}
    key={1}
    on.submit={
      await Server.station.set_time_zone(form)
      toasts.show("The time zone is saved.", kind: :success)
    }
  >
    <hgroup>
      <h2>"The station's time zone"</h2>
      <p>"It decides when a climb's day begins and ends, for everyone."</p>
    </hgroup>
    <Field label="Time zone" placeholder="America/Panama" value={edit @draft} required/>
    <footer>
      if locale.zone_name() is some(here) {
        <button type="button" on.click={@draft.set(here)}>"Use this device's"</button>
      }
      <button>"Save time zone"</button>
    </footer>
  </form>
}
