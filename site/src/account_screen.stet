// A user's own account, and the station's settings for an admin.
import ../../src/account
import ../../src/station
import ./layout { Field, NarrowLayout }
import ./time_zone_form { TimeZoneForm }

view AccountScreen() at "/account" in NarrowLayout {
  live is_staff = await Server.account.is_staff()
  live is_admin = await Server.account.is_admin()
  live time_zone = await Server.station.time_zone()
  var is_changed = false

  <title>"Your account"</title>
  <header>
    <h1>"Your account"</h1>
    if @is_staff { <a class="button" href="/people">"People"</a> }
  </header>
  <form
    class="card"
    on.submit={
      @is_changed = false
      await Server.account.change_password(form)
      form.reset()
      @is_changed = true
    }
  >
    <Field
      label="Current password"
      name="old_password"
      type="password"
      required
      autocomplete="current-password"
    />
    <Field
      label="New password"
      name="new_password"
      type="password"
      required
      autocomplete="new-password"
    />
    <button class="primary">"Change password"</button>
    <p role="status">
      if @is_changed { "Your password has been changed." }
    </p>
  </form>
  if @is_admin { <TimeZoneForm saved={@time_zone}/> }
}
