import test_tabs { css, open_tab }
import server/scenarios { anonymous, becomes_true, checkpoint }
import ./account
import ./main { play }
import ./scene_users { joined, mailed_code, sign_in_by_form }

test "a mailed link replaces a forgotten password, and works once" with scenarios, test_tabs {
  play(() => {
    (old_session, tab, since) = (joined("ann"), open_tab("/"), checkpoint())
    tab.click("Forgot your password?")
    tab.type("Email", "ann@example.com")
    tab.click("Send a link")
    code = mailed_code("ann", since)

    tab.visit("/reset#{code}")
    tab.type("Password", "another-password")
    tab.click("Set password")
    tab.click("Sign in with it")
    sign_in_by_form(tab, "ann", "another-password")
    expect tab.is_visible("Sign out")
    expect old_session.send(Server.account.my_name()) fails e and e.kind is :signed_out
    expect anonymous().send(Server.reset.set_password(code, "a-third-password")) fails _
  })
}

test "a reset from another device ends a session, and signing in again keeps what was typed"
    with scenarios, test_tabs {
  set_time_limit(120s)
  play(() => {
    (tab, since) = (joined("ann").open_tab("/climbs/new"), checkpoint())
    tab.type("Tree tag", "T-99")
    tab.type("Spare minutes", "45")
    anonymous().send(Server.reset.send_link("ann@example.com"))
    anonymous().send(Server.reset.set_password(mailed_code("ann", since), "another-password"))

    expect becomes_true(15s, () => tab.is_visible("Your session has ended."))
    expect tab.is_visible("To join, ask the station's staff for an invitation.")
    sign_in_by_form(tab, "ann", "another-password")
    expect tab.count(css("dialog")) == 0
    expect (tab.value("Tree tag"), tab.value("Spare minutes")) == ("T-99", "45")
  })
}
