import test_tabs { css, open_tab }
import server/scenarios { anonymous, checkpoint, wait }
import ./main { play }
import ./people
import ./reset
import ./scene_users { joined, sign_in_by_form, signed_in }

test "signing in takes the right password, which its owner can change" with scenarios, test_tabs {
  play(() => {
    (_, tab) = (joined("ann"), open_tab("/"))
    sign_in_by_form(tab, "ann", "a-wrong-one")
    expect tab.is_visible("Those details don't match an account.")
    sign_in_by_form(tab, "ann", "a-password")
    tab.visit("/account")
    tab.type("Current password", "a-password")
    tab.type("New password", "another-password")
    tab.click("Change password")
    expect tab.is_visible("Your password has been changed.")
  })
}

test "a visitor finds no way to create an account, and a call that tries to is refused"
    with scenarios, test_tabs {
  play(() => {
    (tab, since) = (open_tab("/"), checkpoint())
    expect tab.texts(css("button, a")) == ["Sign in", "Forgot your password?"]
    for code in [none, some("k7qm-2x9d-ht4b")] {
      reply =
        anonymous().post_call(Server.account.join("eve", "eve@example.com", "a-password", code))
      expect reply.status() == 403 and reply.contains("You need an invitation to join.")
    }

    expect anonymous().send(Server.account.sign_in("eve@example.com", "a-password")) fails _
    anonymous().send(Server.reset.send_link("eve@example.com"))
    wait(1m)
    expect since.outgoing_calls("MAIL").is_empty()
    expect signed_in("admin").send(Server.people.list()).map(it => it.name) == ["Admin"]
  })
}
