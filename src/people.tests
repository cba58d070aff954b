import test_tabs { css, open_tab }
import server/scenarios { anonymous, checkpoint, kill, set_disk_fault, start, stored_rows, wait }
import ./account
import ./main { play }
import ./people
import ./reset
import ./scene_users {
  accept, disable, enable, id_of, invite_by, joined, mailed_code, set_role_by_admin,
  sign_in_by_form, signed_in,
}
import ./scenes { is_accepted, race }

test "an admin invites someone as staff, demotes them, and disables them"
    with scenarios, test_tabs {
  play(() => {
    (office, since) = (signed_in("admin").open_tab("/account"), checkpoint())
    office.click("People")
    office.type("Their name", "ann")
    office.type("Their email", "ann@example.com")
    office.type("Their role", "staff")
    office.click("Invite")
    expect accept(mailed_code("ann", since))

    ann = signed_in("ann")
    expect ann.send(Server.people.list()).size == 2
    office.click("Make ann@example.com member")
    expect ann.send(Server.people.list()) fails e and e.kind is :forbidden
    office.click("Disable ann@example.com")
    expect ann.send(Server.people.list()) fails e and e.kind is :signed_out
  })
}

test "staff invite Ann, who follows her link, sets a password and posts a climb"
    with scenarios, test_tabs {
  play(() => {
    (office, since) = (joined("sam", :staff).open_tab("/people"), checkpoint())
    office.type("Their name", "Ann")
    office.type("Their email", "ann@example.com")
    office.click("Invite")

    tab = open_tab("/reset#{mailed_code("ann", since)}", browser: "Ann's phone")
    tab.type("Password", "her-own-password")
    tab.click("Set password")
    tab.click("Sign in with it")
    sign_in_by_form(tab, "ann", "her-own-password")
    tab.click("Post a climb")
    tab.type("Tree tag", "T-1")
    tab.type("Species", "Ficus insipida")
    tab.type("Spare minutes", "30")
    tab.click("Post climb")
    expect tab.texts(css("main > header hgroup"))
      == ["T-1 Ficus insipida Today, Mar 1 · Ann · About this tree"]
  })
}

test "staff can't give a role, or change their equals or an admin" with scenarios {
  play(() => {
    (ann, _) = (joined("ann", :staff), joined("bo", :staff))
    inviting = Server.people.invite("cy", "cy@example.com", :staff)
    expect ann.send(inviting) fails e and e.kind is :forbidden
    for person in ann.send(Server.people.list()) {
      expect ann.send(Server.people.set_disabled(person.id, true)) fails e and e.kind is :forbidden
    }
  })
}

test "an admin can disable another, even the first, but not themselves" with scenarios {
  play(() => {
    (ann, first) = (joined("ann", :admin), signed_in("admin"))
    ann_id = id_of(ann, "ann")
    ann.send(Server.people.set_disabled(id_of(ann, "admin"), true))
    expect first.send(Server.people.list()) fails e and e.kind is :signed_out
    expect ann.send(Server.people.set_disabled(ann_id, true)) fails e and e.kind is :forbidden
  })
}

test "the board's record of who has left follows the accounts, through a restart" with scenarios {
  play(() => {
    (admin, _) = (signed_in("admin"), joined("ann"))
    admin.send(Server.people.invite("bo", "bo@example.com", :member))
    for name in ["ann", "ann", "bo"] { disable(name) }
    kill()
    start([])
    expect stored_rows("leavers").size == 2
    enable("ann")
    admin.send(Server.people.withdraw(id_of(admin, "bo")))
    expect stored_rows("leavers").is_empty()
  })
}

test "the server still starts on a full disk" with scenarios {
  play(() => {
    (admin, _) = (signed_in("admin"), joined("ann"))
    disable("ann")
    set_disk_fault(:full, optional: true)
    start([])
    expect admin.send(Server.people.list()).size == 2
  })
}

// ## Invitations whose sender is disabled or demoted

fn listed_names() -> List<Text> {
  signed_in("admin").send(Server.people.list()).map(it => it.name)
}

test "disabling an admin withdraws her unaccepted invitations for good" with scenarios {
  play(() => {
    dee = joined("dee", :admin)
    (eves, flos) = (invite_by(dee, "eve", :admin), invite_by(dee, "flo"))
    expect accept(invite_by(dee, "gus"))
    kill()
    start([])
    disable("dee")
    expect not accept(eves) and not accept(flos)
    expect listed_names() == ["Admin", "dee", "gus"] and stored_rows("names").size == 3
    expect signed_in("gus").send(Server.account.my_name()) == "gus"

    wait(11m)
    since = checkpoint()
    for name in ["eve", "flo"] {
      anonymous().send(Server.reset.send_link("{name}@example.com"))
    }

    wait(1m)
    expect since.outgoing_calls("MAIL").is_empty()

    enable("dee")
    expect not accept(eves) and not accept(flos)
    expect accept(invite_by(signed_in("admin"), "flo"))
    expect signed_in("flo").send(Server.account.my_name()) == "flo"
  })
}

test "a demotion withdraws just the invitations that they sent last, and a promotion none"
    with scenarios {
  play(() => {
    (sam, tia) = (joined("sam", :staff), joined("tia", :staff))
    (eves, _, guses) = (invite_by(sam, "eve"), invite_by(sam, "flo"), invite_by(tia, "gus"))
    flos = invite_by(signed_in("admin"), "flo")
    set_role_by_admin("sam", :member)
    set_role_by_admin("tia", :admin)
    expect not accept(eves) and accept(flos) and accept(guses)
    expect listed_names() == ["Admin", "sam", "tia", "flo", "gus"]
  })
}

test "an invitation keeps its sender when it expires, or its invitee gets a new role or link"
    with scenarios {
  play(() => {
    dee = joined("dee", :admin)
    eves = invite_by(dee, "eve")
    wait(8 * 24h)
    expect not accept(eves) and listed_names() == ["Admin", "dee", "eve"]

    for name in ["flo", "gus"] { _ = invite_by(dee, name) }
    set_role_by_admin("gus", :staff)
    wait(20m)
    since = checkpoint()
    anonymous().send(Server.reset.send_link("flo@example.com"))
    flos_newer = mailed_code("flo", since)
    expect listed_names() == ["Admin", "dee", "eve", "flo", "gus"]

    set_role_by_admin("dee", :staff)
    expect listed_names() == ["Admin", "dee"] and not accept(flos_newer)
  })
}

test "an invitation that's accepted as its sender is disabled either stands or goes, whole"
    with scenarios {
  set_time_limit(120s)
  play(() => {
    (dee, admin) = (joined("dee", :admin), signed_in("admin"))
    accepting = Server.reset.set_password(invite_by(dee, "eve", :admin), "a-password")
    disabling = Server.people.set_disabled(id_of(admin, "dee"), true)
    replies = race([anonymous().new_call(accepting), admin.new_call(disabling)])
    expect is_accepted(replies[1])
    expect dee.send(Server.people.list()) fails e and e.kind is :signed_out
    if is_accepted(replies[0]) {
      expect signed_in("eve").send(Server.account.is_admin())
    } else {
      expect listed_names() == ["Admin", "dee"]
    }
  })
}

test "an invitation that's sent as its sender is disabled or demoted doesn't stay" with scenarios {
  set_time_limit(120s)
  play(() => {
    (dee, admin) = (joined("dee", :admin), signed_in("admin"))
    dee_id = id_of(admin, "dee")
    removal = each(Server.people.set_disabled(dee_id, true), Server.people.set_role(dee_id, :staff))
    inviting = Server.people.invite("eve", "eve@example.com", :admin)
    replies = race([dee.new_call(inviting), admin.new_call(removal)])
    expect is_accepted(replies[1])
    expect listed_names() == ["Admin", "dee"]
  })
}
