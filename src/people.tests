import test_tabs { css, open_tab }
import server/scenarios { checkpoint, kill, set_disk_fault, start, stored_rows }
import ./main { play }
import ./people
import ./scene_users {
  accept, disable, enable, id_of, joined, mailed_code, sign_in_by_form, signed_in,
}

test "an admin invites someone as staff, demotes them, and disables them"
    with scenarios, test_tabs {
  play(() => {
    (office, since) = (signed_in("admin").open_tab("/account"), checkpoint())
    office.click("People")
    office.type("Their name", "ann")
    office.type("Their email", "ann@example.com")
    office.type("Their role", "staff")
    office.click("Invite")
    expect accept(mailed_code("ann", since))

    ann = signed_in("ann")
    expect ann.send(Server.people.list()).size == 2
    office.click("Make ann@example.com member")
    expect ann.send(Server.people.list()) fails e and e.kind is :forbidden
    office.click("Disable ann@example.com")
    expect ann.send(Server.people.list()) fails e and e.kind is :signed_out
  })
}

test "staff invite Ann, who follows her link, sets a password and posts a climb"
    with scenarios, test_tabs {
  play(() => {
    (office, since) = (joined("sam", :staff).open_tab("/people"), checkpoint())
    office.type("Their name", "Ann")
    office.type("Their email", "ann@example.com")
    office.click("Invite")

    tab = open_tab("/reset#{mailed_code("ann", since)}", browser: "Ann's phone")
    tab.type("Password", "her-own-password")
    tab.click("Set password")
    tab.click("Sign in with it")
    sign_in_by_form(tab, "ann", "her-own-password")
    tab.click("Post a climb")
    tab.type("Tree tag", "T-1")
    tab.type("Species", "Ficus insipida")
    tab.type("Spare minutes", "30")
    tab.click("Post climb")
    expect tab.texts(css("main > header hgroup"))
      == ["T-1 Ficus insipida Today, Mar 1 · Ann · About this tree"]
  })
}

test "staff can't give a role, or change their equals or an admin" with scenarios {
  play(() => {
    (ann, _) = (joined("ann", :staff), joined("bo", :staff))
    inviting = Server.people.invite("cy", "cy@example.com", :staff)
    expect ann.send(inviting) fails e and e.kind is :forbidden
    for person in ann.send(Server.people.list()) {
      expect ann.send(Server.people.set_disabled(person.id, true)) fails e and e.kind is :forbidden
    }
  })
}

test "an admin can disable another, even the first, but not themselves" with scenarios {
  play(() => {
    (ann, first) = (joined("ann", :admin), signed_in("admin"))
    ann_id = id_of(ann, "ann")
    ann.send(Server.people.set_disabled(id_of(ann, "admin"), true))
    expect first.send(Server.people.list()) fails e and e.kind is :signed_out
    expect ann.send(Server.people.set_disabled(ann_id, true)) fails e and e.kind is :forbidden
  })
}

test "the board's record of who has left follows the accounts, through a restart" with scenarios {
  play(() => {
    (admin, _) = (signed_in("admin"), joined("ann"))
    admin.send(Server.people.invite("bo", "bo@example.com", :member))
    for name in ["ann", "ann", "bo"] { disable(name) }
    kill()
    start([])
    expect stored_rows("leavers").size == 2
    enable("ann")
    admin.send(Server.people.withdraw(id_of(admin, "bo")))
    expect stored_rows("leavers").is_empty()
  })
}

test "the server still starts on a full disk" with scenarios {
  play(() => {
    (admin, _) = (signed_in("admin"), joined("ann"))
    disable("ann")
    set_disk_fault(:full, optional: true)
    start([])
    expect admin.send(Server.people.list()).size == 2
  })
}
