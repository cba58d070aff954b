import test_tabs { css, open_tab }
import server/scenarios {
  TestClient, anonymous, checkpoint, kill, set_disk_fault, start, stored_rows,
}
import ./account { mailed_code, sign_in_by_form, signed_in }
import ./main { play }
import ./people
import ./reset
import ./roles { Role }

// Returns someone whom the admin has invited, and their account's id.
pub fn invited(name: Str, role: Role = :member) -> (TestClient, Text) {
  (admin, since) = (signed_in("admin"), checkpoint())
  admin.send(Server.people.invite(name, "{name}@example.com", role))
  anonymous().send(Server.reset.set_password(mailed_code(name, since), "a-password"))
  (signed_in(name), id_of(admin, name))
}

pub fn disable(name: Str) { set_disabled_by_admin(name, true) }
pub fn enable(name: Str) { set_disabled_by_admin(name, false) }

fn set_disabled_by_admin(name: Str, is_disabled: Bool) {
  admin = signed_in("admin")
  admin.send(Server.people.set_disabled(id_of(admin, name), is_disabled))
}

pub fn id_of(staff: TestClient, name: Str) -> Text {
  everyone = staff.send(Server.people.list())
  copy (everyone.first_where(it => it.email == "{name}@example.com") else panic("not listed")).id
}

test "an admin invites someone as staff, demotes them, and disables them"
    with scenarios, test_tabs {
  play(() => {
    (office, since) = (signed_in("admin").open_tab("/account"), checkpoint())
    office.click("People")
    office.type("Their name", "ann")
    office.type("Their email", "ann@example.com")
    office.type("Their role", "staff")
    office.click("Invite")
    anonymous().send(Server.reset.set_password(mailed_code("ann", since), "a-password"))

    ann = signed_in("ann")
    expect ann.send(Server.people.list()).size == 2
    office.click("Make ann@example.com member")
    expect ann.send(Server.people.list()) fails e and e.kind is :forbidden
    office.click("Disable ann@example.com")
    expect ann.send(Server.people.list()) fails e and e.kind is :signed_out
  })
}

test "staff invite Ann, who follows her link, sets a password and posts a climb"
    with scenarios, test_tabs {
  play(() => {
    (office, since) = (invited("sam", :staff).0.open_tab("/people"), checkpoint())
    office.type("Their name", "Ann")
    office.type("Their email", "ann@example.com")
    office.click("Invite")

    tab = open_tab("/reset#{mailed_code("ann", since)}", browser: "Ann's phone")
    tab.type("Password", "her-own-password")
    tab.click("Set password")
    tab.click("Sign in with it")
    sign_in_by_form(tab, "ann", "her-own-password")
    tab.click("Post a climb")
    tab.type("Tree tag", "T-1")
    tab.type("Species", "Ficus insipida")
    tab.type("Spare minutes", "30")
    tab.click("Post climb")
    expect tab.texts(css("main > header hgroup"))
      == ["T-1 Ficus insipida Today, Mar 1 · Ann · About this tree"]
  })
}

test "staff can't give a role, or change their equals or an admin" with scenarios {
  play(() => {
    ((ann, _), _) = (invited("ann", :staff), invited("bo", :staff))
    inviting = Server.people.invite("cy", "cy@example.com", :staff)
    expect ann.send(inviting) fails e and e.kind is :forbidden
    for person in ann.send(Server.people.list()) {
      expect ann.send(Server.people.set_disabled(person.id, true)) fails e and e.kind is :forbidden
    }
  })
}

test "an admin can disable another, even the first, but not themselves" with scenarios {
  play(() => {
    ((ann, ann_id), first) = (invited("ann", :admin), signed_in("admin"))
    ann.send(Server.people.set_disabled(id_of(ann, "admin"), true))
    expect first.send(Server.people.list()) fails e and e.kind is :signed_out
    expect ann.send(Server.people.set_disabled(ann_id, true)) fails e and e.kind is :forbidden
  })
}

test "the board's record of who has left follows the accounts, through a restart" with scenarios {
  play(() => {
    (admin, _) = (signed_in("admin"), invited("ann"))
    admin.send(Server.people.invite("bo", "bo@example.com", :member))
    for name in ["ann", "ann", "bo"] { disable(name) }
    kill()
    start([])
    expect stored_rows("leavers").size == 2
    enable("ann")
    admin.send(Server.people.withdraw(id_of(admin, "bo")))
    expect stored_rows("leavers").is_empty()
  })
}

test "the server still starts on a full disk" with scenarios {
  play(() => {
    (admin, _) = (signed_in("admin"), invited("ann"))
    disable("ann")
    set_disk_fault(:full, optional: true)
    start([])
    expect admin.send(Server.people.list()).size == 2
  })
}
