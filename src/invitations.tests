import random { Rng }
import server/scenarios { anonymous, checkpoint, kill, start, stored_rows, wait }
import ./account
import ./main { play }
import ./people
import ./reset
import ./scene_users {
  accept, disable, enable, id_of, invite_by, joined, mailed_code, set_role_by_admin, signed_in,
}
import ./scenes { is_accepted, race }

with scenarios

// ## Invitations whose sender is disabled or demoted

fn listed_names() -> List<Text> {
  signed_in("admin").send(Server.people.list()).map(it => it.name)
}

test "disabling an admin withdraws her unaccepted invitations for good" {
  play(() => {
    dee = joined("dee", :admin)
    (eves, flos) = (invite_by(dee, "eve", :admin), invite_by(dee, "flo"))
    expect accept(invite_by(dee, "gus"))
    kill()
    start([])
    disable("dee")
    expect not accept(eves) and not accept(flos)
    expect listed_names() == ["Admin", "dee", "gus"] and stored_rows("names").size == 3
    expect signed_in("gus").send(Server.account.my_name()) == "gus"

    wait(11m)
    since = checkpoint()
    for name in ["eve", "flo"] {
      anonymous().send(Server.reset.send_link("{name}@example.com"))
    }

    wait(1m)
    expect since.outgoing_calls("MAIL").is_empty()

    enable("dee")
    expect not accept(eves) and not accept(flos)
    expect accept(invite_by(signed_in("admin"), "flo"))
    expect signed_in("flo").send(Server.account.my_name()) == "flo"
  })
}

test "a demotion withdraws just the invitations that they sent last, and a promotion none" {
  play(() => {
    (sam, tia) = (joined("sam", :staff), joined("tia", :staff))
    (eves, _, guses) = (invite_by(sam, "eve"), invite_by(sam, "flo"), invite_by(tia, "gus"))
    flos = invite_by(signed_in("admin"), "flo")
    set_role_by_admin("sam", :member)
    set_role_by_admin("tia", :admin)
    expect not accept(eves) and accept(flos) and accept(guses)
    expect listed_names() == ["Admin", "sam", "tia", "flo", "gus"]
  })
}

test "an invitation keeps its sender when it expires, or its invitee gets a new role or link" {
  play(() => {
    dee = joined("dee", :admin)
    eves = invite_by(dee, "eve")
    wait(8 * 24h)
    expect not accept(eves) and listed_names() == ["Admin", "dee", "eve"]

    for name in ["flo", "gus"] { _ = invite_by(dee, name) }
    set_role_by_admin("gus", :staff)
    wait(20m)
    since = checkpoint()
    anonymous().send(Server.reset.send_link("flo@example.com"))
    flos_newer = mailed_code("flo", since)
    expect listed_names() == ["Admin", "dee", "eve", "flo", "gus"]

    set_role_by_admin("dee", :staff)
    expect listed_names() == ["Admin", "dee"] and not accept(flos_newer)
  })
}

test "an invitation that's accepted as its sender is disabled either stands or goes, whole" {
  set_time_limit(120s)
  play(() => {
    (dee, admin) = (joined("dee", :admin), signed_in("admin"))
    accepting = Server.reset.set_password(invite_by(dee, "eve", :admin), "a-password")
    disabling = Server.people.set_disabled(id_of(admin, "dee"), true)
    replies = race([anonymous().new_call(accepting), admin.new_call(disabling)])
    expect is_accepted(replies[1])
    expect dee.send(Server.people.list()) fails e and e.kind is :signed_out
    if is_accepted(replies[0]) {
      expect signed_in("eve").send(Server.account.is_admin())
    } else {
      expect listed_names() == ["Admin", "dee"]
    }
  })
}

test "an invitation that's sent as its sender is disabled or demoted doesn't stay" {
  set_time_limit(120s)
  play(() => {
    (dee, admin) = (joined("dee", :admin), signed_in("admin"))
    dee_id = id_of(admin, "dee")
    removal = each(Server.people.set_disabled(dee_id, true), Server.people.set_role(dee_id, :staff))
    inviting = Server.people.invite("eve", "eve@example.com", :admin)
    replies = race([dee.new_call(inviting), admin.new_call(removal)])
    expect is_accepted(replies[1])
    expect listed_names() == ["Admin", "dee"]
  })
}

// ## Against a plain model
// Plays generated steps on the accounts, and compares People and each link with the model.

// `sender` is whoever last invited them, until they accept.
data Account { name: Text, role: Role, sender: Text?, code: Text, is_disabled: Bool = false }

// The admin is in neither list, and takes every step but sending and accepting an invitation.
type Office { rng: Rng, accounts: List<Account> = [], dead_codes: List<Text> = [] }

const names: [Str] = ["ann", "bo", "cy", "di", "eve"]

fn Office.pick<T: Copy>(edit self, choices: [T]) -> T {
  @rng.choice(choices) else panic("there's always a choice")
}

fn Office.remove(edit self, is_gone: fn(Account) -> Bool) {
  @dead_codes.append(@accounts.filter(is_gone).map(it => it.code))
  @accounts.retain(it => not is_gone(it))
}

// Anyone who may send this invitation does, and it takes the place of an earlier one.
fn Office.invite(edit self, name: Str) {
  was = @accounts.first_where(it => it.name == name)?.role else :member
  senders = @accounts.filter(it => {
    it.sender is none
      and not it.is_disabled
      and (it.role == :admin or (it.role == :staff and was == :member))
  })

  chosen = @rng.choice(senders)
  sender: Text = chosen?.name else "admin"
  role = if chosen?.role == :staff { Role.member } else { @pick(Role.all) }
  @remove(it => it.name == name)
  @accounts.push(Account { name, role, sender, code: invite_by(signed_in(sender), name, role) })
}

fn Office.take_step(edit self) {
  name = @pick(names)
  at = @accounts.find_where(it => it.name == name) else return @invite(name)
  account = copy @accounts[at]
  is_invited = account.sender is not none
  match @rng.below(12) {
    _ if account.is_disabled and @rng.chance(0.7) => {
      enable(name)
      @accounts[at].is_disabled = false
      if is_invited { @invite(name) }  // Disabling them ended their link.
    }
    0..=2 if is_invited => {
      expect accept(account.code) != account.is_disabled
      if not account.is_disabled { @accounts[at].sender = none }
    }
    3..=5 if is_invited and not account.is_disabled => @invite(name)
    6 if is_invited => {
      admin = signed_in("admin")
      admin.send(Server.people.withdraw(id_of(admin, name)))
      @remove(it => it.name == name)
    }
    0 | 7 | 8 => {
      disable(name)
      @accounts[at].is_disabled = true
      @remove(it => it.sender == name)
    }
    9 => {
      kill()
      start([])
    }
    else => {
      role = @pick(Role.all)
      set_role_by_admin(name, role)
      @accounts[at].role = role
      if Int(role) < Int(account.role) { @remove(it => it.sender == name) }
    }
  }
}

test "an invitation lasts just until its last sender is disabled or demoted" (seed: Int) {
  set_time_limit(5m)
  play(() => {
    admin = signed_in("admin")
    var office = Office { rng: random.new(seed) }
    for _ in 0..40 {
      office.take_step()
      listed = admin.send(Server.people.list()).filter(it => it.name != "Admin")
      expect listed.map(it => (it.name, it.role.name, it.is_invited, it.is_disabled)).sorted()
        == office.accounts
          .map(it => (it.name, it.role.name, it.sender is not none, it.is_disabled))
          .sorted()
    }

    for code in office.dead_codes { expect not accept(code) }
    for it in office.accounts {
      if it.sender is not none { expect accept(it.code) != it.is_disabled }
    }
  })
}
