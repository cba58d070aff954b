// Plays generated steps on the accounts, and compares People and each link with a plain model.
import random { Rng }
import server/scenarios { kill, start }
import ./main { play }
import ./people
import ./roles { Role }
import ./scene_users { accept, disable, enable, id_of, invite_by, set_role_by_admin, signed_in }

with scenarios

// `sender` is whoever last invited them, until they accept.
data Account { name: Text, role: Role, sender: Text?, code: Text, is_disabled: Bool = false }

// The admin is in neither list, and takes every step but sending and accepting an invitation.
type Office { rng: Rng, accounts: List<Account> = [], dead_codes: List<Text> = [] }

const names: [Str] = ["ann", "bo", "cy", "di", "eve"]

fn Office.pick<T: Copy>(edit self, choices: [T]) -> T {
  @rng.choice(choices) else panic("there's always a choice")
}

fn Office.remove(edit self, is_gone: fn(Account) -> Bool) {
  @dead_codes.append(@accounts.filter(is_gone).map(it => it.code))
  @accounts.retain(it => not is_gone(it))
}

// Anyone who may send this invitation does, and it takes the place of an earlier one.
fn Office.invite(edit self, name: Str) {
  was = @accounts.first_where(it => it.name == name)?.role else :member
  senders = @accounts.filter(it => {
    it.sender is none
      and not it.is_disabled
      and (it.role == :admin or (it.role == :staff and was == :member))
  })

  chosen = @rng.choice(senders)
  sender: Text = chosen?.name else "admin"
  role = if chosen?.role == :staff { Role.member } else { @pick(Role.all) }
  @remove(it => it.name == name)
  @accounts.push(Account { name, role, sender, code: invite_by(signed_in(sender), name, role) })
}

fn Office.take_step(edit self) {
  name = @pick(names)
  at = @accounts.find_where(it => it.name == name) else return @invite(name)
  account = copy @accounts[at]
  is_invited = account.sender is not none
  match @rng.below(12) {
    _ if account.is_disabled and @rng.chance(0.7) => {
      enable(name)
      @accounts[at].is_disabled = false
      if is_invited { @invite(name) }  // Disabling them ended their link.
    }
    0..=2 if is_invited => {
      expect accept(account.code) != account.is_disabled
      if not account.is_disabled { @accounts[at].sender = none }
    }
    3..=5 if is_invited and not account.is_disabled => @invite(name)
    6 if is_invited => {
      admin = signed_in("admin")
      admin.send(Server.people.withdraw(id_of(admin, name)))
      @remove(it => it.name == name)
    }
    0 | 7 | 8 => {
      disable(name)
      @accounts[at].is_disabled = true
      @remove(it => it.sender == name)
    }
    9 => {
      kill()
      start([])
    }
    else => {
      role = @pick(Role.all)
      set_role_by_admin(name, role)
      @accounts[at].role = role
      if Int(role) < Int(account.role) { @remove(it => it.sender == name) }
    }
  }
}

test "an invitation lasts just until its last sender is disabled or demoted" (seed: Int) {
  set_time_limit(5m)
  play(() => {
    admin = signed_in("admin")
    var office = Office { rng: random.new(seed) }
    for _ in 0..40 {
      office.take_step()
      listed = admin.send(Server.people.list()).filter(it => it.name != "Admin")
      expect listed.map(it => (it.name, it.role.name, it.is_invited, it.is_disabled)).sorted()
        == office.accounts
          .map(it => (it.name, it.role.name, it.sender is not none, it.is_disabled))
          .sorted()
    }

    for code in office.dead_codes { expect not accept(code) }
    for it in office.accounts {
      if it.sender is not none { expect accept(it.code) != it.is_disabled }
    }
  })
}
