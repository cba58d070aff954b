// What staff and admins do to other people's accounts. Each can change those of a lower rank, and
// admins can also demote or disable each other. Nobody can change their own, so an admin is always
// left.
//
// Nothing here sets a password or an address, since whoever can do that can sign in as anyone, and
// read what's private to them. People choose their own passwords, by a link that's mailed to them.
// src/invitations.stet has the life of an invitation.
import server/backend { After, Staff, Tx }
import server/members
import server/rules
import ./account
import ./invitations { Invitation }
import ./records { UserName }
import ./roles
import ./roles { Role }
import ./state { database, State }

// If the role went to whoever joined first, a stranger could take over a new server. If no admin
// can sign in, a new ADMIN_EMAIL adds another, who can then disable the old ones.
pub fn add_first_admin() {
  members.add_admin_from_env_with(
    "ADMIN_EMAIL",
    "ADMIN_PASSWORD",
    database,
    Role.admin.rank(),
    (draft, admin) => { draft.state.names.insert(admin.id, "Admin") },
  )
}

// Earlier releases disabled accounts without telling the board, so each start catches up with them.
pub fn record_leavers() {
  saved = database.state()
  behind = database.members().list().items.filter(it => it.disabled != saved.has_left(it.id))

  // A server whose disk is full can still show the board, but can't make even an empty change.
  if behind.is_empty() { return }
  database.change(rules.no_caller(), (db, _) => {
    for member in behind { record_leaving(edit db, member.id, member.disabled) }
  })
}

fn record_leaving(edit db: State, id: Str, has_left: Bool) {
  if has_left { db.leavers.put(id, ()) } else { db.leavers.remove(id) }
}

pub data Person {
  key id: Text,
  name: Text,
  email: Text,
  role: Role,
  is_invited: Bool,
  is_disabled: Bool,
  may_change: Bool,
}

export query list(staff: Staff) -> List<Person> {
  database.members().list().items.map(member => Person {
    id: member.id,
    name: account.name_of(database.state(), member.id),
    email: member.name,
    role: roles.with_rank(member.role),
    is_invited: member.invited,
    is_disabled: member.disabled,
    may_change: member.role < staff.role
      or (member.role == staff.role and staff.role >= Role.admin.rank() and member.id != staff.id),
  })
}

export mutation invite(_: Staff, name: UserName, email: Text, role: Role) -> After<Invitation, ()> {
  invitations.send(Invitation { name, email, role })
}

export mutation withdraw(staff: Staff, edit db: State, edit tx: Tx, id: Text) {
  invitations.withdraw(staff, edit db, edit tx, id)
}

export mutation set_role(staff: Staff, edit db: State, edit tx: Tx, id: Text, role: Role) {
  claim if succeeds and (old tx).members.get(id) is some(was) {
    if role.rank() < was.role {
      invitations.withdraws_just_theirs(old db, db, id)
    } else {
      identical(db, old db)
    }
  }

  roles.check_at_least(staff.role, :admin)
  is_lowered = tx.members.get(id) is some(member) and role.rank() < member.role
  members.set_role(edit tx, id, role.rank(), members.as_staff(staff), database)
  if is_lowered { invitations.withdraw_sent_by(staff, edit db, edit tx, id) }
}

// For someone who has left. They're signed out and can't sign in, and their rows stay.
export mutation set_disabled(
  staff: Staff,
  edit db: State,
  edit tx: Tx,
  id: Text,
  is_disabled: Bool,
) {
  claim if succeeds { db.has_left(id) == is_disabled }
  claim if succeeds and is_disabled { invitations.withdraws_just_theirs(old db, db, id) }
  claim if not is_disabled { identical(db, State { ..old db, leavers: db.leavers }) }

  // Nobody else is affected, apart from those whom they had invited.
  claim every other: Text {
    (is_disabled and (old db).senders.row(other) == id)
      or (db.names.row(other) == (old db).names.row(other)
        and (other == id or db.has_left(other) == (old db).has_left(other)))
  }

  // No promise is made, withdrawn or changed, and enabling them finds the board as it was.
  claim identical(db, State { ..old db, names: db.names, leavers: db.leavers, senders: db.senders })

  if is_disabled {
    members.disable(edit tx, id, members.as_staff(staff), database)
    invitations.withdraw_sent_by(staff, edit db, edit tx, id)
  } else {
    members.enable(edit tx, id, members.as_staff(staff), database)
  }

  record_leaving(edit db, id, is_disabled)
}
