// What staff and admins do to other people's accounts. Each can change those of a lower rank, and
// admins can also demote or disable each other. Nobody can change their own, so an admin is always
// left.
//
// Nothing here sets a password or an address, since whoever can do that can sign in as anyone, and
// read what's private to them. People choose their own passwords, by a link that's mailed to them.
import server/backend { After, Staff, Tx }
import server/members
import server/password_reset
import server/rules
import ./account
import ./account_mail
import ./records { UserName }
import ./roles
import ./roles { Role }
import ./state { database, State }

// If the role went to whoever joined first, a stranger could take over a new server. If no admin
// can sign in, a new ADMIN_EMAIL adds another, who can then disable the old ones.
pub fn add_first_admin() {
  members.add_admin_from_env_with(
    "ADMIN_EMAIL",
    "ADMIN_PASSWORD",
    database,
    Role.admin.rank(),
    (draft, admin) => { draft.state.names.insert(admin.id, "Admin") },
  )
}

// Earlier releases disabled accounts without telling the board, so each start catches up with them.
pub fn record_leavers() {
  saved = database.state()
  behind = database.members().list().items.filter(it => it.disabled != saved.has_left(it.id))

  // A server whose disk is full can still show the board, but can't make even an empty change.
  if behind.is_empty() { return }
  database.change(rules.no_caller(), (db, _) => {
    for member in behind { record_leaving(edit db, member.id, member.disabled) }
  })
}

fn record_leaving(edit db: State, id: Str, has_left: Bool) {
  if has_left { db.leavers.put(id, ()) } else { db.leavers.remove(id) }
}

pub data Person {
  key id: Text,
  name: Text,
  email: Text,
  role: Role,
  is_invited: Bool,
  is_disabled: Bool,
  may_change: Bool,
}

export query list(staff: Staff) -> List<Person> {
  database.members().list().items.map(member => Person {
    id: member.id,
    name: account.name_of(database.state(), member.id),
    email: member.name,
    role: roles.with_rank(member.role),
    is_invited: member.invited,
    is_disabled: member.disabled,
    may_change: member.role < staff.role
      or (member.role == staff.role and staff.role >= Role.admin.rank() and member.id != staff.id),
  })
}

// Adds a member, and mails them a link. Until they've used it, inviting them again sends a new one.
// Checking the mail settings needs a port, which a transaction can't use. So this returns `After`,
// and Invitation's `save` is the transaction.
export mutation invite(_: Staff, name: UserName, email: Text, role: Role) -> After<Invitation, ()> {
  account_mail.check_can_send()
  After(Invitation { name, email, role })
}

data Invitation { name: UserName, email: Text, role: Role }

Invitation is backend.Change {
  fn save(self, staff: Staff, edit db: State, edit tx: Tx) {
    records.check_user_name(@name)
    if @role is not :member { roles.check_at_least(staff.role, :admin) }
    member = password_reset.invite(edit tx, @email, members.as_staff(staff), database)
    members.set_role(edit tx, member.id, @role.rank(), members.as_staff(staff), database)
    db.names.put(member.id, @name)
    db.inviters.put(member.id, tx.user_id)
  }
}

// Removes someone who hasn't accepted, which ends their link and frees their address.
export mutation withdraw(staff: Staff, edit db: State, edit tx: Tx, id: Text) {
  remove_invitee(staff, edit db, edit tx, id)
}

fn remove_invitee(staff: Staff, edit db: State, edit tx: Tx, id: Str) {
  members.withdraw_invitation(edit tx, id, members.as_staff(staff), database)
  db.names.remove(id)
  db.leavers.remove(id)
  db.inviters.remove(id)
}

// Otherwise someone could invite another address of theirs, and come back by that.
fn withdraw_sent_by(staff: Staff, edit db: State, edit tx: Tx, sender_id: Str) {
  claim if succeeds { withdraws_just_theirs(old db, db, sender_id) }

  ids = db.inviters.all_with_key(it => it.sender, sender_id).keys()
  for done, id in ids {
    invariant every other: Text {
      if ids[..done].has(other) {
        db.inviters.row(other) is none
      } else {
        db.inviters.row(other) == (old db).inviters.row(other)
          and db.names.row(other) == (old db).names.row(other)
          and db.has_left(other) == (old db).has_left(other)
      }
    }

    remove_invitee(staff, edit db, edit tx, id)
  }
}

// No invitation of theirs is left on record, and everyone else's is as it was.
spec fn withdraws_just_theirs(before: State, after: State, sender_id: Str) -> Bool {
  every id: Text {
    after.inviters.row(id)
      == if before.inviters.row(id) == sender_id { none } else { before.inviters.row(id) }
  }
}

export mutation set_role(staff: Staff, edit db: State, edit tx: Tx, id: Text, role: Role) {
  claim if succeeds and (old tx).members.get(id) is some(was) {
    if role.rank() < was.role {
      withdraws_just_theirs(old db, db, id)
    } else {
      identical(db, old db)
    }
  }

  roles.check_at_least(staff.role, :admin)
  is_lowered = tx.members.get(id) is some(member) and role.rank() < member.role
  members.set_role(edit tx, id, role.rank(), members.as_staff(staff), database)
  if is_lowered { withdraw_sent_by(staff, edit db, edit tx, id) }
}

// For someone who has left. They're signed out and can't sign in, and their rows stay.
export mutation set_disabled(
  staff: Staff,
  edit db: State,
  edit tx: Tx,
  id: Text,
  is_disabled: Bool,
) {
  claim if succeeds { db.has_left(id) == is_disabled }
  claim if succeeds and is_disabled { withdraws_just_theirs(old db, db, id) }
  claim if not is_disabled { identical(db, State { ..old db, leavers: db.leavers }) }

  // Nobody else is affected, apart from those whom they had invited.
  claim every other: Text {
    (is_disabled and (old db).inviters.row(other) == id)
      or (db.names.row(other) == (old db).names.row(other)
        and (other == id or db.has_left(other) == (old db).has_left(other)))
  }

  // No promise is made, withdrawn or changed, and enabling them finds the board as it was.
  claim identical(db, State {
    ..old db,
    names: db.names,
    leavers: db.leavers,
    inviters: db.inviters,
  })

  if is_disabled {
    members.disable(edit tx, id, members.as_staff(staff), database)
    withdraw_sent_by(staff, edit db, edit tx, id)
  } else {
    members.enable(edit tx, id, members.as_staff(staff), database)
  }

  record_leaving(edit db, id, is_disabled)
}
