// The life of an invitation. Staff send it, which adds an account with no password. It then lasts
// until the invitee accepts it or it's withdrawn, and meanwhile `State.senders` says who last sent
// it. Its link expires after a week, but it stays on People, to be sent again or withdrawn.
//
// The exports that call these are in src/people.stet and src/reset.stet.
import server/backend { After, Staff, Tx }
import server/members
import server/password_reset
import ./account_mail
import ./records { UserName }
import ./roles { Role }
import ./state { database, State }

// ## Sent

pub data Invitation { name: UserName, email: Text, role: Role }

// Checking the mail settings needs a port, which a transaction can't use. So this returns `After`,
// and Invitation's `save` is the transaction.
pub fn send(take invitation: Invitation) -> After<Invitation, ()> {
  account_mail.check_can_send()
  After(invitation)
}

// This queues a link, which `account_mail.send_links` mails. Inviting someone again before they've
// accepted gives them a new link and a new sender.
pub Invitation is backend.Change {
  fn save(self, staff: Staff, edit db: State, edit tx: Tx) {
    records.check_user_name(@name)
    if @role is not :member { roles.check_at_least(staff.role, :admin) }
    member = password_reset.invite(edit tx, @email, members.as_staff(staff), database)
    members.set_role(edit tx, member.id, @role.rank(), members.as_staff(staff), database)
    db.names.put(member.id, @name)
    db.senders.put(member.id, tx.user_id)
  }
}

// ## Accepted

// An invitee accepts by choosing a password. Their account then outlasts its sender. For anyone
// else who chooses one, this does nothing.
pub fn record_acceptance(edit db: State, id: Str) { db.senders.remove(id) }

// ## Withdrawn

// Removes someone who hasn't accepted, which ends their link and frees their address.
pub fn withdraw(staff: Staff, edit db: State, edit tx: Tx, id: Str) {
  members.withdraw_invitation(edit tx, id, members.as_staff(staff), database)
  db.names.remove(id)
  db.leavers.remove(id)
  db.senders.remove(id)
}

// This is for a sender who is disabled or demoted. Otherwise they could invite another address of
// theirs, and come back by that.
pub fn withdraw_sent_by(staff: Staff, edit db: State, edit tx: Tx, sender_id: Str) {
  claim if succeeds { withdraws_just_theirs(old db, db, sender_id) }

  ids = db.senders.all_with_key(it => it.sender, sender_id).keys()
  for done, id in ids {
    invariant every other: Text {
      if ids[..done].has(other) {
        db.senders.row(other) is none
      } else {
        db.senders.row(other) == (old db).senders.row(other)
          and db.names.row(other) == (old db).names.row(other)
          and db.has_left(other) == (old db).has_left(other)
      }
    }

    withdraw(staff, edit db, edit tx, id)
  }
}

// No invitation of theirs is left on record, and everyone else's is as it was.
pub spec fn withdraws_just_theirs(before: State, after: State, sender_id: Str) -> Bool {
  every id: Text {
    after.senders.row(id)
      == if before.senders.row(id) == sender_id { none } else { before.senders.row(id) }
  }
}
