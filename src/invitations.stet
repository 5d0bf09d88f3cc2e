// An invitation's life. It's sent, and may be sent again. Its link dies with age, or if the person
// is disabled. It ends if it's withdrawn, or if its sender stops being an arranger. Accepting it is
// choosing a password, in reset.stet. The routes that lead here are in people.stet.
import calls
import server/backend { Staff, Tx }
import server/members
import server/password_reset
import ./account
import ./account { UserName }
import ./account_mail
import ./roles
import ./roles { Role }
import ./state { database, State }

// ## Sending one

pub data InvitationRequest { name: UserName, email: Text, role: Role }

// Adds a member, and mails them a link. Until they've used it, inviting them again in the same role
// sends a new one.
pub InvitationRequest is backend.Change {
  fn save(self, staff: Staff, edit db: State, edit tx: Tx) {
    claim db.has_same_music_as(old db)

    // Inviting someone again never changes their role, and is refused if it names another.
    claim if (old tx).members.by_name(@email) is some(known) {
      members.set_role never called and (fails or not known.invited or known.role == @role.rank())
    }

    earlier = tx.members.by_name(@email)
    if earlier is some(it) and it.invited and it.role != @role.rank() {
      fail calls.invalid(
        "They're already invited {as_role(roles.with_rank(it.role))}, so nothing was sent. To change their role, use their menu.",
        field: "role",
      )
    }

    member = password_reset.invite(edit tx, @email, members.as_staff(staff), database)
    if earlier is none {
      members.set_role(edit tx, member.id, @role.rank(), members.as_staff(staff), database)
    }

    db.names.put(member.id, @name)
    db.senders.put(member.id, tx.user_id)
    db.links.put(member.id, :sent(tx.now))
  }
}

table as_role(role: Role) -> Str {
  :waiting  => "to wait to be let in"
  :player   => "as a player"
  :leader   => "as a section leader"
  :arranger => "as an arranger"
}

// ## When its link dies

// It's false if the saved data doesn't tell, and for someone who is disabled, since they can't be
// invited again until they're enabled.
pub fn needs_sending_again(db: State, member: members.Member, now: Moment) -> Bool {
  if not member.invited or member.disabled { return false }
  link = db.links.get(member.id) else return false
  match link {
    :sent(time) => now - time >= account_mail.invitation_lifetime.duration
    :cut_off => true
  }
}

// Call this just before enabling someone. Their link died when they were disabled, but noting that
// now also covers someone whom an older release disabled.
pub fn note_if_cut_off(edit db: State, tx: Tx, id: Str) {
  if tx.members.get(id) is some(member) and member.invited and member.disabled {
    db.links.put(id, :cut_off)
  }
}

// ## Ending one

// Removes someone who hasn't accepted, which ends their link and frees their address.
pub fn end(staff: Staff, edit db: State, edit tx: Tx, id: Str) {
  members.withdraw_invitation(edit tx, id, members.as_staff(staff), database)
  db.names.remove(id)
  db.senders.remove(id)
  db.links.remove(id)
}

// What the arranger is told of one, so that an honest one can be sent again.
pub data EndedInvitation { name: UserName, email: Text, role: Role }

// Ends those that this sender sent and that haven't been accepted.
pub fn end_all_from(
  staff: Staff,
  edit db: State,
  edit tx: Tx,
  sender_id: Str,
) -> List<EndedInvitation> {
  var ended = List<EndedInvitation>()
  for (id, sent_by) in db.senders.all().to_list() {
    if sent_by == sender_id and tx.members.get(id) is some(member) and member.invited {
      name = account.name_of(db, id)
      ended.push(EndedInvitation { name, email: member.name, role: roles.with_rank(member.role) })
      end(staff, edit db, edit tx, id)
    }
  }

  ended
}
