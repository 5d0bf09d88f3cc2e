// What arrangers do to other people's accounts. They can demote or disable each other, but nobody
// can change their own, so an arranger is always left.
//
// Nothing here sets a password or an address, since whoever can do that can sign in as anyone, and
// read what's private to them. People choose their own passwords, by a link that's mailed to them.
import calls
import calls { Seen }
import server/backend { After, Now, Staff, Tx }
import server/members
import server/password_reset
import ./account
import ./account { UserName }
import ./account_mail
import ./roles
import ./roles { Role }
import ./state { database, State }

// If the role went to whoever joined first, a stranger could take over a new server. If no arranger
// can sign in, a new ADMIN_EMAIL adds another, who can then disable the old ones.
pub fn add_first_arranger() {
  members.add_admin_from_env_with(
    "ADMIN_EMAIL",
    "ADMIN_PASSWORD",
    database,
    Role.arranger.rank(),
    (draft, admin) => { draft.state.names.insert(admin.id, "The arranger") },
  )
}

pub data Person {
  key id: Text,
  name: Text,
  email: Text,
  role: Role,
  is_waiting: Bool,
  is_invited: Bool,
  needs_inviting_again: Bool,
  is_disabled: Bool,
  may_change: Bool,
}

export query list(staff: Staff, now: Now) -> List<Person> {
  database.members().list().items.map(member => Person {
    id: member.id,
    name: account.name_of(database.state(), member.id),
    email: member.name,
    role: roles.with_rank(member.role),
    is_waiting: roles.with_rank(member.role) is :waiting and not member.disabled,
    is_invited: member.invited,
    needs_inviting_again: member.invited
      and not member.disabled
      and is_link_dead(database.state(), member.id, now),
    is_disabled: member.disabled,
    may_change: member.id != staff.id,
  })
}

// ## Invitations

// It's false if the saved data doesn't tell.
fn is_link_dead(db: State, id: Str, now: Moment) -> Bool {
  link = db.links.get(id) else return false
  match link {
    :sent(time) => now - time >= account_mail.invitation_lifetime
    :cut_off => true
  }
}

// Adds a member, and mails them a link. Until they've used it, inviting them again in the same role
// sends a new one.
//
// Checking the mail settings needs a port, which a transaction can't use. So this returns `After`,
// and Invitation's `save` is the transaction.
export mutation invite(_: Staff, name: UserName, email: Text, role: Role) -> After<Invitation, ()> {
  account_mail.check_can_send()
  After(Invitation { name, email, role })
}

pub data Invitation { name: UserName, email: Text, role: Role }

Invitation is backend.Change {
  fn save(self, staff: Staff, edit db: State, edit tx: Tx) {
    claim db.has_same_music_as(old db)

    // Inviting someone again never changes their role, and is refused if it names another.
    claim if (old tx).members.by_name(@email) is some(known) {
      members.set_role never called and (fails or not known.invited or known.role == @role.rank())
    }

    earlier = tx.members.by_name(@email)
    if earlier is some(it) and it.invited and it.role != @role.rank() {
      fail calls.invalid(
        "They're already invited {as_role(roles.with_rank(it.role))}, so nothing was sent. To change their role, use their menu.",
        field: "role",
      )
    }

    member = password_reset.invite(edit tx, @email, members.as_staff(staff), database)
    if earlier is none {
      members.set_role(edit tx, member.id, @role.rank(), members.as_staff(staff), database)
    }

    db.names.put(member.id, @name)
    db.senders.put(member.id, tx.user_id)
    db.links.put(member.id, :sent(tx.now))
  }
}

table as_role(role: Role) -> Str {
  :waiting  => "to wait to be let in"
  :player   => "as a player"
  :leader   => "as a section leader"
  :arranger => "as an arranger"
}

fn end_invitation(staff: Staff, edit db: State, edit tx: Tx, id: Str) {
  members.withdraw_invitation(edit tx, id, members.as_staff(staff), database)
  db.names.remove(id)
  db.senders.remove(id)
  db.links.remove(id)
}

// Ends those that haven't been accepted, and returns them, so that honest ones can be sent again.
fn end_invitations_from(
  staff: Staff,
  edit db: State,
  edit tx: Tx,
  sender_id: Str,
) -> List<Invitation> {
  var ended = List<Invitation>()
  for (id, sent_by) in db.senders.all().to_list() {
    if sent_by == sender_id and tx.members.get(id) is some(member) and member.invited {
      name = account.name_of(db, id)
      ended.push(Invitation { name, email: member.name, role: roles.with_rank(member.role) })
      end_invitation(staff, edit db, edit tx, id)
    }
  }

  ended
}

// ## Decisions

// All that a decision about someone rests on. It leaves out their name, which may change
// harmlessly.
pub data Status { id: Text, role: Role, is_disabled: Bool }

pub spec fn is_as_seen(tx: Tx, seen: Status) -> Bool {
  tx.members.get(seen.id) is some(member)
    and roles.with_rank(member.role) == seen.role
    and member.disabled == seen.is_disabled
}

// Returns the person's id, or refuses if they aren't as the arranger saw them.
fn checked_id(tx: Tx, seen: Seen<Status>) -> Text {
  member = tx.members.get(seen.value.id)
    else fail calls.not_found("That invitation has ended, so there's nobody to change.")
  seen.check_unchanged(
    Status { id: seen.value.id, role: roles.with_rank(member.role), is_disabled: member.disabled },
    message: "That person's role, or whether they're disabled, has changed since you saw it. Nothing was saved. Check the list, and decide again.",
  )

  seen.value.id
}

// Removes someone who hasn't accepted, which ends their link and frees their address.
export mutation withdraw(staff: Staff, edit db: State, edit tx: Tx, seen: Seen<Status>) {
  claim if succeeds { is_as_seen(old tx, seen.value) }
  claim db.has_same_music_as(old db)

  id = checked_id(tx, seen)
  end_invitation(staff, edit db, edit tx, id)
}

// This and `set_disabled` return the invitations that ended.
export mutation set_role(
  staff: Staff,
  edit db: State,
  edit tx: Tx,
  seen: Seen<Status>,
  role: Role,
) -> List<Invitation> {
  claim if succeeds { is_as_seen(old tx, seen.value) }
  claim db.has_same_music_as(old db)

  id = checked_id(tx, seen)
  members.set_role(edit tx, id, role.rank(), members.as_staff(staff), database)
  if role is :arranger { [] } else { end_invitations_from(staff, edit db, edit tx, id) }
}

// For someone who has left. They're signed out and can't sign in, and their rows stay.
export mutation set_disabled(
  staff: Staff,
  edit db: State,
  edit tx: Tx,
  seen: Seen<Status>,
  is_disabled: Bool,
) -> List<Invitation> {
  claim if succeeds { is_as_seen(old tx, seen.value) }
  claim db.has_same_music_as(old db)

  id = checked_id(tx, seen)
  if is_disabled {
    members.disable(edit tx, id, members.as_staff(staff), database)
    end_invitations_from(staff, edit db, edit tx, id)
  } else {
    // This is saved now, so that it covers someone whom an older release disabled.
    if tx.members.get(id) is some(member) and member.invited and member.disabled {
      db.links.put(id, :cut_off)
    }

    members.enable(edit tx, id, members.as_staff(staff), database)
    []
  }
}
