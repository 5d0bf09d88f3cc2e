// What arrangers do to other people's accounts. They can demote or disable each other, but nobody
// can change their own, so an arranger is always left.
//
// Nothing here sets a password or an address, since whoever can do that can sign in as anyone, and
// read what's private to them. People choose their own passwords, by a link that's mailed to them.
import calls
import calls { Seen }
import server/backend { After, Now, Staff, Tx }
import server/members
import ./account
import ./account { UserName }
import ./account_mail
import ./invitations
import ./invitations { EndedInvitation, InvitationRequest }
import ./roles
import ./roles { Role }
import ./state { database, State }

// If the role went to whoever joined first, a stranger could take over a new server. If no arranger
// can sign in, a new ADMIN_EMAIL adds another, who can then disable the old ones.
pub fn add_first_arranger() {
  members.add_admin_from_env_with(
    "ADMIN_EMAIL",
    "ADMIN_PASSWORD",
    database,
    Role.arranger.rank(),
    (draft, admin) => { draft.state.names.insert(admin.id, "The arranger") },
  )
}

pub data Person {
  key id: Text,
  name: Text,
  email: Text,
  role: Role,
  is_waiting: Bool,
  is_invited: Bool,
  needs_inviting_again: Bool,
  is_disabled: Bool,
  may_change: Bool,
}

export query list(staff: Staff, now: Now) -> List<Person> {
  database.members().list().items.map(member => Person {
    id: member.id,
    name: account.name_of(database.state(), member.id),
    email: member.name,
    role: roles.with_rank(member.role),
    is_waiting: roles.with_rank(member.role) is :waiting and not member.disabled,
    is_invited: member.invited,
    needs_inviting_again: invitations.needs_sending_again(database.state(), member, now),
    is_disabled: member.disabled,
    may_change: member.id != staff.id,
  })
}

// Checking the mail settings needs a port, which a transaction can't use. So this returns `After`,
// and the request's `save` is the transaction.
export mutation invite(
  _: Staff,
  name: UserName,
  email: Text,
  role: Role,
) -> After<InvitationRequest, ()> {
  account_mail.check_can_send()
  After(InvitationRequest { name, email, role })
}

// ## Decisions

// All that a decision about someone rests on. It leaves out their name, which may change
// harmlessly.
pub data Status { id: Text, role: Role, is_disabled: Bool }

pub spec fn is_as_seen(tx: Tx, seen: Status) -> Bool {
  tx.members.get(seen.id) is some(member)
    and roles.with_rank(member.role) == seen.role
    and member.disabled == seen.is_disabled
}

// Returns the person's id, or refuses if they aren't as the arranger saw them.
fn checked_id(tx: Tx, seen: Seen<Status>) -> Text {
  member = tx.members.get(seen.value.id)
    else fail calls.not_found("That invitation has ended, so there's nobody to change.")
  seen.check_unchanged(
    Status { id: seen.value.id, role: roles.with_rank(member.role), is_disabled: member.disabled },
    message: "That person's role, or whether they're disabled, has changed since you saw it. Nothing was saved. Check the list, and decide again.",
  )

  seen.value.id
}

// Withdraws an invitation that hasn't been accepted.
export mutation withdraw(staff: Staff, edit db: State, edit tx: Tx, seen: Seen<Status>) {
  claim if succeeds { is_as_seen(old tx, seen.value) }
  claim db.has_same_music_as(old db)

  id = checked_id(tx, seen)
  invitations.end(staff, edit db, edit tx, id)
}

// This and `set_disabled` return the invitations that ended.
export mutation set_role(
  staff: Staff,
  edit db: State,
  edit tx: Tx,
  seen: Seen<Status>,
  role: Role,
) -> List<EndedInvitation> {
  claim if succeeds { is_as_seen(old tx, seen.value) }
  claim db.has_same_music_as(old db)

  id = checked_id(tx, seen)
  members.set_role(edit tx, id, role.rank(), members.as_staff(staff), database)
  if role is :arranger { [] } else { invitations.end_all_from(staff, edit db, edit tx, id) }
}

export mutation set_disabled(
  staff: Staff,
  edit db: State,
  edit tx: Tx,
  seen: Seen<Status>,
  is_disabled: Bool,
) -> List<EndedInvitation> {
  claim if succeeds { is_as_seen(old tx, seen.value) }
  claim db.has_same_music_as(old db)

  id = checked_id(tx, seen)
  if is_disabled { return disable(staff, edit db, edit tx, id) }
  enable(staff, edit db, edit tx, id)
  []
}

// For someone who has left. They're signed out and can't sign in, and their rows stay.
fn disable(staff: Staff, edit db: State, edit tx: Tx, id: Str) -> List<EndedInvitation> {
  members.disable(edit tx, id, members.as_staff(staff), database)
  invitations.end_all_from(staff, edit db, edit tx, id)
}

fn enable(staff: Staff, edit db: State, edit tx: Tx, id: Str) {
  invitations.note_if_cut_off(edit db, tx, id)
  members.enable(edit tx, id, members.as_staff(staff), database)
}
