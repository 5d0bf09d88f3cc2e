// The arranger's list of accounts. For anyone else the query is refused, and they get the error
// page.
import calls { Seen }
import fields
import icons { Icon }
import extra/data_table { DataTable }
import widgets/menus { Menu, MenuItem }
import widgets/toasts
import ../../src/invitations { EndedInvitation }
import ../../src/people { Person, Status }
import ../../src/roles { Role }
import ./layout { Field, Shell }
import ./parts { role_title }

// The invitations that this arranger's changes have ended. They're listed nowhere else, so they
// stay while the arranger looks at another screen.
var ended: List<EndedInvitation> = []

fn status_of(person: Person) -> Status {
  Status { id: person.id, role: person.role, is_disabled: person.is_disabled }
}

fn give_role(seen: Seen<Status>, role: Role) { report(await Server.people.set_role(seen, role)) }

fn set_disabled(seen: Seen<Status>, is_disabled: Bool) {
  report(await Server.people.set_disabled(seen, is_disabled))
}

// In a large band the list is out of sight, so a toast points to it.
fn report(invitations: List<EndedInvitation>) {
  if invitations.is_empty() { return }
  count = invitations.size.with_noun("invitation", "invitations")
  toasts.show("That ended {count}. See the list at the top of Band.", kind: :warning, duration: 10s)
  @ended.extend(invitations)
}

view PeopleScreen() at "/band" in Shell {
  live everyone = await Server.people.list()
  live waiting = @everyone.filter(person => person.is_waiting)

  <title>"The band · The Best Way Through"</title>
  <header>
    <hgroup>
      <h1>"The band"</h1>
      <p>"Players can follow the tunes, section leaders rate them, and arrangers write them."</p>
    </hgroup>
  </header>
  if not @ended.is_empty() { <EndedInvitations/> }
  if not @waiting.is_empty() {
    <div class="card stack waiting">
      <h2>"Waiting to be let in"</h2>
      <p class="muted">
        "Anyone can ask. Let in only people you know, since they'll see the music."
      </p>
      <ul class="list">
        for person in @waiting { <WaitingRow person={person}/> }
      </ul>
    </div>
  }
  <PeopleTable people={@everyone.filter(person => not person.is_waiting)}/>
  <InviteForm/>
}

view EndedInvitations() {
  <div class="card stack ended">
    <h2>"Invitations that have ended"</h2>
    <p class="muted">
      "Their sender was disabled or given another role. Invite again anyone who belongs here."
    </p>
    <ul class="list">
      for i, invitation in @ended key i {
        <li>
          <div>{invitation.name} <small>{invitation.email}</small></div>
          {role_title(invitation.role)}
        </li>
      }
    </ul>
    <div class="row"><button on.click={@ended.clear()}>"Clear this list"</button></div>
  </div>
}

view WaitingRow(person: Person) {
  live decision = calls.deciding_on(status_of(person))

  <li tabindex="-1">
    <div>{person.name} <small>{person.email}</small></div>
    for role in [Role.player, Role.leader] key role {
      <button
        aria-label="Let {person.email} in as {role.name}"
        on.click={await give_role(@decision.seen, role)}
      >
        "Let in as {role.name}"
      </button>
    }
    <button
      class="ghost"
      aria-label="Turn {person.email} away"
      on.click={await set_disabled(@decision.seen, true)}
    >
      "Turn away"
    </button>
  </li>
}

// `role` is in words, which the table shows, sorts and filters by.
data Listed { person: Person, role: Text }

Listed is fields.Fields

view PeopleTable(people: List<Person>) {
  live rows = people.map(person => Listed { person, role: standing(person) })
  live columns = [
    data_table.column("person.name", "Name", cell_class: "whole"),
    data_table.column("person.email", "Email", cell_class: "whole"),
    data_table.column("role", "Role", filter: true),
    data_table.actions_column("Change"),
  ]
  live table = data_table.table(@rows, row => row.person.id, @columns, default_sort: "person.name")

  <DataTable table={@table} label="The band">
    view cell(row, field) {
      match field {
        "actions" => if row.person.may_change { <PersonMenu person={row.person}/> }
        "role" if row.person.needs_inviting_again => <span class="warning">{row.role}</span>
        else => "{@table.cell_text(row, field)}"
      }
    }
  </DataTable>
}

fn standing(person: Person) -> Text {
  // Enabling someone gives them their role back, so the arranger has to see which that is.
  if person.is_disabled {
    return if person.role is :waiting { "Disabled" } else { "{role_title(person.role)}, disabled" }
  }

  if person.needs_inviting_again {
    return "{role_title(person.role)}, invitation needs sending again"
  }

  if person.is_invited { "{role_title(person.role)}, invited" } else { role_title(person.role) }
}

const band_roles: List<Role> = [:player, :leader, :arranger]

view PersonMenu(person: Person) {
  live decision = calls.deciding_on(status_of(person))

  <Menu class="ghost icon" aria-label="Change {person.email}">
    view label() { <Icon name={icons.ellipsis}/> }
    for role in band_roles if role != person.role key role {
      <MenuItem on.click={await give_role(@decision.seen, role)}>"Make {role.name}"</MenuItem>
    }
    <MenuItem on.click={await set_disabled(@decision.seen, not person.is_disabled)}>
      if person.is_disabled { "Enable" } else { "Disable" }
    </MenuItem>
    if person.is_invited {
      <MenuItem on.click={await Server.people.withdraw(@decision.seen)}>
        "Withdraw invitation"
      </MenuItem>
    }
  </Menu>
}

view InviteForm() {
  <form
    class="card invite"
    on.submit={
      await Server.people.invite(form)
      form.reset()
      toasts.show("The invitation is on its way.", kind: :success)
    }
  >
    <h2>"Invite someone"</h2>
    <div class="columns">
      <Field label="Their name" name="name" required autocomplete="off"/>
      <Field label="Their email" name="email" type="email" required autocomplete="off"/>
      <label>
        "Their role"
        <select name="role" value="leader">
          for role in band_roles key role { <option value={role}>{role_title(role)}</option> }
        </select>
      </label>
    </div>
    <footer class="row">
      <p class="muted">"An arranger can demote or disable any other arranger, including you."</p>
      <button class="primary end">"Invite"</button>
    </footer>
  </form>
}
