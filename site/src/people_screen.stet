// The board's list of accounts. For anyone else the query is refused, and they get the error page.
import calls
import fields
import icons { Icon }
import extra/data_table { DataTable }
import widgets/dialog
import widgets/menus
import widgets/toasts
import ../../src/account
import ../../src/people { Person }
import ../../src/roles { Role }
import ./layout { Field, Shell }

data PersonRow { person: Person, role: Text, status: Text }

PersonRow is fields.Fields

view PeopleScreen() at "/people" in Shell {
  live everyone = await Server.people.list()
  live me = await Server.account.me()
  live is_admin = @me?.role == :admin
  live applicants = @everyone.filter(is_waiting)
  var is_inviting = false

  <title>"People · Giving Split"</title>
  <header>
    <hgroup><h1>"People"</h1><p>"Each member has one proposal in every round."</p></hgroup>
    <button class="primary" on.click={@is_inviting = true}>"Invite someone"</button>
  </header>
  if not @applicants.is_empty() { <Applicants applicants={@applicants}/> }
  <PeopleTable listed={@everyone.filter(person => not is_waiting(person))} is_admin={@is_admin}/>
  if @is_inviting {
    <InviteDialog is_admin={@is_admin} on.close={@is_inviting = false}/>
  }
}

fn is_waiting(person: Person) -> Bool { person.role is :applicant and not person.is_disabled }

fn status_of(person: Person) -> Text {
  if person.is_disabled { "Disabled" } else if person.is_invited { "Invited" } else { "Active" }
}

view Applicants(applicants: List<Person>) {
  <div class="card stack">
    <hgroup>
      <h2>"Waiting to be let in"</h2>
      <p>"Check that each belongs to the cooperative, and has no other account here."</p>
    </hgroup>
    <ul class="list">
      for person in applicants { <Applicant person={person}/> }
    </ul>
  </div>
}

view Applicant(person: Person) {
  live decision = calls.deciding_on(person)

  <li>
    <div class="applicant">{person.name}<small>{person.email}</small></div>
    <div class="row">
      <button
        aria-label="Let in {person.email}"
        on.click={await Server.people.let_in(person.id, @decision.seen)}
      >
        "Let in"
      </button>
      <button
        class="ghost"
        aria-label="Turn down {person.email}"
        on.click={await Server.people.set_disabled(person.id, @decision.seen, true)}
      >
        "Turn down"
      </button>
    </div>
  </li>
}

view PeopleTable(listed: List<Person>, is_admin: Bool) {
  live rows =
    listed.map(person => PersonRow { person, role: person.role.label, status: status_of(person) })
  live columns = [
    data_table.column("person.name", "Name"),
    data_table.column("person.email", "Email"),
    data_table.column("role", "Role", filter: true),
    data_table.column("status", "Status", filter: true),
    data_table.actions_column("Change"),
  ]
  live table = data_table.table(@rows, row => row.person.id, @columns, default_sort: "person.name")

  <DataTable table={@table} label="People">
    view cell(row, field) {
      if field != "actions" {
        {@table.cell_text(row, field)}
      } else if row.person.may_change {
        <PersonMenu person={row.person} is_admin={is_admin}/>
      }
    }
  </DataTable>
}

// Only an admin gives a role above a member's.
fn roles_to_give(is_admin: Bool) -> List<Role> {
  if is_admin { [:member, :board, :admin] } else { [:member] }
}

// This asks only if invitations would go, since the rest of the change can be undone.
fn is_confirmed(verb: Str, person: Person) -> Bool {
  count = await Server.people.unused_invitations(person.id)
  if count == 0 { return true }
  invitations = count.with_noun("unused invitation", "unused invitations")
  await dialog.confirm(
    "{verb} {person.name}?",
    detail: "{invitations} that they sent will be withdrawn, as will any that they send meanwhile.",
    accept: "{verb} and withdraw",
    is_destructive: true,
  )
}

view PersonMenu(person: Person, is_admin: Bool) {
  live decision = calls.deciding_on(person)

  fn set_role(role: Role) {
    if Int(role) >= Int(person.role) or await is_confirmed("Demote", person) {
      await Server.people.set_role(person.id, @decision.seen, role)
    }
  }

  fn set_disabled(is_disabled: Bool) {
    if not is_disabled or await is_confirmed("Disable", person) {
      await Server.people.set_disabled(person.id, @decision.seen, is_disabled)
    }
  }

  <menus.Menu class="ghost icon small" aria-label="Change {person.email}">
    view label() { <Icon name={icons.ellipsis}/> }
    for role in roles_to_give(is_admin) if is_admin key role {
      <menus.RadioItem checked={role == person.role} on.click={await set_role(role)}>
        {role.label}
      </menus.RadioItem>
    }
    <menus.MenuItem on.click={await set_disabled(not person.is_disabled)}>
      if person.is_disabled { "Enable" } else { "Disable" }
    </menus.MenuItem>
    if person.is_invited {
      <menus.MenuItem on.click={await Server.people.withdraw(person.id)}>
        "Withdraw the invitation"
      </menus.MenuItem>
    }
  </menus.Menu>
}

view InviteDialog(is_admin: Bool, on.close) {
  <dialog.Dialog aria-label="Invitation" on.close={on.close()}>
    <form
      on.submit={
        await Server.people.invite(form)
        toasts.show("The invitation is on its way.", kind: :success)
        await on.close()
      }
    >
      <h2>"Invite someone"</h2>
      <Field label="Their name" name="name" required autocomplete="off"/>
      <Field label="Their email" name="email" type="email" required autocomplete="off"/>
      <label>
        "Their role"
        <select name="role">
          for role in roles_to_give(is_admin) key role {
            <option value={role}>{role.label}</option>
          }
        </select>
      </label>
      if is_admin {
        <p class="muted">"An admin can demote or disable any other admin, including you."</p>
      }
      <footer>
        <button type="button" on.click={on.close()}>"Cancel"</button>
        <button class="primary">"Invite"</button>
      </footer>
    </form>
  </dialog.Dialog>
}
