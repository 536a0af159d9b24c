// The volunteers' list of accounts. For anyone else the query is refused, and they get the error
// page.
import fields
import extra/data_table { DataTable }
import ../../src/account
import ../../src/people { Person }
import ../../src/roles { Role }
import ./form_parts { Field }
import ./layout { Layout }

data Row {
  id: Text,
  name: Text,
  email: Text,
  role: Role,
  status: Text,
  may_change: Bool,
  is_invited: Bool,
  is_disabled: Bool,
}

Row is fields.Fields

fn row_for(person: Person) -> Row {
  Person { id, name, email, role, may_change, is_invited, is_disabled } = person
  status: Text = if is_disabled { "Disabled" } else if is_invited { "Invited" } else { "Active" }
  Row { id, name, email, role, status, may_change, is_invited, is_disabled }
}

view PeopleScreen() at "/people" in Layout {
  live everyone = await Server.people.list()
  live is_admin = await Server.account.is_admin()
  live columns = [
    data_table.column("name", "Name"),
    data_table.column("email", "Email"),
    data_table.column("role", "Role", filter: true),
    data_table.column("status", "Status"),
    data_table.column("change", "Change", has_data: false),
  ]
  live table =
    data_table.table(@everyone.map(row_for), row => row.id, @columns, default_sort: "name")

  <title>"People"</title>
  <hgroup>
    <h1>"People"</h1>
    <p>"Walkers review hostels. Volunteers also keep the list, and can hide a review."</p>
  </hgroup>
  <DataTable table={@table} label="People">
    view cell(row, field) {
      if field != "change" {
        "{@table.cell_text(row, field)}"
      } else if row.may_change {
        <PersonButtons person={row} is_admin={@is_admin}/>
      }
    }
  </DataTable>
  <InviteForm is_admin={@is_admin}/>
}

view InviteForm(is_admin: Bool) {
  <h2>"Invite someone"</h2>
  <form
    class="card short-form"
    on.submit={
      await Server.people.invite(form)
      form.reset()
    }
  >
    <Field label="Their name" name="name" required autocomplete="off"/>
    <Field label="Their email" name="email" type="email" required autocomplete="off"/>
    <label>
      "Their role"
      <select name="role">
        for role in Role.all.filter(it => is_admin or it is :walker) key role {
          <option value={role}>{role.name}</option>
        }
      </select>
    </label>
    if is_admin {
      <p class="muted">"An admin can demote or disable any other admin, including you."</p>
    }
    <button class="primary">"Invite"</button>
  </form>
}

view PersonButtons(person: Row, is_admin: Bool) {
  <div class="row">
    for role in Role.all.filter(it => is_admin and it != person.role) key role {
      <button
        class="small"
        aria-label="Make {person.email} {role.name}"
        on.click={await Server.people.set_role(person.id, role)}
      >
        "Make {role.name}"
      </button>
    }
    verb = if person.is_disabled { "Enable" } else { "Disable" }
    <button
      class="small"
      aria-label="{verb} {person.email}"
      on.click={await Server.people.set_disabled(person.id, not person.is_disabled)}
    >
      {verb}
    </button>
    if person.is_invited {
      <button
        class="small"
        aria-label="Delete {person.email}"
        on.click={await Server.people.withdraw(person.id)}
      >
        "Delete"
      </button>
    }
  </div>
}
