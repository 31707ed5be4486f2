// The dispatcher's list of accounts. For anyone else the query is refused.
import editing { Draft }
import fields
import icons { Icon }
import messages { translate }
import extra/data_table { DataTable }
import widgets/dialog
import widgets/menus
import ../../src/people { Person }
import ../../src/request { Name }
import ../../src/roles { Role }
import ./layout { Field, SaveOrCancel, Shell }
import ./words { role_name }

table Say             | text: Literal? {
  change(email: Text) | `Change {email}`
  make(role: Role)    | `{role, select, customer {Make a customer} plumber {Make a plumber} other {Make a dispatcher}}`
}

Say is translated

data Row { name: Text, email: Text, role: Text, person: Person }

Row is fields.Fields

view PeopleScreen() at "/people" in Shell {
  live everyone = await Server.people.list()
  live rows = @everyone.map(person => Row {
    name: person.name,
    email: person.email,
    role: role_name(person.role),
    person,
  })

  live columns = [
    data_table.column("name", translate("Name")),
    data_table.column("email", translate("Email")),
    data_table.column("role", translate("Role"), filter: true),
    data_table.actions_column(translate("Actions")),
  ]
  live table = data_table.table(@rows, row => row.person.id, @columns, default_sort: "name")
  var is_inviting = false
  var renaming_id: Text? = none

  <title>{translate("People")}</title>
  <main class="flow">
    <header>
      <hgroup>
        <h1>{translate("People")}</h1>
        <p>{translate("Anyone can join as a customer. You choose the plumbers.")}</p>
      </hgroup>
      <button class="primary" on.click={@is_inviting = true}>{translate("Invite someone")}</button>
    </header>
    <DataTable table={@table} label={translate("People")}>
      view cell(row, field) {
        match field {
          "role" => <RoleCell person={row.person}/>
          "actions" => <PersonMenu person={row.person} on.rename={@renaming_id = row.person.id}/>
          else => "{@table.cell_text(row, field)}"
        }
      }
    </DataTable>
    if @is_inviting { <InviteDialog on.close={@is_inviting = false}/> }
    if @everyone.first_where(it => it.id == @renaming_id) is some(person)
        and Name.of(person.name) is some(name) {
      <RenameDialog id={person.id} email={person.email} name={name} on.close={@renaming_id = none}/>
    }
  </main>
}

view RoleCell(person: Person) {
  <span class="row">
    {role_name(person.role)}
    if person.is_invited { <span class="badge">{translate("Invited")}</span> }
    if person.is_disabled { <span class="badge danger">{translate("Disabled")}</span> }
  </span>
}

view PersonMenu(person: Person, on.rename) {
  <menus.Menu class="ghost icon" aria-label={say(:change(person.email))}>
    view label() { <Icon name={icons.ellipsis}/> }
    <menus.MenuItem on.click={on.rename()}>{translate("Change name")}</menus.MenuItem>
    if person.may_change {
      for role in Role.all.filter(it => it != person.role) key role {
        <menus.MenuItem on.click={await Server.people.set_role(person.id, role)}>
          {say(:make(role))}
        </menus.MenuItem>
      }
      <menus.MenuItem
        on.click={await Server.people.set_disabled(person.id, not person.is_disabled)}
      >
        if person.is_disabled { {translate("Enable")} } else { {translate("Disable")} }
      </menus.MenuItem>
    }
    if person.is_invited {
      <menus.MenuItem on.click={await Server.people.withdraw(person.id)}>
        {translate("Withdraw the invitation")}
      </menus.MenuItem>
    }
  </menus.Menu>
}

view RenameDialog(id: Text, email: Text, name: Name, on.close) {
  var draft = Draft.of(name)

  <dialog.Dialog aria-label={translate("Change name")} on.close={on.close()}>
    <form
      edits={edit @draft}
      key={id}
      on.submit={
        await Server.people.rename(id, form)
        on.close()
      }
    >
      <hgroup><h2>{translate("Change name")}</h2><p><bdi>{email}</bdi></p></hgroup>
      <Field label={translate("Their name")} value={edit @draft} required autocomplete="off"/>
      <SaveOrCancel on.cancel={on.close()}/>
    </form>
  </dialog.Dialog>
}

view InviteDialog(on.close) {
  <dialog.Dialog aria-label={translate("Invitation")} on.close={on.close()}>
    <form
      on.submit={
        await Server.people.invite(form)
        on.close()
      }
    >
      <h2>{translate("Invite someone")}</h2>
      <Field label={translate("Their name")} name="name" required autocomplete="off"/>
      <Field
        label={translate("Their email")}
        name="email"
        type="email"
        required
        autocomplete="off"
      />
      <label>
        {translate("Their role")}
        <select name="role" value="plumber">
          for role in Role.all key role { <option value={role}>{role_name(role)}</option> }
        </select>
      </label>
      <p class="muted">
        {translate(
          "A dispatcher sees every address, and can demote or disable any other, including you."
        )}
      </p>
      <footer>
        <button type="button" on.click={on.close()}>{translate("Cancel")}</button>
        <button class="primary">{translate("Invite")}</button>
      </footer>
    </form>
  </dialog.Dialog>
}
