// The list of accounts, for teachers and the chair. For a student the query is refused.
import icons { Icon }
import extra/data_table { actions_column, column, DataTable }
import widgets/dialog
import widgets/menus
import ../../share/direction { isolated }
import ../../src/account
import ../../src/people { Person }
import ../../src/roles { Role }
import ./layout { Field, Shell }

view PeopleScreen() at "/people" in Shell {
  live everyone = await Server.people.list()
  live me = await Server.account.me()
  live is_chair = @me.role is :chair
  live columns = [
    column("name", "Name"),
    column("email", "Email"),
    column("role", "Role", filter: true),
    actions_column("Actions"),
  ]
  live table = data_table.table(@everyone, person => person.id, @columns, default_sort: "name")
  var is_inviting = false

  <title>"People"</title>
  <header>
    <hgroup><h1>"People"</h1><p>"Students, teachers and the chair of the jury."</p></hgroup>
    <button class="primary" on.click={@is_inviting = true}>
      <Icon name={icons.user_plus}/>"Invite someone"
    </button>
  </header>
  <DataTable table={@table} label="People">
    view cell(person, field) {
      match field {
        "name" => <PersonName person={person}/>
        "actions" => if person.may_change or person.may_withdraw { <PersonMenu person={person}/> }
        else => "{@table.cell_text(person, field)}"
      }
    }
  </DataTable>
  if @is_inviting {
    <InviteDialog is_chair={@is_chair} on.close={@is_inviting = false}/>
  }
}

view PersonName(person: Person) {
  {isolated(person.name)}
  if person.is_invited { " " <span class="badge">"Invited"</span> }
  if person.is_disabled { " " <span class="badge danger">"Disabled"</span> }
}

view PersonMenu(person: Person) {
  // Taking a chair's powers away also ends other people's invitations, so that asks first.
  fn may_remove(question: Str, accept: Str) -> Bool {
    if person.role is not :chair or person.is_invited { return true }
    detail = "Every unaccepted invitation to be a teacher or a chair will be withdrawn, whoever sent it. Accounts that were already accepted stay, so look through People afterwards."
    await dialog.confirm(question, detail: detail, accept: accept, is_destructive: true)
  }

  fn set_role(role: Role) {
    if await may_remove("Make {person.email} a {role.name}?", "Change their role") {
      await Server.people.set_role(person.id, role)
    }
  }

  fn set_disabled(is_disabled: Bool) {
    if not is_disabled or await may_remove("Disable {person.email}?", "Disable them") {
      await Server.people.set_disabled(person.id, is_disabled)
    }
  }

  <menus.Menu class="ghost icon" aria-label="Change {person.email}">
    view label() { <Icon name={icons.ellipsis}/> }
    if person.may_change {
      for role in Role.all if role != person.role key role {
        <menus.MenuItem on.click={await set_role(role)}>"Make {role.name}"</menus.MenuItem>
      }
      <menus.MenuItem on.click={await set_disabled(not person.is_disabled)}>
        if person.is_disabled { "Enable" } else { "Disable" }
      </menus.MenuItem>
    }
    if person.may_withdraw {
      <menus.MenuItem on.click={Server.people.withdraw(person.id)}>
        "Withdraw invitation"
      </menus.MenuItem>
    }
  </menus.Menu>
}

view InviteDialog(is_chair: Bool, on.close) {
  <dialog.Dialog aria-label="New invitation" on.close={on.close()}>
    <h2>"New invitation"</h2>
    <form
      on.submit={
        await Server.people.invite(form)
        await on.close()
      }
    >
      <Field label="Their name" name="name" required autocomplete="off"/>
      <Field label="Their email" name="email" type="email" required autocomplete="off"/>
      <label>
        "Their role"
        <select name="role">
          for role in Role.all if is_chair or role is :student key role {
            <option value={role}>{role.name}</option>
          }
        </select>
      </label>
      if is_chair {
        <p class="muted">
          "A chair sees every program, and can demote or disable any other chair, including you."
        </p>
      }
      <footer>
        <button type="button" on.click={on.close()}>"Cancel"</button>
        <button class="primary">"Invite"</button>
      </footer>
    </form>
  </dialog.Dialog>
}
