// The captain's list of accounts, and the form that invites someone.
import avatar { Avatar }
import icons { Icon }
import locale
import printf { replace_control_chars }
import extra/data_table
import widgets/dialog
import widgets/menus
import widgets/toasts
import ../../src/people { Person, Standing }
import ../../src/roles { Role }
import ./layout { Field }

pub view PeopleTable(everyone: List<Person>) {
  live columns = [
    data_table.column("name", "Name"),
    data_table.column("role", "Role"),
    data_table.column("standing", "Status"),
    data_table.actions_column("Actions"),
  ]
  live table =
    data_table.table(everyone, person => person.id, @columns, default_sort: "name", is_paged: false)

  <data_table.Table table={@table} label="People">
    view cell(person, field) {
      match field {
        "name" => <span class="person">
          <Avatar name={person.name}/>
          <span>{person.name}<small class="muted">{person.email}</small></span>
        </span>
        "role" => "{person.role.label}"
        "standing" => <span class="status {tone(person.standing)}">{person.standing.label}</span>
        else => if not person.is_me { <PersonMenu person={person}/> }
      }
    }
  </data_table.Table>
}

table tone(standing: Standing) -> Literal {
  :active  => "success"
  :invited => "warning"
  :left    => "muted"
}

view PersonMenu(person: Person) {
  action remove() {
    skip if running

    invitees = await Server.people.invited_by(person.id)
    losses = "They'll be signed out, and taken off every seat. Any marks, replies, usual week and dates away of theirs will be deleted, and won't return if you bring them back."
    if await dialog.confirm(
      "Remove {person.name}?",
      detail: if invitees.is_empty() { losses } else { "{losses} {will_end(invitees)}" },
      accept: "Remove",
      is_destructive: true,
    ) {
      await Server.people.remove(person.id, told: invitees.map(it => it.id))
    }
  }

  action make(role: Role) {
    skip if running

    invitees: List<Person> = if role is :captain {
      []
    } else {
      await Server.people.invited_by(person.id)
    }

    if invitees.is_empty()
        or await dialog.confirm(
          "Make {person.name} a {role.name}?",
          detail: will_end(invitees),
          accept: "Make a {role.name}",
          is_destructive: true,
        ) {
      await Server.people.set_role(person.id, role, told: invitees.map(it => it.id))
    }
  }

  action invite_again() {
    skip if running

    await Server.people.invite(person.name, person.email, person.role)
    toasts.show("A new link is on its way.", kind: :success)
  }

  <menus.Menu class="ghost icon small" aria-label="Actions for {person.name}">
    view label() { <Icon name={icons.ellipsis}/> }
    for role in Role.all if role != person.role {
      <menus.MenuItem on.click={make(role)}>"Make a {role.name}"</menus.MenuItem>
    }
    match person.standing {
      :active => <menus.MenuItem on.click={remove()}>"Remove from the brigade"</menus.MenuItem>
      :invited => {
        <menus.MenuItem on.click={invite_again()}>"Send the invitation again"</menus.MenuItem>
        <menus.MenuItem on.click={Server.people.withdraw(person.id)}>
          "Withdraw the invitation"
        </menus.MenuItem>
      }
      :left => <menus.MenuItem on.click={Server.people.bring_back(person.id)}>
        "Bring back"
      </menus.MenuItem>
    }
  </menus.Menu>
}

// Two people can have the same name, so this gives each one's address too. A direction mark in a
// name would turn the rest of the list back to front.
fn will_end(invitees: [Person]) -> Text {
  named = invitees.map(it => "{replace_control_chars(it.name)} ({it.email})")
  "These unused invitations will end: {locale.list(named)}."
}

pub view InviteDialog(on.close) {
  <dialog.Dialog aria-label="Invitation" on.close={on.close()}>
    <h2>"Invite someone"</h2>
    <form
      on.submit={
        await Server.people.invite(form)
        toasts.show("The invitation is on its way.", kind: :success)
        on.close()
      }
    >
      <Field label="Their name" name="name" required autocomplete="off"/>
      <Field label="Their email" name="email" type="email" required autocomplete="off"/>
      <label>
        "Their role"
        <select name="role" aria-label="Their role">
          for role in Role.all { <option value={role}>{role.label}</option> }
        </select>
        <small>"A captain sees the gaps, and can remove any other captain."</small>
      </label>
      <footer>
        <button type="button" on.click={on.close()}>"Cancel"</button>
        <button class="primary">"Send invitation"</button>
      </footer>
    </form>
  </dialog.Dialog>
}
