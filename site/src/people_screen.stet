// A coordinator's list of accounts.
import avatar { Avatar }
import icons { Icon }
import widgets/dialog
import widgets/menus { MenuItem }
import widgets/toasts
import ../../share/volunteers { nobody }
import ../../src/people { Person }
import ../../src/roles { Role }
import ./form_dialog { Buttons, FormDialog }
import ./layout { Field, Shell }

view PeopleScreen() at "/people" in Shell {
  live team = await Server.people.list()
  live donor_counts = await Server.people.donor_counts()
  live unassigned = @donor_counts.get(nobody) else 0
  var is_inviting = false

  <title>"Team"</title>
  <main class="flow">
    <header>
      <h1>"Team"</h1>
      <button class="primary" on.click={@is_inviting = true}>
        <Icon name={icons.user_plus}/>"Invite someone"
      </button>
    </header>
    if @unassigned > 0 {
      <p class="alert warning">
        <span>
          "{@unassigned.with_noun("donor has", "donors have")} no volunteer. "
          <a href="/donors?filter=volunteer:Unassigned">"Assign them"</a>
        </span>
      </p>
    }
    <ul class="list">
      for person in @team {
        <PersonRow person={person} donor_count={@donor_counts.get(person.id) else 0}/>
      }
    </ul>
  </main>
  if @is_inviting { <InviteDialog on.close={@is_inviting = false}/> }
}

view PersonRow(person: Person, donor_count: Int) {
  <li tabindex="-1">
    <Avatar name={person.name}/>
    <div>{person.name}<small>"{person.email} · {person.role.name}"</small></div>
    if person.is_disabled {
      <span class="badge">"Disabled"</span>
    } else if person.is_invited {
      <span class="badge warning">"Invited"</span>
    }
    <span class="muted number">{donor_count.with_noun("donor", "donors")}</span>
    <PersonMenu person={person}/>
  </li>
}

view PersonMenu(person: Person) {
  live other_role: Role = if person.role is :volunteer { :coordinator } else { :volunteer }

  fn is_sure(question: Str, verb: Str) -> Bool {
    detail = "Any donors of theirs will need a new volunteer."
    await dialog.confirm(question, detail: detail, accept: verb, is_destructive: true)
  }

  fn invite_again() {
    await Server.people.invite_again(person.id)
    toasts.show("A new link is on its way.", kind: :success)
  }

  fn withdraw() {
    if await is_sure("Withdraw {person.name}'s invitation?", "Withdraw") {
      await Server.people.withdraw(person.id)
    }
  }

  // An action outlasts its menu item. Otherwise the page would show the caught error as well.
  action disable() {
    skip if running

    if await is_sure("Disable {person.name}'s account?", "Disable") {
      _ = await Server.people.set_disabled(person.id, true) catch _ {
        await Server.people.shut_out(person.id)
        toasts.show(
          "{person.name} is disabled, but unassigning their donors failed. Reassign any that they still have.",
          kind: :warning,
          duration: 1m,
        )
      }
    }
  }

  <menus.Menu
    class="ghost icon"
    aria-label="Change {person.email}"
    disabled={not person.may_change}
  >
    view label() { <Icon name={icons.ellipsis}/> }
    <MenuItem on.click={await Server.people.set_role(person.id, @other_role)}>
      "Make a {@other_role.name}"
    </MenuItem>
    if person.is_disabled {
      <MenuItem on.click={await Server.people.set_disabled(person.id, false)}>
        "Enable their account"
      </MenuItem>
    } else if person.is_invited {
      <MenuItem on.click={await invite_again()}>"Send a new link"</MenuItem>
      <MenuItem on.click={await withdraw()}>"Withdraw the invitation"</MenuItem>
    } else {
      <MenuItem on.click={disable()}>"Disable their account"</MenuItem>
    }
  </menus.Menu>
}

view InviteDialog(on.close) {
  <FormDialog title="Invite someone to the team" on.close={on.close()}>
    <form
      on.submit={
        await Server.people.invite(form)
        toasts.show("Their invitation is on its way.", kind: :success)
        on.close()
      }
    >
      <Field label="Their name" name="name" required autocomplete="off"/>
      <Field label="Their email" name="email" type="email" required autocomplete="off"/>
      <label>
        "Their role"
        <select name="role">
          for role in Role.all key role { <option value={role}>{role.name}</option> }
        </select>
      </label>
      <p class="muted">
        "A coordinator sees every donor, and can demote or disable any other coordinator, including you."
      </p>
      <Buttons submit="Invite" on.cancel={on.close()}/>
    </form>
  </FormDialog>
}
