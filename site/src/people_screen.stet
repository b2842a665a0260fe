// The stage managers' list of accounts. Anyone else's query is refused, so they get the error page.
import avatar { Avatar }
import icons { Icon }
import widgets/menus
import widgets/toasts
import ../../share/roles { Role }
import ../../src/account
import ../../src/people { Person }
import ./layout { Field, Shell }

view PeopleScreen() at "/people" in Shell {
  live everyone = await Server.people.list()
  live me = await Server.account.me()

  <title>"People"</title>
  <header>
    <hgroup><h1>"People"</h1><p>"Everyone who can sign in."</p></hgroup>
  </header>
  <div class="with-aside">
    <ul class="list">
      for person in @everyone { <PersonRow person={person} is_admin={@me.is_admin}/> }
    </ul>
    <InvitationForm is_admin={@me.is_admin}/>
  </div>
}

view InvitationForm(is_admin: Bool) {
  <form
    class="card"
    on.submit={
      kept_role = await Server.people.invite(form)
      form.reset()
      if kept_role is some(role) {
        notice = "They had already been invited, and stay {role.with_article}."
        toasts.show("{notice} A new link is on its way.", duration: 15s)
      } else {
        toasts.show("The invitation is on its way.", kind: :success)
      }
    }
  >
    <h2>"Invite someone"</h2>
    <Field label="Their name" name="name" required autocomplete="off"/>
    <Field label="Their email" name="email" type="email" required autocomplete="off"/>
    <label>
      "Their role"
      <select name="role">
        for role in Role.all.filter(it => is_admin or it is :player) key role {
          <option value={role}>{role.label}</option>
        }
      </select>
    </label>
    <p class="muted">
      "Invite a section leader as a player, and then name them in their section."
      if is_admin {
        " An admin can demote or disable any other admin, including you."
      }
    </p>
    <button class="primary">"Invite"</button>
  </form>
}

view PersonRow(person: Person, is_admin: Bool) {
  <li tabindex="-1">
    <Avatar name={person.name}/>
    <div>{person.name}<small>{person.email}</small></div>
    if person.is_invited { <span class="badge warning">"Invited"</span> }
    if person.is_disabled { <span class="badge danger">"Disabled"</span> }
    <span class="badge">{person.role.label}</span>
    <menus.Menu
      class="ghost icon"
      aria-label="Change {person.email}"
      disabled={not person.may_change}
    >
      view label() { <Icon name={icons.ellipsis}/> }
      for role in Role.all.filter(it => is_admin and it != person.role) key role {
        <menus.MenuItem on.click={await Server.people.set_role(person.id, role)}>
          "Make {role.label.lower_ascii()}"
        </menus.MenuItem>
      }
      <menus.MenuItem
        on.click={await Server.people.set_disabled(person.id, not person.is_disabled)}
      >
        if person.is_disabled { "Enable" } else { "Disable" }
      </menus.MenuItem>
      if person.is_invited {
        <menus.MenuItem on.click={await Server.people.withdraw(person.id)}>
          "Withdraw the invitation"
        </menus.MenuItem>
      }
    </menus.Menu>
  </li>
}
