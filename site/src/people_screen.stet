// The masters' list of accounts. For anyone else the query is refused, and they get the error page.
import avatar { Avatar }
import editing { Draft }
import icons { Icon }
import messages
import widgets/menus { Menu, MenuItem }
import widgets/toasts
import ../../share/bilingual { Bilingual }
import ../../src/people { Person }
import ./fields { Field, NameFields }
import ./language { OtherLanguage, drawable, raw }
import ./layout { Shell }

view PeopleScreen() at "/people" in Shell {
  live everyone = await Server.people.list()

  <title>{say(:heading)}</title>
  <main class="flow">
    <h1>{say(:heading)}</h1>
    <div class="columns" style.align-items="start">
      <ul class="list wide">
        for person in @everyone { <PersonRow person={person}/> }
      </ul>
      <InviteForm/>
    </div>
  </main>
}

view InviteForm() {
  var draft = Draft<Bilingual>.blank()

  <form
    class="card"
    edits={edit @draft}
    key="invitation"
    on.submit={
      await Server.people.invite(form)
      form.reset()
      toasts.show(say(:invitation_sent), kind: :success)
    }
  >
    <h2>{say(:invite_heading)}</h2>
    <NameFields name={edit @draft}/>
    <Field label={say(:their_email)} name="email" type="email" required autocomplete="off"/>
    <p class="muted">{say(:invite_hint)}</p>
    <button class="primary">{say(:invite)}</button>
  </form>
}

view PersonRow(person: Person) {
  <li tabindex="-1">
    <Avatar name={raw(person.name)}/>
    <div>
      "{drawable(person.name)} " <span class="muted"><OtherLanguage words={person.name}/></span>
      <small>{person.email}</small>
    </div>
    if person.role is :master { <span class="badge primary">{say(:master)}</span> }
    if person.is_invited { <span class="badge">{say(:invited)}</span> }
    if person.is_disabled { <span class="badge danger">{say(:disabled)}</span> }
    if person.may_change { <PersonMenu person={person}/> }
  </li>
}

view PersonMenu(person: Person) {
  <Menu class="ghost icon" aria-label={say(:manage(person.email))}>
    view label() { <Icon name={icons.ellipsis}/> }
    if person.role is :master {
      <MenuItem on.click={await Server.people.set_role(person.id, :painter)}>
        {say(:make_painter)}
      </MenuItem>
    } else {
      <MenuItem on.click={await Server.people.set_role(person.id, :master, person.revision)}>
        {say(:make_master)}
      </MenuItem>
    }
    // These are two items, so that another master's change can't turn a press into its opposite.
    if person.is_disabled {
      <MenuItem on.click={await Server.people.set_disabled(person.id, false, person.revision)}>
        {say(:enable)}
      </MenuItem>
    } else {
      <MenuItem on.click={await Server.people.set_disabled(person.id, true)}>
        {say(:disable)}
      </MenuItem>
    }
    if person.is_invited {
      <MenuItem on.click={await Server.people.withdraw(person.id, person.revision)}>
        {say(:withdraw)}
      </MenuItem>
    }
  </Menu>
}

table Say             | text: Literal? {
  heading             | `People`
  invite_heading      | `Invite a painter`
  their_email         | `Their email`
  invite_hint         | `They get a link to choose a password. You can list their paintings straight away.`
  invite              | `Invite`
  invitation_sent     | `The invitation is on its way.`
  master              | `Master`
  invited             | `Invited`
  disabled            | `Disabled`
  manage(email: Text) | `Manage {email}`
  make_painter        | `Make a painter`
  make_master         | `Make a master`
  enable              | `Enable`
  disable             | `Disable`
  withdraw            | `Withdraw the invitation`
}

Say is translated
