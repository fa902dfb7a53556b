// Where the treasurer lets people in, gives them their apartments, and hands over the job.
import avatar { Avatar }
import icons { Icon }
import messages { translate }
import page
import widgets/dialog
import widgets/menus
import ../../src/apartments { Listed }
import ../../src/people { Person }
import ./layout { Heading }
import ./people_forms { ChooseApartments, Invite }
import ./shell { Shell }
import ./wording { apartment_name }

table Say             | text: Literal? {
  says(words: Text)   | `Says: “{words}”`
  let_in(name: Text)  | `Let {name} in`
  more(name: Text)    | `More for {name}`
  promote(name: Text) | `Make {name} a treasurer?`
}

Say is translated

view PeopleScreen() at "/people" in Shell {
  live everyone = await Server.people.list()
  live listed = await Server.apartments.list()
  live waiting = @everyone.filter(is_waiting)
  var is_inviting = false
  var choosing_for: Text? = none

  <main class="flow">
    <Heading
      title={translate("People")}
      subtitle={translate(
        "Send your neighbors this site's address. They see nothing until you give them an apartment."
      )}
    >
      <button class="primary" on.click={@is_inviting = true}>
        <Icon name={icons.user_plus}/>
        {translate("Invite someone")}
      </button>
    </Heading>
    if not @waiting.is_empty() {
      <div class="card stack waiting">
        <h2>{translate("Waiting to be let in")}</h2>
        <ul class="list">
          for person in @waiting {
            <PersonRow person={person} listed={@listed} on.choose={@choosing_for = person.id}/>
          }
        </ul>
      </div>
    }
    <ul class="list people">
      for person in @everyone if not is_waiting(person) {
        <PersonRow person={person} listed={@listed} on.choose={@choosing_for = person.id}/>
      }
    </ul>
  </main>

  if @is_inviting {
    <Invite listed={@listed} on.close={@is_inviting = false}/>
  }
  if @everyone.first_where(it => it.id == @choosing_for) is some(person) {
    <ChooseApartments
      key={person.id}
      person={person}
      listed={@listed}
      on.close={@choosing_for = none}
    />
  }
}

fn is_waiting(person: Person) -> Bool {
  person.apartment_ids.is_empty() and person.role is :resident and not person.is_disabled
}

view PersonRow(person: Person, listed: List<Listed>, on.choose) {
  live homes = listed.filter(it => person.apartment_ids.has(it.id))

  <li tabindex="-1">
    <Avatar name={person.name}/>
    <div>
      <strong><bdi>{person.name}</bdi></strong>
      <small><bdi>{person.email}</bdi></small>
      if is_waiting(person) and person.request is some(words) { <small>{say(:says(words))}</small> }
    </div>
    for home in @homes {
      <span class="badge">{apartment_name(home.details.number)}</span>
    }
    if person.role is :treasurer {
      <span class="badge primary">{translate("Treasurer")}</span>
    }
    if person.is_invited { <span class="badge warning">{translate("Invited")}</span> }
    if person.is_disabled { <span class="badge danger">{translate("Disabled")}</span> }
    if is_waiting(person) {
      <button aria-label={say(:let_in(person.name))} on.click={on.choose()}>
        {translate("Let in")}
      </button>
    }
    <PersonMenu person={person} on.choose={on.choose()}/>
  </li>
}

view PersonMenu(person: Person, on.choose) {
  action promote() {
    skip if running

    detail =
      translate("They'll see every account and record money, and could remove you as treasurer.")
    if await dialog.confirm(
      say(:promote(person.name)),
      detail: detail,
      accept: translate("Hand them the books"),
    ) {
      await Server.people.set_role(person.id, :treasurer, page.uuid())
    }
  }

  <menus.Menu class="ghost icon" aria-label={say(:more(person.name))}>
    view label() { <Icon name={icons.ellipsis}/> }
    <menus.MenuItem on.click={on.choose()}>{translate("Choose apartments")}</menus.MenuItem>
    if person.may_change {
      if person.role is :resident {
        <menus.MenuItem on.click={promote()}>{translate("Make treasurer")}</menus.MenuItem>
      } else {
        <menus.MenuItem on.click={Server.people.set_role(person.id, :resident, page.uuid())}>
          {translate("Remove as treasurer")}
        </menus.MenuItem>
      }
      <menus.MenuItem
        on.click={Server.people.set_disabled(person.id, not person.is_disabled, page.uuid())}
      >
        if person.is_disabled {
          {translate("Enable account")}
        } else {
          {translate("Disable account")}
        }
      </menus.MenuItem>
      if person.is_invited {
        <menus.MenuItem on.click={Server.people.withdraw(person.id)}>
          {translate("Withdraw invitation")}
        </menus.MenuItem>
      }
    }
  </menus.Menu>
}
