// The frame around the screens that need an account.
import avatar { Avatar }
import icons { Icon }
import locale
import messages { translate }
import router
import widgets/menus
import ../../src/account
import ./layout { LanguageLink, Layout }

pub view Shell(children: view()) in Layout {
  live me = await Server.account.me()

  // The figures change whenever the treasurer records money, so every screen follows along.
  task live { await Server.follow_changes() }

  <div class="shell">
    <header>
      <a class="brand" href="/"><Icon name={icons.building}/><bdi>{@me.building}</bdi></a>
      <nav>
        <NavLink to="/" section="repairs" icon={icons.wrench} label={translate("Repairs")}/>
        if @me.has_apartment {
          <NavLink
            to="/statement"
            section="statement"
            icon={icons.receipt_text}
            label={translate("My account")}
          />
        }
        if @me.is_treasurer {
          <NavLink
            to="/unpaid"
            section="unpaid"
            icon={icons.hand_coins}
            label={translate("Unpaid")}
          />
          <NavLink to="/cash" section="cash" icon={icons.banknote} label={translate("Cash box")}/>
          <NavLink
            to="/building"
            section="building"
            icon={icons.door_closed}
            label={translate("Building")}
          />
          <NavLink
            to="/people"
            section="people"
            icon={icons.users}
            label={translate("People")}
            count={@me.newcomers}
          />
        }
      </nav>
      <div class="row">
        <LanguageLink/>
        <UserMenu name={@me.name}/>
      </div>
    </header>
    children()
  </div>
}

view NavLink(to: Href, section: Str, icon: icons.Drawing, label: Str, count: Int = 0) {
  <a href={to} aria-current={if (router.segments().first() else "repairs") == section { "page" }}>
    <Icon name={icon}/>
    {label}
    if count > 0 {
      <span class="badge count">{locale.number(count)}</span>
    }
  </a>
}

view UserMenu(name: Str) {
  <menus.Menu class="ghost" aria-label={translate("Your menu")}>
    view label() {
      <Avatar name={name}/>
      <bdi class="wide-only">{name}</bdi>
    }
    <menus.MenuLink href="/account">{translate("Name and password")}</menus.MenuLink>
    <menus.MenuItem on.click={Server.sign_out("/")}>{translate("Sign out")}</menus.MenuItem>
  </menus.Menu>
}
