// What the screens share.
import avatar { Avatar }
import icons { Icon }
import router
import widgets/dialog
import widgets/menus
import widgets/toasts
import ../../share/direction { isolated }
import ../../src/account { Me }
import ./business_layout { BusinessLinks }
import ./sign_in { SignInAgain }

// Goes around every screen.
pub view Layout(children: view()) {
  <title>"Switchover"</title>
  if Server.session_ended { <SignInAgain/> }

  // An invisible screen keeps its typing and its scroll position.
  <div class.signed-out={Server.session_ended}>
    children()
    <dialog.ConfirmDialog/>
    <toasts.ToastList/>
  </div>

  // The last title wins, and the screen's may be private.
  if Server.session_ended { <title>"Sign in again"</title> }
}

// Goes around the screens that need no account.
pub view Plain(children: view()) in Layout {
  <main class="flow narrow"><Brand/>children()</main>
}

// Goes around the screens that need an account.
pub view Shell(children: view()) in Layout {
  live me = await Server.account.me()

  task live { await Server.follow_changes() }

  <div class="shell">
    <header>
      <Brand/>
      <nav aria-label="Main">
        if @me.has_business { <BusinessLinks id={@me.id}/> }
        if @me.is_staff { <StaffLinks own_id={@me.id}/> }
      </nav>
      <AccountMenu me={@me}/>
    </header>
    <main class="flow">children()</main>
  </div>
}

pub view Brand() {
  <a class="brand" href="/"><Icon name={icons.phone_forwarded}/>"Switchover"</a>
}

view StaffLinks(own_id: Str) {
  live section = router.segments().first() else ""
  live is_at_a_customer = @section == "businesses" and router.segments().get(1) != own_id

  <NavLink href="/paperwork" is_current={@section == "paperwork"}>
    <Icon name={icons.file_check}/>"Paperwork"
  </NavLink>
  <NavLink href="/moves" is_current={@section == "moves"}>
    <Icon name={icons.calendar_check}/>"Moves"
  </NavLink>
  <NavLink href="/customers" is_current={@section == "customers" or @is_at_a_customer}>
    <Icon name={icons.building}/>"Customers"
  </NavLink>
  <NavLink href="/people" is_current={@section == "people"}>
    <Icon name={icons.users}/>"People"
  </NavLink>
}

pub view NavLink(is_current: Bool, children: view(), ...a) {
  <a aria-current={if is_current { "page" }} ...>
    children()
  </a>
}

view AccountMenu(me: Me) {
  <div class="row">
    <menus.Menu class="ghost" aria-label="Account menu">
      view label() {
        <Avatar name={me.name}/>
        <span class="wide-only">{isolated(me.name)}</span>
      }
      <menus.MenuLink href="/account">"Your account"</menus.MenuLink>
      if me.is_admin { <menus.MenuLink href="/settings">"Settings"</menus.MenuLink> }
      <menus.MenuItem on.click={Server.sign_out("/")}>"Sign out"</menus.MenuItem>
    </menus.Menu>
  </div>
}

// An input and its label. If what's typed is refused, Stet puts the reason after the label, inside
// the div.
pub view Field(label: Str, ...input) {<div><label>{label} <input .../></label></div>}
