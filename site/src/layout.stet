// What goes around the screens.
import avatar { Avatar }
import icons { Icon }
import router
import widgets/dialog
import widgets/toasts
import ../../src/account
import ../../src/household
import ./sign_in { SignInAgain }

// Goes around every screen.
pub view Layout(children: view()) {
  <title>"Last Box to Close"</title>
  if Server.session_ended { <SignInAgain/> }

  // An invisible screen keeps its typing and its scroll position.
  <div class.signed-out={Server.session_ended}>
    children()
    <dialog.ConfirmDialog/>
    <toasts.ToastList/>
  </div>

  // The last title wins, and the screen's may be private.
  if Server.session_ended { <title>"Sign in again"</title> }
}

// Goes around the screens that a visitor can use.
pub view Porch(children: view()) in Layout { <main class="flow narrow">children()</main> }

// Goes around the screens that need an account.
pub view Shell(children: view()) in Layout {
  live name = await Server.account.my_name()
  live has_move = await Server.household.has_move()

  // Shows what the rest of the household does meanwhile.
  task live { await Server.follow_changes() }

  <div class="shell">
    <header>
      <a class="brand" href="/"><Icon name={icons.package_open}/>"Last Box to Close"</a>
      if @has_move { <Navigation/> }
      <a class="row account-link" href="/account" aria-label="Your account">
        <Avatar name={@name}/>
        <span class="wide-only">{@name}</span>
      </a>
    </header>
    <main class="flow">children()</main>
  </div>
}

view Navigation() {
  <nav>
    <NavLink href="/" section=""><Icon name={icons.truck}/>"Plan"</NavLink>
    <NavLink href="/boxes" section="boxes"><Icon name={icons.boxes}/>"Boxes"</NavLink>
    <NavLink href="/timeline" section="timeline">
      <Icon name={icons.calendar_range}/>"Timeline"
    </NavLink>
    <NavLink href="/things" section="things"><Icon name={icons.search}/>"Find"</NavLink>
    <NavLink href="/household" section="household"><Icon name={icons.users}/>"Household"</NavLink>
  </nav>
}

view NavLink(section: Str, children: view(), ...a) {
  <a aria-current={if (router.segments().first() else "") == section { "page" }} ...>
    children()
  </a>
}

// An input and its label. If what's typed is refused, Stet puts the reason after the label, inside
// the div.
pub view Field(label: Str, ...input) {<div><label>{label} <input .../></label></div>}
