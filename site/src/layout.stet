// What the screens share.
import avatar { Avatar }
import icons { Icon }
import router
import widgets/dialog
import widgets/toasts
import ../../src/account
import ./sign_in { SignInAgain }

// Goes around every screen.
pub view Layout(children: view()) {
  <title>"Fix It Up To"</title>
  if Server.session_ended { <SignInAgain/> }

  // Put any header in here too. An invisible screen keeps its typing and its scroll position.
  <div class.signed-out={Server.session_ended}>children()</div>

  // The last title wins, and the screen's may be private.
  if Server.session_ended { <title>"Sign in again"</title> }
}

// Goes around the screens that need an account.
pub view Shell(children: view()) in Layout {
  live name = await Server.account.my_name()
  live is_staff = await Server.account.is_staff()

  // A job has two people working on it, so each screen follows what the other does.
  task live { await Server.follow_changes() }

  <div class="shell">
    <header>
      <a class="brand" href="/"><Icon name={icons.arrow_up_to_line}/>"Fix It Up To"</a>
      <nav>
        if @is_staff {
          <NavLink to="/bench" section="bench"><Icon name={icons.wrench}/>"Bench"</NavLink>
          <NavLink to="/people" section="people"><Icon name={icons.users}/>"People"</NavLink>
        }
        <NavLink to="/repairs" section="repairs"><Icon name={icons.laptop}/>"My repairs"</NavLink>
        if not @is_staff {
          <NavLink to="/check-in" section="check-in"><Icon name={icons.plus}/>"Check in"</NavLink>
        }
      </nav>
      <div class="row no-print">
        <a class="row account-link" href="/account" aria-label="Your account">
          <Avatar name={@name}/>
          <span class="wide-only">{@name}</span>
        </a>
        <button class="ghost" on.click={Server.sign_out("/")}>"Sign out"</button>
      </div>
    </header>
    children()
  </div>
  <dialog.ConfirmDialog/>
  <toasts.ToastList/>
}

// `section` is the first part of the paths for which this link is the current one.
view NavLink(to: Href, section: Str, children: view()) {
  live is_current = (router.segments().first() else "") == section

  <a href={to} aria-current={if @is_current { "page" }}>
    children()
  </a>
}

// An input and its label. If what's typed is refused, Stet puts the reason after the label, inside
// the div.
pub view Field(label: Str, ...input) {<div><label>{label} <input .../></label></div>}

// A field for an amount in dollars.
pub view MoneyField(label: Str, ...input) {
  <div>
    <label>
      {label}
      <span class="input">
        <span aria-hidden="true">"$"</span>
        <input aria-label={label} inputmode="decimal" autocomplete="off" required .../>
      </span>
    </label>
  </div>
}
