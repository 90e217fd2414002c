// What the screens share.
import avatar { Avatar }
import icons { Icon }
import widgets/dialog
import widgets/toasts
import ../../share/names { isolated }
import ../../src/account
import ./sign_in { SignInAgain }

// Goes around every screen.
pub view Layout(children: view()) {
  <title>"Who Pays"</title>
  if Server.session_ended { <SignInAgain/> }

  // An invisible screen keeps its typing and its scroll position.
  <div class.signed-out={Server.session_ended}>children()</div>
  <dialog.ConfirmDialog/>
  <toasts.ToastList/>

  // The last title wins, and the screen's may be private.
  if Server.session_ended { <title>"Sign in again"</title> }
}

// Goes around the screens that need an account.
pub view Shell(children: view()) in Layout {
  live name = await Server.account.my_name()

  // This brings other people's changes, and the new prices when a day ends.
  task live { await Server.follow_changes() }

  <div class="shell">
    <header>
      <Brand/>
      <div class="row end">
        <a class="account-link" href="/account" aria-label="Your account">
          <Avatar name={@name}/>
          <span class="wide-only">{isolated(@name)}</span>
        </a>
        <button class="ghost" on.click={Server.sign_out("/")}>"Sign out"</button>
      </div>
    </header>
    children()
  </div>
}

// Goes around a form that needs no account.
pub view Narrow(children: view()) in Layout { <main class="flow narrow">children()</main> }

pub view Brand() {
  <a class="brand" href="/"><Icon name={icons.tickets_plane}/>"Who Pays"</a>
}

// An input and its label. If what's typed is refused, Stet puts the reason after the label, inside
// the div.
pub view Field(label: Str, ...input) {<div><label>{label} <input .../></label></div>}
