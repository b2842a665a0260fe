// The frame that goes around the screens.
import avatar { Avatar }
import icons { Icon }
import router
import widgets/dialog
import widgets/toasts
import widgets/tooltips
import ../../src/account
import ./sign_in { SignInAgain }

// Goes around every screen, including those that a visitor sees.
pub view Layout(children: view()) {
  <title>"Players for the Program"</title>
  if Server.session_ended { <SignInAgain/> }

  // An invisible screen keeps its typing and its scroll position.
  <div class.signed-out={Server.session_ended}>children()</div>

  // The last title wins, and the screen's may be private.
  if Server.session_ended { <title>"Sign in again"</title> }
}

// Goes around the screens that need an account.
pub view Shell(children: view()) in Layout {
  live me = await Server.account.me()

  // Leaders correct their entries while the stage manager is looking at the totals.
  task live { await Server.follow_changes() }

  <div class="shell">
    <header>
      <Brand/>
      <nav>
        <NavLink href="/" area="programs" label="Programs"><Icon name={icons.list_music}/></NavLink>
        <NavLink href="/pieces" area="pieces" label="Repertoire">
          <Icon name={icons.library}/>
        </NavLink>
        <NavLink href="/orchestra" area="orchestra" label="Orchestra">
          <Icon name={icons.armchair}/>
        </NavLink>
        if @me.is_manager {
          <NavLink href="/people" area="people" label="People"><Icon name={icons.users}/></NavLink>
        }
      </nav>
      <div class="row">
        <a class="me" href="/account" aria-label="Your account">
          <Avatar name={@me.name}/>
          <span class="wide-only">{@me.name}</span>
        </a>
        <button
          class="ghost icon"
          aria-label="Sign out"
          data-tip="Sign out"
          on.click={Server.sign_out("/")}
        >
          <Icon name={icons.log_out}/>
        </button>
      </div>
    </header>
    <main class="flow">children()</main>
  </div>
  <dialog.ConfirmDialog/>
  <toasts.ToastList/>
  <tooltips.Tooltips/>
}

// `area` is the first segment of the addresses that the link stands for.
view NavLink(area: Str, label: Str, children: view(), ...a) {
  <a aria-current={if (router.segments().first() else "programs") == area { "page" }} ...>
    children()
    {label}
  </a>
}

// A narrow page for someone who may not be signed in.
pub view Foyer(children: view()) {
  <main class="flow foyer">
    <Brand/>
    children()
  </main>
}

view Brand() {
  <a class="brand" href="/"><Icon name={icons.music_4}/>"Players for the Program"</a>
}

// An input and its label. If what's typed is refused, Stet puts the reason after the label, inside
// the div.
pub view Field(label: Str, ...input) {<div><label>{label} <input .../></label></div>}
