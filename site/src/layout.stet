// The frame that goes around the screens.
import avatar { Avatar }
import icons { Icon }
import router
import widgets/dialog
import widgets/toasts
import widgets/tooltips
import ../../src/account { Me }
import ../../src/duties
import ./sign_in { SignInAgain }

// Goes around every screen, including those that a visitor sees.
pub view Layout(children: view()) {
  <title>"Players for the Program"</title>
  if Server.session_ended { <SignInAgain/> }

  // An invisible screen keeps its typing and its scroll position.
  <div class.signed-out={Server.session_ended}>children()</div>

  // The last title wins, and the screen's may be private.
  if Server.session_ended { <title>"Sign in again"</title> }
}

// Goes around the screens that need an account.
pub view Shell(children: view()) in Layout {
  live me = await Server.account.me()
  live blank_count = await Server.duties.blank_count()

  // Leaders correct their entries while the stage manager is looking at the totals.
  task live { await Server.follow_changes() }

  <div class="shell">
    <header>
      <Brand/>
      <Navigation me={@me} blank_count={@blank_count}/>
      <div class="row">
        <a class="me" href="/account" aria-label="Your account">
          <Avatar name={@me.name}/>
          <span class="wide-only">{@me.name}</span>
        </a>
        <button
          class="ghost icon"
          aria-label="Sign out"
          data-tip="Sign out"
          on.click={Server.sign_out("/")}
        >
          <Icon name={icons.log_out}/>
        </button>
      </div>
    </header>
    <main class="flow">children()</main>
  </div>
  <dialog.ConfirmDialog/>
  <toasts.ToastList/>
  <tooltips.Tooltips/>
}

view Navigation(me: Me, blank_count: Int) {
  <nav>
    <NavLink href="/" area="programs"><Icon name={icons.list_music}/>"Programs"</NavLink>
    if not me.led_section_ids.is_empty() {
      <NavLink href="/my-entries" area="my-entries">
        <Icon name={icons.pencil_line}/>
        "My entries"
        if blank_count > 0 {
          <span class="badge warning" aria-label="{blank_count} to fill in">"{blank_count}"</span>
        }
      </NavLink>
    }
    <NavLink href="/pieces" area="pieces"><Icon name={icons.library}/>"Repertoire"</NavLink>
    <NavLink href="/orchestra" area="orchestra"><Icon name={icons.armchair}/>"Orchestra"</NavLink>
    <NavLink href="/halls" area="halls"><Icon name={icons.landmark}/>"Halls"</NavLink>
    if me.is_manager {
      <NavLink href="/people" area="people"><Icon name={icons.users}/>"People"</NavLink>
    }
  </nav>
}

// `area` is the first segment of the addresses that the link stands for.
view NavLink(area: Str, children: view(), ...a) {
  live is_current = (router.segments().first() else "programs") == area

  <a aria-current={if @is_current { "page" }} ...>
    children()
  </a>
}

// A narrow page for someone who may not be signed in.
pub view Foyer(children: view()) {
  <main class="flow foyer">
    <Brand/>
    children()
  </main>
}

view Brand() {
  <a class="brand" href="/"><Icon name={icons.music_4}/>"Players for the Program"</a>
}

// An input and its label. If what's typed is refused, Stet puts the reason after the label, inside
// the div.
pub view Field(label: Str, ...input) {<div><label>{label} <input .../></label></div>}
