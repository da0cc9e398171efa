// The frames that go around the screens.
import avatar { Avatar }
import icons { Icon }
import router
import widgets/dialog
import widgets/toasts
import ../../src/account
import ./big_top { BigTop }
import ./sign_in { SignInAgain }

// Goes around every screen.
pub view Layout(children: view()) {
  <title>"Pen Pals Down the Road"</title>
  if Server.session_ended { <SignInAgain/> }

  // An invisible screen keeps its typing and its scroll position.
  <div class.signed-out={Server.session_ended}>children()</div>
  <dialog.ConfirmDialog/>
  <toasts.ToastList/>

  // The last title wins, and the screen's may be private.
  if Server.session_ended { <title>"Sign in again"</title> }
}

// Goes around the screens that need no account.
pub view Doorway(children: view()) in Layout { <main class="flow narrow">children()</main> }

// Goes around the screens that need an account.
pub view Shell(children: view()) in Layout {
  live name = await Server.account.my_name()
  live is_circus = await Server.account.is_circus()

  // This shows what the other teachers do, and moves every screen on to the next day at midnight.
  task live { await Server.follow_changes() }

  <div class="shell">
    <header>
      <a class="brand" href="/"><BigTop/>"Pen Pals Down the Road"</a>
      <nav>
        <NavLink href="/"><Icon name={icons.mail}/>"Pen pals"</NavLink>
        if @is_circus {
          <NavLink href="/matches"><Icon name={icons.sparkles}/>"Matches"</NavLink>
          <NavLink href="/schedule"><Icon name={icons.calendar}/>"Schedule"</NavLink>
        }
        <NavLink href="/classes"><Icon name={icons.school}/>"Classes"</NavLink>
        if @is_circus {
          <NavLink href="/pupils"><Icon name={icons.users}/>"Pupils"</NavLink>
        }
        <NavLink href="/tour"><Icon name={icons.route}/>"Tour"</NavLink>
      </nav>
      <div class="row">
        <a href="/account" class="account-link" aria-label="Your account">
          <Avatar name={@name}/>
          <span class="wide-only">{@name}</span>
        </a>
        // This waits for unfinished saves itself, and holds even if the tab is closed meanwhile.
        <button class="ghost small" on.click={Server.sign_out("/")}>"Sign out"</button>
      </div>
    </header>
    <main class="flow">children()</main>
  </div>
}

// A pairing's screen belongs to the first one.
fn current_section() -> Text {
  first = router.segments().first() else ""
  if first == "pen-pals" { "/" } else { "/{first}" }
}

view NavLink(href: Href, children: view()) {
  <a href={href} aria-current={if current_section() == "{href}" { "page" }}>
    children()
  </a>
}

// An input and its label. If what's typed is refused, Stet puts the reason after the label, inside
// the div.
pub view Field(label: Str, hint: Str = "", ...input) {
  <div>
    <label>{label} <input .../></label>
    if not hint.is_empty() { <small class="hint">{hint}</small> }
  </div>
}

pub view DialogButtons(accept: Str = "Save", on.cancel) {
  <footer>
    <button type="button" on.click={on.cancel()}>"Cancel"</button>
    <button class="primary">{accept}</button>
  </footer>
}
