// What the screens share.
import avatar { Avatar }
import icons { Icon }
import router
import widgets/dialog
import widgets/toasts
import ../../src/account
import ./sign_in { SignInAgain }

// Goes around every screen.
pub view Layout(children: view()) {
  <title>"Tried on Three Rooms"</title>
  if Server.session_ended { <SignInAgain/> }

  // An invisible screen keeps its typing and its scroll position.
  <div class.signed-out={Server.session_ended}>
    children()
    <dialog.ConfirmDialog/>
    <toasts.ToastList/>
  </div>

  // The last title wins, and the screen's may be private.
  if Server.session_ended { <title>"Sign in again"</title> }
}

// Goes around the screens that a visitor may open.
pub view Foyer(children: view()) in Layout { <main class="flow narrow">children()</main> }

// Goes around the screens that need an account.
pub view Shell(children: view()) in Layout {
  live me = await Server.account.me()
  live path = router.segments()

  // This is how a speaker sees their scores come in.
  task live { await Server.follow_changes() }

  <div class="shell">
    <header>
      <a class="brand" href="/"><Icon name={icons.drama}/>"Tried on Three Rooms"</a>
      <nav>
        <a href="/" aria-current={if @path.is_empty() { "page" }}>
          <Icon name={icons.mic_vocal}/>if @me.is_coach { "The class" } else { "My speech" }
        </a>
        <a
          href="/speakers/{@me.id}/jokes"
          aria-current={if @path.get(1) == @me.id and @path.get(2) == "jokes" { "page" }}
        >
          <Icon name={icons.notebook_pen}/>"My jokes"
        </a>
        <a href="/tryouts" aria-current={if @path.first() == "tryouts" { "page" }}>
          <Icon name={icons.calendar_days}/>"Tryouts"
        </a>
        if @me.is_coach {
          <a href="/people" aria-current={if @path.first() == "people" { "page" }}>
            <Icon name={icons.users}/>"People"
          </a>
        }
      </nav>
      <div class="row">
        <a href="/account" aria-label="Your account" title={@me.name}><Avatar name={@me.name}/></a>
        <button class="ghost small" on.click={Server.sign_out("/")}>"Sign out"</button>
      </div>
    </header>
    <main class="flow">children()</main>
  </div>
}

// An input and its label. If what's typed is refused, Stet puts the reason after the label, inside
// the div.
pub view Field(label: Str, ...input) {<div><label>{label} <input .../></label></div>}
