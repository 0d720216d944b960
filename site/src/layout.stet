// The frames that go around the screens.
import avatar { Avatar }
import icons { Icon }
import router
import widgets/dialog
import widgets/toasts
import widgets/tooltips
import ../../src/account
import ../../src/circles
import ./dates
import ./sign_in { SignInAgain }

// Goes around every screen.
pub view Layout(children: view()) {
  <title>"Crossword Rivals"</title>
  if Server.session_ended { <SignInAgain/> }

  // An invisible screen keeps its typing and its scroll position.
  <div class.signed-out={Server.session_ended}>children()</div>
  <dialog.ConfirmDialog/>
  <toasts.ToastList/>
  <tooltips.Tooltips/>

  // The last title wins, and the screen's may be private.
  if Server.session_ended { <title>"Sign in again"</title> }
}

// Goes around the screens that need no account.
pub view Lobby(children: view()) in Layout { <LobbyFrame>children()</LobbyFrame> }

pub view LobbyFrame(children: view()) { <main class="flow narrow"><Brand/> children()</main> }

// Goes around the screens that need an account.
pub view Shell(children: view()) in Layout {
  live profile = await Server.account.profile()
  live circle = await Server.circles.mine()
  live section = Text(router.segments().first() else "")

  // A friend's figures show as they arrive.
  task live { await Server.follow_changes() }

  <div class="shell">
    <header>
      <Brand/>
      if @circle is not none {
        <nav>
          <a href="/" aria-current={if @section == "" { "page" }}>
            <Icon name={icons.newspaper}/>
            "Today"
          </a>
          <a
            href="/calendar/{dates.today.with_day(1)}"
            aria-current={if @section == "calendar" { "page" }}
          >
            <Icon name={icons.calendar_days}/>
            "Puzzles"
          </a>
          <a href="/circle" aria-current={if @section == "circle" { "page" }}>
            <Icon name={icons.users}/>
            "Circle"
          </a>
        </nav>
      }
      <a class="row account-link" href="/account" aria-label="Your account">
        <Avatar name={@profile.name}/>
        <span class="wide-only">{@profile.name}</span>
      </a>
    </header>
    <main class="flow">children()</main>
  </div>
}

view Brand() {
  <a class="brand" href="/"><img src="/logo.svg" alt=""/> "Crossword Rivals"</a>
}

// An input and its label. If what's typed is refused, Stet puts the reason after the label, inside
// the div.
pub view Field(label: Str, ...input) {<div><label>{label} <input .../></label></div>}
