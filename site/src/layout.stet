// What the screens share.
import avatar { Avatar }
import drafts
import icons { Icon }
import router
import widgets/dialog
import widgets/toasts
import widgets/tooltips
import ../../src/account
import ./sign_in { SignInAgain }

// Goes around every screen.
pub view Layout(children: view()) {
  <title>"Giving Split"</title>
  if Server.session_ended { <SignInAgain/> }

  // An invisible screen keeps its typing and its scroll position.
  <div class.signed-out={Server.session_ended}>children()</div>

  // The last title wins, and the screen's may be private.
  if Server.session_ended { <title>"Sign in again"</title> }
}

// The bar along the top, for visitors and members alike.
pub view Shell(children: view()) in Layout {
  live me = await Server.account.me()
  live section = router.segments().first() else ""

  task live { await Server.follow_changes() }

  <div class="shell">
    <header>
      <a class="brand" href="/"><Icon name={icons.hand_heart}/>"Giving Split"</a>
      <nav>
        <a href="/" aria-current={if @section is "" | "rounds" { "page" }}>
          <Icon name={icons.coins}/>"Rounds"
        </a>
        <a href="/how-it-works" aria-current={if @section == "how-it-works" { "page" }}>
          <Icon name={icons.ghost}/>"How it works"
        </a>
        if @me?.is_on_board == true {
          <a href="/people" aria-current={if @section == "people" { "page" }}>
            <Icon name={icons.users}/>"People"
          </a>
        }
      </nav>
      if @me is some(me) {
        <div class="row">
          <a class="me" href="/account" aria-label="Your account">
            <Avatar name={me.name}/>
            <span class="wide-only">{me.name}</span>
          </a>
          <button class="ghost" on.click={Server.sign_out("/")}>"Sign out"</button>
        </div>
      }
    </header>
    <main class="flow">
      children()
      <drafts.UnsavedDrafts/>
    </main>
    <dialog.ConfirmDialog/>
    <toasts.ToastList/>
    <tooltips.Tooltips/>
  </div>
}

// An input and its label. If what's typed is refused, Stet puts the reason after the label, inside
// the div.
pub view Field(label: Str, ...input) {<div><label>{label} <input .../></label></div>}
