// What the screens share.
import avatar { Avatar }
import drafts
import icons { Icon }
import router
import widgets/dialog
import widgets/toasts
import ../../src/account
import ./sign_in { SignInAgain }

// Goes around every screen.
pub view Layout(children: view()) {
  <title>"Something in Every Tiffin"</title>
  if Server.session_ended { <SignInAgain/> }

  // An invisible screen keeps its typing and its scroll position.
  <div class.signed-out={Server.session_ended}>children()</div>

  // The last title wins, and the screen's may be private.
  if Server.session_ended { <title>"Sign in again"</title> }
}

// Goes around the screens that need an account.
pub view Shell(children: view()) in Layout {
  live me = await Server.account.me()
  live section = router.segments().first() else "days"

  // This shows what the rest of the household does, as they do it.
  task live { await Server.follow_changes() }

  <div class="shell">
    <header>
      <a class="brand" href="/"><img src="/tiffin.svg" alt=""/>"Something in Every Tiffin"</a>
      <nav>
        <a href="/" aria-current={if @section == "days" { "page" }}>
          <Icon name={icons.cooking_pot}/>"Tiffins"
        </a>
        <a href="/history" aria-current={if @section == "history" { "page" }}>
          <Icon name={icons.calendar_check}/>"Past lunches"
        </a>
        <a href="/household" aria-current={if @section == "household" { "page" }}>
          <Icon name={icons.users}/>"Household"
        </a>
      </nav>
      <a class="row account-link" href="/account" aria-label="Your account">
        <Avatar name={@me.name}/><span class="wide-only">{@me.name}</span>
      </a>
    </header>
    <main class="flow">children()<drafts.UnsavedDrafts/></main>
    <dialog.ConfirmDialog/>
    <toasts.ToastList/>
  </div>
}

// Goes around the short forms that a visitor can open.
pub view Doorstep(children: view()) in Layout { <main class="flow narrow">children()</main> }

// An input and its label. If what's typed is refused, Stet puts the reason after the label, inside
// the div.
pub view Field(label: Str, ...input) {<div><label>{label} <input .../></label></div>}
