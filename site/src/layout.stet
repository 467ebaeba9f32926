// What the screens share.
import avatar { Avatar }
import drafts
import icons { Icon }
import router
import widgets/dialog
import widgets/toasts
import ../../src/account
import ./calendar
import ./sign_in { SignInAgain }

// Goes around every screen.
pub view Layout(children: view()) {
  <title>"My Half of the Beef"</title>
  if Server.session_ended { <SignInAgain/> }

  // An invisible screen keeps its typing and its scroll position.
  <div class.signed-out={Server.session_ended}>children()</div>
  <dialog.ConfirmDialog/>
  <toasts.ToastList/>

  // The last title wins, and the screen's may be private.
  if Server.session_ended { <title>"Sign in again"</title> }
}

// Goes around the screens that don't need an account.
pub view Lobby(children: view()) in Layout { <main class="flow narrow">children()</main> }

// Goes around the screens that do.
pub view Shell(children: view()) in Layout {
  live me = await Server.account.me()

  // A customer sees the lock, and a butcher the latest choices, without reloading.
  task live { await Server.follow_changes() }
  task date { await calendar.follow_the_date() }

  <div class="shell">
    <header>
      <a class="brand" href="/"><Icon name={icons.beef}/>"My Half of the Beef"</a>
      <nav>
        <a href="/" aria-current={mark_if_at("orders")}>
          <Icon name={icons.clipboard_list}/>"Orders"
        </a>
        <a href="/try" aria-current={mark_if_at("try")}>
          <Icon name={icons.chef_hat}/>"Try the cuts"
        </a>
        if @me.is_butcher {
          <a href="/chart" aria-current={mark_if_at("chart")}><Icon name={icons.map}/>"Chart"</a>
          <a href="/people" aria-current={mark_if_at("people")}>
            <Icon name={icons.users}/>"People"
          </a>
        }
      </nav>
      <div class="row screen-only">
        <a class="account-link" href="/account" aria-label="Your account">
          <Avatar name={@me.name}/>
          <span class="wide-only">{@me.name}</span>
        </a>
        <button class="ghost small" on.click={Server.sign_out("/")}>"Sign out"</button>
      </div>
    </header>
    <main class="flow">
      children()
      <div class="screen-only"><drafts.UnsavedDrafts/></div>
    </main>
  </div>
}

fn mark_if_at(screen: Str) -> Literal? {
  if (router.segments().first() else "orders") == screen { "page" } else { none }
}

// An input and its label. If what's typed is refused, Stet puts the reason after the label, inside
// the div.
pub view Field(label: Str, hint: Str = "", ...input) {
  <div>
    <label>
      {label}
      <input aria-label={label} .../>
      if not hint.is_empty() { <small>{hint}</small> }
    </label>
  </div>
}
