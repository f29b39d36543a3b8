// The frames that go around the screens.
import avatar { Avatar }
import icons { Icon }
import router
import widgets/dialog
import widgets/toasts
import ../../src/account
import ../../src/disputes
import ../../src/requests
import ../../src/trades
import ./sign_in { SignInAgain }

// Goes around every screen.
pub view Layout(children: view()) {
  <title>"Time to Trade Bulls"</title>
  if Server.session_ended { <SignInAgain/> }

  // An invisible screen keeps its typing and its scroll position.
  <div class.signed-out={Server.session_ended}>
    children()
    <dialog.ConfirmDialog/>
    <toasts.ToastList/>
  </div>

  // The last title wins, and the screen's may be private.
  if Server.session_ended { <title>"Sign in again"</title> }
}

// Goes around the screens that need no account.
pub view VisitorPage(children: view()) in Layout { <main class="flow narrow">children()</main> }

// Goes around the screens that need an account.
pub view Shell(children: view()) in Layout {
  live name = await Server.account.my_name()
  live waiting = await Server.trades.waiting()
  live to_rule_on = await Server.disputes.waiting()
  live to_answer = await Server.requests.waiting()
  live section = router.segments().first() else ""

  // Shows what other ranches have done meanwhile.
  task live { await Server.follow_changes() }

  <div class="shell">
    <header>
      <a class="brand" href="/" aria-label="Time to Trade Bulls">
        <BullMark/><span>"Time to Trade Bulls"</span>
      </a>
      <nav>
        <NavLink to="/" is_current={@section == ""}><Icon name={icons.fence}/>"My herd"</NavLink>
        <NavLink to="/matches" is_current={@section == "matches"}>
          <Icon name={icons.arrow_left_right}/>"Matches"
        </NavLink>
        <NavLink to="/trades" is_current={@section == "trades"}>
          <Icon name={icons.handshake}/>"Trades" <Count count={@waiting}/>
        </NavLink>
        <NavLink to="/bulls" is_current={@section == "bulls"}>
          <Icon name={icons.book_open}/>"Herd book"
        </NavLink>
        <NavLink to="/disputes" is_current={@section == "disputes"}>
          <Icon name={icons.gavel}/>"Disputes" <Count count={@to_rule_on}/>
        </NavLink>
        <NavLink to="/requests" is_current={@section == "requests"}>
          <Icon name={icons.inbox}/>"Requests" <Count count={@to_answer}/>
        </NavLink>
      </nav>
      <a class="account" href="/account" aria-label="Your account">
        <Avatar name={@name}/>
        <span class="wide-only">{@name}</span>
      </a>
    </header>
    <main class="flow">children()</main>
  </div>
}

view NavLink(to: Href, is_current: Bool, children: view()) {
  <a href={to} aria-current={if is_current { "page" }}>
    children()
  </a>
}

// How many things are waiting for the reader.
view Count(count: Int) {
  if count > 0 { <span class="count">"{count}"</span> }
}

// A longhorn's head.
pub view BullMark() {
  <svg class="bull-mark" viewBox="0 0 64 48" aria-hidden="true">
    <path d="M3 2c1 8 8 10 19 10h20c11 0 18-2 19-10 3 11-5 17-17 17H20C8 19 0 13 3 2z"/>
    <path d="M20 21c-4-1-8 0-10 2 3 3 7 4 11 3zM44 21c4-1 8 0 10 2-3 3-7 4-11 3z"/>
    <path d="M21 16h22c1 8-2 13-4 19 2 3 2 6 1 8-2 4-14 4-16 0-1-2-1-5 1-8-2-6-5-11-4-19z"/>
  </svg>
}

// An input and its label. If what's typed is refused, Stet puts the reason after the label, inside
// the div.
pub view Field(label: Str, ...input) {<div><label>{label} <input .../></label></div>}

pub view FormDialog(title: Str, on.close, children: view()) {
  <dialog.Dialog aria-label={title} on.close={on.close()}>
    <h2>{title}</h2>
    children()
  </dialog.Dialog>
}

// The foot of a form in a FormDialog.
pub view FormButtons(accept: Str, on.cancel) {
  <footer>
    <button type="button" on.click={on.cancel()}>"Cancel"</button>
    <button class="primary">{accept}</button>
  </footer>
}
