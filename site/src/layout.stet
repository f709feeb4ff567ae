// What the screens share.
import avatar { Avatar }
import icons { Icon }
import router
import widgets/dialog
import widgets/toasts
import ../../src/account
import ./sign_in { SignInAgain }
import ./spike { Spike }

// Goes around every screen.
pub view Layout(children: view()) {
  <title>"Spikes Down the Line"</title>
  if Server.session_ended { <SignInAgain/> }

  // An invisible screen keeps its typing and its scroll position.
  <div class.signed-out={Server.session_ended}>
    children()
    <dialog.ConfirmDialog/>
    <toasts.ToastList/>
  </div>

  // The last title wins, and the screen's may be private.
  if Server.session_ended { <title>"Sign in again"</title> }
}

// Goes around the screens that don't need an account.
pub view Plain(children: view()) in Layout { <main class="flow narrow">children()</main> }

// Goes around the screens that need an account.
pub view Shell(children: view()) in Layout {
  live me = await Server.account.me()

  // Shows what the rest of the team has done meanwhile.
  task live { await Server.follow_changes() }

  <div class="shell">
    <header>
      <a class="brand" href="/"><Spike/>"Spikes Down the Line"</a>
      if @me.role.is_coach() {
        <nav>
          <NavLink to="chains" icon={icons.link} label="Chains"/>
          <NavLink to="line" icon={icons.list_ordered} label="Line"/>
          <NavLink to="history" icon={icons.history} label="History"/>
          <NavLink to="give" icon={icons.gift} label="Give"/>
          <NavLink to="people" icon={icons.users} label="People"/>
        </nav>
      } else if @me.role is :runner {
        <nav>
          <NavLink to="spikes" icon={icons.footprints} label="My spikes"/>
          <NavLink to="give" icon={icons.gift} label="Give"/>
        </nav>
      }
      <div class="row end">
        <a href="/account" class="me" aria-label="Your account"><Avatar name={@me.name}/></a>
        // This waits for unfinished saves itself, and holds even if the tab is closed meanwhile.
        <button class="ghost small" on.click={Server.sign_out("/")}>"Sign out"</button>
      </div>
    </header>
    <main class="flow">children()</main>
  </div>
}

view NavLink(to: Str, icon: icons.Drawing, label: Str) {
  <a href="/{to}" aria-current={if router.segments().first() == to { "page" }}>
    <Icon name={icon}/>
    {label}
  </a>
}

// An input and its label. If what's typed is refused, Stet puts the reason after the label, inside
// the div.
pub view Field(label: Str, ...input) {<div><label>{label} <input .../></label></div>}
