// The frames that go around the screens.
import avatar { Avatar }
import icons { Icon }
import router
import widgets/dialog
import widgets/toasts
import ../../src/account
import ../../src/charity
import ./sign_in { SignInAgain }

// Goes around every screen.
pub view Layout(children: view()) {
  <title>"Thank Before You Ask"</title>
  if Server.session_ended { <SignInAgain/> }

  // An invisible screen keeps its typing and its scroll position.
  <div class.signed-out={Server.session_ended}>
    children()
    <dialog.ConfirmDialog/>
    <toasts.ToastList/>
  </div>

  // The last title wins, and the screen's may be private.
  if Server.session_ended { <title>"Sign in again"</title> }
}

// Goes around the screens that need an account.
pub view Shell(children: view()) in Layout {
  live me = await Server.account.me()
  live ours = await Server.charity.current()

  // This shows what the rest of the team does, as they do it.
  task live { await Server.follow_changes() }

  <div class="shell side">
    <header>
      <a class="brand" href="/">
        <Icon name={icons.book_heart}/><span>{@ours.settings.name}</span>
      </a>
      <nav>
        <NavLink href="/" section="" icon={icons.list_checks} label="Next steps"/>
        <NavLink href="/donors" section="donors" icon={icons.book_user} label="Donors"/>
        if @me.role is :coordinator {
          <NavLink href="/gifts" section="gifts" icon={icons.gift} label="Gifts"/>
          <NavLink href="/mailings" section="mailings" icon={icons.mails} label="Mailings"/>
          <NavLink href="/overview" section="overview" icon={icons.chart_pie} label="What we owe"/>
          <NavLink href="/people" section="people" icon={icons.users} label="Team"/>
          <NavLink href="/settings" section="settings" icon={icons.settings} label="Settings"/>
        }
      </nav>
      <div class="row me">
        <a class="row" href="/account" aria-label="Your account">
          <Avatar name={@me.name}/>
          <span class="wide-only">{@me.name}</span>
        </a>
        <button
          class="ghost icon end"
          aria-label="Sign out"
          title="Sign out"
          on.click={Server.sign_out("/")}
        >
          <Icon name={icons.log_out}/>
        </button>
      </div>
    </header>
    children()
  </div>
}

view NavLink(section: Str, icon: icons.Drawing, label: Str, ...a) {
  live is_current = (router.segments().first() else "") == section

  <a aria-current={if @is_current { "page" }} ...>
    <Icon name={icon}/>{label}
  </a>
}

// Goes around the forms that a visitor can use.
pub view Porch(children: view()) in Layout { <main class="flow narrow">children()</main> }

// An input and its label. If what's typed is refused, Stet puts the reason after the label, inside
// the div.
pub view Field(label: Str, hint: Str = "", ...input) {
  <div class="field">
    <label>{label} <input .../></label>
    if not hint.is_empty() { <small class="muted">{hint}</small> }
  </div>
}
