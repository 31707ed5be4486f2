// What the screens share.
import avatar { Avatar }
import calls { CallError }
import icons { Icon }
import locale
import messages { translate }
import router
import widgets/dialog
import widgets/toasts
import ../../src/account
import ../../src/roles { Role }
import ./sign_in { SignInAgain }

// Goes around every screen, including those for visitors.
pub view Layout(children: view()) {
  <title>{translate("Before the Tank Runs Dry")}</title>
  if Server.session_ended { <SignInAgain/> }

  // An invisible screen keeps its typing and its scroll position.
  <div class.signed-out={Server.session_ended}>children()</div>
  <dialog.ConfirmDialog/>
  <toasts.ToastList/>

  // The last title wins, and the screen's may be private.
  if Server.session_ended { <title>{translate("Sign in again")}</title> }
}

// Goes around the screens that need an account.
pub view Shell(children: view()) in Layout {
  live me = await Server.account.me()

  task live { await Server.follow_changes() }

  <div class="shell">
    <header>
      <a class="brand" href="/" aria-label={translate("Before the Tank Runs Dry")}>
        <Icon name={icons.droplet}/>
        <span class="optional-name">{translate("Before the Tank Runs Dry")}</span>
      </a>
      <Navigation role={@me.role}/>
      <div class="row">
        <LanguageLink/>
        <a class="account-link" href="/account" aria-label={translate("Your account")}>
          <Avatar name={@me.name}/>
          <span class="wide-only optional-name">{@me.name}</span>
        </a>
      </div>
    </header>
    children()
  </div>
}

view Navigation(role: Role) {
  <nav>
    if role is not :customer {
      <NavLink section="queue"><Icon name={icons.list_ordered}/>{translate("Queue")}</NavLink>
    }
    if role is :dispatcher {
      <NavLink section="tankers"><Icon name={icons.truck}/>{translate("Tankers")}</NavLink>
    }
    if role is :plumber {
      <NavLink section="my-jobs"><Icon name={icons.wrench}/>{translate("My jobs")}</NavLink>
    }
    if role is not :dispatcher {
      <NavLink section="my-home"><Icon name={icons.house}/>{translate("My home")}</NavLink>
    }
    <NavLink section="water-days">
      <Icon name={icons.calendar_days}/>{translate("Water days")}
    </NavLink>
    if role is :dispatcher {
      <NavLink section="records"><Icon name={icons.archive}/>{translate("Records")}</NavLink>
      <NavLink section="people"><Icon name={icons.users}/>{translate("People")}</NavLink>
    }
  </nav>
}

view NavLink(section: Str, children: view()) {
  live is_current = (router.segments().first() else "") == section

  <a href="/{section}" aria-current={if @is_current { "page" }}>
    children()
  </a>
}

// Each language is named in itself, for someone who can't read the other.
pub view LanguageLink() {
  if locale.language().starts_with("ar") {
    <a class="button ghost small" href="?lang=en" lang="en">"English"</a>
  } else {
    <a class="button ghost small" href="?lang=ar" lang="ar">"العربية"</a>
  }
}

// Takes the place of a screen that can't be shown.
pub view Refusal(error: CallError) {
  <main class="flow narrow">
    <h1>{error.message}</h1>
    <a href="/">{translate("Go to the first page")}</a>
  </main>
}

// An input and its label. If what's typed is refused, Stet puts the reason after the label, inside
// the div.
pub view Field(label: Str, hint: Str = "", ...input) {
  <div>
    <label>
      {label}
      <input aria-label={label} .../>
      if not hint.is_empty() { <small>{hint}</small> }
    </label>
  </div>
}

pub view SaveOrCancel(on.cancel) {
  <footer>
    <button type="button" on.click={on.cancel()}>{translate("Cancel")}</button>
    <button class="primary">{translate("Save")}</button>
  </footer>
}
