// What the screens share.
import avatar { Avatar }
import drafts
import icons { Icon }
import router
import widgets/dialog
import widgets/menus
import widgets/toasts
import widgets/tooltips
import ../../src/account
import ./sign_in { SignInAgain }

pub const app_name = "Right for the Right Reasons"

// Goes around every screen.
pub view Layout(children: view()) {
  <title>{app_name}</title>
  if Server.session_ended { <SignInAgain/> }

  // An invisible screen keeps its typing and its scroll position.
  <div class.signed-out={Server.session_ended}>children()</div>

  // The last title wins, and the screen's may be private.
  if Server.session_ended { <title>"Sign in again"</title> }
}

// Goes around the screens that need an account.
pub view Shell(children: view()) in Layout {
  live my_id = await Server.account.my_id()
  live name = await Server.account.my_name()
  live is_supervisor = await Server.account.is_supervisor()
  live section: Text = router.segments().first() else ""

  task live { await Server.follow_changes() }

  <div class="shell">
    <header>
      <a class="brand" href="/"><Icon name={icons.scale}/>{app_name}</a>
      <nav>
        <NavLink href="/" is_current={@section is "" | "cases" | "new-case" | "practice"}>
          <Icon name={icons.house}/>"Cases"
        </NavLink>
        if @is_supervisor {
          <NavLink href="/people" is_current={@section is "people" | "trainees"}>
            <Icon name={icons.users}/>"People"
          </NavLink>
        } else {
          <NavLink href="/trainees/{@my_id}" is_current={@section == "trainees"}>
            <Icon name={icons.chart_bar}/>"Progress"
          </NavLink>
        }
      </nav>
      <div class="row"><AccountMenu name={@name}/></div>
    </header>
    <main class="flow">
      <div class="unsaved note"><drafts.UnsavedDrafts/></div>
      children()
    </main>
  </div>
  <dialog.ConfirmDialog/>
  <toasts.ToastList/>
  <tooltips.Tooltips/>
}

view NavLink(is_current: Bool, children: view(), ...a) {
  <a aria-current={if is_current { "page" }} ...>
    children()
  </a>
}

view AccountMenu(name: Str) {
  <menus.Menu class="ghost" aria-label="Account menu">
    view label() {
      <Avatar name={name}/>
      <span class="wide-only">{name}</span>
    }
    <menus.MenuLink href="/account">"Your account"</menus.MenuLink>
    <menus.MenuItem on.click={Server.sign_out("/")}>"Sign out"</menus.MenuItem>
  </menus.Menu>
}

// Goes around the screens that a visitor may use.
pub view Doorway(children: view()) in Layout {
  <main class="flow narrow">children()</main>
}

// An input and its label. If what's typed is refused, Stet puts the reason after the label, inside
// the div.
pub view Field(label: Str, ...input) {<div><label>{label} <input .../></label></div>}

// Text that someone typed, with a paragraph for each of its lines.
pub view Paragraphs(text: Str) {
  <div class="prose">
    for i, line in text.lines().filter(it => not it.is_blank()) key i { <p>{line}</p> }
  </div>
}
