// What the screens share.
import avatar { Avatar }
import icons { Icon }
import router
import widgets/dialog
import widgets/menus
import widgets/toasts
import ../../src/account { Me }
import ../../src/saw
import ./sign_in { SignInAgain }
import ./unsent { UnsentWarning }

// Goes around every screen, including those for visitors.
pub view Layout(children: view()) {
  <title>"Remake Log"</title>
  if Server.session_ended { <SignInAgain/> }

  // An invisible screen keeps its typing and its scroll position. The warning has to be an earlier
  // sibling of Shell's `.shell`, or bench.css can't hide it while a part's panel shows it too.
  <div class.signed-out={Server.session_ended}><UnsentWarning/>children()</div>

  // The last title wins, and the screen's may be private.
  if Server.session_ended { <title>"Sign in again"</title> }
}

// Goes around the screens that a visitor can use.
pub view Lobby(children: view()) in Layout { <main class="flow narrow lobby">children()</main> }

// Goes around the screens that need an account, and keeps them up to date.
pub view Shell(children: view()) in Layout {
  live me = await Server.account.me()
  live tally = await Server.saw.tally()

  task live { await Server.follow_changes() }

  // This has to be an earlier sibling of `.shell`, or bench.css can't move it off a part's panel.
  <div class="toast-corner"><toasts.ToastList/></div>
  <div class="shell">
    <header>
      <a class="brand" href="/"><Icon name={icons.pencil_ruler}/>"Remake Log"</a>
      <nav>
        <a href="/kitchens" aria-current={current_in(["kitchens", "cabinets"])}>
          <Icon name={icons.layout_panel_left}/>
          "Kitchens"
        </a>
        <a href="/saw" aria-current={current_in(["saw"])}>
          <Icon name={icons.scissors_line_dashed}/>
          "Saw"
          <Count count={@tally.parts}/>
        </a>
        <a href="/booth" aria-current={current_in(["booth"])}>
          <Icon name={icons.spray_can}/>
          "Booth"
          <Count count={@tally.fronts}/>
        </a>
        <a href="/log" aria-current={current_in(["log"])}>
          <Icon name={icons.notebook_text}/>"Log"
        </a>
      </nav>
      <AccountMenu me={@me}/>
    </header>
    <main class="flow">children()</main>
  </div>
  <dialog.ConfirmDialog/>
}

// A link's `aria-current`, given the first segments of the addresses that it stands for.
fn current_in(sections: [Str]) -> Literal? {
  if sections.any(section => router.segments().first() == section) { "page" } else { none }
}

view Count(count: Int) {
  if count > 0 { <span class="count">"{count}"</span> }
}

view AccountMenu(me: Me) {
  <div class="row">
    <menus.Menu class="ghost" aria-label="Account">
      view label() {
        <Avatar name={me.name}/>
        <span class="who"><span>{me.name}</span> <small>{me.role.label}</small></span>
      }
      <menus.MenuLink href="/account">"Your password"</menus.MenuLink>
      if me.role is :foreman { <menus.MenuLink href="/people">"People"</menus.MenuLink> }
      <menus.MenuItem on.click={Server.sign_out("/")}>"Sign out"</menus.MenuItem>
    </menus.Menu>
  </div>
}

// An input and its label. If what's typed is refused, Stet puts the reason after the label, inside
// the div.
pub view Field(label: Str, ...input) {<div><label>{label} <input .../></label></div>}

pub view Empty(title: Str, children: view()) { <div class="empty"><h2>{title}</h2>children()</div> }
