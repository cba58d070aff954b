// The frames that go around the screens.
import avatar { Avatar }
import icons { Icon }
import router
import widgets/dialog
import widgets/toasts
import ../../src/account
import ./sign_in { SignInAgain }

// Goes around every screen.
pub view Layout(children: view()) {
  <title>"While You're Up That Tree"</title>
  if Server.session_ended { <SignInAgain/> }

  // An invisible screen keeps its typing and its scroll position.
  <div class.signed-out={Server.session_ended}>children()</div>

  // The last title wins, and the screen's may be private.
  if Server.session_ended { <title>"Sign in again"</title> }
}

pub view VisitorLayout(children: view()) in Layout {
  <main class="flow narrow">children()</main>
}

view Shell(children: view()) in Layout {
  live name = await Server.account.my_name()

  // Shows what colleagues do while the screen is open.
  task live { await Server.follow_changes() }

  <div class="shell">
    <header>
      <a class="brand" href="/"><Icon name={icons.tree_palm}/>"While You're Up That Tree"</a>
      <nav>
        <NavLink section="" href="/"><Icon name={icons.clipboard_list}/>"Board"</NavLink>
        <NavLink section="climbs" href="/climbs"><Icon name={icons.hard_hat}/>"My climbs"</NavLink>
        <NavLink section="wants" href="/wants"><Icon name={icons.leaf}/>"Wants"</NavLink>
        <NavLink section="trees" href="/trees"><Icon name={icons.tree_deciduous}/>"Trees"</NavLink>
      </nav>
      <div class="row">
        <a class="me" href="/account" aria-label="Your account">
          <Avatar name={@name}/>
          <span class="wide-only">{@name}</span>
        </a>
        <button
          class="ghost icon"
          aria-label="Sign out"
          title="Sign out"
          on.click={Server.sign_out("/")}
        >
          <Icon name={icons.log_out}/>
        </button>
      </div>
    </header>
    children()
  </div>
  <dialog.ConfirmDialog/>
  <toasts.ToastList/>
}

view NavLink(section: Str, children: view(), ...a) {
  <a aria-current={if router.segments().join("/") == section { "page" }} ...>
    children()
  </a>
}

pub view WideLayout(children: view()) in Shell { <main class="flow">children()</main> }
pub view NarrowLayout(children: view()) in Shell { <main class="flow narrow">children()</main> }

// An input and its label. If what's typed is refused, Stet puts the reason after the label, inside
// the div.
pub view Field(label: Str, ...input) {<div><label>{label} <input .../></label></div>}
