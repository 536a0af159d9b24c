// What goes around every screen.
import avatar { Avatar }
import icons { Icon }
import router
import widgets/dialog
import widgets/menus
import widgets/toasts
import widgets/tooltips
import ../../src/account { Me }
import ./sign_in { SignInAgain, SignInButton }

pub view Layout(children: view()) {
  live me = await Server.account.me()

  // A hostel may close, or get a new review, while someone is looking at a plan.
  task live { await Server.follow_changes() }

  <title>"No Bad Night"</title>
  if Server.session_ended { <SignInAgain/> }

  // An invisible screen keeps its typing and its scroll position.
  <div class="shell" class.signed-out={Server.session_ended}>
    <header>
      <a class="brand" href="/"><Icon name={icons.moon_star}/>"No Bad Night"</a>
      <nav>
        <a href="/" aria-current={current_if("")}><Icon name={icons.footprints}/>"Plan"</a>
        <a href="/hostels" aria-current={current_if("hostels")}>
          <Icon name={icons.bed_single}/>"Hostels"
        </a>
        if @me is not none {
          <a href="/walks" aria-current={current_if("walks")}>
            <Icon name={icons.bookmark}/>"My walks"
          </a>
          <a href="/my-reviews" aria-current={current_if("my-reviews")}>
            <Icon name={icons.star}/>"My reviews"
          </a>
        }
        if @me?.is_volunteer == true {
          <a href="/moderation" aria-current={current_if("moderation")}>
            <Icon name={icons.shield}/>"Moderation"
          </a>
        }
      </nav>
      <div class="row">
        if @me is some(me) {
          <AccountMenu me={me}/>
        } else {
          <SignInButton label="Sign in or join"/>
        }
      </div>
    </header>
    <main class="flow">children()</main>
  </div>
  <dialog.ConfirmDialog/>
  <toasts.ToastList/>
  <tooltips.Tooltips/>

  // The last title wins, and the screen's may be private.
  if Server.session_ended { <title>"Sign in again"</title> }
}

// Returns the `aria-current` of the link to a section of the site.
fn current_if(section: Str) -> Literal? {
  if (router.segments().first() else "") == section { "page" } else { none }
}

view AccountMenu(me: Me) {
  <menus.Menu class="ghost" aria-label="Account menu">
    view label() {
      <Avatar name={me.name}/><span class="wide-only my-name">{me.name}</span>
    }
    <menus.MenuLink href="/account">"Change password"</menus.MenuLink>
    if me.is_volunteer { <menus.MenuLink href="/people">"People"</menus.MenuLink> }
    <menus.MenuItem on.click={Server.sign_out("/")}>"Sign out"</menus.MenuItem>
  </menus.Menu>
}
