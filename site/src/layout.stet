// What the screens share.
import drafts
import icons { Icon }
import router
import widgets/dialog
import widgets/toasts
import ../../src/account
import ./seal { SealedNotices }
import ./sign_in { SignInAgain }

// Goes around every screen, including the sign-in form.
pub view Layout(children: view()) {
  <title>"Expected and Found"</title>
  if Server.session_ended { <SignInAgain/> }

  // An invisible screen keeps its typing and its scroll position.
  <div class.signed-out={Server.session_ended}>children()</div>
  <dialog.ConfirmDialog/>
  <toasts.ToastList/>
  <SealedNotices/>

  // The last title wins, and the screen's may be private.
  if Server.session_ended { <title>"Sign in again"</title> }
}

// Goes around the screens that need an account.
pub view Shell(children: view()) in Layout {
  live me = await Server.account.me()

  // Drafts go by a screen's path, which every trip's link shares. A review's is named for its trip.
  live has_other_trips_draft = router.query("trip") is some(id)
    and drafts.all.any(draft => not draft.place.ends_with("review {id}"))

  // Shows what other people have done meanwhile.
  task live { await Server.follow_changes() }

  <div class="shell">
    <header>
      <a class="brand" href="/"><Icon name={icons.leaf}/>"Expected and Found"</a>
      if @me.is_manager {
        <nav>
          <NavLink section="gaps" icon={icons.chart_no_axes_gantt}>"Gaps"</NavLink>
          <NavLink section="guests" icon={icons.luggage}>"Guests"</NavLink>
          <NavLink section="agents" icon={icons.store}>"Agents"</NavLink>
          <NavLink section="people" icon={icons.users}>"People"</NavLink>
        </nav>
      }
      <div class="row end">
        <a class="button ghost" href="/account" aria-label="Your account">
          <Icon name={icons.circle_user_round}/>
          <span class="wide-only">{@me.name}</span>
        </a>
        <button class="ghost" aria-label="Sign out" on.click={Server.sign_out("/")}>
          <Icon name={icons.log_out}/>
          <span class="wide-only">"Sign out"</span>
        </button>
      </div>
    </header>
    <main class="flow" class.for-guest={not @me.is_manager}>
      children()
      if not @has_other_trips_draft { <drafts.UnsavedDrafts/> }
    </main>
  </div>
}

view NavLink(section: Literal, icon: icons.Drawing, children: view()) {
  <a href="/{section}" aria-current={if router.segments().first() == section { "page" }}>
    <Icon name={icon}/>
    children()
  </a>
}

pub view BackLink(children: view(), ...a) {
  <a class="back" ...><Icon name={icons.arrow_left}/>children()</a>
}

// An input and its label. If what's typed is refused, Stet puts the reason after the label, inside
// the div.
pub view Field(label: Str, ...input) {<div><label>{label} <input .../></label></div>}
