// The frames that the screens share, and the small parts that several of them use.
import icons { Icon }
import router
import widgets/dialog
import widgets/toasts
import ../../src/account
import ../../src/answering
import ./sign_in { SignInAgain }

// Goes around every screen.
pub view Layout(children: view()) {
  live me = await Server.account.me()
  live requests = await Server.answering.inbox()
  live unanswered = @requests.count(request => request.asked.answer == :waiting)

  task live { await Server.follow_changes() }

  <title>"Curling draw"</title>
  if Server.session_ended { <SignInAgain/> }

  // An invisible screen keeps its typing and its scroll position.
  <div class="shell" class.signed-out={Server.session_ended}>
    <header>
      <a class="brand" href="/"><span class="house"></span>"Curling draw"</a>
      <nav aria-label="Main">
        <a href="/" aria-current={current_if(is_at(0, ""))}>
          <Icon name={icons.calendar_days}/>"Draw"
        </a>
        <a href="/brackets" aria-current={current_if(is_at(0, "brackets"))}>
          <Icon name={icons.network}/>"Brackets"
        </a>
        <a href="/teams" aria-current={current_if(is_at(0, "teams"))}>
          <Icon name={icons.users}/>"Teams"
        </a>
        <a href="/news" aria-current={current_if(is_at(0, "news"))}>
          <Icon name={icons.megaphone}/>"News"
        </a>
        if @me.captain_of is not none {
          <a href="/my-team" aria-current={current_if(is_at(0, "my-team"))}>
            <Icon name={icons.flag}/>"My team"
          </a>
        }
        if @me.is_organizer {
          <a href="/organize" aria-current={current_if(is_at(0, "organize"))}>
            <Icon name={icons.clipboard_pen}/>
            "Organize"
          </a>
        }
      </nav>
      <div class="row">
        if @me.name is some(name) {
          <a class="button ghost" href="/account"><Icon name={icons.circle_user}/>{name}</a>
        } else {
          <a class="button ghost" href="/my-team" aria-label="Sign in or join">
            <Icon name={icons.log_in}/>"Sign in"
          </a>
        }
      </div>
    </header>
    if @unanswered > 0 and not is_at(0, "my-team") {
      <a class="nudge" href="/my-team">
        <Icon name={icons.alarm_clock}/>
        "{@unanswered.with_noun("request needs", "requests need")} your answer"
      </a>
    }
    children()
  </div>
  <dialog.ConfirmDialog/>
  <toasts.ToastList/>

  // The last title wins, and the screen's may be private.
  if Server.session_ended { <title>"Sign in again"</title> }
}

pub view NarrowLayout(children: view()) in Layout { <main class="flow narrow">children()</main> }

pub view OrganizerLayout(children: view()) in Layout {
  <main class="flow">
    <nav class="desk" aria-label="Organize">
      <a href="/organize" aria-current={current_if(is_at(1, ""))}>"Draft"</a>
      <a href="/organize/results" aria-current={current_if(is_at(1, "results"))}>"Results"</a>
      <a href="/organize/entries" aria-current={current_if(is_at(1, "entries"))}>"Entries"</a>
      <a href="/organize/people" aria-current={current_if(is_at(1, "people"))}>"People"</a>
      <a href="/organize/settings" aria-current={current_if(is_at(1, "settings"))}>"Settings"</a>
    </nav>
    children()
  </main>
}

// Whether this segment of the address is `name`. One that isn't there counts as "".
fn is_at(position: Int, name: Str) -> Bool { (router.segments().get(position) else "") == name }

fn current_if(is_current: Bool) -> Literal? {
  if is_current { "page" } else { none }
}

// An input and its label. If what's typed is refused, Stet puts the reason after the label, inside
// the div.
pub view Field(label: Str, ...input) {<div><label>{label} <input .../></label></div>}

// A dialog's heading, which takes the focus as the dialog opens. Otherwise its first button or box
// would, and a second Enter or Space would press that before anything had been read.
pub view FocusedHeading(children: view(), takes_focus: Bool = true) {
  <h2 tabindex="-1" autofocus={takes_focus}>children()</h2>
}

pub view ChangeList(changes: [Text]) {
  if not changes.is_empty() {
    <ul class="changes">
      for i, line in changes key i { <li>{line}</li> }
    </ul>
  }
}
