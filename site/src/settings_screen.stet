// The tournament's name, and the time that its games are given.
import calls
import editing { Draft }
import router
import widgets/dialog
import widgets/toasts
import ../../share/tournament { Tournament }
import ../../src/closing
import ../../src/drafting
import ../../src/notice_board
import ./layout { Field, OrganizerLayout }

view SettingsScreen() at "/organize/settings" in OrganizerLayout {
  live saved = await Server.drafting.settings()
  live shown = await Server.notice_board.published()
  var draft = Draft.of(@saved)

  <title>"Settings"</title>
  <h1>"Settings"</h1>
  <form
    class="card settings"
    edits={edit @draft}
    key={1}
    on.submit={
      await Server.drafting.save_settings(form)
      toasts.show("Settings saved", kind: :success)
    }
  >
    <div class="fields">
      <Field label="Tournament" value={edit @draft.name} required/>
      <Field label="Venue" value={edit @draft.venue}/>
    </div>
    <div class="fields">
      <Field label="Strips of ice" type="number" value={edit @draft.timing.strips} required/>
      <Field
        label="Minutes for a game"
        type="number"
        value={edit @draft.timing.game_minutes}
        required
      />
      <Field
        label="Minutes of rest"
        type="number"
        value={edit @draft.timing.rest_minutes}
        required
      />
    </div>
    <p class="muted">
      "The name and the venue show at once. The rest goes into the draft, where it's checked for clashes."
    </p>
    <footer><button class="primary">"Save"</button></footer>
  </form>
  <Closing shown={@shown}/>
}

view Closing(shown: Tournament) {
  live decision = calls.deciding_on(shown)

  fn close() {
    detail = "Its teams, draft and announcements are cleared. This can't be undone."
    if await dialog.confirm(
      "Close {shown.heading.name}?",
      detail: detail,
      accept: "Close it",
      is_destructive: true,
    ) {
      await Server.closing.close(@decision.seen)
      router.push("/")
    }
  }

  <div class="card panel settings">
    <div>
      <h2>"Ready for the next one?"</h2>
      <p class="muted">
        "Once every game is over, close this tournament. Its draw and results stay on show."
      </p>
    </div>
    <button on.click={await close()}>"Close the tournament…"</button>
  </div>
}
