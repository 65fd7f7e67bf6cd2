// The tournament's name, and the time that its games are given.
import editing { Draft }
import widgets/toasts
import ../../src/drafting
import ./layout { Field, OrganizerLayout }

view SettingsScreen() at "/organize/settings" in OrganizerLayout {
  live saved = await Server.drafting.settings()
  var draft = Draft.of(@saved)

  <title>"Settings"</title>
  <h1>"Settings"</h1>
  <form
    class="card settings"
    edits={edit @draft}
    key={1}
    on.submit={
      await Server.drafting.save_settings(form)
      toasts.show("Settings saved", kind: :success)
    }
  >
    <div class="fields">
      <Field label="Tournament" value={edit @draft.name} required/>
      <Field label="Venue" value={edit @draft.venue}/>
    </div>
    <div class="fields">
      <Field label="Strips of ice" type="number" value={edit @draft.timing.strips} required/>
      <Field
        label="Minutes for a game"
        type="number"
        value={edit @draft.timing.game_minutes}
        required
      />
      <Field
        label="Minutes of rest"
        type="number"
        value={edit @draft.timing.rest_minutes}
        required
      />
    </div>
    <p class="muted">
      "The name and the venue show at once. The rest goes into the draft, where it's checked for clashes."
    </p>
    <footer><button class="primary">"Save"</button></footer>
  </form>
}
