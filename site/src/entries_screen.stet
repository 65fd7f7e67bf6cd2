// Where the organizer enters teams and names their captains.
import calls
import editing { Draft }
import extra/data_table
import widgets/dialog
import ../../share/team { TeamId }
import ../../src/entries { ListedEntry }
import ../../src/people
import ./layout { Field, OrganizerLayout }

view EntriesScreen() at "/organize/entries" in OrganizerLayout {
  live listed = await Server.entries.list()
  live columns = [
    data_table.column("details.name", "Team"),
    data_table.column("details.club", "Club"),
    data_table.column("captain", "Captain"),
    data_table.actions_column("Actions", width: 90),
  ]
  live table = data_table.table(
    @listed,
    entry => "{entry.id}",
    @columns,
    default_sort: "details.name",
    is_paged: false,
  )
  var editing_id: TeamId? = none

  <title>"Entries"</title>
  <hgroup>
    <h1>"Entries"</h1>
    <p>
      "{@listed.size.with_noun("team", "teams")}, {@listed.count(it => it.captain is not none)} with a captain"
    </p>
  </hgroup>
  <div class="columns">
    <div class="wide">
      <data_table.Table table={@table} label="Entries" empty="No teams have entered yet.">
        view cell(entry, field) {
          match field {
            "actions" => <button
              class="small"
              aria-label="Edit {entry.details.name}"
              on.click={@editing_id = entry.id}
            >
              "Edit"
            </button>
            "captain" if entry.captain is none => <span class="badge warning">"No captain"</span>
            else => "{@table.cell_text(entry, field)}"
          }
        }
      </data_table.Table>
    </div>
    <div><NewTeamsForm/></div>
  </div>
  if @listed.first_where(entry => entry.id == @editing_id) is some(entry) {
    <EntryEditor entry={entry} on.close={@editing_id = none}/>
  }
}

view NewTeamsForm() {
  <form
    class="card"
    on.submit={
      await Server.entries.add(form)
      form.reset()
    }
  >
    <div>
      <label>
        "New teams"
        <textarea name="lines" rows="4" placeholder="Muir, Perth" required></textarea>
      </label>
      <small class="muted">"One on each line, with its club after a comma."</small>
    </div>
    <button class="primary">"Add teams"</button>
  </form>
}

view EntryEditor(entry: ListedEntry, on.close) {
  live everyone = Server.people.list()
  live decision = calls.deciding_on(entry)
  var draft = Draft.of(entry.details)

  action remove() {
    skip if running

    if await dialog.confirm(
      "Remove {entry.details.name}?",
      accept: "Remove",
      is_destructive: true,
    ) {
      await Server.entries.remove(@decision.seen)
    }
  }

  <dialog.Dialog aria-label="Edit team" on.close={on.close()}>
    <form
      edits={edit @draft}
      key={entry.id}
      on.submit={
        await Server.entries.update(entry.id, form)
        on.close()
      }
    >
      <h2>"Edit team"</h2>
      <Field label="Name" value={edit @draft.name} required/>
      <Field label="Club" value={edit @draft.club}/>
      if @everyone is some(everyone) {
        <div>
          <label>
            "Captain"
            <select value={edit @draft.captain_id}>
              <option value="">"Nobody yet"</option>
              for person in everyone {
                <option value={person.id}>"{person.name} ({person.email})"</option>
              }
            </select>
          </label>
          <small class="muted">
            "A captain needs an account. They can create one, or you can invite them under People."
          </small>
        </div>
      }
      <footer>
        <button type="button" class="ghost danger apart" on.click={remove()}>"Remove team"</button>
        <button type="button" on.click={on.close()}>"Cancel"</button>
        <button class="primary">"Save"</button>
      </footer>
    </form>
  </dialog.Dialog>
}
