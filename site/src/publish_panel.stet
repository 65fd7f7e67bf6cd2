// What the draft changes, and the buttons that publish or discard that.
import calls
import icons { Icon }
import widgets/dialog
import widgets/toasts
import ../../share/draw { Draw, Entrant }
import ../../share/words
import ../../src/publishing { Preview }
import ./layout { ChangeList, FocusedHeading }

pub view PublishPanel(preview: Preview, draft: Draw) {
  live discarding = calls.deciding_on(draft)
  var is_reviewing = false

  <div class="card panel" role="group" aria-label="Publishing">
    <div>
      <h2>
        if preview.is_first { "Not published yet" } else { "Unpublished changes" }
      </h2>
      <ChangeList changes={preview.changes}/>
      <StrandedWarning warnings={preview.warnings}/>
      if not preview.lapsed_games.is_empty() {
        <p class="muted">
          "Held back: {words.games(preview.held_games)}. It's too late for the draft's start for {words.games(preview.lapsed_games)}."
        </p>
      } else if not preview.held_games.is_empty() {
        <p class="muted">"Held back until the teams agree: {words.games(preview.held_games)}."</p>
      }
      if preview.obstacle is some(reason) { <p class="warning obstacle">{reason}</p> }
    </div>
    <div class="row">
      <button
        class="ghost"
        on.click={
          if await dialog.confirm(
            "Discard every unpublished change?",
            accept: "Discard",
            is_destructive: true,
          ) {
            await Server.publishing.discard_changes(@discarding.seen)
          }
        }
      >
        "Discard changes"
      </button>
      <button
        class="primary"
        disabled={preview.obstacle is not none}
        on.click={@is_reviewing = true}
      >
        <Icon name={icons.megaphone}/>
        "Publish…"
      </button>
    </div>
  </div>
  if @is_reviewing {
    <PublishDialog preview={preview} on.close={@is_reviewing = false}/>
  }
}

view PublishDialog(preview: Preview, on.close) {
  live decision = calls.deciding_on(preview.proposal)
  live warning = calls.deciding_on(preview.stranded)

  // The list that she ticked, so that the tick goes if the list changes.
  var ticked: List<Entrant> = []
  live is_confirmed = @ticked == preview.stranded

  <dialog.Dialog aria-label="Publish" on.close={on.close()}>
    <form
      on.submit={
        await Server.publishing.publish(@decision.seen, @warning.seen, @is_confirmed, form)
        toasts.show("Published", kind: :success)
        on.close()
      }
    >
      <FocusedHeading takes_focus={not preview.stranded.is_empty()}>
        "Announce this to the teams?"
      </FocusedHeading>
      <ChangeList changes={preview.changes}/>
      <StrandedWarning warnings={preview.warnings}/>
      if not preview.stranded.is_empty() {
        <label>
          <input
            type="checkbox"
            data-never-store=""
            checked={@is_confirmed}
            on.change={@ticked = if checked { preview.stranded } else { [] }}
          />
          "I mean to leave them without a game"
        </label>
      }
      <p class="muted">
        "Once a time is announced, the game can only move earlier if its teams agree."
      </p>
      <div><label>"Message (optional)" <textarea name="message" rows="2"></textarea></label></div>
      <footer>
        <button type="button" on.click={on.close()}>"Cancel"</button>
        <button class="primary">"Publish"</button>
      </footer>
    </form>
  </dialog.Dialog>
}

view StrandedWarning(warnings: [Text]) {
  if not warnings.is_empty() {
    <div class="verdict warning stranded" role="status">
      <Icon name={icons.triangle_alert}/>
      <div>
        <strong>"This leaves someone without a game"</strong>
        <ChangeList changes={warnings}/>
      </div>
    </div>
  }
}
