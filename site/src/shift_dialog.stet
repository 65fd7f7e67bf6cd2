// Moves a whole session at once, as when play is running late or early.
import calls
import widgets/dialog
import ../../share/draw { Draw, Game }
import ../../share/rink_time
import ../../share/words
import ../../src/drafting { ShiftMinutes }
import ./layout { Field, FocusedHeading }

type Direction = later | earlier

pub view ShiftDialog(draft: Draw, session: Moment, on.close) {
  var is_rest_of_day = true
  live games = draft.in_order()
    .filter(game => not draft.is_played(game.number) and is_moved(game, session, @is_rest_of_day))
  live decision = calls.deciding_on(@games)

  fn shift(minutes: ShiftMinutes, direction: Direction) {
    await Server.drafting.shift(@decision.seen, minutes, direction == :earlier)
    await on.close()
  }

  <dialog.Dialog aria-label="Shift games" on.close={on.close()}>
    <form on.submit={await shift(form)}>
      <FocusedHeading>"Shift the {rink_time.clock(session)} games"</FocusedHeading>
      <div class="fields">
        <Field label="Minutes" name="minutes" type="number" value="15" required/>
        <label>
          "Direction"
          <select name="direction" value="later">
            <option value="later">"Later"</option>
            <option value="earlier">"Earlier"</option>
          </select>
        </label>
      </div>
      <label>
        <input type="checkbox" checked={edit @is_rest_of_day}/>"And the rest of that day's games"
      </label>
      <p class="muted">
        "This moves {words.games(@games.map(game => Int(game.number)))} in the draft."
      </p>
      <footer>
        <button type="button" on.click={on.close()}>"Cancel"</button>
        <button class="primary">"Shift in draft"</button>
      </footer>
    </form>
  </dialog.Dialog>
}

fn is_moved(game: Game, session: Moment, is_rest_of_day: Bool) -> Bool {
  if not is_rest_of_day { return game.start == session }
  game.start >= session and rink_time.local(game.start).date == rink_time.local(session).date
}
