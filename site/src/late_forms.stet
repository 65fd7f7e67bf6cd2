// Giving a game a late finish or a new start, and confirming the delays that it causes.
import calls { Seen }
import time
import widgets/toasts
import ../../share/draw { Game, strip_letter }
import ../../share/fixture { Fixture }
import ../../share/rink_time
import ../../share/tournament { Tournament, time_and_place }
import ../../src/moving { Move }
import ../../src/new_start { Moves }
import ../../src/running_late { Ending, Overrun }
import ./layout { Field }
import ./publish_panel { ChangeList }

pub view FinishForm(shown: Tournament, game: Game, on.choose: time.TimeOfDay, on.close) {
  fn choose(finish: time.TimeOfDay) { await on.choose(finish) }

  <form on.submit={await choose(form)}>
    <hgroup>
      <h2>"Game {game.number} is running late"</h2>
      <p>"{shown.pairing(game)}, down to finish at {rink_time.clock(shown.draw.end_of(game))}"</p>
    </hgroup>
    <Field label="New finish" name="finish" type="time" data-never-store="" autofocus required/>
    <footer>
      <button type="button" on.click={on.close()}>"Cancel"</button>
      <button class="primary">"See the delays"</button>
    </footer>
  </form>
}

// The list stays still while she reads it. If it has changed by the time that she confirms, the
// server refuses, and she's shown the new one.
pub view DelaysForm(seen: Seen<Fixture>, ending: Ending, first_read: Overrun, on.close) {
  var overrun = first_read
  live finish = rink_time.clock(@overrun.finish)

  fn confirm() {
    // allow(unchecked-edit): no refresh changes the list, but only a refusal that she's shown.
    await Server.running_late.confirm(seen, ending, Seen.of(@overrun.delays)) catch refusal {
      if refusal.code == "changed_elsewhere" {
        @overrun = await Server.running_late.preview(seen, ending)
      }

      fail refusal
    }

    toasts.show("Published", kind: :success)
    await on.close()
  }

  <form on.submit={await confirm()}>
    // The focus starts here, so that pressing Enter twice doesn't confirm the list unread.
    <h2 tabindex="-1" autofocus>
      match ending {
        :until(_) => "Game {seen.value.number} runs until {@finish}"
        :just_now(_) => "Game {seen.value.number} finished at {@finish}"
      }
    </h2>
    if @overrun.delays.is_empty() {
      <p>"No game has to move, so nothing will be sent."</p>
    } else {
      <ChangeList changes={@overrun.delays.map(old_and_new)}/>
      <p class="muted">
        "This is published at once, and mailed to the teams that could be in these games. It publishes nothing from the draft."
      </p>
    }
    <footer>
      <button type="button" on.click={on.close()}>"Cancel"</button>
      <button class="primary">"Confirm"</button>
    </footer>
  </form>
}

pub view StartForm(shown: Tournament, game: Game, on.choose: time.TimeOfDay, on.close) {
  fn choose(start: time.TimeOfDay) { await on.choose(start) }

  <form on.submit={await choose(form)}>
    <hgroup>
      <h2>"A new start for game {game.number}"</h2>
      <p>"{shown.pairing(game)}, down for {time_and_place(game)}"</p>
    </hgroup>
    <Field label="New start" name="start" type="time" data-never-store="" autofocus required/>
    <footer>
      <button type="button" on.click={on.close()}>"Cancel"</button>
      <button class="primary">"See the delays"</button>
    </footer>
  </form>
}

// This list stays still too, and the focus starts on its heading, as in DelaysForm.
pub view MovesForm(seen: Seen<Fixture>, start: time.TimeOfDay, first_read: Moves, on.close) {
  var moves = first_read

  fn confirm() {
    // allow(unchecked-edit): no refresh changes the list, but only a refusal that she's shown.
    await Server.new_start.confirm(seen, start, Seen.of(@moves)) catch refusal {
      if refusal.code == "changed_elsewhere" {
        @moves = await Server.new_start.preview(seen, start)
      }

      fail refusal
    }

    toasts.show("Published", kind: :success)
    await on.close()
  }

  <form on.submit={await confirm()}>
    <hgroup>
      <h2 tabindex="-1" autofocus>
        "Game {@moves.own.number} starts at {rink_time.clock(@moves.own.start)}"
      </h2>
      <p>{old_and_new(@moves.own)}</p>
    </hgroup>
    if @moves.delays.is_empty() {
      <p>"No other game has to move."</p>
    } else {
      <ChangeList changes={@moves.delays.map(old_and_new)}/>
    }
    <p class="muted">
      "This is published at once, and mailed to each team that it could affect. It publishes nothing from the draft."
    </p>
    <footer>
      <button type="button" on.click={on.close()}>"Cancel"</button>
      <button class="primary">"Confirm"</button>
    </footer>
  </form>
}

fn old_and_new(move: Move) -> Text {
  is_same_day = rink_time.local(move.was).date == rink_time.local(move.start).date
  start = if is_same_day {
    rink_time.clock(move.start)
  } else {
    rink_time.day_and_clock(move.start)
  }

  "Game {move.number} on strip {strip_letter(move.strip)} moves from {rink_time.day_and_clock(move.was)} to {start}."
}
