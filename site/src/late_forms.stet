// Giving a game a late finish or a new start, and confirming the delays that it causes.
import calls { Seen }
import time
import widgets/toasts
import ../../share/draw { strip_letter }
import ../../share/fixture { Fixture }
import ../../share/rink_time
import ../../src/moving { Move }
import ../../src/new_start { Moves }
import ../../src/running_late { Ending, Overrun }
import ./layout { ChangeList, Field, FocusedHeading }

// ## Choosing a time

// `children` say what the time is for.
pub view TimeForm(label: Str, children: view(), on.choose: time.TimeOfDay, on.close) {
  fn choose(typed: time.TimeOfDay) { await on.choose(typed) }

  <form on.submit={await choose(form)}>
    <hgroup>children()</hgroup>
    <Field label={label} name="typed" type="time" data-never-store="" autofocus required/>
    <footer>
      <button type="button" on.click={on.close()}>"Cancel"</button>
      <button class="primary">"See the delays"</button>
    </footer>
  </form>
}

// ## Confirming the moves

// What the organizer chose, and what the server said that it would publish.
pub type Proposal = late_finish(Ending, Overrun) | new_start(time.TimeOfDay, Moves)

pub fn read_late_finish(seen: Seen<Fixture>, ending: Ending) -> Proposal {
  :late_finish(ending, await Server.running_late.preview(seen, ending))
}

pub fn read_new_start(seen: Seen<Fixture>, start: time.TimeOfDay) -> Proposal {
  :new_start(start, await Server.new_start.preview(seen, start))
}

fn Proposal.read_again(self, seen: Seen<Fixture>) -> Proposal {
  match self {
    :late_finish(ending, _) => await read_late_finish(seen, ending)
    :new_start(start, _) => await read_new_start(seen, start)
  }
}

// allow(unchecked-edit): no refresh changes a proposal, but only a refusal that she's shown.
fn Proposal.publish(self, seen: Seen<Fixture>) {
  match self {
    :late_finish(ending, overrun) =>
      await Server.running_late.confirm(seen, ending, Seen.of(overrun.delays))
    :new_start(start, moves) => await Server.new_start.confirm(seen, start, Seen.of(moves))
  }
}

// The list stays still while she reads it. If it has changed by the time that she confirms, the
// server refuses, and she's shown the new one.
pub view ConfirmForm(seen: Seen<Fixture>, first_read: Proposal, on.close) {
  var proposal = first_read

  fn confirm() {
    await @proposal.publish(seen) catch refusal {
      if refusal.code == "changed_elsewhere" { @proposal = await @proposal.read_again(seen) }
      fail refusal
    }

    toasts.show("Published", kind: :success)
    await on.close()
  }

  <form on.submit={await confirm()}>
    match @proposal {
      :late_finish(ending, overrun) => <LateFinishSummary
        number={seen.value.number}
        ending={ending}
        overrun={overrun}
      />
      :new_start(_, moves) => <NewStartSummary moves={moves}/>
    }
    <footer>
      <button type="button" on.click={on.close()}>"Cancel"</button>
      <button class="primary">"Confirm"</button>
    </footer>
  </form>
}

view LateFinishSummary(number: Int, ending: Ending, overrun: Overrun) {
  <FocusedHeading>
    match ending {
      :until(_) => "Game {number} runs until {rink_time.clock(overrun.finish)}"
      :just_now(_) => "Game {number} finished at {rink_time.clock(overrun.finish)}"
    }
  </FocusedHeading>
  if overrun.delays.is_empty() {
    <p>"No game has to move, so nothing will be sent."</p>
  } else {
    <ChangeList changes={overrun.delays.map(old_and_new)}/>
    <p class="muted">
      "This is published at once, and mailed to the teams that could be in these games. It publishes nothing from the draft."
    </p>
  }
}

view NewStartSummary(moves: Moves) {
  <hgroup>
    <FocusedHeading>
      "Game {moves.own.number} starts at {rink_time.clock(moves.own.start)}"
    </FocusedHeading>
    <p>{old_and_new(moves.own)}</p>
  </hgroup>
  if moves.delays.is_empty() {
    <p>"No other game has to move."</p>
  } else {
    <ChangeList changes={moves.delays.map(old_and_new)}/>
  }
  <p class="muted">
    "This is published at once, and mailed to each team that it could affect. It publishes nothing from the draft."
  </p>
}

fn old_and_new(move: Move) -> Text {
  is_same_day = rink_time.local(move.was).date == rink_time.local(move.start).date
  start = if is_same_day {
    rink_time.clock(move.start)
  } else {
    rink_time.day_and_clock(move.start)
  }

  "Game {move.number} on strip {strip_letter(move.strip)} moves from {rink_time.day_and_clock(move.was)} to {start}."
}
