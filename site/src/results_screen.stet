// Where the organizer records results.
import calls { Seen }
import time
import widgets/dialog
import ../../share/draw { Game, Score, Side }
import ../../share/fixture { Fixture, fixture_of }
import ../../share/rink_time
import ../../share/tournament { Tournament, time_and_place }
import ../../src/notice_board
import ../../src/results
import ../../src/running_late { Ending }
import ./game_card { GameCard, Stone }
import ./late_forms { ConfirmForm, Proposal, TimeForm }
import ./layout { FocusedHeading, OrganizerLayout }
import ./page_clock

view ResultsScreen() at "/organize/results" in OrganizerLayout {
  live shown = await Server.notice_board.published()
  live known = @shown.draw.in_order().filter(game => fixture_of(@shown.draw, game) is not none)
  live unplayed = @known.filter(game => not @shown.draw.is_played(game.number))
  live played = @known.filter(game => @shown.draw.is_played(game.number)).reversed()
  var open_number: Int? = none

  <title>"Results"</title>
  <hgroup>
    <h1>"Results"</h1>
    <p>"{@played.size} of {@shown.draw.games.size.with_noun("game", "games")} played"</p>
  </hgroup>
  if @known.is_empty() {
    <p class="empty">"Games will be listed here once the draw is published."</p>
  }
  for (heading, games) in [
    ("Waiting for a score", @unplayed.filter(game => game.start <= page_clock.now)),
    ("Coming up", @unplayed.filter(game => game.start > page_clock.now)),
    ("Played", @played),
  ]
      if not games.is_empty()
      key heading {
    <section aria-label={heading}>
      <h2>{heading}</h2>
      <div class="cards">
        for game in games {
          <GameCard shown={@shown} game={game} is_dated>
            <button
              class="link cover"
              aria-label="Result of game {game.number}"
              on.click={@open_number = game.number}
            >
              if @shown.draw.is_played(game.number) {
                "Correct"
              } else if game.start <= page_clock.now {
                "Enter score"
              } else {
                "New start or walkover"
              }
            </button>
          </GameCard>
        }
      </div>
    </section>
  }
  if @known.first_where(game => game.number == @open_number) is some(game)
      and fixture_of(@shown.draw, game) is some(fixture) {
    <ResultDialog shown={@shown} game={game} fixture={fixture} on.close={@open_number = none}/>
  }
}

type Step = score | finish | start | confirm(Proposal)

view ResultDialog(shown: Tournament, game: Game, fixture: Fixture, on.close) {
  live decision = calls.deciding_on(fixture)
  var step = Step.score

  fn propose_finish(ending: Ending) {
    proposal = await late_forms.read_late_finish(@decision.seen, ending)
    @step = :confirm(proposal)
  }

  fn propose_start(start: time.TimeOfDay) {
    proposal = await late_forms.read_new_start(@decision.seen, start)
    @step = :confirm(proposal)
  }

  <dialog.Dialog aria-label="Result" on.close={on.close()}>
    match @step {
      :score => <ScoreForm
        shown={shown}
        game={game}
        seen={@decision.seen}
        on.late={@step = :finish}
        on.new_start={@step = :start}
        on.just_finished={await propose_finish(:just_now(value))}
        on.close={on.close()}
      />
      :finish => <TimeForm
        label="New finish"
        on.choose={await propose_finish(:until(value))}
        on.close={on.close()}
      >
        <h2>"Game {game.number} is running late"</h2>
        <p>"{shown.pairing(game)}, down to finish at {rink_time.clock(shown.draw.end_of(game))}"</p>
      </TimeForm>
      :start => <TimeForm
        label="New start"
        on.choose={await propose_start(value)}
        on.close={on.close()}
      >
        <h2>"A new start for game {game.number}"</h2>
        <p>"{shown.pairing(game)}, down for {time_and_place(game)}"</p>
      </TimeForm>
      :confirm(proposal) => <ConfirmForm
        seen={@decision.seen}
        first_read={proposal}
        on.close={on.close()}
      />
    }
  </dialog.Dialog>
}

type Finished = on_time | just_now

view ScoreForm(
  shown: Tournament,
  game: Game,
  seen: Seen<Fixture>,
  on.late,
  on.new_start,
  on.just_finished: Score,
  on.close,
) {
  live fixture = seen.value
  live is_time_up = @fixture.result is none and shown.draw.end_of(game) <= page_clock.now

  fn save(score: Score, finished: Finished?) {
    if finished == :just_now {
      await on.just_finished(score)
    } else {
      await Server.results.record(seen, score)
      await on.close()
    }
  }

  // allow(unchecked-edit): `seen` has the score that the fields start from.
  <form on.submit={await save(form)}>
    <hgroup>
      <FocusedHeading>"Game {game.number}"</FocusedHeading>
      <p>{time_and_place(game)}</p>
    </hgroup>
    if game.start <= page_clock.now {
      <div class="fields">
        <ScoreField
          side={:red}
          team={shown.team_name(@fixture.red)}
          name="red"
          value={shots(@fixture, :red)}
        />
        <ScoreField
          side={:yellow}
          team={shown.team_name(@fixture.yellow)}
          name="yellow"
          value={shots(@fixture, :yellow)}
        />
      </div>
      if @is_time_up {
        <fieldset>
          <legend>"When did it finish?"</legend>
          <label>
            <input type="radio" name="finished" value="on_time" required/>
            "On time, by {rink_time.clock(shown.draw.end_of(game))}"
          </label>
          <label><input type="radio" name="finished" value="just_now" required/>"Just now"</label>
        </fieldset>
      }
    } else {
      <p>"This game hasn't started, so it can't have a score yet."</p>
    }
    if @fixture.result is none {
      <div class="row">
        <button type="button" class="small" on.click={on.new_start()}>"New start…"</button>
        if game.start <= page_clock.now {
          <button type="button" class="small" on.click={on.late()}>"Running late…"</button>
        }
      </div>
    }
    <div class="row">
      for side in Side.all {
        <button
          type="button"
          class="small"
          on.click={
            await Server.results.give_walkover(seen, side)
            await on.close()
          }
        >
          "Walkover to {shown.name_of(game.entrant(side))}"
        </button>
      }
    </div>
    <footer>
      if @fixture.result is not none {
        <button
          type="button"
          class="ghost danger apart"
          on.click={
            await Server.results.take_back(seen)
            await on.close()
          }
        >
          "Take back result"
        </button>
      }
      <button type="button" on.click={on.close()}>"Cancel"</button>
      if game.start <= page_clock.now { <button class="primary">"Save score"</button> }
    </footer>
  </form>
}

view ScoreField(side: Side, team: Str, ...input) {
  <div>
    <label>
      <span class="row"><Stone side={side}/>{team}</span>
      <input type="number" min="0" max="99" required .../>
    </label>
  </div>
}

fn shots(fixture: Fixture, side: Side) -> Text {
  score = fixture.result?.score else return ""
  "{score.shots(side)}"
}
