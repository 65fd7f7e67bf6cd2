// The dialogs that add a game to the draft, and change or remove one.
import calls
import editing { Draft }
import widgets/dialog
import ../../share/draw { Entrant, Game, Strip, strip_letter }
import ../../share/game_form { GameForm }
import ../../share/rink_time
import ../../share/tournament { Tournament, code_of }
import ../../src/drafting
import ./game_card { brackets_of }
import ./ice_board { strips_of }
import ./layout { Field }

pub data Slot { start: Moment, strip: Strip }

pub view NewGameDialog(shown: Tournament, slot: Slot, on.close) {
  var draft = Draft<GameForm>.blank().preset((edit typed) => typed.set(blank_form(slot)))

  <dialog.Dialog aria-label="New game" on.close={on.close()}>
    <form
      edits={edit @draft}
      key={slot}
      on.submit={
        await Server.drafting.add_game(form)
        on.close()
      }
    >
      <h2>"New game"</h2>
      <GameFields shown={shown} number={none} typed={edit @draft}/>
      <footer>
        <button type="button" on.click={on.close()}>"Cancel"</button>
        <button class="primary">"Add to draft"</button>
      </footer>
    </form>
  </dialog.Dialog>
}

fn blank_form(slot: Slot) -> GameForm {
  start = rink_time.local(slot.start)
  GameForm { date: start.date, time: start.time, strip: slot.strip, red: "", yellow: "" }
}

pub view GameDialog(shown: Tournament, game: Game, on.close) {
  live decision = calls.deciding_on(game)
  var draft = Draft.of(GameForm(game))

  <dialog.Dialog aria-label="Edit game" on.close={on.close()}>
    <form
      edits={edit @draft}
      key={game.number}
      on.submit={
        await Server.drafting.update_game(game.number, form)
        on.close()
      }
    >
      <h2>"Game {game.number}"</h2>
      <GameFields shown={shown} number={game.number} typed={edit @draft}/>
      <footer>
        <button
          type="button"
          class="ghost danger apart"
          on.click={
            if await dialog.confirm(
              "Remove game {game.number} from the draft?",
              accept: "Remove",
              is_destructive: true,
            ) {
              await Server.drafting.remove_game(@decision.seen)
              await on.close()
            }
          }
        >
          "Remove game"
        </button>
        <button type="button" on.click={on.close()}>"Cancel"</button>
        <button class="primary">"Save to draft"</button>
      </footer>
    </form>
  </dialog.Dialog>
}

view GameFields(shown: Tournament, number: Int?, edit typed: Draft<GameForm>) {
  <div class="fields">
    <EntrantField label="Red stones" shown={shown} number={number} code={edit @typed.red}/>
    <EntrantField label="Yellow stones" shown={shown} number={number} code={edit @typed.yellow}/>
  </div>
  <div class="fields">
    <Field label="Date" type="date" value={edit @typed.date} required/>
    <Field label="Time" type="time" value={edit @typed.time} required/>
    <label>
      "Strip"
      <select value={edit @typed.strip}>
        for strip in strips_of(shown.draw) {
          <option value="{strip}">{strip_letter(strip)}</option>
        }
      </select>
    </label>
  </div>
  <div class="fields">
    <Field label="Bracket" value={edit @typed.bracket} placeholder="Consolation" list="brackets"/>
    <Field label="Title" value={edit @typed.title} placeholder="Final"/>
  </div>
  <datalist id="brackets">
    for name in brackets_of(shown.draw) { <option value={name}></option> }
  </datalist>
}

// The entrants that have no game yet come first, since one of them is nearly always wanted.
view EntrantField(label: Str, shown: Tournament, number: Int?, edit code: Draft<Text>) {
  live choices = entrants_for(shown, number)
  live placed = Set.of(
    shown.draw.games.values()
      .filter(game => game.number != number)
      .flat_map(game => [game.red, game.yellow])
  )

  <div>
    <label>
      {label}
      <select value={edit @code} required>
        <option value="">"Choose…"</option>
        for is_placed in [false, true] {
          <optgroup label={if is_placed { "Already in another game" } else { "Without a game" }}>
            for entrant in @choices if @placed.has(entrant) == is_placed key entrant {
              <option value={code_of(entrant)}>{shown.as_drawn(entrant)}</option>
            }
          </optgroup>
        }
      </select>
    </label>
  </div>
}

fn entrants_for(shown: Tournament, number: Int?) -> List<Entrant> {
  teams = shown.teams_by_name()
  feeders = shown.draw.games.values().map(game => game.number).sorted()
  teams.map(team => Entrant.team(team.id))
    + feeders
      .filter(feeder => feeder < (number else Int.max_value()))
      .flat_map(feeder => [Entrant.winner_of(feeder), Entrant.loser_of(feeder)])
}
