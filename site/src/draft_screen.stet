// Where the organizer drafts the draw, and sees its clashes.
import icons { Icon }
import ../../share/draw { Draw, strip_letter }
import ../../share/rink_time
import ../../src/asking
import ../../src/drafting { Desk }
import ../../src/publishing
import ./canvass_panel { CanvassPanel }
import ./game_card { GameCard }
import ./game_editor { GameDialog, NewGameDialog, Slot }
import ./ice_board { IceBoard }
import ./lay_out_form { LayOutForm }
import ./layout { OrganizerLayout }
import ./publish_panel { PublishPanel }
import ./shift_dialog { ShiftDialog }

type OpenDialog = new_game(Slot) | game(Int) | shift(Moment)

view DraftScreen() at "/organize" in OrganizerLayout {
  live desk = await Server.drafting.desk()
  live preview = await Server.publishing.preview()
  live canvass = await Server.asking.canvass()
  live shown = @desk.tournament
  live draft = @shown.draw
  var open: OpenDialog? = none

  <title>"Draft"</title>
  <header>
    <hgroup>
      <h1>"Draft"</h1>
      <p>
        "{@draft.games.size.with_noun("game", "games")}. "
        if @preview.has_changes or @preview.is_first {
          "Only organizers see this."
        } else {
          "It's all published."
        }
      </p>
    </hgroup>
    <button
      disabled={@shown.teams.size < 2}
      on.click={@open = :new_game(next_slot(@draft, Clock.now()))}
    >
      <Icon name={icons.plus}/>
      "Add game"
    </button>
  </header>
  if @shown.teams.size < 2 {
    <p class="empty">
      <span>"A draw needs teams. " <a href="/organize/entries">"Enter them first"</a> "."</span>
    </p>
  } else if @draft.games.is_empty() {
    <LayOutForm team_count={@shown.teams.size} timing={@draft.timing}/>
  } else {
    <ClashReport desk={@desk}/>
  }
  if not @canvass.games.is_empty() and @desk.clash_count == 0 { <CanvassPanel canvass={@canvass}/> }
  if @preview.has_changes and not (@preview.is_first and @draft.games.is_empty()) {
    <PublishPanel preview={@preview} draft={@draft}/>
  }
  <IceBoard draw={@draft}>
    view game(next) {
      <GameCard shown={@shown} game={next} class.clashing={@desk.clashing_games.has(next.number)}>
        if not @preview.is_first and @preview.changed_games.has(next.number) {
          <span class="badge warning">"Changed"</span>
        }
        if not @draft.is_played(next.number) {
          <button
            class="link cover"
            aria-label="Edit game {next.number}"
            on.click={@open = :game(next.number)}
          >
            "Edit"
          </button>
        }
      </GameCard>
    }
    view controls(start) {
      if @draft.games.any((number, game) => game.start == start and not @draft.is_played(number)) {
        <button
          class="link"
          aria-label="Shift the games at {rink_time.day_and_clock(start)}"
          on.click={@open = :shift(start)}
        >
          "Shift"
        </button>
      }
    }
    view vacancy(start, strip) {
      <button
        class="plain vacancy"
        aria-label="Add a game on strip {strip_letter(strip)}, {rink_time.day_and_clock(start)}"
        on.click={@open = :new_game(Slot { start, strip })}
      >
        <Icon name={icons.plus}/>
      </button>
    }
  </IceBoard>
  match @open {
    some(:new_game(slot)) => <NewGameDialog shown={@shown} slot={slot} on.close={@open = none}/>
    some(:game(number)) if @draft.games.get(number) is some(game) => <GameDialog
      shown={@shown}
      game={game}
      on.close={@open = none}
    />
    some(:shift(start)) => <ShiftDialog draft={@draft} session={start} on.close={@open = none}/>
    else => {}
  }
}

// Suggests the next strip beside the last game, or else a new session after it.
fn next_slot(draft: Draw, now: Moment) -> Slot {
  last = draft.in_order().last() else return Slot { start: now.round_up(24h) + 9h, strip: 1 }
  if last.strip < draft.timing.strips { return Slot { start: last.start, strip: last.strip + 1 } }
  Slot { start: draft.end_of(last) + draft.rest(), strip: 1 }
}

view ClashReport(desk: Desk) {
  live rest = rink_time.span(desk.tournament.draw.rest())

  if desk.clash_count == 0 {
    <p class="verdict success" role="status">
      <Icon name={icons.shield_check}/>
      <span>
        "No clashes. Whoever wins, no strip has two games at once, and every team gets {@rest} of rest."
      </span>
    </p>
  } else {
    <div class="verdict danger" role="status">
      <Icon name={icons.triangle_alert}/>
      <div>
        <strong>
          "{desk.clash_count.with_noun("clash", "clashes")} to sort out before you can publish"
        </strong>
        <ul class="clashes">
          for i, clash in desk.clashes key i { <li>{clash}</li> }
          if desk.clash_count > desk.clashes.size {
            <li>"And {desk.clash_count - desk.clashes.size} more."</li>
          }
        </ul>
      </div>
    </div>
  }
}
