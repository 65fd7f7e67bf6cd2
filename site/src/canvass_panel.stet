// The draft's games that need their teams to agree, and what each team has said.
import calls
import ../../share/rink_time
import ../../src/asking { Canvass, EarlyGame, TeamStatus }

pub view CanvassPanel(canvass: Canvass) {
  live decision = calls.deciding_on(canvass.unasked)
  live team_count = Set.of(canvass.unasked.map(question => question.team)).size

  <div class="card stack" role="group" aria-label="Requests">
    <h2>"Needs the teams' agreement"</h2>
    for game in canvass.games { <GameAnswers game={game}/> }
    if @team_count > 0 {
      <form class="row" on.submit={await Server.asking.ask(@decision.seen, form)}>
        <div>
          <input
            name="note"
            aria-label="Note to the captains"
            placeholder="Note to the captains (optional)"
          />
        </div>
        <button class="primary">"Ask {@team_count.with_noun("team", "teams")}"</button>
      </form>
    }
  </div>
}

view GameAnswers(game: EarlyGame) {
  live decision = calls.deciding_on((game.number, game.start))
  live agreed_count = game.teams.count(team => team.answer == :accepted)

  <div class="early">
    <div class="row">
      <h3>"Game {game.number} at {rink_time.day_and_clock(game.start)}"</h3>
      <span class="muted tally">"{why(game)} · {@agreed_count} of {game.teams.size} agreed"</span>
      if game.is_changed {
        <button
          class="ghost small end"
          aria-label="Undo the change to game {game.number}"
          on.click={await Server.asking.withdraw(@decision.seen)}
        >
          "Undo"
        </button>
      }
    </div>
    <ul class="answers">
      for team in game.teams { <TeamAnswer team={team}/> }
    </ul>
  </div>
}

fn why(game: EarlyGame) -> Text {
  was = game.was else return "A new game"
  if game.start < was { "{rink_time.span(was - game.start)} earlier" } else { "Different teams" }
}

view TeamAnswer(team: TeamStatus) {
  <li>
    <b>{team.name}</b>
    " "
    match team.answer {
      some(:accepted) => <span class="status success">"Accepted by {team.answered_by}"</span>
      some(:declined) => <span class="status danger">"Declined by {team.answered_by}"</span>
      _ if not team.has_captain => <a class="status danger" href="/organize/entries">
        "Has no captain to ask"
      </a>
      some(:waiting) => <span class="status warning">"Waiting"</span>
      none => <span class="status">"Not asked yet"</span>
    }
    if not team.reason.is_blank() { " " <q>{team.reason}</q> }
  </li>
}
