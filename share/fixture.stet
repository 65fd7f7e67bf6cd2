// A game whose two teams are known, as it was when the organizer chose to record its result.
import ./draw { Draw, Game, Result }
import ./team { TeamId }

pub data Fixture { key number: Int, red: TeamId, yellow: TeamId, result: Result? }

// Returns none while the game is waiting for another's result.
pub fn fixture_of(draw: Draw, game: Game) -> Fixture? {
  Fixture {
    number: game.number,
    red: try draw.team_in(game.red),
    yellow: try draw.team_in(game.yellow),
    result: draw.results.get(game.number),
  }
}
