// When a team plays next, and when it plays after that if it wins or loses.
import ./clashes { is_safe }
import ./draw { Draw, Entrant, Game, Side }
import ./paths { Outcomes, could_play, has_a_path, plays_in, team_on }
import ./team { TeamId }

// `side` is the team's in its next game. After that, none means that it has no more games.
pub data Outlook { next: Game, side: Side, if_win: Game?, if_lose: Game? }

pub fn outlook_for(draw: Draw, team: TeamId) -> Outlook? {
  next = try next_game(draw, team)
  side = if draw.team_in(next.red) == team { Side.red } else { Side.yellow }
  Outlook {
    next,
    side,
    if_win: next_game(draw.supposing(next, side), team),
    if_lose: next_game(draw.supposing(next, side.other()), team),
  }
}

pub fn next_game(draw: Draw, team: TeamId) -> Game? {
  claim if result is some(next) {
    draw.games.get(next.number) == next
      and is_ahead(draw, team, next)
      and is_first(draw, team, next)
  } else {
    every _, game in draw.games { not is_ahead(draw, team, game) }
  }

  games_ahead(draw, team).min_by(game => game.start)
}

// The games that the team could still play.
pub fn games_ahead(draw: Draw, team: TeamId) -> List<Game> {
  draw.games.values()
    .filter(game => not draw.is_played(game.number) and could_play(draw, team, game))
}

spec fn is_ahead(draw: Draw, team: TeamId, game: Game) -> Bool {
  not draw.results.has(game.number) and has_a_path(draw, team, game)
}

pub spec fn is_first(draw: Draw, team: TeamId, next: Game) -> Bool {
  every _, game in draw.games { next.start <= game.start or not is_ahead(draw, team, game) }
}

// The harm would be to send a team to a game that turns out not to be theirs. In a safe draw, the
// first game that a team could play is one that it plays whatever happens.
pub proof fn the_next_game_is_certain(
  draw: Draw,
  team: TeamId,
  next: Game,
  one: Outcomes,
  other: Outcomes,
) {
  require is_safe(draw) and draw.games.get(next.number) == next and is_first(draw, team, next)
  require plays_in(draw, one, team, next)
  claim plays_in(draw, other, team, next)

  entrant = if team_on(draw, one, next.red) == team { next.red } else { next.yellow }
  way_is_settled(draw, team, next, entrant, one, other)
}

// Each game on the team's way to `game` is earlier, so it must have been played.
proof fn way_is_settled(
  draw: Draw,
  team: TeamId,
  game: Game,
  entrant: Entrant,
  one: Outcomes,
  other: Outcomes,
) {
  require is_safe(draw) and draw.games.get(game.number) == game and is_first(draw, team, game)
  require (entrant == game.red or entrant == game.yellow) and team_on(draw, one, entrant) == team
  decreases game.number
  claim team_on(draw, other, entrant) == team

  if draw.games.get(entrant.feeder()) is some(feeder) {
    prove feeder.start < game.start and plays_in(draw, one, team, feeder)
    if team_on(draw, one, feeder.red) == team {
      way_is_settled(draw, team, feeder, feeder.red, one, other)
    }

    if team_on(draw, one, feeder.yellow) == team {
      way_is_settled(draw, team, feeder, feeder.yellow, one, other)
    }
  }
}

// The games that the team has played, in order, and whether it won each.
pub fn history_of(draw: Draw, team: TeamId) -> List<(Game, Bool)> {
  draw.in_order().filter_map(game => {
    winner = (try draw.results.get(game.number)).winner
    side = try Side.all.first_where(side => draw.team_in(game.entrant(side)) == team)
    some((game, side == winner))
  })
}
