// When a team plays next, and when it plays after that if it wins or loses.
import ./clashes { is_safe }
import ./draw { Draw, Entrant, Game, Games, Side }
import ./paths { Outcomes, could_play, has_a_path, plays_in, red_wins, settled_team, team_on }
import ./team { TeamId }

// `side` is the team's in its next game. After that, none means that it has no more games.
pub data Outlook { next: Game, side: Side, if_win: Game?, if_lose: Game? }

pub fn outlook_for(draw: Draw, team: TeamId) -> Outlook? {
  claim (result is none) == every _, game in draw.games { not is_ahead(draw, team, game) }
  claim if result is some(shown) and is_safe(draw) {
    every path: Outcomes { comes_true(draw, path, team, shown) }
  }

  next = try next_game(draw, team)
  side = if draw.team_in(next.red) == team { Side.red } else { Side.yellow }
  (won, lost) = (draw.supposing(next, side), draw.supposing(next, side.other()))
  shown = Outlook { next, side, if_win: next_game(won, team), if_lose: next_game(lost, team) }
  prove every path: Outcomes {
    if is_safe(draw) { comes_true(draw, path, team, shown) }
  } by {
    the_side_is_right(draw, path, team, shown.next, side)
    the_game_after_is_right(draw, won, path, team, shown.next, shown.if_win)
    the_game_after_is_right(draw, lost, path, team, shown.next, shown.if_lose)
  }

  shown
}

// What a captain relies on. On this path the team plays `next` first, on that side, and then the
// game that it was shown for the way that one goes.
spec fn comes_true(draw: Draw, path: Outcomes, team: TeamId, shown: Outlook) -> Bool {
  next = shown.next
  has_won = team_on(draw, path, :winner_of(next.number)) == team
  is_soonest(draw, path, team, next, apart_from: 0)
    and team_on(draw, path, if shown.side == :red { next.red } else { next.yellow }) == team
    and is_soonest(
      draw,
      path,
      team,
      if has_won { shown.if_win } else { shown.if_lose },
      apart_from: next.number,
    )
}

// Whether `shown` is the soonest game that the team still plays on this path, or none if it has no
// more.
spec fn is_soonest(
  draw: Draw,
  path: Outcomes,
  team: TeamId,
  shown: Game?,
  apart_from: Int,
) -> Bool {
  (if shown is some(game) {
    draw.games.get(game.number) == game
      and game.number != apart_from
      and is_to_come(draw, path, team, game)
  })
    and every number, other in draw.games {
      if number != apart_from and is_to_come(draw, path, team, other) {
        shown is some(game) and game.start <= other.start
      }
    }
}

spec fn is_to_come(draw: Draw, path: Outcomes, team: TeamId, game: Game) -> Bool {
  not draw.results.has(game.number) and plays_in(draw, path, team, game)
}

pub fn next_game(draw: Draw, team: TeamId) -> Game? {
  claim is_next(draw, team, result)

  games_ahead(draw, team).min_by(game => game.start)
}

// The games that the team could still play.
pub fn games_ahead(draw: Draw, team: TeamId) -> List<Game> {
  draw.games.values()
    .filter(game => not draw.is_played(game.number) and could_play(draw, team, game))
}

spec fn is_next(draw: Draw, team: TeamId, found: Game?) -> Bool {
  if found is some(next) {
    draw.games.get(next.number) == next
      and is_ahead(draw, team, next)
      and is_first(draw, team, next)
  } else {
    every _, game in draw.games { not is_ahead(draw, team, game) }
  }
}

pub spec fn is_ahead(draw: Draw, team: TeamId, game: Game) -> Bool {
  not draw.results.has(game.number) and has_a_path(draw, team, game)
}

pub spec fn is_first(draw: Draw, team: TeamId, next: Game) -> Bool {
  every _, game in draw.games { next.start <= game.start or not is_ahead(draw, team, game) }
}

// The harm would be to send a team to a game that turns out not to be theirs. In a safe draw, the
// first game that a team could play is one that it plays whatever happens.
pub proof fn the_next_game_is_certain(
  draw: Draw,
  team: TeamId,
  next: Game,
  one: Outcomes,
  other: Outcomes,
) {
  require is_safe(draw) and draw.games.get(next.number) == next and is_first(draw, team, next)
  require plays_in(draw, one, team, next)
  claim plays_in(draw, other, team, next)

  next_is_settled(draw, team, next, other)
}

// This is all that these proofs need of a safe draw, and supposing a result doesn't change it.
spec fn feeders_come_first(games: Games) -> Bool {
  every _, game in games {
    every number, feeder in games {
      if game.red.feeder() == number or game.yellow.feeder() == number { feeder.start < game.start }
    }
  }
}

proof fn next_is_settled(draw: Draw, team: TeamId, next: Game, path: Outcomes) {
  require feeders_come_first(draw.games) and draw.games.get(next.number) == next
  require is_first(draw, team, next) and has_a_path(draw, team, next)
  claim settled_team(draw, next.red) == team or settled_team(draw, next.yellow) == team
  claim plays_in(draw, path, team, next)

  prove every one: Outcomes {
    if plays_in(draw, one, team, next) {
      settled_team(draw, next.red) == team or settled_team(draw, next.yellow) == team
    }
  } by {
    way_is_settled(
      draw,
      team,
      next,
      if team_on(draw, one, next.red) == team { next.red } else { next.yellow },
      one,
    )
  }

  paths.a_settled_team_is_certain(draw, path, next.red)
  paths.a_settled_team_is_certain(draw, path, next.yellow)
}

// Each game on the team's way to `game` is earlier, so it must have been played.
proof fn way_is_settled(draw: Draw, team: TeamId, game: Game, entrant: Entrant, path: Outcomes) {
  require feeders_come_first(draw.games)
    and draw.games.get(game.number) == game
    and is_first(draw, team, game)
  require (entrant == game.red or entrant == game.yellow) and team_on(draw, path, entrant) == team
  decreases game.number
  claim settled_team(draw, entrant) == team

  if draw.games.get(entrant.feeder()) is some(feeder) {
    prove feeder.start < game.start and plays_in(draw, path, team, feeder)
    if team_on(draw, path, feeder.red) == team {
      way_is_settled(draw, team, feeder, feeder.red, path)
    }

    if team_on(draw, path, feeder.yellow) == team {
      way_is_settled(draw, team, feeder, feeder.yellow, path)
    }
  }
}

proof fn the_side_is_right(draw: Draw, path: Outcomes, team: TeamId, next: Game, side: Side) {
  require is_safe(draw) and is_next(draw, team, next)
  require (side == :red) == (settled_team(draw, next.red) == team)
  claim is_soonest(draw, path, team, next, apart_from: 0)
  claim team_on(draw, path, if side == :red { next.red } else { next.yellow }) == team
  claim (team_on(draw, path, :winner_of(next.number)) == team)
    == (red_wins(draw, path, next.number) == (side == :red))

  next_is_settled(draw, team, next, path)
  paths.a_settled_team_is_certain(draw, path, next.red)
  paths.a_settled_team_is_certain(draw, path, next.yellow)
  prove paths.never_same(draw, next.red, next.yellow)
}

// On a path where `next` goes the way that's supposed, the two draws play alike.
proof fn the_game_after_is_right(
  draw: Draw,
  supposed: Draw,
  path: Outcomes,
  team: TeamId,
  next: Game,
  after: Game?,
) {
  require is_safe(draw) and identical(supposed.games, draw.games) and is_next(supposed, team, after)
  require supposed.results.has(next.number)
  require every number: Int {
    number == next.number or supposed.results.get(number) == draw.results.get(number)
  }

  claim if red_wins(supposed, path, next.number) == red_wins(draw, path, next.number) {
    is_soonest(draw, path, team, after, apart_from: next.number)
  }

  if red_wins(supposed, path, next.number) == red_wins(draw, path, next.number) {
    prove every entrant: Entrant {
      team_on(supposed, path, entrant) == team_on(draw, path, entrant)
    } by {
      paths.only_winners_matter(supposed, path, draw, path, entrant)
    }

    if after is some(game) { next_is_settled(supposed, team, game, path) }
  }
}

// The games that the team has played, in order, and whether it won each.
pub fn history_of(draw: Draw, team: TeamId) -> List<(Game, Bool)> {
  draw.in_order().filter_map(game => {
    winner = (try draw.results.get(game.number)).winner
    side = try Side.all.first_where(side => draw.team_in(game.entrant(side)) == team)
    some((game, side == winner))
  })
}
