// Who is stranded, or left without a game, when one draw takes the place of another.
import ../share/clashes { is_safe }
import ../share/draw { Draw, Entrant, Game, is_drawn_alike }
import ../share/outlook { is_ahead }
import ../share/paths { Outcomes, has_a_path, plays_in, settled_team, team_on }
import ../share/team { TeamId }

// ## What that means

pub spec fn is_stranded(was: Draw, next: Draw, who: Entrant) -> Bool {
  if who is :team(team) { return has_a_game(was, team) and not has_a_game(next, team) }
  old_game = was.games.get(who.feeder()) else return false
  game = next.games.get(who.feeder()) else return false
  not was.results.has(game.number) and not is_taken(next, who) and any team: TeamId {
    has_a_path(next, team, game)
      and not (any _, later in next.games { game.start < later.start and is_in(next, team, later) })
      and (is_taken(was, who) or loses_a_later_game(was, next, team, old_game))
  }
}

spec fn has_a_game(draw: Draw, team: TeamId) -> Bool {
  any _, game in draw.games { is_ahead(draw, team, game) }
}

spec fn is_taken(draw: Draw, who: Entrant) -> Bool {
  any _, game in draw.games { game.red == who or game.yellow == who }
}

// A winner or a loser also goes on if its team has a later game anyway, as in a round robin.
spec fn loses_a_later_game(was: Draw, next: Draw, team: TeamId, game: Game) -> Bool {
  has_a_path(was, team, game) and any number, later in was.games {
    game.start < later.start
      and is_in(was, team, later)
      and not (next.games.get(number) is some(kept) and is_in(next, team, kept))
  }
}

// The team has this game to play, whatever happens.
spec fn is_in(draw: Draw, team: TeamId, game: Game) -> Bool {
  not draw.results.has(game.number)
    and (settled_team(draw, game.red) == team or settled_team(draw, game.yellow) == team)
}

// The harm, from the ice: we win or lose a game that led on to another, and find that it now leads
// nowhere, though nobody was warned.
pub proof fn whoever_is_not_stranded_plays_again(
  was: Draw,
  next: Draw,
  who: Entrant,
  game: Game,
  path: Outcomes,
  team: TeamId,
) {
  require is_safe(next) and next.games.get(who.feeder()) == game
  require was.games.has(game.number) and not was.results.has(game.number) and is_taken(was, who)
  require team_on(next, path, who) == team and not is_stranded(was, next, who)
  claim any _, later in next.games {
    game.start < later.start and plays_in(next, path, team, later)
  }

  prove plays_in(next, path, team, game)
  prove every _, later in next.games {
    if is_in(next, team, later) { plays_in(next, path, team, later) }
  } by {
    paths.a_settled_team_is_certain(next, path, later.red)
    paths.a_settled_team_is_certain(next, path, later.yellow)
  }
}
