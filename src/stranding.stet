// Who is stranded, or left without a game, when one draw takes the place of another.
import ../share/clashes { is_safe }
import ../share/draw { Draw, Entrant, Game, is_drawn_alike }
import ../share/outlook { is_ahead }
import ../share/paths { Cleared, Outcomes, has_a_path, plays_in, settled_team, team_on }
import ../share/team { TeamId }

// ## What that means

// Rule 11. A winner or a loser is stranded if that would be so for any team that it could be.
pub spec fn is_stranded(was: Draw, next: Draw, who: Entrant) -> Bool {
  if who is :team(team) { return has_a_game(was, team) and not has_a_game(next, team) }
  old_game = was.games.get(who.feeder()) else return false
  game = next.games.get(who.feeder()) else return false
  not was.results.has(game.number) and not is_taken(next, who) and any team: TeamId {
    has_a_path(next, team, game)
      and not (any _, later in next.games { game.start < later.start and is_in(next, team, later) })
      and (is_taken(was, who) or loses_a_later_game(was, next, team, old_game))
  }
}

spec fn has_a_game(draw: Draw, team: TeamId) -> Bool {
  any _, game in draw.games { is_ahead(draw, team, game) }
}

spec fn is_taken(draw: Draw, who: Entrant) -> Bool {
  any _, game in draw.games { game.red == who or game.yellow == who }
}

// A winner or a loser also goes on if its team has a later game anyway, as in a round robin.
spec fn loses_a_later_game(was: Draw, next: Draw, team: TeamId, game: Game) -> Bool {
  has_a_path(was, team, game) and any number, later in was.games {
    game.start < later.start
      and is_in(was, team, later)
      and not (next.games.get(number) is some(kept) and is_in(next, team, kept))
  }
}

// The team has this game to play, whatever happens.
spec fn is_in(draw: Draw, team: TeamId, game: Game) -> Bool {
  not draw.results.has(game.number)
    and (settled_team(draw, game.red) == team or settled_team(draw, game.yellow) == team)
}

// The harm, from the ice: we win or lose a game that led on to another, and find that it now leads
// nowhere, though nobody was warned.
pub proof fn whoever_is_not_stranded_plays_again(
  was: Draw,
  next: Draw,
  who: Entrant,
  game: Game,
  path: Outcomes,
  team: TeamId,
) {
  require is_safe(next) and next.games.get(who.feeder()) == game
  require was.games.has(game.number) and not was.results.has(game.number) and is_taken(was, who)
  require team_on(next, path, who) == team and not is_stranded(was, next, who)
  claim any _, later in next.games {
    game.start < later.start and plays_in(next, path, team, later)
  }

  prove plays_in(next, path, team, game)
  prove every _, later in next.games {
    if is_in(next, team, later) { plays_in(next, path, team, later) }
  } by {
    // It may be on either side.
    paths.a_settled_team_is_certain(next, path, later.red)
    paths.a_settled_team_is_certain(next, path, later.yellow)
  }
}

// The other harm would be a warning that's ignored, since it comes with every delay.
pub proof fn moving_games_strands_nobody(was: Draw, next: Draw, who: Entrant) {
  require every number: Int { is_drawn_alike(was.games, next.games, number) }
  require next.results == was.results
  claim not is_stranded(was, next, who)

  prove every entrant: Entrant { settled_team(was, entrant) == settled_team(next, entrant) } by {
    moving_games_settles_nothing(was, next, entrant)
  }

  if who is :team(team) {
    a_team_with_a_game_is_in_one(was, team)
    a_team_with_a_game_is_in_one(next, team)
  }
}

proof fn moving_games_settles_nothing(was: Draw, next: Draw, who: Entrant) {
  require every number: Int { is_drawn_alike(was.games, next.games, number) }
  require next.results == was.results
  decreases who.feeder()
  claim settled_team(was, who) == settled_team(next, who)

  if was.games.get(who.feeder()) is some(feeder) {
    moving_games_settles_nothing(was, next, feeder.red)
    moving_games_settles_nothing(was, next, feeder.yellow)
  }
}

// ## The search

// The teams come first, and then the winners and losers by game.
pub fn find(was: Draw, next: Draw) -> List<Entrant> {
  claim every who: Entrant { result.has(who) == is_stranded(was, next, who) }

  stranded_teams(was, next) + stranded_winners_and_losers(was, next)
}

fn stranded_teams(was: Draw, next: Draw) -> List<Entrant> {
  claim every who: Entrant {
    result.has(who) == (who is :team(_) and is_stranded(was, next, who))
  }

  kept = teams_with_a_game(next)
  left = teams_with_a_game(was).into_list().filter(team => not kept.has(team)).sorted()
  prove every team: TeamId { left.has(team) == is_stranded(was, next, :team(team)) }
  left.map(team => Entrant.team(team))
}

fn stranded_winners_and_losers(was: Draw, next: Draw) -> List<Entrant> {
  claim every who: Entrant {
    result.has(who) == (who is not :team(_) and is_stranded(was, next, who))
  }

  var found = List<Entrant>()
  for _, game in next.games {
    invariant every who: Entrant {
      found.has(who)
        == (who is not :team(_) and not _rest.has(who.feeder()) and is_stranded(was, next, who))
    }

    (winner, loser) = (Entrant.winner_of(game.number), Entrant.loser_of(game.number))
    if loses_its_way_on(was, next, winner) { found.push(winner) }
    if loses_its_way_on(was, next, loser) { found.push(loser) }
  }

  found.sorted_by(who => who.feeder())
}

// A team that could play another game is already down for one, so no path has to be searched.
fn teams_with_a_game(draw: Draw) -> Set<TeamId> {
  claim every team: TeamId { result.has(team) == has_a_game(draw, team) }

  var teams = Set<TeamId>()
  for number, game in draw.games {
    invariant every team: TeamId {
      teams.has(team)
        == any done, it in draw.games { not _rest.has(done) and is_in(draw, team, it) }
    }

    if draw.is_played(number) { continue }
    if draw.team_in(game.red) is some(team) { teams.add(team) }
    if draw.team_in(game.yellow) is some(team) { teams.add(team) }
  }

  prove every team: TeamId { has_a_game(draw, team) == is_in_any(draw, team) } by {
    a_team_with_a_game_is_in_one(draw, team)
  }

  teams
}

proof fn a_team_with_a_game_is_in_one(draw: Draw, team: TeamId) {
  claim has_a_game(draw, team) == is_in_any(draw, team)

  prove every _, game in draw.games {
    every path: Outcomes {
      if plays_in(draw, path, team, game) and not draw.results.has(game.number) {
        is_in_any(draw, team)
      }
    }
  } by {
    the_way_is_settled_or_begun(draw, path, team, game.red)
    the_way_is_settled_or_begun(draw, path, team, game.yellow)
  }

  prove every _, game in draw.games {
    if is_in(draw, team, game) { plays_in(draw, Outcomes(), team, game) }
  } by {
    // Any path will do, whichever side it's on.
    paths.a_settled_team_is_certain(draw, Outcomes(), game.red)
    paths.a_settled_team_is_certain(draw, Outcomes(), game.yellow)
  }
}

spec fn is_in_any(draw: Draw, team: TeamId) -> Bool {
  any _, game in draw.games { is_in(draw, team, game) }
}

proof fn the_way_is_settled_or_begun(draw: Draw, path: Outcomes, team: TeamId, who: Entrant) {
  decreases who.feeder()
  claim if team_on(draw, path, who) == team {
    settled_team(draw, who) == team or is_in_any(draw, team)
  }

  if draw.games.get(who.feeder()) is some(feeder) {
    the_way_is_settled_or_begun(draw, path, team, feeder.red)
    the_way_is_settled_or_begun(draw, path, team, feeder.yellow)
  }
}

fn loses_its_way_on(was: Draw, next: Draw, who: Entrant) -> Bool {
  proved require who is not :team(_)
  claim result == is_stranded(was, next, who)

  old_game = was.games.get(who.feeder()) else return false
  game = next.games.get(who.feeder()) else return false
  if was.is_played(game.number) or takes(next, who) { return false }
  was_taken = takes(was, who)
  paths.possible_teams(next, game).any(team => {
    not next.games.any((_, later) => game.start < later.start and is_down_for(next, team, later))
      and (was_taken or is_dropped_after(was, next, team, old_game))
  })
}

fn is_dropped_after(was: Draw, next: Draw, team: TeamId, game: Game) -> Bool {
  claim result == loses_a_later_game(was, next, team, game)

  was.games.any((number, later) => {
    game.start < later.start
      and is_down_for(was, team, later)
      and not (next.games.get(number) is some(kept) and is_down_for(next, team, kept))
  }) and paths.could_play(was, team, game)
}

fn takes(draw: Draw, who: Entrant) -> Bool {
  claim result == is_taken(draw, who)

  draw.games.any((_, game) => game.red == who or game.yellow == who)
}

fn is_down_for(draw: Draw, team: TeamId, game: Game) -> Bool {
  claim result == is_in(draw, team, game)

  not draw.is_played(game.number)
    and (draw.team_in(game.red) == team or draw.team_in(game.yellow) == team)
}

// Whether a stranded winner or loser could turn out to be a team that has a later game.
pub fn may_play_later(draw: Draw, who: Entrant) -> Bool {
  claim if draw.games.get(who.feeder()) is some(game) {
    result != every _, later in draw.games {
      later.start <= game.start
        or (paths.never_same(draw, who, later.red) and paths.never_same(draw, who, later.yellow))
    }
  }

  game = draw.games.get(who.feeder()) else return false
  var cleared = Cleared()
  for _, later in draw.games {
    if later.start <= game.start { continue }
    if paths.same_team(draw, who, later.red, edit cleared) is not none { return true }
    if paths.same_team(draw, who, later.yellow, edit cleared) is not none { return true }
  }

  false
}
