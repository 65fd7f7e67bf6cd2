// A path is one way that all the remaining games could turn out. A draw of 60 games has 2^60 of
// them, so they can't be tried one by one. But two entrants can be traced back together, a game at
// a time, and that only ever meets pairs of entrants, of which there are few.
import ./draw { Draw, Entrant, Game, Side, is_drawn_alike }
import ./team { TeamId }

// Who wins, by game number. A real result overrides this, and red wins any game that's left out.
pub type Outcomes = Map<Int, Side>

// ## What a path means
// The claims are written in these terms, which share no code with the search.

// The team that an entrant turns out to be. It's none if a game on the way is missing.
pub spec fn team_on(draw: Draw, path: Outcomes, entrant: Entrant) -> TeamId? {
  decreases entrant.feeder()

  match entrant {
    :team(id) => id
    :winner_of(number) => {
      game = try draw.games.get(number)
      team_on(draw, path, if red_wins(draw, path, number) { game.red } else { game.yellow })
    }
    :loser_of(number) => {
      game = try draw.games.get(number)
      team_on(draw, path, if red_wins(draw, path, number) { game.yellow } else { game.red })
    }
  }
}

pub spec fn red_wins(draw: Draw, path: Outcomes, number: Int) -> Bool {
  if draw.results.get(number) is some(result) { return result.winner == :red }
  path.get(number) != some(Side.yellow)
}

// The team that an entrant is by the real results alone, if they're enough to say.
pub spec fn settled_team(draw: Draw, entrant: Entrant) -> TeamId? {
  decreases entrant.feeder()

  match entrant {
    :team(id) => id
    :winner_of(number) => {
      (game, result) = (try draw.games.get(number), try draw.results.get(number))
      settled_team(draw, if result.winner == :red { game.red } else { game.yellow })
    }
    :loser_of(number) => {
      (game, result) = (try draw.games.get(number), try draw.results.get(number))
      settled_team(draw, if result.winner == :red { game.yellow } else { game.red })
    }
  }
}

// A team that's named in place of "winner of game 6" is the one that plays, whatever happens.
pub proof fn a_settled_team_is_certain(draw: Draw, path: Outcomes, entrant: Entrant) {
  decreases entrant.feeder()
  claim if settled_team(draw, entrant) is some(team) { team_on(draw, path, entrant) == team }

  if draw.games.get(entrant.feeder()) is some(game) {
    a_settled_team_is_certain(draw, path, game.red)
    a_settled_team_is_certain(draw, path, game.yellow)
  }
}

pub spec fn plays_in(draw: Draw, path: Outcomes, team: TeamId, game: Game) -> Bool {
  team_on(draw, path, game.red) == team or team_on(draw, path, game.yellow) == team
}

pub spec fn never_same(draw: Draw, a: Entrant, b: Entrant) -> Bool {
  every path: Outcomes {
    team_on(draw, path, a) is none or team_on(draw, path, a) != team_on(draw, path, b)
  }
}

// Two draws that have the same entrants, and are won in the same way, put the same teams
// everywhere.
pub proof fn only_winners_matter(
  draw: Draw,
  path: Outcomes,
  other: Draw,
  other_path: Outcomes,
  entrant: Entrant,
) {
  require every number: Int { is_drawn_alike(draw.games, other.games, number) }
  require every number, _ in draw.games {
    red_wins(draw, path, number) == red_wins(other, other_path, number)
  }

  decreases entrant.feeder()
  claim team_on(draw, path, entrant) == team_on(other, other_path, entrant)

  if draw.games.get(entrant.feeder()) is some(game) {
    only_winners_matter(draw, path, other, other_path, game.red)
    only_winners_matter(draw, path, other, other_path, game.yellow)
  }
}

pub proof fn equal_draws_play_alike(draw: Draw, other: Draw) {
  require draw.games == other.games and draw.results == other.results
  claim every path: Outcomes {
    every entrant: Entrant {
      team_on(draw, path, entrant) == team_on(other, path, entrant)
    }
  }

  prove every path: Outcomes {
    every entrant: Entrant {
      team_on(draw, path, entrant) == team_on(other, path, entrant)
    }
  } by {
    only_winners_matter(draw, path, other, path, entrant)
  }
}

// ## The search

// A team, and the results that would take it somewhere.
pub data Route { team: TeamId, path: Outcomes }

// Pairs of entrants that are known never to be the same team, so that each is traced only once.
pub type Cleared = Set<(Entrant, Entrant)>

pub spec fn is_right(cleared: Cleared, draw: Draw) -> Bool {
  every pair in cleared { never_same(draw, pair.0, pair.1) }
}

// Finds a way for `a` and `b` to be the same team, if there's any.
// allow(deep-input): each call goes back a game, and a draw has at most `max_games`.
pub fn same_team(draw: Draw, a: Entrant, b: Entrant, edit cleared: Cleared) -> Route? {
  proved require is_right(cleared, draw)
  decreases max(a.feeder(), b.feeder())
  claim terminates
  claim is_right(cleared, draw)
  claim if result is some(route) {
    team_on(draw, route.path, a) == route.team and team_on(draw, route.path, b) == route.team
  } else {
    never_same(draw, a, b)
  }

  if a is :team(team) and b is :team(other) {
    return if team == other { Route { team, path: Map() } } else { none }
  }

  if cleared.has((a, b)) { return none }

  // Going back through the higher game first means that a game which both come from is met by both
  // at once, and so has one winner.
  game = try draw.games.get(max(a.feeder(), b.feeder()))
  for winner in [Side.red, Side.yellow] {
    if draw.results.get(game.number) is some(played) and played.winner != winner { continue }
    (earlier_a, earlier_b) = (traced_back(a, game, winner), traced_back(b, game, winner))
    var route = same_team(draw, earlier_a, earlier_b, edit cleared) else continue
    spec so_far = route.path
    route.path[game.number] = winner
    proof later_games_are_irrelevant(draw, so_far, route.path, earlier_a)
    proof later_games_are_irrelevant(draw, so_far, route.path, earlier_b)
    return route
  }

  cleared.add((a, b))
  none
}

// Who `entrant` was before `game`, if `winner` wins that.
fn traced_back(entrant: Entrant, game: Game, winner: Side) -> Entrant {
  if entrant == :winner_of(game.number) { return game.entrant(winner) }
  if entrant == :loser_of(game.number) { return game.entrant(winner.other()) }
  entrant
}

proof fn later_games_are_irrelevant(draw: Draw, path: Outcomes, other: Outcomes, entrant: Entrant) {
  require every number in 0..=entrant.feeder() { path.get(number) == other.get(number) }
  decreases entrant.feeder()
  claim team_on(draw, path, entrant) == team_on(draw, other, entrant)

  if draw.games.get(entrant.feeder()) is some(game) {
    later_games_are_irrelevant(draw, path, other, game.red)
    later_games_are_irrelevant(draw, path, other, game.yellow)
  }
}

// ## Who could play

pub spec fn has_a_path(draw: Draw, team: TeamId, game: Game) -> Bool {
  any path: Outcomes { plays_in(draw, path, team, game) }
}

// Whatever its results are, a draw only has paths that its games allow.
pub proof fn results_open_no_path(draw: Draw, other: Draw, team: TeamId) {
  require draw.games == other.games
  claim every _, game in draw.games {
    if has_a_path(draw, team, game) { has_a_path(other.without_results(), team, game) }
  }

  prove every _, game in draw.games {
    every path: Outcomes {
      if plays_in(draw, path, team, game) { has_a_path(other.without_results(), team, game) }
    }
  } by {
    whole = written_out(draw, path)
    only_winners_matter(draw, path, other.without_results(), whole, game.red)
    only_winners_matter(draw, path, other.without_results(), whole, game.yellow)
  }
}

// Whether `next` has the same entrants as `was`, and all of its results. It may have more.
pub spec fn follows_on(was: Draw, next: Draw) -> Bool {
  (every number: Int { is_drawn_alike(was.games, next.games, number) })
    and every number, result in was.results { next.results.get(number) == result }
}

// Neither moving games nor adding a result gives a team a way that it didn't have.
pub proof fn following_on_opens_no_path(was: Draw, next: Draw, path: Outcomes) {
  require follows_on(was, next)
  claim any old_path: Outcomes {
    every entrant: Entrant {
      team_on(next, path, entrant) == team_on(was, old_path, entrant)
    }
  }

  whole = written_out(next, path)
  prove every entrant: Entrant { team_on(next, path, entrant) == team_on(was, whole, entrant) } by {
    only_winners_matter(next, path, was, whole, entrant)
  }
}

// The same path, with a winner for every game, even one that has a result. Only proofs use it.
fn written_out(draw: Draw, path: Outcomes) -> Outcomes {
  claim terminates
  claim every number in 1..=9_999 {
    (result.get(number) != some(Side.yellow)) == red_wins(draw, path, number)
  }

  var whole = Outcomes()
  for number in 1..=9_999 {
    invariant whole.size < number and every done in 1..number {
      (whole.get(done) != some(Side.yellow)) == red_wins(draw, path, done)
    }

    whole[number] = draw.results.get(number)?.winner else path.get(number) else :red
  }

  whole
}

pub fn could_play(draw: Draw, team: TeamId, game: Game) -> Bool {
  claim result == has_a_path(draw, team, game)

  var cleared = Cleared()
  same_team(draw, game.red, :team(team), edit cleared) is not none
    or same_team(draw, game.yellow, :team(team), edit cleared) is not none
}

// The same for a game's number, which the draw may not have.
pub fn could_be_in(draw: Draw, team: TeamId, number: Int) -> Bool {
  draw.games.get(number) is some(game) and could_play(draw, team, game)
}

// Every team that could play in one of the draw's games.
pub fn possible_teams(draw: Draw, game: Game) -> List<TeamId> {
  proved require draw.games.get(game.number) == game
  claim every team: TeamId { result.has(team) == has_a_path(draw, team, game) }

  named = named_teams(draw)
  prove every path: Outcomes {
    is_named(draw, team_on(draw, path, game.red))
      and is_named(draw, team_on(draw, path, game.yellow))
  } by {
    only_named_teams_play(draw, path, game, game.red)
    only_named_teams_play(draw, path, game, game.yellow)
  }

  named.filter(team => could_play(draw, team, game))
}

pub fn named_teams(draw: Draw) -> List<TeamId> {
  claim every team: TeamId { result.has(team) == is_named(draw, team) }

  var teams = List<TeamId>()
  for _, game in draw.games {
    invariant every team: TeamId {
      teams.has(team)
        == any number, done in draw.games { not _rest.has(number) and names(done, team) }
    }

    if game.red is :team(id) and not teams.has(id) { teams.push(id) }
    if game.yellow is :team(id) and not teams.has(id) { teams.push(id) }
  }

  teams
}

spec fn names(game: Game, team: TeamId) -> Bool {
  (game.red is :team(red) and red == team) or (game.yellow is :team(yellow) and yellow == team)
}

spec fn is_named(draw: Draw, team: TeamId?) -> Bool {
  if team is some(id) {
    any _, game in draw.games { names(game, id) }
  } else {
    true
  }
}

proof fn only_named_teams_play(draw: Draw, path: Outcomes, game: Game, entrant: Entrant) {
  require draw.games.get(game.number) == game and (entrant == game.red or entrant == game.yellow)
  decreases entrant.feeder()
  claim is_named(draw, team_on(draw, path, entrant))

  if draw.games.get(entrant.feeder()) is some(feeder) {
    only_named_teams_play(draw, path, feeder, feeder.red)
    only_named_teams_play(draw, path, feeder, feeder.yellow)
  }
}
