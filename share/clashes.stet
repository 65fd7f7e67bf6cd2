// Finds everything that stops a draw from being published.
import ./draw { Draw, Game, RestMinutes }
import ./paths { Cleared, Outcomes, Route, is_right, plays_in, same_team }
import ./team { TeamId }

// Each names its games by number. A Route shows how it could come about.
pub type Clash =
  | no_such_strip(game: Int)
  | no_such_feeder(game: Int)
  | meets_itself(game: Int, route: Route)
  | before_feeder(game: Int, feeder: Int)
  | same_strip(game: Int, other: Int)
  | too_close(game: Int, other: Int, route: Route)

pub fn Clash.games(self) -> List<Int> {
  match self {
    :no_such_strip(game) | :no_such_feeder(game) | :meets_itself(game, _) => [game]
    :before_feeder(game, other) | :same_strip(game, other) | :too_close(game, other, _) => [
      game,
      other,
    ]
  }
}

// ## What makes a draw safe

pub spec fn is_safe(draw: Draw) -> Bool {
  every _, game in draw.games { fits_in(draw, game) }
}

spec fn fits_in(draw: Draw, game: Game) -> Bool {
  is_playable(draw, game) and every _, other in draw.games {
    other.number >= game.number or go_together(draw, other, game)
  }
}

spec fn is_playable(draw: Draw, game: Game) -> Bool {
  game.strip <= draw.timing.strips
    and (game.red is :team(_) or draw.games.has(game.red.feeder()))
    and (game.yellow is :team(_) or draw.games.has(game.yellow.feeder()))
    and paths.never_same(draw, game.red, game.yellow)
}

// `a` has the lower number.
spec fn go_together(draw: Draw, a: Game, b: Game) -> Bool {
  (a.start < b.start or (b.red.feeder() != a.number and b.yellow.feeder() != a.number))
    and (a.strip != b.strip or has_gap(draw, a, b, 0))
    and (has_gap(draw, a, b, draw.timing.rest_minutes) or share_no_team(draw, a, b))
}

pub spec fn share_no_team(draw: Draw, a: Game, b: Game) -> Bool {
  every path: Outcomes {
    every team: TeamId {
      not (plays_in(draw, path, team, a) and plays_in(draw, path, team, b))
    }
  }
}

spec fn has_gap(draw: Draw, a: Game, b: Game, minutes: RestMinutes) -> Bool {
  not (takes_the_ice(draw, a) and takes_the_ice(draw, b))
    or finish(draw, a) + 1m * minutes <= b.start
    or finish(draw, b) + 1m * minutes <= a.start
}

// Every game does, apart from a walkover that was given before its start.
pub spec fn takes_the_ice(draw: Draw, game: Game) -> Bool {
  result = draw.results.get(game.number) else return true
  result.score is not none or game.start <= result.finished
}

pub spec fn finish(draw: Draw, game: Game) -> Moment {
  if draw.results.get(game.number) is some(result) { return result.finished }
  on_time = game.start + 1m * draw.timing.game_minutes
  if draw.late_finishes.get(game.number) is some(late) and on_time < late { late } else { on_time }
}

// The harm, from a team's side: whatever happens, it's never wanted for one game at a moment when
// it's playing another, or resting after it.
pub proof fn no_team_is_wanted_twice(
  draw: Draw,
  path: Outcomes,
  team: TeamId,
  a: Int,
  b: Int,
  moment: Moment,
) {
  require is_safe(draw) and a != b
  claim not (is_busy(draw, path, team, a, moment) and is_busy(draw, path, team, b, moment))
}

spec fn is_busy(draw: Draw, path: Outcomes, team: TeamId, number: Int, moment: Moment) -> Bool {
  draw.games.get(number) is some(game)
    and plays_in(draw, path, team, game)
    and takes_the_ice(draw, game)
    and game.start <= moment < finish(draw, game) + 1m * draw.timing.rest_minutes
}

// The harm, from the icemaker's side: two games that are on at one moment are on different strips.
pub proof fn no_strip_is_wanted_twice(draw: Draw, a: Game, b: Game, moment: Moment) {
  require is_safe(draw) and draw.games.get(a.number) == a and draw.games.get(b.number) == b
  require a.start <= moment < finish(draw, a) and b.start <= moment < finish(draw, b)
  claim a.number == b.number or a.strip != b.strip
}

// ## The check

pub fn find(draw: Draw) -> List<Clash> {
  claim result.is_empty() == is_safe(draw)

  var found = List<Clash>(), cleared = Cleared()
  for _, game in draw.games {
    invariant found.is_empty()
      == every number, done in draw.games { _rest.has(number) or fits_in(draw, done) }

    if clash_within(draw, game, edit cleared) is some(clash) { found.push(clash) }
    found.append(clashes_with_earlier(draw, game, edit cleared))
  }

  found
}

// The numbers of the games that one game clashes with. It has none if it isn't in the draw.
pub fn rivals_of(draw: Draw, number: Int) -> List<Int> {
  game = draw.games.get(number) else return []
  var found = List<Int>(), cleared = Cleared()
  for other_number, other in draw.games {
    clash = if other_number < number {
      clash_between(draw, other, game, edit cleared)
    } else if number < other_number {
      clash_between(draw, game, other, edit cleared)
    } else {
      none
    }

    if clash is not none { found.push(other_number) }
  }

  found
}

fn clashes_with_earlier(draw: Draw, game: Game, edit cleared: Cleared) -> List<Clash> {
  proved require is_right(cleared, draw)
  claim is_right(cleared, draw)
  claim result.is_empty() == every _, other in draw.games {
    other.number >= game.number or go_together(draw, other, game)
  }

  var found = List<Clash>()
  for _, other in draw.games {
    if other.number >= game.number { continue }
    if clash_between(draw, other, game, edit cleared) is some(clash) { found.push(clash) }
  }

  found
}

fn clash_within(draw: Draw, game: Game, edit cleared: Cleared) -> Clash? {
  proved require is_right(cleared, draw)
  claim is_right(cleared, draw)
  claim (result is none) == is_playable(draw, game)

  if game.strip > draw.timing.strips { return :no_such_strip(game.number) }
  for feeder in [game.red.feeder(), game.yellow.feeder()] {
    if feeder != 0 and not draw.games.has(feeder) { return :no_such_feeder(game.number) }
  }

  :meets_itself(game.number, try same_team(draw, game.red, game.yellow, edit cleared))
}

fn clash_between(draw: Draw, a: Game, b: Game, edit cleared: Cleared) -> Clash? {
  proved require is_right(cleared, draw)
  claim is_right(cleared, draw)
  claim (result is none) == go_together(draw, a, b)

  if b.is_fed_by(a.number) and b.start <= a.start { return :before_feeder(b.number, a.number) }
  if a.strip == b.strip and not are_apart(draw, a, b, 0s) { return :same_strip(a.number, b.number) }
  if are_apart(draw, a, b, draw.rest()) { return none }
  :too_close(a.number, b.number, try team_in_both(draw, a, b, edit cleared))
}

fn are_apart(draw: Draw, a: Game, b: Game, gap: Duration) -> Bool {
  draw.end_of(a) + gap <= b.start
    or draw.end_of(b) + gap <= a.start
    or draw.is_called_off(a)
    or draw.is_called_off(b)
}

pub fn team_in_both(draw: Draw, a: Game, b: Game, edit cleared: Cleared) -> Route? {
  proved require is_right(cleared, draw)
  claim is_right(cleared, draw)
  claim if result is some(route) {
    plays_in(draw, route.path, route.team, a) and plays_in(draw, route.path, route.team, b)
  } else {
    share_no_team(draw, a, b)
  }

  same_team(draw, a.red, b.red, edit cleared)
    else same_team(draw, a.red, b.yellow, edit cleared)
    else same_team(draw, a.yellow, b.red, edit cleared)
    else same_team(draw, a.yellow, b.yellow, edit cleared)
}
