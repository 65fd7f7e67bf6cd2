// Who has to agree before one draw may take the place of another, by rules 4 and 5.
import server/store
import ../share/draw { Draw, Game }
import ../share/paths { Outcomes, could_play, has_a_path, plays_in, possible_teams }
import ../share/team { TeamId }

// What the teams have been told.
pub data Announced {
  draw: Draw = Draw {},

  // The latest start that each game has ever been given, even if it has since been canceled.
  latest: Map<Int, Moment> = Map(),

  // By game, the teams that it was brought forward without, since a result kept them out of it.
  // Each has the start that it would still expect, if that result were corrected.
  left_out: Map<Int, Map<TeamId, Moment>> = Map(),
}

pub Announced is store.Row {
  version = 2

  // It's not known who was told of an early start, so this assumes that nobody was.
  fn upgrade(take old: AnnouncedV1) -> Announced {
    var left_out = Map<Int, Map<TeamId, Moment>>()
    for number, game in old.draw.games {
      if old.latest.get(number) is some(latest) and game.start < latest {
        left_out[number] = Map.of(paths.named_teams(old.draw), team => (team, latest))
      }
    }

    Announced { draw: old.draw, latest: old.latest, left_out }
  }
}

data AnnouncedV1 { draw: Draw = Draw {}, latest: Map<Int, Moment> = Map() }

pub AnnouncedV1 is store.Row

// "Can this team play this game at this time?" An answer is worth nothing for any other time.
pub data Question { team: TeamId, game: Int, start: Moment }

pub fn Announced.followed_by(self, next: Draw) -> Announced {
  claim identical(result.draw, next) and result.is_complete() and result.remembers(self)

  var latest = copy @latest, left_out = Map<Int, Map<TeamId, Moment>>()
  for number, game in next.games {
    invariant every done, its_game in next.games {
      _rest.has(done)
        or (left_out.get(done) is some(starts) and @are_expected(starts, next, its_game))
    }

    latest[number] = max(game.start, latest.get(number) else game.start)
    left_out[number] = @left_out_of(next, game)
  }

  Announced { draw: next, latest, left_out }
}

fn Announced.left_out_of(self, next: Draw, game: Game) -> Map<TeamId, Moment> {
  proved require next.games.get(game.number) == game
  claim @are_expected(result, next, game)

  var starts = Map<TeamId, Moment>()
  drawn = possible_teams(next.without_results(), game)
  for done, team in drawn {
    invariant every other: TeamId {
      if drawn[..done].has(other) and not has_a_path(next, other, game) {
        @is_expected_at(starts.get(other), other, game)
      } else {
        not starts.has(other)
      }
    }

    if could_play(next, team, game) { continue }
    if @expected_start(team, game.number) is some(start) and game.start < start {
      starts[team] = start
    }
  }

  starts
}

spec fn Announced.are_expected(self, starts: Map<TeamId, Moment>, next: Draw, game: Game) -> Bool {
  every team: TeamId {
    if is_kept_out(next, team, game) { @is_expected_at(starts.get(team), team, game) }
  }
}

// None stands for the game's own start.
spec fn Announced.is_expected_at(self, expected: Moment?, team: TeamId, game: Game) -> Bool {
  every start: Moment {
    if game.start <= start {
      ((expected else start) <= start) == @has_warned(team, game.number, start)
    }
  }
}

// The soonest that this team has reason to expect this game. It's none before anything is
// announced.
pub fn Announced.expected_start(self, team: TeamId, number: Int) -> Moment? {
  claim every start: Moment {
    @has_warned(team, number, start)
      == if result is some(expected) { expected <= start } else { true }
  }

  if @draw.games.get(number) is some(game) {
    if could_play(@draw, team, game) { return game.start }
    if could_play(@draw.without_results(), team, game) {
      return max(game.start, @left_out.get(number)?.get(team) else game.start)
    }
  }

  // The team isn't expecting this game, which may be in place of any other.
  @latest.values().max()
}

// The team is drawn to reach this game, but by a way that a result has closed. So it isn't asked
// about the game, and yet a correction could put it there.
spec fn is_kept_out(draw: Draw, team: TeamId, game: Game) -> Bool {
  has_a_path(draw.without_results(), team, game) and not has_a_path(draw, team, game)
}

// Whether this team has reason to be ready for this game by `start`.
spec fn Announced.has_warned(self, team: TeamId, number: Int, start: Moment) -> Bool {
  if @draw.games.get(number) is some(game) {
    if has_a_path(@draw, team, game) { return game.start <= start }
    if is_kept_out(@draw, team, game) {
      return game.start <= start and (@left_out.get(number)?.get(team) else start) <= start
    }
  }

  every _, latest in @latest { latest <= start }
}

// Whether this game has ever been announced for `start` or later.
pub fn Announced.reaches(self, game: Int, start: Moment) -> Bool {
  @latest.get(game) is some(latest) and start <= latest
}

// Whether `latest` has every start in this draw.
pub spec fn Announced.is_complete(self) -> Bool {
  every number, game in @draw.games { @reaches(number, game.start) }
}

// Whether it has just what a correction will need of what was announced before. While a team is
// kept out of a game, it's taken to hear of a delay, but not of an earlier start.
pub spec fn Announced.remembers(self, earlier: Announced) -> Bool {
  (every number, start in earlier.latest { @reaches(number, start) })
    and every number, game in @draw.games {
      every team: TeamId {
        every start: Moment {
          if is_kept_out(@draw, team, game) {
            @has_warned(team, number, start)
              == (game.start <= start and earlier.has_warned(team, number, start))
          }
        }
      }
    }
}

// The questions that all need a yes before `next` is announced.
pub fn questions(told: Announced, next: Draw) -> List<Question> {
  claim every question: Question { result.has(question) == is_needed(told, next, question) }

  var found = List<Question>()
  for _, game in next.games {
    invariant every question: Question {
      found.has(question) == (not _rest.has(question.game) and is_needed(told, next, question))
    }

    found.append(questions_about(told, next, game))
  }

  found
}

pub spec fn is_needed(told: Announced, next: Draw, question: Question) -> Bool {
  next.games.get(question.game) is some(game)
    and game.start == question.start
    and has_a_path(next, question.team, game)
    and (is_moved_earlier(told, game) or not is_expected(told, next, question.team, game))
}

spec fn is_moved_earlier(told: Announced, game: Game) -> Bool {
  told.draw.games.get(game.number) is some(was) and game.start < was.start
}

spec fn is_expected(told: Announced, next: Draw, team: TeamId, game: Game) -> Bool {
  (told.draw.games.get(game.number) is some(was) and has_a_path(told.draw, team, was))
    or if next.games == told.draw.games {
      told.has_warned(team, game.number, game.start)
    } else {
      every _, start in told.latest { start <= game.start }
    }
}

fn questions_about(told: Announced, next: Draw, game: Game) -> List<Question> {
  proved require next.games.get(game.number) == game
  claim every question: Question {
    result.has(question) == (question.game == game.number and is_needed(told, next, question))
  }

  teams = possible_teams(next, game)
  var found = List<Question>()
  for done, team in teams {
    invariant every question: Question {
      found.has(question)
        == (question.game == game.number
          and teams[..done].has(question.team)
          and is_needed(told, next, question))
    }

    if is_early_for(told, next, team, game) {
      found.push(Question { team, game: game.number, start: game.start })
    }
  }

  found
}

// Whether `game` starts before the time that this team has reason to expect it.
fn is_early_for(told: Announced, next: Draw, team: TeamId, game: Game) -> Bool {
  claim result == (is_moved_earlier(told, game) or not is_expected(told, next, team, game))

  if told.draw.games.get(game.number) is some(was) {
    if game.start < was.start { return true }
    if could_play(told.draw, team, was) { return false }
  }

  // If nothing is redrawn, it's a corrected result that lets the team in.
  if next.games == told.draw.games {
    return told.expected_start(team, game.number) is some(start) and game.start < start
  }

  // Otherwise the team isn't expecting this game, even if it once could have reached it.
  told.latest.any((_, start) => game.start < start)
}

// ## Enough teams are asked
// These two are rule 5 for any one game, and stop at who's asked. rule_proofs.stet has rule 4, and
// rule 5 for a team's next game, which it takes on to the saved yeses.

// The harm: a team that isn't asked never has a game come sooner than it was told. Either it knew
// that it might still play this one, no later than now, or no game was ever announced for later.
// Only a change that leaves every game as it was gets off more lightly, and even then the team was
// warned of this start before a result kept it out.
pub proof fn nobody_is_caught_out(
  told: Announced,
  next: Draw,
  game: Game,
  path: Outcomes,
  team: TeamId,
) {
  require next.games.get(game.number) == game and plays_in(next, path, team, game)
  require not questions(told, next).has(Question { team, game: game.number, start: game.start })
  claim (told.draw.games.get(game.number) is some(was)
      and has_a_path(told.draw, team, was)
      and was.start <= game.start)
    or (every _, start in told.latest { start <= game.start })
    or (next.games == told.draw.games and told.has_warned(team, game.number, game.start))
}

// The harm in two steps. `next` is announced while a result keeps a team out of a game. If a
// correction then puts it there unasked, the game was neither brought forward, nor given to that
// team for a time before the last that had been announced.
pub proof fn nobody_is_caught_out_by_a_later_correction(
  told: Announced,
  next: Draw,
  corrected: Draw,
  game: Game,
  path: Outcomes,
  team: TeamId,
) {
  require next.games.get(game.number) == game and identical(corrected.games, next.games)
  require not has_a_path(next, team, game) and plays_in(corrected, path, team, game)
  require not questions(told.followed_by(next), corrected)
    .has(Question { team, game: game.number, start: game.start })
  claim (told.draw.games.get(game.number) is some(was)
      and has_a_path(told.draw.without_results(), team, was)
      and was.start <= game.start)
    or every _, start in told.latest { start <= game.start }

  paths.results_open_no_path(told.draw, told.draw, team)
}

// ## No more teams are asked

// A team can't hold up a delay, or a change of strip, to a game that it knew of.
pub proof fn a_delay_needs_no_answer(told: Announced, next: Draw, was: Game, question: Question) {
  require told.draw.games.get(question.game) == was and has_a_path(told.draw, question.team, was)
  require was.start <= question.start
  claim not questions(told, next).has(question)
}

// Nor can it hold up a correction that puts it back into such a game, whatever was published as it
// went out.
pub proof fn a_team_that_was_told_holds_up_no_correction(
  told: Announced,
  next: Draw,
  corrected: Draw,
  was: Game,
  question: Question,
) {
  require told.draw.games.get(question.game) == was and has_a_path(told.draw, question.team, was)
  require was.start <= question.start and identical(corrected.games, next.games)
  claim not questions(told.followed_by(next), corrected).has(question)

  paths.results_open_no_path(corrected, next, question.team)
}
