// Who has to agree before one draw may take the place of another.
import ../share/draw { Draw, Game }
import ../share/outlook
import ../share/paths {
  Outcomes, could_be_in, could_play, equal_draws_play_alike, has_a_path, plays_in, possible_teams,
}
import ../share/team { TeamId }

// What the teams have been told.
pub data Announced {
  draw: Draw = Draw {},

  // The latest start that each game has ever been given, even if it has since been canceled. A game
  // that `hides_a_newcomer` counts as brought forward from the last start announced before it.
  latest: Map<Int, Moment> = Map(),
}

// "Can this team play this game at this time?" An answer is worth nothing for any other time.
pub data Question { team: TeamId, game: Int, start: Moment }

pub fn Announced.followed_by(self, next: Draw) -> Announced {
  claim identical(result.draw, next) and result.is_complete() and result.remembers(self)

  last_start = @latest.values().max()
  var latest = copy @latest
  for number, game in next.games {
    var start = max(game.start, latest.get(number) else game.start)
    if last_start is some(last) and start < last and hides_a_newcomer(@draw, next, game) {
      start = last
    }

    latest[number] = start
  }

  Announced { draw: next, latest }
}

// The team is newly drawn to reach this game, but by a way that a result has closed. So it isn't
// asked about the game, and yet a correction could put it there.
spec fn is_hidden_newcomer(told: Draw, next: Draw, team: TeamId, game: Game) -> Bool {
  has_a_path(next.without_results(), team, game)
    and not has_a_path(next, team, game)
    and not (told.games.get(game.number) is some(was)
      and has_a_path(told.without_results(), team, was))
}

fn hides_a_newcomer(told: Draw, next: Draw, game: Game) -> Bool {
  proved require next.games.get(game.number) == game
  claim result == any team: TeamId { is_hidden_newcomer(told, next, team, game) }

  if next.games == told.games {
    proof equal_draws_play_alike(told.without_results(), next.without_results())
    return false
  }

  (was_drawn, is_drawn) = (told.without_results(), next.without_results())
  possible_teams(is_drawn, game)
    .any(team => not could_be_in(was_drawn, team, game.number) and not could_play(next, team, game))
}

// Whether this game has ever been announced for `start` or later.
pub fn Announced.reaches(self, game: Int, start: Moment) -> Bool {
  @latest.get(game) is some(latest) and start <= latest
}

// Whether `latest` has every start in this draw.
pub spec fn Announced.is_complete(self) -> Bool {
  every number, game in @draw.games { @reaches(number, game.start) }
}

// Whether it has all that a correction will need of what was announced before.
pub spec fn Announced.remembers(self, earlier: Announced) -> Bool {
  (every number, start in earlier.latest { @reaches(number, start) })
    and every number, game in @draw.games {
      if any team: TeamId { is_hidden_newcomer(earlier.draw, @draw, team, game) } {
        every _, start in earlier.latest { @reaches(number, start) }
      }
    }
}

// The questions that all need a yes before `next` is announced.
pub fn questions(told: Announced, next: Draw) -> List<Question> {
  claim every question: Question { result.has(question) == is_needed(told, next, question) }

  var found = List<Question>()
  for _, game in next.games {
    invariant every question: Question {
      found.has(question) == (not _rest.has(question.game) and is_needed(told, next, question))
    }

    found.append(questions_about(told, next, game))
  }

  found
}

pub spec fn is_needed(told: Announced, next: Draw, question: Question) -> Bool {
  next.games.get(question.game) is some(game)
    and game.start == question.start
    and has_a_path(next, question.team, game)
    and (is_moved_earlier(told, game) or not is_expected(told, next, question.team, game))
}

spec fn is_moved_earlier(told: Announced, game: Game) -> Bool {
  told.draw.games.get(game.number) is some(was) and game.start < was.start
}

spec fn is_expected(told: Announced, next: Draw, team: TeamId, game: Game) -> Bool {
  (told.draw.games.get(game.number) is some(was) and has_a_path(told.draw, team, was))
    or (every _, start in told.latest { start <= game.start })
    or (next.games == told.draw.games
      and told.draw.games.has(game.number)
      and told.latest.get(game.number) is some(latest)
      and latest <= game.start)
}

fn questions_about(told: Announced, next: Draw, game: Game) -> List<Question> {
  proved require next.games.get(game.number) == game
  claim every question: Question {
    result.has(question) == (question.game == game.number and is_needed(told, next, question))
  }

  teams = possible_teams(next, game)
  var found = List<Question>()
  for done, team in teams {
    invariant every question: Question {
      found.has(question)
        == (question.game == game.number
          and teams[..done].has(question.team)
          and is_needed(told, next, question))
    }

    if is_early_for(told, next, team, game) {
      found.push(Question { team, game: game.number, start: game.start })
    }
  }

  found
}

// Whether `game` starts before the time that this team has reason to expect it.
fn is_early_for(told: Announced, next: Draw, team: TeamId, game: Game) -> Bool {
  claim result == (is_moved_earlier(told, game) or not is_expected(told, next, team, game))

  if told.draw.games.get(game.number) is some(was) {
    if game.start < was.start { return true }
    if could_play(told.draw, team, was) { return false }

    // Nothing is redrawn, so it's a corrected result that lets the team in. The game may have been
    // brought forward without them.
    if next.games == told.draw.games and told.latest.get(game.number) is some(latest) {
      return game.start < latest
    }
  }

  // The team isn't expecting this game, which may be in place of any other.
  told.latest.any((_, start) => game.start < start)
}

// The spec's rule: if a game is earlier than announced, then whatever the results, whoever plays in
// it is asked about that very time.
pub proof fn nobody_is_moved_unasked(
  told: Announced,
  next: Draw,
  was: Game,
  game: Game,
  path: Outcomes,
  team: TeamId,
) {
  require told.draw.games.get(game.number) == was and next.games.get(game.number) == game
  require game.start < was.start and plays_in(next, path, team, game)
  claim questions(told, next).has(Question { team, game: game.number, start: game.start })
}

// The harm: a team that isn't asked never has a game come sooner than it was told. Either it knew
// that it might still play this one, no later than now, or no game was ever announced for later.
// Only a change that leaves every game as it was gets off more lightly, and even then this game has
// never been announced for later.
pub proof fn nobody_is_caught_out(
  told: Announced,
  next: Draw,
  game: Game,
  path: Outcomes,
  team: TeamId,
) {
  require next.games.get(game.number) == game and plays_in(next, path, team, game)
  require not questions(told, next).has(Question { team, game: game.number, start: game.start })
  claim (told.draw.games.get(game.number) is some(was)
      and has_a_path(told.draw, team, was)
      and was.start <= game.start)
    or (every _, start in told.latest { start <= game.start })
    or (next.games == told.draw.games
      and told.latest.get(game.number) is some(latest)
      and latest <= game.start)
}

// The harm as a captain would put it: we were shown when our next game is, and a new draw has us
// play before that, though nobody asked.
pub proof fn no_redraw_has_a_team_play_sooner(
  told: Announced,
  next: Draw,
  shown: Game,
  game: Game,
  path: Outcomes,
  team: TeamId,
) {
  require outlook.is_first(told.draw, team, shown) and told.reaches(shown.number, shown.start)
  require next.results == told.draw.results and not next.is_played(game.number)
  require next.games.get(game.number) == game and plays_in(next, path, team, game)
  require game.start < shown.start
  claim questions(told, next).has(Question { team, game: game.number, start: game.start })

  if next.games == told.draw.games { equal_draws_play_alike(told.draw, next) }
}

// The harm in two steps. `next` draws a team to reach a game that's new to it, by a way that a
// result has closed. If a correction then puts it there unasked, no game had been announced for
// later.
pub proof fn nobody_is_caught_out_by_a_later_correction(
  told: Announced,
  next: Draw,
  corrected: Draw,
  game: Game,
  path: Outcomes,
  team: TeamId,
) {
  require next.games.get(game.number) == game and identical(corrected.games, next.games)
  require is_hidden_newcomer(told.draw, next, team, game) and plays_in(corrected, path, team, game)
  require not questions(told.followed_by(next), corrected)
    .has(Question { team, game: game.number, start: game.start })
  claim every _, start in told.latest { start <= game.start }
}

// A team can't hold up a delay, or a change of strip, to a game that it knew of.
pub proof fn a_delay_needs_no_answer(told: Announced, next: Draw, was: Game, question: Question) {
  require told.draw.games.get(question.game) == was and has_a_path(told.draw, question.team, was)
  require was.start <= question.start
  claim not questions(told, next).has(question)
}

// Nor can it hold up a correction that puts it back into such a game, whatever was published as it
// went out.
pub proof fn a_team_that_was_told_holds_up_no_correction(
  told: Announced,
  next: Draw,
  corrected: Draw,
  was: Game,
  question: Question,
) {
  require told.draw.games.get(question.game) == was and has_a_path(told.draw, question.team, was)
  require was.start <= question.start and identical(corrected.games, next.games)
  claim not questions(told.followed_by(next), corrected).has(question)
}
