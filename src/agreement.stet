// Who has to agree before one draw may take the place of another.
import ../share/draw { Draw, Game }
import ../share/paths { Outcomes, could_play, has_a_path, plays_in, possible_teams }
import ../share/team { TeamId }

// What the teams have been told.
pub data Announced {
  draw: Draw = Draw {},

  // The latest start that each game has ever been given, even if it has since been canceled.
  latest: Map<Int, Moment> = Map(),
}

// "Can this team play this game at this time?" An answer is worth nothing for any other time.
pub data Question { team: TeamId, game: Int, start: Moment }

pub fn Announced.followed_by(self, next: Draw) -> Announced {
  var latest = copy @latest
  for number, game in next.games {
    latest[number] = max(game.start, latest.get(number) else game.start)
  }

  Announced { draw: next, latest }
}

// Whether this game has ever been announced for `start` or later.
pub fn Announced.reaches(self, game: Int, start: Moment) -> Bool {
  @latest.get(game) is some(latest) and start <= latest
}

// The questions that all need a yes before `next` is announced.
pub fn questions(told: Announced, next: Draw) -> List<Question> {
  claim every question: Question { result.has(question) == is_needed(told, next, question) }

  var found = List<Question>()
  for _, game in next.games {
    invariant every question: Question {
      found.has(question) == (not _rest.has(question.game) and is_needed(told, next, question))
    }

    found.append(questions_about(told, next, game))
  }

  found
}

spec fn is_needed(told: Announced, next: Draw, question: Question) -> Bool {
  next.games.get(question.game) is some(game)
    and game.start == question.start
    and has_a_path(next, question.team, game)
    and is_early_for(told, next, question.team, game)
}

pub fn questions_about(told: Announced, next: Draw, game: Game) -> List<Question> {
  proved require next.games.get(game.number) == game
  claim every question: Question {
    result.has(question) == (question.game == game.number and is_needed(told, next, question))
  }

  possible_teams(next, game)
    .filter(team => is_early_for(told, next, team, game))
    .map(team => Question { team, game: game.number, start: game.start })
}

// Whether `game` starts before the time that this team has reason to expect it.
fn is_early_for(told: Announced, next: Draw, team: TeamId, game: Game) -> Bool {
  if told.draw.games.get(game.number) is some(was) {
    if game.start < was.start { return true }
    if could_play(told.draw, team, was) { return false }

    // Nothing is redrawn, so it's a corrected result that lets the team in. The game may have been
    // brought forward without them.
    if next.games == told.draw.games and told.latest.get(game.number) is some(latest) {
      return game.start < latest
    }
  }

  // The team isn't expecting this game, which may be in place of any other.
  told.latest.any((_, start) => game.start < start)
}

// The spec's rule: if a game is earlier than announced, then whatever the results, whoever plays in
// it is asked about that very time.
pub proof fn nobody_is_moved_unasked(
  told: Announced,
  next: Draw,
  was: Game,
  game: Game,
  path: Outcomes,
  team: TeamId,
) {
  require told.draw.games.get(game.number) == was and next.games.get(game.number) == game
  require game.start < was.start and plays_in(next, path, team, game)
  claim questions(told, next).has(Question { team, game: game.number, start: game.start })
}

// The harm: a team that isn't asked never has a game come sooner than it was told. Either it knew
// that it might still play this one, no later than now, or no game was ever announced for later.
// Only a change that leaves every game as it was gets off more lightly, and even then this game has
// never been announced for later.
pub proof fn nobody_is_caught_out(
  told: Announced,
  next: Draw,
  game: Game,
  path: Outcomes,
  team: TeamId,
) {
  require next.games.get(game.number) == game and plays_in(next, path, team, game)
  require is_early_for(told, next, team, game) returns _
  require not questions(told, next).has(Question { team, game: game.number, start: game.start })
  claim (told.draw.games.get(game.number) is some(was)
      and has_a_path(told.draw, team, was)
      and was.start <= game.start)
    or (every _, start in told.latest { start <= game.start })
    or (next.games == told.draw.games
      and told.latest.get(game.number) is some(latest)
      and latest <= game.start)
}

// A team can't hold up a delay, or a change of strip, to a game that it knew of.
pub proof fn a_delay_needs_no_answer(told: Announced, next: Draw, was: Game, question: Question) {
  require told.draw.games.get(question.game) == was and has_a_path(told.draw, question.team, was)
  require was.start <= question.start
  claim not questions(told, next).has(question)
}
