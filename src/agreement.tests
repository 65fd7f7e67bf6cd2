import ../share/draw { Entrant, Result, at, four_team_draw, game }

fn announced(sample: Draw = four_team_draw()) -> Announced { Announced {}.followed_by(sample) }

fn with_final_at(start: Moment, take sample: Draw = four_team_draw()) -> Draw {
  sample.games[3] = game(3, start, 1, :winner_of(1), :winner_of(2))
  sample
}

fn after_game_1(winner: draw.Side, take sample: Draw = four_team_draw()) -> Draw {
  sample.results[1] = Result { winner, finished: at(11) }
  sample
}

// Each as its game and then its team.
fn asked(told: Announced, next: Draw) -> List<(Int, Int)> {
  questions(told, next).map(question => (question.game, question.team)).sorted()
}

test "a first draw, a delay and a result need nobody's agreement" {
  expect asked(Announced {}, four_team_draw()).is_empty()
  expect asked(announced(), with_final_at(at(15))).is_empty()
  expect asked(announced(), after_game_1(:red)).is_empty()
}

test "an earlier start needs every team that could still play, and no other" {
  expect asked(announced(), with_final_at(at(13, 59))) == [(3, 1), (3, 2), (3, 3), (3, 4)]
  played = after_game_1(:red)
  expect asked(announced(played), with_final_at(at(13), played)) == [(3, 1), (3, 3), (3, 4)]
}

test "taking back a delay is moving earlier" {
  delayed = announced().followed_by(with_final_at(at(15)))
  expect asked(delayed, four_team_draw()).size == 4
}

test "swapping teams into a game needs those teams" {
  var swapped = four_team_draw()
  swapped.games[1] = game(1, at(9), 1, :team(1), :team(3))
  swapped.games[2] = game(2, at(9), 2, :team(2), :team(4))
  expect asked(announced(), swapped) == [(1, 3), (2, 2)]
}

test "a redraw needs a team that a result had put out of that game" {
  var played = after_game_1(:red)
  played.games[4] = game(4, at(11, 45), 2, :loser_of(1), :loser_of(2))
  var swapped = copy played
  swapped.games[3] = game(3, at(14), 1, :team(2), :winner_of(2))
  swapped.games[4] = game(4, at(11, 45), 2, each(Entrant.team(1), :winner_of(1)), :loser_of(2))

  // Team 2 isn't asked, since no game was ever announced for later than 14:00.
  expect asked(announced(played), swapped) == [(4, 1)]
}

test "a game can't be canceled and added again earlier, but one can be added at the end" {
  var next = four_team_draw()
  for number in [3, 4] { next.games.swap_remove(number) }
  canceled = announced().followed_by(next)
  next.games[5] = game(5, at(13), 1, :winner_of(1), :winner_of(2))
  expect asked(canceled, next).size == 4
  next.games[5] = game(5, at(14), 1, :winner_of(1), :winner_of(2))
  expect asked(canceled, next).is_empty()
}

test "a corrected result needs a team whose game was added early while it was out" {
  var next = after_game_1(:red)
  next.games[5] = game(5, at(11, 30), 3, :winner_of(1), :team(5))
  next.games[6] = game(6, at(18), 3, :winner_of(3), :team(5))
  added = announced(after_game_1(:red)).followed_by(next)
  expect asked(added, after_game_1(:yellow, next)) == [(5, 2)]

  // Games that everyone knew of from the start aren't affected.
  expect asked(announced(next), after_game_1(:yellow, next)).is_empty()
}

test "a corrected result needs a team only if its game was brought forward" {
  expect asked(announced(after_game_1(:red)), after_game_1(:yellow)).is_empty()
  moved = announced().followed_by(after_game_1(:red, with_final_at(at(13))))
  expect asked(moved, after_game_1(:yellow, with_final_at(at(13)))) == [(3, 2)]
}

test "a team that's left out expects the last start that it could have heard of" {
  out = after_game_1(:red)
  var told = announced()
  for (start, expected) in [(13, 14), (12, 14), (13, 14), (15, 15), (14, 15)] {
    told = told.followed_by(with_final_at(at(start), out))
    expect told.expected_start(2, 3) == at(expected) and told.expected_start(1, 3) == at(start)
  }
}

test "a game that's redrawn early doesn't hold up a correction for a team that knew of it" {
  var out = after_game_1(:red)
  out.results[2] = Result { winner: :red, finished: at(11) }
  out.games[4] = game(4, at(12), 2, :loser_of(1), :team(5))
  var redrawn = copy out
  redrawn.games[4] = game(4, at(12), 2, :loser_of(1), :loser_of(2))
  told = announced(out).followed_by(redrawn)
  expect asked(told, after_game_1(:yellow, redrawn)).is_empty()
  redrawn.results[2] = Result { winner: :yellow, finished: at(11) }
  expect asked(told, redrawn) == [(4, 3)]
}

test "a game that the last release brought forward still needs the teams that were out" {
  moved = with_final_at(at(13), after_game_1(:red))
  told = Announced.upgrade(AnnouncedV1 { draw: moved, latest: announced().latest })
  expect asked(told, after_game_1(:yellow, moved)) == [(3, 2)] and asked(told, moved).is_empty()
}
