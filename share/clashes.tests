import ./draw { Result, Sketch, at, draw_of, every_line_up, four_team_draw, game, sketched }

fn with_final_at(start: Moment, strip: Int = 3) -> Draw {
  var sample = four_team_draw()
  sample.games[3] = game(3, start, strip, :winner_of(1), :winner_of(2))
  sample
}

test "a winner's game and a loser's game can be on at once" {
  expect find(four_team_draw()).is_empty()
  expect find(Draw {}).is_empty()
}

test "exactly the set rest is enough, and a minute less isn't" {
  expect find(with_final_at(at(11, 30))).is_empty()
  expect find(with_final_at(at(11, 29))) is [:too_close(1, 3, _), :too_close(2, 3, _)]
}

test "a strip is free from the minute that its game ends" {
  first = game(1, at(9), 1, :team(1), :team(2))
  expect find(draw_of([first, game(2, at(11), 1, :team(3), :team(4))])).is_empty()
  expect find(draw_of([first, game(2, at(10, 59), 1, :team(3), :team(4))])) == [:same_strip(1, 2)]
}

test "a game can't come before those that feed it, however long before" {
  expect find(with_final_at(at(1))) == [:before_feeder(3, 1), :before_feeder(3, 2)]
}

test "a game needs a strip, its feeders and two different teams" {
  expect find(with_final_at(at(14), strip: 5)) == [:no_such_strip(3)]
  expect find(draw_of([game(2, at(9), 1, :team(1), :loser_of(1))])) == [:no_such_feeder(2)]

  var sample = four_team_draw()
  sample.games[3] = game(3, at(18), 1, :winner_of(1), :team(2))
  expect find(sample) is [:meets_itself(3, route)] and route.team == 2
}

test "a clash on just one path is found, and goes once a result closes that path" {
  var sample = four_team_draw()
  sample.games[5] = game(5, at(17), 1, :winner_of(4), :team(5))
  sample.games[6] = game(6, at(18), 2, :team(3), :team(6))
  expect find(sample) is [:too_close(5, 6, route)]
    and route.team == 3
    and route.path.get(2) == :yellow
    and route.path.get(4) == :yellow

  sample.results[2] = Result { winner: :red, finished: at(11) }
  expect find(sample).is_empty()
}

test "games that finish early free their teams early" {
  var sample = with_final_at(at(11))
  for number in [1, 2] {
    sample.results[number] = Result { winner: :red, finished: at(10, 30) }
  }

  expect find(sample).is_empty()
}

test "a late game holds its strip and its teams until its finish" {
  var sample = with_final_at(at(11, 30))
  sample.games[5] = game(5, at(11), 1, :team(5), :team(6))
  expect find(sample).is_empty()
  sample.late_finishes[1] = at(11, 1)
  expect find(sample) is [:too_close(1, 3, _), :same_strip(1, 5)]
}

test "a walkover holds neither strip nor teams if it's given before its game's start" {
  var sample = draw_of([
    game(1, at(9), 1, :team(1), :team(2)),
    game(2, at(10), 1, :team(3), :team(4)),
    game(3, at(10), 2, :team(3), :team(5)),
  ])

  sample.results[2] = Result { winner: :red, finished: at(9, 59) }
  expect find(sample).is_empty()
  sample.results[2] = Result { winner: :red, finished: at(10) }
  expect find(sample) is [:same_strip(1, 2), :too_close(2, 3, _)]
}

test "a game that a walkover feeds still has to start after it" {
  var sample = with_final_at(at(9))
  for number in [1, 2] {
    sample.results[number] = Result { winner: :red, finished: at(8) }
  }

  expect find(sample) == [:before_feeder(3, 1), :before_feeder(3, 2)]
}

test "two games share a team just when some way of playing the draw out says so" (
  sketches: List<Sketch>,
) {
  sample = sketched(sketches)
  ways = every_line_up(sample)
  var cleared = Cleared()
  for _, a in sample.games {
    for _, b in sample.games {
      is_shared = ways.any(way => {
        (in_a, in_b) = (way.get(a.number) else never, way.get(b.number) else never)
        [in_a.0, in_a.1].any(team => team == in_b.0 or team == in_b.1)
      })

      expect (team_in_both(sample, a, b, edit cleared) is not none) == is_shared
    }
  }
}
