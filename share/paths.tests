import ./draw { Result, Sketch, at, draw_of, every_line_up, four_team_draw, game, sketched }

test "a team could play just where some way of playing the draw out puts it" (
  sketches: List<Sketch>,
) {
  sample = sketched(sketches)
  ways = every_line_up(sample)
  for number, next in sample.games {
    for team in 1..=6 {
      expect could_play(sample, team, next)
        == ways.any(way => way.get(number) is some((red, yellow)) and [red, yellow].has(team))
    }
  }
}

test "a result closes the other path" {
  var sample = four_team_draw()
  sample.results[1] = Result { winner: :yellow, finished: at(11) }
  final = sample.games.get(3) else never
  expect [1, 2, 3, 4].filter(team => could_play(sample, team, final)) == [2, 3, 4]
}

test "two teams that meet 100 times are traced without trying every path" {
  var games: List<Game> = [game(1, at(9), 1, :team(1), :team(2))]
  for number in 2..=100 {
    games.push(game(number, at(9), 1, :winner_of(number - 1), :loser_of(number - 1)))
  }

  var cleared = Cleared()
  expect same_team(draw_of(games), :winner_of(100), :loser_of(100), edit cleared) is none
}
