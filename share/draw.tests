// Small draws for the tests, and a slow, plain way to play one out.
import time
import ./team { TeamId }

// A time on the Saturday of the tests' tournament.
pub fn at(hour: Int, minute: Int = 0) -> Moment {
  (time.parse("2027-03-06T00:00:00Z") else never) + 1h * hour + 1m * minute
}

pub fn game(
  number: GameNumber,
  start: Moment,
  strip: Strip,
  red: Entrant,
  yellow: Entrant,
) -> Game {
  Game { number, start, strip, red, yellow }
}

pub fn draw_of(games: [Game]) -> Draw { Draw { games: Map.of(games, it => (Int(it.number), it)) } }

// Two semifinals at 09:00, and then a final (3) and a consolation game (4) at 14:00.
pub fn four_team_draw() -> Draw {
  draw_of([
    game(1, at(9), 1, :team(1), :team(2)),
    game(2, at(9), 2, :team(3), :team(4)),
    game(3, at(14), 1, :winner_of(1), :winner_of(2)),
    game(4, at(14), 2, :loser_of(1), :loser_of(2)),
  ])
}

// The makings of a generated game. The ranges are small, so that games often meet.
pub type Pick = Int where 0 <= it <= 15
pub data Sketch { slot: Pick, strip: Pick, red: Pick, yellow: Pick, outcome: Pick }

pub fn sketched(sketches: [Sketch]) -> Draw {
  var draw = Draw {}
  for index, sketch in sketches[..min(sketches.size, 7)] {
    number = index + 1
    start = at(9 + 2 * index) + 30m * sketch.slot
    (red, yellow) = (picked(sketch.red, number), picked(sketch.yellow, number))
    draw.games[number] = game(number, start, 1 + sketch.strip % 3, red, yellow)
    if sketch.outcome >= 12 {
      draw.results[number] = Result { winner: Side.all[sketch.outcome % 2], finished: start + 90m }
    }
  }

  draw
}

fn picked(pick: Pick, number: Int) -> Entrant {
  if pick < 6 or number == 1 { return :team(1 + pick % 6) }
  feeder = 1 + (pick / 2) % (number - 1)
  if pick % 2 == 0 { :winner_of(feeder) } else { :loser_of(feeder) }
}

// Each game's red and yellow teams, by its number.
pub type LineUps = Map<Int, (TeamId, TeamId)>

// Plays the draw forward in every possible way.
pub fn every_line_up(draw: Draw) -> List<LineUps> {
  numbers = draw.games.keys().sorted()
  List.filled_by(1 << numbers.size, coins => {
    var line_ups = LineUps(), teams = Map<Entrant, TeamId>()
    for index, number in numbers {
      next = draw.games.get(number) else never
      (red, yellow) = (team_in(teams, next.red), team_in(teams, next.yellow))
      winner = draw.results.get(number)?.winner else Side.all[(coins >> index) & 1]
      line_ups[number] = (red, yellow)
      teams[:winner_of(number)] = if winner == :red { red } else { yellow }
      teams[:loser_of(number)] = if winner == :red { yellow } else { red }
    }

    line_ups
  })
}

fn team_in(teams: Map<Entrant, TeamId>, entrant: Entrant) -> TeamId {
  if entrant is :team(id) { id } else { teams.get(entrant) else never }
}

test "a game ends when its result is in, or else when its time is up" {
  var draw = four_team_draw()
  draw.results[1] = Result { winner: :red, finished: at(10, 15) }
  expect draw.in_order().map(it => draw.end_of(it)) == [at(10, 15), at(11), at(16), at(16)]
}

test "a late finish lengthens a game that has no result, and never shortens one" {
  var draw = four_team_draw()
  for number in [1, 2] { draw.late_finishes[number] = at(11, 22) }
  draw.results[1] = Result { winner: :red, finished: at(11, 10) }
  expect draw.in_order().map(it => draw.end_of(it)) == [at(11, 10), at(11, 22), at(16), at(16)]
  expect draw.still_to_play(at(11, 21)).map(it => Int(it.number)) == [2, 3, 4]
  draw.timing.game_minutes = 150
  expect draw.end_of(draw.in_order()[1]) == at(11, 30)
}

test "a late finish goes with its game's start, and comes back if that's undone" {
  var draw = four_team_draw(), games = copy draw.games
  for number in [1, 2, 4] { draw.late_finishes[number] = at(17) }
  games[1] = game(1, at(9, 5), 1, :team(1), :team(2))
  games[2] = game(2, at(9), 3, :team(4), :team(3))
  games.swap_remove(4)
  expect draw.with_games(games).late_finishes.keys() == [2]
  expect draw.with_games(games).reverting([1, 2, 4], draw) == draw
}
