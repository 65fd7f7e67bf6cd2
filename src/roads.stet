// Lays out a bonspiel's usual draw, in which each road is a knockout. If a game could be a team's
// first, its loser drops to the B road, and if it could only be a second, to the C road. A final's
// loser goes no further.
import time
import ../share/draw { Entrant, Game, GameNumber, Label, Timing }
import ../share/rink_time
import ../share/team { TeamId }

pub type RoadCount = Int where 1 <= it <= 3

// Each day's games start between `first` and `last`, by the rink's clock.
pub data Hours { date: time.Date, first: time.TimeOfDay, last: time.TimeOfDay }

// Even if teams need no rest, the ice has to be cleaned and pebbled between games.
const ice_time = 15m

// A place in a road, and the fewest games that a team there has played.
data Seat { entrant: Entrant, played: Int }

// A game that has no time yet. Its number, and those in its entrants, are temporary.
data Pairing {
  number: GameNumber,
  red: Entrant,
  yellow: Entrant,
  played: Int,
  road: Label,
  title: Label,
}

const road_names: [Label] = ["A road", "B road", "C road"]

// Returns none if the games would run past the end of the calendar, or of the game numbers.
pub fn lay_out(
  teams: [TeamId],
  roads: RoadCount,
  timing: Timing,
  hours: Hours,
  first_number: GameNumber,
) -> List<Game>? {
  var pairings = List<Pairing>()
  add_knockout(
    edit pairings,
    teams.map(id => Seat { entrant: :team(id), played: 0 }),
    road_names[0],
  )
  for road in 1..roads {
    dropping = pairings.filter(game => game.played == road and game.title != "Final")
    seats = dropping.map(game => Seat { entrant: :loser_of(game.number), played: road })
    add_knockout(edit pairings, seats, road_names[road])
  }

  put_on_ice(pairings, timing, hours, first_number)
}

// The first round has just enough games to leave a power of two, and the last seats get the byes.
fn add_knockout(edit pairings: List<Pairing>, take first_seats: List<Seat>, road: Label) {
  var seats = first_seats
  while seats.size > 1 {
    var going_on = 1
    while going_on * 2 < seats.size { going_on *= 2 }
    game_count = seats.size - going_on
    var winners = List<Seat>()
    for i in 0..game_count {
      (red, yellow) = (seats[2 * i], seats[2 * i + 1])
      (number, played) = (pairings.size + 1, min(red.played, yellow.played) + 1)
      pairings.push(Pairing {
        number,
        red: red.entrant,
        yellow: yellow.entrant,
        played,
        road,
        title: round_name(going_on),
      })

      winners.push(Seat { entrant: :winner_of(number), played })
    }

    seats = alternating(winners, seats[2 * game_count..])
  }
}

// So that a team with a bye meets one that has played, as far as there are any.
fn alternating(winners: [Seat], byes: [Seat]) -> List<Seat> {
  var seats = List<Seat>()
  for i in 0..max(winners.size, byes.size) {
    if i < winners.size { seats.push(winners[i]) }
    if i < byes.size { seats.push(byes[i]) }
  }

  seats
}

table round_name(going_on: Int) -> Label {
  1    => "Final"
  2    => "Semifinal"
  4    => "Quarterfinal"
  else => ""
}

// Fills one session after another, and numbers the games in the order that they're played.
fn put_on_ice(
  pairings: [Pairing],
  timing: Timing,
  hours: Hours,
  first_number: GameNumber,
) -> List<Game>? {
  var games = List<Game>(), numbers = Map<Int, GameNumber>()
  var start = try opening(hours, hours.date)
  while games.size < pairings.size {
    ready = ready_to_play(pairings, numbers)
    for i, next in ready[..min(ready.size, timing.strips)] {
      number = try GameNumber.of(first_number + games.size)
      numbers[next.number] = number
      (red, yellow) = (renumbered(next.red, numbers), renumbered(next.yellow, numbers))
      games.push(Game {
        number,
        start,
        strip: i + 1,
        red,
        yellow,
        bracket: next.road,
        title: next.title,
      })
    }

    start = try next_session(start, timing, hours)
  }

  games
}

// Teams that have played least go first, and the finals are kept for the end.
fn ready_to_play(pairings: [Pairing], placed: Map<Int, GameNumber>) -> List<Pairing> {
  waiting = pairings.filter(game => not placed.has(game.number))
  ready = waiting.filter(
    game => [game.red, game.yellow].all(it => it is :team(_) or placed.has(it.feeder()))
  )
  before_finals = ready.filter(game => game.title != "Final")
  if before_finals.is_empty() { ready } else { before_finals.sorted_by(game => game.played) }
}

fn renumbered(entrant: Entrant, numbers: Map<Int, GameNumber>) -> Entrant {
  match entrant {
    :team(_) => entrant
    :winner_of(number) => :winner_of(numbers.get(number) else panic("a feeder is placed first"))
    :loser_of(number) => :loser_of(numbers.get(number) else panic("a feeder is placed first"))
  }
}

fn next_session(start: Moment, timing: Timing, hours: Hours) -> Moment? {
  soonest = start + 1m * timing.game_minutes + max(1m * timing.rest_minutes, ice_time)
  local = rink_time.local(soonest)
  if local.time > hours.last { return opening(hours, try local.date.plus_days(1)) }
  max(soonest, try opening(hours, local.date))
}

// If the clocks skip the opening time that day, play begins an hour on.
fn opening(hours: Hours, date: time.Date) -> Moment? {
  rink_time.moment(date, hours.first) else rink_time.moment(date, hours.first.plus(1h))
}
