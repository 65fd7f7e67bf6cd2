// A draw is a tournament's schedule: its games, the time that they're given, and the results so
// far.
import ./paths
import ./team { TeamId }

// This keeps the check of every path quick. A triple knockout of 64 teams needs about 190.
pub const max_games = 250

pub type GameNumber = Int where 1 <= it <= 9_999
pub type Strip = Int where 1 <= it <= 12, "Choose from 1 to 12 strips."
pub type GameMinutes = Int where 30 <= it <= 360, "Allow 30 to 360 minutes for a game."
pub type RestMinutes = Int where 0 <= it <= 1_440, "Allow 0 to 1,440 minutes of rest."
pub type Label = Text where it.char_count() <= 24, "Keep this to 24 characters."

pub data Timing {
  strips: Strip = 4,
  game_minutes: GameMinutes = 120,
  rest_minutes: RestMinutes = 30,
}

// A game's two sides are known by the handles of their stones.
pub type Side = red | yellow

pub table Side.other(self) -> Side {
  :red    => :yellow
  :yellow => :red
}

pub type Entrant = team(TeamId) | winner_of(GameNumber) | loser_of(GameNumber)

// The number of the game that decides who this is, or 0 for a named team.
pub fn Entrant.feeder(self) -> Int {
  match self {
    :team(_) => 0
    :winner_of(number) | :loser_of(number) => number
  }
}

// Teams only come from games with lower numbers, so no path can go round in a circle.
pub data Game {
  key number: GameNumber,
  start: Moment,
  strip: Strip,
  red: Entrant,
  yellow: Entrant,
  bracket: Label = "",  // such as "Consolation"
  title: Label = "",    // such as "Final"
} where red.feeder() < number and yellow.feeder() < number

pub fn Game.entrant(self, side: Side) -> Entrant {
  match side {
    :red => @red
    :yellow => @yellow
  }
}

pub fn Game.is_fed_by(self, number: Int) -> Bool {
  @red.feeder() == number or @yellow.feeder() == number
}

pub type Shots = Int where 0 <= it <= 99, "Enter a score from 0 to 99."
pub data Score { red: Shots, yellow: Shots }

pub fn Score.shots(self, side: Side) -> Shots {
  if side == :red { @red } else { @yellow }
}

// A walkover has no score. `finished` is when the teams were known to be off the ice.
pub data Result { winner: Side, score: Score? = none, finished: Moment }

pub type Games = Map<Int, Game> where it.all((number, game) => game.number == number)

// Whether this game has the same entrants in both, or is in neither.
pub spec fn is_drawn_alike(games: Games, others: Games, number: Int) -> Bool {
  games.get(number)?.red == others.get(number)?.red
    and games.get(number)?.yellow == others.get(number)?.yellow
}

pub data Draw {
  timing: Timing = Timing {},
  games: Games = Map(),
  results: Map<Int, Result> = Map(),

  // By game. One stays after its game's result is in, since that may be taken back.
  late_finishes: Map<Int, Moment> = Map(),
}

pub fn Draw.is_played(self, number: Int) -> Bool { @results.has(number) }

// A game holds its strip and its teams until its result is in, or else until its time is up.
pub fn Draw.end_of(self, game: Game) -> Moment {
  @results.get(game.number)?.finished else @time_up(game)
}

// A late finish never shortens a game, even if games have since been given longer.
pub fn Draw.time_up(self, game: Game) -> Moment {
  on_time = game.start + 1m * @timing.game_minutes
  max(on_time, @late_finishes.get(game.number) else on_time)
}

pub fn Draw.is_running_late(self, number: Int) -> Bool {
  @late_finishes.has(number) and not @is_played(number)
}

// A walkover that was given before its game's start holds neither strip nor teams.
pub fn Draw.is_called_off(self, game: Game) -> Bool {
  @results.get(game.number) is some(result)
    and result.score is none
    and result.finished < game.start
}

pub fn Draw.rest(self) -> Duration { 1m * @timing.rest_minutes }

pub fn Draw.in_order(self) -> List<Game> {
  @games.values().sorted_by(game => (game.start, game.strip, game.number))
}

// The games that have no result, and whose time isn't up.
pub fn Draw.still_to_play(self, now: Moment) -> List<Game> {
  @in_order().filter(game => not @is_played(game.number) and now < @end_of(game))
}

// The team that an entrant is, once the results have settled that.
// allow(deep-input): each call goes back a game, and a draw has at most `max_games`.
pub fn Draw.team_in(self, entrant: Entrant) -> TeamId? {
  decreases entrant.feeder()
  claim terminates
  claim result == paths.settled_team(self, entrant)

  if entrant is :team(id) { return id }
  game = try @games.get(entrant.feeder())
  winner = (try @results.get(game.number)).winner
  @team_in(game.entrant(if entrant is :winner_of(_) { winner } else { winner.other() }))
}

// The draw as it would be if `winner` won this game, in the time that's allowed.
pub fn Draw.supposing(self, game: Game, winner: Side) -> Draw {
  claim identical(result.games, @games) and result.results.get(game.number)?.winner == winner
  claim every number: Int {
    number == game.number or result.results.get(number) == @results.get(number)
  }

  var supposed = copy self
  supposed.results[game.number] = Result { winner, finished: @end_of(game) }
  supposed
}

pub fn Draw.without_results(self) -> Draw { Draw { ..self, results: Map() } }

// A late finish only holds for the start that it was given with.
pub fn Draw.move(edit self, game: Game, start: Moment) {
  @games[game.number] = Game { ..game, start }
  @late_finishes.swap_remove(game.number)
}

// This draw with other games. A game keeps its late finish only if it keeps its start.
pub fn Draw.with_games(self, games: Games) -> Draw {
  late_finishes =
    @late_finishes.filter((number, _) => games.get(number)?.start == @games.get(number)?.start)
  Draw { ..self, games, late_finishes }
}

// This draw with some of its games as they are in `original`, or left out if they aren't in that.
pub fn Draw.reverting(self, numbers: [Int], original: Draw) -> Draw {
  claim identical(result, Draw { ..self, games: result.games, late_finishes: result.late_finishes })
  claim if numbers.is_empty() { identical(result, self) }
  claim every number: Int {
    result.games.get(number)
      == if numbers.has(number) { original.games.get(number) } else { @games.get(number) }
  }

  claim every number: Int {
    result.late_finishes.get(number)
      == if numbers.has(number) and original.late_finishes.has(number) {
        original.late_finishes.get(number)
      } else {
        @late_finishes.get(number)
      }
  }

  var games = copy @games, late_finishes = copy @late_finishes
  for number in numbers {
    if original.games.get(number) is some(game) {
      games[number] = game
    } else {
      games.swap_remove(number)
    }

    if original.late_finishes.get(number) is some(finish) { late_finishes[number] = finish }
  }

  Draw { ..self, games, late_finishes }
}

// The games that name this entrant, soonest first.
pub fn Draw.games_for(self, entrant: Entrant) -> List<Game> {
  named = @games.values().filter(game => game.red == entrant or game.yellow == entrant)
  named.sorted_by(game => game.start)
}

pub fn strip_letter(strip: Strip) -> Text { "ABCDEFGHIJKL"[strip - 1..strip] }
