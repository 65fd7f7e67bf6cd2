// Says how one draw differs from the last, as an announcement puts it.
import ../share/draw { Draw, Entrant, Game, Side, is_drawn_alike, strip_letter }
import ../share/rink_time
import ../share/tournament { Tournament, time_and_place }
import ./moving { Move }
import ./stranding

pub fn describe(was: Draw, next: Tournament) -> List<Text> {
  if was.games.is_empty() { return first_draw(next.draw) }

  var lines = List<Text>()
  for number in changed_games(was, next.draw) {
    match (was.games.get(number), next.draw.games.get(number)) {
      (some(old_game), some(game)) => lines.append(changes_to(next, old_game, game))
      (none, some(game)) =>
        lines.push("Game {number} is new: {next.pairing(game)}, {time_and_place(game)}.")
      (_, none) => lines.push("Game {number} is canceled.")
    }
  }

  if was.timing != next.draw.timing { lines.push(timing_of(next.draw)) }
  lines
}

pub fn no_more_games(next: Tournament, who: Entrant) -> Text {
  name = match who {
    :team(id) => next.team_name(id)
    :winner_of(number) => "The winner of game {number}"
    :loser_of(number) => "The loser of game {number}"
  }

  if stranding.may_play_later(next.draw, who) {
    return "{name} has no more games, unless its team is drawn in another."
  }

  "{name} has no more games."
}

// For a game whose result has just been given another winner, or taken back.
pub fn correction(next: Tournament, game: Game) -> Text {
  name = "game {game.number}, {next.pairing(game)}"
  result =
    next.draw.results.get(game.number) else return "The result of {name}, has been taken back."
  "Correction: {next.name_of(game.entrant(result.winner))} won {name}."
}

pub fn called_off(next: Tournament, game: Game, winner: Side) -> Text {
  name = next.name_of(game.entrant(winner))
  "Game {game.number}, {next.pairing(game)}, won't be played. {name} win by a walkover."
}

pub fn late_finish(next: Tournament, game: Game) -> Text {
  finish = rink_time.clock(next.draw.end_of(game))
  state = if next.draw.is_played(game.number) {
    "finished late, at"
  } else {
    "is running late until"
  }

  "Game {game.number}, {next.pairing(game)}, {state} {finish}."
}

pub fn move(next: Draw, moved: Move) -> Text {
  new_start(moved.was, next.games.get(moved.number) else panic("a move removes no game"))
}

// The numbers of the games that have been added, changed or removed, in order.
pub fn changed_games(was: Draw, next: Draw) -> List<Int> {
  claim every number: Int {
    result.has(number) == (was.games.get(number) != next.games.get(number))
  }

  numbers = Set.of(was.games.keys() + next.games.keys()).into_list()
  numbers.filter(number => was.games.get(number) != next.games.get(number)).sorted()
}

// Those of them that have been added or removed, or given other entrants.
pub fn redrawn_games(was: Draw, next: Draw) -> List<Int> {
  claim every number: Int {
    result.has(number) != is_drawn_alike(was.games, next.games, number)
  }

  changed_games(was, next).filter(number => is_redrawn(was, next, number))
}

pub fn is_redrawn(was: Draw, next: Draw, number: Int) -> Bool {
  claim result != is_drawn_alike(was.games, next.games, number)

  before = was.games.get(number) else return next.games.has(number)
  after = next.games.get(number) else return true
  before.red != after.red or before.yellow != after.yellow
}

fn first_draw(next: Draw) -> List<Text> {
  first = next.in_order().first() else return []
  games = next.games.size.with_noun("game", "games")
  ["The draw is out: {games}, starting {rink_time.day_and_clock(first.start)}.", timing_of(next)]
}

fn timing_of(next: Draw) -> Text {
  length = rink_time.span(1m * next.timing.game_minutes)
  strips = Int(next.timing.strips).with_noun("strip", "strips")
  "Games get {length} on {strips}, and teams get at least {rink_time.span(next.rest())} of rest."
}

fn changes_to(next: Tournament, was: Game, game: Game) -> List<Text> {
  var lines = List<Text>()
  name = "Game {game.number}"
  if game.start != was.start {
    lines.push(new_start(was.start, game))
  } else if game.strip != was.strip {
    lines.push("{name} moves to strip {strip_letter(game.strip)}.")
  }

  if (game.red, game.yellow) != (was.red, was.yellow) {
    lines.push("{name} is now {next.pairing(game)}.")
  }

  if (game.bracket, game.title) != (was.bracket, was.title) {
    lines.push("{name} has a new title or bracket.")
  }

  lines
}

fn new_start(was: Moment, game: Game) -> Text {
  way = if game.start < was { "earlier" } else { "later" }
  "Game {game.number} starts {rink_time.span((game.start - was).abs())} {way}: {time_and_place(game)}."
}
