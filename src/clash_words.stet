// Says what a clash is, and how it could come about, in words that the organizer can act on.
import ../share/clashes { Clash }
import ../share/draw { Game, strip_letter }
import ../share/paths { Route }
import ../share/rink_time
import ../share/tournament { Tournament }
import ../share/words

pub fn explain(shown: Tournament, clash: Clash) -> Text {
  match clash {
    :no_such_strip(number) =>
      "Game {number} is on strip {strip_letter(game(shown, number).strip)}, which isn't in use."
    :no_such_feeder(number) => "Game {number} takes a team from a game that isn't in the draw."
    :before_feeder(number, feeder) =>
      "Game {number} takes a team from game {feeder}, so it has to start after that."
    :same_strip(number, other) =>
      "Games {number} and {other} overlap on strip {strip_letter(game(shown, number).strip)}."
    :meets_itself(number, route) => "{story(shown, route)} on both sides of game {number}."
    :too_close(number, other, route) =>
      "{story(shown, route)} {too_close(shown, game(shown, number), game(shown, other))}"
  }
}

fn game(shown: Tournament, number: Int) -> Game {
  copy shown.draw.games.get(number) else panic("a clash only names games that are in the draw")
}

fn too_close(shown: Tournament, a: Game, b: Game) -> Text {
  (first, second) = if a.start <= b.start { (a, b) } else { (b, a) }
  gap = second.start - shown.draw.end_of(first)
  games = "games {first.number} and {second.number}"
  if gap < 0s { return "in {games} at once." }
  "in {games} with {rink_time.span(gap)} of rest, and need {rink_time.span(shown.draw.rest())}."
}

// Begins a sentence, as in "If Muir win game 1 and lose game 5, they are".
fn story(shown: Tournament, route: Route) -> Text {
  var supposed = copy shown.draw, steps = List<Text>()
  for number in route.path.keys().sorted() {
    if supposed.is_played(number) { continue }
    (next, winner) = (game(shown, number), route.path.get(number) else never)
    has_won = supposed.team_in(next.entrant(winner)) == route.team
    steps.push("{if has_won { "win" } else { "lose" }} game {number}")
    supposed = supposed.supposing(next, winner)
  }

  name = shown.team_name(route.team)
  if steps.is_empty() { "{name} are" } else { "If {name} {words.listed(steps)}, they are" }
}
