// Random draws with no clashes, for the tests that need no server.
import random
import ../../share/clashes
import ../../share/draw { Draw, Entrant, Result, Score, Side, at, game }
import ../../share/fixture { fixture_of }

// Up to seven games, each put as early as it can go from a random time, and some with results.
pub fn crowded_draw(edit dice: random.Rng) -> Draw {
  var sample = Draw {}
  sample.timing.rest_minutes = [0, 17, 30][dice.below(3)]
  for _ in 0..7 {
    number = sample.games.size + 1
    (red, yellow) = (any_entrant(number, edit dice), any_entrant(number, edit dice))
    var added = game(number, at(9, dice.below(240)), 1 + dice.below(3), red, yellow)
    var trial = copy sample
    for _ in 0..80 {
      trial.games[number] = added
      if clashes.find(trial).is_empty() {
        sample = trial
        break
      }

      added.start += 13m
    }
  }

  for it in sample.in_order() {
    if fixture_of(sample, it) is none { continue }  // The server takes no result for such a game.
    match dice.below(8) {
      0 => sample.results[it.number] = Result { winner: :red, finished: it.start - 10m }
      1 => sample.results[it.number] = any_score(it.start + 30m * dice.below(5), edit dice)
      else => {}
    }
  }

  sample
}

pub fn any_entrant(number: Int, edit dice: random.Rng) -> Entrant {
  if number == 1 or dice.below(2) == 0 { return :team(1 + dice.below(8)) }
  feeder = 1 + dice.below(number - 1)
  if dice.below(2) == 0 { :winner_of(feeder) } else { :loser_of(feeder) }
}

pub fn any_score(finished: Moment, edit dice: random.Rng) -> Result {
  Result { winner: Side.all[dice.below(2)], score: Score { red: 0, yellow: 0 }, finished }
}
