import random
import ../share/draw { LineUps, Result, at, draw_of, every_line_up, game }
import ./moving
import ./testing/random_draws { any_score, crowded_draw }

// The games that move, and where to, if this game finishes late.
fn moves(take sample: Draw, number: Int, finish: Moment) -> List<(Int, Moment)> {
  sample.late_finishes[number] = finish
  moving.between(sample, make_room(sample)).map(delay => (delay.number, delay.start))
}

// Three games on one strip, with no team in common.
fn one_strip(second: Moment, third: Moment) -> Draw {
  draw_of([
    game(1, at(9), 1, :team(1), :team(2)),
    game(2, second, 1, :team(3), :team(4)),
    game(3, third, 1, :team(5), :team(6)),
  ])
}

test "a game keeps an odd start that works, and otherwise goes to a multiple of five minutes" {
  sample = one_strip(at(11, 2), at(13, 7))
  expect moves(sample, 1, at(11, 2)).is_empty()
  expect moves(sample, 1, each(at(11, 3), at(11, 5))) == [(2, at(11, 5))]
  expect moves(sample, 1, at(11, 6)) == [(2, at(11, 10)), (3, at(13, 10))]
}

test "games keep their order, even if one is delayed right past the next" {
  expect moves(one_strip(at(11), at(13)), 1, at(15)) == [(2, at(15)), (3, at(17))]
}

test "games keep the order of their starts, and not of their numbers" {
  expect moves(one_strip(at(13), at(11)), 1, at(11, 30)) == [(3, at(11, 30)), (2, at(13, 30))]
}

test "a game that's delayed loses its own late finish" {
  var sample = one_strip(at(11), at(14))
  sample.late_finishes[2] = at(14)
  sample.late_finishes[1] = at(11, 30)
  expect moving.between(sample, make_room(sample)).map(delay => delay.number) == [2]
  expect make_room(sample).late_finishes.keys() == [1]
}

test "a game that was over in its first minute isn't in the way of one that began then" {
  var sample = one_strip(at(9), at(11))
  (over, late) = each((1, 2), (2, 1))
  sample.results[over] = Result { winner: :red, finished: at(9) }
  expect moves(sample, late, at(11, 10)) == [(3, at(11, 10))]
}

// The same if this game is given a new start.
fn moves_for_start(sample: Draw, number: Int, start: Moment) -> List<(Int, Moment)> {
  next = make_room(sample, NewStart { number, start })
  moving.between(sample, next).map(delay => (delay.number, delay.start))
}

test "a new start isn't rounded, but the delays are" {
  sample = one_strip(at(11, 2), at(13, 7))
  expect moves_for_start(sample, 1, at(9, 2)) == [(1, at(9, 2))]
  expect moves_for_start(sample, 1, at(9, 3)) == [(1, at(9, 3)), (2, at(11, 5))]
}

test "a game keeps its place, even if its new start would leave room for the next before it" {
  expect moves_for_start(one_strip(at(11), at(13)), 1, at(15))
    == [(1, at(15)), (2, at(17)), (3, at(19))]
}

test "a game that's given a new start holds up no other by its old late finish" {
  var sample = one_strip(at(12), at(14))
  sample.late_finishes[1] = at(12)
  expect moves_for_start(sample, 1, at(9, 30)) == [(1, at(9, 30))]
  expect make_room(sample, NewStart { number: 1, start: at(9, 30) }).late_finishes.is_empty()
}

// ## A plain model

test "a late finish's delays are those of a plain model, and leave no clash" (seed: u64) {
  var dice = random.new(seed), sample = crowded_draw(edit dice)

  // Each late finish is given on top of the last.
  for _ in 0..4 {
    open = sample.in_order().filter(it => not sample.results.has(it.number))
    if open.is_empty() { return }
    chosen = open[dice.below(open.size)]
    finish = plain_end(sample, chosen) + 1m * (1 + dice.below([10, 60, 240][dice.below(3)]))
    var late = copy sample
    late.late_finishes[chosen.number] = finish
    if dice.below(4) == 0 { late.results[chosen.number] = any_score(finish, edit dice) }

    next = make_room(late)
    expect next == plain_delays(late)
    if moving.between(late, next).any(delay => late.results.has(delay.number)) { continue }
    expect clashes.find(next).is_empty()
    sample = next
  }
}

test "a new start's delays are those of a plain model, and leave no clash" (seed: u64) {
  var dice = random.new(seed), sample = crowded_draw(edit dice)
  for _ in 0..4 {
    open = sample.in_order().filter(it => not sample.results.has(it.number))
    if open.is_empty() { return }
    chosen = open[dice.below(open.size)]
    start = chosen.start + 1m * (1 + dice.below([10, 60, 600][dice.below(3)]))
    next = make_room(sample, NewStart { number: chosen.number, start })
    expect next == plain_delays(sample, Game { ..chosen, start })
    if moving.between(sample, next).any(delay => sample.results.has(delay.number)) { continue }
    expect clashes.find(next).is_empty()
    sample = next
  }
}

// Tries each game at its own start, and then at each multiple of five minutes. `restarted` is a
// game with a new start, which is tried there instead.
pub fn plain_delays(late: Draw, restarted: Game? = none) -> Draw {
  ways = every_line_up(late)
  var next = copy late, placed = List<Game>()
  by_start = late.games.values().sorted_by(it => (it.start, plain_end(late, it)))
  for it in by_start.filter(it => not is_early_walkover(late, it)) {
    var start = if restarted is some(own) and own.number == it.number {
      own.start
    } else {
      it.start
    }

    while placed.any(other => is_too_soon(next, ways, other, Game { ..it, start })) {
      start += 1m
      while start.ms() % 300_000 != 0 { start += 1m }
    }

    if start != it.start { next.late_finishes.swap_remove(it.number) }
    next.games[it.number] = Game { ..it, start }
    placed.push(Game { ..it, start })
  }

  next
}

fn is_too_soon(sample: Draw, ways: [LineUps], first: Game, second: Game) -> Bool {
  gap = second.start - plain_end(sample, first)
  (gap < 0s and first.strip == second.strip)
    or (gap < 1m * sample.timing.rest_minutes and ways.any(way => {
      (a, b) = (way.get(first.number) else never, way.get(second.number) else never)
      [a.0, a.1].any(team => team == b.0 or team == b.1)
    }))
}

fn plain_end(sample: Draw, it: Game) -> Moment {
  sample.results.get(it.number)?.finished
    else sample.late_finishes.get(it.number)
    else it.start + 1m * sample.timing.game_minutes
}

fn is_early_walkover(sample: Draw, it: Game) -> Bool {
  sample.results.get(it.number) is some(result) and result.finished < it.start
}
