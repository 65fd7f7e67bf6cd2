// Works out which games have to wait for one that finishes late or starts late, and for how long.
import ../share/clashes { finish, share_no_team, takes_the_ice }
import ../share/draw { Draw, Game }
import ../share/paths { Cleared, is_right }

// A delayed game starts at a multiple of this. Scotland is a whole number of hours from UTC, so
// that's also one by the rink's clock.
const step = 5m

// ## What the delays have to be

// Rule 12: nothing about a game changes but its start.
pub spec fn only_moves(was: Draw, next: Draw) -> Bool {
  next.timing == was.timing
    and (every number, _ in next.games { was.games.has(number) })
    and every number, game in was.games {
      next.games.get(number) is some(moved) and moved == Game { ..game, start: moved.start }
    }
}

// Rule 12, for a late finish: and that start is no earlier.
pub spec fn only_delays(was: Draw, next: Draw) -> Bool {
  only_moves(was, next) and every number, game in was.games {
    next.games.get(number) is some(moved) and game.start <= moved.start
  }
}

// Rule 13: the game has a start that works, and it was turned down for every sooner one.
pub spec fn waits_just_enough(late: Draw, next: Draw, game: Game) -> Bool {
  next.games.get(game.number) is some(moved)
    and is_on_offer(game, moved.start)
    and not is_blocked(late, next, game, moved.start)
    and every start: Moment {
      if is_on_offer(game, start) and start < moved.start { is_blocked(late, next, game, start) }
    }
}

spec fn is_on_offer(game: Game, start: Moment) -> Bool {
  start == game.start or (game.start < start and start.round_up(5m) == start)
}

pub spec fn is_blocked(late: Draw, next: Draw, game: Game, start: Moment) -> Bool {
  any _, earlier in late.games { is_in_the_way(late, next, earlier, game, start) }
}

// `earlier` came first in `late`. As it is in `next`, it still has this game's strip at `start`, or
// could have one of its teams playing or resting.
spec fn is_in_the_way(late: Draw, next: Draw, earlier: Game, game: Game, start: Moment) -> Bool {
  earlier.start < game.start
    and takes_the_ice(late, earlier)
    and takes_the_ice(late, game)
    and next.games.get(earlier.number) is some(moved)
    and ((earlier.strip == game.strip and start < finish(next, moved))
      or (start < finish(next, moved) + 1m * late.timing.rest_minutes
        and not share_no_team(late, earlier, game)))
}

// ## Working them out

// A start that the organizer has chosen for a game, which keeps its place in the order.
pub data NewStart { number: Int, start: Moment }

spec fn is_placed(late: Draw, next: Draw, game: Game, chosen: NewStart?) -> Bool {
  if chosen is some(it) and it.number == game.number {
    next.games.get(game.number)?.start == it.start
  } else {
    waits_just_enough(late, next, game)
  }
}

// Takes a draw that's safe but for one game's late finish, or a safe draw and a new start. This
// delays a game that has a result like any other, which `moving.check_no_result_moves` refuses.
pub fn make_room(late: Draw, chosen: NewStart? = none) -> Draw {
  claim only_moves(late, result) and identical(result.results, late.results)
  claim every _, game in late.games { is_placed(late, result, game, chosen) }
  claim every number, game in late.games {
    result.late_finishes.get(number)
      == if result.games.get(number) == game { late.late_finishes.get(number) } else { none }
  }

  var next = copy late, cleared = Cleared()
  games = late.in_order()
  for done, game in games {
    invariant only_moves(late, next)
      and identical(next.results, late.results)
      and is_right(cleared, late)
    invariant every i in 0..done { is_placed(late, next, games[i], chosen) }
    invariant every i in done..games.size { next.games.get(games[i].number) == games[i] }
    invariant every number, it in late.games {
      next.late_finishes.get(number)
        == if next.games.get(number) == it { late.late_finishes.get(number) } else { none }
    }

    prove late.games.get(game.number) == game
      and every i in 0..=done { games[i].start <= game.start }
    spec before = next
    if chosen is some(it) and it.number == game.number {
      if it.start != game.start { next.move(game, it.start) }
    } else {
      ready = ready_at(late, next, game, game.start, edit cleared)
      if game.start < ready { next.move(game, ready.round_up(step)) }
    }

    prove every i in 0..=done {
      every start: Moment {
        is_blocked(late, next, games[i], start) == is_blocked(late, before, games[i], start)
      }
    } by {
      only_earlier_games_matter(late, before, next, games[i])
    }

    prove is_placed(late, next, game, chosen)
  }

  next
}

proof fn only_earlier_games_matter(late: Draw, one: Draw, other: Draw, game: Game) {
  require one.timing == other.timing and one.results == other.results
  require every number, earlier in late.games {
    if earlier.start < game.start {
      one.games.get(number) == other.games.get(number)
        and one.late_finishes.get(number) == other.late_finishes.get(number)
    }
  }

  claim every start: Moment {
    is_blocked(late, one, game, start) == is_blocked(late, other, game, start)
  }
}

// The first moment, counting on from `from`, when this game's strip is free and its teams have
// rested. The games that start before it in `late` have their new starts in `next`.
pub fn ready_at(late: Draw, next: Draw, game: Game, from: Moment, edit cleared: Cleared) -> Moment {
  proved require is_right(cleared, late)
  claim is_right(cleared, late) and from <= result
  claim every start: Moment {
    if from <= start { is_blocked(late, next, game, start) == (start < result) }
  }

  var ready = from
  if late.is_called_off(game) { return ready }
  for number, earlier in late.games {
    invariant is_right(cleared, late) and from <= ready
    invariant every start: Moment {
      if from <= start {
        (start < ready) == any done, it in late.games {
          not _rest.has(done) and is_in_the_way(late, next, it, game, start)
        }
      }
    }

    if game.start <= earlier.start or late.is_called_off(earlier) { continue }
    end = next.end_of(next.games.get(number) else panic("a delay removes no game"))
    if earlier.strip == game.strip { ready = max(ready, end) }
    if ready < end + late.rest()
        and clashes.team_in_both(late, earlier, game, edit cleared) is not none {
      ready = end + late.rest()
    }
  }

  ready
}
