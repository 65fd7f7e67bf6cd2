// Works out which games have to wait for one that's running late, and for how long.
import ../share/clashes
import ../share/draw { Draw, Game, Strip }
import ../share/paths { Cleared }

// A delayed game starts at a multiple of this. Scotland is a whole number of hours from UTC, so
// that's also one by the rink's clock.
const step = 5m

// Takes a draw that was safe until one of its games was given a late finish. This delays a game
// that has a result like any other, so the caller has to refuse that.
pub fn make_room(late: Draw) -> Draw {
  var next = copy late, cleared = Cleared()
  for game in late.in_order() {
    ready = ready_at(late, next, game, edit cleared)
    if game.start < ready { next.move(game, ready.round_up(step)) }
  }

  next
}

// The first moment, from its own start on, when this game's strip is free and its teams have
// rested. The games that start before it in `late` have their new starts in `next`.
fn ready_at(late: Draw, next: Draw, game: Game, edit cleared: Cleared) -> Moment {
  var ready = game.start
  if late.is_called_off(game) { return ready }
  for number, earlier in late.games {
    if game.start <= earlier.start or late.is_called_off(earlier) { continue }
    end = next.end_of(next.games.get(number) else panic("a delay removes no game"))
    if earlier.strip == game.strip { ready = max(ready, end) }
    if ready < end + late.rest()
        and clashes.team_in_both(late, earlier, game, edit cleared) is not none {
      ready = end + late.rest()
    }
  }

  ready
}

pub data Delay { key number: Int, was: Moment, start: Moment, strip: Strip }

// The games that have another start in `next`, in the order that they were to be played.
pub fn between(was: Draw, next: Draw) -> List<Delay> {
  was.in_order().filter_map(game => {
    start = (try next.games.get(game.number)).start
    if start == game.start { return none }
    Delay { number: game.number, was: game.start, start, strip: game.strip }
  })
}
