// Giving a game a new start, and publishing it with the delays that it causes.
import calls { Seen }
import time
import server/backend { Now, Staff, Tx }
import ../share/clashes
import ../share/draw { Draw, Game }
import ../share/fixture { Fixture }
import ../share/paths { Cleared }
import ../share/rink_time
import ./clash_words
import ./delays { NewStart }
import ./moving { Move }
import ./news
import ./results
import ./state { State }

// What confirming would publish: the game's own move, and those that follow from it.
pub data Moves { own: Move, delays: List<Move> }

export query preview(
  staff: Staff,
  db: State,
  now: Now,
  seen: Seen<Fixture>,
  start: time.TimeOfDay,
) -> Moves {
  published = db.announced.draw
  game = results.as_seen(published, seen)
  moves_between(published, moved_draw(staff, db, game, start, now), game)
}

// `listed` is what the organizer read.
export mutation confirm(
  staff: Staff,
  edit db: State,
  edit tx: Tx,
  seen: Seen<Fixture>,
  start: time.TimeOfDay,
  listed: Seen<Moves>,
) {
  claim if succeeds {
    restarts((old db).announced.draw, db.announced.draw, seen.value.number, start, tx.now)
  }

  // The harm: a game moves that she never read of, or to another time than she read.
  claim if succeeds {
    is_all_listed((old db).announced.draw, db.announced.draw, listed.value)
  }

  was = copy db.announced.draw
  game = results.as_seen(was, seen)
  next = moved_draw(staff, db, game, start, tx.now)
  moves = moves_between(was, next, game)
  listed.check_unchanged(moves, "The list has changed. Read it again first.")

  moved = [moves.own] + moves.delays
  moving.publish(staff, edit db, next, moved)
  news.announce(edit db, edit tx, news.of_new_start(db, moved))
}

// Rules 12 and 13. The game has the start that was typed, where it still follows the games that
// came before it, and every other game makes way.
spec fn restarts(was: Draw, next: Draw, number: Int, typed: time.TimeOfDay, now: Moment) -> Bool {
  game = was.games.get(number) else return false
  moved = next.games.get(number) else return false
  is_as_typed(game, moved.start, typed, now)
    and not next.late_finishes.has(number)
    and not delays.is_blocked(was, next, game, moved.start)
    and delays.only_moves(was, next)
    and identical(next.results, was.results)
    and (every played, _ in was.results { next.games.get(played) == was.games.get(played) })
    and every _, other in was.games {
      other.number == number or delays.waits_just_enough(was, next, other)
    }
}

spec fn is_as_typed(game: Game, start: Moment, typed: time.TimeOfDay, now: Moment) -> Bool {
  rink_time.shows(start, typed)
    and rink_time.local(start).date == rink_time.local(game.start).date
    and now.round_down(1m) <= start
    and start != game.start
}

spec fn is_all_listed(was: Draw, next: Draw, moves: Moves) -> Bool {
  every number, game in was.games {
    if next.games.get(number) is some(moved) and moved.start != game.start {
      move = Move { number, was: game.start, start: moved.start, strip: game.strip }
      moves.own == move or moves.delays.has(move)
    }
  }
}

fn moves_between(was: Draw, next: Draw, game: Game) -> Moves {
  claim is_all_listed(was, next, result)

  moved = moving.between(was, next)
  Moves {
    own: moved.first_where(move => move.number == game.number) else panic("its start is new"),
    delays: moved.filter(move => move.number != game.number),
  }
}

fn moved_draw(staff: Staff, db: State, game: Game, typed: time.TimeOfDay, now: Moment) -> Draw {
  proved require db.announced.draw.games.get(game.number) == game
  claim if succeeds {
    restarts(db.announced.draw, result, game.number, typed, now) and db.may_publish(result)
  }

  published = db.announced.draw
  results.check_has_no_result(published, game)
  start = start_of(game, typed, now)
  next = delays.make_room(published, NewStart { number: game.number, start })
  moving.check_no_result_moves(published, next)

  // Only an earlier start can be refused from here on.
  var cleared = Cleared()
  ready = delays.ready_at(published, next, game, start, edit cleared)
  if start < ready {
    fail calls.invalid(
      "Game {game.number} has to follow the games before it, so it can't start until {rink_time.day_and_clock(ready)}."
    )
  }

  if clashes.find(next).first() is some(clash) {
    fail calls.invalid(
      "That would cause a clash. {clash_words.explain(db.tournament_with(next), clash)}"
    )
  }

  if not db.unagreed(staff, next).is_empty() {
    fail calls.invalid(
      "Game {game.number} can't start before {rink_time.clock(game.start)} until both teams have agreed to {rink_time.clock(start)}. Ask them from the draft."
    )
  }

  next
}

fn start_of(game: Game, typed: time.TimeOfDay, now: Moment) -> Moment {
  claim if succeeds { is_as_typed(game, result, typed, now) }

  day = rink_time.local(game.start).date
  first = rink_time.moment(day, typed)
    else fail calls.invalid("The clocks go forward that night, so there's no such time.")

  // When the clocks go back, a time that has passed may come again on the same day.
  start = rink_time.next_at(typed, max(first, now.round_down(1m)))
  if rink_time.local(start).date != day {
    fail calls.invalid("{rink_time.day_and_clock(first)} has passed.")
  }

  if start == game.start {
    fail calls.invalid("Game {game.number} already starts at {rink_time.clock(start)}.")
  }

  start
}
