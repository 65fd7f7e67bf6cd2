// Giving a game a late finish, and publishing the delays that it causes.
import calls { Seen }
import time
import server/backend { Now, Staff, Tx }
import ../share/clashes
import ../share/draw { Draw, Game, Score }
import ../share/fixture { Fixture }
import ../share/paths { Outcomes }
import ../share/rink_time
import ./agreement { Announced, Question }
import ./delays
import ./moving { Move }
import ./news
import ./results
import ./state { State }

const longest_game = 6h

// A late game is either still being played, or has only just finished with this score.
pub type Ending = until(time.TimeOfDay) | just_now(Score)

// What confirming would publish.
pub data Overrun { finish: Moment, delays: List<Move> }

export query preview(
  _: Staff,
  db: State,
  now: Now,
  seen: Seen<Fixture>,
  ending: Ending,
) -> Overrun {
  published = db.announced.draw
  game = results.as_seen(published, seen)
  next = delayed_draw(published, game, ending, now)
  Overrun { finish: next.end_of(game), delays: moving.between(published, next) }
}

// `listed` is the delays that the organizer read.
export mutation confirm(
  staff: Staff,
  edit db: State,
  edit tx: Tx,
  seen: Seen<Fixture>,
  ending: Ending,
  listed: Seen<List<Move>>,
) {
  claim if succeeds { makes_way((old db).announced.draw, db.announced.draw) }

  was = copy db.announced.draw
  game = results.as_seen(was, seen)
  next = delayed_draw(was, game, ending, tx.now)
  found = moving.between(was, next)
  listed.check_unchanged(found, "The delays have changed. Read them again first.")

  if not clashes.find(next).is_empty() { panic("the delays leave no clash") }
  proof delays_need_no_answer(db.announced, next)
  moving.publish(staff, edit db, next, found)
  if ending is :just_now(_) { results.drop_changes_to(staff, edit db, game) }
  if not found.is_empty() {
    news.announce(edit db, edit tx, news.of_late_finish(db, game, found))
  }
}

// Rules 12 and 13. Any new result is a score, and `late` is the draw with it, before a game has
// moved.
spec fn makes_way(was: Draw, next: Draw) -> Bool {
  delays.only_delays(was, next)
    and paths.follows_on(was, next)
    and (every number, _ in next.results { next.games.get(number) == was.games.get(number) })
    and (every number, result in next.results { was.is_played(number) or result.score is not none })
    and any late: Draw {
      late.timing == was.timing
        and identical(late.games, was.games)
        and identical(late.results, next.results)
        and every _, game in late.games { delays.waits_just_enough(late, next, game) }
    }
}

proof fn delays_need_no_answer(told: Announced, next: Draw) {
  require delays.only_delays(told.draw, next) and paths.follows_on(told.draw, next)
  claim every question: Question { not agreement.is_needed(told, next, question) }

  prove every question: Question {
    every path: Outcomes {
      if next.games.get(question.game) is some(game)
          and told.draw.games.get(question.game) is some(was)
          and paths.plays_in(next, path, question.team, game) {
        paths.has_a_path(told.draw, question.team, was)
      }
    }
  } by {
    paths.following_on_opens_no_path(told.draw, next, path)
  }
}

fn delayed_draw(published: Draw, game: Game, ending: Ending, now: Moment) -> Draw {
  claim if succeeds { makes_way(published, result) }

  results.check_has_no_result(published, game)
  results.check_has_started(game, now)
  var late = copy published
  finish = finish_of(published, game, ending, now)

  // A game that finished just now may be on time after all, as in the minute that its time is up.
  if published.time_up(game) < finish { late.late_finishes[game.number] = finish }
  if ending is :just_now(score) {
    late.results[game.number] = results.scored(late, game, score, now)
  }

  next = delays.make_room(late)
  moving.check_no_result_moves(late, next)
  next
}

fn finish_of(published: Draw, game: Game, ending: Ending, now: Moment) -> Moment {
  claim if succeeds {
    now.round_down(1m) <= result <= game.start + 6h
      and if ending is :until(_) { published.time_up(game) + 1m <= result } else { result <= now }
  }

  (this_minute, latest) = (now.round_down(1m), game.start + longest_game)
  earliest = if ending is :just_now(_) {
    this_minute
  } else {
    max(published.time_up(game) + 1m, this_minute)
  }

  if latest < earliest {
    fail calls.invalid(
      "Game {game.number} can't finish after {rink_time.day_and_clock(latest)}, which is {rink_time.span(longest_game)} from its start."
    )
  }

  :until(shown) = ending else return this_minute
  finish = rink_time.next_at(shown, earliest)
  if latest < finish {
    fail calls.invalid(
      "Choose a finish from {rink_time.clock(earliest)} to {rink_time.clock(latest)}."
    )
  }

  finish
}
