// Recording, correcting and taking back results.
import calls { Seen }
import server/backend { Staff, Tx }
import server/jobs
import ../share/clashes
import ../share/draw { Draw, Game, Result, Score, Side }
import ../share/fixture { Fixture, fixture_of }
import ../share/rink_time
import ./clash_words
import ./news { News }
import ./state { State }

export mutation record(
  staff: Staff,
  edit db: State,
  edit tx: Tx,
  seen: Seen<Fixture>,
  score: Score,
) {
  game = as_seen(db.announced.draw, seen)
  check_has_started(game, tx.now)
  set_result(staff, edit db, edit tx, game, scored(db.announced.draw, game, score, tx.now))
}

// This can be given before the game starts, as when a team has gone home.
export mutation give_walkover(
  staff: Staff,
  edit db: State,
  edit tx: Tx,
  seen: Seen<Fixture>,
  winner: Side,
) {
  game = as_seen(db.announced.draw, seen)
  finished = finish_time(db.announced.draw, game, none, tx.now)
  set_result(staff, edit db, edit tx, game, Result { winner, finished })
}

export mutation take_back(staff: Staff, edit db: State, edit tx: Tx, seen: Seen<Fixture>) {
  game = as_seen(db.announced.draw, seen)
  set_result(staff, edit db, edit tx, game, none)
}

pub fn as_seen(published: Draw, seen: Seen<Fixture>) -> Game {
  number = seen.value.number
  game = published.games.get(number)
    else fail calls.not_found("Game {number} isn't in the published draw.")
  current = fixture_of(published, game)
    else fail calls.invalid("Game {number} is still waiting for an earlier game's result.")

  seen.check_unchanged(
    current,
    "Game {number}'s teams or its result have just changed. Check them first.",
  )
  game
}

pub fn check_has_no_result(published: Draw, game: Game) {
  if published.is_played(game.number) {
    fail calls.invalid("Game {game.number} already has a result.")
  }
}

pub fn check_has_started(game: Game, now: Moment) {
  if now < game.start {
    fail calls.invalid(
      "Game {game.number} doesn't start until {rink_time.day_and_clock(game.start)}."
    )
  }
}

pub fn scored(published: Draw, game: Game, score: Score, now: Moment) -> Result {
  if score.red == score.yellow {
    fail calls.invalid("A game needs a winner. Count the deciding draw shot as one.")
  }

  winner = if score.red > score.yellow { Side.red } else { Side.yellow }
  Result { winner, score, finished: finish_time(published, game, score, now) }
}

// `score` is none for a walkover.
fn finish_time(published: Draw, game: Game, score: Score?, now: Moment) -> Moment {
  spec earlier = published.results.get(game.number)
  spec on_time = game.start + 1m * published.timing.game_minutes
  spec time_is_up = max(on_time, published.late_finishes.get(game.number) else on_time)
  spec is_first_score = score is not none and earlier?.score is none

  // Teams that played are on the ice until their score comes in, or their time is up.
  claim if is_first_score { now.round_down(1m) <= result or time_is_up <= result }

  // A walkover that's given before the start is saved as that, so its teams are told.
  claim if earlier is none and now < game.start { result < game.start }

  // No other correction takes back ice or rest, and nor does a result that's typed in late.
  claim if earlier is some(saved) and not is_first_score {
    result == saved.finished
  } else {
    result <= time_is_up
  }

  if published.results.get(game.number) is some(saved)
      and (saved.score is not none or score is none) {
    return saved.finished
  }

  min(now.round_down(1m), published.time_up(game))
}

fn set_result(staff: Staff, edit db: State, edit tx: Tx, game: Game, outcome: Result?) {
  spec earlier = (old db).announced.draw.results.get(game.number)
  spec is_overturned = earlier is some(saved) and saved.winner != outcome?.winner
  spec is_called_off = earlier is none
    and outcome is some(first)
    and first.score is none
    and first.finished < game.start

  // If a result is overturned or calls its game off, the captains of its teams are mailed.
  // Otherwise nobody is.
  claim if succeeds and (is_overturned or is_called_off) {
    every side: Side {
      if captain_of(db, game, side) is some(id) { jobs.Queue.add(owner: id) called }
    }
  }

  claim if not is_overturned and not is_called_off { jobs.Queue.add never called }

  old_winner = db.announced.draw.results.get(game.number)?.winner
  next = checked_draw(staff, db, game, outcome)
  db.save_published(staff, next)
  if news_of(db, game, old_winner) is some(found) { news.announce(edit db, edit tx, found) }
  if outcome is not none { drop_changes_to(staff, edit db, game) }
}

// The published draw with this outcome for the game, if nothing stands in its way.
fn checked_draw(staff: Staff, db: State, game: Game, outcome: Result?) -> Draw {
  var next = copy db.announced.draw
  if next.results.get(game.number)?.winner != outcome?.winner { check_nothing_follows(next, game) }
  if outcome is some(given) {
    next.results[game.number] = given
  } else {
    next.results.swap_remove(game.number)
  }

  check_reopened_paths(staff, db, next)
  next
}

// Rule 10: what the teams have to be told, now that this game's result has been saved or removed.
fn news_of(db: State, game: Game, old_winner: Side?) -> News? {
  published = db.announced.draw
  match (old_winner, published.results.get(game.number)?.winner) {
    (none, some(winner)) if published.is_called_off(game) =>
      news.of_game_called_off(db, game, winner)
    (some(_), winner) if winner != old_winner => news.of_correction(db, game)
    else => none
  }
}

// It was played as it was published, whatever the draft had in mind for it.
pub fn drop_changes_to(staff: Staff, edit db: State, played: Game) {
  draft = db.draft_for(staff)
  if draft.games.get(played.number) != played {
    reverted = draft.reverting([played.number], db.announced.draw)
    db.save_draft(staff, reverted)
  }
}

spec fn captain_of(db: State, game: Game, side: Side) -> Text? {
  db.entries.row(try db.announced.draw.team_in(game.entrant(side)))?.captain_id
}

fn check_nothing_follows(published: Draw, game: Game) {
  for later in published.in_order() {
    if later.is_fed_by(game.number) and published.is_played(later.number) {
      fail calls.invalid("Game {later.number} has been played since. Take back its result first.")
    }
  }
}

// A new result only closes paths. But changing one opens a path that the draw may have been
// rearranged without.
fn check_reopened_paths(staff: Staff, db: State, next: Draw) {
  shown = db.tournament_with(next)
  if clashes.find(next).first() is some(clash) {
    fail calls.invalid(
      "That would cause a clash, so change the draw first. {clash_words.explain(shown, clash)}"
    )
  }

  if db.unagreed(staff, next).first() is some(question) {
    expected = db.announced.expected_start(question.team, question.game)
      else panic("a game is only early for a team that expects it later")
    start = rink_time.day_and_clock(expected)
    fail calls.invalid(
      "Game {question.game} was brought forward without {shown.team_name(question.team)}, who could then play in it. Publish it for {start} or later first."
    )
  }
}
