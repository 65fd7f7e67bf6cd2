// Giving published games other starts, which is what a late finish and a new start both end in.
import calls
import server/backend { Staff }
import ../share/draw { Draw, Entrant, Strip }
import ./delays
import ./state { State }
import ./stranding

// A game's change of start. It's a delay, unless it's a new start that's earlier.
pub data Move { key number: Int, was: Moment, start: Moment, strip: Strip }

// The games that have another start in `next`, in the order that they were to be played.
pub fn between(was: Draw, next: Draw) -> List<Move> {
  claim every number, game in was.games {
    if next.games.get(number) is some(moved) and moved.start != game.start {
      result.has(Move { number, was: game.start, start: moved.start, strip: game.strip })
    }
  }

  claim every move in result {
    was.games.get(move.number) is some(game)
      and (game.start, game.strip) == (move.was, move.strip)
      and next.games.get(move.number)?.start == move.start
      and move.start != move.was
  }

  was.in_order().filter_map(game => {
    start = (try next.games.get(game.number)).start
    if start == game.start { return none }
    Move { number: game.number, was: game.start, start, strip: game.strip }
  })
}

pub fn check_no_result_moves(was: Draw, next: Draw) {
  if between(was, next).first_where(move => was.is_played(move.number)) is some(played) {
    fail calls.invalid("Game {played.number} would have to start later, but it has a result.")
  }
}

// Publishes `next`, in which these games have moved, and brings the draft into line with it.
pub fn publish(staff: Staff, edit db: State, next: Draw, moves: [Move]) {
  proved require db.may_publish(next)
  proved require delays.only_delays(db.announced.draw, next)
    or (delays.only_moves(db.announced.draw, next) and next.results == db.announced.draw.results)
  claim identical(db.announced.draw, next)

  spec was = db.announced.draw
  prove every who: Entrant {
    next.results != was.results or not stranding.is_stranded(was, next, who)
  } by {
    if next.results == was.results { stranding.moving_games_strands_nobody(was, next, who) }
  }

  draft = draft_with(db.draft_for(staff), moves)
  db.save_published(staff, next)
  db.save_draft(staff, draft)
}

// Each game takes its new start, unless the draft has already given it another.
fn draft_with(take draft: Draw, moves: [Move]) -> Draw {
  for move in moves {
    game = copy draft.games.get(move.number) else continue
    if game.start == move.was { draft.move(game, move.start) }
  }

  draft
}
