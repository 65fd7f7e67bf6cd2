// Telling the teams. Every announcement is made here, together with its emails.
import server/backend { Tx }
import server/jobs
import ../share/draw { Draw, Game, Side }
import ../share/outlook { outlook_for }
import ../share/paths
import ../share/team { TeamId }
import ../share/tournament { time_and_place }
import ./captain_mail
import ./changes
import ./moving { Move }
import ./state { Announcement, Message, State }

// `message` and `lines` go on the notice board, and each of `emails` to its team's captain.
pub type News { message: Message = "", lines: List<Text>, subject: Text, emails: List<Email> }

data Email { team: TeamId, paragraphs: List<Text> }

pub fn announce(edit db: State, edit tx: Tx, news: News) {
  claim every email in news.emails {
    if db.entries.row(email.team)?.captain_id is some(id) { jobs.Queue.add(owner: id) called }
  }

  announcement = Announcement { at: tx.now, message: news.message, changes: news.lines }
  db.news.insert(tx.new_id(), announcement)
  for email in news.emails {
    captain_mail.queue(db, edit tx, email.team, news.subject, email.paragraphs)
  }
}

// Each function below takes the State as it is after the change that it tells of.

// ## Publishing

// A change of games goes just to the teams that could be in them, and anything else to every team.
pub fn of_draw(db: State, was: Draw, message: Message, lines: [Text]) -> News {
  published = db.announced.draw
  changed = changes.changed_games(was, published)
  is_for_all = changed.is_empty() or was.timing != published.timing or not message.is_blank()
  teams = db.entries.all().keys().filter(team => {
    is_for_all or could_be_in(was, team, changed) or could_be_in(published, team, changed)
  })

  paragraphs: List<Text> = [message, lines.join("\n")]
  News {
    message,
    lines,
    subject: if lines.is_empty() { "an announcement" } else { "news of the draw" },
    emails: teams.map(team => Email { team, paragraphs }),
  }
}

fn could_be_in(shown: Draw, team: TeamId, numbers: [Int]) -> Bool {
  numbers.any(number => paths.could_be_in(shown, team, number))
}

// ## Late finishes and new starts

pub fn of_late_finish(db: State, game: Game, moves: [Move]) -> News {
  cause = changes.late_finish(db.tournament_with(db.announced.draw), game)
  of_moves(db, "a late game", [cause], moves)
}

// A team isn't told of the game that caused its delay, unless it's in it.
pub fn of_new_start(db: State, moves: [Move]) -> News {
  of_moves(db, "a change of start", [], moves)
}

// Each team is told of just the moves that it could meet, after the `opening` that all are given.
fn of_moves(db: State, subject: Str, opening: [Text], moves: [Move]) -> News {
  published = db.announced.draw
  emails = db.entries.all().keys().filter_map(team => {
    met = moves.filter(move => paths.could_be_in(published, team, move.number))
    if met.is_empty() { return none }
    Email {
      team,
      paragraphs: opening + [met.map(move => changes.move(published, move)).join("\n")],
    }
  })

  News { lines: opening + moves.map(move => changes.move(published, move)), subject, emails }
}

// ## Results

pub fn of_correction(db: State, game: Game) -> News {
  line = changes.correction(db.tournament_with(db.announced.draw), game)
  of_result(db.announced.draw, game, "a corrected result", line)
}

pub fn of_game_called_off(db: State, game: Game, winner: Side) -> News {
  line = changes.called_off(db.tournament_with(db.announced.draw), game, winner)
  of_result(db.announced.draw, game, "a game that won't be played", line)
}

// Each of the game's teams is also told what its page now shows.
fn of_result(published: Draw, game: Game, subject: Str, line: Str) -> News {
  claim every side: Side {
    any email in result.emails { published.team_in(game.entrant(side)) == email.team }
  }

  emails = Side.all.map(side => {
    team = published.team_in(game.entrant(side)) else panic("a result's teams are known")
    Email { team, paragraphs: [line, next_games(published, team, game)] }
  })

  News { lines: [line], subject, emails }
}

fn next_games(published: Draw, team: TeamId, decided: Game) -> Text {
  ahead = outlook_for(published, team)
  if ahead is some(shown) and shown.next.number == decided.number {
    return "After a win, your team {plays(shown.if_win)}.\nAfter a loss, your team {plays(shown.if_lose)}."
  }

  "Your team {plays(ahead?.next)}."
}

fn plays(next: Game?) -> Text {
  game = next else return "has no more games"
  "plays next in game {game.number}, {time_and_place(game)}"
}
