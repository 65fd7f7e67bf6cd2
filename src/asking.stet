// The organizer's side of a request to start earlier.
import calls { Seen }
import server/backend { Staff, Tx }
import ../share/clashes
import ../share/rink_time
import ../share/team { TeamId }
import ./account
import ./agreement { Question }
import ./captain_mail
import ./state { Answer, Message, State }

// `answer` is none until the team has been asked.
pub data TeamStatus {
  key team: TeamId,
  name: Text,
  has_captain: Bool,
  answer: Answer?,
  answered_by: Text,
  reason: Text,
}

// A game in the draft that needs its teams to agree. `was` is none if it's new. It may be
// unchanged, and get a new team from a game that's redrawn.
pub data EarlyGame {
  key number: Int,
  start: Moment,
  was: Moment?,
  is_changed: Bool,
  teams: List<TeamStatus>,
}

pub data Canvass { games: List<EarlyGame>, unasked: List<Question> }

export query canvass(staff: Staff, db: State) -> Canvass {
  var games = Map<Int, EarlyGame>()
  draft = db.draft_for(staff)
  for question in agreement.questions(db.announced, draft) {
    was = db.announced.draw.games.get(question.game)
    blank = EarlyGame {
      number: question.game,
      start: question.start,
      was: was?.start,
      is_changed: was != draft.games.get(question.game),
      teams: [],
    }

    games.get_or_insert(question.game, blank).teams.push(status(staff, db, question))
  }

  Canvass { games: games.values().sorted_by(game => game.number), unasked: unasked(staff, db) }
}

fn status(staff: Staff, db: State, question: Question) -> TeamStatus {
  (entry, request) = (db.entry(staff, question.team), db.any_request(staff, question))
  TeamStatus {
    team: question.team,
    name: entry.name,
    has_captain: entry.captain_id is not none,
    answer: request?.answer,
    answered_by: account.name_of(db, request?.answered_by else ""),
    reason: request?.reason else "",
  }
}

fn unasked(staff: Staff, db: State) -> List<Question> {
  db.unagreed(staff, db.draft_for(staff))
    .filter(question => db.any_request(staff, question) is none)
}

// Asks every team that's needed and hasn't been asked. A team that has declined isn't asked again.
export mutation ask(
  staff: Staff,
  edit db: State,
  edit tx: Tx,
  seen: Seen<List<Question>>,
  note: Message,
) {
  questions = unasked(staff, db)
  if questions.is_empty() {
    fail calls.invalid("Every team that's needed has been asked.")
  }

  seen.check_unchanged(questions, "The draft has changed. Check who'd be asked, and ask again.")
  if not clashes.find(db.draft_for(staff)).is_empty() {
    fail calls.invalid("Sort out the draft's clashes before you ask the teams.")
  }

  for question in questions {
    if question.start < tx.now {
      fail calls.invalid(
        "{rink_time.day_and_clock(question.start)} has passed, so game {question.game} needs another time."
      )
    }
  }

  db.add_requests(staff, questions, note)
  captain_mail.send_requests(db, edit tx, questions, note)
}

// Mails the requests that are waiting for a team, which went to its last captain or to nobody.
pub fn ask_new_captain(staff: Staff, db: State, edit tx: Tx, team: TeamId) {
  var waiting = List<Question>(), notes = Set<Text>()
  for question in db.unagreed(staff, db.draft_for(staff)) {
    if question.team != team or question.start < tx.now { continue }
    if db.any_request(staff, question) is some(request) and request.answer == :waiting {
      waiting.push(question)
      if not request.note.is_blank() { notes.add(request.note) }
    }
  }

  captain_mail.send_requests(db, edit tx, waiting, notes.into_list().join("\n\n"))
}

// Puts a game back as it was announced, which withdraws its requests.
export mutation withdraw(staff: Staff, edit db: State, seen: Seen<(Int, Moment)>) {
  number = seen.value.0
  draft = db.draft_for(staff)
  game = draft.games.get(number) else fail calls.not_found("Game {number} has been removed.")
  seen.check_unchanged((number, game.start))
  reverted = draft.reverting([number], db.announced.draw)
  db.save_draft(staff, reverted)
}
