// A captain's side of a request to start earlier.
import calls { Seen }
import server/backend { Now, Tx, User }
import ./agreement { Question }
import ./state { Answer, Message, Request, State }

// What a captain decides on. A screen that shows another time, or an older answer, is refused.
pub data Asked { question: Question, answer: Answer }

pub data OpenRequest { asked: Asked, note: Text, agreed_count: Int, team_count: Int }

// This is empty for anyone who isn't a captain.
export query inbox(user: User?, db: State, now: Now) -> List<OpenRequest> by anyone {
  captain = db.captain(user else return []) else return []
  db.open_requests(captain, now).map(open => OpenRequest {
    asked: Asked { question: open.question, answer: open.request.answer },
    note: open.request.note,
    agreed_count: open.agreed_count,
    team_count: open.team_count,
  })
}

// A captain can change their mind until the game has been moved.
export mutation reply(
  _: User,
  edit db: State,
  edit tx: Tx,
  seen: Seen<Asked>,
  is_accepted: Bool,
  reason: Message = "",
) {
  question = seen.value.question
  captain = db.captain_for(tx, question.team)
  request = db.open_requests(captain, tx.now)
      .first_where(open => open.question == question)?.request
    else fail calls.invalid("That request is closed. The draw shows when the game starts.")

  seen.check_unchanged(Asked { question, answer: request.answer })
  answer = if is_accepted { Answer.accepted } else { Answer.declined }
  db.save_answer(captain, question, Request { ..request, answer, reason, answered_by: tx.user_id })
}
