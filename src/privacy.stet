// Proves that what's private makes no difference to what others are sent. Nothing calls this code.
part of state

// ## Queries

// Every query that reads the store and isn't only for organizers. Add a case for each new one.
pub type Query =
  | published
  | news
  | latest_news
  | past_tournaments
  | past_tournament(id: Text)
  | me
  | my_name
  | inbox

type Reply =
  | tournament(Tournament)
  | notices(List<notice_board.Notice>)
  | notice(notice_board.Notice?)
  | listings(List<notice_board.PastListing>)
  | me(account.Me)
  | name(Text?)
  | inbox(List<answering.OpenRequest>)

type Outcome<T, E> = replied(T) | refused(E)

fn outcome<T, E>(call: fn() -> T fails E) -> Outcome<T, E> {
  :replied(call() catch failure { return :refused(failure) })
}

fn reply_to(db: State, user: User?, now: Moment, query: Query) -> Reply {
  match query {
    :published => :tournament(notice_board.published(db))
    :news => :notices(notice_board.news(db))
    :latest_news => :notice(notice_board.latest_news(db))
    :past_tournaments => :listings(notice_board.past_tournaments(db))
    :past_tournament(id) => :tournament(notice_board.past_tournament(db, id))
    :me => :me(account.me(user, db))
    :my_name => :name(user.map(member => account.my_name(member, db)))
    :inbox => :inbox(answering.inbox(user, db, now))
  }
}

// A captain whose team has been asked something is shown that much of the draft.
pub fn the_draft_changes_no_reply(
  edit db: State,
  user: User?,
  now: Moment,
  query: Query,
  timing: Timing,
  games: Games,
) -> ProofOnly<Bool> fails nothing {
  claim result

  if user is some(member)
      and db.team_captained_by(member.id) is some(team)
      and db.requests.count_under(team) > 0
      and query == :inbox {
    return proof_only(true)
  }

  before = outcome(() => reply_to(db, user, now, query))
  db.draft = Plan { timing, games }
  after = outcome(() => reply_to(db, user, now, query))
  proof_only(identical(before, after))
}

// Another team's request may be swapped for any other, such as a decline with a new reason, as long
// as the count of teams that have agreed stays the same.
pub fn an_answer_changes_no_reply(
  edit db: State,
  user: User?,
  now: Moment,
  query: Query,
  question: Question,
  other: Request,
) -> ProofOnly<Bool> fails nothing {
  claim result

  is_own = user is some(member) and db.team_captained_by(member.id) == question.team
  saved = db.requests.get(key_of(question)) else return proof_only(true)
  if is_own or (saved.answer == :accepted) != (other.answer == :accepted) {
    return proof_only(true)
  }

  before = outcome(() => reply_to(db, user, now, query))
  db.requests.put(key_of(question), other)
  after = outcome(() => reply_to(db, user, now, query))
  proof_only(identical(before, after))
}

// ## Answering
// This is the one write that a member can make which reads either secret.

pub data Attempt { user: User, seen: Seen<Asked>, is_accepted: Bool, reason: Message }

// allow(lost-edit): only the refusal is wanted.
fn attempt_on(db: State, edit tx: saved_state.Tx, attempt: Attempt) {
  var trial = copy db
  answering.reply(
    attempt.user,
    edit trial,
    edit tx,
    attempt.seen,
    attempt.is_accepted,
    attempt.reason,
  )
}

// As above, a team that has been asked something is left out.
pub fn the_draft_changes_no_refusal(
  edit db: State,
  edit tx: saved_state.Tx,
  attempt: Attempt,
  timing: Timing,
  games: Games,
) -> ProofOnly<Bool> fails nothing {
  claim result

  team = attempt.seen.value.question.team
  if db.entries.get(team)?.captain_id == tx.user_id and db.requests.count_under(team) > 0 {
    return proof_only(true)
  }

  before = outcome(() => attempt_on(db, edit tx, attempt))
  db.draft = Plan { timing, games }
  after = outcome(() => attempt_on(db, edit tx, attempt))
  proof_only(identical(before, after))
}

pub fn an_answer_changes_no_refusal(
  edit db: State,
  edit tx: saved_state.Tx,
  attempt: Attempt,
  question: Question,
  other: Request,
) -> ProofOnly<Bool> fails nothing {
  claim result

  is_own = db.entries.get(question.team)?.captain_id == tx.user_id
  saved = db.requests.get(key_of(question)) else return proof_only(true)
  if is_own or (saved.answer == :accepted) != (other.answer == :accepted) {
    return proof_only(true)
  }

  captain = Captain { team: attempt.seen.value.question.team }
  open_before = db.open_requests(captain, tx.now)
  before = outcome(() => attempt_on(db, edit tx, attempt))
  db.requests.put(key_of(question), other)
  open_after = db.open_requests(captain, tx.now)
  prove captain.team == question.team or identical(open_before, open_after)
  after = outcome(() => attempt_on(db, edit tx, attempt))
  proof_only(identical(before, after))
}
