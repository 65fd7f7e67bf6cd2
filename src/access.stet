// Who may see and do what. An export that takes `Staff` is for organizers alone.
part of state

pub fn State.team_captained_by(self, user_id: Str) -> TeamId? {
  (id, _) = try @entries.find(it => it.captain, user_id)
  id
}

pub fn State.entry(self, _organizer: Staff, id: TeamId) -> Entry {
  @entries.get(id) else fail calls.not_found("That team has been removed.")
}

// ## The draft

pub fn State.draft_for(self, _organizer: Staff) -> Draw { @draft_draw() }

pub fn State.save_draft(edit self, _organizer: Staff, draft: Draw) {
  // This is nearly always a slip in the year, and a start that's announced is hard to take back.
  if draft.games.any((_, game) => not (2000 <= time.date(game.start).year < 2100)) {
    fail calls.invalid("Check the year. Games have to be between 2000 and 2099.")
  }

  before = @draws()
  @draft = Plan { timing: draft.timing, games: draft.games }
  @forget_old_requests(before)
}

// A number that has been announced is never given to another game.
pub fn State.next_game_number(self, _organizer: Staff) -> GameNumber {
  highest = (@draft.games.keys() + @announced.latest.keys()).max() else 0
  GameNumber.of(highest + 1) else fail calls.invalid("There are no game numbers left.")
}

// ## The published draw

pub spec fn State.may_publish(self, next: Draw) -> Bool {
  clashes.is_safe(next) and @has_every_yes(next) and @is_whole(next)
}

// Who plays in which game is all as drafted, or all as it was. A mix of the two is a draw that
// nobody made, which may leave a team with no game.
pub spec fn State.is_whole(self, next: Draw) -> Bool {
  (every number: Int { is_drawn_alike(next.games, @draft.games, number) })
    or every number: Int { is_drawn_alike(next.games, @announced.draw.games, number) }
}

pub spec fn State.has_every_yes(self, next: Draw) -> Bool {
  every question: Question {
    if agreement.is_needed(@announced, next, question) { @is_accepted(question) }
  }
}

// `confirmed` is who the organizer has agreed to leave without a game. A result or a delay needs no
// such list.
pub fn State.save_published(edit self, _organizer: Staff, next: Draw, confirmed: [Entrant] = []) {
  proved require @may_publish(next)
  proved require next.games == @announced.draw.games
    or delays.only_delays(@announced.draw, next)
    or every who: Entrant {
      confirmed.has(who) == stranding.is_stranded(@announced.draw, next, who)
    }

  proof having_every_yes_is_enough(self, next)
  before = @draws()
  @announced = @announced.followed_by(next)
  @forget_old_requests(before)
}

pub fn State.clear_draws(edit self, _organizer: Staff) {
  @announced = Announced { draw: Draw { timing: @draft.timing } }
  @draft = Plan { timing: @draft.timing }
  _ = @requests.remove_range(:all)
}

// The questions that still need a yes before `next` can be announced.
pub fn State.unagreed(self, _organizer: Staff, next: Draw) -> List<Question> {
  claim result.is_empty() == @has_every_yes(next)

  agreement.questions(@announced, next).filter(question => not @has_agreed(question))
}

// ## Requests to start earlier

pub fn State.any_request(self, _organizer: Staff, question: Question) -> Request? {
  @requests.get(key_of(question))
}

pub fn State.has_a_yes(self, _organizer: Staff, question: Question) -> Bool {
  @has_agreed(question)
}

pub fn State.add_requests(edit self, _organizer: Staff, questions: [Question], note: Message) {
  claim identical(self, State { ..old self, requests: @requests })
  claim every key: RequestKey {
    identical(@requests.row(key), (old self).requests.row(key))
      or @requests.row(key)?.answer == :waiting
  }

  for question in questions { @requests.insert(key_of(question), Request { note }) }
}

// Only this module can make one, so an export can't read or answer as another team.
pub check Captain { pub readonly team: TeamId }

// A captain's key is for their own team, whichever one the question names. So it's plain, to a
// reader and to the proofs in privacy.stet, that they can't reach another team's request.
fn Captain.key_for(self, question: Question) -> RequestKey {
  key_of(Question { ..question, team: @team })
}

pub fn State.captain(self, user: User) -> Captain? {
  Captain { team: try @team_captained_by(user.id) }
}

pub fn State.captain_for(self, tx: saved_state.Tx, team: TeamId) -> Captain {
  if @entries.get(team)?.captain_id == tx.user_id { return Captain { team } }
  fail calls.forbidden("Only a team's captain can answer for it.")
}

// A captain is told how many teams have agreed to this start, and how many it needs, but not which.
pub data Pending { question: Question, request: Request, agreed_count: Int, team_count: Int }

// The requests whose answers still matter, soonest first. All that's read of another team's request
// is whether it's a yes, which privacy.stet relies on.
pub fn State.open_requests(self, captain: Captain, now: Moment) -> List<Pending> {
  if @requests.count_under(captain.team) == 0 { return [] }
  needed = agreement.questions(@announced, @draft_draw())
  votes = needed.map(question => (question.game, @has_agreed(question)))
  own = needed
    .filter(question => question.team == captain.team and now <= question.start)
    .map(question => (question, @requests.get(captain.key_for(question))))
  with_tallies(own, votes)
}

fn with_tallies(own: [(Question, Request?)], votes: [(Int, Bool)]) -> List<Pending> {
  pending = own.filter_map(((question, request)) => some(Pending {
    question,
    request: try request,
    agreed_count: votes.count(((game, is_yes)) => game == question.game and is_yes),
    team_count: votes.count(((game, _)) => game == question.game),
  }))

  pending.sorted_by(open => open.question.start)
}

pub fn State.save_answer(edit self, captain: Captain, question: Question, take request: Request) {
  @requests.put(captain.key_for(question), request)
}
