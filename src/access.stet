// Who may see and do what. An export that takes `Staff` is for organizers alone.
part of state

pub fn State.team_captained_by(self, user_id: Str) -> TeamId? {
  (id, _) = try @entries.find(it => it.captain, user_id)
  id
}

pub fn State.entry(self, _organizer: Staff, id: TeamId) -> Entry {
  @entries.get(id) else fail calls.not_found("That team has been removed.")
}

// ## The draft

pub fn State.draft_for(self, _organizer: Staff) -> Draw {
  Draw { timing: @draft.timing, games: @draft.games }
}

pub fn State.save_draft(edit self, _organizer: Staff, draft: Draw) {
  @draft = Plan { timing: draft.timing, games: draft.games }
}

// A number that has been announced is never given to another game.
pub fn State.next_game_number(self, _organizer: Staff) -> GameNumber {
  highest = (@draft.games.keys() + @announced.latest.keys()).max() else 0
  GameNumber.of(highest + 1) else fail calls.invalid("There are no game numbers left.")
}

// ## The published draw

pub fn State.announce(edit self, _organizer: Staff, next: Draw) {
  @announced = @announced.followed_by(next)
}

// The questions that still need a yes before `next` can be announced.
pub fn State.unagreed(self, _organizer: Staff, next: Draw) -> List<Question> {
  agreement.questions(@announced, next)
}
