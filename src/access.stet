// Who may see and do what. An export that takes `Staff` is for organizers alone.
part of state

pub fn State.team_captained_by(self, user_id: Str) -> TeamId? {
  (id, _) = try @entries.find(it => it.captain, user_id)
  id
}

pub fn State.entry(self, _organizer: Staff, id: TeamId) -> Entry {
  @entries.get(id) else fail calls.not_found("That team has been removed.")
}
