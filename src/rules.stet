// The rules that every change has to follow, as NOTES.md lists them. A mutation checks first, so
// that it can say what's wrong, and these stop one that forgets to.
part of state

fn check_who_changed(before: State, after: State, edit tx: saved_state.Tx) {
  is_organizer = tx.role >= Role.organizer.rank()

  only_own_name = after.names.all_changes(before.names, (id, _, _) => id == tx.user_id)
  tx.guard_rule("only an organizer can set someone else's name", is_organizer or only_own_name)

  is_same_tournament = after.entries.all_changes(before.entries, (_, _, _) => false)
    and after.heading == before.heading
    and after.draft == before.draft
  tx.guard_rule("only an organizer changes the tournament", is_organizer or is_same_tournament)
}
