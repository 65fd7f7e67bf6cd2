// These tests break each rule in rules.stet on purpose. The mutations never do, so nothing else
// would notice if a rule were weakened or removed.

// Olive is the organizer. Ann is the captain of team 1, and Bo of team 2.
fn sample() -> State {
  var current = State {}
  current.entries.put(1, Entry { name: "Aitken", captain_id: "ann" })
  current.entries.put(2, Entry { name: "Baird", captain_id: "bo" })
  current
}

// Returns the name of the rule that stops this person from making this edit, or "" if none does.
fn broken_rule(user_id: Str, before: State = sample(), make_edit: fn(edit State)) -> Text {
  role = if user_id == "olive" { Role.organizer } else { Role.member }
  var after = copy before, tx = saved_state.fake_tx(user_id, Moment.epoch(), role.rank())
  make_edit(edit after)
  saved_state.run_rules(before, after, edit tx)
  tx.broken_rule.map(rule => "{rule.text()}") else ""
}

test "only an organizer can set someone else's name" {
  expect broken_rule(each("ann", "olive"), current => current.names.put("ann", "Ann")) == ""
  expect broken_rule("bo", current => current.names.put("ann", "Ann")).contains("else's name")
}

test "only an organizer changes the tournament" {
  expect broken_rule("olive", current => current.entries.remove(2)) == ""
  expect broken_rule("ann", current => current.entries.remove(2)).contains("only an organizer")
  expect broken_rule("ann", current => { current.heading.name = "Mine" })
    .contains("only an organizer")
  expect broken_rule("ann", current => { current.draft.timing.strips = 1 })
    .contains("only an organizer")
}
