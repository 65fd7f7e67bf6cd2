// The rules that every change has to follow, by their numbers in NOTES.md. A mutation checks first,
// so that it can say what's wrong, and these stop one that forgets to. A `keeps_rule` is proved as
// well as checked, and a `guard_rule` is only checked. rule_proofs.stet has what they add up to.
//
// The other rules are about what one call does, and are kept there: 9 in access.stet and
// privacy.stet, 11 in stranding.stet, 12 and 13 in delays.stet, and 15 in holding.stet.
part of state

pub State is saved_state.Stored {
  keeps_members = true
  keeps_jobs = true
  staff_role = Role.organizer.rank()  // The lowest rank for an export that takes `Staff`.

  // This runs after every change, whichever mutation, job or sign-up made it. If a rule is broken,
  // nothing is saved.
  fn rules(before: State, after: State, edit tx: saved_state.Tx) {
    check_who_changes(before, after, edit tx)     // rule 7
    check_who_answers(before, after, edit tx)     // rule 6
    check_results(before, after, edit tx)         // rule 8
    check_late_finishes(before, after, edit tx)   // for rules 1 and 2
    check_memory(before, after, edit tx)          // for rule 5
    check_teams_are_told(before, after, edit tx)  // rule 10
    check_teams_agreed(before, after, edit tx)    // rules 4 and 5
    check_old_yeses(before, after, edit tx)       // rule 14

    // These never run. They say what the checks are for, in terms of every path, and so would show
    // if one let too much through.
    if not tx.skips_proof {
      proved require stays_safe(before, after)
      proved require earlier_games_were_agreed(before, after.announced.draw)
      proved require sooner_next_games_were_agreed(before, after.announced.draw)
      proved require remembers_enough(before, after)
    }
  }

  // These hold of whatever is saved, so a new release also tests them on the data that it finds.
  fn invariants(before: State, after: State, edit checks: saved_state.Checks) {
    // Rules 1 to 3.
    published = after.announced.draw
    is_safe = published == before.announced.draw or clashes.find(published).is_empty()
    kept_safe = checks.keeps_rule("the published draw has no clash on any path", is_safe)
    proved require kept_safe

    has_its_teams = paths.named_teams(published).all(team => after.entries.has(team))
    checks.guard_rule("every team in the published draw has entered", has_its_teams)
  }
}

// ## Who may do it

fn check_who_changes(before: State, after: State, edit tx: saved_state.Tx) {
  // A new table won't compile until it's listed here, so that it's given a rule. The one for
  // `requests` is in `check_who_answers`.
  State { names, entries, last_team_id: _, heading, announced, news, past, draft, requests: _ } =
    after

  only_own_name = names.all_changes(before.names, (id, _, _) => id == tx.user_id)
  tx.guard_rule(
    "only an organizer can set someone else's name",
    is_by_organizer(tx) or only_own_name,
  )

  is_untouched = entries.all_changes(before.entries, (_, _, _) => false)
    and news.all_changes(before.news, (_, _, _) => false)
    and past.all_changes(before.past, (_, _, _) => false)
    and heading == before.heading
    and announced == before.announced
    and draft == before.draft
  kept_for_organizers =
    tx.keeps_rule("only an organizer changes the tournament", is_by_organizer(tx) or is_untouched)
  proved require kept_for_organizers
}

fn check_who_answers(before: State, after: State, edit tx: saved_state.Tx) {
  is_by_right_person = after.requests.all_changes(before.requests, ((team, _, _), _, request) => {
    if request is some(saved) and saved.answer != :waiting {
      before.entries.get(team)?.captain_id == tx.user_id and saved.answered_by == tx.user_id
    } else {
      is_by_organizer(tx)
    }
  })

  kept_for_captains =
    tx.keeps_rule("only an organizer asks, and only a team's captain answers", is_by_right_person)
  proved require kept_for_captains

  // Otherwise an organizer could take over each team in turn, and agree with herself.
  is_named_by_another =
    after.entries.all_new_values(before.entries, entry => entry.captain_id, id => id != tx.user_id)
  kept_from_self = tx.keeps_rule(
    "once a draw is out, nobody makes themselves a captain",
    is_named_by_another or before.announced.latest.is_empty(),
  )
  proved require kept_from_self
}

fn is_by_organizer(tx: saved_state.Tx) -> Bool { tx.role >= Role.organizer.rank() }

// ## What has to last

fn check_results(before: State, after: State, edit tx: saved_state.Tx) {
  (was, next) = (before.announced.draw, after.announced.draw)
  have_teams = next.results.all((number, _) => teams_of(next, number) is not none)
  tx.guard_rule("a result is for a game whose teams are known", have_teams)

  stay_as_played = was.results.all((number, _) => {
    next.games.get(number) == was.games.get(number)
      and teams_of(next, number) == teams_of(was, number)
  })

  tx.guard_rule(
    "a game that has a result stays as it was played",
    stay_as_played or is_closing(before, after, tx.now),
  )
}

fn teams_of(shown: Draw, number: Int) -> (TeamId, TeamId)? {
  known = try fixture_of(shown, try shown.games.get(number))
  (known.red, known.yellow)
}

// Otherwise a draw could pass the check for clashes by forgetting that a game is late.
fn check_late_finishes(before: State, after: State, edit tx: saved_state.Tx) {
  (was, next) = (before.announced.draw, after.announced.draw)
  go_with_their_starts = was.late_finishes.all((number, finish) => {
    if next.games.get(number)?.start == was.games.get(number)?.start {
      next.late_finishes.get(number) is some(kept) and finish <= kept
    } else {
      not next.late_finishes.has(number)
    }
  })

  tx.guard_rule(
    "a late finish lasts just as long as its game keeps its start",
    go_with_their_starts,
  )
}

fn check_memory(before: State, after: State, edit tx: saved_state.Tx) {
  (told, next) = (before.announced, after.announced)
  is_remembered = next.draw.games.all((number, game) => next.reaches(number, game.start))
    and told.latest.all((number, start) => next.reaches(number, start))
  tx.guard_rule(
    "an announced start is remembered",
    is_remembered or is_closing(before, after, tx.now),
  )
}

// What was announced may only be forgotten when no game is left to play, and no team to play one.
fn is_closing(before: State, after: State, now: Moment) -> Bool {
  before.announced.draw.still_to_play(now).is_empty()
    and after.announced.draw.games.is_empty()
    and after.entries.size() == 0
}

// ## Telling the teams

// Closing the tournament clears its games, and doesn't take back their results.
fn check_teams_are_told(before: State, after: State, edit tx: saved_state.Tx) {
  (was, next) = (before.announced.draw, after.announced.draw)
  (overturned, called_off) = (overturned_results(was, next), games_called_off(was, next))
  has_news = before.news.size() < after.news.size()
  kept_announced =
    tx.keeps_rule("a result isn't overturned unannounced", overturned.is_empty() or has_news)
  proved require kept_announced

  kept_told =
    tx.keeps_rule("a game isn't called off unannounced", called_off.is_empty() or has_news)
  proved require kept_told

  tx.guard_rule(
    "an overturned result is mailed to both its captains",
    overturned.all(number => are_captains_mailed(after, tx, was, number)),
  )

  tx.guard_rule(
    "a game that's called off is mailed to both its captains",
    called_off.all(number => are_captains_mailed(after, tx, next, number)),
  )
}

fn are_captains_mailed(db: State, tx: saved_state.Tx, shown: Draw, number: Int) -> Bool {
  (red, yellow) = teams_of(shown, number) else return true
  captains = [red, yellow].filter_map(team => db.entries.get(team)?.captain_id)
  captains.all(captain_id => captain_mail.has_a_letter_waiting(tx, captain_id))
}

fn games_called_off(was: Draw, next: Draw) -> List<Int> {
  next.results.keys().filter(number => {
    next.games.get(number) is some(game) and next.is_called_off(game) and not was.is_played(number)
  })
}

fn overturned_results(was: Draw, next: Draw) -> List<Int> {
  claim if paths.follows_on(was, next) { result.is_empty() }

  was.results.keys().filter(number => {
    next.games.has(number) and next.results.get(number)?.winner != was.results.get(number)?.winner
  })
}

// ## Asking the teams

// agreement.stet says who has to agree to what.
fn check_teams_agreed(before: State, after: State, edit tx: saved_state.Tx) {
  next = after.announced.draw
  is_agreed = next == before.announced.draw or before.all_agree_to(next)
  kept_agreed = tx.keeps_rule("no game comes early for a team that hasn't agreed", is_agreed)
  proved require kept_agreed
}

fn State.all_agree_to(self, next: Draw) -> Bool {
  claim result == @has_every_yes(next)

  agreement.questions(@announced, next).all(question => @has_agreed(question))
}

fn check_old_yeses(before: State, after: State, edit tx: saved_state.Tx) {
  kept_afresh = tx.keeps_rule(
    "no request to start earlier outlasts its game's delay",
    after.has_forgotten_since(before.announced.draw),
  )
  proved require kept_afresh
}

// If a game is later than in `was`, nobody is left asked, or agreed, to play it sooner.
fn State.has_forgotten_since(self, was: Draw) -> Bool {
  claim result == every key: RequestKey {
    if @requests.row(key) is not none
        and was.games.get(key.1) is some(old_game)
        and @announced.draw.games.get(key.1) is some(game)
        and old_game.start < game.start {
      game.start <= key.2
    }
  }

  delayed = @announced.draw.games.filter((number, game) => {
    was.games.get(number) is some(old_game) and old_game.start < game.start
  })

  delayed.is_empty() or @requests.all()
    .keys()
    .all(((_, number, start)) => { (delayed.get(number)?.start else start) <= start })
}
