// What the checks in rules.stet are for, in terms of every path through the draw. None of it runs.
// `State.rules` has each of these spec functions proved of every change, down to the saved yeses.
part of state

// ## Rules 1 to 3

spec fn stays_safe(before: State, after: State) -> Bool {
  not clashes.is_safe(before.announced.draw) or clashes.is_safe(after.announced.draw)
}

pub proof fn a_new_server_starts_well() {
  claim clashes.is_safe(State {}.announced.draw) and State {}.announced.is_complete()
}

// ## Rules 4 and 5

// Rule 4: whoever could play in a game that's now earlier had said yes to that very time.
spec fn earlier_games_were_agreed(before: State, next: Draw) -> Bool {
  every number, game in next.games {
    if before.announced.draw.games.get(number) is some(was) and game.start < was.start {
      every team: TeamId {
        if paths.has_a_path(next, team, game) { before.said_yes(team, game) }
      }
    }
  }
}

// Rule 5, as a captain would put it: no redraw has us play before the game that we were shown as
// our next, without our yes. A correction may, since it takes us to a game that was waiting for us.
// `shown` is any game that has been announced, as long as the team had none before it.
// agreement.stet has the rest of rule 5, which is about one game at a time.
spec fn sooner_next_games_were_agreed(before: State, next: Draw) -> Bool {
  told = before.announced.draw
  next.results != told.results or every team: TeamId {
    every shown: Game {
      every number, game in next.games {
        if outlook.is_first(told, team, shown)
            and before.announced.reaches(shown.number, shown.start)
            and game.start < shown.start
            and not next.is_played(number)
            and paths.has_a_path(next, team, game) {
          before.said_yes(team, game)
        }
      }
    }
  }
}

// Rule 5 rests on what was announced: every start in the draw, and what a correction will need.
spec fn remembers_enough(before: State, after: State) -> Bool {
  (after.announced.is_complete() or not before.announced.is_complete())
    and (after.announced.remembers(before.announced) or after.announced.draw.games.is_empty())
}

spec fn State.said_yes(self, team: TeamId, game: Game) -> Bool {
  @is_accepted(Question { team, game: game.number, start: game.start })
}

// This is for any change of the published draw, whether it moves games, redraws them or has a
// result.
proof fn having_every_yes_is_enough(before: State, next: Draw) {
  require before.has_every_yes(next)
  claim earlier_games_were_agreed(before, next)
  claim sooner_next_games_were_agreed(before, next)

  told = before.announced.draw
  if next.games == told.games and next.results == told.results {
    paths.equal_draws_play_alike(told, next)
  }
}

// ## Rule 14

// The harm, from the bus: we're told that our game is later, and the next draw has us play it
// sooner after all, though we've said nothing since.
pub proof fn no_old_yes_takes_back_a_delay(
  was: Draw,
  delayed: State,
  next: Draw,
  number: Int,
  team: TeamId,
) {
  require delayed.has_forgotten_since(was) and delayed.has_every_yes(next)
  claim if was.games.get(number) is some(first)
      and delayed.announced.draw.games.get(number) is some(told)
      and next.games.get(number) is some(game)
      and first.start < told.start
      and paths.has_a_path(next, team, game) {
    told.start <= game.start
  }

  having_every_yes_is_enough(delayed, next)
}
