// The scenes' games are those of `published_seven`.
import calls { Seen }
import random
import test_tabs { css }
import server/scenarios { TestClient }
import ../share/draw { Timing, at, draw_of, game }
import ./account { signed_in }
import ./answering
import ./entries
import ./main { play }
import ./people { invited }
import ./testing/random_draws { any_entrant, crowded_draw }
import ./testing/readings { not_agreed, preview_of, public_draw, sent_by, starts_and_strips }
import ./testing/steps {
  ask_teams, change, move, name_captain, publish_draft, set_timing, wait_for_mail, wait_until,
}
import ./testing/tournaments { as_published, captain_names, published_seven }

// Each of these captains accepts any request that they have for one of these games.
fn accept(names: [Text], numbers: [Int]) {
  for name in names {
    captain = signed_in(name)
    for request in captain.send(Server.answering.inbox()) {
      if numbers.has(request.asked.question.game) {
        captain.send(Server.answering.reply(Seen.of(request.asked), true))
      }
    }
  }
}

// Games 3 and 5 are to be earlier, and game 5 only works if game 3 is.
fn asked_about_three_and_five(seventh: Moment) -> TestClient {
  organizer = published_seven()
  for (number, start) in [(3, at(11)), (5, at(13, 30)), (7, seventh)] {
    move(organizer, number, start)
  }

  ask_teams(organizer)
  organizer
}

const seventh_delayed = "09:00A 09:00B 11:15A 11:30B 14:00A 14:00B 17:30A"

test "an agreed game waits for the one that it needs, and a delay goes out without them"
    with scenarios, test_tabs {
  play(() => {
    organizer = asked_about_three_and_five(at(17, 30))
    accept(captain_names, [5])
    tab = organizer.open_tab("/organize")
    expect tab.is_visible("Held back until the teams agree: games 3 and 5.")
    expect tab.texts(css(".changes li"))
      == ["Game 7 starts 30 min later: Sat 6 Mar, 17:30 on strip A."]
    publish_draft(organizer)
    expect starts_and_strips(public_draw()) == seventh_delayed
    expect publish_draft(organizer) fails e and e.message == not_agreed

    accept(["eve", "fay"], [3])
    publish_draft(organizer)
    expect starts_and_strips(public_draw()) == "09:00A 09:00B 11:00A 11:30B 13:30A 14:00B 17:30A"
  })
}

test "a chain of agreed games all waits for the first, which lacks a yes" with scenarios {
  play(() => {
    organizer = asked_about_three_and_five(at(16))
    change(organizer, 6, typed => { typed.strip = 3 })
    accept(captain_names, [5, 7])
    expect preview_of(organizer).held_games == [3, 5, 7]
    publish_draft(organizer)
    expect starts_and_strips(public_draw()) == as_published.replace("14:00B", "14:00C")
  })
}

// Glasgow, whose captain is Gil, is entered and drafted in place of Forfar in game 3.
fn draft_glasgow(organizer: TestClient) {
  organizer.send(Server.entries.add("Glasgow"))
  name_captain(organizer, 7, invited("gil").1)
  change(organizer, 3, typed => { typed.yellow = "team-7" })
}

test "a redraw that's partly agreed waits whole, and a delay goes out without it" with scenarios {
  play(() => {
    organizer = published_seven()
    draft_glasgow(organizer)
    move(organizer, 7, at(17, 30))
    ask_teams(organizer)
    accept(["gil"], [3])
    plan = preview_of(organizer)
    expect plan.held_games == [3, 5, 6] and plan.warnings.is_empty()
    expect plan.changes == ["Game 7 starts 30 min later: Sat 6 Mar, 17:30 on strip A."]
    publish_draft(organizer)
    expect starts_and_strips(public_draw()) == seventh_delayed
    expect public_draw().games.get(3)?.yellow == :team(6)
  })
}

test "a game that lacks a new team's yes keeps its delay back until the redraw is agreed"
    with scenarios {
  play(() => {
    organizer = published_seven()
    draft_glasgow(organizer)
    move(organizer, 5, at(14, 15))
    move(organizer, 7, at(17, 30))
    ask_teams(organizer)
    expect preview_of(organizer).held_games == [3, 5, 6]
    wait_for_mail()
    expect sent_by(() => publish_draft(organizer)).news
      == ["Game 7 starts 30 min later: Sat 6 Mar, 17:30 on strip A."]
    expect starts_and_strips(public_draw()) == seventh_delayed

    accept(["gil"], [3, 5, 6])
    plan = preview_of(organizer)
    expect plan.held_games.is_empty() and plan.warnings == ["Forfar has no more games."]
    expect plan.changes == [
      "Game 3 is now Elgin v Glasgow.",
      "Game 5 starts 15 min later: Sat 6 Mar, 14:15 on strip A.",
    ]
  })
}

test "a delay goes out even if a start that every team accepted has since passed"
    with scenarios, test_tabs {
  play(() => {
    organizer = asked_about_three_and_five(at(17, 30))
    accept(captain_names, [3, 5])
    wait_until(at(11, 5))
    expect organizer.open_tab("/organize")
      .is_visible("Held back: games 3 and 5. It's too late for the draft's start for game 3.")
    publish_draft(organizer)
    expect starts_and_strips(public_draw()) == seventh_delayed
    expect publish_draft(organizer) fails e
      and e.message == "Game 3 would start at Sat 6 Mar, 11:00, which has passed."
  })
}

test "a draft's own clash, or its own start that has passed, still stops all of it" with scenarios {
  play(() => {
    organizer = asked_about_three_and_five(at(17, 30))
    accept(captain_names, [5])
    move(organizer, 4, at(14))
    expect preview_of(organizer).obstacle == "Sort out the draft's clashes first."
    expect preview_of(organizer).held_games == [3]
    move(organizer, 6, at(14, 5))
    move(organizer, 4, at(11, 35))
    wait_until(at(11, 40))
    expect preview_of(organizer).obstacle
      == "Game 4 would start at Sat 6 Mar, 11:35, which has passed."
  })
}

test "a change of timing stops the whole draft if it doesn't work without what's held back"
    with scenarios {
  play(() => {
    organizer = published_seven()
    set_timing(organizer, Timing { strips: 3, game_minutes: 125 })
    for (number, start) in [(1, at(8, 55)), (2, at(8, 55)), (6, at(14, 5))] {
      move(organizer, number, start)
    }

    ask_teams(organizer)
    accept(captain_names, [1])
    expect publish_draft(organizer) fails e and e.message == not_agreed
    accept(captain_names, [2])
    publish_draft(organizer)
    expect starts_and_strips(public_draw()) == "08:55A 08:55B 11:15A 11:30B 14:00A 14:05B 17:00A"
  })
}

// ## Random drafts

test "as the yeses come in, all that works goes out, and none of it is stopped again" (seed: u64) {
  set_time_limit(2m)
  var dice = random.new(seed)
  for _ in 0..10 {
    published = crowded_draw(edit dice)
    accept_one_by_one(published, any_draft(published, edit dice), edit dice)
  }
}

test "a yes stops no change where a redraw decides whether two other games could share a team" (
  seed: u64,
) {
  set_time_limit(2m)
  var dice = random.new(seed)
  for _ in 0..10 {
    (was, now) = [(1, 3), (3, 1)][dice.below(2)]
    accept_one_by_one(two_roads(was, edit dice), two_roads(now, edit dice), edit dice)
  }
}

fn accept_one_by_one(published: Draw, draft: Draw, edit dice: random.Rng) {
  told = Announced {}.followed_by(published)
  var desk = Desk { told, draft, now: at([0, 0, 11][dice.below(3)]) }
  var unanswered = agreement.questions(told, draft), sent = List<Int>()
  dice.shuffle(edit unanswered)
  loop {
    going = desk.going_out()
    expect sent.all(number => going.has(number))
    if desk.has_one_best_choice() { expect going == desk.all_that_could_go() }
    expect desk.has_a_reason_to_refuse() or desk.works_without(desk.held())
    sent = going
    desk.yeses.push(unanswered.pop() else break)
  }
}

data Desk { told: Announced, draft: Draw, now: Moment, yeses: List<Question> = [] }

fn Desk.unagreed(self, next: Draw) -> List<Question> {
  agreement.questions(@told, next).filter(question => not @yeses.has(question))
}

fn Desk.changed(self) -> List<Int> { changes.changed_games(@told.draw, @draft) }
fn Desk.redrawn(self) -> List<Int> { changes.redrawn_games(@told.draw, @draft) }

fn Desk.held(self) -> List<Int> {
  find(@told, @draft, @now, question => @yeses.has(question)).games
}

fn Desk.has_a_reason_to_refuse(self) -> Bool {
  @draft.timing != @told.draw.timing or @has_a_passed_start(@draft)
}

// The changes that Publish would send out, which is none if it would be refused.
fn Desk.going_out(self) -> List<Int> {
  held = @held()
  if @works_without(held) { @changed().filter(number => not held.has(number)) } else { [] }
}

fn Desk.works_without(self, held: [Int]) -> Bool {
  next = @draft.reverting(held, @told.draw)
  [0, @redrawn().size].has(@redrawn().count(number => held.has(number)))
    and not @has_a_passed_start(next)
    and clashes.find(next).is_empty()
    and @unagreed(next).is_empty()
}

fn Desk.has_a_passed_start(self, next: Draw) -> Bool {
  next.games.any(
    (number, it) => it.start < @now and @told.draw.games.get(number)?.start != it.start
  )
}

// Tries every choice of games to hold back, as well as those that are waiting for an answer.
fn Desk.all_that_could_go(self) -> List<Int> {
  waiting = @unagreed(@draft).map(question => question.game)
  working = subsets(@changed()).map(held => held + waiting).filter(held => @works_without(held))
  @changed().filter(number => working.any(held => not held.has(number)))
}

// There may be none if the redraw decides whether two other games clash. And a start that has
// passed may stop the whole draft.
fn Desk.has_one_best_choice(self) -> Bool {
  redrawn = @redrawn()
  not @has_a_passed_start(@draft)
    and subsets(@changed().filter(number => not redrawn.has(number))).all(held => {
      [with_redraw, without] = [held, held + redrawn].map(numbers => {
        pairs = clashes.find(@draft.reverting(numbers, @told.draw)).map(clash => clash.games())
        Set.of(pairs.filter(pair => not pair.any(number => redrawn.has(number))))
      }) else never

      with_redraw == without
    })
}

fn subsets(numbers: [Int]) -> List<List<Int>> {
  var found: List<List<Int>> = [[]]
  for number in numbers { found.append(found.map(subset => subset + [number])) }
  found
}

// Up to five edits, none of which leaves a clash. So one game often takes the place of another.
fn any_draft(published: Draw, edit dice: random.Rng) -> Draw {
  var draft = copy published, edit_count = 0
  for _ in 0..60 {
    trial = edited(draft, edit dice)
    if trial != draft and clashes.find(trial).is_empty() {
      draft = trial
      edit_count += 1
      if edit_count == 5 { break }
    }
  }

  draft
}

fn edited(take draft: Draw, edit dice: random.Rng) -> Draw {
  open = draft.in_order().filter(it => not draft.is_played(it.number))
  if open.is_empty() { return draft }
  var chosen = copy open[dice.below(open.size)]
  match dice.below(20) {
    0 => draft.timing.game_minutes = [100, 130][dice.below(2)]
    1 if dice.below(2) == 0 => {
      draft.games.swap_remove(chosen.number)
      return draft
    }
    1 => chosen = game(9, chosen.start, 4, any_entrant(8, edit dice), any_entrant(8, edit dice))
    2..=4 => chosen.red = any_entrant(chosen.number, edit dice)
    5..=7 => chosen.strip = 1 + dice.below(3)
    else => chosen.start += 15m * (dice.below(21) - 12)
  }

  draft.games[chosen.number] = chosen
  draft
}

// Games 3 and 4 could share a team if `in_second` is team 1. They and game 5 are at any safe times.
fn two_roads(in_second: Int, edit dice: random.Rng) -> Draw {
  loop {
    starts = List.filled_by(3, _ => at(17) + 150m * dice.below(3))
    sample = draw_of([
      game(1, at(12), 1, :team(1), :team(2)),
      game(2, at(14, 30), 1, :team(in_second), :team(4)),
      game(3, starts[0], 1 + dice.below(2), :winner_of(1), :team(5)),
      game(4, starts[1], 1 + dice.below(2), :winner_of(2), :team(6)),
      game(5, starts[2], 1 + dice.below(2), :team(7), :team(8)),
    ])

    if clashes.find(sample).is_empty() { return sample }
  }
}
