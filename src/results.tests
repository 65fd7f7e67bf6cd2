import test_tabs { css }
import server/scenarios { TestClient }
import ../share/draw { at, game }
import ../share/outlook
import ./answering
import ./main { play }
import ./entries
import ./testing/readings { desk_of, in_draft, public_draw, public_start, seen_now }
import ./testing/steps {
  add, ask_teams, cancel, change, enter_score, give_walkover, move, publish_draft, say, take_back,
  wait_until,
}
import ./testing/tournaments { asked_for_one_o_clock, drafted, published, with_captains }

test "a score needs a winner, a game that has started, and both its teams" with scenarios {
  play(() => {
    organizer = published()
    expect enter_score(organizer, 1, 8, 3) fails e
      and e.message == "Game 1 doesn't start until Sat 6 Mar, 09:00."
    wait_until(at(15))
    expect enter_score(organizer, 1, 5, 5) fails e
      and e.message.starts_with("A game needs a winner.")
    guess = Seen.of(Fixture { number: 3, red: 1, yellow: 3, result: none })
    expect organizer.send(Server.results.give_walkover(guess, :red)) fails e
      and e.message == "Game 3 is still waiting for an earlier game's result."

    stale = seen_now(1)
    enter_score(organizer, 1, 3, 8)
    expect public_draw().results.get(1)?.finished == at(11)
    expect organizer.send(Server.results.give_walkover(stale, :red)) fails e
      and e.code == "changed_elsewhere"
  })
}

test "once a later game is played, a score can be corrected but its winner can't" with scenarios {
  play(() => {
    organizer = published()
    wait_until(at(16))
    for number in 1..=3 { enter_score(organizer, number, 8, 3) }
    enter_score(organizer, 1, 9, 3)
    reason = "Game 3 has been played since. Take back its result first."
    expect enter_score(organizer, 1, 3, 9) fails e and e.message == reason
    expect take_back(organizer, 1) fails e and e.message == reason
    take_back(organizer, 3)
    enter_score(organizer, 1, 3, 9)
    expect seen_now(3).value.red == 2
  })
}

test "a team that turns up after a walkover, and plays, still gets its rest" with scenarios {
  play(() => {
    organizer = published()
    wait_until(at(9, 10))
    for number in [1, 2] { give_walkover(organizer, number, :red) }

    wait_until(at(11))
    enter_score(organizer, 1, 8, 3)
    move(organizer, 3, at(11, 5))
    expect desk_of(organizer).clashes
      == ["Aitken are in games 1 and 3 with 5 min of rest, and need 30 min."]
  })
}

test "a walkover can be corrected after another game has used its strip" with scenarios {
  play(() => {
    organizer = published()
    give_walkover(organizer, 1, :red)
    change(organizer, 2, typed => { typed.strip = 1 })
    publish_draft(organizer)
    wait_until(at(11))
    enter_score(organizer, 2, 8, 3)
    give_walkover(organizer, 1, :yellow)
    expect public_draw().team_in(:winner_of(1)) == 2
  })
}

test "a result drops the draft's changes to its game, which then can't be edited" with scenarios {
  play(() => {
    organizer = published()
    move(organizer, 1, at(9, 30))
    give_walkover(organizer, 1, :yellow)
    expect in_draft(organizer, 1).start == at(9)
    expect move(organizer, 1, at(10)) fails e
      and e.message == "Game 1 has been played, so it can't be changed."
  })
}

test "after early finishes, only the winners are asked, and a correction can't catch out a loser"
    with scenarios {
  play(() => {
    organizer = published()
    captains = with_captains(organizer)
    wait_until(at(10, 30))
    for number in [1, 2] { enter_score(organizer, number, 8, 3) }
    move(organizer, 3, at(11))
    ask_teams(organizer)
    expect captains.map(it => it.send(Server.answering.inbox()).size) == [1, 0, 1, 0]
    for i in [0, 2] { say(captains[i], true) }
    publish_draft(organizer)
    expect public_start(3) == at(11)

    expect enter_score(organizer, 1, 3, 8) fails e
      and e.message
        == "Game 3 was brought forward without Baird, who could then play in it. Publish it for Sat 6 Mar, 14:00 or later first."
    move(organizer, 3, at(14))
    publish_draft(organizer)
    enter_score(organizer, 1, 3, 8)
  })
}

test "a correction can't catch out a loser in a game that was canceled and added again earlier"
    with scenarios {
  play(() => {
    organizer = published()
    captains = with_captains(organizer)
    wait_until(at(11))
    for number in [1, 2] { enter_score(organizer, number, 8, 3) }
    cancel(organizer, 3)
    add(organizer, game(5, at(11, 30), 1, :winner_of(1), :winner_of(2)))
    ask_teams(organizer)
    for i in [0, 2] { say(captains[i], true) }
    publish_draft(organizer)

    expect enter_score(organizer, 1, 3, 8) fails e
      and e.message
        == "Game 5 was brought forward without Baird, who could then play in it. Publish it for Sat 6 Mar, 14:00 or later first."
    move(organizer, 5, at(14))
    publish_draft(organizer)
    enter_score(organizer, 1, 3, 8)
  })
}

test "a team that agreed before it lost still counts if the result is corrected" with scenarios {
  play(() => {
    (organizer, captains) = asked_for_one_o_clock()
    for captain in captains { say(captain, true) }
    wait_until(at(11))
    enter_score(organizer, 1, 8, 3)
    publish_draft(organizer)
    enter_score(organizer, 1, 3, 8)
    expect public_start(3) == at(13) and public_draw().team_in(:winner_of(1)) == 2
  })
}

test "a result can be corrected after a game that everyone agreed to bring forward is delayed"
    with scenarios {
  play(() => {
    (organizer, captains) = asked_for_one_o_clock()
    for captain in captains { say(captain, true) }
    publish_draft(organizer)
    is_delayed_first = each(true, false)
    move(organizer, 3, at(13, 15))
    if is_delayed_first { publish_draft(organizer) }
    wait_until(at(11))
    enter_score(organizer, 1, 8, 3)
    if not is_delayed_first { publish_draft(organizer) }
    enter_score(organizer, 1, 3, 8)
    expect next_start(2) == at(13, 15)
  })
}

// Baird play game 3 and Aitken game 4, in place of the winner and the loser of game 1.
fn swap_in_draft(organizer: TestClient) {
  change(organizer, 3, typed => { typed.red = "team-2" })
  change(organizer, 4, typed => { typed.red = "team-1" })
}

fn next_start(team: Int) -> Moment? { outlook.next_game(public_draw(), team)?.start }

test "a winner who is redrawn into the losers' earlier game has to agree" with scenarios {
  play(() => {
    organizer = drafted()
    captains = with_captains(organizer)
    move(organizer, 4, at(11, 45))
    publish_draft(organizer)
    wait_until(at(11))
    enter_score(organizer, 1, 8, 3)
    swap_in_draft(organizer)
    expect publish_draft(organizer) fails e and e.message.contains("every team that it affects")
    expect next_start(1) == at(14)

    ask_teams(organizer)
    expect captains.map(it => it.send(Server.answering.inbox()).size) == [1, 0, 0, 0]
    say(captains[0], true)
    publish_draft(organizer)
    expect next_start(1) == at(11, 45)
  })
}

test "half of a swap isn't published, which would leave a winner with no game" with scenarios {
  play(() => {
    organizer = drafted()
    move(organizer, 4, at(11, 30))
    publish_draft(organizer)
    wait_until(at(11))
    enter_score(organizer, 1, 8, 3)
    swap_in_draft(organizer)
    expect publish_draft(organizer) fails e and e.message.contains("every team that it affects")
    expect next_start(1) == at(14)
  })
}

test "a yes that was given in case of a loss doesn't count for a redraw after a win"
    with scenarios {
  play(() => {
    organizer = published()
    captains = with_captains(organizer)
    move(organizer, 4, at(11, 45))
    ask_teams(organizer)
    for captain in captains { say(captain, true) }
    if each(true, false) { publish_draft(organizer) }
    is_drafted_first = each(true, false)
    if is_drafted_first { swap_in_draft(organizer) }
    wait_until(at(11))
    enter_score(organizer, 1, 8, 3)
    if not is_drafted_first { swap_in_draft(organizer) }
    expect publish_draft(organizer) fails e and e.message.contains("every team that it affects")

    ask_teams(organizer)
    say(captains[0], true)
    move(organizer, 3, at(14, 30))  // Another edit doesn't lose the new yes.
    publish_draft(organizer)
    expect next_start(1) == at(11, 45)
  })
}

test "a correction isn't saved if it would cause a clash" with scenarios {
  play(() => {
    organizer = published()
    organizer.send(Server.entries.add("Elder"))
    wait_until(at(11))
    enter_score(organizer, 1, 8, 3)
    cancel(organizer, 4)
    add(organizer, game(5, at(14), 2, :team(2), :team(5)))
    publish_draft(organizer, confirmed: [:loser_of(2)])
    expect enter_score(organizer, 1, 3, 8) fails e
      and e.message
        == "That would cause a clash, so change the draw first. Baird are in games 3 and 5 at once."
  })
}

// ## Through the page

test "the organizer records results, and the draw fills in" with scenarios, test_tabs {
  play(() => {
    organizer = published()
    wait_until(at(10, 45))
    tab = organizer.open_tab("/organize/results")
    expect tab.texts(css("section h2")) == ["Waiting for a score"]
      and tab.count(css(".status")) == 2
    tab.click("Result of game 1")
    tab.type("Aitken", "4")
    tab.type("Baird", "7")
    tab.click("Save score")
    tab.click("Result of game 2")
    tab.click("Walkover to Craik")
    expect tab.texts(css("section h2")) == ["Coming up", "Played"]
      and tab.is_visible("2 of 4 games played")

    expect tab.count(css(".status")) == 0

    tab.click("Result of game 1")
    expect (tab.value("Aitken"), tab.value("Baird")) == ("4", "7")
    tab.click("Cancel")

    tab.click("Draw")
    expect tab.texts(css(".name, .shots"))
      == ["Aitken", "4", "Baird", "7", "Craik", "w/o", "Duff", "Baird", "Craik", "Aitken", "Duff"]
    expect tab.texts(css(".beaten .name")) == ["Aitken", "Duff"]
  })
}

test "a team's page counts its games, and a result can be taken back" with scenarios, test_tabs {
  play(() => {
    organizer = published()
    wait_until(at(16))
    for number in 1..=4 { enter_score(organizer, number, 8, 3) }
    tab = organizer.open_tab("/teams/4")
    expect tab.is_visible("Kelso · Won 0, lost 2")
      and tab.is_visible("No more games. Good curling!")
    expect tab.texts(css(".game b")) == ["Game 2", "Game 4"]

    tab.visit("/organize/results")
    tab.click("Result of game 4")
    tab.click("Take back result")
    expect tab.is_visible("3 of 4 games played")
  })
}
