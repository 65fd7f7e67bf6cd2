import calls { Seen }
import tasks
import test_tabs { css }
import server/scenarios { TestClient }
import ../share/draw { at, draw_of, four_team_draw, game }
import ../share/tournament { Heading, Tournament }
import ./asking
import ./changes
import ./main { play }
import ./notice_board
import ./publishing
import ./results
import ./testing/readings { preview_of, public_draw, public_start, refusal, seen_now, sent_by }
import ./testing/steps {
  cancel, change, enter_score, move, publish_draft, wait_for_tabs, wait_until,
}
import ./testing/tournaments { published_with_a_late_final }

// The organizer, once Ayr have won game 1 and she has swapped its winner and loser in the draft.
fn swapped_after_a_win() -> TestClient {
  organizer = published_with_a_late_final()
  wait_until(at(11))
  enter_score(organizer, 1, 7, 4)
  change(organizer, 3, typed => { typed.red = "winner-1" })
  change(organizer, 4, typed => { typed.red = "loser-1" })
  organizer
}

fn warnings(organizer: TestClient) -> List<Text> { preview_of(organizer).warnings }

const unconfirmed = "Confirm who would be left without a game first."

test "half of a swap, which leaves a winner with no game, has to be confirmed" with scenarios {
  play(() => {
    organizer = swapped_after_a_win()
    organizer.send(Server.asking.withdraw(Seen.of((3, at(11, 30)))))
    expect warnings(organizer) == ["Ayr has no more games."]
    expect refusal(() => publish_draft(organizer)) == unconfirmed

    sent = sent_by(() => publish_draft(organizer, confirmed: [:team(1)]))
    news = "Game 4 is now Biggar v Winner of game 2.\nAyr has no more games."
    expect sent.news == [news] and sent.mail.get("ann") == sent.news
  })
}

test "canceling the game that two losers go on to has to be confirmed" with scenarios {
  play(() => {
    organizer = published_with_a_late_final()
    cancel(organizer, 3)
    expect warnings(organizer)
      == ["The loser of game 1 has no more games.", "The loser of game 2 has no more games."]
    expect refusal(() => publish_draft(organizer)) == unconfirmed
  })
}

test "a confirmation is refused if a result has changed the list since" with scenarios {
  play(() => {
    organizer = published_with_a_late_final()
    cancel(organizer, 3)
    wait_until(at(11))
    read = preview_of(organizer).stranded
    enter_score(organizer, 1, 7, 4)
    expect publish_draft(organizer, confirmed: read) fails e and e.code == "changed_elsewhere"
    expect warnings(organizer)
      == ["Biggar has no more games.", "The loser of game 2 has no more games."]
    expect public_draw().games.has(3)
  })
}

test "a team that's named in place of the winner of its game keeps its game" with scenarios {
  play(() => {
    organizer = published_with_a_late_final()
    wait_until(at(11))
    enter_score(organizer, 1, 7, 4)
    change(organizer, 4, typed => { typed.red = "team-1" })
    move(organizer, 4, at(14, 30))
    expect warnings(organizer).is_empty()
    publish_draft(organizer)
    expect public_start(4) == at(14, 30)
  })
}

test "there's no warning about what's held back" with scenarios {
  play(() => {
    organizer = swapped_after_a_win()

    // If this went out, it would leave the winner of game 2 with no game.
    if each(false, true) { cancel(organizer, 4) }
    change(organizer, 2, typed => { typed.strip = 3 })
    expect warnings(organizer).is_empty()
    expect sent_by(() => publish_draft(organizer)).news == ["Game 2 moves to strip C."]
  })
}

test "if a result comes in as she confirms, the draw goes out first or not at all" with scenarios {
  set_time_limit(2m)
  play(() => {
    organizer = published_with_a_late_final()
    cancel(organizer, 3)
    plan = preview_of(organizer)
    confirming = Server.publishing.publish(Seen.of(plan.proposal), Seen.of(plan.stranded), true, "")
    walkover = Server.results.give_walkover(seen_now(1), :red)
    simulate(only: [], () => {
      statuses = tasks.map_index(2, i => {
        if i == 0 {
          organizer.post_call(confirming).status()
        } else {
          organizer.post_call(walkover).status()
        }
      })

      expect statuses[1] == 200 and public_draw().games.has(3) == (statuses[0] != 200)
      news = organizer.send(Server.notice_board.news())
      expect news[0].changes[0].contains("won't be played")
      expect news[1].changes.has("The loser of game 1 has no more games.") == (statuses[0] == 200)
    })
  })
}

// ## Teams that are drawn by name

// Teams 1 to 4 play two rounds.
fn round_robin() -> Draw {
  draw_of([
    game(1, at(9), 1, :team(1), :team(2)),
    game(2, at(9), 2, :team(3), :team(4)),
    game(3, at(14), 1, :team(1), :team(3)),
    game(4, at(14), 2, :team(2), :team(4)),
  ])
}

test "a winner and a loser still go on if both their teams are named in later games" {
  expect find(four_team_draw(), round_robin()).is_empty()
  expect find(round_robin(), four_team_draw()).is_empty()
}

test "a team that loses its last round is warned of as a winner or a loser" {
  var next = round_robin()
  next.games[4] = game(4, at(14), 2, :team(5), :team(4))
  expect find(round_robin(), next) == [:winner_of(1), :loser_of(1)]

  shown = Tournament { heading: Heading {}, teams: Map(), draw: next }
  expect changes.no_more_games(shown, :loser_of(1))
    == "The loser of game 1 has no more games, unless its team is drawn in another."
}

test "putting off a round until after the last strands nobody" {
  var next = round_robin()
  next.games[1] = game(1, at(18), 1, :team(1), :team(2))
  expect find(round_robin(), next).is_empty()
}

test "a first draw strands nobody, and canceling it all strands each team" {
  expect find(Draw {}, four_team_draw()).is_empty()
  expect find(four_team_draw(), Draw {}) == [:team(1), :team(2), :team(3), :team(4)]
}

// ## Through the page

const tick = "I mean to leave them without a game"

test "the organizer is warned after Undo, and again as she publishes" with scenarios, test_tabs {
  play(() => {
    tab = swapped_after_a_win().open_tab("/organize")
    expect tab.count(css(".stranded")) == 0
    tab.click("Undo the change to game 3")
    expect tab.texts(css(".panel .stranded li")) == ["Ayr has no more games."]

    tab.click("Publish…")
    expect tab.texts(css("dialog .stranded li")) == ["Ayr has no more games."]
    tab.click("Publish")
    expect tab.is_visible(unconfirmed)
    tab.click(tick)
    tab.click("Publish")
    expect tab.is_visible("4 games. It's all published.")
    tab.visit("/news")
    expect tab.is_visible("Ayr has no more games.")
  })
}

test "the organizer's tick doesn't carry over to a list that has changed"
    with scenarios, test_tabs {
  play(() => {
    organizer = published_with_a_late_final()
    wait_until(at(11))
    cancel(organizer, 3)
    tab = organizer.open_tab("/organize")
    tab.click("Publish…")
    tab.click(tick)

    // Her page may or may not have heard of the result when she presses.
    has_heard = each(true, false)
    if not has_heard { tab.set_network(:offline) }
    enter_score(organizer, 1, 7, 4)
    if has_heard { wait_for_tabs() } else { tab.set_network(:ok) }
    tab.click("Publish")
    wait_for_tabs()
    expect public_draw().games.has(3) and not tab.is_checked(tick)
    expect tab.texts(css("dialog .stranded li"))
      == ["Biggar has no more games.", "The loser of game 2 has no more games."]

    tab.click(tick)
    tab.click("Publish")
    expect not public_draw().games.has(3)
  })
}
