import calls { Seen }
import test_tabs { css }
import server/scenarios { TestClient, wait }
import ../share/draw { at }
import ./asking
import ./corrections { Sent, sent_by }
import ./drafting { change, in_draft, move }
import ./main { play }
import ./publishing {
  public_draw, public_start, publish_draft, published_with_a_late_final, wait_until,
}
import ./results { enter_score }

// The organizer, once Ayr have won game 1 and she has swapped its winner and loser in the draft.
fn swapped_after_a_win() -> TestClient {
  organizer = published_with_a_late_final()
  wait_until(at(11))
  enter_score(organizer, 1, 7, 4)
  change(organizer, 3, typed => { typed.red = "winner-1" })
  change(organizer, 4, typed => { typed.red = "loser-1" })
  organizer
}

fn cancel(organizer: TestClient, number: Int) {
  organizer.send(Server.drafting.remove_game(Seen.of(in_draft(organizer, number))))
}

fn warnings(organizer: TestClient) -> List<Text> {
  organizer.send(Server.publishing.preview()).warnings
}

fn expect_refusal(organizer: TestClient) {
  before = public_draw()
  sent = sent_by(() => {
    expect publish_draft(organizer) fails e
      and e.message == "Confirm who would be left without a game first."
  })

  expect sent == Sent {} and public_draw() == before
}

test "half of a swap, which leaves a winner with no game, has to be confirmed" with scenarios {
  play(() => {
    organizer = swapped_after_a_win()
    organizer.send(Server.asking.withdraw(Seen.of((3, at(11, 30)))))
    expect warnings(organizer) == ["Ayr has no more games."]
    expect_refusal(organizer)

    sent = sent_by(() => publish_draft(organizer, confirmed: [:team(1)]))
    news = "Game 4 is now Biggar v Winner of game 2. Ayr has no more games."
    expect sent.news == [news] and sent.mail.get("ann") == sent.news
  })
}

test "canceling the game that two losers go on to has to be confirmed" with scenarios {
  play(() => {
    organizer = published_with_a_late_final()
    cancel(organizer, 3)
    expect warnings(organizer)
      == ["The loser of game 1 has no more games.", "The loser of game 2 has no more games."]
    expect_refusal(organizer)
  })
}

test "a confirmation is refused if a result has changed the list since" with scenarios {
  play(() => {
    organizer = published_with_a_late_final()
    cancel(organizer, 3)
    wait_until(at(11))
    read = organizer.send(Server.publishing.preview()).stranded
    enter_score(organizer, 1, 7, 4)
    expect publish_draft(organizer, confirmed: read) fails e and e.code == "changed_elsewhere"
    expect warnings(organizer)
      == ["Biggar has no more games.", "The loser of game 2 has no more games."]
    expect public_draw().games.has(3)
  })
}

test "a team that's named in place of the winner of its game keeps its game" with scenarios {
  play(() => {
    organizer = published_with_a_late_final()
    wait_until(at(11))
    enter_score(organizer, 1, 7, 4)
    change(organizer, 4, typed => { typed.red = "team-1" })
    move(organizer, 4, at(14, 30))
    expect warnings(organizer).is_empty()
    publish_draft(organizer)
    expect public_start(4) == at(14, 30)
  })
}

test "there's no warning about what's held back" with scenarios {
  play(() => {
    organizer = swapped_after_a_win()

    // If this went out, it would leave the winner of game 2 with no game.
    if each(false, true) { cancel(organizer, 4) }
    change(organizer, 2, typed => { typed.strip = 3 })
    expect warnings(organizer).is_empty()
    expect sent_by(() => publish_draft(organizer)).news == ["Game 2 moves to strip C."]
  })
}

// ## Through the page

const tick = "I mean to leave them without a game"

test "the organizer is warned after Undo, and again as she publishes" with scenarios, test_tabs {
  play(() => {
    tab = swapped_after_a_win().open_tab("/organize")
    expect tab.count(css(".stranded")) == 0
    tab.click("Undo the change to game 3")
    expect tab.texts(css(".panel .stranded li")) == ["Ayr has no more games."]

    tab.click("Publish…")
    expect tab.texts(css("dialog .stranded li")) == ["Ayr has no more games."]
    tab.click("Publish")
    expect tab.is_visible("Confirm who would be left without a game first.")
    tab.click(tick)
    tab.click("Publish")
    expect tab.is_visible("4 games. It's all published.")
    tab.visit("/news")
    expect tab.is_visible("Ayr has no more games.")
  })
}

test "her tick doesn't carry over to a list that has changed" with scenarios, test_tabs {
  play(() => {
    organizer = published_with_a_late_final()
    wait_until(at(11))
    cancel(organizer, 3)
    tab = organizer.open_tab("/organize")
    tab.click("Publish…")
    tab.click(tick)

    // Her page may or may not have heard of the result when she presses.
    has_heard = each(true, false)
    if not has_heard { tab.set_network(:offline) }
    enter_score(organizer, 1, 7, 4)
    if has_heard { wait(20s) } else { tab.set_network(:ok) }
    tab.click("Publish")
    wait(20s)
    expect public_draw().games.has(3) and not tab.is_checked(tick)
    expect tab.texts(css("dialog .stranded li"))
      == ["Biggar has no more games.", "The loser of game 2 has no more games."]

    tab.click(tick)
    tab.click("Publish")
    expect not public_draw().games.has(3)
  })
}
