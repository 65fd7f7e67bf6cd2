import calls { Seen }
import server/scenarios { TestClient }
import ../share/draw { at }
import ./asking
import ./corrections { Sent, sent_by }
import ./drafting { change, in_draft }
import ./main { play }
import ./publishing { public_draw, publish_draft, published_with_a_late_final, wait_until }
import ./results { enter_score }

// The organizer, once Ayr have won game 1 and she has swapped its winner and loser in the draft.
fn swapped_after_a_win() -> TestClient {
  organizer = published_with_a_late_final()
  wait_until(at(11))
  enter_score(organizer, 1, 7, 4)
  change(organizer, 3, typed => { typed.red = "winner-1" })
  change(organizer, 4, typed => { typed.red = "loser-1" })
  organizer
}

fn cancel(organizer: TestClient, number: Int) {
  organizer.send(Server.drafting.remove_game(Seen.of(in_draft(organizer, number))))
}

fn expect_refusal(organizer: TestClient) {
  before = public_draw()
  sent = sent_by(() => {
    expect publish_draft(organizer) fails e
      and e.message == "Confirm who would be left without a game first."
  })

  expect sent == Sent {} and public_draw() == before
}

test "half of a swap, which leaves a winner with no game, has to be confirmed" with scenarios {
  play(() => {
    organizer = swapped_after_a_win()
    organizer.send(Server.asking.withdraw(Seen.of((3, at(11, 30)))))
    expect_refusal(organizer)
  })
}

test "canceling the game that two losers go on to has to be confirmed" with scenarios {
  play(() => {
    organizer = published_with_a_late_final()
    cancel(organizer, 3)
    expect_refusal(organizer)
  })
}
