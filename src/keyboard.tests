// A key that's pressed once too often. The games are those of `published_seven`.
import test_tabs { css }
import server/scenarios
import ../share/draw { at }
import ./corrections { Sent, sent_by }
import ./main { play }
import ./publishing { public_draw, wait_until }
import ./results { seen_now }
import ./running_late { published_seven }

test "pressing a key twice on Correct leaves an early walkover as it was"
    with scenarios, test_tabs {
  play(() => {
    (organizer, key) = (published_seven(), each("enter", "space"))
    wait_until(at(10, 30))
    organizer.send(Server.results.give_walkover(seen_now(3), :yellow))
    tab = organizer.open_tab("/organize/results")
    scenarios.wait(20s)  // for any mail
    sent = sent_by(() => {
      tab.press_in("Result of game 3", key)
      tab.press(key)
    })

    expect sent == Sent {} and public_draw().team_in(:winner_of(3)) == 6
    expect tab.count(css("dialog")) == 1
  })
}
