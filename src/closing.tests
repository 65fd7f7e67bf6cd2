import test_tabs { css }
import server/scenarios { anonymous }
import ../share/draw { at, game }
import ./entries
import ./main { play }
import ./notice_board
import ./account
import ./testing/readings { public_draw }
import ./testing/steps { add, enter_score, publish_draft, wait_until }
import ./testing/tournaments { asked_for_one_o_clock }

test "a tournament isn't closed while a game is still to be played" with scenarios {
  play(() => {
    (organizer, _) = asked_for_one_o_clock()
    wait_until(at(15, 59))
    seen = Seen.of(anonymous().send(Server.notice_board.published()))
    expect organizer.send(Server.closing.close(seen)) fails e
      and e.message == "Game 3 is still to be played. Record its result, or cancel it."
  })
}

test "a closed tournament can still be read, and the next starts afresh" with scenarios, test_tabs {
  play(() => {
    (organizer, captains) = asked_for_one_o_clock()
    wait_until(at(16))
    enter_score(organizer, 1, 8, 3)
    tab = organizer.open_tab("/organize/settings")
    tab.type("Tournament", "Spring Cup")
    tab.click("Save")
    tab.click("Close the tournament…")
    tab.click("Close it")
    expect tab.address() == "/" and tab.is_visible("The draw hasn't been published yet.")
    tab.click("Spring Cup")
    expect tab.texts(css(".name, .shots"))[..4] == ["Aitken", "8", "Baird", "3"]
    expect captains[0].send(Server.account.me()).captain_of is none

    organizer.send(Server.entries.add("Aitken\nElder"))
    add(organizer, game(1, at(18), 1, :team(5), :team(6)))
    publish_draft(organizer)
    expect public_draw().games.keys() == [1] and public_draw().results.is_empty()
  })
}
