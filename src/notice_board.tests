// What captains and spectators read about the teams and the brackets.
import test_tabs { css, open_tab }
import server/scenarios
import ../share/draw { at }
import ./account { joined, sign_in_by_form, signed_in }
import ./drafting
import ./main { play }
import ./entries
import ./roads
import ./testing/steps { change, enter_score, move, publish_draft, run_late, wait_until }
import ./testing/tournaments { drafted, with_captains }

test "a captain sees their next game for either outcome, as the day goes on"
    with scenarios, test_tabs {
  play(() => {
    organizer = drafted()
    _ = with_captains(organizer)
    move(organizer, 4, at(11, 45))
    change(organizer, 3, typed => { (typed.bracket, typed.title) = ("Cup", "Final") })
    publish_draft(organizer)
    wait_until(at(7, 40))

    tab = open_tab("/")
    tab.click("Sign in or join")
    sign_in_by_form(tab, "di", "a-password")
    expect tab.texts(css(".next :is(p, .badge)"))
      == ["In 1 h 20 min", "09:00 Sat 6 Mar · Strip B", "v Craik", "Game 2, yellow stones"]
    expect tab.texts(css(".then.won p")) == [
      "14:00 Sat 6 Mar · Strip A",
      "v Winner of game 1 (Aitken or Baird)",
      "Game 3, yellow stones · Cup · Final",
      "About 3 h of rest",
    ]
    expect tab.texts(css(".then:not(.won) p")) == [
      "11:45 Sat 6 Mar · Strip B",
      "v Loser of game 1 (Aitken or Baird)",
      "Game 4, yellow stones",
      "About 45 min of rest",
    ]

    tab.close()
    wait_until(at(11))
    enter_score(organizer, 1, 9, 2)
    enter_score(organizer, 2, 5, 6)
    later = open_tab("/my-team")
    expect later.is_visible("Kelso · Won 1, lost 0") and later.is_visible("v Aitken")
    expect later.texts(css(".ending")) == ["Winners of the Cup", "Runners-up of the Cup"]
  })
}

test "the list of teams has each one's record and next games" with scenarios, test_tabs {
  play(() => {
    organizer = drafted()
    move(organizer, 4, at(15))
    publish_draft(organizer)
    wait_until(at(11))
    enter_score(organizer, 1, 2, 9)
    tab = open_tab("/teams")
    expect tab.texts(css("tbody td")).filter(text => text != "").chunks(7).map(row => row.join("|"))
      == [
        "Aitken|Perth|0|1|Sat 6 Mar, 15:00 on B|—|—",
        "Baird|Ayr|1|0|Sat 6 Mar, 14:00 on A|—|—",
        "Craik|Forfar|0|0|Sat 6 Mar, 09:00 on B|Sat 6 Mar, 14:00|Sat 6 Mar, 15:00",
        "Duff|Kelso|0|0|Sat 6 Mar, 09:00 on B|Sat 6 Mar, 14:00|Sat 6 Mar, 15:00",
      ]
    tab.click("Craik")
    expect tab.is_visible("Waiting for the result") and tab.is_visible("v Baird")
  })
}

test "someone with no team or no games is told so" with scenarios, test_tabs {
  play(() => {
    _ = drafted()
    tab = joined("mal").open_tab("/my-team")
    expect tab.has_text(css("main"), "You aren't a team's captain yet.")
    tab.visit("/teams/1")
    expect tab.is_visible("No games have been announced for Aitken yet.")
    tab.visit("/teams/99")
    expect tab.is_visible("There's no such team.")
  })
}

test "each bracket is drawn as a tree of its own games" with scenarios, test_tabs {
  play(() => {
    organizer = drafted()
    for number in 1..=3 {
      change(organizer, number, typed => { typed.bracket = "Cup" })
    }

    change(organizer, 4, typed => { typed.bracket = "Plate" })
    publish_draft(organizer)
    tab = open_tab("/brackets")
    expect tab.texts(css(".node b")) == ["Game 1", "Game 2", "Game 3"]
    expect tab.attribute(css(".tree > svg path"), "d")
      == "M15 3.875H16.25V8.125H17.5 M15 12.375H16.25V8.125H17.5"
    tab.click("Plate")
    expect tab.texts(css(".game :is(b, .when)")) == ["Game 4", "Sat 6 Mar, 14:00"]
  })
}

test "a bracket's cards show their whole stage, and have room to say that they're late"
    with scenarios, test_tabs {
  play(() => {
    organizer = signed_in("admin")
    organizer.send(Server.entries.add(List.filled_by(16, i => "Team {i}").join("\n")))
    organizer.send(Server.drafting.lay_out(2, roads.hours(), none))
    publish_draft(organizer)
    wait_until(at(10, 55))
    run_late(organizer, 1, at(11, 22))
    tab = open_tab("/brackets")
    stage = css("[aria-label='Game 10'] .stage")
    expect tab.texts(stage) == ["A road · Quarterfinal"] and not tab.overflows_horizontally(stage)

    (card, place) = (tab.bounding_boxes(css(".game"))[0], tab.bounding_boxes(css(".node"))[0])
    expect tab.texts(css(".game .status"))[0] == "Running late until 11:22"
    expect card.height == place.height
  })
}
