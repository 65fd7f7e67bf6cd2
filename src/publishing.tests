import test_tabs { css, open_tab }
import server/scenarios { anonymous, kill, start }
import ../share/draw { Timing, at, four_team_draw, game }
import ./main { play }
import ./notice_board
import ./testing/readings { desk_of, in_draft, preview_of, public_draw, public_start, refusal }
import ./testing/steps {
  add, cancel, change, enter_score, move, publish_draft, set_timing, wait_for_tabs, wait_until,
}
import ./testing/tournaments { drafted, published, published_seven }

fn latest_changes() -> List<Text> {
  copy (anonymous().send(Server.notice_board.latest_news()) else never).changes
}

test "the draft is only seen once it's published, and lasts through a restart" with scenarios {
  play(() => {
    organizer = drafted()
    expect public_draw().games.is_empty()
    publish_draft(organizer)
    move(organizer, 3, at(15))
    kill()
    start([])
    expect public_draw() == four_team_draw() and in_draft(organizer, 3).start == at(15)
    expect latest_changes() == [
      "The draw is out: 4 games, starting Sat 6 Mar, 09:00.",
      "Games get 2 h on 4 strips, and teams get at least 30 min of rest.",
    ]
  })
}

test "an announcement lists each change, and a canceled game's number isn't reused" with scenarios {
  play(() => {
    organizer = published()
    change(organizer, 1, typed => {
      (typed.strip, typed.red, typed.yellow) = (3, "team-2", "team-1")
    })

    move(organizer, 3, at(15, 15))
    cancel(organizer, 4)
    add(organizer, game(5, at(16), 2, :loser_of(1), :loser_of(2)))
    publish_draft(organizer)
    expect latest_changes() == [
      "Game 1 moves to strip C.",
      "Game 1 is now Baird v Aitken.",
      "Game 3 starts 1 h 15 min later: Sat 6 Mar, 15:15 on strip A.",
      "Game 4 is canceled.",
      "Game 5 is new: Loser of game 1 v Loser of game 2, Sat 6 Mar, 16:00 on strip B.",
    ]
    expect publish_draft(organizer) fails e and e.message == "There's nothing new to publish."
  })
}

test "a draft isn't published with a clash, an early game or a time that has passed"
    with scenarios {
  play(() => {
    organizer = published()
    move(organizer, 1, at(12))
    expect publish_draft(organizer) fails e and e.message == "Sort out the draft's clashes first."
    move(organizer, 1, at(8))
    expect publish_draft(organizer) fails e and e.message.contains("every team that it affects")
    move(organizer, 1, at(9, 15))
    wait_until(at(9, 20))
    expect publish_draft(organizer) fails e
      and e.message == "Game 1 would start at Sat 6 Mar, 09:15, which has passed."
    expect public_draw() == four_team_draw()
  })
}

test "the rest can't be raised above what teams have already had" with scenarios {
  play(() => {
    organizer = published_seven()
    wait_until(at(10, 55))
    for number in [1, 2] { enter_score(organizer, number, 7, 4) }
    wait_until(at(13, 15))
    for number in [3, 4] { enter_score(organizer, number, 7, 4) }
    set_timing(organizer, Timing { strips: 3, rest_minutes: 36 })
    found = desk_of(organizer).clashes
    expect found.size == 2
      and found.has("Biggar are in games 1 and 4 with 35 min of rest, and need 36 min.")
    expect refusal(() => publish_draft(organizer)) == "Sort out the draft's clashes first."

    set_timing(organizer, Timing { strips: 3, rest_minutes: 35 })
    publish_draft(organizer)
    expect public_draw().rest() == 35m
  })
}

test "a delay goes out while an early game waits, unless it needs that game's place"
    with scenarios {
  play(() => {
    organizer = published()
    move(organizer, 3, at(11, 30))
    move(organizer, 4, at(14, 30))
    publish_draft(organizer)
    expect (public_start(3), public_start(4)) == (at(14), at(14, 30))
    expect in_draft(organizer, 3).start == at(11, 30)

    change(organizer, 4, typed => { typed.strip = 1 })
    expect publish_draft(organizer) fails e and e.message.contains("every team that it affects")
  })
}

test "a delay goes out even if a request's time has passed unanswered" with scenarios {
  play(() => {
    organizer = published()
    move(organizer, 3, at(13))
    wait_until(at(13, 5))
    move(organizer, 4, at(14, 30))
    publish_draft(organizer)
    expect (public_start(3), public_start(4)) == (at(14), at(14, 30))
  })
}

test "a game isn't canceled while the one in its place waits, though a delay still goes out"
    with scenarios {
  play(() => {
    organizer = published()
    cancel(organizer, 3)
    add(organizer, game(5, at(13), 1, :winner_of(1), :winner_of(2)))
    move(organizer, 4, at(14, 30))
    publish_draft(organizer)
    expect latest_changes() == ["Game 4 starts 30 min later: Sat 6 Mar, 14:30 on strip B."]
    expect preview_of(organizer).held_games == [3, 5]
  })
}

test "a cancellation goes out while a game that's only moved waits" with scenarios {
  play(() => {
    organizer = published()
    move(organizer, 3, at(13))
    cancel(organizer, 4)
    publish_draft(organizer, confirmed: [:loser_of(1), :loser_of(2)])
    expect latest_changes() == [
      "Game 4 is canceled.",
      "The loser of game 1 has no more games.",
      "The loser of game 2 has no more games.",
    ]
  })
}

test "an organizer can't publish or discard an edit that she hasn't seen" with scenarios {
  play(() => {
    organizer = published()
    move(organizer, 3, at(15))
    seen = Seen.of(preview_of(organizer).proposal)
    move(organizer, 3, at(16))
    expect organizer.send(Server.publishing.publish(seen, Seen.of([]), false, "")) fails e
      and e.code == "changed_elsewhere"
    expect organizer.send(Server.publishing.discard_changes(seen)) fails e
      and e.code == "changed_elsewhere"
    expect public_start(3) == at(14)
  })
}

// ## Through the page

test "the organizer publishes, and a visitor's open page follows" with scenarios, test_tabs {
  play(() => {
    (desk, visitor) = (drafted().open_tab("/organize"), open_tab("/", browser: "phone"))
    expect visitor.is_visible("The draw hasn't been published yet.")
    desk.click("Publish…")
    desk.type("Message (optional)", "Good curling!")
    desk.click("Publish")
    expect desk.is_visible("4 games. It's all published.")

    wait_for_tabs()
    expect visitor.texts(css(".day h2")) == ["Saturday 6 March 2027"]
    expect visitor.texts(css(".session h3")) == ["09:00", "14:00"]
    expect visitor.texts(css(".slot:nth-child(3) .name"))
      == ["Craik", "Duff", "Loser of game 1", "Loser of game 2"]
    expect visitor.is_visible("Good curling!")
    visitor.type("Follow a team", "Craik")
    expect visitor.texts(css(".elsewhere b")) == ["Game 1"]
  })
}

test "the organizer sees what she has changed, and can discard it" with scenarios, test_tabs {
  play(() => {
    organizer = published()
    move(organizer, 4, at(14, 30))
    tab = organizer.open_tab("/organize")
    expect tab.texts(css(".changes li"))
      == ["Game 4 starts 30 min later: Sat 6 Mar, 14:30 on strip B."]
    expect tab.texts(css(".game:has(.badge) b")) == ["Game 4"]
    tab.click("Discard changes")
    tab.click("Discard")
    expect in_draft(organizer, 4).start == at(14)
  })
}

test "announcements are listed newest first" with scenarios, test_tabs {
  play(() => {
    tab = published().open_tab("/news")
    tab.type("New announcement", "Soup is at noon.")
    tab.click("Announce")
    expect tab.texts(css(".notice :is(p, li)"))[..2]
      == ["Soup is at noon.", "The draw is out: 4 games, starting Sat 6 Mar, 09:00."]
    expect not open_tab("/news", browser: "phone").is_visible("Announce")
  })
}
