import tasks
import test_tabs { css }
import server/scenarios { anonymous, kill, start, wait }
import ../share/draw { at, game }
import ./account { joined, signed_in }
import ./asking
import ./entries
import ./main { play }
import ./people { id_of, invited }
import ./publishing
import ./notice_board
import ./testing/readings {
  first_request, in_draft, not_agreed, preview_of, public_draw, public_start,
}
import ./testing/steps {
  add, ask_teams, change, move, name_captain, publish_draft, say, wait_for_tabs, wait_until,
}
import ./testing/tournaments {
  asked_for_one_o_clock, drafted, published, published_seven, with_captains,
}

const closed = "That request is closed. The draw shows when the game starts."

test "a game moves earlier only when the last team has agreed" with scenarios {
  play(() => {
    (organizer, captains) = asked_for_one_o_clock()
    for captain in captains[..3] { say(captain, true) }
    expect publish_draft(organizer) fails e and e.message == not_agreed
    say(captains[3], false)
    expect publish_draft(organizer) fails e and e.message == not_agreed
    expect ask_teams(organizer) fails e and e.message == "Every team that's needed has been asked."

    say(captains[3], true)
    kill()
    start([])
    seen = first_request(captains[0])
    publish_draft(organizer)
    expect public_start(3) == at(13)
    expect captains[0].send(Server.answering.reply(seen, false)) fails e and e.message == closed
  })
}

test "a yes doesn't carry over to another time, or outlast a delay" with scenarios {
  play(() => {
    (organizer, captains) = asked_for_one_o_clock()
    for captain in captains { say(captain, true) }
    if each(true, false) { publish_draft(organizer) }
    move(organizer, 3, at(14, 30))
    publish_draft(organizer)
    move(organizer, 3, at(13))
    expect publish_draft(organizer) fails e and e.message == not_agreed
  })
}

test "a team that's swapped into a game is asked each time" with scenarios {
  play(() => {
    organizer = published()
    captains = with_captains(organizer)
    for (second, third) in [(3, 2), (2, 3), (3, 2)] {
      change(organizer, 1, typed => { typed.yellow = "team-{second}" })
      change(organizer, 2, typed => { typed.red = "team-{third}" })
      expect publish_draft(organizer) fails e and e.message == not_agreed
      ask_teams(organizer)
      expect captains.map(it => it.send(Server.answering.inbox()).size) == [0, 1, 1, 0]
      for captain in captains[1..3] { say(captain, true) }
      publish_draft(organizer)
    }
  })
}

test "a team that's drawn in has to agree to each game it could reach, even an unchanged one"
    with scenarios {
  play(() => {
    organizer = drafted()
    move(organizer, 4, at(11, 45))
    publish_draft(organizer)
    organizer.send(Server.entries.add("Elder"))
    (eve, eve_id) = invited("eve")
    name_captain(organizer, 5, eve_id)
    change(organizer, 1, typed => { typed.red = "team-5" })
    ask_teams(organizer)
    say(eve, true)
    expect publish_draft(organizer) fails e and e.message == not_agreed

    for_game_4 = eve.send(Server.answering.inbox())[1].asked
    eve.send(Server.answering.reply(Seen.of(for_game_4), true))
    publish_draft(organizer, confirmed: [:team(1)])
  })
}

test "each request counts the teams of its own game" with scenarios {
  play(() => {
    (organizer, captains) = asked_for_one_o_clock()
    for captain in captains[1..] { say(captain, true) }
    move(organizer, 1, at(8))
    ask_teams(organizer)
    say(captains[1], false)
    expect captains[0].send(Server.answering.inbox())
        .map(it => (it.asked.question.game, it.agreed_count, it.team_count))
      == [(1, 0, 2), (3, 3, 4)]
  })
}

test "an answer from a screen that's behind, or after the time, is refused" with scenarios {
  play(() => {
    (organizer, captains) = asked_for_one_o_clock()
    (ann, for_one) = (captains[0], first_request(captains[0]))
    say(ann, false)
    expect ann.send(Server.answering.reply(for_one, true)) fails e and e.code == "changed_elsewhere"

    move(organizer, 3, at(12))
    ask_teams(organizer)
    expect ann.send(Server.answering.reply(for_one, true)) fails e and e.message == closed

    for_noon = first_request(ann)
    wait_until(at(12, 1))
    expect ann.send(Server.answering.reply(for_noon, true)) fails e and e.message == closed
  })
}

test "nobody else answers for a team, not even its last captain" with scenarios {
  play(() => {
    (organizer, captains) = asked_for_one_o_clock()
    for_aitken = Server.answering.reply(first_request(captains[0]), true)
    (eve, eve_id) = invited("eve")
    name_captain(organizer, 1, eve_id)
    for other in [copy captains[0], copy captains[1], copy organizer, joined("mal")] {
      expect other.send(for_aitken) fails e
        and e.message == "Only a team's captain can answer for it."
    }

    expect anonymous().send(for_aitken) fails e and e.kind is :signed_out
    eve.send(for_aitken)

    for_baird = Server.answering.reply(first_request(captains[1]), true)
    organizer.send(Server.people.set_disabled(id_of(organizer, "bo"), true))
    expect captains[1].send(for_baird) fails e and e.kind is :signed_out
  })
}

test "a team's yes stands when its captain changes" with scenarios {
  play(() => {
    organizer = published_seven()
    move(organizer, 3, at(11))
    ask_teams(organizer)
    for name in ["eve", "fay"] { say(signed_in(name), true) }
    (gil, gil_id) = invited("gil")
    name_captain(organizer, 6, gil_id)
    expect first_request(gil).value.answer == :accepted
    publish_draft(organizer)
    expect public_start(3) == at(11)
  })
}

test "teams aren't asked about a time that clashes or has passed" with scenarios {
  play(() => {
    organizer = published()
    move(organizer, 3, at(11, 15))
    expect ask_teams(organizer) fails e and e.message.contains("clashes")
    move(organizer, 3, at(13))
    wait_until(at(13, 1))
    expect ask_teams(organizer) fails e and e.message.contains("13:00 has passed")
  })
}

test "if a captain backs out as the organizer publishes, just one of them succeeds" with scenarios {
  set_time_limit(2m)
  play(() => {
    (organizer, captains) = asked_for_one_o_clock()
    for captain in captains { say(captain, true) }
    backing_out = Server.answering.reply(first_request(captains[0]), false)
    proposal = Seen.of(preview_of(organizer).proposal)
    simulate(only: [], () => {
      statuses = tasks.map_index(2, i => {
        if i == 0 {
          captains[0].post_call(backing_out).status()
        } else {
          organizer.post_call(Server.publishing.publish(proposal, Seen.of([]), false, "")).status()
        }
      })

      expect (statuses[0] == 200) != (statuses[1] == 200)
      expect public_start(3) == if statuses[0] == 200 { at(14) } else { at(13) }
    })
  })
}

test "an early start is published once, even if the server crashes or its disk fails"
    with scenarios {
  set_time_limit(2m)
  play(() => {
    (organizer, captains) = asked_for_one_o_clock()
    for captain in captains { say(captain, true) }
    same_call = organizer.with_header("idempotency-key", "publishing")
    publishing =
      Server.publishing.publish(Seen.of(preview_of(organizer).proposal), Seen.of([]), false, "")
    _ = simulate(() => same_call.post_call(publishing))
    same_call.send(publishing)
    expect public_start(3) == at(13) and organizer.send(Server.notice_board.news()).size == 2
  })
}

// ## Through the page

test "the organizer asks, watches the answers come in, and gives up" with scenarios, test_tabs {
  play(() => {
    organizer = published()
    captains = with_captains(organizer)
    move(organizer, 3, at(13, 15))
    desk = organizer.open_tab("/organize")
    expect desk.is_disabled("Publish…")
    desk.type("Note to the captains", "Snow is forecast.")
    desk.click("Ask 4 teams")
    say(captains[0], true)

    tab = captains[1].open_tab("/")
    tab.click("1 request needs your answer")
    expect tab.texts(css(".request :is(h2, p, blockquote)")) == [
      "Can you play game 3 at Sat 6 Mar, 13:15?",
      "That's 45 min earlier than announced. Whether you're in it depends on results to come.",
      "Snow is forecast.",
      "1 of 4 teams agreed so far. The announced draw stands until the organizer publishes the change.",
    ]
    tab.click("Decline")
    tab.type("Reason", "Our lead is at work.")
    tab.click("Send decline")
    expect tab.is_visible("You declined")

    wait_for_tabs()
    expect desk.is_visible("45 min earlier · 1 of 4 agreed")
    expect desk.texts(css(".answers li > *")) == [
      "Aitken",
      "Accepted by ann",
      "Baird",
      "Declined by bo",
      "Our lead is at work.",
      "Craik",
      "Waiting",
      "Duff",
      "Waiting",
    ]
    desk.click("Undo the change to game 3")
    wait_for_tabs()
    expect in_draft(organizer, 3).start == at(14) and tab.count(css(".request")) == 0
  })
}

test "a captain's yes gets through a bad connection, and their page then shows the new time"
    with scenarios, test_tabs {
  play(() => {
    (organizer, captains) = asked_for_one_o_clock()
    for captain in captains[1..] { say(captain, true) }
    tab = captains[0].open_tab("/my-team")
    tab.set_network(each(:lost_request(1), :lost_reply(1), :repeat(5s)))
    tab.click("Accept")
    wait(45s)
    expect tab.is_visible("You accepted") and tab.texts(css(".then.won .time b")) == ["14:00"]
    publish_draft(organizer)
    wait(45s)
    expect tab.count(css(".request")) == 0 and tab.texts(css(".then.won .time b")) == ["13:00"]
  })
}

test "the organizer is told when a team has nobody to ask" with scenarios, test_tabs {
  play(() => {
    organizer = published()
    move(organizer, 1, at(8))
    expect organizer.open_tab("/organize").texts(css(".answers .status"))
      == ["Has no captain to ask", "Has no captain to ask"]
  })
}

test "a game that only gets its new team from another has nothing to undo"
    with scenarios, test_tabs {
  play(() => {
    organizer = drafted()
    move(organizer, 4, at(11, 45))
    publish_draft(organizer)
    organizer.send(Server.entries.add("Elder"))
    change(organizer, 1, typed => { typed.red = "team-5" })
    tab = organizer.open_tab("/organize")
    expect tab.count(css(".early")) == 2 and not tab.is_visible("Undo the change to game 4")
    tab.click("Undo the change to game 1")
    expect tab.is_visible("4 games. It's all published.")
  })
}

test "Undo is offered just where it would change the draft" with scenarios, test_tabs {
  set_time_limit(2m)
  play(() => {
    organizer = drafted()
    move(organizer, 4, at(11, 45))
    publish_draft(organizer)
    organizer.send(Server.entries.add("Elder"))
    change(organizer, each(1, 2), typed => { typed.yellow = "team-5" })
    match each(0..4) {
      0 => move(organizer, 4, at(11, 30))
      1 => change(organizer, 4, typed => { typed.strip = 3 })
      2 => add(organizer, game(5, at(6), 1, :team(1), :team(3)))
      else => move(organizer, 3, at(13))
    }

    tab = organizer.open_tab("/organize")
    for early in organizer.send(Server.asking.canvass()).games {
      expect tab.is_visible("Undo the change to game {early.number}")
        == (public_draw().games.get(early.number) != in_draft(organizer, early.number))
    }
  })
}
