import random
import test_tabs { css }
import server/scenarios { checkpoint, last_as_reply }
import ../share/draw { Timing, at }
import ./answering
import ./main { play }
import ./people { id_of, invited }
import ./publishing
import ./testing/readings { Sent, one_each, sent_by }
import ./testing/steps {
  ask_teams, change, give_start, give_walkover, may_be_refused, move, name_captain, publish_draft,
  run_late, set_timing, take_back, wait_for_mail, wait_until,
}
import ./testing/tournaments { captain_names, published, published_seven, with_captains }

const eight_o_clock_request = """
  Can you play game 1 at Sat 6 Mar, 08:00?
  Sorry!
  The announced draw stands for now. Please accept or decline on your team's page.
  """

test "a request and a change are mailed to the teams that they affect" with scenarios {
  play(() => {
    organizer = published()
    _ = with_captains(organizer)
    wait_for_mail()
    move(organizer, 1, at(8))
    expect sent_by(() => ask_teams(organizer, "Sorry!")).mail
      == one_each(["ann", "bo"], eight_o_clock_request)

    change(organizer, 2, typed => { typed.strip = 4 })
    expect sent_by(() => publish_draft(organizer)).mail
      == one_each(["cy", "di"], "Game 2 moves to strip D.")
    expect sent_by(() => organizer.send(Server.publishing.post("Soup is at noon."))).mail
      == one_each(captain_names[..4], "Soup is at noon.")
  })
}

test "a captain who is named after their team was asked is mailed the request" with scenarios {
  play(() => {
    (organizer, (_, ann_id)) = (published(), invited("ann"))
    move(organizer, 1, at(8))
    ask_teams(organizer, "Sorry!")
    expect sent_by(() => name_captain(organizer, 1, ann_id)).mail
      == one_each(["ann"], eight_o_clock_request)
  })
}

test "a captain who is disabled isn't mailed a request, and their team shows as waiting"
    with scenarios, test_tabs {
  play(() => {
    organizer = published_seven()
    organizer.send(Server.people.set_disabled(id_of(organizer, "fay"), true))
    move(organizer, 3, at(11))
    expect sent_by(() => ask_teams(organizer)).mail.keys() == ["eve"]
    expect organizer.open_tab("/organize").texts(css(".answers li > *"))
      == ["Elgin", "Waiting", "Forfar", "Waiting"]
  })
}

test "a shorter rest needs no yes, and is mailed to every captain" with scenarios {
  play(() => {
    organizer = published_seven()
    set_timing(organizer, Timing { strips: 3, rest_minutes: 15 })
    news = "Games get 2 h on 3 strips, and teams get at least 15 min of rest."
    expect sent_by(() => publish_draft(organizer))
      == Sent { news: [news], mail: one_each(captain_names, news) }
  })
}

test "a change of strip is mailed to its game's teams, or to all if it has a message"
    with scenarios {
  play(() => {
    organizer = published_seven()
    change(organizer, 2, typed => { typed.strip = 3 })
    expect sent_by(() => publish_draft(organizer)).mail
      == one_each(["cy", "di"], "Game 2 moves to strip C.")
    change(organizer, 2, typed => { typed.strip = 2 })
    expect sent_by(() => publish_draft(organizer, "Soup is at noon.")).mail
      == one_each(captain_names, "Soup is at noon.\nGame 2 moves to strip B.")
  })
}

test "an email's subject names the tournament, and says what kind of news it is" with scenarios {
  play(() => {
    (organizer, since) = (published_seven(), checkpoint())
    wait_until(at(9))
    for step in 0..7 {
      match step {
        0 => organizer.send(Server.publishing.post("Soup is at noon."))
        1 => {
          move(organizer, 3, at(11))
          move(organizer, 5, at(14, 30))
          ask_teams(organizer)
        }
        2 => publish_draft(organizer)
        3 => run_late(organizer, 1, at(11, 22))
        4 => give_start(organizer, 3, at(11, 30))
        5 => give_walkover(organizer, 3, :red)
        else => take_back(organizer, 3)
      }

      wait_for_mail()
    }

    letters = since.outgoing_calls("MAIL eve@example.com")
    expect letters.map(letter => Text(last_as_reply([letter]).header("subject"))) == [
      "The bonspiel: an announcement",
      "The bonspiel: can you start earlier?",
      "The bonspiel: news of the draw",
      "The bonspiel: a late game",
      "The bonspiel: a change of start",
      "The bonspiel: a game that won't be played",
      "The bonspiel: a corrected result",
    ]
  })
}

test "whoever has a request to answer has been mailed it, as times and captains change" (seed: u64)
    with scenarios {
  set_time_limit(2m)
  play(() => {
    (organizer, names) = (published(), ["ann", "bo", "cy"])
    (people, since) = (names.map(name => invited(name)), checkpoint())
    var dice = random.new(seed)
    for _ in 0..15 {
      (team, number) = (1 + dice.below(2), 1 + dice.below(4))
      match dice.below(3) {
        0 => may_be_refused(() => name_captain(organizer, team, people[dice.below(3)].1))
        1 => move(organizer, number, at(if number <= 2 { 7 } else { 12 }, dice.below(60)))
        else => may_be_refused(() => ask_teams(organizer))
      }

      wait_for_mail()
      for i, (person, _) in people {
        letters = since.outgoing_calls("MAIL {names[i]}@example.com")
        for request in person.send(Server.answering.inbox()) {
          Question { game, start, .. } = request.asked.question
          expect letters.any(it => it.contains("game {game} at {rink_time.day_and_clock(start)}?"))
        }
      }
    }
  })
}
