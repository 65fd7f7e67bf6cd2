import random
import server/scenarios { checkpoint }
import ../share/draw { at }
import ./answering
import ./main { play }
import ./people { invited }
import ./publishing
import ./testing/readings { one_each, sent_by }
import ./testing/steps {
  ask_teams, change, may_be_refused, move, name_captain, publish_draft, wait_for_mail,
}
import ./testing/tournaments { captain_names, published, with_captains }

const eight_o_clock_request = """
  Can you play game 1 at Sat 6 Mar, 08:00?
  Sorry!
  The announced draw stands for now. Please accept or decline on your team's page.
  """

test "a request and a change are mailed to the teams that they affect" with scenarios {
  play(() => {
    organizer = published()
    _ = with_captains(organizer)
    wait_for_mail()
    move(organizer, 1, at(8))
    expect sent_by(() => ask_teams(organizer, "Sorry!")).mail
      == one_each(["ann", "bo"], eight_o_clock_request)

    change(organizer, 2, typed => { typed.strip = 4 })
    expect sent_by(() => publish_draft(organizer)).mail
      == one_each(["cy", "di"], "Game 2 moves to strip D.")
    expect sent_by(() => organizer.send(Server.publishing.post("Soup is at noon."))).mail
      == one_each(captain_names[..4], "Soup is at noon.")
  })
}

test "a captain who is named after their team was asked is mailed the request" with scenarios {
  play(() => {
    (organizer, (_, ann_id)) = (published(), invited("ann"))
    move(organizer, 1, at(8))
    ask_teams(organizer, "Sorry!")
    expect sent_by(() => name_captain(organizer, 1, ann_id)).mail
      == one_each(["ann"], eight_o_clock_request)
  })
}

test "whoever has a request to answer has been mailed it, as times and captains change" (seed: u64)
    with scenarios {
  set_time_limit(2m)
  play(() => {
    (organizer, names) = (published(), ["ann", "bo", "cy"])
    (people, since) = (names.map(name => invited(name)), checkpoint())
    var dice = random.new(seed)
    for _ in 0..15 {
      (team, number) = (1 + dice.below(2), 1 + dice.below(4))
      match dice.below(3) {
        0 => may_be_refused(() => name_captain(organizer, team, people[dice.below(3)].1))
        1 => move(organizer, number, at(if number <= 2 { 7 } else { 12 }, dice.below(60)))
        else => may_be_refused(() => ask_teams(organizer))
      }

      wait_for_mail()
      for i, (person, _) in people {
        letters = since.outgoing_calls("MAIL {names[i]}@example.com")
        for request in person.send(Server.answering.inbox()) {
          Question { game, start, .. } = request.asked.question
          expect letters.any(it => it.contains("game {game} at {rink_time.day_and_clock(start)}?"))
        }
      }
    }
  })
}
