// The games here are those of `seven_games`.
import tasks
import test_tabs { css, open_tab }
import server/scenarios { TestClient, anonymous, kill, start, wait }
import ../share/draw { at }
import ./account { signed_in }
import ./asking
import ./closing
import ./main { play }
import ./notice_board
import ./people { invited }
import ./testing/readings {
  Sent, desk_of, draft_of, preview_of, public_draw, refusal, seen_now, sent_by, starts_and_strips,
}
import ./testing/steps {
  cancel, change, confirm_finish, enter_score, give_start, give_walkover, move, publish_draft,
  read_and_confirm, run_late, take_back, until, wait_for_mail, wait_for_tabs, wait_until,
}
import ./testing/tournaments { as_published, published_seven, seven_games }

const seven_six = Ending.just_now(Score { red: 7, yellow: 6 })

fn read_delays(organizer: TestClient, number: Int, finish: Moment) -> List<Move> {
  organizer.send(Server.running_late.preview(seen_now(number), until(finish))).delays
}

// Crieff have won game 2, and game 1 is about to be given a finish.
pub fn at_five_to_eleven() -> TestClient {
  organizer = published_seven()
  wait_until(at(10, 50))
  enter_score(organizer, 2, 7, 4)
  wait_until(at(10, 55))
  organizer
}

test "a late finish delays only what has to move, and each captain hears of just their own delays"
    with scenarios {
  play(() => {
    organizer = at_five_to_eleven()
    cause = "Game 1, Ayr v Biggar, is running late until 11:22."
    third = "Game 3 starts 10 min later: Sat 6 Mar, 11:25 on strip A."
    fourth = "Game 4 starts 25 min later: Sat 6 Mar, 11:55 on strip B."
    sixth = "Game 6 starts 25 min later: Sat 6 Mar, 14:25 on strip B."
    var expected = Sent { news: ["{cause}\n{third}\n{fourth}\n{sixth}"] }
    for name in ["ann", "bo", "di"] { expected.mail[name] = ["{cause}\n{fourth}\n{sixth}"] }
    for name in ["eve", "fay"] { expected.mail[name] = ["{cause}\n{third}\n{sixth}"] }
    expect sent_by(() => run_late(organizer, 1, at(11, 22))) == expected

    kill()
    start([])
    expect starts_and_strips(public_draw()) == "09:00A 09:00B 11:25A 11:55B 14:00A 14:25B 17:00A"
    expect public_draw().late_finishes.get(1) == at(11, 22)
    expect not preview_of(organizer).has_changes
  })
}

test "a finish can be extended, a sooner result moves nothing, and taking that back restores it"
    with scenarios {
  play(() => {
    organizer = at_five_to_eleven()
    run_late(organizer, 1, at(11, 22))
    wait_until(at(11, 20))
    run_late(organizer, 1, at(11, 45))
    extended = "09:00A 09:00B 11:45A 12:15B 14:15A 14:45B 17:00A"
    expect starts_and_strips(public_draw()) == extended

    wait_until(at(11, 30))
    enter_score(organizer, 1, 7, 6)
    expect starts_and_strips(public_draw()) == extended
    expect public_draw().results.get(1)?.finished == at(11, 30)
    move(organizer, 3, at(11, 35))
    expect desk_of(organizer).clashes.is_empty()
    expect organizer.send(Server.asking.canvass()).unasked.map(it => (it.team, it.game))
      == [(5, 3), (6, 3)]

    take_back(organizer, 1)
    expect public_draw().end_of(seven_games()[0]) == at(11, 45)
    expect desk_of(organizer).clashes == ["Games 1 and 3 overlap on strip A."]
  })
}

test "nothing is sent if nothing moves, and a late game keeps the tournament open" with scenarios {
  play(() => {
    organizer = published_seven()
    wait_until(at(15, 55))
    for number in 1..=4 { enter_score(organizer, number, 7, 4) }
    expect sent_by(() => run_late(organizer, 5, at(16, 30))) == Sent {}
    expect starts_and_strips(public_draw()) == as_published
    expect public_draw().late_finishes.get(5) == at(16, 30)
    run_late(organizer, 5, at(16, 31))
    expect starts_and_strips(public_draw()) == as_published.replace("17:00", "17:05")

    wait_until(at(19))
    for number in [5, 6] { enter_score(organizer, number, 7, 4) }
    expect public_draw().results.get(5)?.finished == at(16, 31)
    run_late(organizer, 7, at(19, 30))
    wait_until(at(19, 10))
    seen = Seen.of(anonymous().send(Server.notice_board.published()))
    expect organizer.send(Server.closing.close(seen)) fails e
      and e.message == "Game 7 is still to be played. Record its result, or cancel it."
    wait_until(at(19, 30))
    organizer.send(Server.closing.close(seen))
    id = anonymous().send(Server.notice_board.past_tournaments())[0].id
    expect not anonymous().send(Server.notice_board.past_tournament(id)).draw.is_running_late(7)
  })
}

test "a walkover that was given before its game's start isn't in the way" with scenarios {
  play(() => {
    organizer = published_seven()
    wait_until(at(10))
    give_walkover(organizer, 3, :red)
    wait_until(at(10, 55))
    run_late(organizer, 1, at(11, 22))
    expect starts_and_strips(public_draw()) == "09:00A 09:00B 11:15A 11:55B 14:00A 14:25B 17:00A"
    expect take_back(organizer, 3) fails e
      and e.message.ends_with("Games 1 and 3 overlap on strip A.")
  })
}

test "a late finish publishes nothing from the draft, which takes the delays that it can"
    with scenarios {
  play(() => {
    organizer = published_seven()
    change(organizer, 4, typed => { typed.strip = 3 })
    move(organizer, 6, at(14, 15))
    move(organizer, 7, at(18))
    wait_until(at(10, 55))
    run_late(organizer, 1, at(11, 22))
    expect starts_and_strips(public_draw()) == "09:00A 09:00B 11:25A 11:55B 14:00A 14:25B 17:00A"
    expect starts_and_strips(draft_of(organizer))
      == "09:00A 09:00B 11:25A 11:55C 14:00A 14:15B 18:00A"
    expect desk_of(organizer).clashing_games == [4, 6]

    // Nor does it matter that the draft has a clash, or has lost a delayed game.
    cancel(organizer, 6)
    move(organizer, 7, at(14))
    run_late(organizer, 1, at(11, 30))
    expect starts_and_strips(public_draw()) == "09:00A 09:00B 11:30A 12:00B 14:00A 14:30B 17:00A"
    expect starts_and_strips(draft_of(organizer)) == "09:00A 09:00B 11:30A 12:00C 14:00A 14:00A"
  })
}

test "a late finish lasts through other changes, until its game is published for another start"
    with scenarios {
  play(() => {
    organizer = at_five_to_eleven()
    run_late(organizer, 1, at(11, 22))
    move(organizer, 1, at(8, 30))  // This is held back, for want of a yes.
    move(organizer, 7, at(21))
    publish_draft(organizer)
    expect public_draw().late_finishes.get(1) == at(11, 22)

    move(organizer, 1, at(9))
    change(organizer, 1, typed => { typed.strip = 3 })
    publish_draft(organizer)
    expect public_draw().late_finishes.get(1) == at(11, 22)

    for (number, hour) in [(1, 11), (4, 14), (5, 14), (6, 17)] { move(organizer, number, at(hour)) }
    publish_draft(organizer)
    expect public_draw().late_finishes.is_empty()
  })
}

test "delays that have changed since they were read aren't published" with scenarios {
  play(() => {
    (organizer, (other, _)) = (published_seven(), invited("olive", :organizer))
    wait_until(at(10, 55))
    listed = read_delays(organizer, 1, at(11, 22))
    move(other, 6, at(14, 30))
    publish_draft(other)
    wait_for_mail()
    expect refusal(() => confirm_finish(organizer, 1, until(at(11, 22)), listed))
      == "The delays have changed. Read them again first."
    expect read_delays(organizer, 1, at(11, 22)).map(it => (it.number, it.was, it.start))
      == [(3, at(11, 15), at(11, 25)), (4, at(11, 30), at(11, 55))]
  })
}

test "a late finish needs an organizer, a game that's on, a time in range and games that can move"
    with scenarios {
  play(() => {
    organizer = at_five_to_eleven()
    for finish in [at(11), at(15, 1)] {
      expect refusal(() => confirm_finish(organizer, 1, until(finish)))
        == "Choose a finish from 11:01 to 15:00."
    }

    expect read_delays(organizer, 1, at(11, 1)).size == 2
    expect read_delays(organizer, 1, at(15)).size == 5
    expect refusal(() => confirm_finish(organizer, 2, until(at(11, 5))))
      == "Game 2 already has a result."
    expect refusal(() => confirm_finish(organizer, 3, until(at(13, 30))))
      == "Game 3 doesn't start until Sat 6 Mar, 11:15."
    listed = read_delays(organizer, 1, at(11, 22))
    expect refusal(() => confirm_finish(signed_in("ann"), 1, until(at(11, 22)), listed))
      == "You don't have permission to do that."

    wait_until(at(11, 10))
    expect refusal(() => confirm_finish(organizer, 1, until(at(11, 5))))
      == "Choose a finish from 11:10 to 15:00."
    expect read_delays(organizer, 1, at(11, 10)).size == 2

    wait_until(at(13))
    enter_score(organizer, 3, 7, 4)
    expect refusal(() => confirm_finish(organizer, 1, until(at(13, 10))))
      == "Game 3 would have to start later, but it has a result."
    guess = Seen.of(Fixture { number: 4, red: 2, yellow: 4, result: none })
    confirming = Server.running_late.confirm(guess, until(at(14)), Seen.of([]))
    expect refusal(() => organizer.send(confirming))
      == "Game 4 is still waiting for an earlier game's result."

    wait_until(at(15, 1))
    expect refusal(() => confirm_finish(organizer, 1, until(at(15, 1))))
      == "Game 1 can't finish after Sat 6 Mar, 15:00, which is 6 h from its start."
  })
}

// ## A score that comes when the time is up

test "a game that finished just now is saved with its delays, which are told to those left in them"
    with scenarios {
  play(() => {
    organizer = published_seven()
    change(organizer, 1, typed => { typed.strip = 3 })
    wait_until(at(11, 10) + 30s)
    cause = "Game 1, Ayr v Biggar, finished late, at 11:10."
    fourth = "Game 4 starts 10 min later: Sat 6 Mar, 11:40 on strip B."
    sixth = "Game 6 starts 10 min later: Sat 6 Mar, 14:10 on strip B."
    var expected = Sent { news: ["{cause}\n{fourth}\n{sixth}"] }
    for name in ["bo", "cy", "di"] { expected.mail[name] = expected.news }
    for name in ["eve", "fay"] { expected.mail[name] = ["{cause}\n{sixth}"] }
    expect sent_by(() => read_and_confirm(organizer, 1, seven_six)) == expected

    expect starts_and_strips(public_draw()) == "09:00A 09:00B 11:15A 11:40B 14:00A 14:10B 17:00A"
    expect public_draw().results.get(1)
      == draw.Result { winner: :red, score: Score { red: 7, yellow: 6 }, finished: at(11, 10) }
    expect not preview_of(organizer).has_changes
    take_back(organizer, 1)
    expect public_draw().end_of(seven_games()[0]) == at(11, 10)
  })
}

test "a game that finished on time moves and sends nothing" with scenarios {
  play(() => {
    organizer = published_seven()
    wait_until(at(11))
    expect sent_by(() => read_and_confirm(organizer, 2, seven_six)) == Sent {}
    wait_until(at(11, 10))
    expect sent_by(() => enter_score(organizer, 1, 7, 6)) == Sent {}
    expect starts_and_strips(public_draw()) == as_published
      and public_draw().late_finishes.is_empty()
    expect public_draw().results.values().map(it => it.finished) == [at(11), at(11)]
  })
}

test "a result isn't saved if its delays can't be" with scenarios {
  play(() => {
    organizer = published_seven()
    wait_until(at(11, 10))
    listed = organizer.send(Server.running_late.preview(seen_now(1), seven_six)).delays
    tie = Ending.just_now(Score { red: 6, yellow: 6 })
    expect refusal(() => confirm_finish(organizer, 1, tie, listed))
      .starts_with("A game needs a winner.")
    wait_until(at(11, 11))
    expect refusal(() => confirm_finish(organizer, 1, seven_six, listed))
      .starts_with("The delays have changed.")

    wait_until(at(13))
    enter_score(organizer, 3, 7, 4)
    expect refusal(() => confirm_finish(organizer, 1, seven_six))
      .starts_with("Game 3 would have to start later")
    expect refusal(() => confirm_finish(organizer, 3, seven_six)) == "Game 3 already has a result."
    wait_until(at(15, 1))
    expect refusal(() => confirm_finish(organizer, 2, seven_six))
      .starts_with("Game 2 can't finish after")
  })
}

// ## Races and crashes

test "two organizers who confirm at once don't both delay the games" with scenarios {
  set_time_limit(2m)
  play(() => {
    (organizer, (other, _)) = (published_seven(), invited("olive", :organizer))
    wait_until(at(11, 10))
    people = [organizer, other]
    confirming = [until(at(11, 22)), seven_six].map(ending => {
      listed = people[0].send(Server.running_late.preview(seen_now(1), ending)).delays
      Server.running_late.confirm(seen_now(1), ending, Seen.of(listed))
    })

    first = each(0, 1)
    var statuses = List<Int>()
    sent = sent_by(() => {
      statuses =
        tasks.map_index(2, i => Int(people[i].post_call(confirming[(first + i) % 2]).status()))
    })

    expect statuses.sorted() == [200, 400] and sent.news.size == 1
    expect starts_and_strips(public_draw())
      == if public_draw().is_played(1) {
        "09:00A 09:00B 11:15A 11:40B 14:00A 14:10B 17:00A"
      } else {
        "09:00A 09:00B 11:25A 11:55B 14:00A 14:25B 17:00A"
      }
  })
}

test "a result and its delays are saved together, even if the server crashes or its disk fails"
    with scenarios {
  set_time_limit(3m)
  play(() => {
    organizer = published_seven()
    wait_until(at(11, 6))
    listed = organizer.send(Server.running_late.preview(seen_now(1), seven_six)).delays
    same_call = organizer.with_header("idempotency-key", "finishing")
    confirming = Server.running_late.confirm(seen_now(1), seven_six, Seen.of(listed))
    sent = sent_by(() => {
      // If the date jumps, "just now" is another minute, and its delays are rightly refused as
      // unread.
      _ = simulate(except: [:clock_jump], () => same_call.post_call(confirming))
      expect public_draw().is_played(1) == (starts_and_strips(public_draw()) != as_published)
      same_call.send(confirming)
      wait(30m)
    })

    expect starts_and_strips(public_draw()) == "09:00A 09:00B 11:15A 11:40B 14:00A 14:10B 17:00A"
    expect sent.news.size == 1 and sent.mail.keys() == ["bo", "cy", "di", "eve", "fay"]
  })
}

// ## Through the page

test "the organizer gives a finish, reads the delays, and reads them again if they change"
    with scenarios, test_tabs {
  play(() => {
    (organizer, (other, _)) = (published_seven(), invited("olive", :organizer))
    wait_until(at(10, 55))
    tab = organizer.open_tab("/organize/results")
    tab.click("Result of game 3")
    expect not tab.is_visible("Running late…")
    tab.click("Cancel")

    tab.click("Result of game 1")
    expect not tab.is_visible("Just now")
    tab.click("Running late…")
    tab.type("New finish", "11:00")
    tab.click("See the delays")
    expect tab.is_visible("Choose a finish from 11:01 to 15:00.")
    tab.type("New finish", "11:22")
    tab.click("See the delays")
    listed: List<Text> = [
      "Game 3 on strip A moves from Sat 6 Mar, 11:15 to 11:25.",
      "Game 4 on strip B moves from Sat 6 Mar, 11:30 to 11:55.",
      "Game 6 on strip B moves from Sat 6 Mar, 14:00 to 14:25.",
    ]

    expect tab.is_visible("Game 1 runs until 11:22") and tab.texts(css("dialog li")) == listed
    expect tab.is_focused(css("dialog h2"))
    move(other, 6, at(14, 30))
    publish_draft(other)
    wait_for_tabs()
    tab.click("Confirm")
    expect tab.is_visible("The delays have changed. Read them again first.")
    expect tab.texts(css("dialog li")) == listed[..2] and public_draw().late_finishes.is_empty()

    tab.click("Confirm")
    expect starts_and_strips(public_draw()) == "09:00A 09:00B 11:25A 11:55B 14:00A 14:30B 17:00A"
    expect tab.count(css("dialog")) == 0
  })
}

test "once a game's time is up, its first score has to say when it finished"
    with scenarios, test_tabs {
  play(() => {
    organizer = published_seven()
    wait_until(at(11, 10))
    tab = organizer.open_tab("/organize/results")
    tab.click("Result of game 2")
    tab.type("Crieff", "7")
    tab.type("Dunblane", "4")
    tab.click("Save score")
    expect public_draw().results.is_empty()
    tab.click("On time, by 11:00")
    tab.click("Save score")
    expect public_draw().results.get(2)?.finished == at(11)
    tab.click("Result of game 2")
    expect not tab.is_visible("Just now") and not tab.is_visible("Running late…")
    tab.click("Cancel")

    tab.click("Result of game 1")
    tab.type("Ayr", "7")
    tab.type("Biggar", "6")
    tab.click("Just now")
    tab.click("Save score")
    expect tab.is_visible("Game 1 finished at 11:10") and not public_draw().is_played(1)
    expect tab.texts(css("dialog li")) == [
      "Game 4 on strip B moves from Sat 6 Mar, 11:30 to 11:40.",
      "Game 6 on strip B moves from Sat 6 Mar, 14:00 to 14:10.",
    ]

    wait(1m)
    tab.click("Confirm")
    expect tab.is_visible("Game 1 finished at 11:11") and not public_draw().is_played(1)
    tab.click("Confirm")
    expect starts_and_strips(public_draw()) == "09:00A 09:00B 11:15A 11:45B 14:00A 14:15B 17:00A"
    expect tab.is_visible("2 of 7 games played")
  })
}

test "a visitor sees a game as running late, on the draw and its teams' pages, until its result"
    with scenarios, test_tabs {
  play(() => {
    organizer = at_five_to_eleven()
    run_late(organizer, 1, at(11, 22))
    tab = open_tab("/", browser: "phone")
    late_card = css("[aria-label='Game 1'] .status")
    expect tab.texts(late_card) == ["Running late until 11:22"] and tab.count(css(".status")) == 1
    expect tab.texts(css(".session h3")) == ["09:00", "11:25", "11:55", "14:00", "14:25", "17:00"]
    for team in 1..=3 {
      tab.visit("/teams/{team}")
      expect tab.is_visible("Game 1 is running late until 11:22.") == (team != 3)
    }

    tab.visit("/teams/2")
    expect tab.texts(css(".then .muted:not(.details)"))
      == ["About 2 h 38 min of rest", "About 33 min of rest"]
    enter_score(organizer, 1, 7, 6)
    wait_for_tabs()
    expect not tab.has_text(css("main"), "running late")
    tab.visit("/")
    expect tab.count(late_card) == 0
    take_back(organizer, 1)
    wait_for_tabs()
    expect tab.texts(late_card) == ["Running late until 11:22"]
  })
}

test "a late finish after midnight is on the next day" with scenarios, test_tabs {
  play(() => {
    organizer = published_seven()
    wait_until(at(16))
    for number in 1..=6 { enter_score(organizer, number, 7, 4) }
    give_start(organizer, 7, at(22))
    wait_until(at(23, 55))
    expect sent_by(() => run_late(organizer, 7, at(0, 20))) == Sent {}
    expect public_draw().late_finishes.get(7) == at(24, 20)
    expect open_tab("/", browser: "phone").texts(css(".status")) == ["Running late until 00:20"]
  })
}

test "staggered starts are side by side on a wide screen, and in order on a phone"
    with scenarios, test_tabs {
  play(() => {
    run_late(at_five_to_eleven(), 1, at(11, 22))
    tab = open_tab("/", browser: "visitor")
    expect tab.count(css(".session")) == 4
    expect tab.texts(css(".staggered :is(h3, b)"))
      == ["11:25", "Game 3", "11:55", "Game 4", "14:00", "Game 5", "14:25", "Game 6"]

    tab.resize(1280, 900)
    wide = tab.bounding_boxes(css(".game"))
    expect wide[2].y == wide[3].y and (wide[2].x, wide[3].x) == (wide[0].x, wide[1].x)
    tab.resize(390, 800)
    narrow = tab.bounding_boxes(css(".game"))
    for i in 1..7 {
      expect narrow[i].x == narrow[0].x and narrow[i - 1].y < narrow[i].y
    }

    expect not tab.overflows_horizontally(css(".ice"))
  })
}
