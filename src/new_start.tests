// The games here are those of `published_seven`.
import tasks
import test_tabs { css, open_tab }
import server/scenarios { TestClient, kill, start, wait }
import ../share/draw { at, game }
import ./account { signed_in }
import ./answering
import ./main { play }
import ./people { invited }
import ./testing/readings {
  Sent, draft_of, preview_of, public_draw, refusal, seen_now, sent_by, starts_and_strips,
}
import ./testing/steps {
  ask_teams, change, clock_at, confirm_start, enter_score, give_start, give_walkover, move,
  no_moves, publish_draft, read_moves, run_late, say, wait_for_mail, wait_for_tabs, wait_until,
}
import ./testing/tournaments { as_published, published_seven }

fn at_half_past_ten() -> TestClient {
  organizer = published_seven()
  wait_until(at(10, 30))
  organizer
}

const third_at_quarter_to_twelve = "09:00A 09:00B 11:45A 11:30B 14:15A 14:15B 17:00A"

test "a new start delays only what has to move, and each captain hears of just their own games"
    with scenarios {
  play(() => {
    organizer = at_half_past_ten()
    third = "Game 3 starts 30 min later: Sat 6 Mar, 11:45 on strip A."
    fifth = "Game 5 starts 15 min later: Sat 6 Mar, 14:15 on strip A."
    sixth = "Game 6 starts 15 min later: Sat 6 Mar, 14:15 on strip B."
    var expected = Sent { news: ["{third}\n{fifth}\n{sixth}"] }
    for name in ["ann", "bo"] { expected.mail[name] = ["{fifth}\n{sixth}"] }
    for name in ["cy", "di"] { expected.mail[name] = [sixth] }
    for name in ["eve", "fay"] { expected.mail[name] = expected.news }
    expect sent_by(() => give_start(organizer, 3, at(11, 45))) == expected

    kill()
    start([])
    expect starts_and_strips(public_draw()) == third_at_quarter_to_twelve
    expect public_draw().late_finishes.is_empty()
    expect not preview_of(organizer).has_changes
  })
}

test "a new start isn't rounded, and is announced even if nothing else moves" with scenarios {
  play(() => {
    organizer = at_half_past_ten()
    var expected = Sent { news: ["Game 3 starts 8 min later: Sat 6 Mar, 11:23 on strip A."] }
    for name in ["eve", "fay"] { expected.mail[name] = expected.news }
    expect sent_by(() => give_start(organizer, 3, at(11, 23))) == expected
    expect starts_and_strips(public_draw()) == as_published.replace("11:15", "11:23")
  })
}

test "a new start may be the current minute" with scenarios {
  play(() => {
    organizer = published_seven()
    wait_until(at(9, 20) + 30s)
    give_start(organizer, 2, at(9, 20))
    expect starts_and_strips(public_draw()) == "09:00A 09:20B 11:15A 11:50B 14:00A 14:20B 17:00A"
  })
}

test "the games that followed a game still do, even if its new start is after theirs"
    with scenarios {
  play(() => {
    organizer = published_seven()
    wait_until(at(8, 30))
    give_start(organizer, 1, at(11, 30))
    expect starts_and_strips(public_draw()) == "11:30A 09:00B 13:30A 14:00B 16:00A 16:30B 18:30A"
  })
}

test "a game that's given a new start loses its late finish" with scenarios {
  play(() => {
    organizer = published_seven()
    wait_until(at(10, 55))
    run_late(organizer, 1, at(11, 22))
    wait_until(at(11))
    give_start(organizer, 1, at(11))
    expect starts_and_strips(public_draw()) == "11:00A 09:00B 13:00A 13:30B 15:30A 16:00B 18:00A"
    expect public_draw().late_finishes.is_empty()
  })
}

test "a new start publishes nothing from the draft, which takes the starts that it can"
    with scenarios {
  play(() => {
    organizer = at_half_past_ten()
    change(organizer, 3, typed => { typed.strip = 3 })
    move(organizer, 6, at(15))
    move(organizer, 7, at(18))
    give_start(organizer, 3, at(11, 45))
    expect starts_and_strips(public_draw()) == third_at_quarter_to_twelve
    expect starts_and_strips(draft_of(organizer))
      == "09:00A 09:00B 11:45C 11:30B 14:15A 15:00B 18:00A"

    // Nor does it matter that the draft has a clash, or another start for the game itself.
    move(organizer, 3, at(14))
    give_start(organizer, 3, at(12))
    expect starts_and_strips(public_draw()) == "09:00A 09:00B 12:00A 11:30B 14:30A 14:30B 17:00A"
    expect starts_and_strips(draft_of(organizer))
      == "09:00A 09:00B 14:00C 11:30B 14:30A 15:00B 18:00A"
  })
}

const list_changed = "The list has changed. Read it again first."

test "a list that has changed since it was read isn't published" with scenarios {
  play(() => {
    (organizer, (other, _)) = (at_half_past_ten(), invited("olive", :organizer))
    listed = read_moves(organizer, 3, at(11, 45))
    move(other, 6, at(14, 30))
    publish_draft(other)
    wait_for_mail()
    expect refusal(() => confirm_start(organizer, 3, at(11, 45), listed)) == list_changed
    reread = read_moves(organizer, 3, at(11, 45))
    expect reread.delays == [Move { number: 5, was: at(14), start: at(14, 15), strip: 1 }]

    // The delays are the same after this, but the game's own move isn't.
    give_start(other, 3, at(11, 20))
    wait_for_mail()
    expect read_moves(organizer, 3, at(11, 45)).delays == reread.delays
    expect refusal(() => confirm_start(organizer, 3, at(11, 45), reread)) == list_changed
  })
}

test "a new start needs an organizer, known teams, no result, a new time and games that can move"
    with scenarios {
  play(() => {
    organizer = at_half_past_ten()
    expect refusal(() => confirm_start(organizer, 3, at(11, 15)))
      == "Game 3 already starts at 11:15."
    guess = Seen.of(Fixture { number: 4, red: 2, yellow: 4, result: none })
    confirming = Server.new_start.confirm(guess, clock_at(at(12)), Seen.of(no_moves()))
    expect refusal(() => organizer.send(confirming))
      == "Game 4 is still waiting for an earlier game's result."
    listed = read_moves(organizer, 3, at(11, 45))
    expect refusal(() => confirm_start(signed_in("eve"), 3, at(11, 45), listed))
      == "You don't have permission to do that."

    wait_until(at(11, 30))
    expect refusal(() => confirm_start(organizer, 3, at(11, 20))) == "Sat 6 Mar, 11:20 has passed."
    wait_until(at(11, 46))
    expect refusal(() => confirm_start(organizer, 3, at(11, 45), listed))
      == "Sat 6 Mar, 11:45 has passed."

    wait_until(at(13))
    enter_score(organizer, 3, 7, 4)
    expect refusal(() => confirm_start(organizer, 3, at(13, 30))) == "Game 3 already has a result."
    expect refusal(() => confirm_start(organizer, 1, at(13)))
      == "Game 3 would have to start later, but it has a result."
  })
}

// The start that a game gets for what's typed, or else why it's refused. Moments are in UTC.
fn start_for(game_start: Str, typed: Str, now: Str) -> Text {
  chosen = game(1, time.parse("{game_start}:00Z") else never, 1, :team(1), :team(2))
  (reading, moment) = (time.TimeOfDay.parse(typed) else never, time.parse("{now}:00Z") else never)
  found = start_of(chosen, reading, moment) catch e { return e.message }
  "{found}"[..16]
}

test "a new start is on the game's own day, by the rink's clock" {
  expect start_for("2027-03-07T09:00", "09:30", "2027-03-06T20:00") == "2027-03-07T09:30"
  expect start_for("2027-03-06T23:30", "00:15", "2027-03-06T23:40")
    == "Sat 6 Mar, 00:15 has passed."
  expect start_for("2027-03-06T19:00", "20:00", "2027-03-07T08:00")
    == "Sat 6 Mar, 20:00 has passed."

  // In summer time, this game is at 00:30 on the Sunday.
  expect start_for("2027-10-02T23:30", "01:00", "2027-10-02T20:00") == "2027-10-03T00:00"
  expect start_for("2027-03-28T00:30", "01:30", "2027-03-28T00:00")
    == "The clocks go forward that night, so there's no such time."

  // The clock shows 01:30 twice that night.
  expect start_for("2027-10-30T23:30", "01:30", "2027-10-31T00:30") == "2027-10-31T00:30"
  expect start_for("2027-10-30T23:30", "01:30", "2027-10-31T00:31") == "2027-10-31T01:30"
  expect start_for("2027-10-30T23:30", "01:30", "2027-10-31T01:31")
    == "Sun 31 Oct, 01:30 has passed."
}

// ## An earlier start

// Eve and Fay have been asked to play game 3 at 11:00, and the draft also has it on strip C.
fn asked_for_eleven() -> (TestClient, List<TestClient>) {
  organizer = at_half_past_ten()
  change(organizer, 3, typed => { typed.strip = 3 })
  move(organizer, 3, at(11))
  ask_teams(organizer)
  wait_for_mail()
  (organizer, [signed_in("eve"), signed_in("fay")])
}

fn needs_both_yeses(was: Str, wanted: Str) -> Text {
  "Game 3 can't start before {was} until both teams have agreed to {wanted}. Ask them from the draft."
}

test "an earlier start needs a yes from both teams, for that very time, as it's confirmed"
    with scenarios {
  play(() => {
    (organizer, captains) = asked_for_eleven()
    expect refusal(() => confirm_start(organizer, 3, at(11))) == needs_both_yeses("11:15", "11:00")
    say(captains[0], true)
    expect refusal(() => confirm_start(organizer, 3, at(11))) == needs_both_yeses("11:15", "11:00")
    say(captains[1], true)
    expect refusal(() => confirm_start(organizer, 3, at(11, 5)))
      == needs_both_yeses("11:15", "11:05")
    listed = read_moves(organizer, 3, at(11))
    say(captains[1], false)
    expect refusal(() => confirm_start(organizer, 3, at(11), listed))
      == needs_both_yeses("11:15", "11:00")

    say(captains[1], true)
    var expected = Sent { news: ["Game 3 starts 15 min earlier: Sat 6 Mar, 11:00 on strip A."] }
    for name in ["eve", "fay"] { expected.mail[name] = expected.news }
    expect sent_by(() => give_start(organizer, 3, at(11))) == expected
    expect starts_and_strips(public_draw()) == as_published.replace("11:15A", "11:00A")
    expect starts_and_strips(draft_of(organizer)) == as_published.replace("11:15A", "11:00C")

    // Taking back a new start is moving earlier, and the old yes has gone.
    give_start(organizer, 3, at(11, 10))
    wait_for_mail()
    expect refusal(() => confirm_start(organizer, 3, at(11))) == needs_both_yeses("11:10", "11:00")
  })
}

test "even an agreed start can't overlap the game before it, or go ahead of it" with scenarios {
  play(() => {
    organizer = published_seven()
    wait_until(at(6))
    early = each(at(10, 59), at(7))
    change(organizer, 3, typed => { typed.strip = 3 })
    move(organizer, 3, early)
    ask_teams(organizer)
    for name in ["eve", "fay"] { say(signed_in(name), true) }
    wait_for_mail()
    expect refusal(() => confirm_start(organizer, 3, early))
      == "Game 3 has to follow the games before it, so it can't start until Sat 6 Mar, 11:00."
  })
}

test "a game can't start before an early walkover that feeds it" with scenarios {
  play(() => {
    organizer = published_seven()
    wait_until(at(8))
    for number in [1, 2] { give_walkover(organizer, number, :red) }

    expect refusal(() => confirm_start(organizer, 4, at(9)))
      == "That would cause a clash. Game 4 takes a team from game 1, so it has to start after that."
  })
}

// ## A yes from before a delay

// Eve and Fay, once they have accepted 11:00 for game 3.
fn agreed_to_eleven(organizer: TestClient) -> List<TestClient> {
  move(organizer, 3, at(11))
  ask_teams(organizer)
  captains: List<TestClient> = [signed_in("eve"), signed_in("fay")]
  for captain in captains { say(captain, true) }
  captains
}

fn answers_of(captains: [TestClient]) -> List<state.Answer> {
  captains.flat_map(it => it.send(Server.answering.inbox()).map(open => open.asked.answer))
}

test "a game that's given a later start isn't brought forward until its teams agree afresh"
    with scenarios {
  play(() => {
    organizer = published_seven()
    wait_until(at(10))
    captains = agreed_to_eleven(organizer)
    wait_until(at(10, 30))
    give_start(organizer, 3, at(11, 45))
    wait_for_mail()
    expect answers_of(captains).is_empty()
    expect refusal(() => confirm_start(organizer, 3, at(11))) == needs_both_yeses("11:45", "11:00")

    change(organizer, 7, typed => { typed.strip = 2 })
    publish_draft(organizer)
    expect starts_and_strips(public_draw()) == "09:00A 09:00B 11:45A 11:30B 14:15A 14:15B 17:00B"
    expect starts_and_strips(draft_of(organizer))
      == "09:00A 09:00B 11:00A 11:30B 14:15A 14:15B 17:00B"

    ask_teams(organizer)
    for captain in captains { say(captain, true) }
    publish_draft(organizer)
    expect starts_and_strips(public_draw()) == "09:00A 09:00B 11:00A 11:30B 14:15A 14:15B 17:00B"
  })
}

test "a yes outlasts other games' delays, but not one that another game causes to its own"
    with scenarios {
  play(() => {
    organizer = published_seven()
    wait_until(at(9))
    captains = agreed_to_eleven(organizer)
    wait_until(at(9, 20))
    give_start(organizer, 2, at(9, 20))
    expect starts_and_strips(public_draw()) == "09:00A 09:20B 11:15A 11:50B 14:00A 14:20B 17:00A"
    expect answers_of(captains) == [:accepted, :accepted]

    wait_until(at(10, 55))
    run_late(organizer, 1, at(11, 22))
    expect public_draw().games.get(3)?.start == at(11, 25)
    expect answers_of(captains).is_empty()
  })
}

// ## Races and crashes

test "of two organizers who confirm different starts at once, only one is published"
    with scenarios {
  set_time_limit(2m)
  play(() => {
    people = [at_half_past_ten(), invited("olive", :organizer).0]
    starts = [at(11, 45), at(11, 23)]
    confirming = starts.map(new_start => {
      listed = Seen.of(read_moves(people[0], 3, new_start))
      Server.new_start.confirm(seen_now(3), clock_at(new_start), listed)
    })

    first = each(0, 1)
    var statuses = List<Int>()
    sent = sent_by(() => {
      statuses =
        tasks.map_index(2, i => Int(people[i].post_call(confirming[(first + i) % 2]).status()))
    })

    expect statuses.sorted() == [200, 400] and sent.news.size == 1
    expect starts_and_strips(public_draw())
      == if statuses[first] == 200 {
        third_at_quarter_to_twelve
      } else {
        as_published.replace("11:15", "11:23")
      }
  })
}

test "a new start and its delays are saved together, even if the server crashes or its disk fails"
    with scenarios {
  set_time_limit(3m)
  play(() => {
    organizer = at_half_past_ten()
    listed = Seen.of(read_moves(organizer, 3, at(11, 45)))
    same_call = organizer.with_header("idempotency-key", "starting")
    confirming = Server.new_start.confirm(seen_now(3), clock_at(at(11, 45)), listed)
    sent = sent_by(() => {
      _ = simulate(() => same_call.post_call(confirming))
      shown = starts_and_strips(public_draw())
      expect shown == as_published or shown == third_at_quarter_to_twelve
      expect starts_and_strips(draft_of(organizer)) == shown
      same_call.send(confirming)
      wait(30m)
    })

    expect starts_and_strips(public_draw()) == third_at_quarter_to_twelve
    expect sent.news.size == 1 and sent.mail.size == 6
  })
}

// ## Through the page

test "the organizer gives a start, reads the delays, and reads them again if they change"
    with scenarios, test_tabs {
  play(() => {
    (organizer, (other, _)) = (at_half_past_ten(), invited("olive", :organizer))
    tab = organizer.open_tab("/organize/results")
    expect tab.texts(css(".cover")) == ["Enter score", "Enter score", "New start or walkover"]
    tab.click("Result of game 3")
    tab.click("New start…")
    tab.type("New start", "11:15")
    tab.click("See the delays")
    expect tab.is_visible("Game 3 already starts at 11:15.")
    tab.type("New start", "11:45")
    tab.click("See the delays")
    listed: List<Text> = [
      "Game 5 on strip A moves from Sat 6 Mar, 14:00 to 14:15.",
      "Game 6 on strip B moves from Sat 6 Mar, 14:00 to 14:15.",
    ]

    expect tab.is_visible("Game 3 on strip A moves from Sat 6 Mar, 11:15 to 11:45.")
    expect tab.is_visible("Game 3 starts at 11:45") and tab.texts(css("dialog li")) == listed
    expect tab.is_focused(css("dialog h2"))
    move(other, 6, at(14, 30))
    publish_draft(other)
    wait_for_tabs()
    expect tab.texts(css("dialog li")) == listed
    tab.click("Confirm")
    expect tab.is_visible(list_changed) and tab.texts(css("dialog li")) == listed[..1]
    expect starts_and_strips(public_draw()) == as_published.replace("14:00B", "14:30B")

    tab.click("Confirm")
    expect starts_and_strips(public_draw()) == "09:00A 09:00B 11:45A 11:30B 14:15A 14:30B 17:00A"
    expect tab.count(css("dialog")) == 0

    elgin = open_tab("/teams/5", browser: "visitor")
    expect elgin.texts(css(".next .time")) == ["11:45 Sat 6 Mar · Strip A"]
    expect not elgin.has_text(css("main"), "running late")
  })
}

test "a game that has begun can be given a new start, and then no longer shows as running late"
    with scenarios, test_tabs {
  play(() => {
    organizer = at_half_past_ten()
    enter_score(organizer, 2, 7, 4)
    run_late(organizer, 1, at(13))
    tab = organizer.open_tab("/organize/results")
    tab.click("Result of game 2")
    expect not tab.is_visible("New start…")
    tab.click("Cancel")

    expect tab.is_visible("Running late until 13:00")
    tab.click("Result of game 1")
    tab.click("New start…")
    tab.type("New start", "10:47")
    tab.click("See the delays")
    expect tab.is_visible("Game 1 on strip A moves from Sat 6 Mar, 09:00 to 10:47.")
    expect tab.is_visible("No other game has to move.")
    tab.click("Confirm")
    expect starts_and_strips(public_draw()) == "10:47A 09:00B 13:00A 13:30B 15:30A 16:00B 18:00A"
    expect tab.count(css(".status")) == 0
      and tab.texts(css("section h2")) == ["Coming up", "Played"]
  })
}
