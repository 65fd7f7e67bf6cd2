import calls { Edit, Seen }
import server/access_test { Customer }
import server/scenarios { TestClient, anonymous }
import server/two_worlds
import ../share/draw { Score, at, game }
import ../share/fixture { Fixture }
import ../share/game_form { GameForm }
import ../share/rink_time
import ./account { joined, signed_in }
import ./answering { Asked }
import ./moving { Move }
import ./drafting
import ./entries { Details, ListedEntry }
import ./main { play }
import ./people { id_of, invited }
import ./publishing
import ./roads
import ./notice_board
import ./asking
import ./results
import ./running_late
import ./new_start { Moves }
import ./closing
import ./testing/readings { first_request }
import ./testing/steps { ask_teams, move, name_captain, say }
import ./testing/tournaments { asked_for_one_o_clock, published, with_captains }

// This fails if a user can see or change what's another's, or use what's only for staff. It finds
// each export by itself. What the app is meant to share is listed here.
test "each route keeps users apart" with scenarios {
  set_time_limit(5m)
  access_test.run(with_a_published_draw, set_up_users, [
    :shared("/_calls/account/join"),
    :shared("/_calls/reset/*"),
    :shared("/_calls/notice_board/*"),
  ])
}

// The test above lets a `:shared` route send anything. This one plays a scene twice, changing only
// a secret, and fails if any route then sends an outsider something different.
test "only staff can tell what a member's email address is" with scenarios {
  set_time_limit(5m)
  two_worlds.run(play, worlds => {
    (admin, (bo, _)) = (signed_in("admin"), invited("bo"))
    _ = worlds.secretly_either(
      owner: admin,
      outsiders: [bo, anonymous()],
      () => admin.post_call(Server.people.invite("Ann", "ann@example.com", :member)),
      () => admin.post_call(Server.people.invite("Ann", "amy@example.com", :member)),
    )
    for outsider in [copy bo, anonymous()] { try_organizers_writes(outsider) }
  })
}

fn secret_game() -> Game { game(5, at(18), 1, :winner_of(3), :team(5)) }

// One captain has a request open about another game, since answering that has to read the draft.
test "only organizers can tell what's in the draft" with scenarios {
  set_time_limit(5m)
  two_worlds.run(play, worlds => {
    organizer = published()
    organizer.send(Server.entries.add("Elder"))
    captains = with_captains(organizer)
    move(organizer, 1, at(8))
    ask_teams(organizer)
    outsiders = [copy captains[0], copy captains[2], anonymous()]
    _ = worlds.secretly(owner: organizer, outsiders, () => {
      move(organizer, 3, at(13))
      organizer.post_call(Server.drafting.add_game(GameForm(secret_game())))
    })

    for outsider in outsiders {
      try_organizers_writes(outsider)
      try_answers(outsider)
    }

    say(captains[0], true)
  })
}

test "a captain can't tell which other team declined, or why" with scenarios {
  set_time_limit(5m)
  two_worlds.run(play, worlds => {
    (organizer, captains) = asked_for_one_o_clock()
    _ = worlds.secretly_either(
      owner: organizer,
      outsiders: [captains[0], anonymous()],
      () => captains[1].post_call(
        Server.answering.reply(first_request(captains[1]), false, "A funeral")
      ),
      () => captains[2].post_call(
        Server.answering.reply(first_request(captains[2]), false, "A wedding")
      ),
    )
    for outsider in [copy captains[0], anonymous()] {
      try_organizers_writes(outsider)
      try_answers(outsider)
    }

    say(captains[0], true)
  })
}

// Sends the organizer's writes that two_worlds can't make up, each aimed at the secrets above.
fn try_organizers_writes(outsider: TestClient) {
  shown = outsider.send(Server.notice_board.published())
  (typed, first) = (GameForm(secret_game()), Fixture { number: 1, red: 1, yellow: 2, result: none })
  questions = List.filled_by(4, i => Question { team: i + 1, game: 3, start: at(13) })
  score = Score { red: 8, yellow: 3 }
  later = Moves { own: Move { number: 1, was: at(9), start: at(9, 30), strip: 1 }, delays: [] }
  half_past_nine = rink_time.local(later.own.start).time
  elder = ListedEntry {
    id: 5,
    details: Details { name: "Elder", club: "", captain_id: none },
    captain: none,
  }

  replies = [
    outsider.post_call(Server.entries.remove(Seen.of(elder))),
    outsider.post_call(Server.drafting.lay_out(1, roads.hours(), 7)),
    outsider.post_call(Server.drafting.add_game(typed)),
    outsider.post_call(Server.drafting.update_game(5, Edit.of(typed, typed))),
    outsider.post_call(Server.drafting.shift(Seen.of([secret_game()]), 10, false)),
    outsider.post_call(Server.drafting.remove_game(Seen.of(secret_game()))),
    outsider.post_call(Server.asking.ask(Seen.of(questions), "")),
    outsider.post_call(Server.publishing.publish(Seen.of(shown.draw), Seen.of([]), false, "")),
    outsider.post_call(Server.results.record(Seen.of(first), score)),
    outsider.post_call(Server.results.give_walkover(Seen.of(first), :red)),
    outsider.post_call(Server.results.take_back(Seen.of(first))),
    outsider.post_call(Server.running_late.confirm(Seen.of(first), :just_now(score), Seen.of([]))),
    outsider.post_call(Server.new_start.confirm(Seen.of(first), half_past_nine, Seen.of(later))),
    outsider.post_call(Server.closing.close(Seen.of(shown))),
  ]

  expect replies.all(reply => reply.status() == 401) or replies.all(reply => reply.status() == 403)
}

// Guesses at the final's time, and at each team's answer.
fn try_answers(outsider: TestClient) {
  for team in 1..=3 {
    for (start, answer) in [
      (at(13), Answer.declined),
      (at(13), Answer.accepted),
      (at(14), Answer.waiting),
    ] {
      guess = Asked { question: Question { team, game: 3, start }, answer }
      expect outsider.send(Server.answering.reply(Seen.of(guess), true)) fails _
    }
  }
}

// What an organizer may use comes after `except`, so a route that's added later is refused too.
const only_for_admins = """
  /_calls/people/* except /_calls/people/list /_calls/people/invite /_calls/people/withdraw
  /_calls/people/set_disabled
  """

// This is called for each of two users, on one server.
fn set_up_users(name: Str) -> Customer {
  (user, signed_out, admin) = (joined(name), joined("old-{name}"), signed_in("admin"))
  expect signed_out.post("/_calls/sign_out", "").status() == 204
  ((clerk, _), (leaver, leaver_id)) =
    (invited("clerk-{name}", :organizer), invited("left-{name}", :organizer))
  give_a_request(admin, user, name)
  Customer {
    people: [user],
    staff: [copy admin, copy clerk],  // They may see every user's data.
    staff_only: [
      "/_calls/people/*", "/_calls/entries/*", "/_calls/drafting/*", "/_calls/publishing/*",
      "/_calls/asking/*", "/_calls/results/*", "/_calls/running_late/*", "/_calls/new_start/*",
      "/_calls/closing/*",
    ],
    refused: [(signed_out, "/_calls/account/my_name"), (clerk, only_for_admins)],
    leavers: [(leaver, admin.new_call(Server.people.set_disabled(leaver_id, true)))],
  }
}

fn with_a_published_draw(scene: fn()) {
  play(() => {
    _ = published()
    scene()
  })
}

// Makes them the captain of a team that's asked to start its game early, and has them answer.
fn give_a_request(organizer: TestClient, captain: TestClient, name: Str) {
  number = if name == access_test.names[0] { 1 } else { 2 }
  name_captain(organizer, 2 * number, id_of(organizer, name))
  move(organizer, number, at(8))
  ask_teams(organizer, "A note for {name}")
  say(captain, false, "A reason from {name}")
}
