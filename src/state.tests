// These tests break each rule in rules.stet on purpose. The mutations never do, so nothing else
// would notice if a rule were weakened or removed.
import ../share/draw { Result, Side, at, four_team_draw, game }

// Olive is the organizer, and has published `four_team_draw`. Ann is the captain of team 1, and Bo
// of team 2.
fn sample() -> State {
  var current = State { announced: Announced {}.followed_by(four_team_draw()) }
  for id in 1..=5 { current.entries.put(id, Entry { name: "Team {id}" }) }
  current.entries.put(1, Entry { name: "Aitken", captain_id: "ann" })
  current.entries.put(2, Entry { name: "Baird", captain_id: "bo" })
  current
}

fn move_final(edit current: State, start: Moment) {
  var next = copy current.announced.draw
  next.games[3] = game(3, start, 3, :winner_of(1), :winner_of(2))
  current.announced = current.announced.followed_by(next)
}

// Returns the name of the rule that stops this person from making this edit, or "" if none does.
// The same change writes to the teams in `mailed`.
fn broken_rule(
  user_id: Str,
  before: State = sample(),
  mailed: [TeamId] = [],
  make_edit: fn(edit State),
) -> Text {
  role = if user_id == "olive" { Role.organizer } else { Role.member }
  var after = copy before, tx = saved_state.fake_tx(user_id, Moment.epoch(), role.rank())
  make_edit(edit after)
  questions = mailed.map(team => Question { team, game: 1, start: at(9) })
  captain_mail.send_requests(after, edit tx, questions, "")
  saved_state.run_rules(before, after, edit tx)
  tx.broken_rule.map(rule => "{rule.text()}") else ""
}

test "only an organizer can set someone else's name" {
  expect broken_rule(each("ann", "olive"), current => current.names.put("ann", "Ann")) == ""
  expect broken_rule("bo", current => current.names.put("ann", "Ann")).contains("else's name")
}

test "only an organizer changes the tournament" {
  expect broken_rule("olive", current => current.entries.remove(5)) == ""
  expect broken_rule("ann", current => current.entries.remove(5)).contains("only an organizer")
  expect broken_rule("ann", current => { current.heading.name = "Mine" })
    .contains("only an organizer")
  expect broken_rule("ann", current => { current.draft.timing.strips = 1 })
    .contains("only an organizer")
}

fn post_news(edit current: State) {
  current.news.put("1", Announcement { at: at(9), message: "Hello", changes: [] })
}

test "only an organizer publishes" {
  expect broken_rule("olive", current => move_final(edit current, at(15))) == ""
  expect broken_rule("ann", current => move_final(edit current, at(15)))
    .contains("only an organizer")
  expect broken_rule("ann", current => post_news(edit current)).contains("only an organizer")
}

test "the published draw has no clashes, and keeps its teams" {
  expect broken_rule("olive", current => { current.announced.draw.timing.rest_minutes = 181 })
    .contains("no clash")
  expect broken_rule("olive", current => current.entries.remove(4)).contains("has entered")
}

test "no game comes early for a team that hasn't agreed" {
  expect broken_rule("olive", current => move_final(edit current, at(13))).contains("comes early")
}

test "an announced start is remembered" {
  expect broken_rule("olive", current => { current.announced.latest[3] = at(13) })
    .contains("remembered")
}

// Each of these teams has given this answer about playing game 3 at 13:00.
fn answer_for(edit current: State, teams: [TeamId], answer: Answer, answered_by: Str = "") {
  for team in teams {
    current.requests.put((team, 3, at(13)), Request { note: "", answer, answered_by })
  }
}

test "a game moves earlier with a yes from every team, for that very time" {
  var asked = sample()
  answer_for(edit asked, [1, 2, 3], :accepted)
  answer_for(edit asked, [4], each(Answer.waiting, Answer.declined))
  expect broken_rule("olive", asked, current => move_final(edit current, at(13)))
    .contains("comes early")

  answer_for(edit asked, [4], :accepted)
  expect broken_rule("olive", asked, current => move_final(edit current, at(13))) == ""
  expect broken_rule("olive", asked, current => move_final(edit current, at(13, 30)))
    .contains("comes early")
}

test "a delay leaves its game no request for an earlier time, whatever the answer" {
  var asked = sample()
  answer_for(edit asked, [1], each(Answer.waiting, Answer.accepted, Answer.declined))
  asked.requests.put((1, 3, at(15)), Request { note: "" })
  asked.requests.put((1, 4, at(13)), Request { note: "" })
  expect broken_rule("olive", asked, current => move_final(edit current, at(15)))
    .contains("outlasts its game's delay")
  expect broken_rule("olive", asked, current => {
    move_final(edit current, at(15))
    current.requests.remove((1, 3, at(13)))
  }) == ""
}

test "only an organizer asks, and only a team's captain answers" {
  expect broken_rule("olive", current => answer_for(edit current, [1], :waiting)) == ""
  expect broken_rule("ann", current => answer_for(edit current, [1], :accepted, "ann")) == ""
  expect broken_rule("ann", current => answer_for(edit current, [2], :waiting)).contains("asks")
  other = each("bo", "olive")
  expect broken_rule(other, current => answer_for(edit current, [1], :accepted, each(other, "ann")))
    .contains("captain answers")
  expect broken_rule("ann", current => answer_for(edit current, [1], :accepted, other))
    .contains("captain answers")
}

test "once a draw is out, nobody makes themselves a captain" {
  hers = Entry { name: "Craik", captain_id: "olive" }
  expect broken_rule("olive", State {}, current => current.entries.put(3, hers)) == ""
  expect broken_rule("olive", current => current.entries.put(3, hers)).contains("makes themselves")
}

fn give_result(edit current: State, number: Int, winner: Side = :red) {
  current.announced.draw.results[number] = Result { winner, finished: at(11) }
}

test "a result needs its teams, and then keeps them" {
  expect broken_rule("olive", current => give_result(edit current, 1)) == ""
  expect broken_rule("olive", current => give_result(edit current, 3)).contains("teams are known")

  var played = sample()
  for number in 1..=3 { give_result(edit played, number) }
  expect broken_rule("olive", played, mailed: [1], current => {
    give_result(edit current, 3, :yellow)
    post_news(edit current)
  }) == ""

  expect broken_rule("olive", played, current => give_result(edit current, 1, :yellow))
    .contains("as it was played")
  expect broken_rule("olive", played, current => move_final(edit current, at(15)))
    .contains("as it was played")
}

test "a late finish can be extended, and goes only with its game's start" {
  var late = sample()
  late.announced.draw.late_finishes[3] = at(16, 30)
  expect broken_rule("olive", late, it => { it.announced.draw.late_finishes[3] = at(17) }) == ""
  expect broken_rule("olive", late, it => { it.announced.draw.late_finishes[3] = at(16, 29) })
    .contains("late finish")
  expect broken_rule("olive", late, it => it.announced.draw.late_finishes.clear())
    .contains("late finish")
  expect broken_rule("olive", late, it => move_final(edit it, at(15))).contains("late finish")
  expect broken_rule("olive", late, it => {
    move_final(edit it, at(15))
    it.announced.draw.late_finishes.clear()
  }) == ""
}

fn overturn(edit current: State, is_taken_back: Bool, is_announced: Bool = true) {
  give_result(edit current, 1, :yellow)
  if is_taken_back { current.announced.draw.results.swap_remove(1) }
  if is_announced { post_news(edit current) }
}

test "a result is only overturned with an announcement, and a letter to each of its captains" {
  var played = sample()
  give_result(edit played, 1)
  is_taken_back = each(true, false)
  expect broken_rule("olive", played, mailed: [1, 2], it => overturn(edit it, is_taken_back)) == ""
  expect broken_rule("olive", played, mailed: [each(1, 2)], it => overturn(edit it, is_taken_back))
    .contains("mailed to both")
  expect broken_rule("olive", played, mailed: [1, 2], it => {
    overturn(edit it, is_taken_back, is_announced: false)
  }).contains("unannounced")
}

fn call_off(edit current: State, is_announced: Bool = true) {
  current.announced.draw.results[1] = Result { winner: :red, finished: at(8, 59) }
  if is_announced { post_news(edit current) }
}

test "a game is only called off with an announcement, and a letter to each of its captains" {
  expect broken_rule("olive", mailed: [1, 2], it => call_off(edit it)) == ""
  expect broken_rule("olive", mailed: [each(1, 2)], it => call_off(edit it))
    .contains("called off is mailed to both")
  expect broken_rule("olive", mailed: [1, 2], it => call_off(edit it, is_announced: false))
    .contains("called off unannounced")
}

test "what was announced isn't forgotten while there are games to play" {
  expect broken_rule("olive", current => {
    current.announced = Announced {}
    for id in 1..=5 { current.entries.remove(id) }
  }).contains("remembered")
}
