// Plays random days through the server, on which games run late while results come and go and the
// draft changes. Each late finish and each new start is held to a plain model of NOTES.md.
import random
import server/scenarios { TestClient }
import ../share/draw { Draw, Game, Result, Score, at, every_line_up }
import ../share/fixture { fixture_of }
import ../share/rink_time
import ../share/tournament { time_and_place }
import ./delays { plain_delays }
import ./main { play }
import ./running_late { Ending }
import ./testing/readings { Sent, draft_of, public_draw, sent_by }
import ./testing/steps {
  enter_score, give_start, give_walkover, may_be_refused, move, publish_draft, read_and_confirm,
  take_back, wait_until,
}
import ./testing/tournaments { captain_names, published_seven }

test "every late finish does just what the model says" (seed: u64) with scenarios {
  set_time_limit(3m)
  play(() => play_a_day(seed, has_new_starts: false))
}

test "every new start, among late finishes, does just what the model says" (seed: u64)
    with scenarios {
  set_time_limit(3m)
  play(() => play_a_day(seed, has_new_starts: true))
}

fn play_a_day(seed: u64, has_new_starts: Bool) {
  organizer = published_seven()
  var dice = random.new(seed)
  wait_until(at(10, 30))
  for _ in 0..30 {
    wait_until(Clock.now().round_down(1m) + 1m * (2 + dice.below(30)))
    shown = public_draw()
    known = shown.in_order().filter(it => fixture_of(shown, it) is not none)
    chosen = known[dice.below(known.size)]
    match dice.below(10) {
      0 => may_be_refused(() => enter_score(organizer, chosen.number, 5, 4 + 2 * dice.below(2)))
      1 => may_be_refused(() => take_back(organizer, chosen.number))
      2 => may_be_refused(() => give_walkover(organizer, chosen.number, :red))
      3 => may_be_refused(() => {
        number = 3 + dice.below(5)
        move(organizer, number, (shown.games.get(number) else never).start + 1m * dice.below(40))
        if dice.below(2) == 0 { publish_draft(organizer) }
      })
      4..=7 if has_new_starts => try_a_new_start(organizer, shown, chosen, edit dice)
      else => try_a_late_finish(organizer, shown, chosen, edit dice)
    }
  }
}

fn try_a_late_finish(organizer: TestClient, shown: Draw, chosen: Game, edit dice: random.Rng) {
  (number, now, draft) = (chosen.number, Clock.now().round_down(1m), draft_of(organizer))
  present = shown.late_finishes.get(number) else chosen.start + 2h
  is_over = present < now and dice.below(2) == 0
  finish = if is_over { now } else { max(now, present) + 1m * (dice.below(50) - 5) }
  score = Score { red: 4 + 2 * dice.below(2), yellow: 5 }
  var late = copy shown
  late.late_finishes[number] = finish
  if is_over {
    winner = if score.red > score.yellow { draw.Side.red } else { :yellow }
    late.results[number] = Result { winner, score, finished: now }
  }

  ending = if is_over { Ending.just_now(score) } else { :until(rink_time.local(finish).time) }
  sent = sent_by(() => may_be_refused(() => read_and_confirm(organizer, number, ending)))
  expected = plain_delays(late)
  moved = shown.in_order().filter(it => expected.games.get(it.number) != it)
  is_allowed = not shown.results.has(number)
    and chosen.start <= now <= finish <= chosen.start + 6h
    and present < finish
    and not moved.any(it => shown.results.has(it.number))
  if not is_allowed {
    expect public_draw() == shown and draft_of(organizer) == draft and sent == Sent {}
    return
  }

  expect_published(organizer, shown, draft, expected, sent)
}

// No captain is asked anything on these days, so an earlier start is always refused.
fn try_a_new_start(organizer: TestClient, shown: Draw, chosen: Game, edit dice: random.Rng) {
  (now, draft) = (Clock.now().round_down(1m), draft_of(organizer))
  typed = max(now, chosen.start) + 1m * [-7, -1, 0, 0, 1, 8, 23, 45, 150][dice.below(9)]
  start = chosen.start.round_down(24h) + (typed - typed.round_down(24h))
  sent = sent_by(() => may_be_refused(() => give_start(organizer, chosen.number, typed)))
  expected = plain_delays(shown, Game { ..chosen, start })
  is_allowed = now <= start
    and chosen.start < start
    and shown.results.all((number, _) => expected.games.get(number) == shown.games.get(number))
    and not shown.results.has(chosen.number)
  if is_allowed {
    expect_published(organizer, shown, draft, expected, sent)
  } else {
    expect public_draw() == shown and draft_of(organizer) == draft and sent == Sent {}
  }
}

// `shown` and `draft` are as they were before.
fn expect_published(organizer: TestClient, shown: Draw, draft: Draw, expected: Draw, sent: Sent) {
  expect public_draw() == expected
  expect_told(expected, shown.in_order().filter(it => expected.games.get(it.number) != it), sent)
  for it in draft_of(organizer).in_order() {
    drafted = draft.games.get(it.number) else never
    is_its_own =
      drafted.start != shown.games.get(it.number)?.start and not expected.results.has(it.number)
    expect it == if is_its_own { drafted } else { expected.games.get(it.number) else never }
  }
}

fn expect_told(next: Draw, moved: [Game], sent: Sent) {
  expect sent.news.size == min(moved.size, 1)
  ways = every_line_up(next)
  for i, name in captain_names {
    met = moved.filter(it => {
      ways.any(way => way.get(it.number) is some((red, yellow)) and [red, yellow].has(i + 1))
    })

    letters = sent.mail.get(name) else []
    expect letters.size == min(met.size, 1)
    for letter in letters {
      for it in next.in_order() {
        is_met = met.any(other => other.number == it.number)
        expect letter.contains("Game {it.number} starts") == is_met
        expect letter.contains(time_and_place(it)) or not is_met
      }
    }
  }
}
