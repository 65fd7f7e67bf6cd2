// Plays random weekends through the server, and holds each draw that the public sees to a plain
// model of NOTES.md. The proofs take one change at a time, and this is for what needs several.
import calls { Seen }
import random
import server/scenarios { TestClient }
import ../share/draw { Draw, Entrant, Game, Side, at, every_line_up, game }
import ../share/fixture { fixture_of }
import ../share/outlook { outlook_for }
import ../share/tournament { code_of, time_and_place }
import ./agreement { Question }
import ./answering
import ./entries
import ./main { play }
import ./people { invited }
import ./publishing { Preview }
import ./testing/readings { Sent, desk_of, draft_of, preview_of, public_draw, sent_by }
import ./testing/steps {
  add, ask_teams, cancel, change, discard_draft, give_walkover, may_be_refused, move, name_captain,
  publish_draft, take_back, wait_for_mail,
}
import ./testing/tournaments { captain_names, drafted, with_captains }

test "nobody is caught out, whatever the organizer does" (seed: u64) with scenarios {
  set_time_limit(3m)
  play(() => {
    organizer = drafted()
    organizer.send(Server.entries.add("Elder"))
    (eve, eve_id) = invited("eve")
    name_captain(organizer, 5, eve_id)
    captains = with_captains(organizer) + [eve]
    move(organizer, 4, at(11, 30))
    publish_draft(organizer)

    var dice = random.new(seed), model = Model {}
    model.see(public_draw())
    for _ in 0..40 {
      if dice.below(3) == 0 {
        wait_for_mail()
        sent =
          sent_by(() => may_be_refused(() => change_a_result(organizer, model.shown, edit dice)))
        model.expect_told(public_draw(), sent)
      } else {
        redraft(organizer, edit dice)
        may_be_refused(() => ask_teams(organizer))
        for captain in captains { answer_all(captain, edit model, edit dice) }
        plan = preview_of(organizer)
        expect plan.obstacle is none or plan.changes.is_empty()  // Nothing here stops the rest.
        if plan.obstacle is none { publish_warned(organizer, model, plan) }
        if dice.below(4) > 0 { discard_draft(organizer) }
      }

      model.see(public_draw())
    }
  })
}

// ## The model

data Model {
  shown: Draw = Draw {},
  last_start: Moment = Moment.epoch(),

  // Each yes, and whether the published draw had that team in that game when it was given.
  yeses: Map<Question, Bool> = Map(),

  // By team and game, the earliest start that a corrected result may spring on it.
  warned_of: Map<(Int, Int), Moment> = Map(),
}

// Every team and game that go together on some path.
fn who_could_play(shown: Draw) -> Set<(Int, Int)> {
  var found = Set<(Int, Int)>()
  for way in every_line_up(shown) {
    for number, (red, yellow) in way {
      for team in [red, yellow] { found.add((team, number)) }
    }
  }

  found
}

fn Model.see(edit self, next: Draw) {
  expect_no_clash(next)
  for number, _ in @shown.results {
    expect next.games.get(number) == @shown.games.get(number)
    expect every_line_up(next)[0].get(number) == every_line_up(@shown)[0].get(number)
  }

  (had, has) = (who_could_play(@shown), who_could_play(next))
  for (team, number) in who_could_play(next.without_results()) {
    start = (next.games.get(number) else never).start
    if has.has((team, number)) {
      @expect_fair(next, had, Question { team, game: number, start })
    }

    warning = if has.has((team, number)) { start } else { max(start, @last_start) }
    @warned_of[(team, number)] = min(warning, @warned_of.get((team, number)) else warning)
  }

  // A delay voids each yes to a time before the game's new start.
  for number, was in @shown.games {
    if next.games.get(number) is some(moved) and was.start < moved.start {
      @yeses.retain((question, _) => question.game != number or moved.start <= question.start)
    }
  }

  for _, each_game in next.games { @last_start = max(@last_start, each_game.start) }
  @shown = next
}

fn Model.expect_fair(self, next: Draw, had: Set<(Int, Int)>, place: Question) {
  pair = (place.team, place.game)
  if had.has(pair) {
    expect (@shown.games.get(place.game) else never).start <= place.start or @yeses.has(place)
  } else if next.results == @shown.results {
    expect @last_start <= place.start or @yeses.get(place) == false
  } else {
    expect (@warned_of.get(pair) else never) <= place.start or @yeses.has(place)
  }
}

// Every result here calls its game off. So if a game gets a winner, loses one or gets another, each
// of its teams hears when it now plays. Otherwise nothing is sent.
fn Model.expect_told(self, next: Draw, sent: Sent) {
  decided = next.games.keys()
    .filter(number => next.results.get(number)?.winner != @shown.results.get(number)?.winner)
  [number] = decided else {
    expect sent == Sent {}
    return
  }

  is_first = not @shown.results.has(number)
  expect sent.news.size == 1 and sent.mail.size == 2
  expect sent.news[0].contains(if is_first { "Game {number}," } else { "game {number}," })
  expect sent.news[0].contains("won't be played") == is_first
  (red, yellow) = every_line_up(next)[0].get(number) else never
  for team in [red, yellow] {
    [letter] = (sent.mail.get(captain_names[team - 1]) else never) else never
    expect letter.starts_with(sent.news[0])
    for way in every_line_up(next) {
      ahead = next.in_order().filter(it => {
        not next.results.has(it.number)
          and way.get(it.number) is some((one, other))
          and [one, other].has(team)
      })

      expect letter.contains(match ahead.first_where(it => it.number != number) {
        some(it) => "plays next in game {it.number}, {time_and_place(it)}."
        none => "has no more games."
      })
    }
  }
}

fn Model.expect_warned(self, next: Draw, plan: Preview) {
  for team in 1..=5 {
    expect plan.stranded.has(:team(team))
      == (has_a_game(@shown, team) and not has_a_game(next, team))

    // Nor does a team's page lose its game after a win or a loss unwarned.
    (some(had), some(has)) = (outlook_for(@shown, team), outlook_for(next, team)) else continue
    number = has.next.number
    if had.next.number != number { continue }
    expect had.if_win is none or has.if_win is not none or plan.stranded.has(:winner_of(number))
    expect had.if_lose is none or has.if_lose is not none or plan.stranded.has(:loser_of(number))
  }

  for it in next.in_order() {
    if not @shown.games.has(it.number) or next.results.has(it.number) { continue }
    for who in [Entrant.winner_of(it.number), :loser_of(it.number)] {
      if plan.stranded.find(who) is some(i) {
        expect goes_on(@shown, who).has(true) and next.games_for(who).is_empty()
        expect plan.warnings[i].contains("unless") == goes_on(next, who).has(true)
      } else {
        expect @shown.games_for(who).is_empty() or not goes_on(next, who).has(false)
      }
    }
  }
}

fn has_a_game(shown: Draw, team: Int) -> Bool {
  who_could_play(shown)
    .into_list()
    .any(((it, number)) => it == team and not shown.results.has(number))
}

// Whether this winner or loser has a later game, on each path.
fn goes_on(shown: Draw, who: Entrant) -> List<Bool> {
  its_game = shown.games.get(who.feeder()) else never
  later = shown.in_order().filter(it => its_game.start < it.start)
  Side.all.flat_map(winner => every_line_up(shown.supposing(its_game, winner)).map(way => {
    (red, yellow) = way.get(its_game.number) else never
    team = if (winner == :red) == (who is :winner_of(_)) { red } else { yellow }
    later.any(it => way.get(it.number) is some((one, other)) and [one, other].has(team))
  }))
}

// Games take 2 h, and teams get 30 min of rest. Every result here is a walkover, given days before.
fn expect_no_clash(shown: Draw) {
  unplayed = shown.games.filter((number, _) => not shown.results.has(number)).values()
  for way in every_line_up(shown) {
    for a in unplayed {
      (red, yellow) = way.get(a.number) else never
      expect red != yellow
      for b in unplayed {
        if a.number >= b.number { continue }
        (apart, others) = ((a.start - b.start).abs(), way.get(b.number) else never)
        expect apart >= 2h or a.strip != b.strip
        expect apart >= 150m or not [others.0, others.1].any(team => team == red or team == yellow)
        expect a.start < b.start or not b.is_fed_by(a.number)
      }
    }
  }
}

// ## What people do

fn publish_warned(organizer: TestClient, model: Model, plan: Preview) {
  if plan.stranded.is_empty() {
    publish_draft(organizer)
  } else {
    expect publish_draft(organizer) fails e and e.kind is :invalid
    wait_for_mail()
    sent = sent_by(() => publish_draft(organizer, confirmed: plan.stranded))
    for i, who in plan.stranded {
      expect sent.news[0].contains(plan.warnings[i])
      if who is :team(team) { expect sent.mail.get(captain_names[team - 1]) == sent.news }
    }
  }

  model.expect_warned(public_draw(), plan)
}

// Most random edits clash, so this tries until one doesn't.
fn redraft(organizer: TestClient, edit dice: random.Rng) {
  for _ in 0..5 {
    for _ in 0..=dice.below(2) { may_be_refused(() => edit_a_game(organizer, edit dice)) }
    if desk_of(organizer).clash_count == 0 { return }
    discard_draft(organizer)
  }
}

fn edit_a_game(organizer: TestClient, edit dice: random.Rng) {
  games = draft_of(organizer).games.values()
  chosen = games[dice.below(games.size)]
  start = at(9) + 150m * dice.below(4)
  (red, yellow) = (any_entrant_of(games, edit dice), any_entrant_of(games, edit dice))
  match dice.below(6) {
    0 if games.size < 6 => add(organizer, game(9_999, start, 1 + dice.below(4), red, yellow))
    1 if games.size > 3 => cancel(organizer, chosen.number)
    2 => change(organizer, chosen.number, typed => { typed.red = code_of(red) })
    3 => change(organizer, chosen.number, typed => { typed.yellow = code_of(yellow) })
    else => move(organizer, chosen.number, start)
  }
}

fn any_entrant_of(games: [Game], edit dice: random.Rng) -> Entrant {
  feeder = games[dice.below(games.size)].number
  [Entrant.team(1 + dice.below(5)), :winner_of(feeder), :loser_of(feeder)][dice.below(3)]
}

fn answer_all(captain: TestClient, edit model: Model, edit dice: random.Rng) {
  for request in captain.send(Server.answering.inbox()) {
    if request.asked.answer == :accepted and dice.below(8) > 0 { continue }
    (question, is_accepted) = (request.asked.question, dice.below(8) > 0)
    captain.send(Server.answering.reply(Seen.of(request.asked), is_accepted))
    if is_accepted {
      model.yeses[question] = who_could_play(model.shown).has((question.team, question.game))
    } else {
      model.yeses.swap_remove(question)
    }
  }
}

// The first two games are favored, so that the rest stay open to change.
fn change_a_result(organizer: TestClient, shown: Draw, edit dice: random.Rng) {
  ready = shown.in_order().filter_map(it => fixture_of(shown, it)?.number)
  number = ready[dice.below(if dice.below(4) == 0 { ready.size } else { min(ready.size, 2) })]
  if dice.below(4) == 0 {
    take_back(organizer, number)
  } else {
    give_walkover(organizer, number, Side.all[dice.below(2)])
  }
}
