import ./draw { Result, Sketch, at, every_line_up, four_team_draw, game, sketched }

fn numbers(found: Outlook?) -> (Int, Int?, Int?)? {
  found.map(
    it => (
      Int(it.next.number),
      it.if_win.map(won => Int(won.number)),
      it.if_lose.map(lost => Int(lost.number)),
    )
  )
}

test "a team's outlook follows it through the draw" {
  var sample = four_team_draw()
  expect numbers(outlook_for(sample, 2)) == (1, 3, 4)
  sample.results[1] = Result { winner: :red, finished: at(11) }
  expect numbers(outlook_for(sample, 2)) == (4, none, none)
  expect outlook_for(sample, 5) is none
}

test "a pool game that comes first is next whether they win or lose" {
  var sample = four_team_draw()
  sample.games[5] = game(5, at(11, 30), 1, :team(5), :team(2))
  expect numbers(outlook_for(sample, 2)) == (1, 5, 5)
}

test "however a safe draw is played out, a team's next two games are those it was shown" (
  sketches: List<Sketch>,
) {
  // Each sketch that would spoil the draw is left out, since few random draws are safe.
  var kept = List<Sketch>()
  for sketch in sketches[..min(sketches.size, 20)] {
    kept.push(Sketch { ..sketch, outcome: 0 })
    if not clashes.find(sketched(kept)).is_empty() { _ = kept.pop() }
  }

  sample = sketched(kept)
  for team in 1..=6 {
    shown = outlook_for(sample, team) else continue
    for (winner, after) in [(shown.side, shown.if_win), (shown.side.other(), shown.if_lose)] {
      for way in every_line_up(sample.supposing(shown.next, winner)) {
        played = sample.in_order()
          .filter(it => way.get(it.number) is some((red, yellow)) and [red, yellow].has(team))
        expect played.get(0) == shown.next and played.get(1) == after
        (red, _) = way.get(shown.next.number) else never
        expect (red == team) == (shown.side == :red)
      }
    }
  }
}
