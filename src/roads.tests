import ../share/clashes
import ../share/draw { Draw, draw_of }
import ../share/team { max_teams }

pub fn hours(date: Str = "2027-03-06", first: Str = "09:00", last: Str = "19:00") -> Hours {
  Hours {
    date: time.Date.parse(date) else never,
    first: time.TimeOfDay.parse(first) else never,
    last: time.TimeOfDay.parse(last) else never,
  }
}

fn teams(count: Int) -> List<TeamId> { List.filled_by(count, i => i + 1) }

test "eight teams on three roads" {
  games = lay_out(teams(8), 3, Timing {}, hours(last: "14:00"), 1) else never
  expect games.map(
    it => "{it.number} {rink_time.day_and_clock(it.start)} {it.bracket} {it.title}"
  )[3..]
    == [
      "4 Sat 6 Mar, 09:00 A road Quarterfinal",
      "5 Sat 6 Mar, 11:30 A road Semifinal",
      "6 Sat 6 Mar, 11:30 A road Semifinal",
      "7 Sat 6 Mar, 11:30 B road Semifinal",
      "8 Sat 6 Mar, 11:30 B road Semifinal",
      "9 Sat 6 Mar, 14:00 C road Semifinal",
      "10 Sat 6 Mar, 14:00 C road Semifinal",
      "11 Sun 7 Mar, 09:00 A road Final",
      "12 Sun 7 Mar, 09:00 B road Final",
      "13 Sun 7 Mar, 09:00 C road Final",
    ]
  expect (games[6].red, games[6].yellow) == (:loser_of(1), :loser_of(2))
  expect (games[8].red, games[8].yellow) == (:loser_of(5), :loser_of(6))
}

type TeamCount = Int where 2 <= it <= max_teams

test "a layout has no clashes, and gives every team a game, even as the clocks change" (
  count: TeamCount,
  roads: RoadCount,
  timing: Timing,
  is_all_night: Bool,
) {
  set_time_limit(2m)
  open = if is_all_night { hours("2027-03-27", "01:30", "23:59") } else { hours("2027-10-30") }
  games = lay_out(teams(count), roads, timing, open, 7) else never
  laid_out = Draw { ..draw_of(games), timing }
  expect clashes.find(laid_out).is_empty()
  expect teams(count).all(id => laid_out.games_for(:team(id)).size == 1)
  expect games.size <= draw.max_games and games[0].number == 7
}

test "with six teams, each bye meets a first-round winner" {
  games = lay_out(teams(6), 1, Timing {}, hours(), 1) else never
  expect games[2..4].map(it => (it.red, it.yellow))
    == [(:winner_of(1), :team(5)), (:winner_of(2), :team(6))]
}
