// Small tournaments for a scene to start from.
import server/scenarios { TestClient }
import ../../share/draw { Game, Timing, at, four_team_draw, game }
import ../account { signed_in }
import ../entries
import ../people { invited }
import ./steps { add, ask_teams, move, name_captain, publish_draft, set_timing, wait_for_mail }

pub const captain_names: List<Text> = ["ann", "bo", "cy", "di", "eve", "fay"]

// ## Four teams

// Enters Aitken, Baird, Craik and Duff as teams 1 to 4, and drafts `four_team_draw` for them.
pub fn drafted() -> TestClient {
  organizer = signed_in("admin")
  organizer.send(Server.entries.add("Aitken, Perth\nBaird, Ayr\nCraik, Forfar\nDuff, Kelso"))
  for next in four_team_draw().in_order() { add(organizer, next) }
  organizer
}

// The organizer, once she has published `four_team_draw`.
pub fn published() -> TestClient {
  organizer = drafted()
  publish_draft(organizer)
  organizer
}

// The captains of Aitken, Baird, Craik and Duff, in that order.
pub fn with_captains(organizer: TestClient) -> List<TestClient> {
  var captains = List<TestClient>()
  for i, name in ["ann", "bo", "cy", "di"] {
    (captain, id) = invited(name)
    name_captain(organizer, i + 1, id)
    captains.push(captain)
  }

  captains
}

// The organizer and the captains, once she has asked to play the final at 13:00 and not 14:00.
pub fn asked_for_one_o_clock() -> (TestClient, List<TestClient>) {
  organizer = published()
  captains = with_captains(organizer)
  move(organizer, 3, at(13))
  ask_teams(organizer, "The ice is free.")
  (organizer, captains)
}

// The organizer, once she has published a draw in which the losers play at 11:30 (game 3) and the
// winners at 14:00 (game 4). The captains of Ayr, Biggar, Crieff and Dunblane are Ann, Bo, Cy and
// Di.
pub fn published_with_a_late_final() -> TestClient {
  organizer = signed_in("admin")
  organizer.send(Server.entries.add("Ayr\nBiggar\nCrieff\nDunblane"))
  _ = with_captains(organizer)
  add(organizer, game(1, at(9), 1, :team(1), :team(2)))
  add(organizer, game(2, at(9), 2, :team(3), :team(4)))
  add(organizer, game(3, at(11, 30), 1, :loser_of(1), :loser_of(2)))
  add(organizer, game(4, at(14), 1, :winner_of(1), :winner_of(2)))
  publish_draft(organizer)
  wait_for_mail()
  organizer
}

// ## Six teams

pub fn seven_games() -> List<Game> {
  [
    game(1, at(9), 1, :team(1), :team(2)),
    game(2, at(9), 2, :team(3), :team(4)),
    game(3, at(11, 15), 1, :team(5), :team(6)),
    game(4, at(11, 30), 2, :loser_of(1), :loser_of(2)),
    game(5, at(14), 1, :winner_of(1), :winner_of(3)),
    game(6, at(14), 2, :winner_of(4), :loser_of(3)),
    game(7, at(17), 1, :winner_of(2), :winner_of(5)),
  ]
}

pub const as_published = "09:00A 09:00B 11:15A 11:30B 14:00A 14:00B 17:00A"

// The organizer, once she has published `seven_games` on three strips. The captains of Ayr, Biggar,
// Crieff, Dunblane, Elgin and Forfar are Ann, Bo, Cy, Di, Eve and Fay.
pub fn published_seven() -> TestClient {
  organizer = signed_in("admin")
  organizer.send(Server.entries.add("Ayr\nBiggar\nCrieff\nDunblane\nElgin\nForfar"))
  for i, name in captain_names { name_captain(organizer, i + 1, invited(name).1) }
  set_timing(organizer, Timing { strips: 3 })
  for next in seven_games() { add(organizer, next) }
  publish_draft(organizer)
  wait_for_mail()
  organizer
}
