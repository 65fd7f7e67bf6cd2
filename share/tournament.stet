// A draw together with the names that it takes to read it.
import json { Json }
import ./draw { Draw, Entrant, Game, GameNumber, strip_letter }
import ./rink_time
import ./team { Team, TeamId }

pub type TournamentName = Text
  where not it.is_blank() and it.char_count() <= 60, "Enter a name of up to 60 characters."

pub type Venue = Text where it.char_count() <= 60, "Keep the venue to 60 characters."

pub data Heading { name: TournamentName = "The bonspiel", venue: Venue = "" }

// All of a heading is public.
pub Heading is Json

pub data Tournament { heading: Heading, teams: Map<Int, Team>, draw: Draw }

pub fn Tournament.team_name(self, id: TeamId) -> Text { @teams.get(id)?.name else "A removed team" }

pub fn Tournament.teams_by_name(self) -> List<Team> {
  @teams.values().sorted_by(team => team.name.lower_ascii())
}

// The team's name if it's known yet, and otherwise where it will come from.
pub fn Tournament.name_of(self, entrant: Entrant) -> Text {
  @as_drawn(@draw.team_in(entrant).map(id => Entrant.team(id)) else entrant)
}

pub fn Tournament.as_drawn(self, entrant: Entrant) -> Text {
  match entrant {
    :team(id) => @team_name(id)
    :winner_of(number) => "Winner of game {number}"
    :loser_of(number) => "Loser of game {number}"
  }
}

pub fn Tournament.pairing(self, game: Game) -> Text {
  "{@name_of(game.red)} v {@name_of(game.yellow)}"
}

pub fn time_and_place(game: Game) -> Text {
  "{rink_time.day_and_clock(game.start)} on strip {strip_letter(game.strip)}"
}

// An entrant as the value of a form's option.
pub fn code_of(entrant: Entrant) -> Text {
  match entrant {
    :team(id) => "team-{id}"
    :winner_of(number) => "winner-{number}"
    :loser_of(number) => "loser-{number}"
  }
}

pub fn entrant_from(code: Str) -> Entrant? {
  (kind, some(digits)) = code.cut('-') else return none
  number = try digits.to_int()
  match kind {
    "team" => :team(number)
    "winner" => :winner_of(try GameNumber.of(number))
    "loser" => :loser_of(try GameNumber.of(number))
    else => none
  }
}

test "an entrant's code reads back" (entrant: Entrant) {
  expect entrant_from(code_of(entrant)) == entrant
}
