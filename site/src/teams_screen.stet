// Every team, with its record and its next game.
import fields
import extra/data_table
import ../../share/draw { strip_letter }
import ../../share/outlook { history_of, outlook_for }
import ../../share/rink_time
import ../../share/team { Team, TeamId }
import ../../share/tournament { Tournament }
import ../../src/notice_board
import ./layout { Layout }

data Standing {
  id: TeamId,
  name: Text,
  club: Text,
  won: Int,
  lost: Int,
  next: Moment?,
  strip: Text,
  if_win: Moment?,
  if_lose: Moment?,
}

Standing is fields.Fields

fn standing_of(shown: Tournament, team: Team) -> Standing {
  (history, ahead) = (history_of(shown.draw, team.id), outlook_for(shown.draw, team.id))
  Standing {
    id: team.id,
    name: team.name,
    club: team.club,
    won: history.count(played => played.1),
    lost: history.count(played => not played.1),
    next: ahead?.next.start,
    strip: ahead.map(it => strip_letter(it.next.strip)) else "",
    if_win: ahead?.if_win?.start,
    if_lose: ahead?.if_lose?.start,
  }
}

view TeamsScreen() at "/teams" in Layout {
  live shown = await Server.notice_board.published()
  live standings = @shown.teams.values().map(team => standing_of(@shown, team))
  live columns = [
    data_table.column("name", "Team"),
    data_table.column("club", "Club"),
    data_table.column("won", "Won", width: 90),
    data_table.column("lost", "Lost", width: 90),
    data_table.column("next", "Next game", width: 220),
    data_table.column("if_win", "After a win", width: 170),
    data_table.column("if_lose", "After a loss", width: 170),
  ]
  live table =
    data_table.table(@standings, row => "{row.id}", @columns, default_sort: "name", is_paged: false)

  <title>"Teams"</title>
  <main class="flow">
    <header><h1>"Teams"</h1><data_table.Search table={@table}/></header>
    <data_table.Table table={@table} label="Teams" empty="No teams have entered yet.">
      view cell(row, field) {
        match field {
          "name" => <a class="row-link" href="/teams/{row.id}">{row.name}</a>
          "next" if row.next is not none => "{when(row.next)} on {row.strip}"
          "next" => "{when(none)}"
          "if_win" => "{when(row.if_win)}"
          "if_lose" => "{when(row.if_lose)}"
          else => "{@table.cell_text(row, field)}"
        }
      }
    </data_table.Table>
  </main>
}

fn when(start: Moment?) -> Text { start.map(rink_time.day_and_clock) else "—" }
