// The draw as it hangs in a rink: a row for each session, and a column for each strip.
import ../../share/draw { Draw, Game, Strip, strip_letter }
import ../../share/rink_time

// The games that start at one time.
data Session { key start: Moment, games: List<Game> }

// One session, or several whose starts are staggered.
data Row { key start: Moment, sessions: List<Session> }
data Day { key name: Text, rows: List<Row> }

// `game` draws a game, `vacancy` a strip that has no game starting at that time, and `controls`
// whatever goes under a start time. Those two need every start to have a row of its own. Otherwise
// `joins_starts` keeps the board short, by putting games that are on together side by side.
pub view IceBoard(
  draw: Draw,
  joins_starts: Bool = false,
  game: view(Game),
  vacancy: view(Moment, Strip),
  controls: view(Moment),
) {
  live days = days_of(draw, joins_starts)
  live first_unplayed = draw.in_order().first_where(next => not draw.is_played(next.number))
  live strips = strips_of(draw)

  for day in @days {
    <div class="day" role="group" aria-label={day.name}>
      <h2>{day.name}</h2>
      <div class="ice" style.--strips="{@strips.size}">
        <div class="strip-names" aria-hidden="true">
          <span></span>
          for strip in @strips { <span>"Strip {strip_letter(strip)}"</span> }
        </div>
        for row in day.rows {
          is_now = row.sessions.any(session => session.start == @first_unplayed?.start)
          <div class="session" class.staggered={row.sessions.size > 1} id={if is_now { "now" }}>
            if row.sessions is [session] {
              <div class="start">
                <h3>{rink_time.clock(session.start)}</h3> controls(session.start)
              </div>
              for strip in @strips {
                here = session.games.filter(it => it.strip == strip)
                <div class="slot" class.vacant={here.is_empty()}>
                  for next in here { game(next) }
                  if here.is_empty() { vacancy(session.start, strip) }
                </div>
              }
            } else {
              for session in row.sessions {
                for i, next in session.games {
                  <div class="slot" style.--column="{next.strip + 1}">
                    <h3 class.repeated={i > 0}>{rink_time.clock(next.start)}</h3> game(next)
                  </div>
                }
              }
            }
          </div>
        }
      </div>
    </div>
  }
}

// A draft may have a game on a strip that's no longer in use, and that still has to show.
pub fn strips_of(draw: Draw) -> List<Strip> {
  highest = draw.games.values().map(game => game.strip).max() else 1
  List.filled_by(max(draw.timing.strips, highest), i => Strip.of(i + 1) else never)
}

fn days_of(draw: Draw, joins_starts: Bool) -> List<Day> {
  var sessions = Map<Moment, List<Game>>(), days = Map<Text, List<Row>>()
  for game in draw.in_order() { sessions.get_or_insert(game.start, []).push(game) }
  for start, games in sessions {
    edit rows = days.get_or_insert(rink_time.day(start), [])
    if not (joins_starts and rows.last() is some(row) and has_room(draw, row, games)) {
      rows.push(Row { start, sessions: [] })
    }

    rows[rows.size - 1].sessions.push(Session { start, games })
  }

  days.map((name, rows) => Day { name, rows })
}

// Whether these games start while the row's first is on, and no strip would have two in the row.
fn has_room(draw: Draw, row: Row, games: [Game]) -> Bool {
  joined = row.sessions.flat_map(session => session.games) + games
  joined.all(game => game.start < row.start + 1m * draw.timing.game_minutes)
    and Set.of(joined.map(game => game.strip)).size == joined.size
}
