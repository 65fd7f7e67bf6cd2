// The draw as it hangs in a rink: a row for each start time, and a column for each strip.
import ../../share/draw { Draw, Game, Strip, strip_letter }
import ../../share/rink_time

// The games that start at one time.
data Session { key start: Moment, games: List<Game> }
data Day { key name: Text, sessions: List<Session> }

// `game` draws a game, `vacancy` a strip that has no game starting at that time, and `controls`
// whatever goes under a start time.
pub view IceBoard(
  draw: Draw,
  game: view(Game),
  vacancy: view(Moment, Strip),
  controls: view(Moment),
) {
  live days = days_of(draw)
  live first_unplayed = draw.in_order().first_where(next => not draw.is_played(next.number))
  live strips = strips_of(draw)

  for day in @days {
    <div class="day" role="group" aria-label={day.name}>
      <h2>{day.name}</h2>
      <div class="ice" style.--strips="{@strips.size}">
        <div class="strip-names" aria-hidden="true">
          <span></span>
          for strip in @strips { <span>"Strip {strip_letter(strip)}"</span> }
        </div>
        for session in day.sessions {
          <div class="session" id={if session.start == @first_unplayed?.start { "now" }}>
            <div class="start">
              <h3>{rink_time.clock(session.start)}</h3> controls(session.start)
            </div>
            for strip in @strips {
              here = session.games.filter(it => it.strip == strip)
              <div class="slot" class.vacant={here.is_empty()}>
                for next in here { game(next) }
                if here.is_empty() { vacancy(session.start, strip) }
              </div>
            }
          </div>
        }
      </div>
    </div>
  }
}

// A draft may have a game on a strip that's no longer in use, and that still has to show.
pub fn strips_of(draw: Draw) -> List<Strip> {
  highest = draw.games.values().map(game => game.strip).max() else 1
  List.filled_by(max(draw.timing.strips, highest), i => Strip.of(i + 1) else never)
}

fn days_of(draw: Draw) -> List<Day> {
  var sessions = Map<Moment, List<Game>>(), days = Map<Text, List<Session>>()
  for game in draw.in_order() { sessions.get_or_insert(game.start, []).push(game) }
  for start, games in sessions {
    days.get_or_insert(rink_time.day(start), []).push(Session { start, games })
  }

  days.map((name, in_day) => Day { name, sessions: in_day })
}
