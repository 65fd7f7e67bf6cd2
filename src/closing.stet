// Putting a tournament away, to make room for the next.
import calls { Seen }
import server/backend { Staff, Tx }
import ../share/draw { Draw }
import ../share/tournament { Heading, Tournament }
import ./state { PastTournament, State }

// The accounts and the timing stay. The teams, the draft and the announcements go.
// allow(mass-assignment): `seen` is only compared.
export mutation close(staff: Staff, edit db: State, edit tx: Tx, seen: Seen<Tournament>) {
  ending = db.tournament_with(db.announced.draw)
  seen.check_unchanged(ending, "The tournament has just changed. Check it before you close it.")
  if ending.draw.still_to_play(tx.now).first() is some(game) {
    fail calls.invalid("Game {game.number} is still to be played. Record its result, or cancel it.")
  }

  if not ending.draw.games.is_empty() {
    db.past.insert(tx.new_id(), PastTournament {
      heading: ending.heading,
      teams: ending.teams,
      draw: Draw { ..ending.draw, late_finishes: Map() },  // No game is still running late.
    })
  }

  for id in db.entries.all().keys() { db.entries.remove(id) }
  for id in db.news.all().keys() { db.news.remove(id) }
  db.heading = Heading { venue: ending.heading.venue }
  db.clear_draws(staff)
}
