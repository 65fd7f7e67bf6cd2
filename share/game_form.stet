// A game as the organizer types it.
import time
import ./draw { Game, Label, Strip }
import ./rink_time
import ./tournament { code_of }

// The time is by the rink's clock, and each entrant is a code from `code_of`.
pub data GameForm {
  date: time.Date,
  time: time.TimeOfDay,
  strip: Strip,
  red: Text,
  yellow: Text,
  bracket: Label = "",
  title: Label = "",
}

pub fn GameForm.new(game: Game) -> GameForm {
  start = rink_time.local(game.start)
  GameForm {
    date: start.date,
    time: start.time,
    strip: game.strip,
    red: code_of(game.red),
    yellow: code_of(game.yellow),
    bracket: game.bracket,
    title: game.title,
  }
}
