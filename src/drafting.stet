// The organizer's draft. It may have clashes, and nobody else sees it until it's published.
import calls { Edit, Seen }
import random
import server/backend { Staff }
import ../share/clashes
import ../share/draw { Draw, Entrant, Game, GameNumber, Label, Timing, max_games }
import ../share/game_form { GameForm }
import ../share/rink_time
import ../share/tournament { Heading, Tournament, TournamentName, Venue, entrant_from }
import ./clash_words
import ./roads { Hours, RoadCount }
import ./state { State }

// A draft that has every game at one time has thousands of clashes, and a few are enough to go on.
const max_clashes_shown = 20

pub data Desk {
  tournament: Tournament,
  clashes: List<Text>,
  clash_count: Int,
  clashing_games: List<Int>,
}

export query desk(staff: Staff, db: State) -> Desk {
  shown = db.tournament_with(db.draft_for(staff))
  found = clashes.find(shown.draw)
  Desk {
    tournament: shown,
    clashes: found[..min(found.size, max_clashes_shown)].map(
      clash => clash_words.explain(shown, clash)
    ),
    clash_count: found.size,
    clashing_games: Set.of(found.flat_map(clash => clash.games())).into_list(),
  }
}

// With a seed, the teams are shuffled. Otherwise they're paired in the order that they entered.
export mutation lay_out(
  staff: Staff,
  edit db: State,
  road_count: RoadCount,
  hours: Hours,
  seed: u64?,
) {
  var draft = db.draft_for(staff), teams = db.entries.all().keys()
  if not draft.games.is_empty() { fail calls.invalid("The draft already has games in it.") }
  if teams.size < 2 { fail calls.invalid("A draw needs at least two teams.") }
  if hours.last < hours.first {
    fail calls.invalid("The last start is before the first.", field: "last")
  }

  if seed is some(number) {
    var hat = random.new(number)
    hat.shuffle(edit teams)
  }

  games = roads.lay_out(teams, road_count, draft.timing, hours, db.next_game_number(staff))
    else fail calls.invalid("There isn't room for a draw from that day on.")
  for game in games { draft.games[game.number] = game }
  db.save_draft(staff, draft)
}

// ## Games

export mutation add_game(staff: Staff, edit db: State, typed: GameForm) {
  var draft = db.draft_for(staff)
  if draft.games.size >= max_games {
    fail calls.invalid("A draw can have at most {max_games} games.")
  }

  number = db.next_game_number(staff)
  draft.games[number] = read_game(db, draft, number, typed)
  db.save_draft(staff, draft)
}

export mutation update_game(
  staff: Staff,
  edit db: State,
  number: GameNumber,
  change: Edit<GameForm>,
) -> GameForm {
  var draft = db.draft_for(staff)
  game = read_game(db, draft, number, change.over(GameForm(unplayed_game(draft, number))))
  draft.games[number] = game
  db.save_draft(staff, draft)
  GameForm(game)
}

export mutation remove_game(staff: Staff, edit db: State, seen: Seen<Game>) {
  var draft = db.draft_for(staff)
  number = seen.value.number
  seen.check_unchanged(unplayed_game(draft, number))
  if draft.in_order().first_where(game => game.is_fed_by(number)) is some(later) {
    fail calls.invalid("Game {later.number} takes a team from this one, so change that first.")
  }

  draft.games.swap_remove(number)
  db.save_draft(staff, draft)
}

pub type ShiftMinutes = Int where 1 <= it <= 1_440, "Shift by 1 to 1,440 minutes."

// Naming the games as they were seen keeps two organizers from both adding the same delay.
export mutation shift(
  staff: Staff,
  edit db: State,
  seen: Seen<List<Game>>,
  minutes: ShiftMinutes,
  is_earlier: Bool,
) {
  var draft = db.draft_for(staff)
  games = seen.value.map(game => unplayed_game(draft, game.number))
  seen.check_unchanged(games, "Those games have just been changed. Check them first.")
  step = if is_earlier { -1m } else { 1m }
  for game in games {
    draft.games[game.number] = Game { ..game, start: game.start + step * minutes }
  }

  db.save_draft(staff, draft)
}

fn unplayed_game(draft: Draw, number: Int) -> Game {
  if draft.is_played(number) {
    fail calls.invalid("Game {number} has been played, so it can't be changed.")
  }

  copy draft.games.get(number) else fail calls.not_found("Game {number} has been removed.")
}

fn read_game(db: State, draft: Draw, number: GameNumber, typed: GameForm) -> Game {
  Game {
    number,
    start: rink_time.moment(typed.date, typed.time)
      else fail calls.invalid("The clocks go forward that night, so there's no such time."),
    strip: typed.strip,
    red: read_entrant(db, draft, number, typed.red),
    yellow: read_entrant(db, draft, number, typed.yellow),
    bracket: Label.of(typed.bracket.trim()) else panic("trimming doesn't lengthen it"),
    title: typed.title,
  }
}

fn read_entrant(db: State, draft: Draw, number: GameNumber, code: Str) -> Entrant {
  claim if succeeds { result.feeder() < number }

  entrant = entrant_from(code) else fail calls.invalid("Choose who plays on each side.")
  if entrant is :team(id) {
    if not db.entries.has(id) { fail calls.invalid("That team has been removed.") }
  } else if not draft.games.has(entrant.feeder()) {
    fail calls.invalid("Game {entrant.feeder()} has been removed.")
  } else if entrant.feeder() >= number {
    fail calls.invalid("A game can only take its teams from games with lower numbers.")
  }

  entrant
}

// ## Settings

// The name and the venue show at once. The timing is part of the draft, since it can cause a clash.
pub data Settings { name: TournamentName, venue: Venue, timing: Timing }

export query settings(staff: Staff, db: State) -> Settings {
  Settings { name: db.heading.name, venue: db.heading.venue, timing: db.draft_for(staff).timing }
}

export mutation save_settings(staff: Staff, edit db: State, change: Edit<Settings>) -> Settings {
  draft = db.draft_for(staff)
  saved = change.over(settings(staff, db))
  db.heading = Heading { name: saved.name, venue: saved.venue }
  db.save_draft(staff, Draw { ..draft, timing: saved.timing })
  saved
}
