// The organizer's list of teams and their captains.
import calls { Edit, Seen }
import fields
import unicode
import server/backend { Staff, Tx }
import ../share/team { ClubName, TeamId, TeamName, max_teams }
import ./account
import ./asking
import ./state { Entry, State }

pub data Details { name: TeamName, club: ClubName, captain_id: Text? }
pub data ListedEntry { key id: TeamId, details: Details, captain: Text? }

pub ListedEntry is fields.Fields
pub Details is fields.Fields

fn Details.new(entry: Entry) -> Details {
  Details { name: entry.name, club: entry.club, captain_id: entry.captain_id }
}

fn listed(db: State, id: TeamId, entry: Entry) -> ListedEntry {
  captain = entry.captain_id.map(captain_id => account.name_of(db, captain_id))
  ListedEntry { id, details: Details(entry), captain }
}

export query list(_: Staff, db: State) -> List<ListedEntry> {
  db.entries.all().map(row => listed(db, row.key(), row.value()))
}

// Each line has a team's name, which may be followed by a comma and its club.
export mutation add(_: Staff, edit db: State, lines: Text) {
  if lines.is_blank() {
    fail calls.invalid("Enter at least one team.", field: "lines")
  }

  for line in lines.lines() {
    if line.is_blank() { continue }
    if db.entries.size() >= max_teams {
      fail calls.invalid("A tournament can have at most {max_teams} teams.")
    }

    entry = read_entry(line)
    db.last_team_id += 1
    check_name_is_free(db, db.last_team_id, entry.name)
    db.entries.insert(db.last_team_id, entry)
  }
}

fn read_entry(line: Str) -> Entry {
  (name, club) = line.cut(',')
  Entry {
    name: TeamName.of(unicode.trim(name))
      else fail calls.invalid("Begin each line with a name of up to 30 characters."),
    club: ClubName.of(unicode.trim(club else ""))
      else fail calls.invalid("Keep each club to 40 characters."),
  }
}

export mutation update(
  staff: Staff,
  edit db: State,
  edit tx: Tx,
  id: TeamId,
  change: Edit<Details>,
) -> Details {
  saved = db.entry(staff, id)
  Details { name, club, captain_id } = change.over(Details(saved))
  check_name_is_free(db, id, name)
  new_captain = if captain_id == saved.captain_id { none } else { captain_id }
  if new_captain is some(captain) { check_captain(db, tx, captain) }
  db.entries.put(id, Entry { name, club, captain_id })
  if new_captain is not none { asking.ask_new_captain(staff, db, edit tx, id) }
  Details { name, club, captain_id }
}

export mutation remove(staff: Staff, edit db: State, seen: Seen<ListedEntry>) {
  id = seen.value.id
  seen.check_unchanged(listed(db, id, db.entry(staff, id)))
  drawn = db.draft_for(staff).games_for(:team(id)) + db.announced.draw.games_for(:team(id))
  if drawn.first() is some(game) {
    fail calls.invalid("They're drawn in game {game.number}. Take them out of the draw first.")
  }

  db.entries.remove(id)
}

fn check_name_is_free(db: State, id: TeamId, name: Str) {
  for row in db.entries.all() {
    if row.key() != id and unicode.name_key(row.value().name) == unicode.name_key(name) {
      fail calls.invalid("There's already a team called {name}.")
    }
  }
}

fn check_captain(db: State, tx: Tx, captain_id: Str) {
  if captain_id == tx.user_id and not db.announced.latest.is_empty() {
    fail calls.invalid("Now that the draw is out, only another organizer can make you a captain.")
  }

  name = db.names.get(captain_id) else fail calls.invalid("That person no longer has an account.")
  if db.team_captained_by(captain_id) is not none {
    fail calls.invalid("{name} is already the captain of another team.")
  }
}
