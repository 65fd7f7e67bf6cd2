// A team, as everyone may see it.

// This keeps the check of every path quick, and is more than a rink can play in a weekend.
pub const max_teams = 64

pub type TeamId = Int

pub type TeamName = Text
  where not it.is_blank() and it.char_count() <= 30, "Enter a name of up to 30 characters."

pub type ClubName = Text where it.char_count() <= 40, "Keep the club to 40 characters."

pub data Team { key id: TeamId, name: Text, club: Text = "" }
