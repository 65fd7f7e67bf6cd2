// What the server saves. Rows are held in memory, and each change is synced to a log on disk before
// the reply is sent. access.stet says who may see what, and rules.stet what every change must keep.
part access
part privacy
part rule_proofs
part rules

import calls { Seen }
import time
import server/backend { Staff, User }
import server/members
import server/saved_state
import server/store
import ../share/clashes
import ../share/fixture { fixture_of }
import ../share/outlook
import ../share/paths
import ../share/draw { Draw, Entrant, Game, GameNumber, Games, Timing, is_drawn_alike }
import ../share/team { ClubName, Team, TeamId, TeamName }
import ../share/tournament { Heading, Tournament }
import ./account
import ./agreement { Announced, Question }
import ./answering { Asked }
import ./captain_mail
import ./delays
import ./notice_board
import ./roles { Role }
import ./stranding

// A form shows the message that follows each `where`.
pub type UserName = Text
  where not it.is_blank() and it.char_count() <= 100, "Enter a name of up to 100 characters."

pub data Entry { name: TeamName, club: ClubName = "", captain_id: Text? = none }

pub data EntryIndexes { captain: store.Index<Text> }

pub EntryIndexes is store.Indexes<TeamId, Entry> {
  fn add_keys(edit self, _id: TeamId, entry: Entry) {
    if entry.captain_id is some(captain_id) { @captain.add_unique(captain_id) }
  }
}

pub type Message = Text where it.char_count() <= 500, "Keep it to 500 characters."

pub data Announcement { at: Moment, message: Message, changes: List<Text> }

pub type Answer = waiting | accepted | declined

// One team's copy of a request to start earlier. `note` is the organizer's, and `reason` the
// team's.
pub data Request {
  note: Message,
  answer: Answer = :waiting,
  answered_by: Text = "",
  reason: Message = "",
}

// A team, a game and a start, so that one team's requests are next to each other.
type RequestKey = (TeamId, Int, Moment)

fn key_of(question: Question) -> RequestKey { (question.team, question.game, question.start) }

pub data PastTournament { heading: Heading, teams: Map<Int, Team>, draw: Draw }

// The draft has no results or late finishes of its own, since those belong to the published draw.
data Plan { timing: Timing = Timing {}, games: Games = Map() }

// The fields that aren't `pub` can only be reached through access.stet.
pub type State {
  // By user id. Show these to others, and not email addresses.
  pub names: store.Table<Text, UserName> = store.Table(),
  pub entries: store.Table<TeamId, Entry, store.InMemory, EntryIndexes> = store.Table(),

  // An id is never used twice, so a screen that's out of date can't name the wrong team.
  pub last_team_id: TeamId = 0,
  pub heading: Heading = Heading {},
  pub readonly announced: Announced = Announced {},
  pub news: store.Table<Text, Announcement> = store.Table(),    // oldest first
  pub past: store.Table<Text, PastTournament> = store.Table(),  // oldest first
  draft: Plan = Plan {},
  requests: store.Table<RequestKey, Request> = store.Table(),
}

pub State is store.Tables

pub const database = saved_state.Database<State>.new()

// Users sign in with an email address that they've shown is theirs. Their session is in a cookie.
pub const store_options: saved_state.Options = saved_state.Options {
  members: members.Options {
    token_transport: :cookie,
    names: :confirmed_emails,
    // So that an admin who leaves can be removed by another.
    top_role: Role.admin.rank(),
  },
}

pub fn State.tournament_with(self, take shown: Draw) -> Tournament {
  var teams = Map<Int, Team>()
  for row in @entries.all() {
    (id, entry) = (row.key(), row.value())
    teams[id] = Team { id, name: entry.name, club: entry.club }
  }

  Tournament { heading: @heading, teams, draw: shown }
}

fn State.draft_draw(self) -> Draw {
  Draw { ..@announced.draw.with_games(@draft.games), timing: @draft.timing }
}

// This spells out its key, so that a slip in `key_of` would fail the claim below.
spec fn State.is_accepted(self, question: Question) -> Bool {
  @requests.row((question.team, question.game, question.start))?.answer == :accepted
}

fn State.has_agreed(self, question: Question) -> Bool {
  claim result == @is_accepted(question)

  @requests.get(key_of(question))?.answer == :accepted
}

// The published draw and the draft, as they were at one time.
data Draws { published: Draw, draft: Draw }

fn State.draws(self) -> Draws { Draws { published: @announced.draw, draft: @draft_draw() } }

fn Draws.has_new_entrants(self) -> Bool {
  @draft.games.any((number, game) => {
    was = @published.games.get(number) else return true
    was.red != game.red or was.yellow != game.yellow
  })
}

// Whether the draft puts a team into a game that the published draw keeps it out of.
fn Draws.brings_in(self, team: TeamId, number: Int) -> Bool {
  not paths.could_be_in(@published, team, number) and paths.could_be_in(@draft, team, number)
}

// Whether this game has been published for a later start since `before`, and that's after `start`.
fn Draws.is_delayed_past(self, before: Draws, number: Int, start: Moment) -> Bool {
  was = before.published.games.get(number) else return false
  @published.games.get(number) is some(game) and was.start < game.start and start < game.start
}

// A yes is kept while the draft or the published draw still has that team in that game at that
// time, since a corrected result may need it. After that, the team would have to be asked afresh.
// So would one that's now brought into the game by a redraw, which isn't what it was asked about.
// Nor does a yes outlast a delay past its time, since whatever held the game up may hold up the
// team.
fn State.forget_old_requests(edit self, before: Draws) {
  claim identical(self, State { ..old self, requests: @requests })
  claim every key: RequestKey {
    @requests.row(key) is none or identical(@requests.row(key), (old self).requests.row(key))
  }

  claim every key: RequestKey {
    @requests.row(key) is none or not @draws().is_delayed_past(before, key.1, key.2)
  }

  after = @draws()

  // Most drafts only change times, and this saves searching them.
  is_redrawn = after.has_new_entrants()
  as_drawn = [after.draft.without_results(), after.published.without_results()]
  keys = @requests.all().keys()
  for done, (team, number, start) in keys {
    invariant every key in keys[..done] {
      @requests.row(key) is none or not after.is_delayed_past(before, key.1, key.2)
    }

    is_current = as_drawn.any(draw => {
      draw.games.get(number)?.start == start and paths.could_be_in(draw, team, number)
    })

    is_brought_in =
      is_redrawn and after.brings_in(team, number) and not before.brings_in(team, number)
    if not is_current or is_brought_in or after.is_delayed_past(before, number, start) {
      @requests.remove((team, number, start))
    }
  }
}
