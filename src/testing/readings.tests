// What a scene reads back: the draws, what was announced and mailed, and why a call was refused.
import calls { CallError, Seen }
import server/scenarios { TestClient, anonymous, checkpoint, last_as_reply }
import ../../share/draw { Draw, Game }
import ../../share/fixture { Fixture, fixture_of }
import ../../share/rink_time
import ../account { signed_in }
import ../answering { Asked }
import ../drafting { Desk }
import ../notice_board
import ../publishing { Preview }
import ./steps { wait_for_mail }
import ./tournaments { captain_names }

// ## The draws

pub fn public_draw() -> Draw { copy anonymous().send(Server.notice_board.published()).draw }

pub fn public_start(number: Int) -> Moment? { public_draw().games.get(number)?.start }

pub fn seen_now(number: Int) -> Seen<Fixture> {
  current = public_draw()
  Seen.of(fixture_of(current, current.games.get(number) else never) else never)
}

// The draft and its clashes, as the Draft screen gets them.
pub fn desk_of(organizer: TestClient) -> Desk { organizer.send(Server.drafting.desk()) }

pub fn draft_of(organizer: TestClient) -> Draw { copy desk_of(organizer).tournament.draw }

pub fn in_draft(organizer: TestClient, number: Int) -> Game {
  copy draft_of(organizer).games.get(number) else never
}

pub fn preview_of(organizer: TestClient) -> Preview { organizer.send(Server.publishing.preview()) }

// Each game's start and strip, by number.
pub fn starts_and_strips(shown: Draw) -> Text {
  games = shown.games.values().sorted_by(it => it.number)
  games.map(it => "{rink_time.clock(it.start)}{draw.strip_letter(it.strip)}").join(" ")
}

// ## What the teams are told

pub fn first_request(captain: TestClient) -> Seen<Asked> {
  Seen.of(captain.send(Server.answering.inbox())[0].asked)
}

// Each announcement's changes, and each email by captain, without its blank lines or its link.
pub data Sent { news: List<Text> = [], mail: Map<Text, List<Text>> = Map() }

// All that's announced and mailed because of `action`.
pub fn sent_by<E>(action: fn() fails E) -> Sent {
  visitor = anonymous()
  (since, old_count) = (checkpoint(), visitor.send(Server.notice_board.news()).size)
  action()
  wait_for_mail()
  notices = visitor.send(Server.notice_board.news()).reversed()
  var sent = Sent { news: notices[old_count..].map(notice => notice.changes.join("\n")) }
  for name in captain_names {
    for letter in since.outgoing_calls("MAIL {name}@example.com") {
      lines = last_as_reply([letter]).body.lines().filter(line => not line.is_blank())
      expect lines.last() == "https://app.example/my-team"
      sent.mail.get_or_insert(name, []).push(lines[..lines.size - 1].join("\n"))
    }
  }

  sent
}

// The `mail` in which these captains get this one email, and nobody else gets any.
pub fn one_each(names: [Text], letter: Str) -> Map<Text, List<Text>> {
  Map.of(names, name => (name, [Text(letter)]))
}

// ## Refusals

pub const not_agreed = "This can't be published until every team that it affects has agreed."

// Returns why `action` is refused, having checked that it changes neither draw and sends nothing.
pub fn refusal(action: fn() fails CallError) -> Text {
  organizer = signed_in("admin")
  before = (public_draw(), draft_of(organizer))
  var reason = ""
  sent = sent_by(() => {
    action() catch e { reason = e.message }
  })

  expect sent == Sent {} and (public_draw(), draft_of(organizer)) == before
  reason
}
