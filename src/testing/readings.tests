// What a scene reads back: the draws, and what was announced and mailed.
import calls { Seen }
import server/scenarios { TestClient, anonymous, checkpoint, last_as_reply }
import ../../share/draw { Draw, Game }
import ../../share/fixture { Fixture, fixture_of }
import ../../share/rink_time
import ../answering { Asked }
import ../drafting { Desk }
import ../notice_board
import ../publishing { Preview }
import ./steps { wait_for_mail }
import ./tournaments { captain_names }

// ## The draws

pub fn public_draw() -> Draw { copy anonymous().send(Server.notice_board.published()).draw }

pub fn public_start(number: Int) -> Moment? { public_draw().games.get(number)?.start }

pub fn seen_now(number: Int) -> Seen<Fixture> {
  current = public_draw()
  Seen.of(fixture_of(current, current.games.get(number) else never) else never)
}

// The draft and its clashes, as the Draft screen gets them.
pub fn desk_of(organizer: TestClient) -> Desk { organizer.send(Server.drafting.desk()) }

pub fn draft_of(organizer: TestClient) -> Draw { copy desk_of(organizer).tournament.draw }

pub fn in_draft(organizer: TestClient, number: Int) -> Game {
  copy draft_of(organizer).games.get(number) else never
}

pub fn preview_of(organizer: TestClient) -> Preview { organizer.send(Server.publishing.preview()) }

// Each game's start and strip, by number.
pub fn starts_and_strips(shown: Draw) -> Text {
  games = shown.games.values().sorted_by(it => it.number)
  games.map(it => "{rink_time.clock(it.start)}{draw.strip_letter(it.strip)}").join(" ")
}

// ## What the teams are told

pub fn first_request(captain: TestClient) -> Seen<Asked> {
  Seen.of(captain.send(Server.answering.inbox())[0].asked)
}

// Each announcement and each email is on one line. `mail` is by captain, and leaves out the link.
pub data Sent { news: List<Text> = [], mail: Map<Text, List<Text>> = Map() }

// All that's announced and mailed because of `action`.
pub fn sent_by<E>(action: fn() fails E) -> Sent {
  visitor = anonymous()
  (since, old_count) = (checkpoint(), visitor.send(Server.notice_board.news()).size)
  action()
  wait_for_mail()
  notices = visitor.send(Server.notice_board.news()).reversed()
  var sent = Sent { news: notices[old_count..].map(notice => notice.changes.join(" ")) }
  for name in captain_names {
    for letter in since.outgoing_calls("MAIL {name}@example.com") {
      lines = last_as_reply([letter]).body.lines().filter(line => not line.is_blank())
      sent.mail.get_or_insert(name, []).push(lines[..lines.size - 1].join(" "))
    }
  }

  sent
}
