// Email to captains, who won't have the page open all weekend.
import error
import json { Json }
import smtp
import server/backend { Tx }
import server/jobs
import server/mail
import ../share/draw { Draw, Game, Side }
import ../share/outlook { outlook_for }
import ../share/paths
import ../share/rink_time
import ../share/team { TeamId }
import ../share/tournament { time_and_place }
import ./agreement { Question }
import ./changes
import ./delays { Delay }
import ./mail_settings { Mailer }
import ./state { Announcement, State, database }

data Letter { user_id: Text, subject: Text, text: Text }

Letter is Json { is_saved = true }

data Letters {}

Letters is jobs.Queue {
  name = "letters"
  Value = Letter
}

// Each team gets one email, however many games it's asked about.
pub fn send_requests(db: State, edit tx: Tx, questions: [Question], note: Str) {
  var lines = Map<Int, List<Text>>()
  for question in questions {
    line = "Can you play game {question.game} at {rink_time.day_and_clock(question.start)}?"
    lines.get_or_insert(question.team, []).push(line)
  }

  closing = "The announced draw stands for now. Please accept or decline on your team's page."
  for team, asked in lines {
    queue(db, edit tx, team, "can you start earlier?", [asked.join("\n")[..], note, closing])
  }
}

// A change of games goes just to the teams that could be in them, and anything else to every team.
pub fn send_news(db: State, edit tx: Tx, was: Draw, news: Announcement) {
  published = db.announced.draw
  changed = changes.changed_games(was, published)
  is_for_all = changed.is_empty() or was.timing != published.timing or not news.message.is_blank()
  subject = if news.changes.is_empty() { "an announcement" } else { "news of the draw" }
  for team in db.entries.all().keys() {
    if is_for_all or could_be_in(was, team, changed) or could_be_in(published, team, changed) {
      queue(db, edit tx, team, subject, [news.message[..], news.changes.join("\n")[..]])
    }
  }
}

fn could_be_in(shown: Draw, team: TeamId, numbers: [Int]) -> Bool {
  numbers.any(number => paths.could_be_in(shown, team, number))
}

// Each team is told of just the delays that it could meet.
pub fn send_delays(db: State, edit tx: Tx, subject: Str, delays: [Delay], cause: Str = "") {
  published = db.announced.draw
  for team in db.entries.all().keys() {
    met = delays.filter(delay => paths.could_be_in(published, team, delay.number))
    if met.is_empty() { continue }
    lines = met.map(delay => changes.delay(published, delay))
    queue(db, edit tx, team, subject, [cause, lines.join("\n")[..]])
  }
}

// Each of the game's teams is also told what its page now shows.
pub fn send_result(db: State, edit tx: Tx, game: Game, subject: Str, news: Str) {
  published = db.announced.draw
  for side in Side.all {
    team = published.team_in(game.entrant(side)) else panic("a result's teams are known")
    queue(db, edit tx, team, subject, [news, next_games(published, team, game)[..]])
  }
}

fn next_games(published: Draw, team: TeamId, decided: Game) -> Text {
  ahead = outlook_for(published, team)
  if ahead is some(shown) and shown.next.number == decided.number {
    return "After a win, your team {plays(shown.if_win)}.\nAfter a loss, your team {plays(shown.if_lose)}."
  }

  "Your team {plays(ahead?.next)}."
}

fn plays(next: Game?) -> Text {
  game = next else return "has no more games"
  "plays next in game {game.number}, {time_and_place(game)}"
}

fn queue(db: State, edit tx: Tx, team: TeamId, subject: Str, paragraphs: [Str]) {
  user_id = db.entries.get(team)?.captain_id else return
  text = paragraphs.filter(paragraph => not paragraph.is_blank()).join("\n\n")

  // A subject has to be one line, whatever the tournament is called.
  name = db.heading.name.words().list().join(" ")
  Letters {}.add(edit tx, user_id, Letter { user_id, subject: "{name}: {subject}", text })
}

pub fn has_a_letter_waiting(tx: Tx, user_id: Str) -> Bool { Letters {}.count_for(tx, user_id) > 0 }

// Runs until the server stops. `account_mail.send_links` logs what's wrong with the settings.
pub fn deliver() {
  mailer = mail_settings.mailer() catch _ { return }
  site_url = mail_settings.site_url() catch _ { return }
  Letters {}.run_calls(database, :one_peer, job => send(mailer, site_url, job))
}

fn send(mailer: Mailer, site_url: Href, job: jobs.Job<Letter>) {
  member = database.members().get(job.value.user_id) else return
  if member.disabled { return }
  address =
    smtp.Address.parse_international(member.name) else fail jobs.give_up(error.other("bad address"))
  link: Href = "{site_url}/my-team"
  email = smtp.Mail {
    sender: smtp.Mailbox { name: "", address: mailer.sender },
    to: [smtp.Mailbox { name: "", address }],
    subject: job.value.subject,
    text: "{job.value.text}\n\n{link}\n",
  }

  jobs.require_sent(mail.try_send_smtp(mailer.relay, job.idempotency_key, email))
}
