// Email to captains, who won't have the page open all weekend. news.stet writes what goes with an
// announcement.
import error
import json { Json }
import smtp
import server/backend { Tx }
import server/jobs
import server/mail
import ../share/rink_time
import ../share/team { TeamId }
import ./agreement { Question }
import ./mail_settings { Mailer }
import ./state { State, database }

data Letter { user_id: Text, subject: Text, text: Text }

Letter is Json { is_saved = true }

data Letters {}

Letters is jobs.Queue {
  name = "letters"
  Value = Letter
}

// Each team gets one email, however many games it's asked about.
pub fn send_requests(db: State, edit tx: Tx, questions: [Question], note: Str) {
  var lines = Map<Int, List<Text>>()
  for question in questions {
    line = "Can you play game {question.game} at {rink_time.day_and_clock(question.start)}?"
    lines.get_or_insert(question.team, []).push(line)
  }

  closing = "The announced draw stands for now. Please accept or decline on your team's page."
  for team, asked in lines {
    queue(db, edit tx, team, "can you start earlier?", [asked.join("\n"), note, closing])
  }
}

// A team with no captain gets nothing.
pub fn queue(db: State, edit tx: Tx, team: TeamId, subject: Str, paragraphs: [Text]) {
  user_id = db.entries.get(team)?.captain_id else return
  text = paragraphs.filter(paragraph => not paragraph.is_blank()).join("\n\n")

  // A subject has to be one line, whatever the tournament is called.
  name = db.heading.name.words().list().join(" ")
  Letters {}.add(edit tx, user_id, Letter { user_id, subject: "{name}: {subject}", text })
}

pub fn has_a_letter_waiting(tx: Tx, user_id: Str) -> Bool { Letters {}.count_for(tx, user_id) > 0 }

// Runs until the server stops. `account_mail.send_links` logs what's wrong with the settings.
pub fn deliver() {
  mailer = mail_settings.mailer() catch _ { return }
  site_url = mail_settings.site_url() catch _ { return }
  Letters {}.run_calls(database, :one_peer, job => send(mailer, site_url, job))
}

fn send(mailer: Mailer, site_url: Href, job: jobs.Job<Letter>) {
  member = database.members().get(job.value.user_id) else return
  if member.disabled { return }
  address =
    smtp.Address.parse_international(member.name) else fail jobs.give_up(error.other("bad address"))
  link: Href = "{site_url}/my-team"
  email = smtp.Mail {
    sender: smtp.Mailbox { name: "", address: mailer.sender },
    to: [smtp.Mailbox { name: "", address }],
    subject: job.value.subject,
    text: "{job.value.text}\n\n{link}\n",
  }

  jobs.require_sent(mail.try_send_smtp(mailer.relay, job.idempotency_key, email))
}
