// What anyone may read, with or without an account.
import ../share/tournament { Tournament }
import ./state { State }

pub data Notice { key id: Text, at: Moment, message: Text, changes: List<Text> }

export query published(db: State) -> Tournament by anyone { db.tournament_with(db.announced.draw) }

// The newest comes first.
export query news(db: State) -> List<Notice> by anyone { newest(db, db.news.size()) }

export query latest_news(db: State) -> Notice? by anyone { newest(db, 1).first() }

fn newest(db: State, count: Size) -> List<Notice> {
  db.news.all().reversed().limit(count).map(row => {
    saved = row.value()
    Notice { id: row.key(), at: saved.at, message: saved.message, changes: saved.changes }
  })
}
