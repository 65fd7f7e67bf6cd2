// What anyone may read, with or without an account.
import calls
import ../share/tournament { Tournament }
import ./state { State }

pub data Notice { key id: Text, at: Moment, message: Text, changes: List<Text> }

export query published(db: State) -> Tournament by anyone { db.tournament_with(db.announced.draw) }

// The newest comes first.
export query news(db: State) -> List<Notice> by anyone { newest(db, db.news.size()) }

export query latest_news(db: State) -> Notice? by anyone { newest(db, 1).first() }

fn newest(db: State, count: Size) -> List<Notice> {
  db.news.all().reversed().limit(count).map(row => {
    saved = row.value()
    Notice { id: row.key(), at: saved.at, message: saved.message, changes: saved.changes }
  })
}

pub data PastListing { key id: Text, name: Text, began: Moment? }

export query past_tournaments(db: State) -> List<PastListing> by anyone {
  db.past.all().reversed().map(row => {
    saved = row.value()
    PastListing {
      id: row.key(),
      name: saved.heading.name,
      began: saved.draw.in_order().first()?.start,
    }
  })
}

export query past_tournament(db: State, id: Text) -> Tournament by anyone {
  saved = db.past.get(id) else fail calls.not_found("There's no such tournament.")
  Tournament { heading: saved.heading, teams: saved.teams, draw: saved.draw }
}
