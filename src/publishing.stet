// Turning the draft into the published draw.
import calls { Seen }
import server/backend { Now, Staff, Tx }
import ../share/clashes
import ../share/draw { Draw, Entrant, Game }
import ../share/rink_time
import ./changes
import ./holding { Held }
import ./news
import ./state { Message, State }
import ./stranding { is_stranded }

// What pressing Publish would do.
pub data Preview {
  proposal: Draw,
  changes: List<Text>,
  stranded: List<Entrant>,   // who would be left without a game
  warnings: List<Text>,      // the same, as it would be announced
  obstacle: Text?,           // why it can't be published yet
  changed_games: List<Int>,  // every game in which the draft differs
  held_games: List<Int>,     // those that are left out, for a yes or for one another
  lapsed_games: List<Int>,   // those of them that need a new time, since theirs has passed
  has_changes: Bool,
  is_first: Bool,
}

export query preview(staff: Staff, db: State, now: Now) -> Preview {
  claim if succeeds and result.obstacle is none {
    db.may_publish(Draw { ..result.proposal, results: db.announced.draw.results })
  }

  claim if succeeds {
    sent = Draw { ..result.proposal, results: db.announced.draw.results }
    every who: Entrant {
      result.stranded.has(who) == is_stranded(db.announced.draw, sent, who)
    }
  }

  (published, draft) = (db.announced.draw, db.draft_for(staff))
  held = holding.find(db.announced, draft, now, question => db.has_a_yes(staff, question))

  // A request that's waiting for an answer shouldn't keep an urgent delay from going out.
  next = draft.reverting(held.games, published)
  shown = db.tournament_with(next)
  (lines, stranded) = (changes.describe(published, shown), stranding.find(published, next))
  Preview {
    proposal: next.without_results(),
    changes: lines,
    stranded,
    warnings: stranded.map(who => changes.no_more_games(shown, who)),
    obstacle: obstacle(staff, db, next, held, lines, now),
    changed_games: changes.changed_games(published, draft),
    held_games: held.games,
    lapsed_games: held.lapsed,
    has_changes: draft != published,
    is_first: published.games.is_empty(),
  }
}

fn obstacle(staff: Staff, db: State, next: Draw, held: Held, lines: [Text], now: Moment) -> Text? {
  proved require db.is_whole(next)
  proved require if held.games.is_empty() {
    identical(next, db.draft_for(staff)) and db.has_every_yes(next)
  }

  claim if result is none { db.may_publish(next) }

  // Nor is a good draft refused, whatever is held back from it or has already been played.
  spec is_timely = every number, game in next.games {
    now <= game.start or db.announced.draw.games.get(number)?.start == game.start
  }

  claim if clashes.is_safe(db.draft_for(staff))
      and db.may_publish(next)
      and is_timely
      and not lines.is_empty() {
    result is none
  }

  (published, draft) = (db.announced.draw, db.draft_for(staff))
  if not clashes.find(draft).is_empty() { return "Sort out the draft's clashes first." }
  if holding.passed_starts(published, next, now).first() is some(game) { return too_late(game) }

  if held.games.is_empty() {
    return if lines.is_empty() { "There's nothing new to publish." } else { none }
  }

  if lines.is_empty()
      or not clashes.find(next).is_empty()
      or not db.unagreed(staff, next).is_empty() {
    if held.lapsed.first() is some(number) and draft.games.get(number) is some(game) {
      return too_late(game)
    }

    return "This can't be published until every team that it affects has agreed."
  }

  none
}

fn too_late(game: Game) -> Text {
  "Game {game.number} would start at {rink_time.day_and_clock(game.start)}, which has passed."
}

// `seen` is the proposal that the organizer read, so she can't publish someone else's edits unread.
// `warned` is who she was told that it leaves without a game.
export mutation publish(
  staff: Staff,
  edit db: State,
  edit tx: Tx,
  seen: Seen<Draw>,
  warned: Seen<List<Entrant>>,
  is_confirmed: Bool,
  message: Message,
) {
  claim if succeeds {
    every who: Entrant {
      if is_stranded((old db).announced.draw, db.announced.draw, who) {
        is_confirmed and warned.value.has(who)
      }
    }
  }

  plan = preview(staff, db, tx.now)
  if plan.obstacle is some(reason) { fail calls.invalid(reason) }
  seen.check_unchanged(plan.proposal, "The draft or its answers have changed. Read it again first.")
  warned.check_unchanged(
    plan.stranded,
    "Who would be left without a game has changed. Check that first.",
  )
  if not is_confirmed and not plan.stranded.is_empty() {
    fail calls.invalid("Confirm who would be left without a game first.")
  }

  was = copy db.announced.draw
  db.save_published(staff, Draw { ..plan.proposal, results: was.results }, warned.value)
  news.announce(edit db, edit tx, news.of_draw(db, was, message, plan.changes + plan.warnings))
}

export mutation discard_changes(staff: Staff, edit db: State, seen: Seen<Draw>) {
  seen.check_unchanged(db.draft_for(staff))
  published = copy db.announced.draw
  db.save_draft(staff, published)
}

// An announcement that doesn't change the draw.
export mutation post(_: Staff, edit db: State, edit tx: Tx, message: Message) {
  if message.is_blank() {
    fail calls.invalid("Write something to announce.", field: "message")
  }

  news.announce(edit db, edit tx, news.of_draw(db, db.announced.draw, message, []))
}
