// Which of the draft's changes have to wait, while teams are being asked. Rule 15 is that one more
// yes never adds to them.
import ../share/clashes
import ../share/draw { Draw, Game, is_drawn_alike }
import ./agreement { Announced, Question }
import ./changes

// `lapsed` are those of `games` that wait for no answer, but whose start in the draft has passed.
pub data Held { games: List<Int>, lapsed: List<Int> }

// `unagreed` is the questions about the draft that have no yes.
pub fn find(
  told: Announced,
  draft: Draw,
  now: Moment,
  unagreed: [Question],
  is_agreed: fn(Question) -> Bool,
) -> Held {
  claim if result.games.is_empty() { unagreed.is_empty() }
  claim if unagreed.is_empty() and passed_starts(told.draw, draft, now).is_empty() {
    result.games.is_empty()
  }

  claim (every number in result.games { is_drawn_alike(told.draw.games, draft.games, number) })
    or every number: Int {
      result.games.has(number) or is_drawn_alike(told.draw.games, draft.games, number)
    }

  edits = Edits { told, draft, redrawn: changes.redrawn_games(told.draw, draft) }
  waiting = games_of(unagreed)
  passed = passed_starts(told.draw, draft, now).map(game => Int(game.number))
  var others = List<Int>()
  if (not waiting.is_empty() or not passed.is_empty()) and clashes.find(draft).is_empty() {
    others = edits.all_to_hold(waiting, passed, is_agreed)
  }

  games = with_whole_redraw(told.draw, draft, waiting + others)
  Held { games, lapsed: passed.filter(number => others.has(number) and not waiting.has(number)) }
}

// The games that `next` would give a start that has passed, soonest first.
pub fn passed_starts(published: Draw, next: Draw, now: Moment) -> List<Game> {
  next.in_order().filter(game => {
    game.start < now.round_down(1m) and published.games.get(game.number)?.start != game.start
  })
}

// If one of these games is redrawn, the rest of the redraw waits with it.
fn with_whole_redraw(published: Draw, draft: Draw, take numbers: List<Int>) -> List<Int> {
  claim result.is_empty() == numbers.is_empty()
  claim (every number in result { is_drawn_alike(published.games, draft.games, number) })
    or every number: Int {
      result.has(number) or is_drawn_alike(published.games, draft.games, number)
    }

  redrawn = changes.redrawn_games(published, draft)
  held = if numbers.any(number => redrawn.has(number)) { numbers + redrawn } else { numbers }
  in_order = Set.of(held).into_list().sorted()
  prove every number: Int { in_order.has(number) == held.has(number) }
  in_order
}

fn games_of(questions: [Question]) -> List<Int> {
  Set.of(questions.map(question => question.game)).into_list()
}

// A draft with no clash, and the published draw that it changes.
data Edits { told: read Announced, draft: read Draw, redrawn: List<Int> }

// The games that are waiting, those that `passed` unless they never needed a yes, and all that
// depend on them.
fn Edits.all_to_hold(
  self,
  waiting: [Int],
  passed: [Int],
  is_agreed: fn(Question) -> Bool,
) -> List<Int> {
  changed = changes.changed_games(@told.draw, @draft)
  if @redrawn.is_empty() and passed.is_empty() { return @hold(waiting, changed, is_agreed) }

  // What would go out with no yes at all always does, so only the rest may be held back.
  asked = games_of(agreement.questions(@told, @draft))
  unsure = @hold(asked, changed, _ => false).filter(number => changed.has(number))
  held = @hold(waiting + passed.filter(number => unsure.has(number)), unsure, is_agreed)
  if not @holds_redraw(held) { return held }

  // A redraw can decide whether two other games could share a team. So while it waits, an agreed
  // change has to work whichever yes comes next: the redraw's, or the other game's.
  unredrawn = @without(@redrawn)
  @with_knock_ons(held + clashing(unredrawn, unsure), unsure, [unredrawn, @draft])
}

// These games, and any of `optional` that would clash or lack a yes without them. The redraw is
// only among them if it has to be.
fn Edits.hold(self, first: [Int], optional: [Int], is_agreed: fn(Question) -> Bool) -> List<Int> {
  if not @holds_redraw(first) {
    held = @with_knock_ons(first, optional, [@draft])
    if @redrawn.is_empty() { return held }
    next = @without(held)
    if not @holds_redraw(held)
        and clashes.find(next).is_empty()
        and @lacking_a_yes(next, is_agreed).is_empty() {
      return held
    }
  }

  // Without the redraw, a game may have teams that weren't asked, or share one with another game.
  unredrawn = @without(@redrawn)
  unasked = @lacking_a_yes(unredrawn, is_agreed)
  held = @with_knock_ons(first + @redrawn + unasked, optional, [unredrawn])
  @with_knock_ons(held + clashing(@without(held), optional), optional, [unredrawn])
}

// Adds each of `optional` that would clash with a game that stays as it's published, and so on. It
// has to work with who plays whom in each of `versions`.
fn Edits.with_knock_ons(self, first: [Int], optional: [Int], versions: [Draw]) -> List<Int> {
  var held = Set.of(first), going = Set.of(optional.filter(number => not held.has(number)))
  var staying = @told.draw.games.keys().filter(number => {
    held.has(number) or @draft.games.get(number) == @told.draw.games.get(number)
  })

  while not going.is_empty() and staying.pop() is some(number) {
    for version in versions {
      if changes.is_redrawn(@told.draw, version, number) { continue }
      for rival in clashes.rivals_of(version.reverting([number], @told.draw), number) {
        if going.swap_remove(rival) {
          held.add(rival)
          staying.push(rival)
        }
      }
    }
  }

  held.into_list()
}

fn Edits.holds_redraw(self, held: [Int]) -> Bool { @redrawn.any(number => held.has(number)) }

fn Edits.without(self, held: [Int]) -> Draw { @draft.reverting(held, @told.draw) }

fn Edits.lacking_a_yes(self, next: Draw, is_agreed: fn(Question) -> Bool) -> List<Int> {
  games_of(agreement.questions(@told, next).filter(question => not is_agreed(question)))
}

// Those of `numbers` that are in a clash.
fn clashing(next: Draw, numbers: [Int]) -> List<Int> {
  clashes.find(next).flat_map(clash => clash.games()).filter(number => numbers.has(number))
}
