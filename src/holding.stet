// Which of the draft's changes have to wait, while teams are being asked. A comment that begins
// with a name, such as "Knock-ons", marks where that rule under "Holding back" in NOTES.md is kept.
import ../share/clashes
import ../share/draw { Draw, Game, is_drawn_alike }
import ./agreement { Announced, Question }
import ./changes

// `lapsed` are those of `games` that wait for no answer, but whose start in the draft has passed.
pub data Held { games: List<Int>, lapsed: List<Int> }

pub fn find(told: Announced, draft: Draw, now: Moment, has_agreed: fn(Question) -> Bool) -> Held {
  spec has_every_yes = every question: Question {
    if agreement.is_needed(told, draft, question) { has_agreed(question) }
  }

  claim if result.games.is_empty() { has_every_yes }
  claim if has_every_yes and passed_starts(told.draw, draft, now).is_empty() {
    result.games.is_empty()
  }

  claim (every number in result.games { is_drawn_alike(told.draw.games, draft.games, number) })
    or every number: Int {
      result.games.has(number) or is_drawn_alike(told.draw.games, draft.games, number)
    }

  waiting = lacking_a_yes(told, draft, has_agreed)
  passed = passed_starts(told.draw, draft, now).map(game => Int(game.number))
  if waiting.is_empty() and passed.is_empty() { return Held { games: [], lapsed: [] } }

  // Waiting: a game that lacks a yes is held back.
  var hold = Hold(told, draft)
  hold.add(waiting)
  prove waiting.is_empty() or (hold.has(waiting[0]) and draft.games.has(waiting[0]))

  // Refusals: publishing.stet refuses a draft with a clash, so there's no more to work out.
  if not clashes.find(draft).is_empty() { return Held { games: hold.games(), lapsed: [] } }

  // Rule 15: what would go out with no yes at all always does, so only the rest may wait. With no
  // redraw and no passed start, a yes only shortens the knock-ons, so that needs no working out.
  if not hold.redrawn.is_empty() or not passed.is_empty() {
    hold.may_wait = changes_that_depend_on_a_yes(told, draft)
  }

  // Passed starts: one that depends on a yes is held back, and any other is left to be refused.
  hold.add(passed.filter(number => hold.may_wait.has(number)))

  // Whole redraw, and knock-ons.
  hold.add_dependents(has_agreed)

  // Either way, which is the other half of rule 15.
  if hold.has_redraw() { hold.add_what_a_later_yes_could_stop() }

  games = hold.games()
  Held { games, lapsed: passed.filter(number => games.has(number) and not waiting.has(number)) }
}

// The games that `next` would give a start that has passed, soonest first.
pub fn passed_starts(published: Draw, next: Draw, now: Moment) -> List<Game> {
  next.in_order().filter(game => {
    game.start < now.round_down(1m) and published.games.get(game.number)?.start != game.start
  })
}

// The games in `next` that need a yes, and don't have it.
fn lacking_a_yes(told: Announced, next: Draw, has_agreed: fn(Question) -> Bool) -> List<Int> {
  claim every number in result { next.games.has(number) }
  claim result.is_empty() == every question: Question {
    if agreement.is_needed(told, next, question) { has_agreed(question) }
  }

  unagreed = agreement.questions(told, next).filter(question => not has_agreed(question))
  Set.of(unagreed.map(question => question.game)).into_list()
}

// ## The steps

// The changed games that would be held back if nobody had said yes.
fn changes_that_depend_on_a_yes(told: Announced, draft: Draw) -> List<Int> {
  var hold = Hold(told, draft)
  hold.add(lacking_a_yes(told, draft, _ => false))
  hold.add_dependents(_ => false)
  hold.may_wait.filter(number => hold.has(number))
}

// Holds back whatever would clash, or lack a yes, without what's held already.
fn Hold.add_dependents(edit self, has_agreed: fn(Question) -> Bool) {
  claim @only_adds_to(old self)

  // Whole redraw: it goes out if it has every yes, and works without the knock-ons.
  if not @has_redraw() {
    var trial = copy self
    trial.add_knock_ons(:as_drafted)
    if trial.lets_any_redraw_out(has_agreed) {
      @held = trial.held
      return
    }

    @held.add(:redraw)
  }

  // Knock-ons: without the redraw, a game may have teams that weren't asked.
  @add(lacking_a_yes(@told, @without_redraw(), has_agreed))
  @add_knock_ons(:without_redraw)

  // It may also share a team with another game that's changed.
  @add_clashing_in(@going_out())
  @add_knock_ons(:without_redraw)
}

fn Hold.lets_any_redraw_out(self, has_agreed: fn(Question) -> Bool) -> Bool {
  if @redrawn.is_empty() { return true }
  if @has_redraw() { return false }
  next = @going_out()
  clashes.find(next).is_empty() and lacking_a_yes(@told, next, has_agreed).is_empty()
}

// Either way: a redraw can decide whether two other games could share a team. So while it waits, an
// agreed change has to work whichever yes comes next: the redraw's, or the other game's.
fn Hold.add_what_a_later_yes_could_stop(edit self) {
  claim @only_adds_to(old self)

  @add_clashing_in(@without_redraw())
  @add_knock_ons(:either_way)
}

// Who is taken to play in which game, when looking for clashes.
type Entrants = as_drafted | without_redraw | either_way

// Knock-ons: holds back each change that would clash with a game that stays as it's published. That
// game then stays too, and so on.
fn Hold.add_knock_ons(edit self, entrants: Entrants) {
  claim @only_adds_to(old self)

  drafts: List<Draw> = match entrants {
    :as_drafted => [@draft]
    :without_redraw => [@without_redraw()]
    :either_way => [@without_redraw(), @draft]
  }

  published = @told.draw
  var going = Set.of(@may_wait.filter(number => not @has(number)))
  var staying = published.games.keys().filter(number => {
    @has(number) or @draft.games.get(number) == published.games.get(number)
  })

  while not going.is_empty() and staying.pop() is some(number) {
    for draft in drafts {
      if changes.is_redrawn(published, draft, number) { continue }
      for rival in clashes.rivals_of(draft.reverting([number], published), number) {
        if going.swap_remove(rival) {
          @add([rival])
          staying.push(rival)
        }
      }
    }
  }
}

fn Hold.add_clashing_in(edit self, next: Draw) {
  clashing = clashes.find(next).flat_map(clash => clash.games())
  @add(clashing.filter(number => @may_wait.has(number)))
}

// ## What's held so far

// Whole redraw: all of its games are one change, so no step can hold back just some of them.
type Change = redraw | game(Int)

data Hold {
  told: read Announced,
  draft: read Draw,
  redrawn: List<Int>,
  may_wait: List<Int>,  // the changed games that may be held back for a clash or a passed start
  held: Set<Change> = Set(),
}

fn Hold.new(told: Announced, draft: Draw) -> Hold {
  from told, draft

  redrawn = changes.redrawn_games(told.draw, draft)
  Hold { told, draft, redrawn, may_wait: changes.changed_games(told.draw, draft) }
}

fn Hold.change_to(self, number: Int) -> Change {
  if @redrawn.has(number) { :redraw } else { :game(number) }
}

fn Hold.add(edit self, numbers: [Int]) {
  claim every number in numbers { @has(number) }
  claim @only_adds_to(old self)

  for number in numbers { @held.add(@change_to(number)) }
}

spec fn Hold.only_adds_to(self, earlier: Hold) -> Bool {
  identical(self, Hold { ..earlier, held: @held })
    and every number: Int { @has(number) or not earlier.has(number) }
}

fn Hold.has(self, number: Int) -> Bool { @held.has(@change_to(number)) }

fn Hold.has_redraw(self) -> Bool { @held.has(:redraw) }

fn Hold.games(self) -> List<Int> {
  claim every number: Int {
    result.has(number)
      == (@has(number) and (@told.draw.games.has(number) or @draft.games.has(number)))
  }

  numbers = Set.of(@told.draw.games.keys() + @draft.games.keys()).into_list()
  numbers.filter(number => @has(number)).sorted()
}

fn Hold.going_out(self) -> Draw { @draft.reverting(@games(), @told.draw) }

fn Hold.without_redraw(self) -> Draw { @draft.reverting(@redrawn, @told.draw) }
