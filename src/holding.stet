// Which of the draft's changes have to wait, while teams are being asked.
import ../share/draw { Draw, is_drawn_alike }
import ./agreement { Question }
import ./changes

// The games that are waiting for a yes. If one is redrawn, the rest of the redraw waits with it.
pub fn games_to_hold(published: Draw, draft: Draw, unagreed: [Question]) -> List<Int> {
  claim result.is_empty() == unagreed.is_empty()
  claim (every number in result { is_drawn_alike(published.games, draft.games, number) })
    or every number: Int {
      result.has(number) or is_drawn_alike(published.games, draft.games, number)
    }

  waiting = unagreed.map(question => question.game)
  redrawn = changes.redrawn_games(published, draft)
  held = if waiting.any(number => redrawn.has(number)) { waiting + redrawn } else { waiting }
  in_order = Set.of(held).into_list().sorted()
  prove every number: Int { in_order.has(number) == held.has(number) }
  in_order
}
