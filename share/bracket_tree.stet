// Arranges one bracket's games as a tree, with each winner going on to the right.
import ./draw { Game }

// `row` may fall between two rows. `parent` is the number of the game that the winner goes on to.
pub data Node { game: Game, column: Int, row: F64, parent: Int? }
pub data Tree { nodes: List<Node> = [], columns: Int = 0, rows: Int = 0 }

pub fn arrange(games: [Game]) -> Tree {
  var tree = Tree {}
  for game in games {
    if parent_of(games, game) is none { _ = place(edit tree, games, game, 0) }
  }

  // The columns were counted back from the final, so that a bye starts in a later round.
  for edit node in tree.nodes { node.column = tree.columns - 1 - node.column }
  tree
}

fn parent_of(games: [Game], game: Game) -> Int? {
  winner = draw.Entrant.winner_of(game.number)
  games
    .first_where(later => later.red == winner or later.yellow == winner)
    .map(later => Int(later.number))
}

// Adds a game and all that lead to it, and returns its row.
// allow(deep-input): each call goes back a game, and a draw has at most `max_games`.
// allow(may-not-terminate): a game's feeders have lower numbers than it does.
fn place(edit tree: Tree, games: [Game], game: Game, depth: Int) -> F64 {
  var rows = List<F64>()
  for entrant in [game.red, game.yellow] {
    :winner_of(number) = entrant else continue
    feeder = games.first_where(earlier => earlier.number == number) else continue
    if parent_of(games, feeder) == game.number {
      rows.push(place(edit tree, games, feeder, depth + 1))
    }
  }

  if rows.is_empty() {
    rows.push(F64(tree.rows))
    tree.rows += 1
  }

  row = rows.sum() / F64(rows.size)
  tree.columns = max(tree.columns, depth + 1)
  tree.nodes.push(Node { game, column: depth, row, parent: parent_of(games, game) })
  row
}
