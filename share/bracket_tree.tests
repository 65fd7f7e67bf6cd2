import ./draw { at, game }

test "a game sits between its feeders, and a bye starts a round later" {
  tree = arrange([
    game(1, at(9), 1, :team(1), :team(2)),
    game(2, at(9), 2, :team(3), :team(4)),
    game(3, at(12), 1, :winner_of(1), :team(5)),
    game(4, at(15), 1, :winner_of(3), :winner_of(2)),
    game(5, at(15), 2, :loser_of(3), :loser_of(2)),
  ])

  expect (tree.columns, tree.rows) == (3, 3)
  expect tree.nodes.map(node => (Int(node.game.number), node.column, node.row, node.parent))
    == [(1, 0, 0.0, 3), (3, 1, 0.0, 4), (2, 1, 1.0, 4), (4, 2, 0.5, none), (5, 2, 2.0, none)]
}
