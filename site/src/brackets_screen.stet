// The published draw as trees, a bracket at a time.
import widgets/tabs
import ../../share/bracket_tree { Node, Tree }
import ../../share/draw { Draw, Game }
import ../../share/tournament { Tournament }
import ../../src/notice_board
import ./game_card { GameCard, brackets_of }
import ./layout { Layout }

// These are in rem. A cell is a card and the gap after it.
const card_width = 15.0
const cell_width = 17.5
const row_gap = 0.75

// A game that's running late says so on a line of its own, and every card grows to match.
fn card_height_for(draw: Draw, games: [Game]) -> F64 {
  if games.any(game => draw.is_running_late(game.number)) { 9.0 } else { 7.75 }
}

view BracketsScreen(edit bracket: Text = "") at "/brackets" in Layout {
  live shown = await Server.notice_board.published()
  live names = brackets_of(@shown.draw)
  live chosen = if @names.has(@bracket) { @bracket } else { @names.first() else "" }

  <title>"Brackets"</title>
  <main class="flow">
    <h1>"Brackets"</h1>
    if @names.is_empty() {
      <p class="empty">"The draw hasn't been published yet."</p>
    } else {
      <tabs.Tabs
        id="brackets"
        aria-label="Brackets"
        items={@names}
        selected={@chosen}
        on.select={@bracket = value}
      >
        view label(name) {
          {if name.is_empty() { "Games" } else { name }}
        }
      </tabs.Tabs>
      <tabs.Panel id="brackets"><Bracket shown={@shown} name={@chosen}/></tabs.Panel>
    }
  </main>
}

view Bracket(shown: Tournament, name: Str) {
  live games = shown.draw.in_order().filter(game => game.bracket == name)
  live tree = bracket_tree.arrange(@games)
  live width = F64(@tree.columns - 1) * cell_width + card_width
  live card_height = card_height_for(shown.draw, @games)
  live height = F64(@tree.rows) * (@card_height + row_gap) - row_gap

  // In a pool, no game leads to another, so there's no tree to draw.
  if @tree.columns == 1 {
    <div class="cards">
      for game in @games {
        <GameCard shown={shown} game={game} is_dated links_teams/>
      }
    </div>
  } else {
    <div class="scroller">
      <div class="tree" style.--width="{@width}rem" style.--height="{@height}rem">
        <svg viewBox="0 0 {@width} {@height}" aria-hidden="true">
          <path d={connectors(@tree, @card_height)}/>
        </svg>
        for node in @tree.nodes key node.game.number {
          <div
            class="node"
            style.order="{node.game.number}"
            style.left="{left_of(node)}rem"
            style.top="{top_of(node, @card_height)}rem"
            style.--width="{card_width}rem"
            style.--height="{@card_height}rem"
          >
            <GameCard shown={shown} game={node.game} is_dated links_teams/>
          </div>
        }
      </div>
    </div>
  }
}

fn left_of(node: Node) -> F64 { F64(node.column) * cell_width }
fn top_of(node: Node, card_height: F64) -> F64 { node.row * (card_height + row_gap) }

// An elbow from each game's right edge to the left edge of the one that its winner plays.
fn connectors(tree: Tree, card_height: F64) -> Text {
  elbows = tree.nodes.filter_map(node => {
    parent = try tree.nodes.first_where(it => it.game.number == node.parent)
    (from_x, to_x) = (left_of(node) + card_width, left_of(parent))
    from_y = top_of(node, card_height) + card_height / 2.0
    to_y = top_of(parent, card_height) + card_height / 2.0
    some("M{from_x} {from_y}H{(from_x + to_x) / 2.0}V{to_y}H{to_x}")
  })

  elbows.join(" ")
}
