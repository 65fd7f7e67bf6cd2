// The draw and the results of a tournament that has been closed.
import ../../src/notice_board
import ./draw_screen { Banner }
import ./game_card { GameCard }
import ./ice_board { IceBoard }
import ./layout { Layout }

view PastScreen(id: Text) at "/past/{id}" in Layout {
  live shown = await Server.notice_board.past_tournament(id)

  <title>{@shown.heading.name}</title>
  <main class="flow">
    <Banner shown={@shown}><span class="badge">"Finished"</span></Banner>
    <IceBoard draw={@shown.draw} joins_starts>
      view game(played) { <GameCard shown={@shown} game={played}/> }
    </IceBoard>
  </main>
}
