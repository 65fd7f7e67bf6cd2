// The published draw, which is the first thing that anyone sees.
import icons { Icon }
import ../../share/draw { Draw }
import ../../share/paths
import ../../share/rink_time
import ../../share/team { TeamId }
import ../../share/tournament { Tournament }
import ../../src/account
import ../../src/notice_board
import ./game_card { GameCard }
import ./ice_board { IceBoard }
import ./layout { Layout }

// `team` picks out the games that one team has played or could play.
view DrawScreen(edit team: TeamId? = none) at "/" in Layout {
  live shown = await Server.notice_board.published()
  live notice = await Server.notice_board.latest_news()
  live past = await Server.notice_board.past_tournaments()
  live me = await Server.account.me()

  <title>{@shown.heading.name}</title>
  <main class="flow">
    <Banner shown={@shown}>
      <div class="row">
        if not @shown.draw.games.is_empty() { <TeamPicker shown={@shown} team={edit @team}/> }
        if 0 < @shown.draw.results.size < @shown.draw.games.size {
          <a class="button" href="#now">"Skip played games"</a>
        }
      </div>
    </Banner>
    if @notice is some(notice) {
      <a class="latest" href="/news">
        <Icon name={icons.megaphone}/>
        <span>
          {if notice.message.is_blank() { notice.changes.join(" ") } else { notice.message }}
        </span>
        <small>{rink_time.day_and_clock(notice.at)}</small>
      </a>
    }
    if @shown.draw.games.is_empty() {
      <div class="empty">
        <p>"The draw hasn't been published yet."</p>
        if @me.is_organizer { <a class="button primary" href="/organize">"Draft it"</a> }
      </div>
    }
    <IceBoard draw={@shown.draw} joins_starts>
      view game(next) {
        <GameCard
          shown={@shown}
          game={next}
          links_teams
          class.elsewhere={@team is some(id) and not paths.could_play(@shown.draw, id, next)}
        />
      }
    </IceBoard>
    if not @past.is_empty() {
      <section>
        <h2>"Past tournaments"</h2>
        <ul class="list">
          for listed in @past {
            <li>
              <div>
                <a href="/past/{listed.id}">{listed.name}</a>
                <small>{listed.began.map(rink_time.day) else ""}</small>
              </div>
            </li>
          }
        </ul>
      </section>
    }
  </main>
}

pub view Banner(shown: Tournament, children: view()) {
  live facts = [shown.heading.venue[..], dates_of(shown.draw)[..]]
    .filter(fact => not fact.is_blank())
    .join(" · ")

  <div class="banner">
    <hgroup><h1>{shown.heading.name}</h1><p>{@facts}</p></hgroup>
    children()
  </div>
}

fn dates_of(draw: Draw) -> Text {
  starts = draw.games.values().map(game => game.start)
  first = rink_time.short_day(starts.min() else return "")
  last = rink_time.short_day(starts.max() else return "")
  if first == last { first } else { "{first} to {last}" }
}

view TeamPicker(shown: Tournament, edit team: TeamId?) {
  <select aria-label="Follow a team" value={edit @team}>
    <option value="">"Follow a team…"</option>
    for next in shown.teams_by_name() { <option value="{next.id}">{next.name}</option> }
  </select>
}
