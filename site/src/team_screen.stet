// One team's next game, what follows if it wins or loses, and its results.
import icons { Icon }
import ../../share/draw { Entrant, Game, Side, strip_letter }
import ../../share/outlook { Outlook, history_of, outlook_for }
import ../../share/fixture
import ../../share/paths
import ../../share/rink_time
import ../../share/team { Team, TeamId }
import ../../share/tournament { Tournament }
import ../../src/account
import ../../src/answering
import ../../src/notice_board
import ./game_card { GameCard, Stone, stage_of }
import ./layout { Layout }
import ./page_clock
import ./request_card { RequestCard }

view TeamScreen(id: TeamId) at "/teams/{id}" in Layout {
  live shown = await Server.notice_board.published()

  <main class="flow">
    if @shown.teams.get(id) is some(team) {
      <TeamReport shown={@shown} team={team}/>
    } else {
      <h1>"There's no such team."</h1>
      <a href="/teams">"See all the teams"</a>
    }
  </main>
}

// This needs an account, so a visitor gets the sign-in form.
view MyTeamScreen() at "/my-team" in Layout {
  live name = await Server.account.my_name()
  live me = await Server.account.me()
  live requests = await Server.answering.inbox()
  live shown = await Server.notice_board.published()

  <main class="flow">
    if @me.captain_of is some(id) and @shown.teams.get(id) is some(team) {
      <TeamReport shown={@shown} team={team}>
        for request in @requests key request.asked.question {
          <RequestCard shown={@shown} request={request}/>
        }
      </TeamReport>
    } else {
      <h1>"Welcome, {@name}"</h1>
      <div class="empty">
        if @me.is_organizer {
          <p>"You're an organizer of this tournament."</p>
          <a class="button primary" href="/organize">"Go to the draft"</a>
        } else {
          <p>
            "You aren't a team's captain yet. Ask the organizer to name you, and your games will show here."
          </p>
        }
      </div>
    }
  </main>
}

// `children` go under the heading.
view TeamReport(shown: Tournament, team: Team, children: view()) {
  live history = history_of(shown.draw, team.id)
  live wins = @history.count(played => played.1)

  <title>{team.name}</title>
  <header>
    <hgroup>
      <h1>{team.name}</h1>
      <p>
        if not team.club.is_blank() { "{team.club} · " }
        "Won {@wins}, lost {@history.size - @wins}"
      </p>
    </hgroup>
    <a class="button" href="/?team={team.id}">"Show in the draw"</a>
  </header>
  children()
  for game in shown.draw.in_order()
      if shown.draw.is_running_late(game.number) and paths.could_play(shown.draw, team.id, game) {
    <p class="verdict warning" role="status">
      <Icon name={icons.hourglass}/>
      <span>
        "Game {game.number} is running late until {rink_time.clock(shown.draw.end_of(game))}."
      </span>
    </p>
  }
  if outlook_for(shown.draw, team.id) is some(ahead) {
    <NextGames shown={shown} team={team.id} ahead={ahead}/>
  } else if @history.last() is some((last, has_won)) {
    <p class="empty">"{ending(last, has_won)}. Good curling!"</p>
  } else {
    <p class="empty">"No games have been announced for {team.name} yet."</p>
  }
  if not @history.is_empty() {
    <section>
      <h2>"Played"</h2>
      <div class="cards">
        for (game, _) in @history key game.number { <GameCard shown={shown} game={game} is_dated/> }
      </div>
    </section>
  }
}

view NextGames(shown: Tournament, team: TeamId, ahead: Outlook) {
  live next = ahead.next

  <div class="outlook">
    <article class="next" aria-label="Next game">
      <h2>"Next game" <span class="badge primary">{countdown(shown, @next)}</span></h2>
      <Appointment shown={shown} team={team} game={@next}/>
    </article>
    for has_won in [true, false] {
      winner = if has_won { ahead.side } else { ahead.side.other() }
      heading = if has_won { "After a win" } else { "After a loss" }
      <article class="then" class.won={has_won} aria-label={heading}>
        <h2><Icon name={icons.corner_down_right}/>{heading}</h2>
        if (if has_won { ahead.if_win } else { ahead.if_lose }) is some(game) {
          <Appointment
            shown={Tournament { ..shown, draw: shown.draw.supposing(@next, winner) }}
            team={team}
            game={game}
          />
          <p class="muted">
            "About {rink_time.span(game.start - shown.draw.end_of(@next))} of rest"
          </p>
        } else {
          <p class="ending">{ending(@next, has_won)}</p>
        }
      </article>
    }
  </div>
}

// When and where a team plays, and against whom.
view Appointment(shown: Tournament, team: TeamId, game: Game) {
  live side = if shown.draw.team_in(game.red) == team { Side.red } else { Side.yellow }

  <p class="time">
    <b>{rink_time.clock(game.start)}</b>
    " {rink_time.short_day(game.start)} · Strip {strip_letter(game.strip)}"
  </p>
  <p class="opponent">"v {opponent(shown, game.entrant(@side.other()))}"</p>
  <p class="muted details">
    <Stone side={@side}/>
    "Game {game.number}, {@side.name} stones"
    if not stage_of(game).is_empty() { " · {stage_of(game)}" }
  </p>
}

// While it's down to two teams, they're named.
fn opponent(shown: Tournament, entrant: Entrant) -> Text {
  name = shown.name_of(entrant)
  if shown.draw.team_in(entrant) is not none { return name }
  feeder = shown.draw.games.get(entrant.feeder()) else return name
  known = fixture.fixture_of(shown.draw, feeder) else return name
  "{name} ({shown.team_name(known.red)} or {shown.team_name(known.yellow)})"
}

fn countdown(shown: Tournament, game: Game) -> Text {
  wait = game.start - page_clock.now.round_down(1m)
  if wait >= 48h { return "In {wait / 24h} days" }
  if wait > 0s { return "In {rink_time.span(wait)}" }
  if page_clock.now < shown.draw.end_of(game) { "On the ice" } else { "Waiting for the result" }
}

// What it means for a team that this is its last game.
fn ending(last: Game, has_won: Bool) -> Text {
  if not last.title.trim().equals_no_case_ascii("final") { return "No more games" }
  place = if has_won { "Winners" } else { "Runners-up" }
  if last.bracket.is_empty() { place } else { "{place} of the {last.bracket}" }
}
