// One game, as it's shown on the board and wherever else it comes up.
import ../../share/draw { Draw, Entrant, Game, Side, strip_letter }
import ../../share/rink_time
import ../../share/tournament { Tournament }
import ./page_clock

// `children` go along the bottom. Away from the board, a card `is_dated` with its time and strip.
// On paper, every card has its time.
pub view GameCard(
  shown: Tournament,
  game: Game,
  is_dated: Bool = false,
  links_teams: Bool = false,
  children: view(),
  ...article,
) {
  <article
    class="game tint-{tint_of(shown.draw, game.bracket)}"
    aria-label="Game {game.number}"
    ...
  >
    <div class="game-head">
      <b>"Game {game.number}"</b>
      <span class="stage">{stage_of(game)}</span>
      if not is_dated { <StripName game={game}/> }
    </div>
    if is_dated {
      <div class="game-head">
        <span class="when">{rink_time.day_and_clock(game.start)}</span>
        <StripName game={game}/>
      </div>
    } else {
      <span class="when on-paper">{rink_time.day_and_clock(game.start)}</span>
    }
    for side in Side.all {
      <SideLine shown={shown} game={game} side={side} links_team={links_teams}/>
    }
    <div class="game-foot">
      <span class="onward">{onward(shown.draw, game)}</span>
      if shown.draw.is_running_late(game.number) {
        <span class="status warning">
          "Running late until {rink_time.clock(shown.draw.end_of(game))}"
        </span>
      } else if is_on_ice(shown.draw, game) {
        <span class="status success">"On the ice"</span>
      }
      children()
    </div>
  </article>
}

view StripName(game: Game) {
  <span class="strip">"Strip {strip_letter(game.strip)}"</span>
}

fn is_on_ice(draw: Draw, game: Game) -> Bool {
  game.start <= page_clock.now < draw.end_of(game) and not draw.is_played(game.number)
}

view SideLine(shown: Tournament, game: Game, side: Side, links_team: Bool) {
  live entrant = game.entrant(side)
  live result = shown.draw.results.get(game.number)

  <p class="entrant" class.beaten={@result?.winner == side.other()}>
    <Stone side={side}/>
    match shown.draw.team_in(@entrant) {
      some(id) if links_team => <a class="name" href="/teams/{id}">{shown.team_name(id)}</a>
      some(id) => <span class="name">{shown.team_name(id)}</span>
      none => <span class="name undecided">{shown.as_drawn(@entrant)}</span>
    }
    if @result?.score is some(score) {
      <span class="shots">"{score.shots(side)}"</span>
    } else if @result?.winner == side {
      <abbr class="shots" title="Walkover">"w/o"</abbr>
    }
  </p>
}

pub view Stone(side: Side) {
  <svg class="stone {side.name}" viewBox="0 0 20 16" aria-hidden="true">
    <path class="handle" d="M6 7V3.5q0-1.5 1.5-1.5h6"/>
    <rect class="cap" x="4.5" y="5" width="11" height="3" rx="1.5"/>
    <rect class="granite" x="1" y="7" width="18" height="8" rx="4"/>
  </svg>
}

pub fn stage_of(game: Game) -> Text {
  [game.bracket[..], game.title[..]].filter(word => not word.is_blank()).join(" · ")
}

// Where the teams go next, as in "Winner to 9 · Loser to 13".
fn onward(draw: Draw, game: Game) -> Text {
  ways = [("Winner", Entrant.winner_of(game.number)), ("Loser", Entrant.loser_of(game.number))]
  ways
    .filter_map(
      ((who, entrant)) => draw.games_for(entrant).first().map(next => "{who} to {next.number}")
    )
    .join(" · ")
}

// The brackets' names, in the order of their first games.
pub fn brackets_of(draw: Draw) -> List<Text> {
  by_number = draw.games.values().sorted_by(game => game.number)
  Set.of(by_number.map(game => Text(game.bracket))).into_list()
}

// Each bracket has one of four colors.
pub fn tint_of(draw: Draw, bracket: Str) -> Int {
  (brackets_of(draw).find_where(name => name == bracket) else 0) % 4 + 1
}
