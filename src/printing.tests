// The draw and the brackets as they're printed, for the rink's wall.
import test_tabs { BrowserTab, css, open_tab }
import server/scenarios
import ../share/draw { Game, Side, Strip, Timing, at, strip_letter }
import ../share/rink_time
import ../share/tournament { Tournament }
import ./account { signed_in }
import ./drafting
import ./main { play }
import ./notice_board
import ./roads
import ./entries
import ./testing/steps { change, enter_score, give_start, publish_draft, set_timing, wait_until }

// Upright A4, inside margins of half an inch, in pixels.
const paper_width = 698

// Publishes three roads for these teams, without the hat.
fn publish_roads(teams: [Text], strips: Strip) -> scenarios.TestClient {
  organizer = signed_in("admin")
  organizer.send(Server.entries.add(teams.join("\n")))
  set_timing(organizer, Timing { strips })
  organizer.send(Server.drafting.lay_out(3, roads.hours(), none))
  publish_draft(organizer)
  organizer
}

fn on_paper(address: Str) -> BrowserTab {
  tab = open_tab(address)
  tab.resize(paper_width, 1_000)
  tab.set_printing(true)
  tab
}

fn twenty_four_teams() -> List<Text> {
  var teams = List.filled_by(24, i => "Team {i + 1}")
  (teams[12], teams[13]) = ("MacDonald", "MacDougall")
  teams
}

test "the printed draw says who plays, and on which strip" with scenarios, test_tabs {
  set_time_limit(2m)
  play(() => {
    _ = publish_roads(twenty_four_teams(), each(4, 6, 12))
    tab = on_paper("/")
    expect tab.texts(css("[aria-label='Game 7'] .name")) == ["MacDonald", "MacDougall"]
    expect not tab.overflows_horizontally(css(".name"))
    expect not tab.overflows_horizontally(css(".game-head"))
  })
}

test "a printed bracket has its final" with scenarios, test_tabs {
  set_time_limit(2m)
  play(() => {
    _ = publish_roads(twenty_four_teams(), 4)
    tab = on_paper("/brackets")
    final = tab.bounding_box(css(".game", showing: "A road · Final"))
    expect final.x + final.width <= F64(paper_width) and tab.count(css(".game")) == 23
  })
}

test "every game is whole on paper, whatever the strips, the names and the starts"
    with scenarios, test_tabs {
  set_time_limit(3m)
  play(() => {
    (team_count, strips) = each((5, 1), (12, 3), (24, 6), (64, 12))
    longest_names = List.filled_by(team_count, i => "{i}".pad_start(30, fill: 'W'))
    organizer = publish_roads(longest_names, strips)
    change(organizer, 1, typed => { typed.title = "W".repeat(24) })
    publish_draft(organizer)
    give_start(organizer, 1, at(9, 7))  // This staggers the starts.
    wait_until(at(11))
    enter_score(organizer, 1, 12, 10)

    shown = organizer.send(Server.notice_board.published())
    expect_whole(on_paper("/"), shown, shown.draw.in_order())
    for road in Set.of(shown.draw.in_order().map(game => Text(game.bracket))) {
      tab = on_paper("/brackets?bracket={road.replace(" ", "+")}")
      expect_whole(tab, shown, shown.draw.in_order().filter(game => game.bracket == road))
    }
  })
}

// A sheet may end anywhere, so each card has to say all that a team needs.
fn expect_whole(tab: BrowserTab, shown: Tournament, games: [Game]) {
  (numbers, cards) = (tab.texts(css(".game b")), tab.texts(css(".game")))
  expect cards.size == games.size
  for game in games {
    card = cards[numbers.find("Game {game.number}") else never]
    expect card.contains(rink_time.day_and_clock(game.start))
    expect card.contains("Strip {strip_letter(game.strip)}")
    expect Side.all.all(side => card.contains(shown.name_of(game.entrant(side))))
  }

  expect not tab.overflows_horizontally(css("html, main, main :is(div, article, p, span, a)"))
  boxes = tab.bounding_boxes(css(".game"))
  for i, box in boxes {
    expect 0.0 <= box.x and box.x + box.width <= F64(paper_width)
    expect not boxes[..i].any(other => other.overlaps(box))
  }
}
