// The draw and the brackets as they're printed, for the rink's wall.
import calls
import test_tabs { BrowserTab, css, open_tab }
import server/scenarios
import ../share/draw { Strip, Timing }
import ./account { signed_in }
import ./drafting { Settings }
import ./main { play }
import ./publishing { publish_draft }
import ./roads
import ./entries

// Upright A4, inside margins of half an inch, in pixels.
const paper_width = 698

// Publishes three roads for these teams, without the hat.
fn publish_roads(teams: [Text], strips: Strip) -> scenarios.TestClient {
  organizer = signed_in("admin")
  organizer.send(Server.entries.add(teams.join("\n")))
  saved = organizer.send(Server.drafting.settings())
  wider = Settings { ..saved, timing: Timing { strips } }
  _ = organizer.send(Server.drafting.save_settings(calls.Edit.of(saved, wider)))
  organizer.send(Server.drafting.lay_out(3, roads.hours(), none))
  publish_draft(organizer)
  organizer
}

fn on_paper(address: Str) -> BrowserTab {
  tab = open_tab(address)
  tab.resize(paper_width, 1_000)
  tab.set_printing(true)
  tab
}

fn twenty_four_teams() -> List<Text> {
  var teams = List.filled_by(24, i => "Team {i + 1}")
  (teams[12], teams[13]) = ("MacDonald", "MacDougall")
  teams
}

test "the printed draw says who plays, and on which strip" with scenarios, test_tabs {
  set_time_limit(2m)
  play(() => {
    _ = publish_roads(twenty_four_teams(), each(4, 6, 12))
    tab = on_paper("/")
    expect tab.texts(css("[aria-label='Game 7'] .name")) == ["MacDonald", "MacDougall"]
    expect not tab.overflows_horizontally(css(".name"))
    expect not tab.overflows_horizontally(css(".game-head"))
  })
}

test "a printed bracket has its final" with scenarios, test_tabs {
  set_time_limit(2m)
  play(() => {
    _ = publish_roads(twenty_four_teams(), 4)
    tab = on_paper("/brackets")
    final = tab.bounding_box(css(".game", showing: "A road · Final"))
    expect final.x + final.width <= F64(paper_width) and tab.count(css(".game")) == 23
  })
}
