// A key that's pressed once too often. The games are those of `published_seven`.
import test_tabs { BrowserTab, css }
import server/scenarios { TestClient }
import ../share/draw { at }
import ./main { play }
import ./testing/readings { Sent, draft_of, public_draw, sent_by }
import ./testing/steps { cancel, enter_score, give_walkover, wait_for_mail, wait_until }
import ./testing/tournaments { published_seven }

test "pressing a key twice on Correct leaves an early walkover as it was"
    with scenarios, test_tabs {
  play(() => {
    (organizer, key) = (published_seven(), each("enter", "space"))
    wait_until(at(10, 30))
    give_walkover(organizer, 3, :yellow)
    tab = organizer.open_tab("/organize/results")
    wait_for_mail()
    sent = sent_by(() => {
      tab.press_in("Result of game 3", key)
      tab.press(key)
    })

    expect sent == Sent {} and public_draw().team_in(:winner_of(3)) == 6
    expect tab.count(css("dialog")) == 1
  })
}

// Opens a dialog with one press too many, and checks that this chose nothing for her.
fn press_twice(organizer: TestClient, tab: BrowserTab, opener: Str, key: Str) {
  before = (public_draw(), draft_of(organizer))
  tab.press_in(opener, key)
  expect tab.count(css("dialog")) == 1
  ticked = tab.count(css("dialog input:checked"))
  tab.press(key)
  scenarios.wait(5s)
  expect (public_draw(), draft_of(organizer)) == before
  expect tab.count(css("dialog input:checked")) <= ticked
}

// The Results screen, on which game 3 has or hasn't started, and has each kind of result or none.
fn any_third_game(organizer: TestClient) -> BrowserTab {
  is_started = each(false, true)
  wait_until(if is_started { at(12) } else { at(10, 30) })
  match each(0..4) {
    0 => give_walkover(organizer, 3, :red)
    1 => give_walkover(organizer, 3, :yellow)
    2 if is_started => enter_score(organizer, 3, 4, 7)
    else => {}
  }

  organizer.open_tab("/organize/results")
}

test "a second press does nothing in a result's dialog, even with a score that was typed and left"
    with scenarios, test_tabs {
  set_time_limit(2m)
  play(() => {
    organizer = published_seven()
    tab = any_third_game(organizer)
    tab.click("Result of game 3")
    if tab.is_visible("Save score") {
      tab.type("Elgin", "9")
      tab.type("Forfar", "2")
    }

    tab.reload()
    press_twice(organizer, tab, "Result of game 3", each("enter", "space"))
    expect tab.texts(css("dialog h2")) == ["Game 3"]
  })
}

test "the Tab key reaches every button in a result's dialog" with scenarios, test_tabs {
  set_time_limit(2m)
  play(() => {
    tab = any_third_game(published_seven())
    tab.press_in("Result of game 3", "enter")
    var reached = Set<Text>()
    for _ in 0..10 {
      for label in tab.texts(css("dialog button:focus")) { reached.add(label) }
      tab.press("tab")
    }

    expect reached == Set.of(tab.texts(css("dialog button"))) and reached.has("Walkover to Forfar")
  })
}

test "a second press in the draft's dialogs changes nothing and confirms nothing"
    with scenarios, test_tabs {
  set_time_limit(2m)
  play(() => {
    organizer = published_seven()
    cancel(organizer, 7)
    opener = each(
      "Add game",
      "Edit game 3",
      "Shift the games at Sat 6 Mar, 14:00",
      "Discard changes",
      "Publish…",
    )

    press_twice(organizer, organizer.open_tab("/organize"), opener, each("enter", "space"))
  })
}
