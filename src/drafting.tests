import test_tabs { css }
import time
import server/scenarios
import ../share/draw { at, game }
import ../share/paths
import ./account { signed_in }
import ./main { play }
import ./roads
import ./entries
import ./testing/readings { desk_of, draft_of, in_draft }
import ./testing/steps { add, cancel, change, move }
import ./testing/tournaments { drafted }

test "each clash says how it could come about" with scenarios {
  play(() => {
    organizer = drafted()
    organizer.send(Server.entries.add("Elder\nFerguson"))
    expect desk_of(organizer).clashes.is_empty()

    add(organizer, game(5, at(16, 30), 1, :winner_of(4), :team(5)))
    add(organizer, game(6, at(18, 45), 2, :team(6), :team(3)))
    expect desk_of(organizer).clashes == [
      "If Craik lose game 2 and win game 4, they are in games 5 and 6 with 15 min of rest, and need 30 min.",
    ]

    change(organizer, 6, typed => { typed.yellow = "team-5" })
    move(organizer, 6, at(17))
    expect desk_of(organizer).clashes == ["Elder are in games 5 and 6 at once."]
    change(organizer, 6, typed => { (typed.strip, typed.yellow) = (1, "team-6") })
    expect desk_of(organizer).clashes
      == ["Ferguson are on both sides of game 6.", "Games 5 and 6 overlap on strip A."]
  })
}

test "a game can't name what isn't there, or wait for itself" with scenarios {
  play(() => {
    organizer = drafted()
    for (code, reason) in [
      ("", "Choose who plays on each side."),
      ("team-9", "That team has been removed."),
      ("loser-9", "Game 9 has been removed."),
      ("winner-3", "A game can only take its teams from games with lower numbers."),
    ] {
      expect change(organizer, 3, typed => { typed.red = code }) fails e and e.message == reason
    }
  })
}

test "a game's time has to exist, in a likely year" with scenarios {
  play(() => {
    organizer = drafted()
    for (date, reason) in [
      ("2027-03-28", "The clocks go forward that night, so there's no such time."),
      ("0000-01-01", "Check the year. Games have to be between 2000 and 2099."),
      ("9999-12-31", "Check the year. Games have to be between 2000 and 2099."),
    ] {
      (day, night) = (time.Date.parse(date) else never, time.TimeOfDay.of(1, 30, 0) else never)
      expect change(organizer, 3, typed => { (typed.date, typed.time) = (day, night) }) fails e
        and e.message == reason
    }
  })
}

test "a game or a team stays while another game needs it" with scenarios {
  play(() => {
    organizer = drafted()
    expect cancel(organizer, 1) fails e
      and e.message == "Game 3 takes a team from this one, so change that first."
    aitken = organizer.send(Server.entries.list())[0]
    expect organizer.send(Server.entries.remove(Seen.of(aitken))) fails e
      and e.message == "They're drawn in game 1. Take them out of the draw first."
  })
}

test "a game that has changed isn't edited or removed from a screen that's behind" with scenarios {
  play(() => {
    organizer = drafted()
    seen = in_draft(organizer, 4)
    move(organizer, 4, at(15))
    stale = Edit.of(GameForm(seen), GameForm { ..GameForm(seen), strip: 3 })
    expect organizer.send(Server.drafting.update_game(4, stale)) fails _
    expect organizer.send(Server.drafting.remove_game(Seen.of(seen))) fails e
      and e.code == "changed_elsewhere"
    expect in_draft(organizer, 4) == Game { ..seen, start: at(15) }
  })
}

test "a hat changes who meets whom, and leaves nobody out" with scenarios {
  play(() => {
    organizer = signed_in("admin")
    organizer.send(Server.entries.add(List.filled_by(16, i => "Team {i}").join("\n")))
    organizer.send(Server.drafting.lay_out(1, roads.hours(), 7))
    drawn = paths.named_teams(draft_of(organizer))
    expect drawn != drawn.sorted() and drawn.sorted() == List.filled_by(16, i => i + 1)
  })
}

test "two organizers who both add a delay only add it once" with scenarios {
  play(() => {
    organizer = drafted()
    delay = Server.drafting.shift(Seen.of([in_draft(organizer, 3)]), 20, false)
    organizer.send(delay)
    expect organizer.send(delay) fails e and e.code == "changed_elsewhere"
    expect in_draft(organizer, 3).start == at(14, 20)
  })
}

// ## Through the page

test "the organizer adds a game, sees its clash, and sorts that out" with scenarios, test_tabs {
  play(() => {
    tab = drafted().open_tab("/organize")
    tab.click("Add a game on strip C, Sat 6 Mar, 14:00")
    tab.type("Red stones", "Loser of game 3")
    tab.type("Yellow stones", "Winner of game 4")
    tab.type("Time", "16:15")
    tab.type("Title", "Play-off")
    tab.click("Add to draft")
    expect tab.texts(css(".clashes li")) == [
      "If Aitken win game 1 and lose game 3, they are in games 3 and 5 with 15 min of rest, and need 30 min.",
      "If Baird lose game 1 and win game 4, they are in games 4 and 5 with 15 min of rest, and need 30 min.",
    ]
    expect tab.texts(css(".clashing b")) == ["Game 3", "Game 4", "Game 5"]

    tab.click("Edit game 5")
    tab.type("Time", "16:30")
    tab.click("Save to draft")
    expect tab.has_text(css(".verdict"), "No clashes.")
    expect tab.texts(css(".session h3")) == ["09:00", "14:00", "16:30"]
    expect tab.texts(css(".slot:nth-child(4) .name")) == ["Loser of game 3", "Winner of game 4"]
    expect tab.texts(css(".onward"))[..4]
      == ["Winner to 3 · Loser to 4", "Winner to 3 · Loser to 4", "Loser to 5", "Winner to 5"]

    tab.click("Edit game 5")
    tab.click("Remove game")
    tab.click("Remove")
    expect tab.count(css(".game")) == 4
  })
}

test "new settings are checked against the draft" with scenarios, test_tabs {
  play(() => {
    tab = drafted().open_tab("/organize/settings")
    tab.type("Minutes for a game", "10")
    tab.click("Save")
    expect tab.is_visible("Allow 30 to 360 minutes for a game.")
    tab.type("Minutes for a game", "120")
    tab.type("Strips of ice", "1")
    tab.click("Save")
    tab.click("Draft")
    expect tab.texts(css(".clashes li"))
      == ["Game 2 is on strip B, which isn't in use.", "Game 4 is on strip B, which isn't in use."]
  })
}

test "the organizer lays out a draw, but not over one that's there" with scenarios, test_tabs {
  play(() => {
    organizer = signed_in("admin")
    organizer.send(Server.entries.add("Aitken\nBaird\nCraik\nDuff\nElder"))
    tab = organizer.open_tab("/organize")
    tab.type("Format", "One knockout")
    tab.type("First day", "2027-03-06")
    tab.click("Draw the names from a hat")
    tab.click("Lay out the draw")
    expect tab.texts(css(".name")) == [
      "Aitken", "Baird", "Duff", "Elder", "Winner of game 1", "Craik", "Winner of game 3",
      "Winner of game 2",
    ]
    expect organizer.send(Server.drafting.lay_out(1, roads.hours(), 7)) fails e
      and e.message == "The draft already has games in it."
  })
}

test "the organizer shifts the rest of a day, and then one session" with scenarios, test_tabs {
  play(() => {
    organizer = drafted()
    move(organizer, 3, at(33))
    tab = organizer.open_tab("/organize")
    tab.click("Shift the games at Sat 6 Mar, 09:00")
    expect tab.is_visible("This moves games 1, 2 and 4 in the draft.")
    tab.click("Shift in draft")
    expect tab.texts(css(".session h3")) == ["09:15", "14:15", "09:00"]

    tab.click("Shift the games at Sat 6 Mar, 09:15")
    tab.type("Minutes", "45")
    tab.type("Direction", "Earlier")
    tab.click("And the rest of that day's games")
    tab.click("Shift in draft")
    expect tab.texts(css(".session h3")) == ["08:30", "14:15", "09:00"]
  })
}
