import test_tabs { css }
import server/scenarios
import ./account { joined, signed_in }
import ./main { play }
import ./people { id_of, invited }
import ./testing/steps { name_captain }
import ./testing/tournaments { published }

test "the organizer enters teams, names a captain and removes a team" with scenarios, test_tabs {
  play(() => {
    (ann, _) = invited("ann")
    tab = signed_in("admin").open_tab("/organize/entries")
    expect tab.is_visible("No teams have entered yet.")
    tab.type("New teams", "Baird, Ayr\n\n Aitken , Perth\nCraik")
    tab.click("Add teams")
    tab.click("Edit Baird")
    tab.type("Captain", "ann (ann@example.com)")
    tab.click("Save")
    expect tab.is_visible("3 teams, 1 with a captain")
    expect ann.send(Server.account.me()).captain_of == 1

    tab.click("Edit Craik")
    tab.click("Remove team")
    tab.click("Remove")
    expect tab.texts(css("tbody td")).filter(text => text != "")
      == ["Aitken", "Perth", "No captain", "Edit", "Baird", "Ayr", "ann", "Edit"]
  })
}

test "once the draw is out, it takes another organizer to make one a captain" with scenarios {
  play(() => {
    (organizer, (clerk, _)) = (published(), invited("clerk", :organizer))
    own_id = id_of(organizer, "admin")
    expect name_captain(organizer, 1, own_id) fails e and e.message.contains("another organizer")
    name_captain(clerk, 1, own_id)
    expect organizer.send(Server.account.me()).captain_of == 1
  })
}

test "a list with a mistake in it adds no teams" with scenarios {
  play(() => {
    organizer = signed_in("admin")
    too_many = List.filled_by(65, i => "Team {i}").join("\n")
    for (lines, reason) in [
      ("Aitken\nAITKEN", "There's already a team called AITKEN."),
      ("Aitken\n, Perth", "Begin each line with a name of up to 30 characters."),
      (too_many[..], "A tournament can have at most 64 teams."),
    ] {
      expect organizer.send(Server.entries.add(lines)) fails e and e.message == reason
    }

    expect organizer.send(Server.entries.list()).is_empty()
    expect joined("mal").send(Server.entries.add("Mal")) fails e and e.kind is :forbidden
  })
}

test "a captain has an account, and just one team" with scenarios {
  play(() => {
    (organizer, (_, ann_id)) = (signed_in("admin"), invited("ann"))
    organizer.send(Server.entries.add("Aitken\nBaird"))
    name_captain(organizer, 1, ann_id)
    expect name_captain(organizer, 2, ann_id) fails e
      and e.message == "ann is already the captain of another team."
    expect name_captain(organizer, 2, "nobody") fails e
      and e.message == "That person no longer has an account."
  })
}

test "withdrawing a captain's invitation leaves their team with none" with scenarios {
  play(() => {
    organizer = signed_in("admin")
    organizer.send(Server.entries.add("Aitken"))
    organizer.send(Server.people.invite("Ann", "ann@example.com", :member))
    ann = organizer.send(Server.people.list()).first_where(it => it.is_invited) else never
    name_captain(organizer, 1, ann.id)
    organizer.send(Server.people.withdraw(ann.id))
    expect organizer.send(Server.entries.list())[0].details.captain_id is none
  })
}
