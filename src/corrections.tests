// What's announced and mailed when a result calls a game off, is corrected or is taken back.
import server/scenarios { TestClient, wait }
import ../share/draw { Side, at }
import ./main { play }
import ./people { invited }
import ./results
import ./testing/readings { Sent, seen_now, sent_by }
import ./testing/steps {
  enter_score, give_walkover, move, name_captain, take_back, wait_for_mail, wait_until,
}
import ./testing/tournaments { published, published_seven, published_with_a_late_final }

// One announcement, which Ann and one other captain are each mailed with a line for their team.
fn told(news: Str, ann: Str, other: (Str, Str)) -> Sent {
  var sent = Sent { news: [news] }
  for (name, games) in [("ann", ann), other] { sent.mail[name] = ["{news}\n{games}"] }
  sent
}

fn call_off_first_game(organizer: TestClient) {
  give_walkover(organizer, 1, :red)
  wait_for_mail()
}

test "a new winner is announced, and both teams are mailed their next game" with scenarios {
  play(() => {
    organizer = published_with_a_late_final()
    wait_until(at(11))
    expect sent_by(() => enter_score(organizer, 1, 7, 4)) == Sent {}
    expect sent_by(() => enter_score(organizer, 1, 4, 7)) == told(
      "Correction: Biggar won game 1, Ayr v Biggar.",
      "Your team plays next in game 3, Sat 6 Mar, 11:30 on strip A.",
      ("bo", "Your team plays next in game 4, Sat 6 Mar, 14:00 on strip A."),
    )
  })
}

test "a correction that keeps the winner sends nothing" with scenarios {
  play(() => {
    organizer = published_with_a_late_final()
    call_off_first_game(organizer)
    sent = sent_by(() => {
      wait_until(at(11))
      enter_score(organizer, 1, 7, 4)
      enter_score(organizer, 1, 8, 4)
    })

    expect sent == Sent {}
  })
}

test "teams whose result is taken back are mailed their published games after a win and a loss"
    with scenarios {
  play(() => {
    organizer = published_with_a_late_final()
    wait_until(at(11))
    enter_score(organizer, 1, 7, 4)
    move(organizer, 4, at(15))
    games = "After a win, your team plays next in game 4, Sat 6 Mar, 14:00 on strip A.\n"
      + "After a loss, your team plays next in game 3, Sat 6 Mar, 11:30 on strip A."
    expect sent_by(() => take_back(organizer, 1))
      == told("The result of game 1, Ayr v Biggar, has been taken back.", games, ("bo", games))
    expect sent_by(() => enter_score(organizer, 1, 4, 7)) == Sent {}
  })
}

test "a correction that's refused sends nothing, and one to the final says that it's over"
    with scenarios {
  play(() => {
    organizer = published_with_a_late_final()
    wait_until(at(16))
    for number in [1, 2, 4] { enter_score(organizer, number, 7, 4) }
    refused = sent_by(() => {
      expect enter_score(organizer, 1, 4, 7) fails e and e.message.contains("has been played since")
    })

    expect refused == Sent {}
    expect sent_by(() => enter_score(organizer, 4, 4, 7)) == told(
      "Correction: Crieff won game 4, Ayr v Crieff.",
      "Your team has no more games.",
      ("cy", "Your team has no more games."),
    )
  })
}

test "a correction is announced once and mailed, even if the server crashes or its disk fails"
    with scenarios {
  set_time_limit(2m)
  play(() => {
    organizer = published_with_a_late_final()
    call_off_first_game(organizer)
    same_call = organizer.with_header("idempotency-key", "correcting")
    correcting = Server.results.give_walkover(seen_now(1), :yellow)
    sent = sent_by(() => {
      _ = simulate(() => same_call.post_call(correcting))
      same_call.send(correcting)
      wait(30m)
    })

    expect sent.news == ["Correction: Biggar won game 1, Ayr v Biggar."]
    expect sent.mail.keys() == ["ann", "bo"]
  })
}

test "a team with no captain doesn't keep the other from being told" with scenarios {
  play(() => {
    (organizer, (_, ann_id)) = (published(), invited("ann"))
    name_captain(organizer, 1, ann_id)
    for winner in [Side.red, :yellow] {
      sent = sent_by(() => give_walkover(organizer, 1, winner))
      expect sent.news.size == 1 and sent.mail.keys() == ["ann"]
    }
  })
}

// ## A game that's called off

test "a walkover before the start is announced, and both teams are mailed their next game"
    with scenarios {
  play(() => {
    organizer = published_seven()
    move(organizer, 5, at(14, 30))  // This is only in the draft.
    wait_until(each(at(8), at(11, 14) + 50s))
    news = "Game 3, Elgin v Forfar, won't be played. Elgin win by a walkover."
    var expected = Sent { news: [news] }
    expected.mail["eve"] = ["{news}\nYour team plays next in game 5, Sat 6 Mar, 14:00 on strip A."]
    expected.mail["fay"] = ["{news}\nYour team plays next in game 6, Sat 6 Mar, 14:00 on strip B."]
    expect sent_by(() => give_walkover(organizer, 3, :red)) == expected
    expect sent_by(() => give_walkover(organizer, 3, :red)) == Sent {}
  })
}

test "a walkover that follows one that was taken back is announced as a first result"
    with scenarios {
  play(() => {
    organizer = published_seven()
    wait_until(at(8))
    give_walkover(organizer, 3, :red)
    take_back(organizer, 3)
    wait_for_mail()
    news = "Game 3, Elgin v Forfar, won't be played. Forfar win by a walkover."
    var expected = Sent { news: [news] }
    expected.mail["eve"] = ["{news}\nYour team plays next in game 6, Sat 6 Mar, 14:00 on strip B."]
    expected.mail["fay"] = ["{news}\nYour team plays next in game 5, Sat 6 Mar, 14:00 on strip A."]
    expect sent_by(() => give_walkover(organizer, 3, :yellow)) == expected
  })
}

test "a walkover sends nothing once its game's start has come" with scenarios {
  play(() => {
    organizer = published_seven()
    wait_until(at(11, 15))
    expect sent_by(() => give_walkover(organizer, 3, :red)) == Sent {}
  })
}

test "teams whose last game is called off are told that they have no more" with scenarios {
  play(() => {
    organizer = published_with_a_late_final()
    wait_until(at(11))
    for number in [1, 2] { enter_score(organizer, number, 7, 4) }
    expect sent_by(() => give_walkover(organizer, 4, :yellow)) == told(
      "Game 4, Ayr v Crieff, won't be played. Crieff win by a walkover.",
      "Your team has no more games.",
      ("cy", "Your team has no more games."),
    )
  })
}
