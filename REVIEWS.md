# Reviews

## 9 January 2027, at 0ef123d

Two bugs, neither of which gives a clash, an early start without a yes, or lost data.

The examples start from this published draw, which is `published_seven` in the tests. There are three strips, games get 2 h, the rest is 30 min, and every team has a captain.

| Game | Start | Strip | Teams |
|-|-|-|-|
| 1 | 09:00 | A | Ayr v Biggar |
| 2 | 09:00 | B | Crieff v Dunblane |
| 3 | 11:15 | A | Elgin v Forfar |
| 4 | 11:30 | B | Loser of game 1 v loser of game 2 |
| 5 | 14:00 | A | Winner of game 1 v winner of game 3 |
| 6 | 14:00 | B | Winner of game 4 v loser of game 3 |
| 7 | 17:00 | A | Winner of game 2 v winner of game 5 |

### Bugs

**1. A captain's yes to part of a redraw stops every other change from being published.**
- *Input.* Enter Glasgow, with a captain. In the draft, put Glasgow in place of Forfar in game 3, move game 7 to 17:30, and ask the teams. Glasgow is asked about games 3, 5 and 6, and accepts just game 3. Publish.
- *Right answer.* Game 7's delay goes out, and the redraw waits. NOTES.md says that a game that's waiting is held back "so the other changes can go out if they work without it", and that if it has other teams, so is every redrawn game. Games 5 and 6 are waiting because they have other teams.
- *What it did.* It refused: "This can't be published until every team that it affects has agreed." The panel holds back only games 5 and 6, lists "Game 3 is now Elgin v Glasgow." as going out, and warns that Forfar has no more games. Before Glasgow answers, or if it then declines game 3, the same draft can publish the delay.

**2. A new captain is never emailed a waiting request, if they were named while a result kept their team out of that game.**
- *Input.* At 10:50, move game 5 to 13:45 in the draft, and ask the teams. Record Ayr 7, Biggar 4 in game 1. Make Gil Biggar's captain. Correct game 1 to Ayr 4, Biggar 7.
- *Right answer.* Gil is emailed "Can you play game 5 at Sat 6 Mar, 13:45?", or the organizer can ask Biggar again. NOTES.md says that "a new captain is emailed any request that's waiting". Gil does get that email if there's no result when he's named.
- *What it did.* Gil's only email is the correction, which doesn't mention the request. The request is waiting on his page, and holds up the move. Asking again is refused: "Every team that's needed has been asked."

### For the owner to decide
Each of these was seen, and NOTES.md allows it, but it could hurt someone.
1. **A yes outlasts a later new start.** Elgin and Forfar agree to 11:00 for game 3 in the draft. A bus is then held up, and game 3 is given a start of 11:45, which both captains are emailed. The draft keeps 11:00, so the next Publish, made for a change of strip in game 7, also brings game 3 forward by 45 minutes. That's among the changes that she's shown, but neither team is asked again. Should a new start or a delay cancel a yes to an earlier time?
2. **An early walkover can't be put right once another game has run over its slot.** At 09:30, game 3 is given to Elgin as a walkover, and game 1 a start of 09:30. Game 1's score comes in at 11:28, and Forfar turn up. Taking the walkover back, or scoring it, is refused with "change the draw first". But game 3 can't be moved or given a new start, since it has a result.
3. **"Just now" can delay a game that's on the ice, for good.** Game 1's score is typed in at 12:30, with "Just now" chosen by mistake and confirmed. Games 3 and 4, which began at 11:15 and 11:30, go to 12:30 and 13:00, and the rest follow. Taking the result back and entering it as on time still ends game 1 at 12:30.
4. **A mistyped new start takes every team to undo.** 23:45 for game 3, in place of 11:45, moves games 5 to 7 into the night. Once it's confirmed, putting the four games right needs 18 yeses from the six captains, even a moment later.
5. **A captain's last email can have an old time.** A game was given a start of 09:30 and then 10:30, and the relay put off the first email with a 451. The one that said 09:30 arrived five minutes after the one that said 10:30.
6. **A game after a win can come 2 h 30 min sooner, unasked, with no time in the email.** Before game 1 has a result, swap its winner and loser between games 4 and 5. Ayr's game after a win goes from 14:00 to 11:30. Its email says only "Game 4 is now Winner of game 1 v Loser of game 2.", and the like for game 5.
7. **A tournament can be closed with its results missing.** At 19:01 it closed with none of its seven, and they can't be entered afterward.

### What else was tried, and held
- 200 random days of up to 90 steps through the server, which mixed new starts, late finishes, scores, walkovers, take-backs, redraws, new and canceled games, changes of timing, answers, Undo and publishing, and ended in a restart. There was no panic or broken guard, and no game was given a start that had passed. A later new start on the game's own day was only refused because of a result.
- On the page: confirming a new start with a lost, late or repeated request, offline, and after its minute had passed; a new start past the other games and into the next day; editing or shifting a game while another organizer delayed it; a score typed as the time ran out; and teams' pages after a walkover.
- Control characters, emoji and long lines in announcements and the tournament's name, which were all mailed, and odd names for brackets.
- An invited captain who tries to join instead, and an organizer who invites an admin's or a member's address.
- The built server with 64 teams and 250 games, all asked to start earlier. No call took over 0.25 s, and each of the draw, bracket, team and news pages was up within half a second in Chromium.

## 9 January 2027, again, at 9722898

This looked where the review above didn't: the keyboard, printing, the drafting and people screens, upgrades, and the other gaps that NOTES.md names. The code is the same, so that review's findings still stand. There are three more bugs, all of them small. None gives a clash or an early start without a yes.

Unless it says otherwise, each example starts from the draw above.

### Bugs

**1. Pressing Enter twice on an early walkover's "Correct" gives the game to the other team.**
- *Input.* At 10:30, give game 3 to Forfar as a walkover. Under Results, tab to that game's "Correct", and press Enter twice.
- *Right answer.* The dialog opens and nothing is saved, since she hasn't chosen anything. The lists of delays already hold out against a second Enter.
- *What it did.* The dialog opened with the focus on "Walkover to Elgin", and the second Enter pressed that. It announced "Correction: Elgin won game 3, Elgin v Forfar.", and emailed both captains the wrong next game. It takes a walkover to the yellow stones, in a game whose start hasn't come. The built server did the same in Chromium, with the presses 0.15 s apart.

**2. The printed draw doesn't say who plays, and a printed bracket loses its final.**
- *Input.* On a new server, enter 24 teams, with MacDonald and MacDougall 13th and 14th. Lay out three roads without the hat, publish, and print Draw and Brackets on A4 from Chromium.
- *Right answer.* Every game is on the paper, with entrants that can be told apart. The draw has a layout for print, and paper can't be scrolled or clicked.
- *What it did.* With the usual four strips, each "Winner of game N" on the first day is "Winner of ga…". With six, that's "Winn…", game 7 is "Mac…" v "Mac…", and most cards' strip letters are hidden under the next card. Six strips in landscape still give "Winner of ga…". The A road's bracket is cut off partway through its semifinals, and its final isn't printed at all.

**3. Editing a game in the hour that's repeated in autumn moves it an hour earlier in the draft.**
- *Input.* Move game 7 to 31 October 2027 at 01:30, shift it 60 minutes later, which is the second 01:30, and publish. Edit the game, change only its title to "Final", and save.
- *Right answer.* It keeps its start, and the title can be published. NOTES.md only asks for a yes if a game is earlier or has other teams.
- *What it did.* The draft has it at the first 01:30, as "1 h earlier · 0 of 6 agreed", and the title can't be published. Only a draw that runs through that night would meet this.

### For the owner to decide
Each of these was seen, and NOTES.md allows it or doesn't say, but it could hurt someone.
1. **A yes from the wrong captain stands.** Gil is named for Forfar by mistake, and accepts 11:00 for game 3, as does Elgin. The organizer then names Fay, who isn't emailed the request, and whose page has it as already accepted. Game 3 is published 15 minutes early without her yes. Should changing the captain ask the team again?
2. **One more yes can block an unrelated delay, with no redraw.** Draft game 3 at 11:00, game 5 at 13:30 and game 7 at 17:30, and ask the teams. While three of game 5's four teams have accepted, game 7's delay can be published. Once the fourth has, nothing can, since game 5 is no longer held back and needs game 3, which still is. This is a more ordinary way to meet bug 1 of the review above, so try it when that's fixed.
3. **Nobody is told of an early walkover.** At 08:00, game 3 is given to Elgin. There's no announcement or email, so Elgin may travel for an 11:15 game that's off.
4. **Nor is anyone told when a request is withdrawn.** Elgin and Forfar both accept 11:00 for game 3, and the organizer presses Undo. Their last email is still the request.
5. **One press erases a score.** With Ayr 7, Biggar 4 saved in game 1, "Walkover to Ayr" replaces it at once. Nothing asks first, nothing is announced, and the score can't be looked up afterward.
6. **A correction doesn't warn of games that name its teams.** Once Ayr have won game 1, the organizer puts Ayr in game 5 and Biggar in game 4 by name, and publishes. Correcting the winner to Biggar goes through with no warning. Biggar's email says that they won, and that they play next in game 4, the losers' game.
7. **A slip in the year outlasts its game.** Publish game 7 for 2028, cancel it, and add it again at 20:00 on the right day, after every other game. That needs a yes from all six teams, and with no slip it needs none.
8. **The organizer can't tell that a request never went.** A captain who's disabled gets no email, but Entries still says "6 teams, 6 with a captain", and the team shows as "Waiting". With MAIL_FROM blank, asking succeeds and sends nothing. When that was set, five days later, both captains were asked about a request that had been withdrawn, for a time that had passed.
9. **Rest can be taken away in the middle of the day.** At 09:30, the rest is cut to none, which is mailed to all six captains and needs no yes. When game 1 then runs until 11:30, its loser is left to start game 4 in that same minute.
10. **Teams pasted from a spreadsheet aren't split.** "Muir", a tab and "Perth" become one name with no club.
11. **Searching Teams for a time that's on the screen finds nothing.** "14:00" and "Sat" give "No results", though "Mar" finds every team.

### What else was tried, and held
- Data saved by the builds at 137ffbe, 4b4fb03 and d56a3b1, with a past tournament, a result, an agreed early start and a declined request. It all came through an upgrade and a restart, as did the sessions, and a correction that would catch a team out was still refused.
- On the page: a score or a time that was typed for one game and left, which never turned up in another's form; a double click on a card; removing a game with a lost reply; addresses of teams, brackets and tournaments that don't exist; and up to 150 random steps as an organizer from each of six screens.
- Pages left open while the server restarted, the network went, the tab was hidden, a request's time passed, and their organizer was demoted. Each caught up, or said that it couldn't.
- The order of announcements after the server's clock was put back, and the links in emails when SITE_URL ends in a slash or a path.
- The built server with 64 teams and 250 games: 12,352 requests at once, a redraw and a result while they waited, and a draft with 10,835 clashes. None of the organizer's calls took over half a second, and 16 captains who answered at once lost no answer.
