# Reviews

## 9 January 2027, at 0ef123d

Two bugs, neither of which gives a clash, an early start without a yes, or lost data.

The examples start from this published draw, which is `published_seven` in the tests. There are three strips, games get 2 h, the rest is 30 min, and every team has a captain.

| Game | Start | Strip | Teams |
|-|-|-|-|
| 1 | 09:00 | A | Ayr v Biggar |
| 2 | 09:00 | B | Crieff v Dunblane |
| 3 | 11:15 | A | Elgin v Forfar |
| 4 | 11:30 | B | Loser of game 1 v loser of game 2 |
| 5 | 14:00 | A | Winner of game 1 v winner of game 3 |
| 6 | 14:00 | B | Winner of game 4 v loser of game 3 |
| 7 | 17:00 | A | Winner of game 2 v winner of game 5 |

### Bugs

**1. A captain's yes to part of a redraw stops every other change from being published.**
- *Input.* Enter Glasgow, with a captain. In the draft, put Glasgow in place of Forfar in game 3, move game 7 to 17:30, and ask the teams. Glasgow is asked about games 3, 5 and 6, and accepts just game 3. Publish.
- *Right answer.* Game 7's delay goes out, and the redraw waits. NOTES.md says that a game that's waiting is held back "so the other changes can go out if they work without it", and that if it has other teams, so is every redrawn game. Games 5 and 6 are waiting because they have other teams.
- *What it did.* It refused: "This can't be published until every team that it affects has agreed." The panel holds back only games 5 and 6, lists "Game 3 is now Elgin v Glasgow." as going out, and warns that Forfar has no more games. Before Glasgow answers, or if it then declines game 3, the same draft can publish the delay.

**2. A new captain is never emailed a waiting request, if they were named while a result kept their team out of that game.**
- *Input.* At 10:50, move game 5 to 13:45 in the draft, and ask the teams. Record Ayr 7, Biggar 4 in game 1. Make Gil Biggar's captain. Correct game 1 to Ayr 4, Biggar 7.
- *Right answer.* Gil is emailed "Can you play game 5 at Sat 6 Mar, 13:45?", or the organizer can ask Biggar again. NOTES.md says that "a new captain is emailed any request that's waiting". Gil does get that email if there's no result when he's named.
- *What it did.* Gil's only email is the correction, which doesn't mention the request. The request is waiting on his page, and holds up the move. Asking again is refused: "Every team that's needed has been asked."

### For the owner to decide
Each of these was seen, and NOTES.md allows it, but it could hurt someone.
1. **A yes outlasts a later new start.** Elgin and Forfar agree to 11:00 for game 3 in the draft. A bus is then held up, and game 3 is given a start of 11:45, which both captains are emailed. The draft keeps 11:00, so the next Publish, made for a change of strip in game 7, also brings game 3 forward by 45 minutes. That's among the changes that she's shown, but neither team is asked again. Should a new start or a delay cancel a yes to an earlier time?
2. **An early walkover can't be put right once another game has run over its slot.** At 09:30, game 3 is given to Elgin as a walkover, and game 1 a start of 09:30. Game 1's score comes in at 11:28, and Forfar turn up. Taking the walkover back, or scoring it, is refused with "change the draw first". But game 3 can't be moved or given a new start, since it has a result.
3. **"Just now" can delay a game that's on the ice, for good.** Game 1's score is typed in at 12:30, with "Just now" chosen by mistake and confirmed. Games 3 and 4, which began at 11:15 and 11:30, go to 12:30 and 13:00, and the rest follow. Taking the result back and entering it as on time still ends game 1 at 12:30.
4. **A mistyped new start takes every team to undo.** 23:45 for game 3, in place of 11:45, moves games 5 to 7 into the night. Once it's confirmed, putting the four games right needs 18 yeses from the six captains, even a moment later.
5. **A captain's last email can have an old time.** A game was given a start of 09:30 and then 10:30, and the relay put off the first email with a 451. The one that said 09:30 arrived five minutes after the one that said 10:30.
6. **A game after a win can come 2 h 30 min sooner, unasked, with no time in the email.** Before game 1 has a result, swap its winner and loser between games 4 and 5. Ayr's game after a win goes from 14:00 to 11:30. Its email says only "Game 4 is now Winner of game 1 v Loser of game 2.", and the like for game 5.
7. **A tournament can be closed with its results missing.** At 19:01 it closed with none of its seven, and they can't be entered afterward.

### What else was tried, and held
- 200 random days of up to 90 steps through the server, which mixed new starts, late finishes, scores, walkovers, take-backs, redraws, new and canceled games, changes of timing, answers, Undo and publishing, and ended in a restart. There was no panic or broken guard, and no game was given a start that had passed. A later new start on the game's own day was only refused because of a result.
- On the page: confirming a new start with a lost, late or repeated request, offline, and after its minute had passed; a new start past the other games and into the next day; editing or shifting a game while another organizer delayed it; a score typed as the time ran out; and teams' pages after a walkover.
- Control characters, emoji and long lines in announcements and the tournament's name, which were all mailed, and odd names for brackets.
- An invited captain who tries to join instead, and an organizer who invites an admin's or a member's address.
- The built server with 64 teams and 250 games, all asked to start earlier. No call took over 0.25 s, and each of the draw, bracket, team and news pages was up within half a second in Chromium.
