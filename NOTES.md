# Notes

## Open questions
None.

## Rules that must always hold
1. However the remaining games turn out, the published draw never has a team in two games at once, against itself, or with less than the set rest between games. That counts every late finish.
2. No strip holds two published games at once, counting every late finish.
3. No published game starts before the games that its teams come from.
4. A game never moves earlier than announced unless every team that could play in it has agreed to that very time. "Announced" means the time that was last published, so taking back a delay is moving earlier.
5. Nobody is caught out in another way. If a redraw or a new game gives a team a game that it couldn't have been in, it has to agree, unless that game is no earlier than every start announced so far. A corrected result can't put a team into a game that was brought forward without it, or that was added or redrawn early while that result kept it out.
6. Only a team's captain answers for it, so no game can move earlier while a team that could play in it has none. Each answer records who gave it. Once a draw is out, nobody can make themselves a captain.
7. Only an organizer changes the teams, the draft, the published draw, a late finish or a result.
8. A game that has a result stays as it was played, with the same teams.
9. Only organizers see the draft. A team's answer, and its reason, are seen only by its captain and the organizers. But a captain who is asked is shown how many teams have agreed, and that can give away a yes, as when only two are asked. The number that's needed follows the draft.
10. A result never changes its winner or is taken back, and a game is never called off by a walkover before its start, without an announcement and an email to each of its teams that has a captain.
11. Publishing never leaves anyone without a game unless the organizer has confirmed that very list. That's a team that has a game still to play and would have none. It's also the winner or the loser of a game that has no result and stays in the draw, if it goes on to another game now and would go on to none.
12. A late finish or a new start publishes nothing from the draft, and changes nobody's strip or opponent. It's saved together with the very delays that the organizer read, and with any result that came with it, or not at all. A late finish moves no game earlier.
13. A late finish or a new start delays another game only if it would otherwise clash, and only to the first multiple of five minutes that works. Games that share a strip, or could share a team, keep the order that they had before it.
14. A yes that was given before a game was delayed never brings it forward afterward. Whenever a game is published for a later start, even because of another game, its requests for any earlier time are withdrawn with their answers. If the draft still has such a time, its teams have to be asked afresh.
15. A captain's yes never stops a game's change that could have been published without it.

These guard against an organizer's haste and mistakes, and not against one who sets out to get round them. She could use a second account, swap two teams' names, take back a result while she redraws, or cancel every game and start a new tournament.

## Other rules that people will notice

### People
- Anyone can read the published draw, the results, each team's next games, the announcements and past tournaments. Only organizers see who the captains are.
- Each person captains at most one team. A team's answer stands if its captain changes.
- A team that's in the draft or the published draw can't be removed. If it goes home, give its opponents walkovers.

### The tournament and its timing
- There's one tournament at a time, of up to 64 teams, 250 games and 12 strips. It can be closed once every game has a result or its time is up, which keeps its draw on show and clears the rest. A game that was overrunning without a late finish can then never be given its result.
- Times are by the clock in Scotland, wherever the reader is, and have to be between 2000 and 2099.
- A game takes its teams only from games with lower numbers. A number that has been announced is never reused.
- A game holds its strip and its teams until its time is up, or until its result is recorded if that's sooner. Its time is up after the time that's allowed, or at its late finish if that's later.
- A walkover that's given before its game's start holds neither strip nor teams, in the draft too. The games that it feeds still have to start after it.
- The game length and the rest apply to the whole tournament, so the rest can't be raised above what teams have already had. Nor can the number of strips be cut below one that has been played on. The organizer can shorten the games or the rest without asking, and the rest can go down to none.
- No game is given a start that has passed, and nobody is asked about one. A game that has begun can be changed in other ways, if that needs no yes.

### Asking the teams
- A game doesn't move when its last team accepts, but when the organizer publishes it. Until then a captain can change their answer.
- Changing a game's time in the draft withdraws its requests, and their answers. A team that has declined isn't asked again while that request stands.
- A team that a redraw brings back into a game is asked afresh, even if it had agreed to that time before a result ruled it out.
- A redraw between games that a team could already be in needs no yes, as long as neither moves earlier. So before game 1 has a result, its winner and loser can be swapped unasked, though a team's game after a win may then be sooner. That's also so once the result is taken back, even if a team had declined the swap.

### Holding back
- **Waiting.** A game that lacks a yes is held back when the draft is published. The organizer is shown all that's held back, and the rest goes out.
- **Whole redraw.** A redraw is every game that's added, canceled or given other entrants. It waits whole until it has every yes that it needs, and works without whatever is held back, since half of one could leave a team with no game.
- **Knock-ons.** If another game's change would clash, or lack a yes, without what's held back, that's held back too, and so on.
- **Passed starts.** If the draft gives a game a start that has passed, and that change needed a yes or waited on one, it's held back even though its teams have agreed.
- **Either way.** A redraw can decide whether two other games could share a team. While it waits, a change that depends on a yes is held back unless it works both with and without the redraw, and alongside the draft's other changes. Otherwise a later yes could stop it.
- **Refusals.** The whole draft is refused if it has a clash of its own, any other start that has passed, or a change of timing that doesn't work without what's held back.

### Leaving someone without a game
- Who would be left without a game is shown beside the unpublished changes, and again as the organizer publishes. What's held back doesn't count, and a game is still to play until it has a result, even if its time is up. If there's nobody, there's nothing to confirm.
- A winner or a loser also "goes on" to a game that names its team, as in a round robin. So there's no warning if every team that could be the loser of game 1 has a later game by name. And there is one if a team is taken out of its last game while it still has an earlier one to play, which names that earlier game's winner and loser. Just putting games in another order warns of nobody.

### Results
- A score can only be recorded once the game's start has come, and can't be level, since a tie is settled on the ice. A walkover can be given as soon as both teams are known.
- When a score is entered for a game that has no result and whose time is up, the organizer says whether it finished on time or only just now. "Just now" is a late finish at the minute that she confirms it, with the delays worked out from that result. In the very minute that the time is up, the two are the same.
- Recording a result drops any unpublished change to that game. Like Undo, it puts back just that one, so it can leave half of a swap in the draft.
- A result's winner can be changed, or the result taken back, until a game that it feeds has a result, as long as that breaks none of the numbered rules.
- Correcting a result doesn't change when its game ended, unless a score replaces a walkover. So take back a score that was entered before its game was over.
- Taking a result back delays no game. It's refused if another game has since been given that ice or those teams, until the draw is changed. The same goes for an early walkover that a late game has run over, which can then be neither taken back nor given a score.
- A correction that would put a team into an early game without its yes waits until that game is put back. It has to go back to the start that it had when the team went out, or to any later one that it has had since. A game that was added or redrawn early has to go to the last start that had been announced by then.

### Late finishes and new starts
- Each is for a published game whose teams are known and that has no result, and is typed as a time of day. That may be the current minute, but not one that has passed.
- Each is refused if a game that has a result would have to move, and the first such game is named. A game with no result can be delayed even if its start has passed.
- In the draft, a game that's delayed or given a new start takes that start, unless the draft had given it another. Every other unpublished change stays, even if the draft then has a clash.
- A late finish is for a game whose start has come. It has to be within six hours of that start, even for "Just now", and may be after midnight. One that's typed has to be later than the game's present finish, so it can be extended but not shortened.
- A result that comes before a late finish moves no game back, and taking it back restores the late finish. Publishing another start for the game drops it, even when that's a delay from another late game. The draft's check counts it for as long as the draft has the same start.
- A new start is on the game's own day, isn't rounded, and can't be the start that the game already has. In the hour that's repeated in autumn, it's the first such time that hasn't passed. The game gets the usual time from its new start.
- A new start that's earlier than the announced one needs both teams' yes, which they're asked for from the draft. Even then it's refused if it would clash with a game that came before it, or go ahead of one on its strip or with one of its teams. Only the draft can put games in another order.

### Announcements and email
- A captain is emailed their requests, and a new captain any request that's waiting.
- Publishing makes one announcement, which is emailed to the teams that could be in a changed game. It goes to every team if it changes the timing or has a message from the organizer, as does a message that she posts by itself.
- That announcement says who has no more games. If some of a winner's or a loser's teams might play again, it adds "unless its team is drawn in another".
- A new start makes one announcement, with that start and each delay. So does a late finish, unless it moves nothing. Each captain whose team could play in a game that moved gets one email, with just the moves that their team could meet. So a new start's email doesn't name the game that caused a delay, unless the team is in it.
- When a result's winner is changed or it's taken back, just the captains of its two teams are emailed. Each is given their team's next published game, or told that it has no more. If that's the game that was taken back, they're given its games after a win and after a loss instead.
- If a game's first result is a walkover that's given before its start, one announcement says that it won't be played, and names the winner. Its two captains are emailed once each, as for a correction. A result that follows one that was taken back counts as a first.
- No other result is announced or emailed, and nor is a correction that keeps the winner.
- A captain whose account is disabled gets no email, and their team shows as waiting until it's given another.
- Emails can arrive out of order, as after two quick corrections. Each links to the team's page, which is up to date.

### Screens and paper
- On a wide screen, the published draw puts games that are on together in one row, each under its own start if those are staggered.
- A game shows as running late, on the draw and on its teams' pages, until it has a result or the tournament is closed.
- A second Enter or Space, on a result's dialog that has just opened, records, changes and takes back nothing. The focus starts on its heading, and Tab reaches every action. Nor does such a press shift games, or confirm leaving someone without a game.
- On upright A4, Draw shows every game, and Brackets every game of the chosen bracket, for any number of strips. Each has its number, day, start, strip and both entrants in full. A bracket is printed as cards in the order of their numbers, and not as a tree. If a team is being followed, the other games are dashed and not faded.

### Known limits
- A captain who's named while a result keeps their team out of a game isn't emailed its waiting request after a correction.
- Editing a game that starts in the second of autumn's repeated hours moves it an hour earlier in the draft.
