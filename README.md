# Curling draw

A curling tournament's schedule, which tells each team when it plays next if it wins or loses. The organizer drafts games such as "loser of game 6 v winner of game 7", and every way that the results could go is checked for clashes and short rests. She publishes the draw, once she has confirmed anyone whom it leaves without a game, and records results. When a game runs late or is held up, she gives it a finish or a new start, and confirms the delays that the app works out. Captains accept or decline requests to start earlier, and are emailed if their result is overturned, or their games are delayed or called off. Anyone can follow along without an account.

    ADMIN_EMAIL=you@example.com ADMIN_PASSWORD='a long password' stet run --watch

Open http://127.0.0.1:8081 and sign in. Under Organize, paste the teams into Entries, lay out a draw in Draft, and publish it. Captains create an account, or are invited under People, and you name them in Entries. Emails are printed, until you set up a relay. The server also starts with no settings, but then has no organizer. This and the tests need Node 22.15 or later, and some tests need Chromium.

[NOTES.md](NOTES.md) has the rules.

## What's proved
These hold for any draw, and for every way that its remaining games could turn out (`stet prove`).

### The published draw
These are proved of every mutation and job, including any that's added later (src/rules.stet).
- **It never gets a clash.** No team could be in two games at once, short of rest or on both sides of a game, no strip has two games at once, and every game has its strip and starts after the games that feed it. A game with a result lasts until the finish that's saved with it. Any other lasts for the time that's allowed, or until its late finish if that's later. So a game that overruns can still leave a team short of rest, if nobody says that it's late. A walkover that was given before its game's start holds neither strip nor teams.
- **No game moves earlier** unless every team that could play in it has a saved yes for that game at that very time.
- **A delay withdraws its game's requests for any earlier time,** with their answers, however it's published. So a yes from before the delay can't take it back. That other requests stand is only tested.
- **No redraw has a team play before the game that it was shown as its next,** without such a yes. A team also needs one for any game that it couldn't have been in before, unless that's no earlier than every start announced so far. But a redraw between games that it could already be in needs none. So its game after a win or a loss can come sooner unasked, and so can its next game if a result is taken back for the redraw.
- **A corrected result needs such a yes too,** if it puts a team into a game that was brought forward, or added or redrawn early, while the result kept that team out. That's proved a step at a time, and a long run of changes is only tested.
- **A result's winner isn't changed, or the result taken back, without a new announcement.** Nor is a game called off by a walkover before its start. What that says is only tested.
- **Only a team's captain answers for it,** and the answer records who gave it. Only an organizer asks, or removes a request. Once a draw is out, nobody makes themselves a captain.
- **Only an organizer can change** the teams, the draft, the published draw, the late finishes, the results or the announcements.

The proofs take a saved yes at its word. That it's the answer that the captain chose is only tested. So is forgetting an old one when the draft's time changes or a redraw brings a team back. The proofs also take the word of Stet's store and sign-in, and they don't cover data that an earlier release saved, which is checked for clashes when the server starts.

### Publishing and results
- **A redraw goes out whole or not at all.** Who plays in which game is published all as drafted, or all as it was.
- **Publishing leaves nobody without a game unless the organizer has confirmed them,** and her list has nobody else. It has each team that would lose all its remaining games, and each winner or loser of an unplayed game that would no longer go on to another (rule 11 in NOTES.md). So if a game stays in the draw and its winner or loser had a game to go on to, they still play again however the games go, unless they're on the list. A draft that only moves games lists nobody. Showing her the list, and putting it in the announcement and the emails, are only tested.
- **When the organizer overturns a result, or calls a game off with a walkover before its start, an email is queued for each of its teams that has a captain.** None is queued for any other first result, or for a correction that keeps the winner. What it says, that there's one each and none for other captains, and that it's sent, are only tested.
- **A score never frees a game's strip and teams too soon.** They're held until the minute that it's entered, or until the game's time is up if that's sooner, counting any late finish. That's so even if the score replaces a walkover, and no other correction changes when a game ended. Saving that time, and that a prompt result does free them early, are only tested.

### Running late
- **A late finish changes no published game but for its start, and none of those is earlier.** It adds and cancels no game, leaves the timing alone, keeps every result, and moves no game that has one.
- **No game is delayed that needn't be, or for longer than it needs.** Each keeps its start if that works, and otherwise gets the first multiple of five minutes that does. A start works once every game that came before it has left its strip, and every team that could come from one has rested. So those games keep their order, and the draft has no say in it.
- **Its delays never need a yes.**
- **The finish is no earlier than the current minute, and within six hours of the start.** One that's typed is later than the game's present finish.

These take the saved finish at its word. That it's the time that was typed, and is saved for the right game with any score that came with it, is only tested. The delays go through the clash check before they're published. That they always pass it, and that a late finish is only refused when it should be, are only tested. So are the list that the organizer confirms, what becomes of the draft, the announcement and the emails.

### A new start
- **The game gets the time that was typed,** on its own day by the rink's clock, and loses any late finish. That's no earlier than the current minute, and isn't the start that it had. Reading the rink's clock, and which one it takes in the hour that's repeated, are only tested.
- **It changes no published game but for its start.** It adds and cancels no game, leaves the timing and the results alone, and moves no game that has a result. So it takes no strip or opponent from the draft.
- **No other game is delayed that needn't be, or for longer than it needs,** in the same sense as for a late finish, and by the order that the games had before. The game itself still follows those that came before it on its strip or with its teams, even if its new start is earlier and they've agreed to it.
- **No game moves but as the organizer confirmed.** Each one that does is in her list, with its strip and its old and new starts. Putting that list on the screen is only tested.

A new start goes through the clash check, and the check for every yes, before it's published. That a later one always passes both, and that a new start is only refused when it should be, are only tested. So are what becomes of the draft, the announcement and the emails.

### The checks don't refuse too much
- **The clash check only objects to a draw that has a real clash,** though it counts games that have been played. Which clashes it then lists, and their wording, are only tested.
- **Delaying a game never needs a yes** from a team that could already play in it. Nor does correcting a result that put the team out of that game, if nothing has been published or recorded since.
- **The check before publishing passes a good draft.** That's one with no clash, where the part that isn't held back changes something, has no clash of its own, has every yes and gives no game a start that has passed. Listing the changes, and that the draft then goes out, are only tested. Nothing is held back from a draft that has every yes and no start that has passed. Otherwise, choosing what to hold back is only tested, and so is that a yes never stops another change.

### What a team is shown
- **Its next game, and its games after a win and after a loss, come true.** In a draw with no clashes, however the games go, the team plays that game first and on that side. It then plays the game that was shown for that outcome, or no more if none was. Putting those games on the screen and in emails is only tested.
- **A team that's named in place of "winner of game 6"** is the one that plays there. Looking up its name is only tested.

### What stays hidden
These cover the replies and refusals of the queries that are open to visitors and captains, and whether a captain's answer is refused. The list of those queries, in src/privacy.stet, is kept by hand, and the proofs say nothing of emails or timing.
- **The draft makes no difference** to what anyone but an organizer is sent. This leaves out the inbox and the answers of a captain whose team has a request saved, since a request shows part of the draft. That such a captain can't see changes to other games is only tested.
- **Another team's request makes no difference,** whether it's waiting or declined, whoever answered and whatever the reason. Whether it's a yes is left out. A captain who is asked is shown how many teams have agreed, and that count can give away another team's yes, as when only two are asked.

## What's checked on every change
The server saves nothing that breaks a guard in src/rules.stet. The guards for the proved rules still run. These ones are only checked, and not proved: a played game stays as it was, with the same teams; a result is for a game whose teams are known; a late finish is never shortened, and goes just when its game is canceled or given another start; any change that overturns a result or calls a game off leaves an email waiting for each of its captains; every team in the published draw has entered; only an organizer sets someone else's name; and what was announced is only cleared when no game is left to play.

## What's only tested
Everything else, such as that the organizer's queries refuse other people, the laid-out draws, the clock changes, the emails, every screen and the printed draw. src/weekend.tests plays random redraws, answers and corrections through the server, and holds each published draw, each warning and each walkover's or correction's emails to a plain model of the rules. src/late_day.tests does the same for late finishes and new starts, their emails and the draft. src/holding.tests gives random drafts their yeses one at a time, and compares what goes out with every other choice of games. src/access.tests runs scenes with and without a secret, and compares what outsiders get from the queries and writes. Other tests include stale screens, a key pressed twice, lost replies, a captain backing out as the organizer publishes, a result coming in as she confirms, two late finishes or new starts at once, and a crash while publishing, correcting or delaying. test/largest.py runs 64 teams and 250 games through the built server, with a late finish and a new start that each delay all the rest, and a redraw that holds back all the rest.

    stet prove --thorough
    stet test --thorough --scripts

## Reading the code
- share/ is the draw itself, which the server and the page both use. Start at draw.stet, and then paths.stet, clashes.stet and outlook.stet.
- src/ is the server. state.stet is what it saves, rules.stet what every change must keep, access.stet who may see what, agreement.stet who has to agree, holding.stet what waits until they have, stranding.stet who would be left without a game, and delays.stet what has to wait for a late finish or a new start. privacy.stet has the proofs of what stays hidden.
- site/ is the page, which starts in site/src/app.stet.

The page uses Stet's look, data table, dialogs, tabs, toasts and icons. It leaves out these parts:
- extra/data_table for the draw's board, whose cells are games placed by time and strip, and not rows to sort.
- extra/data_table for the delays too, which are a few sentences to read in a dialog.
- extra/tree_view and extra/zoomable for the brackets, which join left to right and should stay readable, so they scroll.
- extra/sortable, since a game is given a time and a strip, and not a place in a list.
- The combobox, since a plain select can group the entrants that still need a game, and is quicker on a phone at the rink.

## Putting it online
Stet's pages are experimental, and `stet doc KNOWN.pages` lists their known bugs.

For a hosting service, run `stet release --verify --target x86_64-linux-gnu` and then `stet deploy docker`, which adds a Dockerfile and out/backup. Ship everything in out/, and give it these settings. `stet doc DEPLOY BACKUPS` has the rest.
- HOST=0.0.0.0 serves other machines, and PORT is 8080 by default. HOSTS lists the names that people call it by, separated by commas, such as notes.example.com or a router's nas.lan or nas.fritz.box. The server refuses any other, apart from an address or a local name such as localhost.
- STET_BEHIND_PROXY=https says that a proxy in front of it handles TLS. With no proxy, as on a local network, set it to `none`. Passwords and cookies then travel unencrypted.
- DATA is the folder that it saves in, which has to be on a disk that lasts. After the first start, set DATA_THERE=1, so that it won't start empty if that disk is missing. Back it up with `out/backup --from FOLDER --to NEW_FOLDER`, and never with cp.
- ADMIN_EMAIL and ADMIN_PASSWORD add an admin. Use an address that's yours, since its mail can reset the password. If no admin can sign in, a new address adds another.
- Admins make other people organizers or admins, and can demote or disable each other. Organizers can invite members and disable them.
- SMTP is the mail relay's HOST:PORT, and SMTP_LOGIN is user:password@HOST if it needs a login. MAIL_FROM is the sender's address, and SITE_URL is where a mail's links lead.
