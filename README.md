# Curling draw

This is a web app that runs a curling tournament's schedule, and tells each team when it plays next if it wins or loses. The organizer drafts games such as "loser of game 6 v winner of game 7", and the app checks every way that the results could go for clashes and short rests. She then publishes the draw and records the results, and if a game runs late, the app works out the delays. Captains are emailed about changes, and accept or decline requests to start earlier. Anyone can follow along without an account.

[NOTES.md](NOTES.md) has the rules in full.

## Running a first tournament
You need Stet, and Node 22.15 or later. Start an empty server from this folder:

    ADMIN_EMAIL=admin@example.com ADMIN_PASSWORD='a long password' stet run

1. Open http://127.0.0.1:8080, press **Sign in**, and use that address and password.
2. Go to **Organize**, and then **Entries**. Type Ayr, Biggar, Crieff and Dunblane in **New teams**, one on each line, and press **Add teams**.
3. Go to **Draft**. Choose the format **A and B roads**, make tomorrow the **First day**, untick **Draw the names from a hat**, and press **Lay out the draw**.
4. Press **Publish…**, and then **Publish**.
5. Go to **Teams**, and choose **Ayr**. Its page shows these games:

| | Start | Strip | Against |
|-|-|-|-|
| Next game | 09:00 | A | Biggar |
| After a win | 11:30 | A | Winner of game 2 (Crieff or Dunblane) |
| After a loss | 11:30 | B | Loser of game 2 (Crieff or Dunblane) |

On the day, you record scores, walkovers, late finishes and new starts under **Results**. To give a team a captain, invite them under **People**, or let them create an account, and then name them in **Entries**. Emails are printed in the terminal until you set up a relay. Everything is saved in the folder data/, so remove that to start again.

## What's proved
These hold for any draw, however its remaining games turn out. The first five hold for every change that the server can save.

- **The published draw never gets a clash.** No team could be in two games at once or short of rest, and no strip has two games at once. This goes by the saved times, so a game that overruns unreported can still cut a rest short.
- **No game moves earlier** without a saved yes, for that very time, from every team that could play in it. A delay withdraws the game's requests for earlier times.
- **A redraw can't have a team play before the game that it was shown as its next** without such a yes, though its game after a win or a loss can come sooner. Nor can a corrected result put a team, unasked, into a game that was brought forward without it. Both are proved for one change at a time, so taking a result back for a redraw can get round the first.
- **An announcement is made** whenever a result is overturned, or a walkover calls a game off before its start.
- **Only an organizer changes the tournament,** and only a team's captain answers for it.
- **A redraw is published whole or not at all,** and leaves nobody without a game unless the organizer has confirmed them.
- **A late finish or a new start changes no published game but for its start.** It delays no other game that needn't be, or for longer than the next multiple of five minutes that works, keeping the games in their order.
- **The clash check only objects to a draw that has a real clash,** counting the games that have been played.
- **The games that are worked out for a team come true:** its next one, and those after a win and after a loss, if the draw stays as it is.
- **What visitors and captains can read gives away neither the draft nor another team's decline.** The exception is that a captain who is asked something sees part of the draft. That captain also sees how many teams have agreed, so a yes isn't proved secret. The list of queries that this covers is kept by hand, and it says nothing of emails or timing.

The proofs trust Stet's store and sign-in. They don't cover data that an earlier release saved, which is checked for clashes when the server starts. A few rules aren't proved but are checked on every change, such as that a played game stays as it was.

## What's only tested
Take everything else as only tested. That includes:
- Every screen, the printed draw, the wording of announcements and emails, and sending the emails.
- That a saved answer or late finish is the one that was entered, and that an old yes is forgotten when the draft changes.
- Which changes are held back while teams are asked, and that one more yes never stops a change.
- That a late finish or a new start is only refused when it should be, and what it does to the draft.
- That the organizer's queries refuse other people, the laid-out draws, and the nights when the clocks change.

The tests compare random tournaments with plain models of the rules, try crashes and races, and run 64 teams and 250 games through the built server. Some need Chromium.

    stet prove --thorough
    stet test --thorough --scripts

## Reading the code
The draw's own logic is in share/, the server is in src/, and the page is in site/. [AGENTS.md](AGENTS.md) says where to start in each.

The page uses Stet's look, data table, dialogs, tabs, toasts and icons. It leaves out these parts:
- extra/data_table doesn't suit the draw's board, whose games are placed by time and strip, or the delays, which are a few sentences.
- extra/tree_view and extra/zoomable don't suit the brackets, which join left to right and scroll so as to stay readable.
- extra/sortable isn't needed, since a game is given a time and a strip, and not a place in a list.
- The combobox loses to a plain select, which can group the entrants that still need a game, and is quicker on a phone.

## Putting it online
Stet's web pages are experimental.

For a hosting service, run `stet release --verify --target x86_64-linux-gnu` and then `stet deploy docker`, which adds a Dockerfile and out/backup. Ship everything in out/, and give it these settings.
- HOST=0.0.0.0 serves other machines, and PORT is 8080 by default. HOSTS lists the names that people call it by, separated by commas, such as draw.example.com or a router's nas.lan or nas.fritz.box. The server refuses any other, apart from an address or a local name such as localhost.
- STET_BEHIND_PROXY=https says that a proxy in front of it handles TLS. With no proxy, as on a local network, set it to `none`. Passwords and cookies then travel unencrypted.
- DATA is the folder that it saves in, which has to be on a disk that lasts. After the first start, set DATA_THERE=1, so that it won't start empty if that disk is missing. Back it up with `out/backup --from FOLDER --to NEW_FOLDER`, and never with cp.
- ADMIN_EMAIL and ADMIN_PASSWORD add an admin. Use an address that's yours, since its mail can reset the password. If no admin can sign in, a new address adds another.
- Admins make other people organizers or admins, and can demote or disable each other. Organizers can invite members and disable them.
- SMTP is the mail relay's HOST:PORT, and SMTP_LOGIN is user:password@HOST if it needs a login. MAIL_FROM is the sender's address, and SITE_URL is where a mail's links lead.
