# Curling draw

A curling tournament's schedule, which tells each team when it plays next if it wins or loses. The organizer drafts games such as "loser of game 6 v winner of game 7", and every way that the results could go is checked for clashes and short rests. She publishes the draw and records results. Captains accept or decline requests to start earlier, and anyone can follow along without an account.

    ADMIN_EMAIL=you@example.com ADMIN_PASSWORD='a long password' stet run --watch

Open http://127.0.0.1:8081 and sign in. Under Organize, paste the teams into Entries, lay out a draw in Draft, and publish it. Captains create an account, or are invited under People, and you name them in Entries. Emails are printed, until you set up a relay. The server also starts with no settings, but then has no organizer. This and the tests need Node 22.15 or later, and some tests need Chromium.

[NOTES.md](NOTES.md) has the rules, and who may do what.

## What's proved
These hold for any draw, and for every way that its remaining games could turn out (`stet prove`).

- **The clash check misses nothing, and raises no false alarm.** It passes a draw exactly when no team could be in two games at once, short of rest or on both sides of a game, no strip has two games at once, and every game has its strip and starts after the games that feed it. The wording of each clash is only tested.
- **The list of teams that must agree leaves nobody out.** If a game is earlier than announced, every team that could play in it is on the list, for that very time. So is a team that a redraw or a correction puts into a game which was once announced for later. Delaying a game never lists a team that could already play in it. Who is asked about a wholly new game is only tested.
- **A team's next game is the earliest unplayed one that it could be in,** and in a draw with no clashes it's theirs whatever happens. The games after a win or a loss are found by the same code, on a draw with that result supposed. That step is only tested.
- **Only an organizer can change** the teams, the draft, the published draw, the results or the announcements, by any mutation.

## What's checked on every change
The server saves nothing that breaks one of the rules in src/rules.stet. It runs the proved clash check on each new published draw, and looks for a yes from each team on the proved list. It also checks that an answer comes from that team's captain, that nobody makes themselves a captain once the draw is out, and that a played game stays as it was.

## What's only tested
Everything else: that the draft and the teams' answers stay hidden, that an old yes is forgotten, the laid-out draws, the clock changes, the emails and every screen. The tests include stale screens, lost replies, a captain backing out as the organizer publishes, and a crash while publishing. test/largest.py runs 64 teams and 250 games through the built server.

    stet prove --thorough
    stet test --thorough --scripts

## Reading the code
- share/ is the draw itself, which the server and the page both use. Start at draw.stet, and then paths.stet, clashes.stet and outlook.stet.
- src/ is the server. state.stet is what it saves, rules.stet what every change must keep, access.stet who may see what, and agreement.stet who has to agree.
- site/ is the page, which starts in site/src/app.stet.

The page uses Stet's look, data table, dialogs, tabs, toasts and icons. It leaves out these parts:
- extra/data_table for the draw's board, whose cells are games placed by time and strip, and not rows to sort.
- extra/tree_view and extra/zoomable for the brackets, which join left to right and should stay readable, so they scroll.
- extra/sortable, since a game is given a time and a strip, and not a place in a list.
- The combobox, since a plain select can group the entrants that still need a game, and is quicker on a phone at the rink.

## Putting it online
Stet's pages are experimental, and `stet doc KNOWN.pages` lists their known bugs.

For a hosting service, run `stet release --verify --target x86_64-linux-gnu` and then `stet deploy docker`, which adds a Dockerfile and out/backup. Ship everything in out/, and give it these settings. `stet doc DEPLOY BACKUPS` has the rest.
- HOST=0.0.0.0 serves other machines, and PORT is 8080 by default. HOSTS lists the names that people call it by, separated by commas, such as notes.example.com or a router's nas.lan or nas.fritz.box. The server refuses any other, apart from an address or a local name such as localhost.
- STET_BEHIND_PROXY=https says that a proxy in front of it handles TLS. With no proxy, as on a local network, set it to `none`. Passwords and cookies then travel unencrypted.
- DATA is the folder that it saves in, which has to be on a disk that lasts. After the first start, set DATA_THERE=1, so that it won't start empty if that disk is missing. Back it up with `out/backup --from FOLDER --to NEW_FOLDER`, and never with cp.
- ADMIN_EMAIL and ADMIN_PASSWORD add an admin. Use an address that's yours, since its mail can reset the password. If no admin can sign in, a new address adds another.
- Admins make other people organizers or admins, and can demote or disable each other. Organizers can invite members and disable them.
- SMTP is the mail relay's HOST:PORT, and SMTP_LOGIN is user:password@HOST if it needs a login. MAIL_FROM is the sender's address, and SITE_URL is where a mail's links lead.
