# Crossword Rivals

A standing crossword rivalry for friends who take the same newspaper. One of them starts a *circle* and invites the others by email. Each enters a puzzle's date, their minutes and how many words they looked up, whenever they get around to it. Every two friends have their own match: fewer lookups wins a puzzle, then fewer minutes, and the first to five takes a set.

The front page has your matches, and the puzzles that friends have left waiting. Their figures for a puzzle stay sealed until yours are in, and so do the notes that they leave in its margin. A calendar keeps your own record. NOTES.md has all the rules.

    stet run --watch    # serves it at http://127.0.0.1:8081, and prints the mail that it would send
    stet test           # add --scripts to try the built server too
    stet prove

It needs Node 22.15 or later, and no settings or data. Joining takes a mailed code, so a built server needs a mail relay (below), or SMTP=log to print its mail. There's no site admin, since each circle's host looks after her own.

## What's proved
For every mutation, including any that's added later (src/rules.stet):
- Figures that are in are never changed or removed, and nobody enters them in someone else's name.
- Each new result is numbered after all of its circle's earlier ones.
- Nobody gets into a circle unless they started it or its host invited their address. Only the host renames it, hands it over or removes someone else.
- Only its author writes or erases a note, and only you tidy your waiting list.

For every query (src/access.stet and src/main.stet):
- Saved figures and notes can only be opened through two functions, and those give you nothing about a puzzle until your own figures for it are in. That no reply hints at them in some other way is tested.

For the scoring (share/ and `access.game`):
- Fewer lookups wins, then fewer minutes, and two friends never disagree about who won.
- A puzzle makes a game only if both have solved it, and takes its place from the second result.
- Given the games in order, each is in exactly one set, a set ends at one side's fifth win, and later games never change a finished set.

## What's only tested
- That a match is put together from those parts correctly, with all the right games, each side's own figures and the right count of sets. src/season.tests compares whole seasons with a separate scorekeeper after each entry, and checks that no finished set changes.
- That fair requests are accepted, that circles can't see into each other, and the limits on dates, invitations and a circle's size.
- The waiting lists, the calendar, the mail and everything on the page, with stale screens, lost replies, races and crashes.

Figures are taken on trust, and a host could peek by inviting a second account of her own, which the whole circle would see. Scores are worked out from all the results at each request. For 12 friends who have solved every puzzle for ten years (test/ten_years.py), the front page's took about a quarter of a second.

## Where things are
- src/ is the server. Start with state.stet, rules.stet and access.stet. Each other file exports one feature, and has its tests beside it.
- share/ has the scoring, which the server and the page both use.
- site/ is the page, which starts in site/src/app.stet.

The page uses Stet's look, data table, dialog, toasts, tooltips, relative times, avatars and icons. It leaves out tabs and menus, so that every choice is in plain sight. The calendar and the scoreboards are drawn as crossword grids, and aren't data tables, since they have no rows to sort.

## Putting it online
Stet's pages are experimental, and `stet doc KNOWN.pages` lists their known bugs.

For a hosting service, run `stet release --verify --target x86_64-linux-gnu` and then `stet deploy docker`, which adds a Dockerfile and out/backup. Ship everything in out/, and give it these settings. `stet doc DEPLOY BACKUPS` has the rest.
- HOST=0.0.0.0 serves other machines, and PORT is 8080 by default. HOSTS lists the names that people call it by, separated by commas, such as notes.example.com or a router's nas.lan or nas.fritz.box. The server refuses any other, apart from an address or a local name such as localhost.
- STET_BEHIND_PROXY=https says that a proxy in front of it handles TLS. With no proxy, as on a local network, set it to `none`. Passwords and cookies then travel unencrypted.
- DATA is the folder that it saves in, which has to be on a disk that lasts. After the first start, set DATA_THERE=1, so that it won't start empty if that disk is missing. Back it up with `out/backup --from FOLDER --to NEW_FOLDER`, and never with cp.
- SMTP is the mail relay's HOST:PORT, and SMTP_LOGIN is user:password@HOST if it needs a login. MAIL_FROM is the sender's address, and SITE_URL is where a mail's links lead.
