# Crossword Rivals

Crossword Rivals is a web app that keeps a standing rivalry between friends who take the same newspaper. One of them starts a *circle*, which makes her its *host*, and invites the others by email. Each friend enters a puzzle's date, their minutes and how many words they looked up, whenever they get around to it. Every two friends have a match of their own. Fewer lookups wins a puzzle, then fewer minutes, and the first to win five takes a set.

The front page shows your matches, and the puzzles that friends have left waiting for you. Their figures for a puzzle stay sealed until yours are in, and so do the notes that they leave on it. A calendar keeps your own record, and each match's page sets that beside your rival's. The Circle page says who has entered nothing for ten days.

On your account page you can ask for a morning letter, every day or on Sundays. It's emailed at 7:00 in your time zone, but only if there's news.

Anyone can create an account. There's no site admin, since each host looks after her own circle.

## Running it
You need Stet, and Node 22.15 or later. Run this in the project's folder:

    stet run --watch

The first build takes a minute or two, and ends by printing `Open http://127.0.0.1:8081`. It needs no settings. It saves its data in the folder data/, and prints each email in the terminal instead of sending it.

### An example
In this example Ann and Bo join, enter today's puzzle, and see who won.

1. Open http://127.0.0.1:8081 and press **Create an account**. Enter `ann@example.com`, the name `Ann` and the password `seven-letter-word`, and press **Join**.
2. The terminal prints her code, among its other lines. Yours will be different from this one. Type it into **Code**, and press **Join** again.

       mail: not sent, to "ann@example.com": "Your code to join Crossword Rivals"
       mail:   9mf4-a24a-y3kk

3. Name the circle `The Inkblots` and the newspaper `The Courier`, and press **Start the circle**.
4. Press **Circle**, enter `Bo` and `bo@example.com` under "Invite a friend", and press **Invite**.
5. Open the same address in a private window, so that Ann stays signed in. Repeat steps 1 and 2 there with `bo@example.com` and `Bo`, and then press **Join The Inkblots**.
6. In Ann's window, press **Today**. Enter `25` minutes and `0` words looked up, press **Enter my figures**, and then press **Yes, put them in**.
7. Bo's window now lists that puzzle as "Left by Ann". Enter `18` minutes and `2` words looked up there, in the same way.

Bo's window says "You lost by 2 lookups", and Ann's says "You won by 2 lookups". He was quicker, but lookups count first.

## What's proved and what's only tested
Stet proves these things about the server, for every possible request:
- Figures that are in are never changed or removed, and nobody enters them in someone else's name.
- A puzzle's figures and notes can only be opened for someone who has entered that puzzle.
- A match has just the puzzles that both friends have solved, scored by the rules above, in the order that the second results arrived. Both friends are sent the same score, and a finished set never changes.
- Nobody gets into a circle unless they started it or its host invited them. When someone joins, everyone who was there before gets a notice.
- Figures and notes are only saved in the circle that the request names.
- Only a note's author or the present host can erase it.
- A morning letter is only written for someone who has letters turned on.

The proofs take Stet's word for storage and signing in. These things are only tested:
- The page shows what the server sent, and sends what you meant.
- No other reply hints at anything sealed, a note is filed under the right puzzle, and circles can't see into each other.
- The front page's lists, the calendar and the usual times are right.
- Each email goes to the right person at the right time, and a morning letter neither misses nor repeats any news.
- The server recovers from crashes and outages, and opens data that past releases saved.

[CHECKS.md](CHECKS.md) has the full lists, and says where each proof stops. These two commands check it all, in a few minutes:

    stet prove --thorough
    stet test --thorough --scripts

## Known limits
- Figures are taken on trust, and so is who is behind an address.
- A host can peek at sealed figures by inviting a second account of her own. Those who are already in the circle get a notice about it, but those who join after it get none.
- Someone who has gone can start a circle and invite those he left, as any stranger can. The invitation shows his present name.
- If a host falls silent for good, nobody can invite, remove or take over.
- After a hand-over, an open invitation says that the new host sent it.
- An invitation's letter is dropped if the mail is down for over three days, and the host isn't told.
- The form for joining can't ask for a new code once one has expired, so one has to start again.
- A direction mark in a name can turn the page's sentences backwards.
- A very long name, address or link can make a page scroll sideways on a phone.
- The scoreboard's squares are blank in high-contrast mode.
- While twelve front pages are open on ten years of puzzles, each save in any circle costs about half a second of CPU.
- Invitations used to have no ids. If the same person was invited twice by the same name back then, and both letters are still held up at the upgrade, both go.

## Putting it online
Run `stet release`, which proves and tests the program, and builds it in out/. Copy all of that folder to the server, and start out/main with these environment variables.
- HOST=0.0.0.0 lets other machines reach it, and PORT is 8080 by default. HOSTS lists the names that people call it by, separated by commas, such as rivals.example.com or a router's nas.lan. The server refuses any other, apart from an address or a local name such as localhost.
- STET_BEHIND_PROXY=https says that a proxy in front of it handles TLS. With no proxy, as on a local network, set it to `none`. Passwords and cookies then travel unencrypted.
- DATA is the folder that it saves in, which has to be on a disk that lasts. After the first start, set DATA_THERE=1, so that it won't start empty if that disk is missing.
- SMTP is the mail relay's HOST:PORT, and SMTP_LOGIN is user:password@HOST if the relay needs a login. MAIL_FROM is the sender's address, and SITE_URL is where an email's links lead. Joining takes a mailed code, so nobody can join without these. To try it out with no relay, set SMTP=log, which prints the mail.

Never copy the data folder while the server is running. Back it up with `out/backup --from FOLDER --to NEW_FOLDER`. `stet deploy docker` adds that program and a Dockerfile, but it needs Stet's extra tools, which our copy lacks. Without them, stop the server before you copy the folder.

Stet's support for web pages is still experimental. The time zones' rules are built into the server, so build it again with a newer Stet when a country changes its clocks.

## Changing it
[NOTES.md](NOTES.md) has the program's rules, and [AGENTS.md](AGENTS.md) says where things are and how to work on them.

The page uses Stet's look, data table, combobox, dialog, toasts, tooltips, relative times, avatars and icons. It leaves out tabs and menus, so that every choice is in plain sight. The calendar and the scoreboards are drawn as crossword grids, and aren't data tables, since they have no rows to sort.
