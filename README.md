# Crossword Rivals

A standing crossword rivalry for friends who take the same newspaper. One of them starts a *circle* and invites the others by email. Each enters a puzzle's date, their minutes and how many words they looked up, whenever they get around to it. Every two friends have their own match: fewer lookups wins a puzzle, then fewer minutes, and the first to five takes a set.

The front page has your matches, and the puzzles that friends have left waiting. Their figures for a puzzle stay sealed until yours are in, and so do the notes that they leave in its margin. A calendar keeps your own record, and each match's page sets it beside your rival's, in "How you compare". A puzzle that's sealed from you counts there only as one that they've solved. NOTES.md has all the rules.

A host can still peek by inviting a second account of her own. Whenever someone joins, the others get a notice with their name and address. But you get none about anyone who was there before you, so an account that she brings in first looks like any other friend.

Anyone can ask on their account page for a morning letter, every day or on Sundays. It's emailed at 7:00 in their time zone if there's news: who joined, who has gone quiet, what's waiting, results and notes. The Circle page also says who has entered nothing for ten days.

    stet run --watch    # serves it at http://127.0.0.1:8081, and prints the mail that it would send
    stet test           # add --scripts to try the built server too
    stet prove

It needs Node 22.15 or later, and no settings or data. Joining takes a mailed code, so a built server needs a mail relay (below), or SMTP=log to print its mail. There's no site admin, since each circle's host looks after her own.

## What's proved
For every mutation, including any that's added later (src/rules.stet). Each is also checked before a change is saved.
- Figures that are in are never changed or removed. Nobody enters them in someone else's name, or for a date that hasn't begun or is before the first crossword.
- Each new result is numbered after all of its circle's earlier ones.
- Nobody gets into a circle unless they started it or its host invited their address. That's the address of their account, and it never changes. That they've confirmed it is checked as they join.
- Joining uses an invitation up, and nobody is invited while they're in, so someone who is removed has none to come back with.
- When someone joins, everyone else who is or has been in that circle gets a notice, with the newcomer's true address, the time, and their name and the host's as they were then. Only its reader can clear it, and only the same person's next joining can rewrite it.
- Only the host renames a circle, invites to it, hands it over or removes someone else, and only while she's in it.
- A circle's last member takes its invitations with her, and nobody joins it again.
- Whoever leaves or is removed is kept as a past rival until they come back, and nobody else is made one. The name that they had is saved as they go, and never changes.
- Only its author writes a note. Only they erase it, or the present host if she has entered its puzzle. Only you tidy your waiting list. All of those take being in the circle now. A note is never edited.
- No person, invited friend, circle or newspaper is given a name with a line break or any other control character in it.
- No invitation or joining takes a circle past 12, counting invitations, and a host makes at most 24 invitations a day.
- An account adds at most 100 notes a day, less any that are erased, and starts no circle on a day when it has left five.
- Only you turn your letters on, change their zone, or choose between every day and Sundays. The link that stops them never changes. It isn't proved that only you and that link can turn them off.
- Your bookmark, which says how much of a circle's news you've been told, never goes back. Nor does the date of your last letter. Each note records which results came before it.
- Entering a puzzle or getting into a circle always restarts the ten days until you're called quiet, and nothing else does.

For the match that a player is sent (src/matches.stet, src/fair_play.stet and share/):
- You get your match with anyone else who is or has been in your circle, and with no stranger. The front page has the score of your match with each present friend.
- It has one game for each puzzle that you've both solved, and no others, with each side's own figures, in the order that the second results arrived.
- Fewer lookups wins a game, then fewer minutes. A set ends at one side's fifth win, and the score counts those sets and the open one's wins.
- Two friends are sent the same sets and the same score, each from their own side.
- Once a set has been sent as finished, it's the same in every later reply, whatever anyone does meanwhile.
- A match's two waiting lists have just the puzzles that one of you has solved and the other hasn't, less any that you've set aside from your own.

For "How you compare" (src/matches.stet and src/record.stet):
- Your column is sent the same totals as your Puzzles page, and the other column is that rival's.
- "Puzzles solved" counts each puzzle that its player has entered in this circle.
- The other rows use only the puzzles that you've entered too. Of those, the count with no lookups and the fastest are right, and each weekday's usual time comes from just that day's minutes. Taking their median is only tested.

For entering a puzzle (src/puzzles.stet):
- Figures name the circle that they're for. A friend's first for a puzzle with a valid date are accepted just when that friend is in it, and are saved as they were sent, there and nowhere else. That the page names the circle that was on screen is only tested.
- A puzzle's page has your own figures, and each friend that it lists has theirs shown just when you've both solved it.

For leaving (src/leaving.stet and src/access.stet):
- A circle's lists of friends and past rivals, and its notes' authors, have the present name of someone who is in it, and the saved name of someone who has gone. That pages and letters take their names from those is only tested.
- A request to leave only takes you out of the circle that it names, and only closes that circle if it says so. That the page asks you about the same thing is only tested.

For notices (src/notices.stet):
- You're sent each notice that you have in your present circle, once, newest first, and no other. It has what was recorded, and says that the newcomer has gone just when they aren't in the circle now.
- "Got it" clears the joining that it names, and none of your other notices, even a later one about the same person.

For writing and erasing a note (src/remarks.stet):
- A note is only saved in the circle that it names, and only while its author is in that.
- Its author and the present host can always erase a note that they can read, and nobody else can. That removes the note, and changes no other note, figure or table.
- A note that's sealed from you gets the same refusal as one that doesn't exist.

For an invitation's letter (src/invitation_mail.stet):
- It's only judged to be still wanted while its address has an open invitation with its own id. That each invitation has a new id, and that only a wanted letter is mailed, is only tested.
- Its text has 13 lines and no other control character, whatever the names are, even ones that were saved or queued by an earlier release. What those lines say, and that this is the text that's mailed, is only tested.

For the morning letter (src/news.stet, src/quiet.stet, src/morning_letter.stet, src/morning_mail.stet and src/subscriptions.stet):
- A letter is only written for someone who is in a circle and has letters on, once it's due, and with a later date than their last. Working out their date and their 7:00 is only tested.
- The news that's gathered for you comes after the bookmark that it's gathered from. Each notice is one of yours. Each game has the figures that were entered, and a rival completed it. Each note is someone else's, on a puzzle that you'd already entered. Each waiting puzzle was entered by a present friend.
- The friends who are called quiet are just the present ones who have been silent for 240 hours. Giving the members in earlier data a time to count from is only tested.
- Recording a letter moves your bookmark past everything that had happened when it was written. A morning with no letter to record leaves it where it was.
- A line break in a name or a note can't split one of the letter's lines. Quoting a note begins each of its lines with "> ".
- The text that's handed to the relay is that of a letter written for that reader.
- The link that stops letters can only stop its own reader's, and changes nothing else in the app's tables. That a good link is always accepted is only tested.

The steps between those are only tested: that your letter has the news from your own bookmark, that every note in it is quoted, that it's mailed to your address, and that it's recorded just when the relay takes it. So it isn't proved that you never get someone else's letter, the same news twice, or two letters in a day.

For what's private (src/access.stet, src/main.stet and src/privacy.stet):
- Saved figures and notes can only be opened through two functions, and those give you nothing about a puzzle until your own figures for it are in. That a note is saved under the puzzle that it was written for is only tested.
- No query can test a guess against sealed figures or notes. A match and its score don't depend on figures that are sealed.
- Only the code that writes a letter can read as someone who isn't calling, and it goes through those same two functions.
- No query's reply or refusal depends on what someone else has set aside. That covers the queries that privacy.stet lists, and test/queries_listed.py fails if one is missing.

### Where the proofs stop
- They end at what a query returns or a mutation saves. They take Stet's word for the store, for sign-in and for sending the reply, and say nothing of the page, of timing or of a call that panics.
- Code that can't open two saved results can still tell whether they're equal. None does, and that is only tested.
- The rules are about this program's changes. Of rows that were saved some other way, a start checks only that each result is sealed and numbered for its circle.

## What's only tested
- That no other reply hints at sealed figures or notes, and that no mutation's reply tells what's been set aside. src/access.tests plays scenes twice with only the secret changed, including where the reader has set the puzzle aside, and where its solver has gone or come back.
- The front page's waiting lists and latest results, the banners for a set, the order of a match's waiting lists, and that a puzzle which is set aside can always be put back. src/season.tests compares those and the matches with a separate scorekeeper after each event of six seasons, in which friends leave, come back and set puzzles aside, and the server is killed.
- The medians in "How you compare", and what its table shows. src/season.tests compares both columns with the scorekeeper's too. src/comparison.tests has the ticket's cases, and measures the table in Chromium on screens from 320 pixels wide.
- That people get no notice of joinings from before their first, and that clearing one is never undone except by a new joining. src/notices.tests compares everyone's notices with a separate model's as six people come and go.
- That a letter leaves no news out, that its waiting puzzles are those of the front page, and its order, counts, scores and wording. src/news.tests compares four weeks of previews and letters with a separate model's, and src/morning_mail.tests has the ticket's cases. That it doesn't hint at anything sealed is tested by playing scenes twice.
- That letters go at 7:00, and that one goes after an outage. src/outages.tests also tries bad addresses, crashes, and a slow relay, which is made to drop a letter that's no longer true. A letter can come twice if the relay's answer is lost, or the server dies before saving it.
- That names with accents or in other alphabets are accepted, and that a refusal is shown at its field.
- That data from before there were notices, or morning letters, still opens and works. src/upgrade.tests starts on test/earlier_data and test/data_before_letters, which those releases saved.
- That nothing a leaver does changes a reply to the old circle, by playing a scene twice in src/access.tests, and that those who had already gone are given their names at the first start.
- That no other press that's held up changes its player's next circle (src/late_presses.tests).
- The form's date after a computer has slept (src/waking.tests), and which puzzles' pages have a form.
- That an invitation's letter is mailed just when it's still open, whichever way it ends and even with a slow relay, and that any address which can join can be invited.
- That other fair requests are accepted, that a visitor sees nothing, and that circles can't see into each other.
- Which notes are listed, the calendar, the mail and everything on the page, with stale screens, lost replies, races and crashes.

Figures are taken on trust, and so is who is behind an address. Scores are worked out from all the results at each request. For 12 friends who have solved every puzzle for ten years (test/ten_years.py), the front page's took about a quarter of a second, and a letter with all of that as news took no longer. An open account page works out its preview every two seconds.

## Known limits
- A host's second account is never announced to those who join after it.
- Someone who has gone can start a circle and invite those he left, as any stranger can. They then see his present name, and his circle's, until they decline.
- If a host falls silent for good, nobody can invite, remove or take over.
- After a hand-over, an open invitation says that the new host sent it.
- An invitation's letter is dropped if the mail is down for over three days, and the host isn't told.
- The form for joining can't ask for a new code once one has expired, so one has to start again.
- A direction mark in a name can turn the page's sentences backwards.
- A very long name, address or link can make a page scroll sideways on a phone.
- The scoreboard's squares are blank in high-contrast mode.
- While twelve front pages are open on ten years of puzzles, each save in any circle costs about half a second of CPU.
- Invitations that an earlier release made have no ids. If it invited the same person twice by the same name, and both letters are still held up at the upgrade, both go.

## Where things are
- src/ is the server. Start with state.stet, rules.stet and access.stet. Most other files export one feature, and have their tests beside them. results.stet, fair_play.stet and privacy.stet are only for proofs.
- For the morning letter, subscriptions.stet has the choice, news.stet gathers the news, morning_letter.stet words it, mornings.stet says when it's due, and morning_mail.stet sends it.
- share/ has the scoring and the wording of figures, which the server and the page both use.
- site/ is the page, which starts in site/src/app.stet.

The page uses Stet's look, data table, combobox, dialog, toasts, tooltips, relative times, avatars and icons. It leaves out tabs and menus, so that every choice is in plain sight. The calendar and the scoreboards are drawn as crossword grids, and aren't data tables, since they have no rows to sort.

## Putting it online
Stet's pages are experimental, and `stet doc KNOWN.pages` lists their known bugs.

For a hosting service, run `stet release --verify --target x86_64-linux-gnu` and then `stet deploy docker`, which adds a Dockerfile and out/backup. Ship everything in out/, and give it these settings. `stet doc DEPLOY BACKUPS` has the rest.
- HOST=0.0.0.0 serves other machines, and PORT is 8080 by default. HOSTS lists the names that people call it by, separated by commas, such as notes.example.com or a router's nas.lan or nas.fritz.box. The server refuses any other, apart from an address or a local name such as localhost.
- STET_BEHIND_PROXY=https says that a proxy in front of it handles TLS. With no proxy, as on a local network, set it to `none`. Passwords and cookies then travel unencrypted.
- DATA is the folder that it saves in, which has to be on a disk that lasts. After the first start, set DATA_THERE=1, so that it won't start empty if that disk is missing. Back it up with `out/backup --from FOLDER --to NEW_FOLDER`, and never with cp.
- SMTP is the mail relay's HOST:PORT, and SMTP_LOGIN is user:password@HOST if it needs a login. MAIL_FROM is the sender's address, and SITE_URL is where a mail's links lead.
- The time zones' rules are built into the server, so build it again with a newer Stet when a country changes its clocks.
