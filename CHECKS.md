# What's proved and tested, in detail
This page is for programmers, and README.md has the short version. `stet prove` proves the claims, and `stet test --scripts` runs the tests.

## What's proved
### Every change
These hold for every mutation, including any that's added later, and are also checked before a change is saved. They're in src/rules.stet, and src/rules.tests breaks each rule on purpose.
- Figures that are in are never changed or removed. Nobody enters them in someone else's name, or for a date that hasn't begun or is before the first crossword.
- Each new result is numbered after all of its circle's earlier ones.
- Nobody gets into a circle unless they started it or its host invited their address. That's the address of their account, and it never changes. That they've confirmed it is checked as they join.
- Joining uses an invitation up, and nobody is invited while they're in, so someone who is removed has none to come back with.
- When someone joins, everyone else who is or has been in that circle gets a notice, with the newcomer's true address, the time, and their name and the host's as they were then. Only its reader can clear it, and only the same person's next joining can rewrite it.
- Only the host renames a circle, invites to it, hands it over or removes someone else, and only while she's in it.
- A circle's last member takes its invitations with her, and nobody joins it again.
- Whoever leaves or is removed is kept as a past rival until they come back, and nobody else is made one. The time and the name that they had are saved as they go, and don't change while they're gone.
- Only its author writes a note. Only they erase it, or the present host if she has entered its puzzle. Only you tidy your waiting list. All of those take being in the circle now. A note is never edited.
- No person, invited friend, circle or newspaper is given a name with a line break or any other control character in it.
- No invitation or joining takes a circle past 12, counting invitations, and a host makes at most 24 invitations a day.
- An account adds at most 100 notes a day, less any that are erased, and starts no circle on a day when it has left five.
- Only you turn your letters on, change their zone, or choose between every day and Sundays. The link that stops them never changes. It isn't proved that only you and that link can turn them off.
- Your bookmark, which says how much of a circle's news you've been told, never goes back. Nor does the date of your last letter. Each note records which results came before it.
- Entering a puzzle or getting into a circle always restarts the ten days until you're called quiet, and nothing else does.

### The match that a player is sent
The claims are in src/matches.stet, src/waiting.stet, src/fair_play.stet and share/.
- You get your match with anyone else who is or has been in your circle, and with no stranger. The front page is sent the score of your match with each present friend.
- It has one game for each puzzle that you've both solved, and no others, with each side's own figures, in the order that the second results arrived.
- Fewer lookups wins a game, then fewer minutes. A set ends at one side's fifth win, and the score counts those sets and the open one's wins.
- Two friends are sent the same sets and the same score, each from their own side.
- Once a set has been sent as finished, it's the same in every later reply, whatever anyone does meanwhile.
- A match's two waiting lists have just the puzzles that one of you has solved and the other hasn't, less any that you've set aside from your own.

### How you compare
The claims are in src/matches.stet and src/record.stet.
- Your column is sent the same totals as your Puzzles page, and the other column is that rival's.
- "Puzzles solved" counts each puzzle that its player has entered in this circle.
- The other rows use only the puzzles that you've entered too. Of those, the count with no lookups and the fastest are right, and each weekday's usual time comes from just that day's minutes. Taking their median is only tested.

### Entering a puzzle
The claims are in src/puzzles.stet.
- Figures name the circle that they're for. A friend's first for a puzzle with a valid date are accepted just when that friend is in it, and are saved as they were sent, there and nowhere else. That the page names the circle that was on screen is only tested.
- A puzzle's page is sent your own figures, and each friend that it lists has theirs shown just when you've both solved it.

### Leaving
The claims are in src/leaving.stet and src/access.stet.
- A circle's lists of friends and past rivals, and its notes' authors, have the present name of someone who is in it, and the saved name of someone who has gone. That pages and letters take their names from those is only tested.
- A request to leave only takes you out of the circle that it names, and only closes that circle if it says so. That the page asks you about the same thing is only tested.

### Notices
The claims are in src/notices.stet.
- You're sent each notice that you have in your present circle, once, newest first, and no other. It has what was recorded, and says that the newcomer has gone just when they aren't in the circle now.
- "Got it" clears the joining that it names, and none of your other notices, even a later one about the same person.

### Writing and erasing a note
The claims are in src/remarks.stet.
- A note is only saved in the circle that it names, and only while its author is in that.
- Its author and the present host can always erase a note that they can read, and nobody else can. That removes the note, and changes no other note, figure or table.
- A note that's sealed from you gets the same refusal as one that doesn't exist.

### An invitation's letter
The claims are in src/invitation_mail.stet.
- It's only judged to be still wanted while its address has an open invitation with its own id, or with none if it has none. That each invitation has a new id, that only a wanted letter is mailed, and the guess that's made for a letter with no id, are only tested.
- Its text has 13 lines and no other control character, whatever the names are, even ones in older data. What those lines say, and that this is the text that's mailed, is only tested.

### The morning letter
The claims are in src/news.stet, src/quiet.stet, src/morning_letter.stet, src/morning_mail.stet and src/subscriptions.stet.
- A letter is only written for someone who is in a circle and has letters on, once it's due, and with a later date than their last. Working out their date and their 7:00 is only tested.
- The news that's gathered for you comes after the bookmark that it's gathered from. Each notice is one of yours. Each game has the figures that were entered, and a rival completed it. Each note is someone else's, on a puzzle that you'd already entered. Each waiting puzzle was entered by a present friend.
- The friends who are called quiet are just the present ones who have been silent for 240 hours. Giving the members in older data a time to count from is only tested.
- Recording a letter moves your bookmark past everything that had happened when it was written. A morning with no letter to record leaves it where it was.
- A line break in a name or a note can't split one of the letter's lines. Quoting a note begins each of its lines with "> ".
- The text that's handed to the relay is that of a letter written for that reader.
- The link that stops letters can only stop its own reader's, and changes nothing else in the app's tables. That a good link is always accepted is only tested.

The steps between those are only tested: that your letter has the news from your own bookmark, that every note in it is quoted, that it's mailed to your address, and that it's recorded just when the relay takes it. So it isn't proved that you never get someone else's letter, the same news twice, or two letters in a day.

### What's private
The claims are in src/access.stet, src/main.stet and src/privacy.stet.
- Saved figures and notes can only be opened through two functions, and those give you nothing about a puzzle until your own figures for it are in. That a note is saved under the puzzle that it was written for is only tested.
- No query can test a guess against sealed figures or notes. A match and its score don't depend on figures that are sealed.
- Only the code that writes a letter can read as someone who isn't calling, and it goes through those same two functions.
- No query's reply or refusal depends on what someone else has set aside. That covers the queries that privacy.stet lists, and test/queries_listed.py fails if one is missing.

### Where the proofs stop
- They end at what a query returns or a mutation saves. They take Stet's word for the store, for sign-in and for sending the reply, and say nothing of the page, of timing or of a call that panics.
- Code that can't open two saved results can still tell whether they're equal. None does, and that is only tested.
- The rules are about this program's changes. Of rows that were saved some other way, a start checks only that each result is sealed and numbered for its circle.

## What's only tested
- That no other reply hints at sealed figures or notes, and that no mutation's reply tells what's been set aside. src/access.tests plays scenes twice with only the secret changed, including where the reader has set the puzzle aside, and where its solver has gone or come back.
- The front page's waiting lists and latest results, the banners for a set, the order of a match's waiting lists, and that a puzzle which is set aside can always be put back. src/season.tests compares those and the matches with a separate scorekeeper after each event of six seasons, in which friends leave, come back and set puzzles aside, and the server is killed.
- The medians in "How you compare", and what its table shows. src/season.tests compares both columns with the scorekeeper's too. src/comparison.tests reads the table back, and measures it in Chromium on screens from 320 pixels wide.
- That people get no notice of joinings from before their first, and that clearing one is never undone except by a new joining. src/notices.tests compares everyone's notices with a separate model's as six people come and go.
- That a letter leaves no news out, that its waiting puzzles are those of the front page, and its order, counts, scores and wording. src/news.tests compares four weeks of previews and letters with a separate model's, and src/morning_mail.tests reads whole letters. That it doesn't hint at anything sealed is tested by playing scenes twice.
- That letters go at 7:00, and that one goes after an outage. src/outages.tests also tries bad addresses, crashes, and a slow relay, which is made to drop a letter that's no longer true. A letter can come twice if the relay's answer is lost, or the server dies before saving it.
- That names with accents or in other alphabets are accepted, and that a refusal is shown at its field.
- That data from before there were notices, or morning letters, still opens and works. src/older_data.tests starts on test/data_before_notices and test/data_before_letters, which those releases saved.
- That nothing a leaver does changes a reply to the old circle, by playing a scene twice in src/access.tests, and that those who had already gone are given their names at the first start.
- That no other press that's held up changes its player's next circle (src/late_presses.tests).
- The form's date after a computer has slept (src/waking.tests), and which puzzles' pages have a form.
- That an invitation's letter is mailed just when it's still open, whichever way it ends and even with a slow relay, and that any address which can join can be invited.
- That other fair requests are accepted, that a visitor sees nothing, that circles can't see into each other, and that nothing in a circle still works for someone who has been removed. src/access.tests finds each export by itself, and has him try it.
- Each kind of mail's sender and subject, and what a bad mail setting does (src/outbox.tests).
- Which notes are listed, the calendar, the mail and everything on the page, with stale screens, lost replies, races and crashes.

## Speed
Scores are worked out from all the results at each request. For 12 friends who have solved every puzzle for ten years (test/ten_years.py), the front page's took about a quarter of a second, and a letter with all of that as news took no longer. An open account page works out its preview every two seconds.
