# Notes

## Open questions
- **May someone who has gone invite those he left?** Like anyone with an account, he can start a circle
  and invite them by address. Each then finds a card on their own front page, with his present name and
  his new circle's, until they decline it. That's taken to be about his circle and not theirs, so rule
  11 doesn't stop it.

## Rules that always hold
Who may see and do what:
- A **visitor** can create an account and sign in, and sees nothing else. Anyone may make one. With
  the link from someone's morning letter they can stop that person's letters, and do nothing more.
- Someone **with an account** can start a circle unaided, or accept an invitation to their own
  address. They see nothing of a circle that they aren't in, except the name, newspaper and host of
  one that has invited them.
- A **friend** in a circle enters their own figures, sees their own matches and which puzzles the
  others have solved, and can leave. They never see a match between two of their friends.
- A circle's **host** is a friend who also invites people, removes them, names the circle, and can
  erase any note that she can read. She sees no more of anyone's figures than the others do.

The game:
1. I can't see a friend's figures for a puzzle, or what's been said about it, until mine are in.
2. Once my figures are in, nobody can change or remove them, or enter them again. They're fixed as
   they go in, even if no friend has solved that puzzle yet.
3. Nobody can enter figures in my name.
4. Fewer lookups wins a puzzle. If those are equal, fewer minutes does. Equal figures are a draw,
   which is listed in its set and scores for neither.
5. Every two friends have a match of their own, and both see the same score.
6. A puzzle that only one of us solved counts for neither.
7. Puzzles count in the order that the second result arrived, whatever their dates.
8. The first to win five puzzles takes the set, and a finished set never changes.
9. Nobody gets into a circle unless they started it or its host invited them.
10. A match never vanishes for someone who stays in the circle, even if their rival leaves.
11. Someone who has gone can't change anything in the circle, or what it sees, even if they were its
    last host. They can only answer a new invitation.
12. Nobody joins my circle without my being told, and only I can clear that notice.
13. Only a note's author or the present host can erase it, and neither learns anything about a
    sealed puzzle by trying.
14. No name adds a line to a letter.
15. My figures and notes are only ever saved in the circle that I meant them for.
16. No held-up letter goes once its invitation has ended, even if that person is invited again.

The morning letter:

17. It tells me nothing that the site wouldn't show me at the moment it's mailed, and doesn't hint at
    anything sealed.
18. I get none unless I've asked for them, and haven't stopped them.
19. I never get two on one date, by the zone that I'm in at the second, or the same news twice. The one
    exception is a letter that's repeated because its delivery was never confirmed.

How you compare:

20. My own column always agrees with my Puzzles page.
21. A rival's column leaves out what's sealed from me, except in "Puzzles solved". So it can differ from
    their own Puzzles page.

## Other rules that you'd notice
- Nobody can enter a puzzle whose date hasn't begun anywhere on Earth, or is before the first
  crossword, in 1913.
- The front page's form offers your device's present date, however soon after waking you begin. If the
  day has changed since you began typing, it asks for one. A date that you typed yourself stays.
- That form takes no date after your today. A later puzzle's own page takes your figures if anyone who
  is or has been in your circle has entered it.
- Figures and notes are for the circle that was on screen when you pressed "Enter my figures" or "Add
  my note". If you aren't in it when they arrive, the page says so, and nothing is saved or unsealed.
  So it is with setting a puzzle aside or putting it back, inviting, withdrawing, removing, handing
  over and renaming the circle.
- Minutes are whole, from 1 to 9,999, and lookups are from 0 to 999.
- You're in one circle at a time. A circle holds 12 people, counting open invitations.
- If you've left five circles in a day, by UTC, you can't start another until the next.
- Someone who joins late finds all of the circle's earlier puzzles waiting for them. Once they've
  solved one, they see what was entered for it, even by someone who had already left.
- When someone accepts an invitation, everyone else who is or has been in that circle gets a notice
  at the top of the front page. A past rival finds it only if they come back, and people who first
  join later get none. Nor is there one for a joining from before there were notices.
- A notice has the newcomer's name and the host's as they were then, the newcomer's address, and the
  date where the reader is. It says so if the newcomer has gone. An invitation warns of this, on the
  page and in its letter.
- You have one notice at most about each person, newest first. It stays until you press "Got it", on
  any device. Joining again replaces it or brings it back, and a "Got it" for the earlier joining
  then does nothing.
- The name of a person, an invited friend, a circle or a newspaper can't be given a line break, a
  tab or any other control character, or Unicode's line or paragraph separator. One that was saved
  with those can be left as it is, and a letter has a space for each of them. Direction marks and
  joiners are allowed, since other alphabets use them.
- An address for joining or inviting is in plain ASCII, so a domain with accents takes its xn-- form.
- An invitation is for one email address, and stays open until it's answered or withdrawn. A host
  can send 24 a day, by UTC.
- You can set a waiting puzzle aside, and put it back. It stays sealed, it still counts if you enter
  it, and your friends aren't told.
- Once you've entered a puzzle, you can leave notes on it, of up to 1,000 characters, and erase your
  own. A note can't be edited. You can leave 100 a day, by UTC, not counting any that are erased.
- On a puzzle that she has entered, the host can erase anyone's note, even if its author has left.
  It goes for everyone. On any other, she's refused as she is for a note that doesn't exist.
- If you leave or are removed, you no longer see the circle, but your figures and notes stay in it.
  Your friends keep their matches with you, where a puzzle that you left waiting can still count.
  It's listed in that match and not on their front page, or else among those that they've set aside.
  If you're invited back, everything is as you left it.
- A circle knows someone who has gone by the name that they had when they went, on every page and in
  every letter, until they come back. Their account and their present circle have their present name.
  Anyone who went before those names were saved keeps the one that they had at the first start after that.
- A host has to hand the circle to a friend before she leaves. If she's the last one in it, it
  closes for good, and its invitations are withdrawn.
- A present friend is quiet once they've entered no puzzle for 240 hours, counted from their last
  entry, or from joining or starting the circle. The Circle page tells the others, with that date
  where they are. For data from before there were letters, it counts from the first start after that.

### How you compare
- Each match's page has this table, even before the first game or after the rival has left. It goes by
  what was entered in this circle, keeps up as the score does, and fits a phone.
- Its columns are "You" and then the rival. Its rows are the puzzles solved, those with no lookups, the
  fastest of those, and the usual time on each day from Monday to Sunday, by the puzzle's date. That's
  the median of the minutes, with a half rounded up.
- A count of none is 0. A time with nothing to go on is a dash, and its row stays.
- Your column has all of your puzzles. A rival's puzzle that you haven't entered counts as solved, since
  that's no secret, and is in none of their other rows. A line under the table says how many of those
  there are, including any that you've set aside.

### The morning letter
- You choose never, every day or Sundays, and start at never. It's due at 7:00 in your time zone,
  which is first your device's. An unknown zone is refused.
- News is what has happened since your last letter, since you turned letters on, or since you last
  joined the circle, whichever is latest. With none, there's no letter. Changing your zone, or between
  every day and Sundays, loses none, and nor does the preview.
- It's plain text, with the subject "Your crossword news". Its parts are these, less any that's empty:
  1. **Who joined:** the name and address in each new notice that you haven't cleared. It stays uncleared.
  2. **Who has gone quiet,** and since what date, once for each silence that still lasts. A silence is
     news only at its 240th hour, so if you turn letters on or join after that, only the Circle page
     tells you.
  3. **Waiting for you:** each puzzle on your front page's list that a present friend has newly entered,
     with who has left it and a link, and then how many are waiting in all.
  4. **Results:** each game that a rival's entry completed, with both sides' figures, who won and any
     set that it ended, and then the score of each of those matches.
  5. **Notes** that others wrote on a puzzle that you'd already entered, with the author and a link.
     Each line of one begins with "> ", whichever kind of line break it has.
- Results and notes are news even if that friend has left. Each list has the newest 20, waiting
  puzzles by their dates, and says how many more there are. Those count as told.
- Each letter ends with a link whose button stops them, with no sign-in. It's the same link for good,
  even after you turn them on again. Its page shows no name or address. The preview leaves it out.
- If you're in no circle you get no letter, and keep your choice.
- After an outage one letter goes, at any hour, written from how things then stand. If that's before
  7:00, it's that day's letter. If you change how often you get them meanwhile, it waits for your
  next morning.
- After a change of zone, the next letter's date in the new zone is later than the last letter's date in
  either zone. So a move east may bring two on one date by the old zone's clocks.
- A bad address holds up nobody else. A letter that the relay refuses waits for its reader's next
  morning, with its news kept.
