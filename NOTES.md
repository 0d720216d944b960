# Notes

## Rules that always hold
Who may see and do what:
- A **visitor** can create an account and sign in, and sees nothing else. With the link from someone's
  morning letter they can stop that person's letters, and do nothing more.
- Someone **with an account** can start a circle unaided, or accept an invitation to their own
  address. They see nothing of a circle that they aren't in, except the name, newspaper and host of
  one that has invited them.
- A **friend** in a circle enters their own figures, sees their own matches and which puzzles the
  others have solved, and can leave. They never see a match between two of their friends.
- A circle's **host** is a friend who also invites people, removes them and names the circle. She sees
  no more of anyone's figures than the others do.

The game:
1. I can't see a friend's figures for a puzzle, or what's been said about it, until mine are in.
2. Only I can enter my figures. They're fixed as they go in, even if no friend has solved that puzzle
   yet, and nobody can change them, remove them or enter them again.
3. Fewer lookups wins a puzzle. If those are equal, fewer minutes does. Equal figures are a draw,
   which is listed in its set and scores for neither.
4. Every two friends have a match of their own, and both see the same score. A puzzle that only one of
   them solved counts for neither.
5. Puzzles count in the order that the second result arrived, whatever their dates. The first to win
   five takes the set, and a finished set never changes.
6. In "How you compare", my own column always agrees with my Puzzles page. A rival's puzzle that I
   haven't entered counts in their "Puzzles solved", and in none of their other rows. A line under the
   table says how many of those there are, including any that I've set aside.
7. A note is never edited, and only its author or the present host can erase it, for everyone. The host
   can erase any on a puzzle that she has entered, even if its author has left. Trying to erase one
   that's sealed gets the same refusal as for one that doesn't exist.

The circle:

8. Nobody gets into a circle unless they started it or its host invited them.
9. When someone accepts an invitation, everyone else who is or has been in that circle gets a notice,
   which a past rival finds only if they come back. It stays until its own reader presses "Got it", on
   any device. Each reader has one at most about each person, so joining again replaces it or brings
   it back.
10. A match never vanishes for someone who stays in the circle, even if their rival leaves.
11. Someone who has gone can't change anything in the circle, or what it sees, even if they were its
    last host. They can only answer a new invitation. Until they come back, its pages and letters know
    them by the name that they had when they went.
12. What I press in a circle only ever changes that circle. If I'm no longer in it when the press
    arrives, I'm refused, and nothing is saved or unsealed. But a late "Got it" just does nothing, if
    I'm in another circle by then or that person has joined again.

The mail:

13. No name adds a line to a letter.
14. No held-up letter goes once its invitation has ended, even if that person is invited again.
15. My morning letter tells me nothing that the site wouldn't show me at the moment it's mailed, and
    doesn't hint at anything sealed.
16. I get no morning letter unless I've asked for them, and haven't stopped them.
17. I never get two on one date, by the zone that I'm in at the second, or the same news twice. The one
    exception is a letter that's repeated because its delivery was never confirmed.

## Other rules that you'd notice

### Puzzles and notes
- Minutes are whole, from 1 to 9,999, and lookups are from 0 to 999.
- Nobody can enter a puzzle whose date hasn't begun anywhere on Earth, or is before the first
  crossword, on 21 December 1913.
- The front page's form offers your device's present date, however soon after waking you begin, and
  takes no later one. If the day has changed since you began typing, it asks for the date, unless you
  typed one yourself.
- A later puzzle's own page takes your figures if anyone who is or has been in your circle has entered it.
- You can set a waiting puzzle aside, and put it back. It still counts if you enter it, and your
  friends aren't told.
- Once you've entered a puzzle, you can leave notes on it, of up to 1,000 characters. You can leave 100
  a day, by UTC, not counting any that are erased.

### Coming and going
- You're in one circle at a time. A circle holds 12 people, counting open invitations.
- If you've left five circles in a day, by UTC, you can't start another until the next.
- An invitation is for one email address, and stays open until it's answered or withdrawn. A host
  can send 24 a day, by UTC.
- An address for joining or inviting is in plain ASCII, so a domain with accents takes its xn-- form.
- The name of a person, an invited friend, a circle or a newspaper can't be given a line break, a
  tab or any other control character, or Unicode's line or paragraph separator. Direction marks and
  joiners are allowed, since other alphabets use them.
- Notices are at the top of the front page, newest first. Each has the newcomer's name and the host's as
  they were then, the newcomer's address, the date where the reader is, and whether the newcomer has
  gone. An invitation warns of this, on the page and in its letter.
- Someone who joins late finds all of the circle's earlier puzzles waiting for them. Once they've
  solved one, they see what was entered for it, even by someone who had already left.
- If you leave or are removed, your figures and notes stay in the circle, and you have them again if
  you're invited back. A puzzle that you left waiting can still count. It's listed in that match and
  not on your friend's front page, or else among those that they've set aside.
- A host has to hand the circle to a friend before she leaves. If she's the last one in it, it
  closes for good, and its invitations are withdrawn.
- A present friend is quiet once they've entered no puzzle for 240 hours, counted from their last
  entry, or from joining or starting the circle. The Circle page tells the others, with that date
  where they are.

### How you compare
- Each match's page has this table, even before the first game or after the rival has left. It goes by
  what was entered in this circle, keeps up as the score does, and fits a phone.
- Its columns are "You" and then the rival. Its rows are the puzzles solved, those with no lookups, the
  fastest of those, and the usual time on each day from Monday to Sunday, by the puzzle's date. That's
  the median of the minutes, with a half rounded up.
- A count of none is 0, and a time with nothing to go on is a dash.

### The morning letter
- You start with no letters, and your time zone is first your device's. An unknown zone is refused.
- News is what has happened since your last letter, since you turned letters on, or since you last
  joined the circle, whichever is latest. Changing your zone, or between every day and Sundays, loses
  none, and nor does the preview.
- It's plain text, with the subject "Your crossword news". Its parts are these, less any that's empty:
  1. **Who joined:** the name and address in each new notice that you haven't cleared.
  2. **Who has gone quiet,** and since what date, once for each silence that still lasts. A silence is
     news only at its 240th hour, so if you turn letters on or join after that, only the Circle page
     tells you.
  3. **Waiting for you:** each puzzle on your front page's list that a present friend has newly entered,
     with who has left it and a link, and then how many are waiting in all.
  4. **Results:** each game that a rival's entry completed, with both sides' figures, who won and any
     set that it ended, and then the score of each of those matches.
  5. **Notes** that others wrote on a puzzle that you'd already entered, with the author and a link.
     Each line of one begins with "> ", whichever kind of line break it has.
- Results and notes are news even if that friend has left. Each list has the newest 20, waiting
  puzzles by their dates, and says how many more there are. Those count as told.
- Each letter ends with a link whose button stops them, with no sign-in. It's the same link for good,
  even after you turn them on again. Its page shows no name or address. The preview leaves it out.
- If you're in no circle you get no letter, and keep your choice.
- After an outage one letter goes, at any hour, written from how things then stand. If that's before
  7:00, it's that day's letter. If you change how often you get them meanwhile, it waits for your
  next morning.
- After a change of zone, the next letter's date in the new zone is later than the last letter's date in
  either zone. So a move east may bring two on one date by the old zone's clocks.
- A bad address holds up nobody else. A letter that the relay refuses waits for its reader's next
  morning, with its news kept.

### Older data
- There's no notice of a joining from before there were notices.
- A name that was saved with a control character needn't be mended, and a letter has a space for each.
- For members from before there were morning letters, a silence counts from the first start after that.
- Anyone who went before leavers' names were saved is known by the name that they had at the first
  start after that.
