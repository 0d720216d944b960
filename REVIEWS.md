# Reviews
The bugs below have since been fixed, as has the puzzle that was waiting but "not printed yet". For the
move east, the rule was reworded instead. README.md lists the other findings as known limits.

## 2027-01-09, at 5ac704b
Two small bugs. I found none in the scoring, the sealing, "How you compare" or the morning letter.

### Bugs, worst first
1. **Figures that were typed for one circle can be fixed for good in another.**
   - Input: Bo is in Ann's circle (The Courier), and is invited to Cy's (The Gazette). Cy has entered
     1 March as 30 minutes, no lookups. On Ann's circle's front page, Bo types 55 minutes and 4 lookups
     for 1 March, and presses "Yes, put them in" while offline. Twenty seconds later, on another device,
     he leaves and joins Cy's circle. Then the first device is back online.
   - Right answer: a refusal, as a held-up Leave gets. The figures are for another newspaper's puzzle,
     and rule 2 means that they can never be mended.
   - What it did: saved them in Cy's circle with no warning, opened Cy's figures, and said "You lost by
     4 lookups". That game counts, and Bo can't enter the Gazette's puzzle of that day.
   - After 40 seconds offline the page had given up, and nothing was saved. But an "Are these right?"
     that's left open while he changes circles still did the same ten minutes later. It names no circle,
     though the page behind it does change.
2. **A withdrawn invitation's letter is mailed, if the same person is invited again.**
   - Input: while the relay is down, Ann invites Zed, withdraws that, corrects her newspaper from The
     Courier to The Gazette, and invites Zed again with the same name and address. The relay comes back.
   - Right answer: one letter, about The Gazette. NOTES.md says that held-up mail is only sent while its
     invitation is still open.
   - What it did: mailed two, and the second to arrive was the withdrawn one, about The Courier. He also
     gets two if she corrects nothing, as when she's only trying to send it again.

### For the owner to decide
- **A host's second account is never announced if it joins first.** Ann starts a circle, brings in a
  second address of her own as "Cousin Dot", and then invites Bo. Dot enters anything, and reads Bo's
  figures before Ann has entered hers. Bo has no notice, and sees Dot as an ordinary friend, with no
  address. NOTES.md does say that later joiners get no notice, but README.md said that a host couldn't
  peek unannounced. Should a newcomer be told the addresses of those who are already in?
- **An invitation's letter is dropped after a long outage, and the host isn't told.** With the relay down
  for four days, none had gone two days after it came back. The invitation was still listed as open.
- **A direction mark in a name can turn the page's sentences backwards.** NOTES.md allows those marks.
  With Bo named "Bo" and then U+202E, the whole line under "How you compare" is mirrored on Ann's page.
- **A 60-letter name with no space makes the front page and a puzzle's page scroll sideways** on a screen
  390 pixels wide. A 39-character name with a space and a hyphen fitted the match's and puzzle's pages.

### What I tried
- The built server: a visitor and a stranger, 16 entries of one puzzle at once, a repeat across a kill,
  joining twice, a stale change of letters, and odd dates, zones, names and addresses. With its data file
  cut in half, it refuses to start.
- Two players with 41,290 puzzles each, from 1913 on. The medians agreed with my own, a match's reply took
  0.23 s and was the same after a kill, and the server peaked at 76 MB.
- A real 7:00 in Kolkata, with a mail relay of my own. It put off seven readers, refused one and hung on
  one, and the other two had their letters within a second. Notes with lone dots, control characters,
  1,000 emoji or a forged ending were all quoted, and nothing sealed was in the letter.
- The page, in scenes and in Chromium: double clicks, odd numbers in English and German, Back during the
  read-back, lost and slow replies, midnight while offline, removal and return with a screen open, odd
  addresses, sorting and paging 130 games, and 1,000 random steps.
- Seven slips in a scratch copy, all of which `stet prove` passed: mailing a morning letter to the wrong
  address, recording a refused one as sent, repeating old news, leaving a note unquoted, refusing every
  stop link, stopping a removed friend's letters, and filing a note under the wrong puzzle. The program
  makes none of them, but README.md read as if they were ruled out by proof.

## 2027-01-09, second review, at 8ca2f21
One bug that could hurt someone, and two small ones. I looked where the review above didn't. The code is
the same, so its two bugs are still open.

### Bugs, worst first
1. **Someone who has been removed can still put words on the circle's pages, and pass as a friend.**
   - Input: Ann hosts Bo and Cy, and gets a letter every day. Ann and Cy enter 5 January, and Cy writes
     "Ann, you cheat" on it. Cy enters the 6th too. Ann removes him. On his account page he then changes
     his name to "Bo", and later to "Nobody likes you, Ann. 14 across on 6 Jan is OCELOT".
   - Right answer: the circle still sees "Cy". Rule 11 says that someone who has left can change nothing
     in the circle.
   - What it did: Ann's front page, the puzzle's page and her next letter all gave the note as Bo's, with
     nothing to tell him from the real Bo, and the letter had Cy's game in "Your match with Bo". The second
     name was on her Circle page, all over that match's page, in her letter's preview, and on the page of
     the 6th, which she hadn't solved. Nobody gets a notice, he can do it as often as he likes, and the
     host has no way to erase it or to hide him.
2. **For up to a minute after a computer wakes, the form offers yesterday's date.**
   - Input: Bo leaves the front page open on 8 January, and his computer sleeps until the 9th. He wakes it,
     types 25 minutes and no lookups, leaves the date alone, and confirms. I played the sleep by moving the
     clock on while the page's timers stood still, both in Chromium and in a scene.
   - Right answer: the 9th, or a request for the date. NOTES.md says that the form offers today's.
   - What it did: offered the 8th, even after he went to Circle and back to Today, and fixed the figures
     under the 8th for good. "Are these right?" did name the 8th. Left alone, the page caught up in 57 s.
3. **A move east can bring two letters on one date, by the old zone's clocks.**
   - Input: Ann gets her letter at 7:00 on 2 March in America/New_York, and then changes her zone to
     Asia/Tokyo. Bo enters a puzzle.
   - Right answer: no letter until 4 March in Tokyo. NOTES.md says that the next is "on a later date than
     the last by both zones' clocks".
   - What it did: mailed it ten hours later, at 7:00 on the 3rd in Tokyo, which is 17:00 on the 2nd in New
     York. That does little harm, so the owner may rather reword the rule.

The first bug of the review above holds for notes too. One that was held up offline was saved in its
author's next circle, where he'd entered the same date, and its members could read it.

### For the owner to decide
- **A circle whose host falls silent for good is stuck.** Her friends are told that she's quiet, but none
  of them can invite, remove or take over. Starting a new circle leaves all their matches behind.
- **A puzzle can be waiting for you and "not printed yet".** On the evening of the 8th in New York, a friend
  further east enters the 9th. Its page then says both "Enter yours to see how" and "This puzzle hasn't
  been printed yet", and neither form takes it until midnight, though the server would.
- **An expired code to join is a dead end.** The form says that it's wrong or has expired, but has no way
  to ask for another, and won't go with the code left empty. One has to think of starting again.
- **After a hand-over, an open invitation says "Bo has invited you",** though Ann did, as its letter says.
- **In high-contrast mode, the scoreboard's squares are blank.** At 2–0, both rows were empty boxes.
- **A long address makes a newcomer's front page scroll sideways** at 390 pixels, by 20 pixels for one of
  39 characters. A long link in a note does the same to the question about erasing it.

### What I tried
- Accounts: signing out and pressing Back on a shared computer, with a note half typed. A change of
  password with another device open, a session that ends during the read-back, joining with an address
  that has an account, another user's retry key, and markup in names and notes. None went wrong.
- The page in Chromium: each screen from 320 to 1,280 pixels wide, a slow or missing script, Enter held
  down on the entry form, and five languages' dates. In scenes, Back and links across midnight.
- Letters: all 418 of Chromium's zone names were accepted. A clock that went back two hours, with a kill,
  lost no note. Nine invitations that the relay kept putting off didn't hold up a tenth. A reset link was
  right with a slash or a path at the end of SITE_URL.
- Data: a folder reached through a link, a second server on it, and the folder replaced while in use.
  The second server and the write were refused, and nothing that had been saved was lost.
- Twelve friends with ten years of puzzles, and all twelve front pages open. An entry reached everyone in
  half a second. Each save in another circle then cost about half a second of CPU, but took 25 ms at most.
- Not tried: backing up and restoring, since `stet deploy docker` needs a tool that this machine lacks.
