# Reviews

## 2027-01-09, at 5ac704b
Two small bugs. I found none in the scoring, the sealing, "How you compare" or the morning letter.

### Bugs, worst first
1. **Figures that were typed for one circle can be fixed for good in another.**
   - Input: Bo is in Ann's circle (The Courier), and is invited to Cy's (The Gazette). Cy has entered
     1 March as 30 minutes, no lookups. On Ann's circle's front page, Bo types 55 minutes and 4 lookups
     for 1 March, and presses "Yes, put them in" while offline. Twenty seconds later, on another device,
     he leaves and joins Cy's circle. Then the first device is back online.
   - Right answer: a refusal, as a held-up Leave gets. The figures are for another newspaper's puzzle,
     and rule 2 means that they can never be mended.
   - What it did: saved them in Cy's circle with no warning, opened Cy's figures, and said "You lost by
     4 lookups". That game counts, and Bo can't enter the Gazette's puzzle of that day.
   - After 40 seconds offline the page had given up, and nothing was saved. But an "Are these right?"
     that's left open while he changes circles still did the same ten minutes later. It names no circle,
     though the page behind it does change.
2. **A withdrawn invitation's letter is mailed, if the same person is invited again.**
   - Input: while the relay is down, Ann invites Zed, withdraws that, corrects her newspaper from The
     Courier to The Gazette, and invites Zed again with the same name and address. The relay comes back.
   - Right answer: one letter, about The Gazette. NOTES.md says that held-up mail is only sent while its
     invitation is still open.
   - What it did: mailed two, and the second to arrive was the withdrawn one, about The Courier. He also
     gets two if she corrects nothing, as when she's only trying to send it again.

### For the owner to decide
- **A host's second account is never announced if it joins first.** Ann starts a circle, brings in a
  second address of her own as "Cousin Dot", and then invites Bo. Dot enters anything, and reads Bo's
  figures before Ann has entered hers. Bo has no notice, and sees Dot as an ordinary friend, with no
  address. NOTES.md does say that later joiners get no notice, but README.md said that a host couldn't
  peek unannounced. Should a newcomer be told the addresses of those who are already in?
- **An invitation's letter is dropped after a long outage, and the host isn't told.** With the relay down
  for four days, none had gone two days after it came back. The invitation was still listed as open.
- **A direction mark in a name can turn the page's sentences backwards.** NOTES.md allows those marks.
  With Bo named "Bo" and then U+202E, the whole line under "How you compare" is mirrored on Ann's page.
- **A 60-letter name with no space makes the front page and a puzzle's page scroll sideways** on a screen
  390 pixels wide. A 39-character name with a space and a hyphen fitted the match's and puzzle's pages.

### What I tried
- The built server: a visitor and a stranger, 16 entries of one puzzle at once, a repeat across a kill,
  joining twice, a stale change of letters, and odd dates, zones, names and addresses. With its data file
  cut in half, it refuses to start.
- Two players with 41,290 puzzles each, from 1913 on. The medians agreed with my own, a match's reply took
  0.23 s and was the same after a kill, and the server peaked at 76 MB.
- A real 7:00 in Kolkata, with a mail relay of my own. It put off seven readers, refused one and hung on
  one, and the other two had their letters within a second. Notes with lone dots, control characters,
  1,000 emoji or a forged ending were all quoted, and nothing sealed was in the letter.
- The page, in scenes and in Chromium: double clicks, odd numbers in English and German, Back during the
  read-back, lost and slow replies, midnight while offline, removal and return with a screen open, odd
  addresses, sorting and paging 130 games, and 1,000 random steps.
- Seven slips in a scratch copy, all of which `stet prove` passed: mailing a morning letter to the wrong
  address, recording a refused one as sent, repeating old news, leaving a note unquoted, refusing every
  stop link, stopping a removed friend's letters, and filing a note under the wrong puzzle. The program
  makes none of them, but README.md read as if they were ruled out by proof.
