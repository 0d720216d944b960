# Notes

## Open questions
- **May a host peek through a second account?** Today she can, which gets round the brief's main
  rule. She invites another address of her own, enters any figures there, reads her friends' figures
  and notes, and leaves. All that stays is a past rival, under whatever name she gave it, even a
  friend's. The cure is to have the others approve each newcomer, or to show a newcomer only results
  that were entered after they joined, though she could still keep such an account in the circle.
- **May a newcomer see what someone entered before they met?** Today they can, once they've solved
  that puzzle, even the figures and notes of someone who had already left. The alternative is to
  have matches only between people who have been in the circle together.
- **May a host erase a friend's note?** Today only its author can, and not once they've left. So a
  hurtful note from someone who was removed stays for good.
- **Should anyone be able to make an account?** Today anyone can. Each account can have the site
  mail 24 strangers a day, with four names of its choosing in the letter, line breaks and all. The
  daily limits below are also for each account, so many accounts could still fill the server. The
  alternative is to let only the invited join, and have whoever runs the site start the circles.
- **When are figures fixed?** The brief says "until yours are in, and then yours are fixed". That's
  read strictly: they're fixed as they go in, even if no friend has solved that puzzle yet. So the
  page asks "Are these right?" first, and a slip can't be mended afterwards.
- **What if both figures are equal?** The brief doesn't say. It's a draw, which is listed in its set
  and scores for neither.
- **May you see a match between two of your friends?** Not here. It would tell you how they did on
  puzzles that you haven't solved.

## Rules that always hold
Who may see and do what:
- A **visitor** can create an account and sign in, and sees nothing else.
- Someone **with an account** can start a circle, or accept an invitation to their own address.
  They see nothing of a circle that they aren't in, except the name, newspaper and host of one that
  has invited them.
- A **friend** in a circle enters their own figures, sees their own matches and which puzzles the
  others have solved, and can leave.
- A circle's **host** is a friend who also invites people, removes them and names the circle. She
  sees no more of anyone's figures than the others do.

The game:
1. I can't see a friend's figures for a puzzle, or what's been said about it, until mine are in.
2. Once my figures are in, nobody can change or remove them, or enter them again.
3. Nobody can enter figures in my name.
4. Fewer lookups wins a puzzle. If those are equal, fewer minutes does.
5. Every two friends have a match of their own, and both see the same score.
6. A puzzle that only one of us solved counts for neither.
7. Puzzles count in the order that the second result arrived, whatever their dates.
8. The first to win five puzzles takes the set, and a finished set never changes.
9. Nobody gets into a circle unless they started it or its host invited them.
10. A match never vanishes for someone who stays in the circle, even if their rival leaves.
11. Someone who has left can change nothing in the circle, even if they were its last host. They can
    only answer a new invitation.

## Other rules that you'd notice
- Nobody can enter a puzzle whose date hasn't begun anywhere on Earth, or is before the first
  crossword, in 1913.
- The front page's form offers today's date. If the day ends while you're typing, it asks for one.
- Minutes are whole, from 1 to 9,999, and lookups are from 0 to 999.
- You're in one circle at a time. A circle holds 12 people, counting open invitations.
- If you've left five circles in a day, by UTC, you can't start another until the next.
- Someone who joins late finds all of the circle's earlier puzzles waiting for them.
- An address for joining or inviting is in plain ASCII, so a domain with accents takes its xn-- form.
- An invitation is for one email address, and stays open until it's answered or withdrawn. A host
  can send 24 a day, by UTC. If its mail is held up, that's only sent while it's still open.
- You can set a waiting puzzle aside, and put it back. It stays sealed, it still counts if you enter
  it, and your friends aren't told.
- Once you've entered a puzzle, you can leave notes on it, of up to 1,000 characters, and erase your
  own. A note can't be edited. You can leave 100 a day, by UTC, not counting any that you erase.
- If you leave or are removed, you no longer see the circle, but your figures and notes stay in it.
  Your friends keep their matches with you, where a puzzle that you left waiting can still count.
  It's listed in that match and not on their front page, or else among those that they've set aside.
  If you're invited back, everything is as you left it.
- A host has to hand the circle to a friend before she leaves. If she's the last one in it, it
  closes for good, and its invitations are withdrawn.
