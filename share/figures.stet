// How someone did on a puzzle, and who wins it.

pub type Minutes = Int where 1 <= it <= 9_999, "Enter your time in whole minutes, from 1 to 9,999."
pub type Lookups = Int where 0 <= it <= 999, "Enter how many words you looked up, or 0 for none."

pub data Figures { minutes: Minutes, lookups: Lookups }

pub type Outcome = won | lost | drawn

// Fewer lookups wins, and then fewer minutes.
pub fn outcome(mine: Figures, theirs: Figures) -> Outcome {
  claim (result is :won)
    == (mine.lookups < theirs.lookups
      or (mine.lookups == theirs.lookups and mine.minutes < theirs.minutes))
  claim (result is :drawn) == (mine == theirs)

  my_rank = (mine.lookups, mine.minutes)
  their_rank = (theirs.lookups, theirs.minutes)
  if my_rank < their_rank { :won } else if their_rank < my_rank { :lost } else { :drawn }
}

// Two friends are never both told that they won, or both that they lost.
pub proof fn friends_agree(ann: Figures, bo: Figures) {
  claim (outcome(ann, bo) is :won) == (outcome(bo, ann) is :lost)
  claim (outcome(ann, bo) is :drawn) == (outcome(bo, ann) is :drawn)
}

// Taking longer, or looking up more, never turns a puzzle into a win.
pub proof fn doing_worse_never_pays(better: Figures, worse: Figures, theirs: Figures) {
  require better.minutes <= worse.minutes and better.lookups <= worse.lookups
  claim if outcome(worse, theirs) is :won { outcome(better, theirs) is :won }
}

expect outcome(Figures { minutes: 90, lookups: 0 }, Figures { minutes: 5, lookups: 1 }) == :won
expect outcome(Figures { minutes: 21, lookups: 2 }, Figures { minutes: 20, lookups: 2 }) == :lost
expect outcome(Figures { minutes: 20, lookups: 2 }, Figures { minutes: 20, lookups: 2 }) == :drawn
