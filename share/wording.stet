// How the page and the morning letter put figures and scores into words.
import ./figures { Figures, Outcome }

pub fn lookups(count: Int) -> Text {
  if count == 0 { "no lookups" } else { count.with_noun("lookup", "lookups") }
}

pub fn minutes(count: Int) -> Text { count.with_noun("minute", "minutes") }

// As in "2 lookups, 35 minutes".
pub fn summary(of: Figures) -> Text { "{lookups(of.lookups)}, {minutes(of.minutes)}" }

pub table verdict(outcome: Outcome) -> Str {
  :won   => "You won"
  :lost  => "You lost"
  :drawn => "A draw"
}

// Says what decided a puzzle, as in "by 2 lookups".
pub fn margin(mine: Figures, theirs: Figures) -> Text {
  if mine.lookups != theirs.lookups {
    return "by {lookups((Int(mine.lookups) - theirs.lookups).abs())}"
  }

  if mine.minutes != theirs.minutes {
    return "by {minutes((Int(mine.minutes) - theirs.minutes).abs())}"
  }

  "to the minute"
}
