// How the morning letter puts the news into words.
import time { Date }
import zone
import server/backend { Now, User }
import ../share/wording
import ./access { Player }
import ./matches { Headline, Standing }
import ./mornings
import ./names
import ./news { Newest, News, Results }
import ./notices { Notice }
import ./quiet { Silence }
import ./remarks { ShownRemark }
import ./state { State, Subscription }

// A link is to the puzzle of that date.
pub type Line = words(Text) | link(Date)

// The user's next letter as it stands, without its link for stopping them.
export query preview(user: User, db: State, now: Now) -> List<Line> {
  me = access.find_player(db, user) else return []
  lines_for(db, me, now)
}

// There are none if the player hasn't asked for letters, or has no news.
pub fn lines_for(db: State, me: Player, now: Moment) -> List<Line> {
  (subscription, told) = access.letters_wanted(db, me) else return []
  found = news.since(db, me, told, now)
  parts = joined_part(found.joined)
    + quiet_part(found.gone_quiet, subscription)
    + waiting_part(found)
    + results_part(found.results)
    + remarks_part(found.remarks)
  if parts.is_empty() { return [] }
  [Line.words("Good morning, {access.own_name(db, me)}.")] + parts
}

pub fn as_text(lines: [Line], site_url: Href, stop_code: Str) -> Text {
  // Whatever the names and remarks are, it has just these lines and its ending's three.
  claim names.control_count(result) == lines.size + 3

  // A browser doesn't send what follows the # to any server, so the code stays out of access logs.
  stop_link: Href = "{site_url}/stop-letters#{stop_code}"
  ending: List<Text> = ["", "To stop these letters, open this link:", "{stop_link}"]
  body: List<Text> = lines.map(line => match line {
    :words(text) => copy text
    :link(date) => "  {puzzle_link(site_url, date)}"
  })

  names.as_lines(body + ending)
}

fn puzzle_link(site_url: Href, date: Date) -> Href { "{site_url}/puzzles/{date}" }

fn joined_part(joined: Newest<Notice>) -> List<Line> {
  under_heading("Who joined", listing(joined, it => [:words("- {it.name} ({it.email})")]))
}

fn quiet_part(silences: Newest<Silence>, reader: Subscription) -> List<Line> {
  under_heading("Who has gone quiet", listing(silences, it => {
    since = zone.format("%-d %B %Y", mornings.date_for(reader, it.since).start_of_day())
    [:words("- {it.friend.name} has entered nothing since {since}.")]
  }))
}

fn waiting_part(found: News) -> List<Line> {
  puzzles = listing(found.waiting, puzzle => [
    :words("- {in_full(puzzle.date)}, left by {with_and(puzzle.left_by)}"),
    :link(puzzle.date),
  ])

  total = "{found.waiting_in_all.with_noun("is", "are")} waiting in all."
  under_heading("Waiting for you", puzzles, closing: [:words(total)])
}

fn results_part(results: Results) -> List<Line> {
  scores = listing(results.scores, standing => [:words(score(standing))])
  under_heading("Results", listing(results.games, story), closing: [Line.words("")] + scores)
}

fn story(headline: Headline) -> List<Line> {
  Headline { friend, game, ended_set } = headline
  verdict = match game.outcome() {
    :won => "You beat {friend.name}"
    :lost => "{friend.name} beat you"
    :drawn => "You and {friend.name} drew"
  }

  set = if ended_set is some(number) { ", and took set {number}" } else { "" }
  [
    :words("- {in_full(game.date)}: {verdict}{set}."),
    :words(
      "  Yours: {wording.summary(game.mine)}. {friend.name}'s: {wording.summary(game.theirs)}."
    ),
  ]
}

fn score(standing: Standing) -> Text {
  Standing { friend, sets_won, sets_lost, wins, losses } = standing
  sets = lead(friend.name, sets_won, sets_lost)
  "Your match with {friend.name}: {sets} in sets, and {lead(friend.name, wins, losses)} in this set."
}

fn lead(rival: Str, mine: Int, theirs: Int) -> Text {
  if mine == theirs { return "it's {mine}–{theirs}" }
  if mine > theirs { "you lead {mine}–{theirs}" } else { "{rival} leads {theirs}–{mine}" }
}

fn remarks_part(written: Newest<ShownRemark>) -> List<Line> {
  under_heading("Notes", listing(written, remark => {
    [Line.words("- {remark.author}, on the puzzle of {in_full(remark.date)}:")]
      + quoted(remark.text).map(line => Line.words(line))
      + [Line.link(remark.date)]
  }))
}

// So that no remark can pass for the letter's own words.
fn quoted(text: Str) -> List<Text> {
  claim every line in result { line.starts_with("> ") }

  var unified = ""
  for c in text.replace("\r\n", "\n").chars {
    is_break = c is '\u{a}'..='\u{d}' | '\u{85}' | '\u{2028}' | '\u{2029}'
    unified.push_char(if is_break { '\n' } else { c })
  }

  unified.split_text("\n").map(line => "> {line}")
}

// This leaves out a part that lists nothing.
fn under_heading(heading: Str, listed: [Line], closing: [Line] = []) -> List<Line> {
  if listed.is_empty() { return [] }
  [Line.words(""), :words(heading), :words("=".repeat(heading.size))] + listed + closing
}

fn listing<T>(items: Newest<T>, describe: fn(T) -> List<Line>) -> List<Line> {
  var lines = items.listed.flat_map(describe)
  if items.more > 0 { lines.push(:words("And {items.more.with_commas()} more.")) }
  lines
}

// As in "Sunday 28 February 2027".
fn in_full(date: Date) -> Text { zone.format("%A %-d %B %Y", date.start_of_day()) }

fn with_and(items: [Text]) -> Text {
  if items.size < 2 { return items.join("") }
  "{items[..items.size - 1].join(", ")} and {items[items.size - 1]}"
}

expect with_and(["Bo"]) == "Bo"
expect with_and(["Bo", "Cy", "Di"]) == "Bo, Cy and Di"
