// The whole of one match: its score, its sets and every puzzle that has counted.
import ../../share/figures { Outcome }
import ../../share/scoring { Game, Match }
import ../../share/wording
import ../../src/matches
import ./comparison_table { ComparisonTable }
import ./dates
import ./games_table { GamesTable }
import ./layout { Shell }
import ./scoreboard { Scoreboard, state_of_play }
import ./waiting_views { UnansweredPuzzles }

view MatchScreen(friend_id: Text) at "/matches/{friend_id}" in Shell {
  live rivalry = await Server.matches.one(friend_id)
  live name = @rivalry.standing.friend.name

  <title>"You and {@name}"</title>
  <header>
    <hgroup><h1>"You and {@name}"</h1> <p>{state_of_play(@rivalry.standing)}</p></hgroup>
  </header>
  <div class="spread main-first">
    <div class="stack">
      <div class="card big-score"><Scoreboard standing={@rivalry.standing}/></div>
      <Sets played={@rivalry.played} name={@name}/>
    </div>
    <div class="stack">
      <UnansweredPuzzles unanswered={@rivalry.unanswered} name={@name}/>
      <ComparisonTable mine={@rivalry.my_totals} theirs={@rivalry.their_totals} name={@name}/>
    </div>
  </div>
  <section class="games">
    <h2>"Every puzzle that has counted"</h2>
    <GamesTable played={@rivalry.played} name={@name}/>
  </section>
}

const sets_at_first = 5

view Sets(played: Match, name: Str) {
  var is_showing_all = false
  live hidden = if @is_showing_all { 0 } else { max(0, played.finished.size - sets_at_first) }

  <section>
    <h2>"Set by set"</h2>
    <ul class="list set-list">
      <SetRow title="Set {played.finished.size + 1}" news="In play" games={played.current}/>
      for i, set in reverse played.finished key i {
        if i >= @hidden {
          <SetRow title="Set {i + 1}" news={final_score(set, name)} games={set}/>
        }
      }
    </ul>
    if @hidden > 0 {
      <button on.click={@is_showing_all = true}>
        "Show {@hidden.with_noun("earlier set", "earlier sets")}"
      </button>
    }
  </section>
}

fn final_score(set: [Game], name: Str) -> Text {
  (wins, losses) = (scoring.wins(set), scoring.losses(set))
  if wins > losses { "You took it {wins}–{losses}" } else { "{name} took it {losses}–{wins}" }
}

table letter(outcome: Outcome) -> Str {
  :won   => "W"
  :lost  => "L"
  :drawn => "D"
}

view SetRow(title: Str, news: Str, games: [Game]) {
  <li>
    <div><strong>{title}</strong> <small>{news}</small></div>
    <span class="word">
      for game in games {
        label = "{dates.short(game.date)}: {wording.verdict(game.outcome())}"
        <a
          class={game.outcome().name}
          href="/puzzles/{game.date}"
          aria-label={label}
          data-tip={label}
        >
          {letter(game.outcome())}
        </a>
      }
    </span>
  </li>
}
