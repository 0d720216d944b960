// What has lately been decided in the player's matches.
import icons { Icon }
import ../../share/wording
import ../../src/matches { Headline }
import ./dates

pub view LatestResults(headlines: [Headline]) {
  if not headlines.is_empty() {
    <section>
      <h2>"Latest results"</h2>
      <ul class="list results">
        for headline in headlines key (headline.friend.id, headline.game.date) {
          game = headline.game
          <li>
            <div>
              <span>{story(headline)}</span>
              <small><a href="/puzzles/{game.date}">{dates.short(game.date)}</a></small>
            </div>
            if headline.ended_set is some(number) {
              <span class="verdict {game.outcome().name}">
                <Icon name={icons.trophy}/> " Set {number}"
              </span>
            }
          </li>
        }
      </ul>
    </section>
  }
}

fn story(headline: Headline) -> Text {
  Headline { friend, game, .. } = headline
  margin = wording.margin(game.mine, game.theirs)
  match game.outcome() {
    :won => "You beat {friend.name} {margin}"
    :lost => "{friend.name} beat you {margin}"
    :drawn => "You and {friend.name} drew {margin}"
  }
}

// Announces the sets that one puzzle ended.
pub view SetBanners(headlines: [Headline]) {
  for headline in headlines key headline.friend.id {
    number = headline.ended_set else continue
    name = headline.friend.name
    <a class="banner" href="/matches/{headline.friend.id}">
      <Icon name={icons.trophy}/>
      if headline.game.outcome() is :won {
        "This puzzle won you set {number} against {name}!"
      } else {
        "{name} took set {number} with this puzzle."
      }
    </a>
  }
}
