// A match's score, drawn as two rows of crossword squares that fill in as a set goes on.
import ../../share/scoring { wins_to_take_set }
import ../../src/matches { Standing }

pub view Scoreboard(standing: Standing, ...div) {
  <div class="scoreboard" ...>
    <div class="headings" aria-hidden="true"><span>"Sets"</span> <span>"This set"</span></div>
    <Side name="You" is_mine={true} sets={standing.sets_won} wins={standing.wins}/>
    <Side
      name={standing.friend.name}
      is_mine={false}
      sets={standing.sets_lost}
      wins={standing.losses}
    />
  </div>
}

view Side(name: Str, is_mine: Bool, sets: Int, wins: Int) {
  <div class="player" class.mine={is_mine}>
    <span class="name">{name}</span>
    <span class="sets" role="img" aria-label={sets.with_noun("set", "sets")}>{sets}</span>
    <span class="squares" role="img" aria-label="{wins} won in this set">
      for square in 0..wins_to_take_set { <span class.filled={square < wins}></span> }
    </span>
  </div>
}

// Says how the open set stands.
pub fn state_of_play(standing: Standing) -> Text {
  Standing { friend, wins, losses, .. } = standing
  if friend.has_left { return "{friend.name} is no longer in the circle." }
  set_point = wins_to_take_set - 1
  if wins == set_point and losses == set_point { return "Four all. The next win takes the set." }
  if wins == set_point { return "Set point to you, at {wins}–{losses}." }
  if losses == set_point { return "Set point to {friend.name}, at {losses}–{wins}." }
  if wins > losses { return "You lead this set {wins}–{losses}." }
  if losses > wins { return "{friend.name} leads this set {losses}–{wins}." }
  if wins > 0 { return "This set is level at {wins}–{losses}." }
  "Set {standing.sets_won + standing.sets_lost + 1} is anyone's."
}
