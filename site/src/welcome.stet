// What a visitor sees: what the game is, and the way in.
import ./sign_in { SignInForm }

pub view Welcome() {
  <main class="welcome">
    <div class="stack">
      <TitleGrid/>
      <h1>"Same paper. Same puzzle. Your own good time."</h1>
      <ol class="clues">
        <li>"Solve the crossword whenever you get around to it, today or next month."</li>
        <li>
          "Enter your minutes and how many words you looked up. Only then do you see your friends'."
        </li>
        <li>"Fewer lookups wins the puzzle, then fewer minutes. First to five takes the set."</li>
      </ol>
    </div>
    <SignInForm/>
  </main>
}

// The app's name as a corner of a crossword. A # is a black square, and a dot is an empty one.
const title_rows: [Str] = ["CROSSWORD", ".#.#.#.#.", "..RIVALS#"]

view TitleGrid() {
  <div class="title-grid" role="img" aria-label="Crossword Rivals">
    for row, letters in title_rows key row {
      for column in 0..letters.size {
        match letters[column] {
          '#' => <span class="black"></span>
          '.' => <span></span>
          else => <span class.rivals={row > 0}>{letters[column..column + 1]}</span>
        }
      }
    }
  </div>
}
