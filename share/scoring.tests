// Makes a game for each letter: W is won, L is lost and D is drawn.
fn games_from(letters: Str) -> List<Game> {
  List.filled_by(letters.size, i => Game {
    date: time.Date.from_day_number(i),
    arrival: i,
    mine: Figures {
      minutes: match letters[i] {
        'W' => 10
        'L' => 30
        else => 20
      },
      lookups: 0,
    },
    theirs: Figures { minutes: 20, lookups: 0 },
  })
}

// The size of each finished set, and then of the open one.
fn set_sizes(letters: Str) -> List<Int> {
  played = score(games_from(letters))
  played.finished.map(set => Int(set.size)) + [Int(played.current.size)]
}

expect set_sizes("") == [0]
expect set_sizes("WWWWLLLL") == [8]
expect set_sizes("WWWWLLLLW") == [9, 0]
expect set_sizes("DDDDDD") == [6]
expect set_sizes("LLDLLLDW") == [6, 2]

test "sets are counted for whoever took them" {
  played = score(games_from("WWWWW" + "LWLLLL" + "WLWLWLWLW" + "LLLL"))
  expect (played.sets_won(), played.sets_lost()) == (2, 1)
}
