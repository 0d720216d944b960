// For four weeks, four friends enter puzzles, write and erase notes, come and go, and change their
// minds about letters. Their previews and letters are compared with those of a secretary who
// follows NOTES.md with one diary, and shares no code with the server.
import random
import server/scenarios { TestClient, move_clock, wait }
import ./helpers {
  admit, ask_for, brought_in, clearing, february, letters_to, lines_of, on_screen, previewed, solve,
  three_friends, walk_out, write_note,
}
import ./main { play }
import ./notices
import ./remarks
import ./state { Frequency }
import ./waiting

// ## The secretary

const cast: List<Text> = ["Ann", "Bo", "Cy", "Di"]

// People are known by their places in `cast`, and puzzles by their days in February.
type Happening = joined | went_quiet | entered(day: Int) | wrote(day: Int, text: Text)

// `today` is the day in March.
data DiaryLine { who: Int, what: Happening, today: Int = 1 }

// `read_to` has the number of entries that are no longer news to each reader.
data Diary {
  entries: List<DiaryLine> = List.filled_by(4, who => DiaryLine { who, what: :joined }),
  read_to: List<Int> = [0, 0, 0, 0],
  wants: List<Frequency> = [:off, :off, :off, :off],
  is_in: List<Bool> = [true, true, true, true],
  set_aside: Set<(Int, Int)> = Set(),
  cleared: Set<(Int, Int)> = Set(),  // by reader and newcomer
  erased: Set<Text> = Set(),
}

fn Diary.place_of(self, who: Int, day: Int) -> Int? {
  @entries.find_where(it => it.who == who and it.what == :entered(day))
}

fn Diary.last_sign_of(self, who: Int) -> Int {
  @entries.find_last_where(it => it.who == who and it.what is :joined | :entered(_))
    else panic("everyone has joined")
}

fn Diary.left_by(self, reader: Int, day: Int) -> List<Int> {
  if @place_of(reader, day) is not none or @set_aside.has((reader, day)) { return [] }
  [0, 1, 2, 3].filter(who => @is_in[who] and @place_of(who, day) is not none)
}

// Each item is the words that tell it from any other.
fn Diary.news_for(self, reader: Int) -> List<Text> {
  if @wants[reader] is :off or not @is_in[reader] { return [] }
  var joined = List<Text>(), silent = List<Text>(), games = List<Text>(), notes = List<Text>()
  var days = Set<Int>()
  for place in reverse @read_to[reader]..@entries.size {
    DiaryLine { who, what, .. } = @entries[place]
    name = cast[who]
    if who == reader { continue }
    match what {
      :joined => {
        words = "- {name} ("
        if not @cleared.has((reader, who)) and not joined.has(words) { joined.push(words) }
      }
      :went_quiet => if @is_in[who] and @last_sign_of(who) < place {
        silent.push("- {name} has entered nothing since {@entries[@last_sign_of(who)].today} March")
      }
      :entered(day) => {
        if @left_by(reader, day).has(who) { days.add(day) }
        if @place_of(reader, day) is some(mine) and mine < place {
          games.push(" {day} February 2027: You and {name} drew")
        }
      }
      :wrote(day, text) => {
        is_seen = @place_of(reader, day) is some(mine) and mine < place
        if is_seen and not @erased.has(text) { notes.extend(["- {name}, on the", "> {text}"]) }
      }
    }
  }

  var puzzles = List<Text>()
  for day in reverse 1..=28 {
    if not days.has(day) { continue }
    solvers = @left_by(reader, day).map(who => copy cast[who]).join(", ")
    puzzles.push(" {day} February 2027, left by {solvers}")
  }

  if not puzzles.is_empty() {
    total = List.filled_by(28, i => i + 1).count(day => not @left_by(reader, day).is_empty())
    puzzles.push("{total} {if total == 1 { "is" } else { "are" }} waiting in all")
  }

  joined + silent + puzzles + games[..min(20, games.size)] + notes[..min(2 * 20, notes.size)]
}

// ## Four weeks

fn expect_to_say(lines: [Text], wanted: [Text]) {
  items =
    lines.filter(it => it.starts_with("- ") or it.starts_with("> ") or it.ends_with(" in all."))
  expect items.size == wanted.size and lines.is_empty() == wanted.is_empty()
  for i, words in wanted {
    expect items[i].contains(words) or items[i].replace(" and ", ", ").contains(words)
  }
}

// Ann is the host, and stays. Di seldom enters anything.
fn take_turn(people: [TestClient], edit diary: Diary, edit rng: random.Rng, today: Int) {
  (who, act, day) = (rng.below(4), rng.below(24), 1 + rng.below(min(18, 4 + today)))
  (person, has_solved) = (people[who], diary.place_of(who, day) is not none)
  if not diary.is_in[who] {
    admit(people[0], cast[who], person)
    diary.entries.push(DiaryLine { who, what: :joined, today })
    diary.is_in[who] = true
    diary.read_to[who] = diary.entries.size
    for reader in 0..4 { _ = diary.cleared.swap_remove((reader, who)) }
  } else if act < 14 and has_solved {
    text = "Note {diary.entries.size}."
    write_note(person, february(day), text)
    diary.entries.push(DiaryLine { who, what: :wrote(day, text), today })
  } else if act < 14 and (who != 3 or today % 13 == 0) {
    solve(person, february(day), 20)
    diary.entries.push(DiaryLine { who, what: :entered(day), today })
  } else if act < 17 and has_solved {
    note = person.send(Server.remarks.on(february(day))).last_where(it => it.may_erase) else return
    person.send(Server.remarks.erase(note.id))
    diary.erased.add(note.text)
  } else if act < 17 and not diary.left_by(who, day).is_empty() {
    person.send(Server.waiting.set_aside(on_screen(person), february(day)))
    diary.set_aside.add((who, day))
  } else if act < 20 {
    person.send(Server.waiting.put_back(on_screen(person), february(day)))
    _ = diary.set_aside.swap_remove((who, day))
  } else if act == 20 and who is 1 | 2 {
    walk_out(person)
    diary.is_in[who] = false
  } else if act == 21 {
    for notice in person.send(Server.notices.unread()) { person.send(clearing(notice)) }
    for newcomer in 0..4 { diary.cleared.add((who, newcomer)) }
  } else if act > 21 {
    frequency = [Frequency.off, :daily, :daily, :sundays][rng.below(4)]
    ask_for(person, frequency, zone: "UTC")
    if diary.wants[who] is :off { diary.read_to[who] = diary.entries.size }
    diary.wants[who] = frequency
  }
}

// A night is a little over 24 hours, so a silence begins after its tenth morning's letters.
fn pass_night(edit diary: Diary, today: Int) {
  earlier = cast.map(name => letters_to(name).size)
  move_clock(22h)
  wait(5s)
  for reader, name in cast {
    is_their_day = diary.wants[reader] is :daily or today % 7 == 0
    wanted = if is_their_day { diary.news_for(reader) } else { [] }
    letters = letters_to(name)
    expect letters.size == earlier[reader] + if wanted.is_empty() { 0 } else { 1 }
    if wanted.is_empty() { continue }
    expect_to_say(lines_of(letters[earlier[reader]]), wanted)
    diary.read_to[reader] = diary.entries.size
  }

  move_clock(2h)
  for who in [0, 1, 2, 3].sorted_by(it => diary.last_sign_of(it)) {
    if diary.entries[diary.last_sign_of(who)].today == today - 10 {
      diary.entries.push(DiaryLine { who, what: :went_quiet, today })
    }
  }
}

test "every preview and letter agrees with the secretary's" with scenarios {
  set_time_limit(3m)
  seed = each(1, 2, 3, 4, 5, 6)
  play(() => {
    (ann, bo, cy) = three_friends()
    people = [copy ann, bo, cy, brought_in(ann, "Di")]
    var rng = random.new(seed), diary = Diary {}
    for who, person in people {
      ask_for(person, :daily, zone: "UTC")
      diary.wants[who] = :daily
      diary.read_to[who] = diary.entries.size
    }

    for today in 1..=28 {
      if today > 1 { pass_night(edit diary, today) }
      for _ in 0..rng.below(24) { take_turn(people, edit diary, edit rng, today) }
      for reader, person in people { expect_to_say(previewed(person), diary.news_for(reader)) }
    }

    // The weeks got far enough to mean something.
    mailed = cast.flat_map(name => letters_to(name))
    for heading in ["Who joined", "Who has gone quiet", "Waiting for you", "Results", "Notes"] {
      expect mailed.any(letter => lines_of(letter).has(heading))
    }
  })
}
