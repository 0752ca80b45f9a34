// The repeats that the seats screen marks, and the swaps that it suggests.
import json
import random
import ../club { Club }
import ../desks { Desk, down, escape, left, right }
import ../repeats { Repeats }
import ../samples {
  Crowd, at_tables, club_after, club_json, club_of, left_over, mix_seats, plain_repeats,
  play_busy_round, round_json,
}

const no_swap_helps = "No single swap would help."
const only_second_rest_helps = "Only a swap that rests someone twice running would help."

test "a suggestion does what it says, and leaves the played round alone" {
  var desk = Desk(club_after(8, 1))
  screen = desk.press("2")
  expect screen.contains("Repeated partnerships: 4 Repeated opponents (*): 8")
  expect screen.contains("a Swap Ana and Elena: partnerships -2, opponents -4")
  expect desk.press("a").contains("Repeated partnerships: 2 Repeated opponents (*): 4")
  expect desk.press("s").contains("Repeated partnerships: 0 Repeated opponents (*): 0")
  expect desk.app.club.rounds[0].lineup == [0, 1, 2, 3, 4, 5, 6, 7]
}

test "when every partnership is a repeat, the less frequent ones are suggested" {
  var desk = Desk(club_of(4))
  desk.press("2")
  for partner in ["Beto", "Beto", "Caridad", "Dani"] {
    desk.seat("Ana {partner}")
    desk.press("g2")
  }

  desk.seat("Ana Beto Caridad Dani")
  expect desk.press("").contains("Ana ×3 Beto vs* Caridad ×3 Dani")
  expect desk.rows_after("").filter(row => row.contains("  Swap ")) == [
    "a  Swap Beto and Caridad: less frequent partners",
    "b  Swap Beto and Dani: less frequent partners",
  ]

  screen = desk.press("a")
  expect screen.contains("Ana ×2 Caridad vs* Beto ×2 Dani")
  expect screen.contains("Repeated partnerships: 2") and screen.contains(no_swap_helps)
}

test "it says so when the repeats can't be helped" {
  var desk = Desk(club_of(4))
  screen = desk.press("2g2g2g2")
  expect screen.contains("Repeated partnerships: 2") and screen.contains(no_swap_helps)
}

// Goyo and Dani are partners again in the next round, and both rested in the last.
fn club_with_swap_held_back() -> Club {
  rounds = ["[0,1,2,3,4,5,6]", "[5,4,6,3,2,0,1]", "[2,6,0,5,1,4,3]", "[4,1,0,5,3,6,2]"].map(
    lineup => round_json(lineup, "[null]")
  )
  json.decode<Club>(club_json(7, [], rounds, "[1,2,6,3,4,5,0]"))
}

test "it says so when only a second rest running would help, and allows that swap by hand" {
  var desk = Desk(club_with_swap_held_back())
  screen = desk.press("2")
  expect screen.contains("Table 1 Beto & Caridad vs") and screen.contains("Goyo ×2 Dani")
  expect screen.contains("Repeated partnerships: 1") and not screen.contains("a Swap")
  expect screen.contains(only_second_rest_helps) and not screen.contains(no_swap_helps)

  swapped = desk.press("{right.repeat(3)} {right} ")
  expect swapped.contains("Swapped Dani and Elena.")
  expect swapped.contains("Repeated partnerships: 0 Repeated opponents (*): 0")
  expect not swapped.contains("would help")
}

test "s doesn't say that no swap would help when one is held back" {
  var desk = Desk(club_with_swap_held_back())
  expect desk.press("2{right} {right} ").contains("a Swap")
  screen = desk.press("s")
  expect not screen.contains("no swap would help")
  expect screen.contains("no suggestion was left") and screen.contains(only_second_rest_helps)
}

// Tries every swap that the club accepts, and counts the repeats afresh. For each that helps, it
// says whether that swap rests someone twice running.
fn helpful_swaps(club: Club) -> List<Bool> {
  before = plain_repeats(club.rounds, club.next, club.limit)
  just_rested = club.rounds.last_items(1).flat_map(round => left_over(round.lineup, round.limit))
  var found = List<Bool>()
  for a in 0..club.next.size {
    for b in 0..a {
      var tried = copy club
      tried.swap_places(a, b) catch _ { continue }
      after = plain_repeats(club.rounds, tried.next, tried.limit)
      if after >= before or after.partner_games > before.partner_games { continue }
      newly_resting = left_over(tried.next, tried.limit)
        .filter(player => at_tables(club.next, club.limit).has(player))
      found.push(newly_resting.any(player => just_rested.has(player)))
    }
  }

  found
}

test "whatever the seats screen says about swaps that would help is true" (
  crowd: Crowd,
  seed: u32,
) {
  var club = club_of(crowd), rng = random.new(seed)
  for _ in 0..10 {
    if rng.below(4) == 0 {
      play_busy_round(edit club, edit rng)
    } else if club.next.size >= 4 {
      club.start_round()
    }

    mix_seats(edit club, edit rng)
    var desk = Desk(club)
    for key in ["2", "s"] {
      screen = desk.press(key)
      helpful = helpful_swaps(desk.app.club)
      has_repeats = plain_repeats(club.rounds, desk.app.club.next, desk.app.club.limit)
        != Repeats {}
      is_suggesting = helpful.has(false)
      expect screen.contains("a Swap") == is_suggesting
      expect screen.contains(no_swap_helps) == (has_repeats and helpful.is_empty())
      expect screen.contains(only_second_rest_helps) == (helpful.has(true) and not is_suggesting)
      expect screen.contains("no swap would help") == (desk.app.club != club and helpful.is_empty())
    }

    club = desk.app.club
  }
}

test "repeated partners and opponents are marked, until they're parted" {
  var desk = Desk(club_after(4, 1))
  screen = desk.press("2")
  expect screen.contains("Table 1 Ana ×2 Beto vs* Caridad ×2 Dani")
  expect screen.contains("Repeated partnerships: 2 Repeated opponents (*): 4")
  expect screen.contains(
    "Ana: 0 rests, 1 game with Beto, 1 game against Caridad, 1 game against Dani"
  )

  parted = desk.press("{right} {right} ")
  expect parted.contains("Table 1 Ana & Caridad vs* Beto & Dani")
  expect parted.contains("Repeated partnerships: 0 Repeated opponents (*): 2")
}

test "a repeated partnership is yellow on the seats screen, and nobody else is" {
  var desk = Desk(club_of(9))
  expect desk.words_in(:yellow, "2").is_empty()

  // Iván has taken Ana's seat, and the cursor is on him.
  desk = Desk(club_after(9, 1))
  lit: List<Text> = ["Caridad ×2 Dani", "Elena ×2 Fela Goyo ×2 Hilda", "Repeated partnerships: 3"]
  expect desk.words_in(:yellow, "2") == lit

  // The cursor doesn't hide the color, and a picked player gives it up only while picked.
  expect desk.words_in(:yellow, "{right}{right}") == lit
  expect desk.words_in(:yellow, " ")[0] == "×2 Dani" and desk.words_in(:cyan, "") == ["»Caridad"]
  expect desk.words_in(:yellow, "{down} ") == ["Elena ×2 Fela", "Repeated partnerships: 1"]
  expect desk.words_in(:yellow, "s").is_empty()
}

test "repeated opponents have a color of their own" {
  var desk = Desk(club_after(4, 1))
  expect desk.words_in(:magenta, "2{right} {right} ") == ["vs*", "Repeated opponents (*): 2"]
  expect desk.words_in(:yellow, "").is_empty()
}

// Counts the next round's pairs who have been partners tonight.
fn repeated_pairs(club: Club) -> Int {
  earlier = club.rounds.flat_map(
    round => at_tables(round.lineup, round.limit).chunks(2).map(pair => pair.sorted())
  )
  at_tables(club.next, club.limit)
    .chunks(2)
    .map(pair => pair.sorted())
    .count(pair => earlier.has(pair))
}

test "no key on the seats screen changes a played round, and no suggestion adds a repeat" (
  crowd: Crowd,
  seed: u32,
) {
  var club = club_of(crowd), rng = random.new(seed)
  for _ in 0..rng.below(8) { play_busy_round(edit club, edit rng) }
  var desk = Desk(club)
  desk.press("2")

  keys = ["a", "b", "c", "s", "d", "p", " ", " ", down, left, right, escape, "t1\r", "t2\r", "t\r"]
  for _ in 0..20 {
    before = repeated_pairs(desk.app.club)
    key = keys[rng.below(keys.size)]
    desk.press(key)
    expect desk.app.club.rounds == club.rounds
    if "abcs".contains(key) { expect repeated_pairs(desk.app.club) <= before }
  }
}
