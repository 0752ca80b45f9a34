import json
import ./samples { club_after, club_of }

test "the list has every table and those who rest, lined up whatever the accents" {
  expect of_next_round(club_after(10, 1)) == """
    Domino night 1, round 2

    Table 1  Iván & Juana  ____ - ____  Caro & Dani
    Table 2  Elena & Fela  ____ - ____  Goyo & Hilda

    Resting: Ana, Beto

    """
}

test "a round that has started prints with its own seats" {
  expect of_started_round(club_after(5, 2), 0).ends_with("Caro & Dani\n\nResting: Elena\n")
  expect of_started_round(club_after(4, 1), 0)
    == "Domino night 1, round 1\n\nTable 1  Ana & Beto  ____ - ____  Caro & Dani\n"
}

test "a saved name can't send a command to the printer, or add a line to the list" {
  name = each("Ana", "Elena")
  file = json.encode(club_of(5)).replace(name, name + `\u001b[2J\nTable 9`)
  list = of_next_round(json.decode_saved<Club>(file)) else panic("five are here")
  expect list.contains("{name}\u{fffd}[2J\u{fffd}Table 9")
}

expect of_next_round(club_of(3)) is none
