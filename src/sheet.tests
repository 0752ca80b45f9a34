import json
import random
import ./samples { club_after, club_named, club_of }

test "the list has every table and those who rest, lined up whatever the accents" {
  expect of_next_round(club_after(10, 1)) == """
    Domino night 1, round 2

    Table 1  Iván & Juana  ____ - ____  Caridad & Dani
    Table 2  Elena & Fela  ____ - ____  Goyo & Hilda

    Resting: Ana, Beto

    """
}

test "a round that has started prints with its own seats" {
  expect of_started_round(club_after(5, 2), 0).ends_with("Caridad & Dani\n\nResting: Elena\n")
  expect of_started_round(club_after(4, 1), 0)
    == "Domino night 1, round 1\n\nTable 1  Ana & Beto  ____ - ____  Caridad & Dani\n"
}

fn next_list(club: Club) -> Text { of_next_round(club) else panic("four are here") }

test "a table has one line up to 80 columns, and then a line for each pair" {
  var club = club_named(["Ana Fernández", "Beto Rodríguez", "Caridad Hernández", "Daniel"])
  line = "Table 1  Ana Fernández & Beto Rodríguez  ____ - ____  Caridad Hernández & Daniel"
  expect next_list(club).ends_with("\n\n{line}\n") and unicode.display_width(line) == 80

  name = each("Daniel González", "Daniela")
  club.rename(3, name)
  expect next_list(club) == """
    Domino night 1, round 1

    Table 1  ____  Ana Fernández & Beto Rodríguez
             ____  Caridad Hernández & {name}

    """
}

test "if one table is too wide, each has a line for each pair, and a wide pair breaks after the &" {
  var club = club_named([
    "Ana Fernández",
    "Beto Rodríguez",
    "Caridad Hernández",
    "Daniel González",
    "María de los Ángeles Pérez Domínguez",
    "Francisco Javier González Gutiérrez",
    "Goyo",
    "Hilda",
    "Iván",
  ])
  list = next_list(club)
  expect list == """
    Domino night 1, round 1

    Table 1  ____  Ana Fernández & Beto Rodríguez
             ____  Caridad Hernández & Daniel González
    Table 2  ____  María de los Ángeles Pérez Domínguez &
                   Francisco Javier González Gutiérrez
             ____  Goyo & Hilda

    Resting: Iván

    """

  club.start_round()
  expect of_started_round(club, 0) == list
}

type Tables = Int where 1 <= it <= 12
type Syllables = Int where 1 <= it <= 15

test "every table is printed whole and in line, and only a single name can run off the page" (
  tables: Tables,
  longest: Syllables,
  seed: u32,
) {
  var rng = random.new(seed)
  names = List.filled_by(tables * 4, id => "N{"é李 o".repeat(rng.below(longest))}{id}")
  lines = next_list(club_named(names)).lines()[2..].map(line => Text(line))
  expect lines.all(line => unicode.display_width(line) <= 80 or line.count("N") == 1)

  pairs = names.chunks(2).map(pair => pair.join(" & "))
  widest = [0, 1].map(
    side => pairs.chunks(2).map(table => unicode.display_width(table[side])).max()
      else panic("there's a table")
  )
  margin = "Table {tables}  ".size
  is_one_line = margin + widest.sum() + "  ____ - ____  ".size <= 80
  expected = List.filled_by(tables, table => {
    (first, second) = (pairs[table * 2], pairs[table * 2 + 1])
    "Table {table + 1} "
      + if is_one_line { "{first} ____ - ____ {second}" } else { "____ {first} ____ {second}" }
  })

  expect unicode.words(lines.join(" ")).join(" ") == expected.join(" ")
  if is_one_line {
    expect lines.size == tables
  } else {
    broken = pairs.count(pair => margin + unicode.display_width("____  {pair}") > 80)
    expect lines.size == pairs.size + broken and lines.count(line => line.ends_with(" &")) == broken
    expect lines.count(line => line.find('_') == margin) == pairs.size
    expect lines.all(line => line.find('N') == margin + 6)
  }
}

test "a saved name can't send a command to the printer, or add a line to the list" {
  name = each("Ana", "Beto", "Elena")
  padding = "x".repeat(each(0, 30, 70))
  file = json.encode(club_of(5)).replace(name, padding + name + `\u001b[2J\nTable 9`)
  list = of_next_round(json.decode_saved<Club>(file)) else panic("five are here")
  expect list.contains("{name}\u{fffd}[2J\u{fffd}Table 9")
}

test "a direction mark in a saved name is left out at a table, and replaced among those who rest" {
  file = json.encode(club_of(5)).replace("na\"", `na\u200f"`)
  list = next_list(json.decode_saved<Club>(file))
  expect list.contains("Table 1  Ana & Beto") and list.ends_with("Resting: Elena\u{fffd}\n")
}

// The lines from "Resting:" on, if these players are here after four who have the only table.
fn lines_for(names: [Text]) -> List<Text> {
  var club = club_of(4)
  club.set_limit(1)
  for name in names { club.set_present(club.add_player(name), true) }
  list = of_next_round(club) else panic("four are seated")
  list.lines()[4..].map(line => Text(line))
}

test "a line of those who rest can have 80 columns, with its comma, and no more" {
  (a, b) = ("á".repeat(34), "李".repeat(17))
  expect lines_for([a, "{b}b"]) == ["Resting: {a}, {b}b"]
  expect lines_for([a, b, "Zoe"]) == ["Resting: {a}, {b},", "Zoe"]
  expect lines_for([a, "{b}b", "Zoe"]) == ["Resting: {a},", "{b}b, Zoe"]
}

test "a name that's too long for the page has a line to itself" {
  long = "Maximiliano ".repeat(7) + "P"
  expect lines_for([long, "Zoe"]) == ["Resting:", "{long},", "Zoe"]
}

test "all who rest are named in order, and no name is split or runs off the page" (seed: u32) {
  var rng = random.new(seed)
  names = List.filled_by(1 + rng.below(30), id => "{"José 李 ".repeat(rng.below(10))}{id}")
  lines = lines_for(names)
  expect lines.join(" ") == "Resting: {names.join(", ")}"
  expect lines.all(line => unicode.display_width(line) <= 80)
  expect lines[..lines.size - 1].all(line => line.ends_with(",") or line == "Resting:")
}

expect of_next_round(club_of(3)) is none
