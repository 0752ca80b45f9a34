import json
import random
import ./club { Club }
import ./samples { club_of }

test "a name is tidied, and can't be blank, unprintable or someone else's" {
  var club = Club.new()
  jose = club.add_player("  José   Luis ")
  expect club.name(jose) == "José Luis"
  expect club.add_player(each("", "  ", "\u{200b}")) fails NameProblem.blank
  expect club.add_player("a\x1b[2J") fails NameProblem.unprintable
  expect club.add_player(each("JOSÉ LUIS", "Jose\u{301} Luis")) fails NameProblem.taken
  expect club.players.size == 1
}

test "a player can be renamed to anything but another's name" {
  var club = Club.new()
  ana = club.add_player("ana")
  _ = club.add_player("Beto")
  club.rename(ana, "Ana")
  expect club.rename(ana, "beto") fails NameProblem.taken
  expect club.name(ana) == "Ana"
}

test "a saved name is taken, however it's spaced" {
  var club = json.decode_saved<Club>(`{"players":[{"name":"José   Luis"}]}`)
  expect club.add_player("José Luis") fails NameProblem.taken
}

test "a name that differs by an invisible character is another name" {
  var club = club_of(1)
  expect club.add_player(each("An\u{200b}a", "An\u{ad}a", "Ana\u{200d}")) == 1
}

test "the roster is alphabetical, whatever the case and accents" {
  var club = Club.new()
  for name in ["Zoe", "beto", "Ángel"] { _ = club.add_player(name) }
  expect club.roster().map(player => club.name(player)).join(" ") == "Ángel beto Zoe"
}

test "an accent doesn't send a name to the end of its letter" {
  var club = Club.new()
  for name in ["Azucena", "Antonio", "Ángel", "Mario", "María"] { _ = club.add_player(name) }
  expect club.names(club.roster()) == "Ángel, Antonio, Azucena, María, Mario"
}

// Some of the Spanish alphabet in its order, with the ways to type each letter.
const alphabet: List<List<Text>> = [
  ["a", "A", "á", "Á", "a\u{301}"],
  ["e", "É", "è"],
  ["n", "N"],
  ["ñ", "Ñ", "n\u{303}"],
  ["o", "ó", "õ"],
  ["u", "ú", "ü"],
  ["z", "Z"],
]

test "the roster is in the order of a Spanish dictionary, however the names are typed" (seed: u32) {
  var club = Club.new(), rng = random.new(seed), spellings = List<List<Size>>()
  for _ in 0..30 {
    letters = List.filled_by(1 + rng.below(3), _ => Size(rng.below(alphabet.size)))
    name = letters.map(letter => alphabet[letter][rng.below(alphabet[letter].size)]).join("")
    _ = club.add_player(name) catch NameProblem.taken { continue }
    spellings.push(letters)
  }

  expect club.roster().map(player => spellings[player]).is_sorted()
}
