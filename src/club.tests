import ./samples { club_of }

test "a name is tidied, and can't be blank, unprintable or someone else's" {
  var club = Club.new()
  jose = club.add_player("  José   Luis ")
  expect club.name(jose) == "José Luis"
  expect club.add_player(each("", "  ", "\u{200b}")) fails NameProblem.blank
  expect club.add_player("a\x1b[2J") fails NameProblem.unprintable
  expect club.add_player(each("JOSÉ LUIS", "Jose\u{301} Luis")) fails NameProblem.taken
  expect club.players.size == 1
}

test "a player can be renamed to anything but another's name" {
  var club = Club.new()
  ana = club.add_player("ana")
  _ = club.add_player("Beto")
  club.rename(ana, "Ana")
  expect club.rename(ana, "beto") fails NameProblem.taken
  expect club.name(ana) == "Ana"
}

test "the roster is alphabetical, whatever the case and accents" {
  var club = Club.new()
  for name in ["Zoe", "beto", "Ángel"] { _ = club.add_player(name) }
  expect club.roster().map(player => club.name(player)).join(" ") == "Ángel beto Zoe"
}

test "the last player takes the seat of one who leaves, and nobody else moves" {
  var club = club_of(9)
  club.set_present(1, false)
  expect club.next == [0, 8, 2, 3, 4, 5, 6, 7]

  club.set_present(1, true)
  club.set_present(1, true)
  expect club.next == [0, 8, 2, 3, 4, 5, 6, 7, 1]
}
