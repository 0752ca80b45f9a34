// The rules for players' names: which are allowed, which count as the same, and their order.
import text_search
import unicode
import ./club { Player }
import ./lineups { PlayerId }

pub table NameProblem | message: Str {
  blank               | "Type a name first."
  unprintable         | "That name has a character that can't be shown."
  taken               | "Someone already has that name. Add an initial or a nickname."
}

pub fn tidy(name: Str) -> Text { unicode.words(name).join(" ") }

// Names that differ only in case and spacing have the same key. One that was saved may have been
// edited by hand, so it isn't taken to be tidy.
fn name_key(name: Str) -> Text { unicode.name_key(tidy(name)) }

// Case and accents don't count, except that Ñ is a letter of its own, after N.
pub fn alphabetical_key(name: Str) -> Text {
  key = unicode.nfc(name_key(name))
  key.split_text("ñ").map(piece => text_search.fold(piece)).join("n\u{10ffff}")
}

// This is false only if memory would run out.
spec fn has_key(name: Str) -> Bool { name_key(name) returns _ }

spec fn are_alike(a: Str, b: Str) -> Bool {
  has_key(a) and has_key(b) and name_key(a) == name_key(b)
}

pub spec fn names_differ(players: [Player]) -> Bool {
  every later in 0..players.size {
    every earlier in 0..later { not are_alike(players[earlier].name, players[later].name) }
  }
}

// Returns the first player who has the name of an earlier one.
pub fn find_namesake(players: [Player]) -> PlayerId? {
  claim (result is none) == names_differ(players)

  var keys = Set<Text>()
  for id, player in players {
    // The names so far all differ, and `keys` has just their keys.
    invariant names_differ(players[..id])
    invariant every earlier in 0..id {
      has_key(players[earlier].name) and keys.has(name_key(players[earlier].name))
    }

    invariant every key in keys {
      any earlier in 0..id { name_key(players[earlier].name) == key }
    }

    if not keys.add(name_key(player.name)) { return id }
  }

  none
}

// Tidies a name's spaces, and checks that nobody but `owner` has it.
pub fn checked_name(players: [Player], typed: Str, owner: PlayerId?) -> Text {
  claim if succeeds { result == tidy(typed) }
  claim if succeeds {
    every id, player in players { owner == some(id) or not are_alike(player.name, result) }
  }

  name = tidy(typed)
  if unicode.display_width(name) == 0 { fail NameProblem.blank }
  if name.char_list().any(char => char.is_unsafe_to_print()) { fail NameProblem.unprintable }

  key = name_key(name)
  for id, player in players {
    if owner != some(id) and name_key(player.name) == key { fail NameProblem.taken }
  }

  name
}
