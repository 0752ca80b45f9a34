// Fits names into narrow columns. Just cutting off the end would show José Luis P and José Luis G
// the same way.
import unicode
import ./club { Club }
import ./lineups { PlayerId }

// The ways to write a name in so many columns, from the plainest down.
fn forms(name: Str, width: Int) -> List<Text> {
  if unicode.display_width(name) <= width { return [name] }

  var found = List<Text>(), initials = ""
  words = unicode.words(name)
  for index, word in words {
    found.push(unicode.truncate("{initials} {words[index..].join(" ")}".trim(), width))
    initials.add(unicode.first_graphemes(word, 1))
  }

  start = unicode.truncate(name, width / 2 + 1)
  found.push(start + unicode.truncate_start(name, width - unicode.display_width(start), ""))
  found
}

// Returns the first form of the player's name that couldn't be anyone else's. If there's none, the
// name ends in the player's number.
pub fn of(club: Club, player: PlayerId, width: Int) -> Text {
  name = club.name(player)
  if unicode.display_width(name) <= width { return name }

  var own = forms(name, width)
  for id, other in club.players {
    if id == player { continue }
    theirs = forms(other.name, width)
    own.retain(form => not theirs.has(form))
  }

  number = "#{player + 1}"
  own.first() else (unicode.truncate(name, width - number.size) + number)
}

// Two names with `joiner` between them. If they don't fit whole, each gets half of the room.
pub fn of_two(club: Club, a: PlayerId, joiner: Str, b: PlayerId, width: Int) -> Text {
  whole = "{club.name(a)}{joiner}{club.name(b)}"
  if unicode.display_width(whole) <= width { return whole }

  half = (width - unicode.display_width(joiner)) / 2
  "{of(club, a, half)}{joiner}{of(club, b, half)}"
}
