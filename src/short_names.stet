// Fits names into narrow columns. Just cutting off the end would show José Luis P and José Luis G
// the same way.
import unicode
import ./club { Club }
import ./lineups { PlayerId }

// What a name gets on the seats screen, in a window of 60 columns.
const narrowest_column = 6

// The whole name, and then with more and more of its first words as initials.
fn spellings(name: Str) -> List<Text> {
  var found = List<Text>(), initials = ""
  words = unicode.words(name)
  for index, word in words {
    found.push("{initials} {words[index..].join(" ")}".trim())
    initials.add(unicode.first_graphemes(word, 1))
  }

  found
}

// The last word of a name such as José Luis P, with any period.
fn final_initial(name: Str) -> Text? {
  last = try unicode.words(name).last()
  if unicode.grapheme_count(last.trim_suffix(".")) == 1 { last } else { none }
}

fn cut_to_end_in(name: Str, end: Str, width: Int) -> Text {
  unicode.truncate(name, width - unicode.display_width(end)) + end
}

// The ways to shorten a name to so many columns, from the plainest down.
fn forms(name: Str, width: Int) -> List<Text> {
  var found = spellings(name).map(spelling => unicode.truncate(spelling, width))

  // "Alejan… P" says more than "A P".
  if found.size == 2 and final_initial(name) is some(initial) {
    found.insert(1, cut_to_end_in(name, " {initial}", width))
  }

  start = unicode.truncate(name, width / 2 + 1)
  found.push(start + unicode.truncate_start(name, width - unicode.display_width(start), ""))
  found
}

// Case, spaces and an ellipsis are too little to tell two names apart.
fn letters(text: Str) -> Text {
  unicode.name_key(unicode.words(text).join("").replace("…", ""))
}

// The letters of each of a name's spellings. Folding case is slow, so it's done once for each word.
fn spelled_letters(name: Str) -> List<Text> {
  var found = List<Text>(), initials = ""
  words = unicode.words(name)
  folded = words.map(word => letters(word))
  for index, word in words {
    found.push(initials + folded[index..].join(""))
    initials.add(letters(unicode.first_graphemes(word, 1)))
  }

  found
}

// Whether taking one stretch out of `long`, or none, leaves `short`.
fn is_cut_from(short: [u8], long: [u8]) -> Bool {
  if short.size > long.size { return false }

  var alike = 0
  while alike < short.size and short[alike] == long[alike] { alike += 1 }
  long.ends_with(short[alike..])
}

// `others` has the letters of the other players' spellings. A form that's cut could be any of them
// with a cut anywhere, since they may be in a column of another width.
fn is_mistakable(form: Str, others: [Text], is_cut: Bool) -> Bool {
  shown = letters(form)
  if is_cut { others.any(other => is_cut_from(shown, other)) } else { others.has(shown) }
}

// Returns the first form of the player's name that couldn't be anyone else's, so one that has lost
// what sets it apart from a namesake is passed over. If there's none, the name ends in the player's
// number.
pub fn of(club: Club, player: PlayerId, width: Int) -> Text {
  name = club.name(player)
  if unicode.display_width(name) <= width { return name }

  var others = List<Text>()
  for id, other in club.players {
    if id != player { others.append(spelled_letters(other.name)) }
  }

  uncut = spellings(name)
  for form in forms(name, width) {
    if not is_mistakable(form, others, is_cut: not uncut.has(form)) { return form }
  }

  // Another player's own name may end in that number.
  var number = "#{player + 1}"
  loop {
    form = cut_to_end_in(name, "{final_initial(name) else ""}{number}", width)
    if not is_mistakable(form, others, is_cut: true) { return form }
    number.insert(0, "#")
  }
}

// A name in the room that the words around it leave.
pub fn between(club: Club, before: Str, player: PlayerId, after: Str, width: Int) -> Text {
  "{before}{of(club, player, width - unicode.display_width(before + after))}{after}"
}

// Two names with `joiner` between them. If they don't fit whole, each gets half of the room.
pub fn of_two(club: Club, a: PlayerId, joiner: Str, b: PlayerId, width: Int) -> Text {
  whole = "{club.name(a)}{joiner}{club.name(b)}"
  if unicode.display_width(whole) <= width { return whole }

  half = (width - unicode.display_width(joiner)) / 2
  "{of(club, a, half)}{joiner}{of(club, b, half)}"
}

// Adds each of these words and names to a line. Where the line is cut off at `width`, that's never
// inside a name or just after one.
pub fn in_line(club: Club, start: Str, parts: [(Text, PlayerId)], width: Int) -> Text {
  var line = Text(start)
  for index, (words, player) in parts {
    line.add(words)
    after = if index < parts.size - 1 { ",…" } else { "" }
    room = width - unicode.display_width("{line}{after}")
    if room < min(unicode.display_width(club.name(player)), narrowest_column) { return "{line}…" }
    line.add(of(club, player, room))
  }

  line
}
