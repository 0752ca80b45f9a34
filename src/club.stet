// The club's players and their seats, and all that the organizer can do to them. This module knows
// nothing about the screen or the disk.
import unicode
import ./lineups { PlayerId }

pub data Player { name: Text, is_present: Bool = false }

pub type Club {
  pub readonly players: List<Player> = [],
  // The lineup of the next round, which follows the attendance.
  pub readonly next: List<PlayerId> = [],
}
  // Each player who is here has one place in the next round, and nobody else has any.
  claim every player in @next { player < @players.size }
  claim every id, player in @players { @next.count(each => each == id) == Int(player.is_present) }

pub table NameProblem | message: Str {
  blank               | "Type a name first."
  unprintable         | "That name has a character that can't be shown."
  taken               | "Someone already has that name. Add an initial or a nickname."
}

pub fn Club.new() -> Club { Club {} }

pub fn Club.name(self, player: PlayerId) -> Str { @players[player].name }

// Everyone in alphabetical order. Splitting off the accents puts Ángel among the As.
pub fn Club.roster(self) -> List<PlayerId> {
  List
    .filled_by(@players.size, player => PlayerId(player))
    .sorted_by(player => unicode.nfd(unicode.name_key(@name(player))))
}

// Tidies a name's spaces, and checks that nobody but `owner` has it.
fn checked_name(players: [Player], typed: Str, owner: PlayerId?) -> Text {
  name = unicode.words(typed).join(" ")
  if unicode.display_width(name) == 0 { fail NameProblem.blank }
  if name.char_list().any(char => char.is_unsafe_to_print()) { fail NameProblem.unprintable }

  key = unicode.name_key(name)
  for id, player in players {
    if owner != some(id) and unicode.name_key(player.name) == key { fail NameProblem.taken }
  }

  name
}

// A new player is away until marked present.
pub fn Club.add_player(edit self, typed: Str) -> PlayerId {
  @players.push(Player { name: checked_name(@players, typed, none) })
  @players.size - 1
}

pub fn Club.rename(edit self, player: PlayerId, typed: Str) {
  require player < @players.size

  @players[player].name = checked_name(@players, typed, player)
}

// Moves as few of the others as it can. Someone who arrives takes the last place, and whoever has
// the last place takes that of someone who leaves.
pub fn Club.set_present(edit self, player: PlayerId, is_present: Bool) {
  require player < @players.size
  claim @players[player].is_present == is_present

  if @players[player].is_present == is_present { return }

  @players[player].is_present = is_present
  if is_present {
    @next.push(player)
  } else {
    @next.swap_remove(@next.find(player) else panic("everyone who is here has a place"))
  }
}

pub fn Club.swap_places(edit self, a: Size, b: Size) {
  require a < @next.size, b < @next.size

  @next.swap(a, b)
}
