// A lineup is a round's players in the order of their places. Each four are a table, at which the
// first two are partners against the other two, and those who are left over rest. So no table can
// have three or five, and changing seats is only a matter of reordering.

// A position in the club's list of players. Nobody is ever removed from it.
pub type PlayerId = Size

pub type Table = [PlayerId; 4]

// A table's first pair, or its second.
pub type Side = Int where 0 <= it <= 1

pub fn table_count(lineup: [PlayerId]) -> Size { lineup.size / 4 }

// The places below this are seats, and the others are rests.
pub fn seat_count(lineup: [PlayerId]) -> Size { table_count(lineup) * 4 }

pub fn table_at(lineup: [PlayerId], index: Size) -> Table {
  require index < table_count(lineup)
  claim every seat in 0..4 { result[seat] == lineup[index * 4 + seat] }

  first = index * 4
  [lineup[first], lineup[first + 1], lineup[first + 2], lineup[first + 3]]
}

pub fn seated(lineup: [PlayerId]) -> [PlayerId] { lineup[..seat_count(lineup)] }

pub fn resting(lineup: [PlayerId]) -> [PlayerId] {
  // Everyone is at a table or resting, and there are too few resting for another table.
  claim lineup[..table_count(lineup) * 4] + result == lineup
  claim result.size < 4

  lineup[seat_count(lineup)..]
}

// Puts each player back in the place that they had in `earlier`, if there's still such a place.
pub fn restored(lineup: [PlayerId], earlier: [PlayerId]) -> List<PlayerId> {
  proved require every player in earlier { earlier.count(each => each == player) == 1 }
  claim is_permutation(result, lineup)
  claim every place in 0..min(earlier.size, lineup.size) {
    if lineup.has(earlier[place]) { result[place] == earlier[place] }
  }

  var places = copy lineup
  for place, player in earlier {
    if place < places.size and places.find(player) is some(now) { places.swap(place, now) }
  }

  places
}

pub spec fn swapped(lineup: [PlayerId], a: Int, b: Int) -> [PlayerId] {
  require 0 <= a < lineup.size, 0 <= b < lineup.size

  lineup.with_item_at(a, lineup[b]).with_item_at(b, lineup[a])
}

expect table_at([9, 8, 7, 6, 5, 4, 3, 2, 1], 1) == [5, 4, 3, 2]
expect resting([9, 8, 7, 6, 5, 4]) == [5, 4]
expect resting([9, 8, 7, 6]).is_empty()
