// A lineup is a round's players in the order of their places. Each four are a table, up to the
// limit, at which the first two are partners against the other two, and those who are left over
// rest. So no table can have three or five, and changing seats is only a matter of reordering.

// A position in the club's list of players. Nobody is ever removed from it.
pub type PlayerId = Size

pub type Table = [PlayerId; 4]

pub type Pair = [PlayerId; 2]

// A table's first pair, or its second.
pub type Side = Int where 0 <= it <= 1

// The most tables that a round may have. Where it's none, there's a table for every four.
pub type Limit = Int where 1 <= it <= 99

// The claims count by `tables_for` and `seats_for`, and the code by `table_count` and `seat_count`.
pub spec fn tables_for(crowd: Int, limit: Limit?) -> Int {
  if limit is some(most) and crowd >= most * 4 { most } else { crowd / 4 }
}

pub spec fn seats_for(crowd: Int, limit: Limit?) -> Int { tables_for(crowd, limit) * 4 }

pub fn table_count(lineup: [PlayerId], limit: Limit?) -> Size {
  claim result == tables_for(lineup.size, limit)

  if limit is some(most) { min(lineup.size / 4, most) } else { lineup.size / 4 }
}

// The places below this are seats, and the others are rests.
pub fn seat_count(lineup: [PlayerId], limit: Limit?) -> Size {
  claim result == seats_for(lineup.size, limit)

  table_count(lineup, limit) * 4
}

pub fn table_at(lineup: [PlayerId], index: Size) -> Table {
  require index < lineup.size / 4
  claim every seat in 0..4 { result[seat] == lineup[index * 4 + seat] }

  first = index * 4
  [lineup[first], lineup[first + 1], lineup[first + 2], lineup[first + 3]]
}

pub fn pair_at(lineup: [PlayerId], table: Size, side: Side) -> Pair {
  seats = table_at(lineup, table)
  [seats[side * 2], seats[side * 2 + 1]]
}

pub fn seated(lineup: [PlayerId], limit: Limit?) -> [PlayerId] {
  lineup[..seat_count(lineup, limit)]
}

pub fn resting(lineup: [PlayerId], limit: Limit?) -> [PlayerId] {
  // Everyone is at a table or resting. There are never more tables than the limit, and four rest
  // only if it allows no other. These name `table_count` because they are what checks it.
  claim lineup[..table_count(lineup, limit) * 4] + result == lineup
  claim if limit is some(most) { table_count(lineup, limit) <= most }
  claim result.size < 4 or (limit is some(most) and table_count(lineup, limit) == most)

  lineup[seat_count(lineup, limit)..]
}

// Puts each player back in the place that they had in `earlier`, if there's still such a place.
pub fn restored(lineup: [PlayerId], earlier: [PlayerId]) -> List<PlayerId> {
  proved require every player in earlier { earlier.count(each => each == player) == 1 }
  claim is_permutation(result, lineup)
  claim every place in 0..min(earlier.size, lineup.size) {
    if lineup.has(earlier[place]) { result[place] == earlier[place] }
  }

  var places = copy lineup
  for place, player in earlier {
    if place < places.size and places.find(player) is some(now) { places.swap(place, now) }
  }

  places
}

pub spec fn swapped(lineup: [PlayerId], a: Int, b: Int) -> [PlayerId] {
  require 0 <= a < lineup.size, 0 <= b < lineup.size

  lineup.with_item_at(a, lineup[b]).with_item_at(b, lineup[a])
}

expect table_at([9, 8, 7, 6, 5, 4, 3, 2, 1], 1) == [5, 4, 3, 2]
expect pair_at([9, 8, 7, 6, 5, 4, 3, 2, 1], 1, 1) == [3, 2]
expect resting([9, 8, 7, 6, 5, 4], none) == [5, 4]
expect resting([9, 8, 7, 6], none).is_empty()
expect resting([9, 8, 7, 6, 5, 4, 3, 2, 1], 1) == [5, 4, 3, 2, 1]
expect resting([9, 8, 7, 6, 5, 4, 3, 2, 1], 3) == [1]
