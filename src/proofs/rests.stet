// The lemma behind the rests of a round in which someone sits in.
part of rests

// A night's rounds stay fair if one who has rested most, of those resting in the last, gets a seat.
pub proof fn sitting_in_keeps_turns(
  before: [Round],
  after: [Round],
  seat: Size,
  substitute: PlayerId,
) {
  require before.size > 0, after.size == before.size, were_fair(before)

  spec last = before.size - 1

  require after[..last] == before[..last], seat < before[last].seated().size
  require after[last].seated() == before[last].seated().with_item_at(seat, substitute)
  require before[last].resting().has(substitute)
  require every player in after[last].resting() {
    before[last].resting().has(player) and taken(before, player) <= taken(before, substitute)
  }

  claim were_fair(after)

  // The last round adds one rest for each of them, so they were in the same order before it.
  earlier = before[..last]
  prove every player in before[last].resting() {
    taken(before, player) == taken(earlier, player) + 1
  }

  prove are_fair(earlier, before[last].lineup, before[last].limit)
}
