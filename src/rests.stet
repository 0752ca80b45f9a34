// Rests go first to those who have rested least, and among equals, seats to the longest waits.
import ./lineups { Limit, PlayerId, seat_count, tables_for }
import ./rounds { Round }

spec fn is_left_over(round: Round, player: PlayerId) -> Bool {
  any place in round.scores.size * 4..round.lineup.size { round.lineup[place] == player }
}

// Being away for a round isn't a rest.
pub fn taken(rounds: [Round], player: PlayerId) -> Size {
  // The rules about rests all rely on this count, so it's stated again from the places alone.
  claim result == rounds.count(round => is_left_over(round, player))

  rounds.count(round => round.resting().has(player))
}

pub fn has_just_rested(rounds: [Round], player: PlayerId) -> Bool {
  claim result == (rounds.size > 0 and is_left_over(rounds[rounds.size - 1], player))

  rounds.last() is some(round) and round.resting().has(player)
}

// How many rounds running the player has rested, up to the last. Playing or being away ends it.
pub fn wait(rounds: [Round], player: PlayerId) -> Size {
  claim result <= rounds.size
  claim every index in rounds.size - result..rounds.size { is_left_over(rounds[index], player) }

  claim result == rounds.size or not is_left_over(rounds[rounds.size - result - 1], player)

  ended = rounds.find_last_where(round => not round.resting().has(player)) else return rounds.size
  rounds.size - 1 - ended
}

// The lowest is the first to rest, and the highest is the first to get a seat.
fn turn_of(rounds: [Round], player: PlayerId) -> (Size, Size) {
  (taken(rounds, player), wait(rounds, player))
}

// Nobody rests while someone who has rested less has a seat.
pub fn are_fair(rounds: [Round], lineup: [PlayerId], limit: Limit?) -> Bool {
  every rest in seat_count(lineup, limit)..lineup.size {
    every seat in 0..seat_count(lineup, limit) {
      taken(rounds, lineup[rest]) <= taken(rounds, lineup[seat])
    }
  }
}

// Each of a night's rounds was fair, given the ones before it.
pub fn were_fair(rounds: [Round]) -> Bool {
  every index, round in rounds { are_fair(rounds[..index], round.lineup, round.limit) }
}

// A night's rounds stay fair if one who has rested most, of those resting in the last, gets a seat.
pub proof fn sitting_in_keeps_turns(
  before: [Round],
  after: [Round],
  seat: Size,
  substitute: PlayerId,
) {
  require before.size > 0, after.size == before.size, were_fair(before)

  spec last = before.size - 1

  require after[..last] == before[..last], seat < before[last].seated().size
  require after[last].seated() == before[last].seated().with_item_at(seat, substitute)
  require before[last].resting().has(substitute)
  require every player in after[last].resting() {
    before[last].resting().has(player) and taken(before, player) <= taken(before, substitute)
  }

  claim were_fair(after)

  // The last round adds one rest for each of them, so they were in the same order before it.
  earlier = before[..last]
  prove every player in before[last].resting() {
    taken(before, player) == taken(earlier, player) + 1
  }

  prove are_fair(earlier, before[last].lineup, before[last].limit)
}

// Nobody rests while someone who has rested as often, and waited less, has a seat.
pub spec fn longest_waits_sit(rounds: [Round], lineup: [PlayerId], limit: Limit?) -> Bool {
  every rest in seat_count(lineup, limit)..lineup.size {
    every seat in 0..seat_count(lineup, limit) {
      if taken(rounds, lineup[rest]) == taken(rounds, lineup[seat]) {
        wait(rounds, lineup[rest]) <= wait(rounds, lineup[seat])
      }
    }
  }
}

// Whoever rests a second round running has rested less than every seated player who wouldn't be
// doing so, and so none of those could take the rest instead.
pub spec fn repeat_only_if_forced(rounds: [Round], lineup: [PlayerId], limit: Limit?) -> Bool {
  every rest in seat_count(lineup, limit)..lineup.size {
    every seat in 0..seat_count(lineup, limit) {
      if has_just_rested(rounds, lineup[rest]) and not has_just_rested(rounds, lineup[seat]) {
        taken(rounds, lineup[rest]) < taken(rounds, lineup[seat])
      }
    }
  }
}

// Nobody who rested in the last round is given a rest in `after` that they didn't have in `before`.
pub spec fn adds_no_second_rest(
  rounds: [Round],
  before: [PlayerId],
  after: [PlayerId],
  limit: Limit?,
) -> Bool {
  after.size == before.size and every rest in tables_for(before.size, limit) * 4..before.size {
    after[rest] == before[rest] or not has_just_rested(rounds, after[rest])
  }
}

// Whether a fair lineup stays fair when the players in these two places trade them.
pub fn allow_swap(rounds: [Round], lineup: [PlayerId], limit: Limit?, a: Size, b: Size) -> Bool {
  require a < lineup.size, b < lineup.size

  (a < seat_count(lineup, limit)) == (b < seat_count(lineup, limit))
    or taken(rounds, lineup[a]) == taken(rounds, lineup[b])
}

// Whoever has another place in `after` has gone from a seat to a rest or from a rest to a seat, and
// each who lost a seat has rested less than each who got one.
pub spec fn moved_only_for_turns(
  rounds: [Round],
  before: [PlayerId],
  after: [PlayerId],
  limit: Limit?,
) -> Bool {
  seats = tables_for(before.size, limit) * 4
  after.size == before.size
    and is_permutation(after, before)
    and (every seat in 0..seats {
      after[seat] == before[seat] or before[seats..].has(after[seat])
    })
    and (every rest in seats..before.size {
      after[rest] == before[rest] or before[..seats].has(after[rest])
    })
    and every seat in 0..seats {
      every rest in seats..before.size {
        after[seat] == before[seat]
          or after[rest] == before[rest]
          or taken(rounds, after[rest]) < taken(rounds, after[seat])
      }
    }
}

// `had` is who had each seat. Whoever has lost theirs, though they and their table are still here,
// has rested less than everyone who has been given one. So they could sit only if all of those did
// too, and no fair lineup leaves more players in their seats.
pub spec fn unseats_only_if_forced(
  rounds: [Round],
  had: [PlayerId],
  lineup: [PlayerId],
  limit: Limit?,
) -> Bool {
  seats = tables_for(lineup.size, limit) * 4
  every lost in 0..min(seats, had.size) {
    every given in 0..seats {
      lineup[lost] == had[lost]
        or not lineup.has(had[lost])
        or had.get(given) == some(lineup[given])
        or taken(rounds, had[lost]) < taken(rounds, lineup[given])
    }
  }
}

// No resting player has rested more than the one in this seat, or as often and waited longer.
pub spec fn is_first_in_turn(
  rounds: [Round],
  lineup: [PlayerId],
  limit: Limit?,
  seat: Int,
) -> Bool {
  0 <= seat < lineup.size and every rest in seat_count(lineup, limit)..lineup.size {
    if taken(rounds, lineup[rest]) == taken(rounds, lineup[seat]) {
      wait(rounds, lineup[rest]) <= wait(rounds, lineup[seat])
    } else {
      taken(rounds, lineup[rest]) < taken(rounds, lineup[seat])
    }
  }
}

// Each seat has the player who `had` it, or else was free and has the first in turn.
pub spec fn only_free_seats_changed(
  rounds: [Round],
  had: [PlayerId],
  lineup: [PlayerId],
  limit: Limit?,
) -> Bool {
  every seat in 0..tables_for(lineup.size, limit) * 4 {
    if seat < had.size and lineup.has(had[seat]) {
      lineup[seat] == had[seat]
    } else {
      is_first_in_turn(rounds, lineup, limit, seat)
    }
  }
}

// Whoever has lost a seat in `after` has rested less than whoever has been given one.
pub spec fn unseated_rested_less(
  rounds: [Round],
  before: [PlayerId],
  after: [PlayerId],
  limit: Limit?,
) -> Bool {
  seats = tables_for(before.size, limit) * 4
  after.size == before.size and every lost in 0..seats {
    every given in 0..seats {
      after[lost] == before[lost]
        or after[given] == before[given]
        or taken(rounds, before[lost]) < taken(rounds, after[given])
    }
  }
}

// If the free seats are filled first, putting the rests in turn unseats nobody who could have
// stayed.
pub proof fn filling_first_spares_seats(
  rounds: [Round],
  had: [PlayerId],
  filled: [PlayerId],
  after: [PlayerId],
  limit: Limit?,
) {
  require only_free_seats_changed(rounds, had, filled, limit)
  require moved_only_for_turns(rounds, filled, after, limit)
  require unseated_rested_less(rounds, filled, after, limit)
  claim unseats_only_if_forced(rounds, had, after, limit)
}

// A seat is free if it's new, or if the one who had it in `seated` isn't there now. Each goes to
// the resting player who is first in turn. Those from a table that has broken up are resting.
pub fn with_free_seats_filled(
  rounds: [Round],
  lineup: [PlayerId],
  limit: Limit?,
  seated: [PlayerId],
) -> List<PlayerId> {
  claim is_permutation(result, lineup)
  claim every seat in 0..seat_count(lineup, limit) {
    if seated.get(seat) == some(lineup[seat]) {
      result[seat] == lineup[seat]
    } else {
      is_first_in_turn(rounds, result, limit, seat)
    }
  }

  claim if every seat in 0..min(seated.size, lineup.size) {
    lineup[seat] == seated[seat] or not lineup.has(seated[seat])
  } {
    only_free_seats_changed(rounds, seated, result, limit)
  }

  // Nobody moves unless a free seat is held out of turn, and no rest passes to someone who has
  // rested more.
  claim if every seat in 0..seat_count(lineup, limit) {
    seated.get(seat) == some(lineup[seat]) or is_first_in_turn(rounds, lineup, limit, seat)
  } {
    result == lineup
  }

  claim every rest in seat_count(lineup, limit)..lineup.size {
    taken(rounds, result[rest]) <= taken(rounds, lineup[rest])
  }

  var places = copy lineup
  seats = seat_count(lineup, limit)
  free = List.filled_by(seats, seat => seat).filter(seat => seated.get(seat) != some(lineup[seat]))

  // Taking the last in turn first means that nobody is moved out of one seat and into another.
  loop {
    last = free.min_by(seat => turn_of(rounds, places[seat])) else break
    first = seats + (places[seats..].find_max_by(player => turn_of(rounds, player)) else break)
    if turn_of(rounds, places[first]) <= turn_of(rounds, places[last]) { break }
    places.swap(last, first)
  }

  places
}

// The lineup without the player in this place. If that frees a seat, it goes to the first in turn.
pub fn without(rounds: [Round], lineup: [PlayerId], limit: Limit?, place: Size) -> List<PlayerId> {
  require place < lineup.size
  proved require lineup.count(each => each == lineup[place]) == 1
  claim every player in result { lineup.has(player) }
  claim every player: PlayerId {
    result.count_of(player) == lineup.count_of(player) - Int(player == lineup[place])
  }

  // No other seat changes hands at the tables that remain. Any other place goes to whoever has the
  // last.
  spec seats = tables_for(lineup.size - 1, limit) * 4
  claim if place < seats {
    is_first_in_turn(rounds, result, limit, place)
      and every seat in 0..seats { seat == place or result[seat] == lineup[seat] }
  } else {
    result == lineup.swap_removed(place)
  }

  claim only_free_seats_changed(rounds, lineups.seated(lineup, limit), result, limit)

  // The rests stay in turn, unless a table breaks up.
  claim if seats == seat_count(lineup, limit) and are_fair(rounds, lineup, limit) {
    are_fair(rounds, result, limit)
  }

  var others = copy lineup
  others.swap_remove(place)
  with_free_seats_filled(rounds, others, limit, lineups.seated(lineup, limit))
}

// Gives the seat of whoever has rested least to the resting player who has rested most, until the
// rests are in turn. In any other order, someone might get a seat and then have to give it up.
pub fn make_fair(rounds: [Round], edit lineup: List<PlayerId>, limit: Limit?) {
  claim are_fair(rounds, lineup, limit)
  claim is_permutation(lineup, old lineup)
  claim moved_only_for_turns(rounds, old lineup, lineup, limit)
  claim unseated_rested_less(rounds, old lineup, lineup, limit)
  claim every seat in 0..seat_count(lineup, limit) {
    if is_first_in_turn(rounds, old lineup, limit, seat) {
      is_first_in_turn(rounds, lineup, limit, seat)
    }
  }

  claim if are_fair(rounds, old lineup, limit) { lineup == old lineup }

  seats = seat_count(lineup, limit)
  loop {
    invariant moved_only_for_turns(rounds, old lineup, lineup, limit)
    invariant if are_fair(rounds, old lineup, limit) { lineup == old lineup }

    // Whoever has lost a seat is resting.
    invariant every seat in 0..seats {
      lineup[seat] == (old lineup)[seat] or any rest in seats..lineup.size {
        lineup[rest] == (old lineup)[seat] and lineup[rest] != (old lineup)[rest]
      }
    }

    // Whoever has moved is on the right side already, and so won't move again.
    invariant every moved in 0..seats {
      lineup[moved] == (old lineup)[moved] or every rest in seats..lineup.size {
        taken(rounds, lineup[rest]) <= taken(rounds, lineup[moved])
      }
    }

    invariant every moved in seats..lineup.size {
      lineup[moved] == (old lineup)[moved]
        or every seat in 0..seats { taken(rounds, lineup[moved]) <= taken(rounds, lineup[seat]) }
    }

    least = lineup[..seats].find_min_by(player => turn_of(rounds, player)) else return
    most = seats + (lineup[seats..].find_max_by(player => turn_of(rounds, player)) else return)
    if taken(rounds, lineup[least]) >= taken(rounds, lineup[most]) { return }
    lineup.swap(least, most)
  }
}
