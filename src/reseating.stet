// Who moves when the next round has to change without a new draw. The three spec functions are the
// rules that a user relies on, and the steps of their proofs are in proofs/reseating.stet.
part proofs/reseating

import ./lineups { Limit, PlayerId, seat_count, seats_for }
import ./rests { are_fair, taken, wait }
import ./rounds { Round }

// No resting player has rested more than the one in this seat, or as often and waited longer.
pub spec fn is_first_in_turn(
  rounds: [Round],
  lineup: [PlayerId],
  limit: Limit?,
  seat: Int,
) -> Bool {
  0 <= seat < lineup.size and every rest in seats_for(lineup.size, limit)..lineup.size {
    if taken(rounds, lineup[rest]) == taken(rounds, lineup[seat]) {
      wait(rounds, lineup[rest]) <= wait(rounds, lineup[seat])
    } else {
      taken(rounds, lineup[rest]) < taken(rounds, lineup[seat])
    }
  }
}

// Whoever has another place in `after` has gone from a seat to a rest or from a rest to a seat, and
// each who lost a seat has rested less than each who got one.
pub spec fn moved_only_for_turns(
  rounds: [Round],
  before: [PlayerId],
  after: [PlayerId],
  limit: Limit?,
) -> Bool {
  seats = seats_for(before.size, limit)
  after.size == before.size
    and is_permutation(after, before)
    and (every seat in 0..seats {
      after[seat] == before[seat] or before[seats..].has(after[seat])
    })
    and (every rest in seats..before.size {
      after[rest] == before[rest] or before[..seats].has(after[rest])
    })
    and every seat in 0..seats {
      every rest in seats..before.size {
        after[seat] == before[seat]
          or after[rest] == before[rest]
          or taken(rounds, after[rest]) < taken(rounds, after[seat])
      }
    }
}

// Whoever has lost their seat, though they and their table are still here, has rested less than
// everyone who has been given one. So they could sit only if all of those did too, and no fair
// lineup leaves more players in their seats.
pub spec fn unseats_only_if_forced(
  rounds: [Round],
  seated_before: [PlayerId],
  lineup: [PlayerId],
  limit: Limit?,
) -> Bool {
  seats = seats_for(lineup.size, limit)
  every lost in 0..min(seats, seated_before.size) {
    every given in 0..seats {
      lineup[lost] == seated_before[lost]
        or not lineup.has(seated_before[lost])
        or seated_before.get(given) == some(lineup[given])
        or taken(rounds, seated_before[lost]) < taken(rounds, lineup[given])
    }
  }
}

// Fits a lineup to a change in who is here, in the tables or in the rests that they've had. The
// free seats are filled first, and then the rests are put in turn.
pub fn reseat(
  rounds: [Round],
  edit lineup: List<PlayerId>,
  limit: Limit?,
  seated_before: [PlayerId],
) {
  proved require are_in_their_seats(seated_before, lineup, limit)

  spec filled = with_free_seats_filled(rounds, old lineup, limit, seated_before)
  claim are_fair(rounds, lineup, limit)
  claim is_permutation(lineup, old lineup)
  claim moved_only_for_turns(rounds, filled, lineup, limit)
  claim if are_fair(rounds, filled, limit) { lineup == filled }
  claim every seat in 0..seats_for(lineup.size, limit) {
    seated_before.get(seat) == some((old lineup)[seat])
      or is_first_in_turn(rounds, lineup, limit, seat)
  }

  claim unseats_only_if_forced(rounds, seated_before, lineup, limit)

  lineup = with_free_seats_filled(rounds, lineup, limit, seated_before)
  make_fair(rounds, edit lineup, limit)
  proof filling_first_spares_seats(rounds, seated_before, filled, lineup, limit)
}

// The lowest is the first to rest, and the highest is the first to get a seat.
fn turn_of(rounds: [Round], player: PlayerId) -> (Size, Size) {
  (taken(rounds, player), wait(rounds, player))
}

// A seat is free if it's new, or if the one who had it before isn't there now. Each goes to the
// resting player who is first in turn. Those from a table that has broken up are resting.
pub fn with_free_seats_filled(
  rounds: [Round],
  lineup: [PlayerId],
  limit: Limit?,
  seated_before: [PlayerId],
) -> List<PlayerId> {
  claim is_permutation(result, lineup)
  claim every seat in 0..seats_for(lineup.size, limit) {
    if seated_before.get(seat) == some(lineup[seat]) {
      result[seat] == lineup[seat]
    } else {
      is_first_in_turn(rounds, result, limit, seat)
    }
  }

  claim if are_in_their_seats(seated_before, lineup, limit) {
    only_free_seats_changed(rounds, seated_before, result, limit)
  }

  // Nobody moves unless a free seat is held out of turn, and no rest passes to someone who has
  // rested more.
  claim if every seat in 0..seats_for(lineup.size, limit) {
    seated_before.get(seat) == some(lineup[seat]) or is_first_in_turn(rounds, lineup, limit, seat)
  } {
    result == lineup
  }

  claim every rest in seats_for(lineup.size, limit)..lineup.size {
    taken(rounds, result[rest]) <= taken(rounds, lineup[rest])
  }

  var places = copy lineup
  seats = seat_count(lineup, limit)
  free = List
    .filled_by(seats, seat => seat)
    .filter(seat => seated_before.get(seat) != some(lineup[seat]))

  // Taking the last in turn first means that nobody is moved out of one seat and into another.
  loop {
    last = free.min_by(seat => turn_of(rounds, places[seat])) else break
    first = seats + (places[seats..].find_max_by(player => turn_of(rounds, player)) else break)
    if turn_of(rounds, places[first]) <= turn_of(rounds, places[last]) { break }
    places.swap(last, first)
  }

  places
}

// Gives the seat of whoever has rested least to the resting player who has rested most, until the
// rests are in turn. In any other order, someone might get a seat and then have to give it up.
pub fn make_fair(rounds: [Round], edit lineup: List<PlayerId>, limit: Limit?) {
  claim are_fair(rounds, lineup, limit)
  claim is_permutation(lineup, old lineup)
  claim moved_only_for_turns(rounds, old lineup, lineup, limit)
  claim unseated_rested_less(rounds, old lineup, lineup, limit)
  claim every seat in 0..seats_for(lineup.size, limit) {
    if is_first_in_turn(rounds, old lineup, limit, seat) {
      is_first_in_turn(rounds, lineup, limit, seat)
    }
  }

  claim if are_fair(rounds, old lineup, limit) { lineup == old lineup }

  seats = seat_count(lineup, limit)
  loop {
    invariant moved_only_for_turns(rounds, old lineup, lineup, limit)
    invariant if are_fair(rounds, old lineup, limit) { lineup == old lineup }

    // Whoever has lost a seat is resting.
    invariant every seat in 0..seats {
      lineup[seat] == (old lineup)[seat] or any rest in seats..lineup.size {
        lineup[rest] == (old lineup)[seat] and lineup[rest] != (old lineup)[rest]
      }
    }

    // Whoever has moved is on the right side already, and so won't move again.
    invariant every moved in 0..seats {
      lineup[moved] == (old lineup)[moved] or every rest in seats..lineup.size {
        taken(rounds, lineup[rest]) <= taken(rounds, lineup[moved])
      }
    }

    invariant every moved in seats..lineup.size {
      lineup[moved] == (old lineup)[moved]
        or every seat in 0..seats { taken(rounds, lineup[moved]) <= taken(rounds, lineup[seat]) }
    }

    least = lineup[..seats].find_min_by(player => turn_of(rounds, player)) else return
    most = seats + (lineup[seats..].find_max_by(player => turn_of(rounds, player)) else return)
    if taken(rounds, lineup[least]) >= taken(rounds, lineup[most]) { return }
    lineup.swap(least, most)
  }
}
