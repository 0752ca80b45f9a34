// Finds the swaps of two places that leave the next round with fewer repeats.
import ./lineups { Limit, PlayerId, seat_count, swapped, table_at, table_count, tables_for }
import ./repeats { History, Repeats, have_partnered }
import ./rests
import ./rounds { Round }

// `change` is what swapping places `a` and `b` adds to the round's repeats.
pub data Suggestion { a: Size, b: Size, change: Repeats }

spec fn repeated_at(rounds: [Round], lineup: [PlayerId], limit: Limit?, table: Int) -> Int {
  if not 0 <= table < tables_for(lineup.size, limit) { return 0 }
  Int(have_partnered(rounds, lineup[table * 4], lineup[table * 4 + 1]))
    + Int(have_partnered(rounds, lineup[table * 4 + 2], lineup[table * 4 + 3]))
}

// How many of the lineup's pairs have been partners in one of the rounds.
pub spec fn repeated_partnerships(rounds: [Round], lineup: [PlayerId], limit: Limit?) -> Int {
  range_list(0, tables_for(lineup.size, limit))
    .sum(table => repeated_at(rounds, lineup, limit, table))
}

// A swap changes only the tables of its two places.
proof fn swap_is_local(rounds: [Round], lineup: [PlayerId], limit: Limit?, a: Int, b: Int) {
  require 0 <= a < b < lineup.size

  spec after = swapped(lineup, a, b)
  claim repeated_partnerships(rounds, after, limit) - repeated_partnerships(rounds, lineup, limit)
    == repeated_at(rounds, after, limit, a / 4)
      - repeated_at(rounds, lineup, limit, a / 4)
      + if a / 4 == b / 4 {
        0
      } else {
        repeated_at(rounds, after, limit, b / 4) - repeated_at(rounds, lineup, limit, b / 4)
      }

  tables = range_list(0, tables_for(lineup.size, limit))
  if a / 4 < tables.size {
    sum_differs_at(
      tables,
      a / 4,
      table => repeated_at(rounds, lineup, limit, table),
      table => repeated_at(rounds, if table == a / 4 { after } else { lineup }, limit, table),
    )
  }

  if a / 4 < b / 4 < tables.size {
    sum_differs_at(
      tables,
      b / 4,
      table => repeated_at(rounds, if table == a / 4 { after } else { lineup }, limit, table),
      table => repeated_at(rounds, after, limit, table),
    )
  } else if a / 4 < tables.size {
    sum_same(
      tables,
      table => repeated_at(rounds, if table == a / 4 { after } else { lineup }, limit, table),
      table => repeated_at(rounds, after, limit, table),
    )
  }
}

// What swapping places `a` and `b` adds to the repeats at one table. The rests count as tables
// past the last, which have none.
fn change_at(
  rounds: [Round],
  history: History,
  lineup: [PlayerId],
  limit: Limit?,
  table: Size,
  a: Size,
  b: Size,
) -> Repeats {
  require a < b < lineup.size
  proved require history.is_of(rounds)
  claim result.partners
    == repeated_at(rounds, swapped(lineup, a, b), limit, table)
      - repeated_at(rounds, lineup, limit, table)

  if table >= table_count(lineup, limit) { return Repeats {} }

  before = table_at(lineup, table)
  var after = copy before
  if a / 4 == table { after[a % 4] = lineup[b] }
  if b / 4 == table { after[b % 4] = lineup[a] }
  history.repeats_at(after).minus(history.repeats_at(before))
}

// Returns what the swap would change, if it's allowed and it helps.
fn gain(
  rounds: [Round],
  history: History,
  lineup: [PlayerId],
  limit: Limit?,
  a: Size,
  b: Size,
) -> Repeats? {
  require a < b < lineup.size, a < seat_count(lineup, limit)
  proved require history.is_of(rounds)

  // Two swaps give every way to pair a table, and any others there would be listed twice.
  if a / 4 == b / 4 and a % 4 != 1 { return none }
  if not rests.allow_swap(rounds, lineup, limit, a, b) { return none }

  proof swap_is_local(rounds, lineup, limit, a, b)
  var change = change_at(rounds, history, lineup, limit, a / 4, a, b)
  if a / 4 != b / 4 {
    change = change.plus(change_at(rounds, history, lineup, limit, b / 4, a, b))
  }

  // Parting two pairs isn't worth a third that has been together more than both of them.
  if change < Repeats {} and change.partner_games <= 0 { change } else { none }
}

// Returns what the swap would change, if it's worth suggesting.
fn benefit(
  rounds: [Round],
  history: History,
  lineup: [PlayerId],
  limit: Limit?,
  a: Size,
  b: Size,
) -> Repeats? {
  require a < b < lineup.size, a < seat_count(lineup, limit)
  proved require history.is_of(rounds)
  claim if result is some(change) { is_sound(rounds, lineup, limit, Suggestion { a, b, change }) }

  if b >= seat_count(lineup, limit) and rests.has_just_rested(rounds, lineup[a]) { return none }
  gain(rounds, history, lineup, limit, a, b)
}

// Whether some swap would be suggested, except that it rests someone twice running.
pub fn is_any_held_back(rounds: [Round], lineup: [PlayerId], limit: Limit?) -> Bool {
  history = History.of(rounds)
  for seat in 0..seat_count(lineup, limit) {
    if not rests.has_just_rested(rounds, lineup[seat]) { continue }
    for rest in seat_count(lineup, limit)..lineup.size {
      if gain(rounds, history, lineup, limit, seat, rest) is not none { return true }
    }
  }

  false
}

// The swap keeps the rests in turn, rests nobody who has just rested, and doesn't add to the
// repeated partnerships. It says exactly how many it removes.
pub spec fn is_sound(rounds: [Round], lineup: [PlayerId], limit: Limit?, swap: Suggestion) -> Bool {
  swap.a < swap.b < lineup.size
    and rests.allow_swap(rounds, lineup, limit, swap.a, swap.b)
    and rests.adds_no_second_rest(rounds, lineup, swapped(lineup, swap.a, swap.b), limit)
    and swap.change.partners <= 0
    and repeated_partnerships(rounds, swapped(lineup, swap.a, swap.b), limit)
      == repeated_partnerships(rounds, lineup, limit) + swap.change.partners
}

// Returns the best swaps, up to `count` of them, with the best first. Each is for the lineup as it
// is, and not as another would leave it.
pub fn suggest(
  rounds: [Round],
  lineup: [PlayerId],
  limit: Limit?,
  count: Size,
) -> List<Suggestion> {
  claim every swap in result { is_sound(rounds, lineup, limit, swap) }

  history = History.of(rounds)
  var best = List<Suggestion>()
  for a in 0..seat_count(lineup, limit) {
    for b in a + 1..lineup.size {
      change = benefit(rounds, history, lineup, limit, a, b) else continue
      rank = best.find_where(swap => change < swap.change) else best.size
      best.insert(rank, Suggestion { a, b, change })
      best.truncate(count)
    }
  }

  best
}

// Makes swaps that are worth suggesting, until there are none left.
pub fn improve(rounds: [Round], history: History, edit lineup: List<PlayerId>, limit: Limit?) {
  proved require history.is_of(rounds), rests.are_fair(rounds, lineup, limit)
  claim is_permutation(lineup, old lineup) and rests.are_fair(rounds, lineup, limit)
  claim repeated_partnerships(rounds, lineup, limit)
    <= repeated_partnerships(rounds, old lineup, limit)
  claim rests.adds_no_second_rest(rounds, old lineup, lineup, limit)
  claim if rests.second_rest_only_if_forced(rounds, old lineup, limit) {
    rests.second_rest_only_if_forced(rounds, lineup, limit)
  }

  claim if rests.longest_waits_sit(rounds, old lineup, limit) {
    rests.longest_waits_sit(rounds, lineup, limit)
  }

  var has_improved = true
  while has_improved {
    invariant is_no_worse(rounds, lineup, old lineup, limit)

    has_improved = false
    for a in 0..seat_count(lineup, limit) {
      invariant is_no_worse(rounds, lineup, old lineup, limit)

      for b in a + 1..lineup.size {
        invariant is_no_worse(rounds, lineup, old lineup, limit)

        if benefit(rounds, history, lineup, limit, a, b) is none { continue }
        lineup.swap(a, b)
        has_improved = true
      }
    }
  }
}

spec fn is_no_worse(rounds: [Round], lineup: [PlayerId], start: [PlayerId], limit: Limit?) -> Bool {
  lineup.size == start.size
    and is_permutation(lineup, start)
    and rests.are_fair(rounds, lineup, limit)
    and repeated_partnerships(rounds, lineup, limit) <= repeated_partnerships(rounds, start, limit)
    and rests.adds_no_second_rest(rounds, start, lineup, limit)
    and (if rests.longest_waits_sit(rounds, start, limit) {
      rests.longest_waits_sit(rounds, lineup, limit)
    })
    and if rests.second_rest_only_if_forced(rounds, start, limit) {
      rests.second_rest_only_if_forced(rounds, lineup, limit)
    }
}
