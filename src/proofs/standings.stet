// The lemmas behind the standings' order and ranks.
part of standings

// Fractions with positive denominators are in a consistent order.
proof fn fractions_chain(a: Int, a_over: Int, b: Int, b_over: Int, c: Int, c_over: Int) {
  require a_over > 0, b_over > 0, c_over > 0
  require a * b_over <= b * a_over, b * c_over <= c * b_over
  claim a * c_over <= c * a_over
  claim if a * b_over < b * a_over or b * c_over < c * b_over { a * c_over < c * a_over }

  prove a * b_over * c_over <= b * a_over * c_over
  prove b * c_over * a_over <= c * b_over * a_over
}

// Records never go round in a circle, so they can be sorted.
proof fn records_are_ordered(a: Record, b: Record, c: Record) {
  claim not (is_better(a, b) and is_better(b, a))
  claim if is_better(a, c) { is_better(a, b) or is_better(b, c) }

  a_games = a.wins + a.ties + a.losses
  b_games = b.wins + b.ties + b.losses
  c_games = c.wins + c.ties + c.losses
  if a_games > 0 and b_games > 0 and c_games > 0 and not is_better(a, b) and not is_better(b, c) {
    fractions_chain(
      2 * a.wins + a.ties + 2,
      a_games + 2,
      2 * b.wins + b.ties + 2,
      b_games + 2,
      2 * c.wins + c.ties + 2,
      c_games + 2,
    )
    if a.margin * b_games <= b.margin * a_games and b.margin * c_games <= c.margin * b_games {
      fractions_chain(a.margin, a_games, b.margin, b_games, c.margin, c_games)
    }
  }
}

proof fn rows_can_be_sorted(table: [Standing]) {
  claim is_strict_weak_order(table, (a, b) => is_better(a.record, b.record)) by {
    prove every a in table {
      every b in table {
        every c in table {
          not (is_better(a.record, b.record) and is_better(b.record, a.record))
            and if is_better(a.record, c.record) {
              is_better(a.record, b.record) or is_better(b.record, c.record)
            }
        }
      }
    } by {
      records_are_ordered(a.record, b.record, c.record)
    }
  }
}

// A row that's level with the one above has as many better ones. Otherwise all above it are better.
proof fn count_of_better(table: [Standing], row: Int) {
  require is_best_first(table), 0 <= row < table.size

  spec record = table[row].record
  spec is_level = row > 0 and not is_better(table[row - 1].record, record)
  claim count_better(table, record)
    == if is_level { count_better(table, table[row - 1].record) } else { row }

  if is_level {
    above = table[row - 1].record
    prove every other in table {
      is_better(other.record, record) == is_better(other.record, above)
    } by {
      records_are_ordered(other.record, above, record)
      records_are_ordered(other.record, record, above)
    }

    count_same(
      table,
      other => is_better(other.record, record),
      other => is_better(other.record, above),
    )
  } else {
    prove every upper in 0..row { is_better(table[upper].record, record) } by {
      records_are_ordered(table[row - 1].record, table[upper].record, record)
    }

    prove count_better(table[..row], record) == row
    prove count_better(table[row..], record) == 0
  }
}

// Whoever is better than `a` is better than `b` too, and so is `a` itself.
proof fn fewer_are_better(table: [Standing], index: Int, b: Record) {
  require 0 <= index < table.size, is_better(table[index].record, b)

  spec a = table[index].record
  claim count_better(table, a) < count_better(table, b)

  others = table.without(index)
  prove every row in others {
    if is_better(row.record, a) { is_better(row.record, b) }
  } by {
    records_are_ordered(row.record, b, a)
    records_are_ordered(a, row.record, b)
    records_are_ordered(row.record, a, b)
  }

  prove count_better(others, a) <= count_better(others, b)
  prove count_better(table, a) == count_better(others, a)
  prove count_better(table, b) == count_better(others, b) + 1
}

proof fn winner_is_better(a: Record, b: Record) {
  require a.wins > a.losses, b.wins <= b.losses
  claim is_better(a, b)
}

proof fn ranks_put_winners_first(table: [Standing]) {
  require is_best_first(table), every row in table { row.has_its_rank(table) }
  claim winners_lead(table)

  prove every upper, winner in table {
    every lower, other in table {
      if winner.record.wins > winner.record.losses and other.record.wins <= other.record.losses {
        upper < lower and winner.ranks_above(other)
      }
    }
  } by {
    winner_is_better(winner.record, other.record)
    fewer_are_better(table, upper, other.record)
  }
}
