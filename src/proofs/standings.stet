// Why the standings' comparison is one that a sort can rely on.
part of standings

// Fractions with positive denominators are in a consistent order.
proof fn fractions_chain(a: Int, a_over: Int, b: Int, b_over: Int, c: Int, c_over: Int) {
  require a_over > 0, b_over > 0, c_over > 0
  require a * b_over <= b * a_over, b * c_over <= c * b_over
  claim a * c_over <= c * a_over
  claim if a * b_over < b * a_over or b * c_over < c * b_over { a * c_over < c * a_over }

  prove a * b_over * c_over <= b * a_over * c_over
  prove b * c_over * a_over <= c * b_over * a_over
}

// Records never go round in a circle, so they can be sorted.
proof fn records_are_ordered(a: Record, b: Record, c: Record) {
  claim not (is_better(a, b) and is_better(b, a))
  claim if is_better(a, c) { is_better(a, b) or is_better(b, c) }

  a_games = a.wins + a.ties + a.losses
  b_games = b.wins + b.ties + b.losses
  c_games = c.wins + c.ties + c.losses
  if a_games > 0 and b_games > 0 and c_games > 0 and not is_better(a, b) and not is_better(b, c) {
    fractions_chain(
      2 * a.wins + a.ties + 2,
      a_games + 2,
      2 * b.wins + b.ties + 2,
      b_games + 2,
      2 * c.wins + c.ties + 2,
      c_games + 2,
    )
    if a.margin * b_games <= b.margin * a_games and b.margin * c_games <= c.margin * b_games {
      fractions_chain(a.margin, a_games, b.margin, b_games, c.margin, c_games)
    }
  }
}

proof fn rows_can_be_sorted(table: [Standing]) {
  claim is_strict_weak_order(table, (a, b) => is_better(a.record, b.record)) by {
    prove every a in table {
      every b in table {
        every c in table {
          not (is_better(a.record, b.record) and is_better(b.record, a.record))
            and if is_better(a.record, c.record) {
              is_better(a.record, b.record) or is_better(b.record, c.record)
            }
        }
      }
    } by {
      records_are_ordered(a.record, b.record, c.record)
    }
  }
}
