// The lemmas behind the standings' order and ranks.
part of standings

// Records never go round in a circle, so they can be sorted.
proof fn records_are_ordered(a: Record, b: Record, c: Record) {
  claim not (is_better(a, b) and is_better(b, a))
  claim if is_better(a, c) { is_better(a, b) or is_better(b, c) }
}

proof fn rows_can_be_sorted(table: [Standing]) {
  claim is_strict_weak_order(table, (a, b) => is_better(a.record, b.record))
}

// A row that's level with the one above has as many better ones. Otherwise all above it are better.
proof fn count_of_better(table: [Standing], row: Int) {
  require is_best_first(table), 0 <= row < table.size

  spec record = table[row].record
  spec is_level = row > 0 and not is_better(table[row - 1].record, record)
  claim count_better(table, record)
    == if is_level { count_better(table, table[row - 1].record) } else { row }

  if is_level {
    above = table[row - 1].record
    prove every other in table {
      is_better(other.record, record) == is_better(other.record, above)
    } by {
      // Two records that are level are outdone by the same others.
      records_are_ordered(other.record, record, above)
    }
  }
}

proof fn ranks_put_winners_first(table: [Standing]) {
  require is_best_first(table), every row in table { row.has_its_rank(table) }
  claim winners_lead(table)
}
