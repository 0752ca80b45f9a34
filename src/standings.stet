// Individual standings, which go by the share of games won and not by their number.
part proofs/standings

import ./lineups { PlayerId }
import ./rounds { Round }

// `margin` is the points of the player's pairs, less those of their opponents.
pub data Record { wins: u32 = 0, ties: u32 = 0, losses: u32 = 0, margin: Int = 0 }

// Players who are level share a rank, and one who has no scored game has none.
pub data Standing { player: PlayerId, record: Record, rank: Size? }

pub fn Record.games(self) -> Int { Int(@wins) + @ties + @losses }

// The share of games won, as a fraction. A tie is half a win, and everyone starts with one win and
// one loss, so that one lucky game doesn't beat a long good night.
fn Record.rating(self) -> (Int, Int) { (2 * (Int(@wins) + 1) + @ties, 2 * (@games() + 2)) }

pub fn Record.rating_percent(self) -> F64 {
  (won, played) = @rating()
  100.0 * F64(won) / F64(played)
}

pub fn Record.margin_per_game(self) -> F64? {
  if @games() == 0 { none } else { F64(@margin) / F64(@games()) }
}

// The order that README.md gives: by (won + half of tied + 1) / (games + 2), and then by the margin
// per game. Those who have no game come last.
pub spec fn is_better(a: Record, b: Record) -> Bool {
  a_games = a.wins + a.ties + a.losses
  b_games = b.wins + b.ties + b.losses
  if a_games == 0 { return false }
  if b_games == 0 { return true }

  a_share = (2 * a.wins + a.ties + 2) * (b_games + 2)
  b_share = (2 * b.wins + b.ties + 2) * (a_games + 2)
  a_share > b_share or (a_share == b_share and a.margin * b_games > b.margin * a_games)
}

// Goes by the rating, and then by the margin per game. The fractions are compared exactly.
fn Record.outranks(self, other: Record) -> Bool {
  claim result == is_better(self, other)

  if @games() == 0 or other.games() == 0 { return @games() > other.games() }

  (won, played) = @rating()
  (other_won, other_played) = other.rating()
  lead = i128(won) * other_played - i128(other_won) * played
  if lead != 0 { return lead > 0 }
  i128(@margin) * other.games() > i128(other.margin) * @games()
}

// However many games each has played, a winning record is above one that isn't, and a losing record
// is below one that isn't.
pub proof fn more_games_buy_no_rank(a: Record, b: Record) {
  require a.games() > 0, b.games() > 0
  claim if a.wins > a.losses and b.wins <= b.losses { a.outranks(b) and not b.outranks(a) }
  claim if a.wins >= a.losses and b.wins < b.losses { a.outranks(b) and not b.outranks(a) }
}

// With as many ties, more wins or fewer losses is a better record, whatever the points.
pub proof fn winning_never_hurts(a: Record, b: Record) {
  require a.games() > 0, b.games() > 0, a.ties == b.ties
  claim if a.wins >= b.wins and a.losses <= b.losses and (a.wins > b.wins or a.losses < b.losses) {
    a.outranks(b) and not b.outranks(a)
  }
}

fn Record.add_game(edit self, margin: Int) {
  @margin += margin
  if margin > 0 { @wins += 1 } else if margin < 0 { @losses += 1 } else { @ties += 1 }
}

// The points by which the player's pair won their game in the round, or if it's negative, lost it.
// It's none if they were away, if they rested, or if the game has no score.
spec fn margin_in(round: Round, player: PlayerId) -> Int? {
  place = try round.lineup.find(player)
  if place / 4 >= round.scores.size { return none }
  [first, second] = try round.scores[place / 4]
  if place % 4 < 2 { first - second } else { second - first }
}

spec fn games_won(rounds: [Round], player: PlayerId) -> Int {
  rounds.count(round => margin_in(round, player) is some(margin) and margin > 0)
}

spec fn games_tied(rounds: [Round], player: PlayerId) -> Int {
  rounds.count(round => margin_in(round, player) is some(margin) and margin == 0)
}

spec fn games_lost(rounds: [Round], player: PlayerId) -> Int {
  rounds.count(round => margin_in(round, player) is some(margin) and margin < 0)
}

pub spec fn Record.is_of(self, rounds: [Round], player: PlayerId) -> Bool {
  @wins == games_won(rounds, player)
    and @ties == games_tied(rounds, player)
    and @losses == games_lost(rounds, player)
    and @margin == rounds.sum(round => margin_in(round, player) else 0)
}

// Each player's record, for those who have a scored game.
type Records { by_player: Map<PlayerId, Record> = Map() }

fn Records.get(self, player: PlayerId) -> Record { @by_player.get(player) else Record {} }

fn Records.of(rounds: [Round]) -> Records {
  claim every player: PlayerId { result.get(player).is_of(rounds, player) }

  var records = Records {}
  for index, round in rounds {
    invariant every player: PlayerId { records.get(player).is_of(rounds[..index], player) }

    records.add_round(round)
  }

  records
}

spec fn Record.is_after(self, before: Record, margin: Int?) -> Bool {
  points = margin else return self == before
  @wins == before.wins + Int(points > 0)
    and @ties == before.ties + Int(points == 0)
    and @losses == before.losses + Int(points < 0)
    and @margin == before.margin + points
}

fn Records.add_round(edit self, round: Round) {
  claim every player: PlayerId {
    @get(player).is_after((old self).get(player), margin_in(round, player))
  }

  for place, player in round.lineup {
    invariant every each: PlayerId {
      @get(each).is_after(
        (old self).get(each),
        if round.lineup[..place].has(each) { margin_in(round, each) } else { none },
      )
    }

    prove not round.lineup[..place].has(player)
    prove round.margin_at(place) == margin_in(round, player)
    if round.margin_at(place) is some(margin) {
      @by_player.get_or_insert(player, Record {}).add_game(margin)
    }
  }
}

// Nobody is listed below someone whose record is worse.
pub spec fn is_best_first(table: [Standing]) -> Bool {
  every lower in 0..table.size {
    every upper in 0..lower { not is_better(table[lower].record, table[upper].record) }
  }
}

spec fn count_better(table: [Standing], record: Record) -> Int {
  table.count(row => is_better(row.record, record))
}

// A rank is one more than the number who did better, so those who are level share one.
pub spec fn Standing.has_its_rank(self, table: [Standing]) -> Bool {
  if @record.wins + @record.ties + @record.losses == 0 { return @rank is none }
  @rank is some(rank) and rank == count_better(table, @record) + 1
}

spec fn Standing.ranks_above(self, other: Standing) -> Bool {
  rank = @rank else return false
  other_rank = other.rank else return true
  rank < other_rank
}

// Whoever has won more than they've lost is above everyone who hasn't, in the list and by rank.
pub spec fn winners_lead(table: [Standing]) -> Bool {
  every upper, winner in table {
    every lower, other in table {
      if winner.record.wins > winner.record.losses and other.record.wins <= other.record.losses {
        upper < lower and winner.ranks_above(other)
      }
    }
  }
}

// Lists each player, from the first down. Those who are level stay in the order of `roster`.
pub fn of(roster: [PlayerId], rounds: [Round]) -> List<Standing> {
  claim is_permutation(result.map(row => row.player), roster)
  claim every row in result { row.record.is_of(rounds, row.player) }
  claim is_best_first(result)
  claim every row in result { row.has_its_rank(result) }
  claim winners_lead(result)

  records = Records.of(rounds)
  var table = roster.map(player => Standing { player, record: records.get(player), rank: none })
  proof rows_can_be_sorted(table)
  table.sort_with((a, b) => a.record.outranks(b.record))
  add_ranks(edit table)
  proof ranks_put_winners_first(table)
  table
}

fn add_ranks(edit table: [Standing]) {
  proved require is_best_first(table), every row in table { row.rank is none }
  claim every index, row in table {
    row.player == (old table)[index].player and row.record == (old table)[index].record
  }

  claim every row in table { row.has_its_rank(table) }

  for row in 0..table.size {
    invariant every done in 0..row {
      table[done].has_its_rank(old table) and table[done].record.games() > 0
    }

    if table[row].record.games() == 0 { break }
    is_level = row > 0 and not table[row - 1].record.outranks(table[row].record)
    proof count_of_better(old table, row)
    table[row].rank = if is_level { table[row - 1].rank } else { row + 1 }
  }
}
