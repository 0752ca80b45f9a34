// Individual standings, which go by the share of games won and not by their number.
import ./lineups { PlayerId }
import ./rounds { Round }

// `margin` is the points of the player's pairs, less those of their opponents.
pub data Record { wins: u32 = 0, ties: u32 = 0, losses: u32 = 0, margin: Int = 0 }

// Players who are level share a rank, and one who has no scored game has none.
pub data Standing { player: PlayerId, record: Record, rank: Size? }

pub fn Record.games(self) -> Int { Int(@wins) + @ties + @losses }

// The share of games won, as a fraction. A tie is half a win, and everyone starts with one win and
// one loss, so that one lucky game doesn't beat a long good night.
fn Record.rating(self) -> (Int, Int) { (2 * (Int(@wins) + 1) + @ties, 2 * (@games() + 2)) }

pub fn Record.rating_percent(self) -> F64 {
  (won, played) = @rating()
  100.0 * F64(won) / F64(played)
}

pub fn Record.margin_per_game(self) -> F64? {
  if @games() == 0 { none } else { F64(@margin) / F64(@games()) }
}

// Goes by the rating, and then by the margin per game. The fractions are compared exactly.
fn Record.outranks(self, other: Record) -> Bool {
  if @games() == 0 or other.games() == 0 { return @games() > other.games() }

  (won, played) = @rating()
  (other_won, other_played) = other.rating()
  lead = i128(won) * other_played - i128(other_won) * played
  if lead != 0 { return lead > 0 }
  i128(@margin) * other.games() > i128(other.margin) * @games()
}

// However many games each has played, a winning record is above one that isn't, and a losing record
// is below one that isn't.
pub proof fn more_games_buy_no_rank(a: Record, b: Record) {
  require a.games() > 0, b.games() > 0
  claim if a.wins > a.losses and b.wins <= b.losses { a.outranks(b) and not b.outranks(a) }
  claim if a.wins >= a.losses and b.wins < b.losses { a.outranks(b) and not b.outranks(a) }
}

// With as many ties, more wins or fewer losses is a better record, whatever the points.
pub proof fn winning_never_hurts(a: Record, b: Record) {
  require a.games() > 0, b.games() > 0, a.ties == b.ties
  claim if a.wins >= b.wins and a.losses <= b.losses and (a.wins > b.wins or a.losses < b.losses) {
    a.outranks(b) and not b.outranks(a)
  }
}

fn Record.add_game(edit self, margin: Int) {
  @margin += margin
  if margin > 0 { @wins += 1 } else if margin < 0 { @losses += 1 } else { @ties += 1 }
}

// Lists each player, from the first down. Those who are level stay in the order of `roster`.
pub fn of(roster: [PlayerId], rounds: [Round]) -> List<Standing> {
  var records = Map<PlayerId, Record>()
  for round in rounds {
    for place, player in round.lineup {
      if round.margin_at(place) is some(margin) {
        records.get_or_insert(player, Record {}).add_game(margin)
      }
    }
  }

  var table = roster.map(player => Standing {
    player,
    record: records.get(player) else Record {},
    rank: none,
  })

  table.sort_with((a, b) => a.record.outranks(b.record))
  for row in 0..table.size {
    if table[row].record.games() == 0 { break }
    is_level = row > 0 and not table[row - 1].record.outranks(table[row].record)
    table[row].rank = if is_level { table[row - 1].rank } else { row + 1 }
  }

  table
}
