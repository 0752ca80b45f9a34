// Who has played with and against whom, and how much of that a lineup would repeat.
import ./lineups { Limit, PlayerId, Table, table_at, table_count }
import ./rounds { Round }

spec fn is_pair(lineup: [PlayerId], first: Int, a: PlayerId, b: PlayerId) -> Bool {
  require 0 <= first < lineup.size - 1

  (lineup[first] == a and lineup[first + 1] == b) or (lineup[first] == b and lineup[first + 1] == a)
}

spec fn are_partners_in(lineup: [PlayerId], tables: Int, a: PlayerId, b: PlayerId) -> Bool {
  require tables <= lineup.size / 4

  any table in 0..tables {
    is_pair(lineup, table * 4, a, b) or is_pair(lineup, table * 4 + 2, a, b)
  }
}

pub spec fn have_partnered(rounds: [Round], a: PlayerId, b: PlayerId) -> Bool {
  any round in rounds { are_partners_in(round.lineup, round.scores.size, a, b) }
}

// How many times each two players have met in some way.
type Meetings { counts: Map<(PlayerId, PlayerId), Size> = Map() }

fn Meetings.between(self, a: PlayerId, b: PlayerId) -> Size {
  @counts.get((min(a, b), max(a, b))) else 0
}

fn Meetings.add(edit self, a: PlayerId, b: PlayerId) {
  @counts[(min(a, b), max(a, b))] = @between(a, b) + 1
}

pub type History { partners: Meetings = Meetings {}, opponents: Meetings = Meetings {} }

pub fn History.times_partnered(self, a: PlayerId, b: PlayerId) -> Size { @partners.between(a, b) }

pub fn History.times_opposed(self, a: PlayerId, b: PlayerId) -> Size { @opponents.between(a, b) }

pub spec fn History.is_of(self, rounds: [Round]) -> Bool {
  every a: PlayerId, b: PlayerId { (@times_partnered(a, b) > 0) == have_partnered(rounds, a, b) }
}

// A game counts from when its round starts, whether or not it has a score.
pub fn History.of(rounds: [Round]) -> History {
  claim result.is_of(rounds)

  var history = History {}
  for round in rounds { history.add_round(round) }

  history
}

fn History.add_round(edit self, round: Round) {
  claim every a: PlayerId, b: PlayerId {
    (@times_partnered(a, b) > 0)
      == ((old self).times_partnered(a, b) > 0
        or are_partners_in(round.lineup, round.scores.size, a, b))
  }

  for table in 0..round.scores.size {
    invariant every a: PlayerId, b: PlayerId {
      (@times_partnered(a, b) > 0)
        == ((old self).times_partnered(a, b) > 0 or are_partners_in(round.lineup, table, a, b))
    }

    seats = table_at(round.lineup, table)
    @partners.add(seats[0], seats[1])
    @partners.add(seats[2], seats[3])
    for first in 0..2 {
      for second in 2..4 { @opponents.add(seats[first], seats[second]) }
    }
  }
}

// The fields are in order of concern. The `_games` ones tell a pair's second game from its fifth.
pub data Repeats {
  // Pairs who have been partners before, and the games that they've had as partners.
  partners: Int = 0,
  partner_games: Int = 0,
  // Two opponents who have been opponents before, and the games that they've had as opponents.
  opponents: Int = 0,
  opponent_games: Int = 0,
}

pub Repeats is Ordered

pub fn Repeats.plus(self, other: Repeats) -> Repeats {
  Repeats {
    partners: @partners + other.partners,
    partner_games: @partner_games + other.partner_games,
    opponents: @opponents + other.opponents,
    opponent_games: @opponent_games + other.opponent_games,
  }
}

pub fn Repeats.minus(self, other: Repeats) -> Repeats {
  Repeats {
    partners: @partners - other.partners,
    partner_games: @partner_games - other.partner_games,
    opponents: @opponents - other.opponents,
    opponent_games: @opponent_games - other.opponent_games,
  }
}

pub fn History.repeats_at(self, table: Table) -> Repeats {
  claim result.partners
    == Int(@times_partnered(table[0], table[1]) > 0) + Int(@times_partnered(table[2], table[3]) > 0)

  [a, b, c, d] = table
  first = @times_partnered(a, b)
  second = @times_partnered(c, d)
  opposed = [@times_opposed(a, c), @times_opposed(a, d), @times_opposed(b, c), @times_opposed(b, d)]
  Repeats {
    partners: Int(first > 0) + Int(second > 0),
    partner_games: first + second,
    opponents: opposed.count(times => times > 0),
    opponent_games: opposed.sum(),
  }
}

pub fn History.repeats_in(self, lineup: [PlayerId], limit: Limit?) -> Repeats {
  var total = Repeats {}
  for table in 0..table_count(lineup, limit) {
    total = total.plus(@repeats_at(table_at(lineup, table)))
  }

  total
}
