// A round that has been started. Its seats are fixed from then on, unless someone sits in.
import json { Json }
import ./lineups { Limit, PlayerId }

pub type Points = u32

// The points of a table's first pair, and of its second.
pub type Score = [Points; 2]

pub type Round {
  pub readonly lineup: List<PlayerId>,
  pub readonly scores: List<Score?>,
  // The club's limit on tables when the round started.
  pub readonly limit: Limit? = none,
}
  // It has a table, and nobody has two places in it.
  claim @lineup.size >= 4
  // allow(slow-guard): the file is the organizer's own, and a round has hundreds at most.
  claim every player in @lineup { @lineup.count(each => each == player) == 1 }
  // Each table has a score, or is waiting for one.
  claim @scores.size == lineups.table_count(@lineup, @limit)

pub Round is Json

pub fn Round.new(take lineup: List<PlayerId>, limit: Limit? = none) -> Round {
  proved require lineup.size >= 4
  proved require every player in lineup { lineup.count(each => each == player) == 1 }

  scores = List<Score?>.filled(lineups.table_count(lineup, limit), none)
  Round { lineup, scores, limit }
}

pub fn Round.seated(self) -> [PlayerId] { lineups.seated(@lineup, @limit) }

pub fn Round.resting(self) -> [PlayerId] { lineups.resting(@lineup, @limit) }

pub fn Round.set_score(edit self, table: Size, score: Score?) {
  require table < @scores.size

  @scores[table] = score
}

// Moves a resting player to this seat. Whoever had it is no longer in the round.
pub fn Round.sit_in(edit self, seat: Size, substitute: PlayerId) {
  require seat < @seated().size, @resting().has(substitute)
  claim @lineup.size == old @lineup.size - 1
  claim @seated() == (old self).seated().with_item_at(seat, substitute)
  claim every player: PlayerId {
    @resting().has(player) == (player != substitute and (old self).resting().has(player))
  }

  claim every player in @lineup { player != (old @lineup)[seat] and (old @lineup).has(player) }

  rest = @lineup.find(substitute) else panic("whoever rests has a place")
  spec seats = @scores.size * 4
  @lineup.remove(rest)
  @lineup[seat] = substitute
  prove @lineup[seats..] == (old @lineup)[seats..rest] + (old @lineup)[rest + 1..]
  prove (old @lineup)[seats..]
    == (old @lineup)[seats..rest] + [substitute] + (old @lineup)[rest + 1..]
  prove @lineup.count_of((old @lineup)[seat]) == 0
}

pub fn Round.scored_count(self) -> Size { @scores.count(score => score is not none) }

// The points by which the player in this place won, or if it's negative, lost. It's none for a
// rest, and for a table that has no score.
pub fn Round.margin_at(self, place: Size) -> Int? {
  if place >= lineups.seat_count(@lineup, @limit) { return none }
  points = try @scores[place / 4]
  side = place % 4 / 2
  Int(points[side]) - points[1 - side]
}
