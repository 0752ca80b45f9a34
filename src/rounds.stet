// A round that has been started. Its seats are fixed from then on.
import ./lineups { PlayerId }

pub type Round { pub readonly lineup: List<PlayerId> }
  // It has a table, and nobody has two places in it.
  claim @lineup.size >= 4
  claim every player in @lineup { @lineup.count(each => each == player) == 1 }

pub fn Round.new(take lineup: List<PlayerId>) -> Round {
  proved require lineup.size >= 4
  proved require every player in lineup { lineup.count(each => each == player) == 1 }

  Round { lineup }
}
