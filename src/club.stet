// The club's players and their seats, and all that the organizer can do to them. This module knows
// nothing about the screen or the disk.
import json { Json }
import random { Rng }
import ./draw
import ./lineups { Limit, Pair, PlayerId }
import ./names { alphabetical_key, checked_name, names_differ, tidy }
import ./repeats { History }
import ./reseating
import ./rests
import ./rounds { Round, Score }
import ./swaps { repeated_partnerships }

pub data Player { name: Text, is_present: Bool = false }

pub data Night { rounds: List<Round> }

pub type Club {
  pub readonly players: List<Player> = [],
  // These count only toward the standings.
  pub readonly earlier_nights: List<Frozen<Night>> = [],
  // Tonight's rounds, over which the rests and the repeats are counted.
  pub readonly rounds: List<Round> = [],
  // The lineup of the next round, which follows the attendance.
  pub readonly next: List<PlayerId> = [],
  // The most tables that the next round may have. A round that has started keeps its own.
  pub readonly limit: Limit? = none,
}
  // Each player who is here has one place in the next round, and nobody else has any.
  claim every player in @next { player < @players.size }
  // allow(slow-guard): the file is the organizer's own, and a club has hundreds at most.
  claim every id, player in @players { @next.count(each => each == id) == Int(player.is_present) }
  // Its rests go to those who have rested least. The message is for a file that's refused, and it
  // leaves out "limit", which most files don't have.
  claim rests.are_fair(@rounds, @next, @limit), "breaks a rule on \"rounds\" and \"next\""
  // So did those of every round that has been started, on any night.
  claim rests.were_fair(@rounds)
  claim every night in @earlier_nights { rests.were_fair(night.rounds) }
  // Only the club's players are in the rounds that have been started.
  claim every round in @rounds {
    every player in round.lineup { player < @players.size }
  }
  claim every night in @earlier_nights {
    every round in night.rounds {
      every player in round.lineup { player < @players.size }
    }
  }
  // No change gives two players the same name. A saved club's names are checked as it's loaded.
  claim every method {
    if names_differ(old @players) { names_differ(@players) }
  }
  // Nobody is ever removed.
  claim every method { @players.size >= old @players.size }
  // Changing the seats never marks anyone here or away.
  claim every method except [add_player, rename, set_present, sit_in, start_night] {
    @players == old @players
  }
  // Nothing that's done to the players or to the next round changes one that has been started.
  claim every method except [start_round, set_score, sit_in, take_back_round, start_night] {
    @rounds == old @rounds
  }
  // Adding a player, renaming one or entering a score moves nobody.
  claim every method except [
    set_present,
    set_limit,
    swap_places,
    improve_seats,
    draw_seats,
    start_round,
    sit_in,
    take_back_round,
    start_night,
  ] { @next == old @next }
  claim every method except [start_night] { @earlier_nights == old @earlier_nights }
  // The limit lasts until it's changed, even into a new night.
  claim every method except [set_limit] { @limit == old @limit }

pub Club is Json { is_saved = true }

pub fn Club.new() -> Club { Club {} }

pub fn Club.name(self, player: PlayerId) -> Str { @players[player].name }

pub fn Club.names(self, players: [PlayerId]) -> Text {
  players.map(player => @name(player)).join(", ")
}

pub fn Club.pair_name(self, pair: Pair) -> Text { "{@name(pair[0])} & {@name(pair[1])}" }

// The next round's tables, and the players at them.
pub fn Club.table_count(self) -> Size { lineups.table_count(@next, @limit) }

pub fn Club.seated(self) -> [PlayerId] { lineups.seated(@next, @limit) }

// Everyone in alphabetical order.
pub fn Club.roster(self) -> List<PlayerId> {
  claim every player in result { player < @players.size }
  claim every player in 0..@players.size { result.count_of(player) == 1 }

  List
    .filled_by(@players.size, player => PlayerId(player))
    .sorted_by(player => alphabetical_key(@name(player)))
}

// Those who are here or have been in one of tonight's rounds, in alphabetical order.
pub fn Club.attendees(self) -> List<PlayerId> {
  claim every player in result { player < @players.size }
  claim every id, player in @players {
    result.count_of(id) == Int(player.is_present or any round in @rounds { round.lineup.has(id) })
  }

  @roster().filter(player => @next.has(player) or @rounds.any(round => round.lineup.has(player)))
}

pub fn Club.rounds_of_all_nights(self) -> List<Round> {
  @earlier_nights.flat_map(night => night.rounds) + @rounds
}

// A new player is away until marked present.
pub fn Club.add_player(edit self, typed: Str) -> PlayerId {
  claim if fails { @players == old @players }
  claim if succeeds {
    result == old @players.size and @players == old @players + [Player { name: tidy(typed) }]
  }

  @players.push(Player { name: checked_name(@players, typed, none) })
  @players.size - 1
}

pub fn Club.rename(edit self, player: PlayerId, typed: Str) {
  require player < @players.size

  // Games are recorded by a player's position, so nobody else may take it or be changed.
  claim @players.size == old @players.size
  claim every id, was in old @players {
    @players[id]
      == if succeeds and id == player { Player { ..was, name: tidy(typed) } } else { was }
  }

  @players[player].name = checked_name(@players, typed, player)
}

// Moves as few of the others as it can.
pub fn Club.set_present(edit self, player: PlayerId, is_present: Bool) {
  require player < @players.size
  claim @players.size == old @players.size
  claim every id, was in old @players {
    @players[id] == if id == player { Player { ..was, is_present } } else { was }
  }

  claim if (old @next).has(player) == is_present { @next == old @next }

  // No more players lose their seats than the order of rests requires.
  claim reseating.unseats_only_if_forced(@rounds, (old self).seated(), @next, @limit)

  // Someone who arrives takes the last place. Anyone else moves only to keep the rests in turn.
  claim if is_present and not (old @next).has(player) {
    reseating.moved_only_for_turns(@rounds, old @next + [player], @next, @limit)
  }

  // If anyone is resting, the seat of someone who leaves is the only one that changes hands.
  // Otherwise, once their place is filled, anyone else moves only to keep the rests in turn.
  spec seats = lineups.seats_for(old @next.size, old @limit)
  claim if not is_present and (old @next).find(player) is some(place) {
    if place < seats < old @next.size {
      every seat in 0..seats { seat == place or @next[seat] == (old @next)[seat] }
    } else {
      others = (old @next).swap_removed(place)
      filled = reseating.with_free_seats_filled(@rounds, others, @limit, (old self).seated())
      reseating.moved_only_for_turns(@rounds, filled, @next, @limit)
    }
  }

  // If their table remains, their seat goes to the first in turn, even when the last one breaks up.
  claim if not is_present and (old @next).find(player) is some(place) {
    if place < @seated().size { reseating.is_first_in_turn(@rounds, @next, @limit, place) }
  }

  if @players[player].is_present == is_present { return }

  change_attendance(edit @players, @rounds, edit @next, @limit, player, is_present)
}

// Marks a player here or away, and fits the next round to that. It takes fields and not a Club,
// because after sitting in, the next round's rests may be out of turn until it returns.
fn change_attendance(
  edit players: List<Player>,
  rounds: [Round],
  edit next: List<PlayerId>,
  limit: Limit?,
  player: PlayerId,
  is_present: Bool,
) {
  require player < players.size
  proved require every id in next { id < players.size }
  proved require every id, member in players {
    next.count(each => each == id) == Int(member.is_present)
  }

  claim every id in next { id < players.size }
  claim every id, member in players { next.count(each => each == id) == Int(member.is_present) }
  claim rests.are_fair(rounds, next, limit)
  claim reseating.unseats_only_if_forced(rounds, lineups.seated(old next, limit), next, limit)

  seated_before = copy lineups.seated(next, limit)
  players[player].is_present = is_present
  match next.find(player) {
    none => if is_present { next.push(player) }
    some(place) => if not is_present {
      // Whoever is last takes the place. If it's a seat, `reseat` then gives it out in turn.
      proof reseating.leaving_frees_one_seat(rounds, next, limit, place)
      next.swap_remove(place)
    }
  }

  prove every id, member in players { next.count_of(id) == Int(member.is_present) }
  reseating.reseat(rounds, edit next, limit, seated_before)
}

// Closes the last tables, or opens more after them, and moves as few players as it can.
pub fn Club.set_limit(edit self, limit: Limit?) {
  claim @limit == limit

  // If no table opens, a player moves only to keep the rests in turn, and so nobody does unless one
  // closes. If any opens, the old tables stay as they were, and its seats go to the first in turn.
  spec before = lineups.seats_for(old @next.size, old @limit)
  spec after = lineups.seats_for(old @next.size, limit)
  claim if after < before {
    reseating.moved_only_for_turns(@rounds, old @next, @next, limit)
  }

  claim if after == before { @next == old @next }
  claim if after > before {
    (every seat in 0..before { @next[seat] == (old @next)[seat] })
      and every seat in before..after { reseating.is_first_in_turn(@rounds, @next, limit, seat) }
  }

  seated_before = copy @seated()
  @limit = limit
  reseating.reseat(@rounds, edit @next, @limit, seated_before)
}

pub data RestOutOfTurn {}

pub fn Club.swap_places(edit self, a: Size, b: Size) {
  require a < @next.size, b < @next.size

  claim succeeds == rests.allow_swap(@rounds, old @next, @limit, a, b)
  claim @next == if succeeds { lineups.swapped(old @next, a, b) } else { old @next }

  if not rests.allow_swap(@rounds, @next, @limit, a, b) { fail RestOutOfTurn {} }
  @next.swap(a, b)
}

// Makes suggested swaps until there are none left.
pub fn Club.improve_seats(edit self) {
  claim repeated_partnerships(@rounds, @next, @limit)
    <= repeated_partnerships(@rounds, old @next, @limit)
  claim rests.adds_no_second_rest(@rounds, old @next, @next, @limit)

  swaps.improve(@rounds, History.of(@rounds), edit @next, @limit)
}

pub fn Club.draw_seats(edit self, edit rng: Rng) {
  claim rests.longest_waits_sit(@rounds, @next, @limit)
  claim rests.second_rest_only_if_forced(@rounds, @next, @limit)

  @next = draw.best_lineup(@rounds, @next, @limit, edit rng)
}

pub data TooFewPlayers {}

// Fixes the seats of the next round, and passes the rests on. The other seats stay as they were,
// until they're drawn again.
pub fn Club.start_round(edit self) {
  claim succeeds == (old @next.size >= 4)
  claim if fails { self == old self }
  claim if succeeds {
    @rounds.size == old @rounds.size + 1
      and @rounds[..@rounds.size - 1] == old @rounds
      and @rounds[@rounds.size - 1].lineup == old @next
      and @rounds[@rounds.size - 1].limit == @limit
      and @rounds[@rounds.size - 1].scores.all(score => score is none)
  }

  claim reseating.moved_only_for_turns(@rounds, old @next, @next, @limit)

  if @next.size < 4 { fail TooFewPlayers {} }
  prove every player in @next {
    @next.count(each => each == player) == Int(@players[player].is_present)
  }

  @rounds.push(Round.new(@next, @limit))
  reseating.make_fair(@rounds, edit @next, @limit)
}

// Enters, corrects or erases the score of one table.
pub fn Club.set_score(edit self, round: Size, table: Size, score: Score?) {
  require round < @rounds.size, table < @rounds[round].scores.size
  claim @next == old @next and @rounds.size == old @rounds.size
  claim every index, was in old @rounds {
    @rounds[index].lineup == was.lineup
      and @rounds[index].scores
        == if index == round { was.scores.with_item_at(table, score) } else { was.scores }
  }

  @rounds[round].set_score(table, score)
}

pub fn Club.last_round(self) -> read Round {
  require @rounds.size > 0

  @rounds[@rounds.size - 1]
}

// Those who rest in the last round and are still here, in alphabetical order.
pub fn Club.substitutes(self) -> List<PlayerId> {
  require @rounds.size > 0
  claim every id, player in @players {
    result.count_of(id) == Int(player.is_present and @last_round().resting().has(id))
  }

  @roster().filter(player => @players[player].is_present and @last_round().resting().has(player))
}

// `first` has rested most of those who rest in the round, and is here unless none of those is.
pub data SeatOutOfTurn { first: PlayerId }

// Gives a seat in the last round to someone who was resting. The player who had it is away, for
// that round too. It fails if that would leave someone resting who has rested more than the
// substitute.
// allow(slow-guard): it goes through those who rest anyway.
pub fn Club.sit_in(edit self, seat: Size, substitute: PlayerId) {
  require @rounds.size > 0, seat < @last_round().seated().size
  require @last_round().scores[seat / 4] is none
  require @last_round().resting().has(substitute), @players[substitute].is_present

  spec last = old @rounds.size - 1
  spec was = (old @rounds)[last]
  claim succeeds == every player in was.resting() {
    rests.taken(old @rounds, player) <= rests.taken(old @rounds, substitute)
  }

  claim if fails { self == old self }

  // No earlier round changes, nor any score, nor any other seat.
  claim @rounds.size == last + 1 and @rounds[..last] == (old @rounds)[..last]
  claim @rounds[last].scores == was.scores
  claim every other in 0..was.scores.size * 4 {
    other == seat or @rounds[last].lineup[other] == was.lineup[other]
  }

  // The game is the substitute's, whose rest is the only one that's lost. The leaver has neither.
  claim if succeeds {
    @rounds[last].lineup[seat] == substitute and not @rounds[last].lineup.has(was.lineup[seat])
  }

  claim every player in 0..@players.size {
    rests.taken(@rounds, player)
      == rests.taken(old @rounds, player) - Int(succeeds and player == substitute)
  }

  claim @players.size == old @players.size
  claim every id, player in old @players {
    @players[id]
      == if succeeds and id == was.lineup[seat] { Player { name: player.name } } else { player }
  }

  // Once the leaver is out of the next round, anyone else moves only to keep the rests in turn.
  claim if succeeds {
    if (old @next).find(was.lineup[seat]) is some(place) {
      others = (old @next).swap_removed(place)
      filled = reseating.with_free_seats_filled(@rounds, others, @limit, (old self).seated())
      reseating.moved_only_for_turns(@rounds, filled, @next, @limit)
    } else {
      reseating.moved_only_for_turns(@rounds, old @next, @next, @limit)
    }
  }

  claim reseating.unseats_only_if_forced(@rounds, (old self).seated(), @next, @limit)

  first = @last_round()
      .resting()
      .max_by(player => (rests.taken(@rounds, player), @players[player].is_present))
    else panic("the substitute is resting")
  if rests.taken(@rounds, first) > rests.taken(@rounds, substitute) { fail SeatOutOfTurn { first } }

  leaver = @last_round().lineup[seat]
  @rounds[@rounds.size - 1].sit_in(seat, substitute)
  proof rests.sitting_in_keeps_turns(old @rounds, @rounds, seat, substitute)

  // The substitute now has one rest fewer, and so may have to rest in the next round.
  change_attendance(edit @players, @rounds, edit @next, @limit, leaver, false)
}

pub data AlreadyScored {}

// Makes the last round the next one again, if it was started by mistake. Those who are still here
// get their places back, as far as the rests and the limit allow.
pub fn Club.take_back_round(edit self) {
  require @rounds.size > 0

  // A round that has a score is never taken back.
  spec last = (old @rounds)[old @rounds.size - 1]
  claim succeeds == every score in last.scores { score is none }
  claim @rounds == if succeeds { (old @rounds)[..old @rounds.size - 1] } else { old @rounds }
  claim if fails { @next == old @next }

  // If the same players are here, and have as many tables, the round comes back just as it was.
  claim if succeeds and is_permutation(old @next, last.lineup) {
    if @table_count() == last.scores.size { @next == last.lineup }
  }

  // Otherwise they get their places back, the free seats are filled in turn, and anyone else moves
  // only to keep the rests in turn.
  claim if succeeds {
    restored = lineups.restored(old @next, last.lineup)
    filled = reseating.with_free_seats_filled(@rounds, restored, @limit, last.seated())
    reseating.moved_only_for_turns(@rounds, filled, @next, @limit)
  }

  claim if succeeds {
    reseating.unseats_only_if_forced(@rounds, last.seated(), @next, @limit)
  }

  if @rounds[@rounds.size - 1].scored_count() > 0 { fail AlreadyScored {} }
  round = @rounds.remove(@rounds.size - 1)
  @next = lineups.restored(@next, round.lineup)

  // The round was fair when it started, so its own seats need no change.
  prove rests.are_fair(@rounds, round.lineup, round.limit)
  prove if is_permutation(old @next, round.lineup) { @next == round.lineup }
  reseating.reseat(@rounds, edit @next, @limit, round.seated())
}

// Puts tonight's rounds away, and marks everyone as away.
pub fn Club.start_night(edit self) {
  require @rounds.size > 0
  claim @rounds.is_empty() and @next.is_empty()
  claim @earlier_nights == old @earlier_nights + [Frozen.of(Night { rounds: old @rounds })]

  claim @players.size == old @players.size
  claim every id, was in old @players { @players[id] == Player { name: was.name } }

  // The standings for all nights lose no game.
  claim @rounds_of_all_nights() == (old self).rounds_of_all_nights()

  @earlier_nights.push(Frozen.of(Night { rounds: replace(edit @rounds, []) }))
  @next.clear()
  for edit player in @players { player.is_present = false }
}
