import ./samples {
  Crowd, at_tables, club_after, club_of, left_over, mix_seats, play_busy_round, random_limit,
  rest_counts, turns,
}

test "the last player takes the seat of one who leaves, and nobody else moves" {
  var club = club_of(9)
  club.set_present(1, false)
  expect club.next == [0, 8, 2, 3, 4, 5, 6, 7]

  club.set_present(1, true)
  club.set_present(1, true)
  expect club.next == [0, 8, 2, 3, 4, 5, 6, 7, 1]
}

// Everyone has rested once. Dani and Elena rest next, and only Dani rested in the last round.
fn club_where_dani_has_waited() -> Club {
  var club = club_after(6, 3)
  for place, player in [0, 1, 2, 5, 3, 4] {
    club.swap_places(place, club.next.find(player) else panic("everyone is here"))
  }

  club
}

test "the longest wait takes the seat of one who leaves, even if the round is then taken back" {
  var club = club_where_dani_has_waited()
  is_started = each(false, true)
  if is_started { club.start_round() }
  club.set_present(1, false)
  if is_started { club.take_back_round() }
  expect club.next == [0, 3, 2, 5, 4]
}

// The fewest players who have to move from these places, to put the rests in turn.
fn fewest_moves(club: Club, lineup: [PlayerId]) -> Int {
  counts = rest_counts(club)
  resting = left_over(lineup, club.limit).map(player => counts[player]).sorted().reversed()
  seated = at_tables(lineup, club.limit).map(player => counts[player]).sorted()
  var moves = 0
  for index in 0..min(resting.size, seated.size) {
    if seated[index] < resting[index] { moves += 2 }
  }

  moves
}

fn moves_between(before: [PlayerId], after: [PlayerId]) -> Int {
  before.count(player => before.find(player) != after.find(player))
}

// The next round without the player in this place. A seat goes to the resting player who is first
// in turn, and of equals to the one in the last place, or else the earliest. Those from a table
// that breaks up count as resting.
fn without(club: Club, next: [PlayerId], place: Size) -> List<PlayerId> {
  var lineup = copy next
  seats = at_tables(lineup[1..], club.limit).size
  turn = turns(club)
  if place < seats {
    for rest in seats..lineup.size {
      best = lineup[seats..].map(player => turn[player]).max()
      if turn[lineup[rest]] == best and turn[lineup[lineup.size - 1]] != best {
        lineup.swap(rest, lineup.size - 1)
      }
    }
  }

  lineup.swap_remove(place)
  lineup
}

test "as few as possible move when someone comes or goes, or a round starts" (
  crowd: Crowd,
  seed: u32,
) {
  var club = club_of(crowd), rng = random.new(seed)
  for _ in 0..12 {
    play_busy_round(edit club, edit rng)
    for _ in 0..crowd {
      player = rng.below(crowd)
      var plain = copy club.next
      if plain.find(player) is some(place) {
        plain = without(club, plain, place)
      } else {
        plain.push(player)
      }

      club.set_present(player, plain.has(player))
      expect moves_between(plain, club.next) == fewest_moves(club, plain)
    }

    started = copy club.next
    club.start_round() catch _ { continue }
    expect moves_between(started, club.next) == fewest_moves(club, started)
  }
}

test "a new limit closes or opens the last tables, and moves as few as it can" (
  crowd: Crowd,
  seed: u32,
) {
  var club = club_of(crowd), rng = random.new(seed)
  for _ in 0..12 {
    play_busy_round(edit club, edit rng)
    mix_seats(edit club, edit rng)
    before = copy club
    club.set_limit(random_limit(edit rng))
    expect club.rounds == before.rounds and club.next.sorted() == before.next.sorted()

    seated_before = at_tables(before.next, before.limit)
    seated = at_tables(club.next, club.limit)
    expect club.seated() == seated
    if seated.size <= seated_before.size {
      expect moves_between(before.next, club.next) == fewest_moves(club, before.next)
    } else {
      expect seated[..seated_before.size] == seated_before
    }

    // Whoever has gained a seat, or kept one from a table that closed, was first in turn for it.
    turn = turns(club)
    for seat, player in seated {
      if seated_before.get(seat) == player { continue }
      expect left_over(club.next, club.limit).all(resting => turn[resting] <= turn[player])
    }
  }
}

test "someone who arrives completes a table only if the limit allows another" {
  (limit, tables) = each((2, 2), (3, 3))
  var club = club_of(11)
  club.set_limit(limit)
  club.set_present(club.add_player("Late"), true)
  expect club.next == club_of(12).next and club.table_count() == tables
}

test "a round needs four players" {
  var club = club_of(each(0..4))
  expect club.start_round() fails TooFewPlayers {}
}

test "everyone rests once before anyone rests twice" {
  size = each(4..16)
  var club = club_of(size), counts = List.filled(size, 0)
  for _ in 0..2 * size {
    for player in club.next[size - size % 4..] { counts[player] += 1 }
    club.start_round()
    expect counts.all(a => counts.all(b => a - b <= 1))
  }
}

test "a rest can only be traded with someone who has rested as often" {
  var club = club_of(5)
  club.swap_places(0, 4)
  club.start_round()
  ana = club.next.find(0) else panic("Ana is here")
  expect club.swap_places(ana, 4) fails RestOutOfTurn {}
  club.swap_places((ana + 1) % 4, 4)
}

test "a latecomer has rested least, and someone who comes back keeps their rests" {
  var club = club_of(5)
  for _ in 0..5 { club.start_round() }
  late = club.add_player("Late")
  club.set_present(late, true)
  expect lineups.resting(club.next, club.limit).has(late)

  club.start_round()
  twice = club.rounds[5].resting().first_where(player => player != late) else panic("two rested")
  club.set_present(twice, false)
  club.set_present(twice, true)
  expect not lineups.resting(club.next, club.limit).has(twice)
}

test "a round that's taken back keeps its seats, and follows who has come and gone since" {
  var club = club_of(9)
  club.start_round()
  club.take_back_round()
  expect club == club_of(9)

  club.start_round()
  club.set_present(2, false)
  club.set_present(club.add_player("Late"), true)
  club.take_back_round()
  expect club.next == [0, 1, 9, 3, 4, 5, 6, 7, 8]
}

test "those who are still here get their places back, unless the rests move them" (
  crowd: Crowd,
  seed: u32,
) {
  var club = club_of(crowd), rng = random.new(seed)
  for _ in 0..8 {
    play_busy_round(edit club, edit rng)
    lineup = copy club.next
    club.start_round() catch _ { continue }
    mix_seats(edit club, edit rng)
    for _ in 0..rng.below(3) { club.set_present(rng.below(crowd), rng.below(2) == 0) }
    seated_before = copy at_tables(lineup, club.limit)
    if rng.below(3) == 0 { club.set_limit(random_limit(edit rng)) }
    club.take_back_round()

    seats = at_tables(club.next, club.limit).size
    if club.next.sorted() == lineup.sorted() and seats == seated_before.size {
      expect club.next == lineup
    }

    // Anyone who is elsewhere has lost or gained a seat, which went to one who has rested more. If
    // it was free, a longer wait is enough.
    counts = rest_counts(club)
    turn = turns(club)
    for place, player in lineup.first_items(club.next.size) {
      now = club.next.find(player) else continue
      if now == place { continue }
      (seat, rest) = (min(now, place), max(now, place))
      expect (now < seats) != (place < seats)
      if seated_before.get(seat) is some(owner) and club.next.has(owner) {
        expect counts[club.next[seat]] > counts[club.next[rest]]
      } else {
        expect turn[club.next[seat]] > turn[club.next[rest]]
      }
    }

    for seat, player in at_tables(club.next, club.limit) {
      if seated_before.get(seat) is some(owner) and club.next.has(owner) { continue }
      expect left_over(club.next, club.limit).all(resting => turn[resting] <= turn[player])
    }
  }
}

test "a round with a score can't be taken back" {
  var club = club_of(8)
  club.start_round()
  club.set_score(0, 1, [0, 0])
  expect club.take_back_round() fails AlreadyScored {}
}

test "a substitute takes the leaver's seat and gives up the rest, and the leaver is away" {
  var club = club_after(11, 1)
  club.set_score(0, 0, [150, 87])
  if each(false, true) { club.set_present(6, false) }
  club.sit_in(6, 8)
  expect club.rounds[0].lineup == [0, 1, 2, 3, 4, 5, 8, 7, 9, 10]
  expect club.rounds[0].scores == [[150, 87], none]
  expect rest_counts(club) == [0, 0, 0, 0, 0, 0, 0, 0, 0, 1, 1]
  expect not club.players[6].is_present and not club.next.has(6)
}

test "a substitute who has then rested least gives up a seat in the next round" {
  // Everyone has rested once, counting Caridad and Dani in the last round. Elena and Fela rest
  // next.
  var club = club_after(6, 3)
  expect club.last_round().lineup == [4, 5, 0, 1, 2, 3]
  club.swap_places(0, 4)
  club.swap_places(1, 5)
  club.sit_in(0, 2)
  expect club.next == [5, 3, 0, 1, 2]
}

test "nobody sits in while someone who has rested more rests, even one who has gone home" {
  var club = club_after(5, 5)
  late = club.add_player("Late")
  club.set_present(late, true)
  club.start_round()
  regular = club.last_round().resting()[0]
  club.set_present(regular, each(true, false))

  before = copy club
  expect club.sit_in(0, late) fails SeatOutOfTurn { .. }
  expect club == before
}

test "sitting in changes one seat of one round, and moves as few as it can in the next" (
  crowd: Crowd,
  seed: u32,
) {
  var club = club_after(crowd, 1), rng = random.new(seed)
  for _ in 0..12 {
    play_busy_round(edit club, edit rng)
    club.set_present(rng.below(crowd), rng.below(2) == 0)
    mix_seats(edit club, edit rng)
    last = club.rounds.size - 1
    seat = rng.below(club.rounds[last].scores.size * 4)
    club.set_score(last, seat / 4, none)

    before = copy club
    was = before.rounds[last]
    rested = left_over(was.lineup, was.limit)
    offered = rested.filter(player => club.players[player].is_present)
    expect club.substitutes().sorted() == offered.sorted()

    substitute = rng.choice(offered) else continue
    counts = rest_counts(club)
    in_turn = rested.filter(player => rested.all(other => counts[other] <= counts[player]))
    club.sit_in(seat, substitute) catch refusal {
      expect club == before and not in_turn.has(substitute) and in_turn.has(refusal.first)
      expect offered.has(refusal.first) == in_turn.any(player => offered.has(player))
      continue
    }

    leaver = was.lineup[seat]
    var lineup = was.lineup.filter(player => player != substitute)
    lineup[seat] = substitute
    expect in_turn.has(substitute) and club.rounds[last].lineup == lineup
    expect club.rounds[last].scores == was.scores and club.rounds[..last] == before.rounds[..last]

    var plain = copy before.next
    if plain.find(leaver) is some(place) { plain = without(club, plain, place) }
    expect club.next.sorted() == plain.sorted()
    expect moves_between(plain, club.next) == fewest_moves(club, plain)
    expect json.decode_saved<Club>(json.encode(club)) == club
  }
}

// As many are in the seats that they had as in any fair lineup, and a seat whose player has gone
// is given in turn.
fn expect_fewest_unseated(club: Club, seated_before: [PlayerId]) {
  seated = at_tables(club.next, club.limit)
  if seated.is_empty() { return }

  // All who have rested more than `cutoff` must sit, and those who are at it share the other seats.
  counts = rest_counts(club)
  cutoff = club.next.map(player => counts[player]).sorted().reversed()[seated.size - 1]
  shared = seated.size - club.next.count(player => counts[player] > cutoff)
  owners = seated_before.first_items(seated.size).filter(player => club.next.has(player))
  most = owners.count(player => counts[player] > cutoff)
    + min(shared, owners.count(player => counts[player] == cutoff))
  expect owners.count(player => seated.find(player) == seated_before.find(player)) == most

  turn = turns(club)
  for seat, player in seated {
    if seated_before.get(seat) is some(owner) and not club.next.has(owner) {
      expect left_over(club.next, club.limit).all(resting => turn[resting] <= turn[player])
    }
  }
}

test "however someone leaves, no more lose their seats than the order of rests requires" (
  crowd: Crowd,
  seed: u32,
) {
  var club = club_of(crowd), rng = random.new(seed)
  for _ in 0..12 {
    play_busy_round(edit club, edit rng)
    mix_seats(edit club, edit rng)
    club.start_round() catch _ { continue }
    for _ in 0..3 {
      mix_seats(edit club, edit rng)
      seated_before = copy at_tables(club.next, club.limit)
      if rng.below(2) == 0 and rng.choice(club.substitutes()) is some(substitute) {
        club.sit_in(rng.below(club.last_round().seated().size), substitute) catch _ {}
      } else {
        club.set_present(rng.below(crowd), false)
      }

      expect_fewest_unseated(club, seated_before)
    }

    started = copy club.last_round().seated()
    club.take_back_round()
    expect_fewest_unseated(club, started)
  }
}

test "each round has the tables of its own limit, and everyone else rests" {
  var club = club_after(10, 1)
  club.set_limit(1)
  expect club.seated() == [8, 9, 2, 3]
  club.start_round()
  expect club.rounds.map(round => round.scores.size) == [2, 1]
  expect rest_counts(club) == [1, 1, 0, 0, 1, 1, 1, 1, 1, 1]
  expect not club.seated().has(2) and not club.seated().has(3)
}

test "a club reads back as it was saved" {
  var club = club_after(9, 2)
  club.set_score(1, 1, [0, 4_294_967_295])
  club.start_night()
  for player in 2..7 { club.set_present(player, true) }
  club.start_round()
  expect json.decode_saved<Club>(json.encode(club)) == club
}

test "a club reads back after nights on which people came and went" (crowd: Crowd, seed: u32) {
  var club = club_of(crowd), rng = random.new(seed)
  for _ in 0..3 {
    for _ in 0..6 { play_busy_round(edit club, edit rng) }
    club.draw_seats(edit rng)
    expect json.decode_saved<Club>(json.encode(club)) == club
    if not club.rounds.is_empty() { club.start_night() }
  }
}
