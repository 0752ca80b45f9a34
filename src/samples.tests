// Clubs for the tests to start from.
import random { Rng }
import ./club { Club }
import ./lineups { Limit, PlayerId }
import ./repeats { Repeats }
import ./rounds { Round }

const roster = [
  "Ana", "Beto", "Caridad", "Dani", "Elena", "Fela", "Goyo", "Hilda", "Iván", "Juana", "Kiko",
  "Lázaro", "Mirta",
]

pub const two_hundred = List.filled_by(200, id => "P{(id + 1).zero_pad(3)}")

// The first so many of the roster. Any more are Player 14 and so on.
fn first_names(count: Size) -> List<Text> {
  List.filled_by(count, id => if id < roster.size { Text(roster[id]) } else { "Player {id + 1}" })
}

// The keys that add the first so many players, on the players screen.
pub fn keys_to_add(count: Size) -> Text { "a{first_names(count).join("\r")}\r\r" }

// Everyone is here, and seated in the order of their ids.
pub fn club_named(players: [Text]) -> Club {
  var club = Club.new()
  for name in players { club.set_present(club.add_player(name), true) }
  club
}

pub fn club_of(size: Size) -> Club { club_named(first_names(size)) }

// Has played so many rounds in the same seats, but for the rests.
pub fn club_after(size: Size, round_count: Size) -> Club {
  var club = club_of(size)
  for _ in 0..round_count { club.start_round() }
  club
}

// A club.json in which the first so many players are here. It's written by hand, so it can break
// the club's rules, and like a file from before there were limits, it has no "limit".
pub fn club_json(size: Size, earlier_nights: [List<Text>], rounds: [Text], next: Str) -> Text {
  players = first_names(size).map(name => `{"name":"` + name + `","is_present":true}`)
  nights = earlier_nights.map(night => `{"rounds":[` + night.join(",") + `]}`)
  `{"players":[`
    + players.join(",")
    + `],"earlier_nights":[`
    + nights.join(",")
    + `],"rounds":[`
    + rounds.join(",")
    + `],"next":`
    + next
    + `}`
}

pub fn round_json(lineup: Str, scores: Str) -> Text {
  `{"lineup":` + lineup + `,"scores":` + scores + `}`
}

// Enough players for a round.
pub type Crowd = Int where 4 <= it <= 14

// Makes random swaps, which is far quicker than a draw. Those that rest someone out of turn fail.
pub fn mix_seats(edit club: Club, edit rng: Rng) {
  size = club.next.size
  for place in 0..size {
    club.swap_places(place, rng.below(size)) catch _ {}
  }
}

// None, or a limit of up to three tables.
pub fn random_limit(edit rng: Rng) -> Limit? { Limit.of(rng.below(4)) }

// Plays a round after some have come and gone, and now and then with another limit or someone
// sitting in. Those with the lowest ids are away least, so the counts of rests drift apart.
pub fn play_busy_round(edit club: Club, edit rng: Rng) {
  if rng.below(4) == 0 { club.set_limit(random_limit(edit rng)) }
  for player in 0..club.players.size {
    club.set_present(player, rng.below(club.players.size + 3) >= player)
  }

  mix_seats(edit club, edit rng)
  if club.next.size < 4 { return }
  club.start_round()
  if rng.below(3) == 0 and rng.choice(club.substitutes()) is some(substitute) {
    club.sit_in(rng.below(club.last_round().seated().size), substitute) catch _ {}
  }

  for table in 0..club.rounds[club.rounds.size - 1].scores.size {
    if rng.below(4) == 0 { continue }
    club.set_score(club.rounds.size - 1, table, [u32(rng.below(3)), u32(rng.below(3))])
  }
}

// How often each player has rested tonight, from the places alone.
pub fn rest_counts(club: Club) -> List<Int> {
  var counts = List.filled(club.players.size, 0)
  for round in club.rounds {
    for player in left_over(round.lineup, round.limit) { counts[player] += 1 }
  }

  counts
}

// Each player's rests tonight and then their wait, from the places alone. The highest is the first
// in turn for a seat.
pub fn turns(club: Club) -> List<(Int, Int)> {
  var waits = List.filled(club.players.size, 0)
  for round in club.rounds {
    for player, edit wait in waits {
      wait = if left_over(round.lineup, round.limit).has(player) { wait + 1 } else { 0 }
    }
  }

  counts = rest_counts(club)
  List.filled_by(waits.size, player => (counts[player], waits[player]))
}

// Counts a lineup's repeats from scratch, by looking up where two players sat in each round.
pub fn plain_repeats(rounds: [Round], lineup: [PlayerId], limit: Limit?) -> Repeats {
  var total = Repeats {}
  for i in 0..at_tables(lineup, limit).size {
    for j in i + 1..i - i % 4 + 4 {
      are_partners = i / 2 == j / 2
      times = rounds.count(round => {
        x = round.lineup.find(lineup[i]) else return false
        y = round.lineup.find(lineup[j]) else return false
        x / 4 == y / 4 and x / 4 < round.scores.size and (x / 2 == y / 2) == are_partners
      })

      if are_partners {
        total.partners += min(times, 1)
        total.partner_games += times
      } else {
        total.opponents += min(times, 1)
        total.opponent_games += times
      }
    }
  }

  total
}

pub fn at_tables(lineup: [PlayerId], limit: Limit?) -> [PlayerId] {
  whole = lineup[..lineup.size - lineup.size % 4]
  if limit is some(most) { whole.first_items(most * 4) } else { whole }
}

pub fn left_over(lineup: [PlayerId], limit: Limit?) -> [PlayerId] {
  lineup[at_tables(lineup, limit).size..]
}

pub fn are_all_different(texts: [Text]) -> Bool { Set.of(texts).size == texts.size }
