// The standings screen, against a plain count of the scores.
import random
import unicode
import ../club { Club }
import ../desks { Desk, desk_of_three_scores, down, escape }
import ../rounds { Round }
import ../samples { Crowd, are_all_different, at_tables, club_after, club_of, play_busy_round }

test "someone who leaves keeps their standing, and someone who hasn't played has none" {
  var desk = Desk(club_after(5, 1))
  screen = desk.press("3\r150\r87\r1 4")
  expect screen.contains("1 Ana 1 1 0 0 66.7% +63.0") and screen.contains("1 Beto 1 1 0 0")
  expect screen.contains("3 Caridad 1 0 0 1 33.3% -63.0")
  expect screen.contains("- Elena 0 0 0 0 - -")
}

fn is_dim(edit desk: Desk, name: Str) -> Bool {
  desk.words_where("", style => style.dim).any(row => row.contains(name))
}

test "someone who is away is dim among the players and in the standings, and keeps their rank" {
  var desk = desk_of_three_scores()
  desk.toggle("Beto")
  for (key, ana, beto) in [("1", "[x] Ana", "[ ] Beto"), ("4", "│ 3 Ana ", "│ 3 Beto ")] {
    screen = desk.press(key)
    expect screen.contains(ana) and screen.contains(beto)
    expect is_dim(edit desk, "Beto")
    expect not is_dim(edit desk, "Ana")
  }
}

// A player's results, added up from the scores alone.
data Tally { name: Text, won: Int = 0, tied: Int = 0, lost: Int = 0, margin: Int = 0 }

fn Tally.of(club: Club, player: Size, rounds: [Round]) -> Tally {
  var tally = Tally { name: club.name(player) }
  for round in rounds {
    place = at_tables(round.lineup, round.limit).find(player) else continue
    [first, second] = round.scores[place / 4] else continue
    margin = if place % 4 < 2 { Int(first) - second } else { Int(second) - first }
    tally.margin += margin
    if margin > 0 { tally.won += 1 } else if margin < 0 { tally.lost += 1 } else { tally.tied += 1 }
  }

  tally
}

fn Tally.games(self) -> Int { @won + @tied + @lost }

// The rating as a percentage, and the margin per game.
fn Tally.figures(self) -> (F64, F64) {
  if @games() == 0 { return (-1.0, 0.0) }
  (F64(100 * @won + 50 * @tied + 100) / F64(@games() + 2), F64(@margin) / F64(@games()))
}

fn plain_standings(tallies: [Tally]) -> List<Text> {
  tallies
    .sorted_by(tally => (-tally.figures().0, -tally.figures().1, tally.name[..]))
    .map(tally => {
      if tally.games() == 0 { return "- {tally.name} 0 0 0 0 - -" }
      (rating, margin) = tally.figures()
      rank = tallies.count(other => other.figures() > tally.figures()) + 1
      "{rank} {tally.name} {tally.games()} {tally.won} {tally.tied} {tally.lost} "
        + "{rating.to_fixed(1)}% {if margin > 0.0 { "+" } else { "" }}{margin.to_fixed(1)}"
    })
}

// The rows between the table's heading and the note below it.
fn standings_rows(screen: Str) -> List<Text> {
  rows = screen.lines()
    .map(line => unicode.words(line.replace("│", "")).join(" "))
    .filter(row => not row.is_empty())
  heading = rows.find("# Player Games Won Tied Lost Rating Margin/game") else panic("no heading")
  note = rows.find_where(row => row.starts_with("Rating =")) else panic("no note")
  copy rows[heading + 1..note]
}

test "the standings on the screen are those of a plain count, tonight and over all nights" (
  crowd: Crowd,
  seed: u32,
) {
  var club = club_of(crowd), rng = random.new(seed), earlier = List<Round>()
  for _ in 0..rng.below(3) {
    for _ in 0..3 { play_busy_round(edit club, edit rng) }
    earlier.extend(club.rounds)
    if not club.rounds.is_empty() { club.start_night() }
  }

  for _ in 0..=rng.below(5) { play_busy_round(edit club, edit rng) }
  club.set_present(rng.below(crowd), rng.below(2) == 0)

  var tonight = List<Tally>(), overall = List<Tally>()
  for id, player in club.players {
    overall.push(Tally.of(club, id, earlier + club.rounds))
    if player.is_present or club.rounds.any(round => round.lineup.has(id)) {
      tonight.push(Tally.of(club, id, club.rounds))
    }
  }

  var desk = Desk(club)
  expect standings_rows(desk.press("4")) == plain_standings(tonight)
  expect standings_rows(desk.press("t")) == plain_standings(overall)
}

// The four names at table 1, as the scores screen shows them while it has no score.
fn shown_at_first_table(edit desk: Desk) -> List<Text> {
  row = unicode.words(desk.rows_after("3")[2].trim_prefix("Table 1")).join(" ")
  row.replace(" - ", " & ").split_text(" & ").map(name => Text(name))
}

test "a game counts for exactly the four who are shown at its table, whoever has sat in" (
  crowd: Crowd,
  seed: u32,
) {
  var club = club_of(crowd), rng = random.new(seed)
  for _ in 0..rng.below(5) { play_busy_round(edit club, edit rng) }
  var tallies = List.filled_by(crowd, id => Tally.of(club, id, club.rounds))
  for player in 0..crowd { club.set_present(player, true) }
  club.start_round()

  var desk = Desk(club)
  for _ in 0..3 {
    desk.press("3s")
    if desk.app.dialog is :closed { break }
    desk.press("{down.repeat(rng.below(4))}\r{down.repeat(rng.below(3))}\r{escape}")
  }

  shown = shown_at_first_table(edit desk)
  expect shown.size == 4 and are_all_different(shown)
  for edit tally in tallies {
    seat = shown.find(tally.name) else continue
    if seat < 2 { tally.won += 1 } else { tally.lost += 1 }
    tally.margin += if seat < 2 { 63 } else { -63 }
  }

  expect standings_rows(desk.press("\r150\r87\r4t")) == plain_standings(tallies)
}
