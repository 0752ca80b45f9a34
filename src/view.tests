// These tests type into the whole interface, with no terminal.
import random { Rng }
import unicode
import ./club { Club, NameProblem }
import ./desks { Columns, Desk, desk_of_ten, down, escape, home, left, right, up }
import ./rounds { Round }
import ./samples {
  Crowd, are_all_different, at_tables, club_after, club_named, club_of, keys_to_add, left_over,
  play_busy_round, two_hundred,
}
import ./short_names

test "players are added one after another, and marked here or away" {
  var desk = Desk(Club.new())
  expect desk.press("").contains("Press a to add players")
  expect desk.press("aQuique\rAna\r\r").contains("2 of 2 here")

  screen = desk.press("{down} ")
  expect screen.contains("1 of 2 here")
  expect screen.contains("[x] Ana") and screen.contains("[ ] Quique")
}

test "a name that's taken is refused, and can be corrected" {
  var desk = Desk(Club.new())
  expect desk.press("aAna\rana\r").contains("already has that name")
  expect not desk.press(" B").contains("already has that name")
  expect desk.press("\r{escape}").contains("[x] ana B")
}

test "the selection follows a renamed player" {
  var desk = Desk(Club.new())
  expect desk.press("aBeto\rAna\r\rr\x15Zoe\r ").contains("[ ] Zoe")
}

test "scores are entered table after table, corrected and erased" {
  var desk = Desk(club_of(9))
  expect desk.press("3").contains("No round has started")
  expect desk.press("2g").contains("Rested: Iván")

  screen = desk.press("\r150\r87\r\r0\r163\r")
  expect screen.contains("Round 1 of 1: 2 of 2 scored")
  expect screen.contains("Table 1 Ana & Beto 150 - 87 Caridad & Dani")
  expect screen.contains("Table 2 Elena & Fela 0 - 163 Goyo & Hilda")

  expect desk.press("\r\r153\r").contains("Fela 0 - 153 Goyo")
  expect desk.press("x").contains("Fela - Goyo")
}

type Throng = Int where 13 <= it <= 70

test "the scores screen has every table, and then all who rested or else their number" (
  here: Throng,
  columns: Columns,
) {
  var club = club_of(here)
  club.set_limit(3)
  club.start_round()
  names = "Rested: {club.names(club.rounds[0].resting())}"
  number = "Rested: {(here - 12).with_noun("player", "players")}"

  // The frame takes five rows, so the first of these leaves one row below the tables. The window
  // gets one more if it's so narrow that the key help wraps.
  var desk = Desk(club), has_named = false
  for rows in 9..=24 {
    desk.session.resize((columns, rows + Int(columns < 68)))
    lines = desk.rows_after("3")[2..rows - 3]
    expect lines[..3].all(line => line.starts_with("Table "))
    below = lines[3..].filter(line => not line.is_empty())
    if below.join(" ") == number {
      expect not has_named
      continue
    }

    // The names appear as soon as there's room, and so at first they fill it.
    expect below.join(" ") == names
    if not has_named { expect below.size == rows - 8 }
    has_named = true
  }

  expect has_named
}

test "those who rested are named below more tables than the screen holds" {
  var desk = Desk(club_after(122, 1))
  expect desk.press("3").contains("Rested: Player 121, Player 122")
}

test "points that aren't a whole number are asked for again" {
  var desk = Desk(club_of(4))
  typed = each("", "-1", "1.5", "ten", "4294967296", "99999999999999999999999")
  expect desk.press("2g\r{typed}\r").contains("as a whole number")
  expect desk.app.club.rounds[0].scores == [none]
  expect desk.press("150\r87\r").contains("150 - 87")
}

// Round 1 of the first eight, with the question for table 1's score open.
fn desk_at_first_score() -> Desk {
  var desk = Desk(Club.new())
  desk.press("{keys_to_add(8)}2g\r")
  desk
}

test "a refused score that's typed again is saved as it was typed" {
  (mistake, pair, again) = each(
    ("15o\t87\r", "Ana & Beto", "150\r87\r"),
    ("15o\r", "Ana & Beto", "150\r87\r"),
    ("\r", "Ana & Beto", "150\r87\r"),
    ("150\r8y\r", "Caridad & Dani", "87\r"),
  )
  var desk = desk_at_first_score()
  refusal = desk.refusal_after(mistake)
  desk.press(again)
  expect desk.scores() == [[[150, 87], none]]
  expect refusal.contains(pair)

  desk.press("{up}\r\r90\r")
  expect desk.scores() == [[[150, 90], none]]
}

// What the organizer might type for a pair, and the points that it stands for.
table Entry | typed: Str   | points: u32? {
  winning   | "150"        | 150
  padded    | " 9 "        | 9
  nothing   | ""           | none
  spaces    | "  "         | none
  slip      | "15o"        | none
  too_many  | "4294967296" | none
}

// It ends with Enter, or else with Tab.
data Attempt { entry: Entry, is_entered: Bool }

test "after any refusal, typing from the pair that it names saves just what was typed" (
  attempts: List<Attempt>,
  is_correction: Bool,
) {
  var desk = desk_at_first_score()
  if is_correction { desk.press("1\r2\r{up}\r") }

  var fields = [Entry.nothing, Entry.nothing], side = 0
  for attempt in attempts.first_items(8) {
    Attempt { entry, is_entered } = attempt
    refusal = desk.refusal_after("\x15{entry.typed}{if is_entered { "\r" } else { "\t" }}")
    fields[side] = entry
    first_wrong = fields[..side + 1].find_where(
      field => field.points is none and not (is_correction and field.typed.is_blank())
    )
    if is_entered and first_wrong is some(wrong) {
      expect refusal.contains("Ana & Beto") == (wrong == 0)
      expect refusal.contains("Caridad & Dani") == (wrong == 1)

      // A blank that was accepted keeps the old points.
      first = if wrong == 0 { 163 } else { fields[0].points else 1 }
      screen = desk.press(if wrong == 0 { "163\r87\r" } else { "87\r" })
      expect screen.contains("Table 1 Ana & Beto {first} - 87 Caridad & Dani")
      return
    }

    expect refusal.is_empty()
    if is_entered and side == 1 { return }
    side = 1 - side
  }
}

test "an earlier round can be scored, and only an unscored last one taken back" {
  var desk = Desk(club_of(4))
  expect desk.press("2g2g{left}{left}\r1\r2\r").contains("Round 1 of 2: 1 of 1 scored")
  expect desk.press("b").contains("Round 1 of 2")
  expect desk.press("{right}b").contains("Next: round 2")
  expect desk.press("3b").contains("can't be taken back")
}

test "a partnership is yellow on the rounds screen from its second game on" {
  var club = club_after(5, 2)
  club.set_score(1, 0, [150, 87])
  club.swap_places(0, 2)
  var desk = Desk(club)
  expect desk.press("5").contains("Caridad Dani L×Dani Ana")

  // Caridad and Dani repeat in round 2, and are parted in the next until they're swapped back.
  expect desk.words_in(:yellow, "") == ["L×Dani", "L×Caridad"]
  expect desk.words_in(:yellow, "2 {right}{right} 5") == ["L×Dani ×Dani", "L×Caridad ×Caridad"]
  expect desk.words_in(:yellow, down.repeat(2)) == ["L×Dani ×Dani", "L×Caridad ×Caridad"]
}

test "someone who leaves keeps their standing, and someone who hasn't played has none" {
  var desk = Desk(club_after(5, 1))
  screen = desk.press("3\r150\r87\r1 4")
  expect screen.contains("1 Ana 1 1 0 0 66.7% +63.0") and screen.contains("1 Beto 1 1 0 0")
  expect screen.contains("3 Caridad 1 0 0 1 33.3% -63.0")
  expect screen.contains("- Elena 0 0 0 0 - -")
}

// A player's results, added up from the scores alone.
data Tally { name: Text, won: Int = 0, tied: Int = 0, lost: Int = 0, margin: Int = 0 }

fn Tally.of(club: Club, player: Size, rounds: [Round]) -> Tally {
  var tally = Tally { name: club.name(player) }
  for round in rounds {
    place = at_tables(round.lineup, round.limit).find(player) else continue
    [first, second] = round.scores[place / 4] else continue
    margin = if place % 4 < 2 { Int(first) - second } else { Int(second) - first }
    tally.margin += margin
    if margin > 0 { tally.won += 1 } else if margin < 0 { tally.lost += 1 } else { tally.tied += 1 }
  }

  tally
}

fn Tally.games(self) -> Int { @won + @tied + @lost }

// The rating as a percentage, and the margin per game.
fn Tally.figures(self) -> (F64, F64) {
  if @games() == 0 { return (-1.0, 0.0) }
  (F64(100 * @won + 50 * @tied + 100) / F64(@games() + 2), F64(@margin) / F64(@games()))
}

fn plain_standings(tallies: [Tally]) -> List<Text> {
  tallies
    .sorted_by(tally => (-tally.figures().0, -tally.figures().1, tally.name[..]))
    .map(tally => {
      if tally.games() == 0 { return "- {tally.name} 0 0 0 0 - -" }
      (rating, margin) = tally.figures()
      rank = tallies.count(other => other.figures() > tally.figures()) + 1
      "{rank} {tally.name} {tally.games()} {tally.won} {tally.tied} {tally.lost} "
        + "{rating.to_fixed(1)}% {if margin > 0.0 { "+" } else { "" }}{margin.to_fixed(1)}"
    })
}

// The rows between the table's heading and the note below it.
fn standings_rows(screen: Str) -> List<Text> {
  rows = screen.lines()
    .map(line => unicode.words(line.replace("│", "")).join(" "))
    .filter(row => not row.is_empty())
  heading = rows.find("# Player Games Won Tied Lost Rating Margin/game") else panic("no heading")
  note = rows.find_where(row => row.starts_with("Rating =")) else panic("no note")
  copy rows[heading + 1..note]
}

test "the standings on the screen are those of a plain count, tonight and over all nights" (
  crowd: Crowd,
  seed: u32,
) {
  var club = club_of(crowd), rng = random.new(seed), earlier = List<Round>()
  for _ in 0..rng.below(3) {
    for _ in 0..3 { play_busy_round(edit club, edit rng) }
    earlier.extend(club.rounds)
    if not club.rounds.is_empty() { club.start_night() }
  }

  for _ in 0..=rng.below(5) { play_busy_round(edit club, edit rng) }
  club.set_present(rng.below(crowd), rng.below(2) == 0)

  var tonight = List<Tally>(), overall = List<Tally>()
  for id, player in club.players {
    overall.push(Tally.of(club, id, earlier + club.rounds))
    if player.is_present or club.rounds.any(round => round.lineup.has(id)) {
      tonight.push(Tally.of(club, id, club.rounds))
    }
  }

  var desk = Desk(club)
  expect standings_rows(desk.press("4")) == plain_standings(tonight)
  expect standings_rows(desk.press("t")) == plain_standings(overall)
}

test "the overview has each player's partners, results, rests and absences" {
  var club = club_after(5, 2)
  club.set_score(0, 0, [150, 87])
  club.set_score(1, 0, [90, 90])
  club.set_present(1, false)
  var desk = Desk(club)
  screen = desk.press("5")
  expect screen.contains("Player Round 1 Round 2 Next")
  expect screen.contains("Ana W Beto (rest) Elena")
  expect screen.contains("Beto W Ana T Elena ·")
  expect screen.contains("Caridad L Dani T×Dani ×Dani")
}

test "the overview scrolls back to the first round" {
  var desk = Desk(club_after(4, 7))
  expect desk.press("5").contains("Player Round 4 Round 5 Round 6 Round 7 Next")
  expect desk.press(left.repeat(9)).contains("Player Round 1 Round 2")
  expect desk.press(right).contains("Player Round 2 Round 3")
}

test "a new night keeps the players and the overall standings, and forgets rests and repeats" {
  var desk = Desk(club_after(5, 2))
  expect desk.press("3\r150\r87\r1n").contains("1 game has no score yet")
  expect desk.press(escape).contains("Night 1: 5 of 5 here")

  screen = desk.press("ny")
  expect screen.contains("Night 2: 0 of 5 here") and screen.contains("[ ] Elena 0 rests")
  expect desk.press("n").contains("No round has started tonight")

  seats = desk.press(" {down} {down} {down} 2")
  expect seats.contains("Next: round 1") and seats.contains("Repeated partnerships: 0")

  tonight = desk.press("g\r150\r0\r4")
  expect tonight.contains("1 Beto 1 1 0 0") and not tonight.contains("Elena")
  overall = desk.press("t")
  expect overall.contains("1 Beto 2 2 0 0") and overall.contains("Elena 1 1 0 0")
}

test "u undoes one change at a time" {
  var desk = Desk(club_of(5))
  expect desk.press("u").contains("nothing to undo")
  desk.press("2g\r150\r87\r")
  expect desk.press("u").contains("Undone: Scored round 1, table 1 as 150 - 87.")
  expect desk.press("u").contains("No round has started")
  expect desk.app.club == club_of(5)
}

// Eight players, with two rounds started and no scores. The scores screen shows round 2.
fn desk_after_two_rounds() -> Desk {
  var desk = Desk(Club.new())
  desk.press("{keys_to_add(8)}2g2g")
  desk
}

test "a score that's retyped after undo goes to the same game" {
  var desk = desk_after_two_rounds()
  screen = desk.press("{left}{down}\r1500\r87\ru")
  expect desk.is_at_game(1, 2) and screen.contains("Table 2 Elena & Fela - Goyo & Hilda")
  expect screen.contains("Undone: Scored round 1, table 2 as 1500 - 87.")

  desk.press("\r150\r87\r")
  expect desk.scores() == [[none, [150, 87]], [none, none]]
}

test "each undo of a score goes to its own game, from any screen" {
  var desk = desk_after_two_rounds()
  desk.press("{left}{down}\r150\r87\r{right}\r60\r150\r{left}{down}\r150\r78\r4")

  expect desk.press("u").contains("Undone: Scored round 1, table 2 as 150 - 78.")
  expect desk.is_at_game(1, 2) and desk.scores() == [[none, [150, 87]], [[60, 150], none]]
  desk.press("u")
  expect desk.is_at_game(2, 1) and desk.scores() == [[none, [150, 87]], [none, none]]
  desk.press("u")
  expect desk.is_at_game(1, 2) and desk.scores() == [[none, none], [none, none]]
}

test "undoing an erasure goes to its game, and undoing an absence stays on the screen" {
  var desk = desk_after_two_rounds()
  desk.press("{left}{down}\r150\r87\r{down}x")
  expect desk.press("1 ").contains("[ ] Hilda")
  expect desk.press("u").contains("[x] Hilda")

  screen = desk.press("u")
  expect desk.is_at_game(1, 2) and screen.contains("Table 2 Elena & Fela 150 - 87 Goyo & Hilda")
  expect screen.contains("Undone: Erased 150 - 87 from round 1, table 2.")
}

test "undo scrolls to its game, even after a correction that changed nothing" {
  var desk = Desk(club_after(121, 2))
  desk.press("3{left}{down.repeat(29)}\r150\r87\r{down.repeat(29)}\r\r\r{right}")
  for _ in 0..2 {
    expect desk.press("u").contains("Undone: Scored round 1, table 30 as 150 - 87.")
    expect desk.is_at_game(1, 30)
  }
}

// The round and the table whose score differs, if the two clubs have as many rounds.
fn game_that_differs(a: Club, b: Club) -> (Size, Size)? {
  if a.rounds.size != b.rounds.size { return none }
  for index, round in a.rounds {
    for table, score in round.scores {
      if score != b.rounds[index].scores[table] { return (index, table) }
    }
  }

  none
}

// Moves to any game, and enters, corrects or erases its score, or else changes something else.
fn make_random_change(edit desk: Desk, points: Int, edit rng: Rng) {
  if desk.app.club.rounds.is_empty() { return }
  to_game = "3{left.repeat(rng.below(3))}{down.repeat(rng.below(3))}"
  desk.press(match rng.below(10) {
    0..=4 => "{to_game}\r{points}\r87\r"
    5..=7 => "{to_game}x"
    8 => "1{down} "
    else => "3b"
  })
}

test "after undoing a score, Enter types that game's, and any other undo stays on its screen" (
  crowd: Crowd,
  seed: u32,
) {
  var club = club_after(crowd, 1), rng = random.new(seed)
  for _ in 0..2 { play_busy_round(edit club, edit rng) }
  var desk = Desk(club)
  for points in 100..108 { make_random_change(edit desk, points, edit rng) }

  while desk.app.versions.size > 1 {
    desk.press("{1 + rng.below(5)}")
    before = copy desk.app
    screen = desk.press("u")
    (round, table) = game_that_differs(before.club, desk.app.club) else {
      expect desk.app.screen == before.screen
      continue
    }

    expect desk.is_at_game(round + 1, table + 1)
    undone = before.club.rounds[round].scores[table] else desk.scores()[round][table]
    [first, second] = undone else panic("it was either entered or erased")
    notice = screen.lines().first_where(line => line.starts_with("Undone:")) else panic("no notice")
    expect notice.contains("round {round + 1}, table {table + 1}")
    expect notice.contains(" {first} - {second}")

    var retyped = copy desk.app.club
    retyped.set_score(round, table, [200, 0])
    desk.press("\r200\r0\r")
    expect desk.app.club == retyped
    desk.press("u")
  }

  expect desk.app.club == club
}

// The keys for the ten, from table 1 of their first round.
const juana_for_ana = "s\r{down}\r"

test "a substitute takes the leaver's seat on every screen, and in the printed list" {
  var desk = desk_of_ten()
  expect desk.press("g").contains(" s sit in ")
  screen = desk.press(juana_for_ana)
  expect screen.contains("Juana sits in for Ana at table 1.")
  expect screen.contains("Table 1 Juana & Beto - Caridad & Dani")
  expect screen.contains("Table 2 Elena & Fela - Goyo & Hilda")
  expect screen.contains("Rested: Iván │")

  desk.press("p")
  sheet = desk.app.sheet_to_print else panic("p prints")
  expect sheet.ends_with("""
    round 1

    Table 1  Juana & Beto  ____ - ____  Caridad & Dani
    Table 2  Elena & Fela  ____ - ____  Goyo & Hilda

    Resting: Iván

    """)

  expect desk.press("1").contains("[ ] Ana 0 rests")
  expect desk.seated().size == 8 and desk.resting().size == 1
  expect desk.press("2{desk.way_to("Juana")}").contains("Juana: 0 rests")
  expect desk.press(desk.way_to("Iván")).contains("Iván: 1 rest")
  rounds = desk.press("5")
  expect rounds.contains("│ Juana Beto ") and not rounds.contains("Ana")
}

test "the whole game is the substitute's, and the leaver has neither a game nor a rest" {
  var desk = desk_of_ten()
  expect desk.press("g{juana_for_ana}\r150\r87\r1{home} ").contains("[x] Ana 0 rests")
  standings = desk.press("4")
  expect standings.contains("1 Juana 1 1 0 0 66.7% +63.0")
  expect standings.contains("1 Beto 1 1 0 0 66.7% +63.0")
  expect standings.contains("- Ana 0 0 0 0 - -")

  desk.press("2")
  desk.seat("Juana Beto Caridad Elena")
  again = desk.press("2")
  expect again.contains("Juana ×2 Beto vs*")
  expect again.contains("Juana: 0 rests, 1 game with Beto, 1 game against Caridad")
  desk.seat("Ana Beto Caridad Elena")
  fresh = desk.press("2")
  expect fresh.contains("Ana & Beto") and fresh.contains("Ana: 0 rests │")
}

test "Esc at either question about sitting in changes nothing, and one u undoes all of it" {
  var desk = desk_of_ten()
  screen = desk.press("g3")
  before = copy desk.app
  expect desk.press("s").contains("Who is leaving table 1?") and desk.press(escape) == screen
  expect desk.press("s\r").contains("Who sits in for Ana?") and desk.press(escape) == screen
  expect desk.app.club == before.club and desk.app.versions == before.versions

  undone = desk.press("{juana_for_ana}u")
  expect undone.contains("Undone: Juana sits in for Ana at table 1.")
  expect undone.contains("Table 1 Ana & Beto") and undone.contains("Rested: Iván, Juana")
  expect desk.app.club == before.club
}

test "nobody sits in at a scored table, but someone can for a player who is marked away" {
  var desk = desk_of_ten()
  desk.press("g{down}\r60\r150\r")
  desk.toggle("Caridad")
  before = copy desk.app.club
  expect desk.press("{down}s").contains("Table 2 has a score")
  expect desk.app.dialog is :closed and desk.app.club == before

  screen = desk.press("3s{down}{down}\r\r")
  expect screen.contains("Table 1 Ana & Beto - Iván & Dani")
  expect screen.contains("Table 2 Elena & Fela 60 - 150 Goyo & Hilda")
  expect desk.press("1").contains("[ ] Caridad")
}

test "only those who rest in the last round and are still here can sit in" {
  var desk = desk_of_ten()
  expect desk.press("3s").contains("No round has started") and desk.app.dialog is :closed
  desk.press("2g1aKiko\r\r")
  desk.toggle("Iván")
  expect desk.choice_after("s\r") == "Juana" and desk.choice_after(down) == "Juana"

  desk.press(escape)
  desk.toggle("Juana")
  expect desk.press("s").contains("Nobody can sit in") and desk.app.dialog is :closed
  expect desk.press("2g{left}s").contains("only in the last round") and desk.app.dialog is :closed
}

test "a round that's taken back keeps its substitutes" {
  var desk = desk_of_ten()
  desk.press("t2\r1aKiko\rLázaro\r\r2g")
  expect desk.press("s{down.repeat(3)}\r{down}{down}\r").contains("Kiko sits in for Dani")
  expect desk.press("{down}s\r{down}{down}\r").contains("Lázaro sits in for Elena at table 2.")
  expect desk.is_at_game(1, 2)

  players = desk.press("b1")
  expect desk.seated().join(" ") == "Ana Beto Caridad Kiko Lázaro Fela Goyo Hilda"
  expect desk.resting().join(" ") == "Iván Juana"
  expect players.contains("[ ] Dani") and players.contains("[ ] Elena")
}

// The last round rests Late, for the first time, and Ana, for the second.
fn desk_with_latecomer_resting() -> Desk {
  var club = club_after(5, 5)
  club.set_present(club.add_player("Late"), true)
  club.swap_places(4, club.next.find(0) else panic("Ana is here"))
  club.start_round()
  Desk(club)
}

test "a substitute who is out of turn is refused, and another can be chosen" {
  var desk = desk_with_latecomer_resting()
  before = copy desk.app
  expect desk.press("3s\r{down}\r").contains("Ana has rested more than Late, so Ana sits in")
  expect desk.app.club == before.club and desk.app.versions == before.versions
  expect desk.press("{up}\r").contains("Ana sits in for ")
}

test "it says so if the one who is first in turn to sit in has left" {
  var desk = desk_with_latecomer_resting()
  desk.toggle("Ana")
  before = copy desk.app.club
  expect desk.press("s\r\r").contains("Late can't sit in. Ana has left")
  expect desk.app.club == before
}

test "the arrows reach each of 180 who could sit in, and the one selected is on the screen" {
  set_time_limit(120s)
  var desk = Desk(club_named(two_hundred))
  desk.press("2t5\rg")
  before = copy desk.app.club
  expect desk.choice_after("s") == "P001" and desk.choice_after("\r") == "P021"
  for name in two_hundred[21..] { expect desk.choice_after(down) == name }
  for name in reverse two_hundred[20..199] { expect desk.choice_after(up) == name }

  desk.press(escape)
  expect desk.app.dialog is :closed and desk.app.club == before
}

test "the one selected to leave or to sit in is on the screen in a short window too" {
  var club = club_of(20)
  club.set_limit(1)
  club.start_round()
  var desk = Desk(club)
  desk.session.resize((80, each(6..=24)))
  desk.press("3s")
  for players in [copy club.rounds[0].seated(), club.substitutes()] {
    for player in players {
      expect desk.choice_after("").ends_with(club.name(player))
      desk.press(down)
    }

    desk.press("\r")
  }
}

// The four names at table 1, as the scores screen shows them while it has no score.
fn shown_at_first_table(edit desk: Desk) -> List<Text> {
  row = unicode.words(desk.rows_after("3")[2].trim_prefix("Table 1")).join(" ")
  row.replace(" - ", " & ").split_text(" & ").map(name => Text(name))
}

test "a game counts for exactly the four who are shown at its table, whoever has sat in" (
  crowd: Crowd,
  seed: u32,
) {
  var club = club_of(crowd), rng = random.new(seed)
  for _ in 0..rng.below(5) { play_busy_round(edit club, edit rng) }
  var tallies = List.filled_by(crowd, id => Tally.of(club, id, club.rounds))
  for player in 0..crowd { club.set_present(player, true) }
  club.start_round()

  var desk = Desk(club)
  for _ in 0..3 {
    desk.press("3s")
    if desk.app.dialog is :closed { break }
    desk.press("{down.repeat(rng.below(4))}\r{down.repeat(rng.below(3))}\r{escape}")
  }

  shown = shown_at_first_table(edit desk)
  expect shown.size == 4 and are_all_different(shown)
  for edit tally in tallies {
    seat = shown.find(tally.name) else continue
    if seat < 2 { tally.won += 1 } else { tally.lost += 1 }
    tally.margin += if seat < 2 { 63 } else { -63 }
  }

  expect standings_rows(desk.press("\r150\r87\r4t")) == plain_standings(tallies)
}

// Each single key, and a few whole actions that random keys would seldom finish.
const some_keys = "12345 \rabcdgnrstuxy".char_list().map(key => "{key}")
  + [up, down, left, right, escape]
  + ["1 ", "2g", "3\r150\r87\r", "2 {down} ", "1aZoe\r\r", "1ny"]
  + ["2t1\r", "2t2\r", "2t\r", "3b", "3s\r\r", "3s{down}\r{down}\r"]

// Unlike a Crowd, it may be too few for a round.
type ClubSize = Int where 0 <= it <= 14

// The rules are worded afresh here, from the places alone.
fn expect_rules_hold(club: Club) {
  expect club.next.sorted()
    == List.filled_by(club.players.size, id => id).filter(id => club.players[id].is_present)

  tables = club.table_count()
  expect tables <= (club.limit else tables) and tables * 4 <= club.next.size
  expect club.next.size - tables * 4 < 4 or club.limit == tables

  var rested = List.filled(club.players.size, 0)
  for round in club.rounds {
    for player in left_over(round.lineup, round.limit) { rested[player] += 1 }
  }

  for resting in left_over(club.next, club.limit) {
    for seated in at_tables(club.next, club.limit) { expect rested[resting] <= rested[seated] }
  }
}

test "any keys on any screen keep the rules, and can all be undone" (
  crowd: ClubSize,
  choices: List<u8>,
  columns: u8,
  rows: u8,
) {
  var desk = Desk(club_of(crowd))
  desk.session.resize((columns, rows % 40))
  for choice in choices.first_items(60) {
    desk.press(some_keys[choice % some_keys.size])
    expect_rules_hold(desk.app.club)
    expect desk.app.versions[desk.app.versions.size - 1].club.value == desk.app.club
  }

  desk.press(escape)
  desk.press("u".repeat(desk.app.versions.size))
  expect desk.app.club == club_of(crowd)
}

test "every screen's keys fit on one row" {
  var desk = Desk(club_after(9, 7))
  help = desk.press(each("1", "2", "2 ", "3", "4", "5{left}")).lines()[23]
  expect help.ends_with(" u undo q quit")
}

test "two players whose names differ only in an initial can be told apart" {
  var desk = Desk(Club.new())
  desk.press("aJuan Carlos P\rAna\rJuan Carlos G\rBeto\r\r")
  seats = desk.press("2")
  expect seats.contains(" P & Ana vs ") and seats.contains(" G & Beto")
}

test "a namesake keeps their initial in every column of names" {
  var club = club_named(["Juan Carlos", "Juan Carlos P", "José Luis", "José Luis G", "Ana"])
  club.start_round()
  var desk = Desk(club, each(60..=140))

  // The rounds screen has each of them at the left, and as a partner in two rounds.
  for (key, rows, times) in [("1", 5, 1), ("2", 2, 1), ("3", 1, 1), ("4", 6, 1), ("5", 6, 3)] {
    shown = desk.rows_after(key)[2..2 + rows].join(" ")
    for initial in ["P", "G"] {
      expect shown.words().list().count(word => word == initial) == times
    }
  }
}

test "a name isn't cut down to another player's" {
  club = club_named(["Alejandro", "Alejandro Rodríguez", "Ana", "Beto"])
  var desk = Desk(club, each(60..=140))
  for keys in ["2", "g", "1", "2", "4", "5"] {
    expect not desk.press(keys).replace(" ", "").contains("Alejandro…")
  }
}

// Four players whose names are long, and mostly the same.
fn club_of_near_namesakes(edit rng: Rng) -> Club {
  given = ["José Luis", "Juan Luis", "María de los Ángeles", "Maximiliano", "Maximiliana"]
  family = ["P", "G", "Rodríguez", "Rodrigo", "Fernández de la Concepción", "李"]
  var club = Club.new(), start = given[rng.below(given.size)]
  while club.players.size < 4 {
    if rng.below(4) == 0 { start = given[rng.below(given.size)] }
    surnames = List.filled_by(rng.below(4), _ => family[rng.below(family.size)])
    player = club.add_player("{start} {surnames.join(" ")}") catch NameProblem.taken { continue }
    club.set_present(player, true)
  }

  club
}

test "no two players look the same in a list" (seed: u32, columns: Columns) {
  var rng = random.new(seed)
  var desk = Desk(club_of_near_namesakes(edit rng), columns)
  expect are_all_different(desk.rows_after("1")[2..6])
  expect are_all_different(desk.rows_after("4")[3..7])

  // The rounds screen has each player once at the left, and once as a partner.
  cells = desk.rows_after("5")[3..7].map(row => row.cut_text("   "))
  expect are_all_different(cells.map(cell => cell.0))
  expect are_all_different(cells.map(cell => (cell.1 else panic("no partner")).trim()))
}

test "a table looks different if any two of its players trade places" (
  seed: u32,
  columns: Columns,
) {
  var rng = random.new(seed), seats = List<Text>(), scores = List<Text>(), dialogs = List<Text>()
  club = club_of_near_namesakes(edit rng)
  for (a, b) in [(0, 0), (0, 1), (0, 2), (0, 3), (1, 2), (1, 3), (2, 3)] {
    var traded = copy club
    traded.swap_places(a, b)
    var desk = Desk(traded, columns)
    seats.push(desk.rows_after("2")[2])
    scores.push(desk.rows_after("g")[2])
    dialogs.push(desk.rows_after("\r").filter(row => row.ends_with(" points")).join("\n"))
  }

  expect are_all_different(seats)
  expect are_all_different(scores)
  expect are_all_different(dialogs)
}

test "a line or a title that's too long never cuts a name off" (seed: u32, columns: Columns) {
  var rng = random.new(seed)
  var club = club_of_near_namesakes(edit rng)
  club.set_present(club.add_player("Ana"), true)
  club.start_round()
  forms = club.roster()
    .flat_map(player => List.filled_by(110, width => short_names.of(club, player, width)))

  var desk = Desk(club, columns)
  line = desk.rows_after("2{right}{right}").first_where(row => row.contains(": 0 rest"))
    else panic("no line")
  expect forms.has(line.cut(':').0)
  for clause in line.split(',') {
    name = clause.cut_text(" with ").1 else clause.cut_text(" against ").1
    if name is some(text) and text != "…" { expect forms.has(text) }
  }

  for (keys, start) in [("1r", "Rename "), ("3s\r", "Who sits in for ")] {
    title = desk.press(keys).cut_text(start).1 else panic("no title")
    expect forms.has(title.cut_text("╮").0.replace("─", "").trim().trim_suffix("?"))
    desk.press(escape)
  }
}

test "no two suggestions look the same, and none is cut short" (seed: u32, columns: Columns) {
  var rng = random.new(seed)
  var club = club_of_near_namesakes(edit rng)
  club.start_round()
  var desk = Desk(club, columns + 20)
  swaps = desk.rows_after("2").filter_map(row => row.cut_text("  Swap ").1)
  expect swaps.size == 2 and swaps[0] != swaps[1]
  expect swaps.all(swap => swap.ends_with(": partnerships -2, opponents -2"))
}
