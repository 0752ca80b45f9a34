// The state of the interface, and what the organizer can do through it.
import random { Rng }
import ./club { Club }
import ./lineups { Limit, PlayerId, Side }
import ./rounds { Points, Score }
import ./sheet
import ./swaps { Suggestion }

const too_few_players = "A round needs at least four players."

pub table Screen | key: Char | title: Str {
  players        | '1'       | "Players"
  seats          | '2'       | "Seats"
  scores         | '3'       | "Scores"
  standings      | '4'       | "Standings"
  rounds         | '5'       | "Rounds"
}

// The question that's being asked over the screen.
pub type Dialog =
  | closed
  | add_player
  | rename(PlayerId)
  | limit
  | score
  | leaver
  | substitute(seat: Size)
  | new_night

// A line about the last action, which stays until the next key.
pub data Notice { text: Text, is_problem: Bool }

// A table in one of tonight's rounds.
pub data Game { round: Size, table: Size }

// The club as a change left it, what undo calls that change, and the game if it was to a score.
pub data Version { club: Frozen<Club>, description: Text, game: Game? = none }

pub data PlayersScreen { row: Size = 0, typed_name: Text = "" }

pub data SeatsScreen {
  // The cursor's place in the next round, and the place that has been picked to swap with it.
  place: Size = 0,
  picked: Size? = none,
  typed_limit: Text = "",
}

pub data ScoresScreen {
  // The game that's selected, and what has been typed for each of its pairs.
  game: Game = Game { round: 0, table: 0 },
  typed_points: [Text; 2] = ["", ""],
  // The selected row, in the question of who is leaving or of who sits in.
  choice_row: Size = 0,
}

pub data StandingsScreen { row: Size = 0, shows_all_nights: Bool = false }

// `columns_back` is how far it has been scrolled from the latest rounds.
pub data RoundsScreen { row: Size = 0, columns_back: Size = 0 }

pub data App {
  club: Club,
  // Every version since the program started. The last is the same as `club`.
  versions: List<Version>,
  rng: Rng,
  screen: Screen = :players,
  dialog: Dialog = :closed,
  notice: Notice? = none,
  // A table list that's waiting for main to write it.
  sheet_to_print: Text? = none,

  // Each screen's own state, with that of its dialogs.
  players: PlayersScreen = PlayersScreen {},
  seats: SeatsScreen = SeatsScreen {},
  scores: ScoresScreen = ScoresScreen {},
  standings: StandingsScreen = StandingsScreen {},
  rounds: RoundsScreen = RoundsScreen {},
}

pub fn App.new(take club: Club, seed: Int) -> App {
  App {
    club,
    versions: [Version { club: Frozen.of(club), description: "" }],
    rng: random.new(seed),
  }
}

pub fn App.report(edit self, text: Str) { @notice = Notice { text, is_problem: false } }

pub fn App.refuse(edit self, text: Str) { @notice = Notice { text, is_problem: true } }

// Every change to the club is recorded, which lets it be undone.
fn App.record(edit self, description: Str, game: Game? = none) {
  @versions.push(Version { club: Frozen.of(@club), description, game })
}

fn App.record_and_report(edit self, description: Str) {
  @record(description)
  @report(description)
}

pub fn App.undo(edit self) {
  if @versions.size == 1 { return @refuse("There's nothing to undo.") }

  undone = @versions.remove(@versions.size - 1)
  @club = @versions[@versions.size - 1].club.value
  if undone.game is some(game) { @go_to_game(game) } else { @go_to(@screen) }
  @report("Undone: {undone.description}")
}

// The club may have changed while a screen was out of sight, so its cursor starts again.
pub fn App.go_to(edit self, screen: Screen) {
  @screen = screen
  @seats.place = 0
  @seats.picked = none
  @rounds.columns_back = 0
  @show_round(@club.rounds.size - 1)
}

fn App.go_to_game(edit self, game: Game) {
  @go_to(:scores)
  @scores.game = game
}

pub fn App.toggle_present(edit self, player: PlayerId) {
  is_present = not @club.players[player].is_present
  @club.set_present(player, is_present)
  @record_and_report("{@club.name(player)} is {if is_present { "here" } else { "away" }}.")
}

pub fn App.ask_for_new_player(edit self) {
  @players.typed_name.clear()
  @dialog = :add_player
}

// The dialog stays open for the next name, until an empty one is entered.
pub fn App.add_player(edit self) {
  if @players.typed_name.is_empty() {
    @dialog = :closed
    return
  }

  player = @club.add_player(@players.typed_name) catch problem { return @refuse(problem.message) }
  @club.set_present(player, true)
  @players.typed_name.clear()
  @select_player(player)
  @record_and_report("Added {@club.name(player)}.")
}

pub fn App.ask_to_rename(edit self, player: PlayerId) {
  @players.typed_name = @club.name(player)
  @dialog = :rename(player)
}

pub fn App.rename(edit self, player: PlayerId) {
  @club.rename(player, @players.typed_name) catch problem { return @refuse(problem.message) }
  @dialog = :closed
  @select_player(player)
  @record_and_report("Renamed to {@club.name(player)}.")
}

pub fn App.ask_for_new_night(edit self) {
  if @club.rounds.is_empty() { return @refuse("No round has started tonight.") }
  @dialog = :new_night
}

pub fn App.start_night(edit self) {
  @club.start_night()
  @dialog = :closed
  @record_and_report("Night {@club.earlier_nights.size + 1} has begun.")
}

fn App.select_player(edit self, player: PlayerId) {
  @players.row = @club.roster().find(player) else panic("the roster lists everyone")
}

// The cursor stops at the edges, but it can go down into a row of rests that's too short for it.
pub fn App.move_cursor(edit self, places: Int) {
  target = @seats.place + places
  last = @club.next.size - 1
  if target >= 0 and target / 4 <= last / 4 { @seats.place = min(target, last) }
}

pub fn App.pick_or_swap(edit self) {
  picked = @seats.picked.take() else {
    @seats.picked = @seats.place
    return
  }

  if picked != @seats.place { @swap_places(picked, @seats.place) }
}

fn App.swap_places(edit self, a: Size, b: Size) {
  @club.swap_places(a, b) catch _ {
    seated = @club.name(@club.next[min(a, b)])
    resting = @club.name(@club.next[max(a, b)])
    return @refuse("{seated} has rested more than {resting}, so {resting} rests first.")
  }

  @record_and_report("Swapped {@club.name(@club.next[b])} and {@club.name(@club.next[a])}.")
}

pub fn App.take_suggestion(edit self, swap: Suggestion) {
  @seats.picked = none
  @swap_places(swap.a, swap.b)
}

pub fn App.take_all_suggestions(edit self) {
  @seats.picked = none
  @club.improve_seats()
  if swaps.is_any_held_back(@club.rounds, @club.next, @club.limit) {
    @record_and_report("Swapped until no suggestion was left.")
  } else {
    @record_and_report("Swapped until no swap would help.")
  }
}

pub fn App.draw_seats(edit self) {
  @seats.picked = none
  @club.draw_seats(edit @rng)
  @record_and_report("Drew new seats.")
}

pub fn App.ask_for_limit(edit self) {
  @seats.typed_limit.clear()
  @dialog = :limit
}

// An empty answer removes the limit.
pub fn App.enter_limit(edit self) {
  typed = @seats.typed_limit.trim()
  if typed.is_empty() { return @set_limit(none, "Removed the limit on tables.") }

  if typed.parse_digits(10) is some(number) and Limit.of(number) is some(limit) {
    @set_limit(limit, "Set the limit to {limit.with_noun("table", "tables")}.")
  } else {
    @refuse("Type a whole number from 1 to 99.")
    @seats.typed_limit.clear()
  }
}

fn App.set_limit(edit self, limit: Limit?, description: Str) {
  @club.set_limit(limit)
  @seats.picked = none
  @dialog = :closed
  @record_and_report(description)
}

pub fn App.print_next_round(edit self) {
  @sheet_to_print = sheet.of_next_round(@club) else return @refuse(too_few_players)
}

pub fn App.print_shown_round(edit self) {
  @sheet_to_print = sheet.of_started_round(@club, @scores.game.round)
}

pub fn App.start_round(edit self) {
  @club.start_round() catch _ { return @refuse(too_few_players) }
  @club.draw_seats(edit @rng)
  @go_to(:scores)
  @record_and_report("Round {@club.rounds.size} has started, so its seats are fixed.")
}

pub fn App.take_back_round(edit self) {
  @club.take_back_round() catch _ {
    return @refuse("A round that has scores can't be taken back.")
  }

  @go_to(:seats)
  @record_and_report("Round {@club.rounds.size + 1} is taken back, so its seats can be changed.")
}

// Selects the round's first table that has no score. It does nothing if there's no such round.
pub fn App.show_round(edit self, index: Int) {
  if not 0 <= index < @club.rounds.size { return }
  table = @club.rounds[index].scores.find_where(score => score is none) else 0
  @scores.game = Game { round: index, table }
}

pub fn App.shown_score(self) -> Score? {
  @club.rounds[@scores.game.round].scores[@scores.game.table]
}

fn game_text(game: Game) -> Text { "round {game.round + 1}, table {game.table + 1}" }

fn points_text(score: Score) -> Text { "{score[0]} - {score[1]}" }

pub fn App.ask_for_score(edit self) {
  @scores.typed_points = ["", ""]
  @dialog = :score
}

// When a score is being corrected, a pair that has nothing typed for it keeps its points.
fn App.points_for(self, side: Side) -> Points? {
  typed = @scores.typed_points[side].trim()
  if typed.is_empty() { return (try @shown_score())[side] }
  Points.of(try typed.parse_digits(10))
}

// The organizer types again from this pair on, so nothing may be left there to add to.
fn App.refuse_points(edit self, side: Side) {
  game = @scores.game
  pair = @club.pair_name(lineups.pair_at(@club.rounds[game.round].lineup, game.table, side))
  @refuse("Type the points as a whole number, such as 150, for {pair}.")
  for again in side..2 { @scores.typed_points[again].clear() }
}

// Checks the points as far as this pair's, and after the second pair's, enters the score. Returns
// the side whose points are to be typed next, if either's are.
pub fn App.enter_points(edit self, entered: Side) -> Side? {
  var score: Score = [0, 0]
  for side in 0..=entered {
    score[side] = @points_for(side) else {
      @refuse_points(side)
      return side
    }
  }

  if entered == 0 { return 1 }

  game = @scores.game
  points = points_text(score)
  @club.set_score(game.round, game.table, score)
  @record("Scored {game_text(game)} as {points}.", game)
  @report("Table {game.table + 1} is scored {points}.")
  @dialog = :closed
  scores = @club.rounds[game.round].scores
  @scores.game.table = scores.find_where(each => each is none) else game.table
  none
}

pub fn App.erase_score(edit self) {
  erased = @shown_score() else return
  game = @scores.game
  @club.set_score(game.round, game.table, none)
  @record("Erased {points_text(erased)} from {game_text(game)}.", game)
  @report("Erased the score of table {game.table + 1}.")
}

pub fn App.ask_who_leaves(edit self) {
  if @scores.game.round != @club.rounds.size - 1 {
    return @refuse("Someone can sit in only in the last round started.")
  }

  if @shown_score() is not none {
    return @refuse("Table {@scores.game.table + 1} has a score, so nobody can sit in there.")
  }

  if @club.substitutes().is_empty() {
    return @refuse("Nobody can sit in, since nobody who is here rests in this round.")
  }

  @scores.choice_row = 0
  @dialog = :leaver
}

pub fn App.ask_who_sits_in(edit self, seat: Size) {
  @scores.choice_row = 0
  @dialog = :substitute(seat)
}

// If the substitute is refused, the dialog stays open for another.
pub fn App.sit_in(edit self, seat: Size, substitute: PlayerId) {
  leaver = @club.last_round().lineup[seat]
  name = copy @club.name(substitute)
  @club.sit_in(seat, substitute) catch refusal {
    first = @club.players[refusal.first]
    return @refuse(
      if first.is_present {
        "{first.name} has rested more than {name}, so {first.name} sits in first."
      } else {
        "{name} can't sit in. {first.name} has left, but rests in this round and has rested more."
      }
    )
  }

  @dialog = :closed
  @record_and_report("{name} sits in for {@club.name(leaver)} at table {seat / 4 + 1}.")
}
