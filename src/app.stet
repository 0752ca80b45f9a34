// The state of the interface, and what the organizer can do through it.
import random { Rng }
import ./club { Club }
import ./lineups { Limit, PlayerId, Side }
import ./rounds { Points, Score }
import ./sheet
import ./swaps { Suggestion }

const too_few_players = "A round needs at least four players."

pub table Screen | key: Char | title: Str {
  players        | '1'       | "Players"
  seats          | '2'       | "Seats"
  scores         | '3'       | "Scores"
  standings      | '4'       | "Standings"
  rounds         | '5'       | "Rounds"
}

// The question that's being asked over the screen.
pub type Dialog =
  | closed
  | add_player
  | rename(PlayerId)
  | limit
  | score
  | leaver
  | substitute(seat: Size)
  | new_night

// A line about the last action, which stays until the next key.
pub data Notice { text: Text, is_problem: Bool }

// A table in one of tonight's rounds.
pub data Game { round: Size, table: Size }

// The club as a change left it, what undo calls that change, and the game if it was to a score.
pub data Version { club: Frozen<Club>, description: Text, game: Game? = none }

pub data App {
  club: Club,
  // Every version since the program started. The last is the same as `club`.
  versions: List<Version>,
  rng: Rng,
  screen: Screen = :players,
  dialog: Dialog = :closed,
  notice: Notice? = none,
  // A table list that's waiting for main to write it.
  sheet_to_print: Text? = none,
  typed_name: Text = "",
  roster_row: Size = 0,
  // The cursor's place in the next round, and the place that has been picked to swap with it.
  place: Size = 0,
  picked: Size? = none,
  typed_limit: Text = "",
  // The game that's selected among the scores, and what has been typed for each of its pairs.
  shown_round: Size = 0,
  table: Size = 0,
  typed_points: [Text; 2] = ["", ""],
  // The selected row, in the question of who is leaving or of who sits in.
  choice_row: Size = 0,
  standings_row: Size = 0,
  shows_all_nights: Bool = false,
  rounds_row: Size = 0,
  // How far the rounds screen has been scrolled from the latest rounds.
  rounds_back: Size = 0,
}

pub fn App.new(take club: Club, seed: Int) -> App {
  App {
    club,
    versions: [Version { club: Frozen.of(club), description: "" }],
    rng: random.new(seed),
  }
}

pub fn App.report(edit self, text: Str) { @notice = Notice { text, is_problem: false } }

pub fn App.refuse(edit self, text: Str) { @notice = Notice { text, is_problem: true } }

// Every change to the club but a score's ends with this, which lets it be undone.
fn App.commit(edit self, description: Str) {
  @versions.push(Version { club: Frozen.of(@club), description })
  @report(description)
}

// Changes the selected game's score, and lets undo come back to that game.
fn App.commit_score(edit self, score: Score?, description: Str) {
  @club.set_score(@shown_round, @table, score)
  game = Game { round: @shown_round, table: @table }
  @versions.push(Version { club: Frozen.of(@club), description, game })
}

pub fn App.undo(edit self) {
  if @versions.size == 1 { return @refuse("There's nothing to undo.") }

  undone = @versions.remove(@versions.size - 1)
  @club = @versions[@versions.size - 1].club.value
  if undone.game is some(game) { @go_to_game(game) } else { @go_to(@screen) }
  @report("Undone: {undone.description}")
}

// The club may have changed while a screen was out of sight, so its cursor starts again.
pub fn App.go_to(edit self, screen: Screen) {
  @screen = screen
  @place = 0
  @picked = none
  @rounds_back = 0
  @show_round(@club.rounds.size - 1)
}

fn App.go_to_game(edit self, game: Game) {
  @go_to(:scores)
  @shown_round = game.round
  @table = game.table
}

pub fn App.toggle_present(edit self, player: PlayerId) {
  is_present = not @club.players[player].is_present
  @club.set_present(player, is_present)
  @commit("{@club.name(player)} is {if is_present { "here" } else { "away" }}.")
}

pub fn App.ask_for_new_player(edit self) {
  @typed_name.clear()
  @dialog = :add_player
}

// The dialog stays open for the next name, until an empty one is entered.
pub fn App.add_player(edit self) {
  if @typed_name.is_empty() {
    @dialog = :closed
    return
  }

  player = @club.add_player(@typed_name) catch problem { return @refuse(problem.message) }
  @club.set_present(player, true)
  @typed_name.clear()
  @select_player(player)
  @commit("Added {@club.name(player)}.")
}

pub fn App.ask_to_rename(edit self, player: PlayerId) {
  @typed_name = @club.name(player)
  @dialog = :rename(player)
}

pub fn App.rename(edit self, player: PlayerId) {
  @club.rename(player, @typed_name) catch problem { return @refuse(problem.message) }
  @dialog = :closed
  @select_player(player)
  @commit("Renamed to {@club.name(player)}.")
}

pub fn App.ask_for_new_night(edit self) {
  if @club.rounds.is_empty() { return @refuse("No round has started tonight.") }
  @dialog = :new_night
}

pub fn App.start_night(edit self) {
  @club.start_night()
  @dialog = :closed
  @commit("Night {@club.earlier_nights.size + 1} has begun.")
}

fn App.select_player(edit self, player: PlayerId) {
  @roster_row = @club.roster().find(player) else panic("the roster lists everyone")
}

// The cursor stops at the edges, but it can go down into a row of rests that's too short for it.
pub fn App.move_cursor(edit self, places: Int) {
  target = @place + places
  last = @club.next.size - 1
  if target >= 0 and target / 4 <= last / 4 { @place = min(target, last) }
}

pub fn App.pick_or_swap(edit self) {
  picked = @picked.take() else {
    @picked = @place
    return
  }

  if picked != @place { @swap_places(picked, @place) }
}

fn App.swap_places(edit self, a: Size, b: Size) {
  @club.swap_places(a, b) catch _ {
    seated = @club.name(@club.next[min(a, b)])
    resting = @club.name(@club.next[max(a, b)])
    return @refuse("{seated} has rested more than {resting}, so {resting} rests first.")
  }

  @commit("Swapped {@club.name(@club.next[b])} and {@club.name(@club.next[a])}.")
}

pub fn App.take_suggestion(edit self, swap: Suggestion) {
  @picked = none
  @swap_places(swap.a, swap.b)
}

pub fn App.take_all_suggestions(edit self) {
  @picked = none
  @club.improve_seats()
  if swaps.is_any_held_back(@club.rounds, @club.next, @club.limit) {
    @commit("Swapped until no suggestion was left.")
  } else {
    @commit("Swapped until no swap would help.")
  }
}

pub fn App.draw_seats(edit self) {
  @picked = none
  @club.draw_seats(edit @rng)
  @commit("Drew new seats.")
}

pub fn App.ask_for_limit(edit self) {
  @typed_limit.clear()
  @dialog = :limit
}

// An empty answer removes the limit.
pub fn App.enter_limit(edit self) {
  typed = @typed_limit.trim()
  if typed.is_empty() { return @set_limit(none, "Removed the limit on tables.") }

  if typed.parse_digits(10) is some(number) and Limit.of(number) is some(limit) {
    @set_limit(limit, "Set the limit to {limit.with_noun("table", "tables")}.")
  } else {
    @refuse("Type a whole number from 1 to 99.")
    @typed_limit.clear()
  }
}

fn App.set_limit(edit self, limit: Limit?, description: Str) {
  @club.set_limit(limit)
  @picked = none
  @dialog = :closed
  @commit(description)
}

pub fn App.print_next_round(edit self) {
  @sheet_to_print = sheet.of_next_round(@club) else return @refuse(too_few_players)
}

pub fn App.print_shown_round(edit self) {
  @sheet_to_print = sheet.of_started_round(@club, @shown_round)
}

pub fn App.start_round(edit self) {
  @club.start_round() catch _ { return @refuse(too_few_players) }
  @club.draw_seats(edit @rng)
  @go_to(:scores)
  @commit("Round {@club.rounds.size} has started, so its seats are fixed.")
}

pub fn App.take_back_round(edit self) {
  @club.take_back_round() catch _ {
    return @refuse("A round that has scores can't be taken back.")
  }

  @go_to(:seats)
  @commit("Round {@club.rounds.size + 1} is taken back, so its seats can be changed.")
}

// Selects the round's first table that has no score. It does nothing if there's no such round.
pub fn App.show_round(edit self, index: Int) {
  if not 0 <= index < @club.rounds.size { return }
  @shown_round = index
  @table = @club.rounds[index].scores.find_where(score => score is none) else 0
}

pub fn App.shown_score(self) -> Score? { @club.rounds[@shown_round].scores[@table] }

fn App.shown_game_text(self) -> Text { "round {@shown_round + 1}, table {@table + 1}" }

fn points_text(score: Score) -> Text { "{score[0]} - {score[1]}" }

pub fn App.ask_for_score(edit self) {
  @typed_points = ["", ""]
  @dialog = :score
}

// When a score is being corrected, a pair that has nothing typed for it keeps its points.
fn App.points_for(self, side: Side) -> Points? {
  typed = @typed_points[side].trim()
  if typed.is_empty() { return (try @shown_score())[side] }
  Points.of(try typed.parse_digits(10))
}

// The organizer types again from this pair on, so nothing may be left there to add to.
fn App.refuse_points(edit self, side: Side) {
  pair = @club.pair_name(lineups.pair_at(@club.rounds[@shown_round].lineup, @table, side))
  @refuse("Type the points as a whole number, such as 150, for {pair}.")
  for again in side..2 { @typed_points[again].clear() }
}

// Checks the points as far as this pair's, and after the second pair's, enters the score. Returns
// the side whose points are to be typed next, if either's are.
pub fn App.enter_points(edit self, entered: Side) -> Side? {
  var score: Score = [0, 0]
  for side in 0..=entered {
    score[side] = @points_for(side) else {
      @refuse_points(side)
      return side
    }
  }

  if entered == 0 { return 1 }

  points = points_text(score)
  @commit_score(score, "Scored {@shown_game_text()} as {points}.")
  @report("Table {@table + 1} is scored {points}.")
  @dialog = :closed
  scores = @club.rounds[@shown_round].scores
  @table = scores.find_where(each => each is none) else @table
  none
}

pub fn App.erase_score(edit self) {
  erased = @shown_score() else return
  @commit_score(none, "Erased {points_text(erased)} from {@shown_game_text()}.")
  @report("Erased the score of table {@table + 1}.")
}

pub fn App.ask_who_leaves(edit self) {
  if @shown_round != @club.rounds.size - 1 {
    return @refuse("Someone can sit in only in the last round started.")
  }

  if @shown_score() is not none {
    return @refuse("Table {@table + 1} has a score, so nobody can sit in there.")
  }

  if @club.substitutes().is_empty() {
    return @refuse("Nobody can sit in, since nobody who is here rests in this round.")
  }

  @choice_row = 0
  @dialog = :leaver
}

pub fn App.ask_who_sits_in(edit self, seat: Size) {
  @choice_row = 0
  @dialog = :substitute(seat)
}

// If the substitute is refused, the dialog stays open for another.
pub fn App.sit_in(edit self, seat: Size, substitute: PlayerId) {
  leaver = @club.last_round().lineup[seat]
  name = copy @club.name(substitute)
  @club.sit_in(seat, substitute) catch refusal {
    first = @club.players[refusal.first]
    return @refuse(
      if first.is_present {
        "{first.name} has rested more than {name}, so {first.name} sits in first."
      } else {
        "{name} can't sit in. {first.name} has left, but rests in this round and has rested more."
      }
    )
  }

  @dialog = :closed
  @commit("{name} sits in for {@club.name(leaver)} at table {seat / 4 + 1}.")
}
