// The state of the interface, and what the organizer can do through it.
import ./club { Club }
import ./lineups { PlayerId }

pub table Screen | key: Char | title: Str {
  players        | '1'       | "Players"
  seats          | '2'       | "Seats"
}

// The question that's being asked over the screen.
pub type Dialog = closed | add_player | rename(PlayerId)

// A line about the last action, which stays until the next key.
pub data Notice { text: Text, is_problem: Bool }

pub data App {
  club: Club,
  screen: Screen = :players,
  dialog: Dialog = :closed,
  notice: Notice? = none,
  typed_name: Text = "",
  roster_row: Size = 0,
  // The cursor's place in the next round, and the place that has been picked to swap with it.
  place: Size = 0,
  picked: Size? = none,
}

pub fn App.new(take club: Club) -> App { App { club } }

pub fn App.report(edit self, text: Str) { @notice = Notice { text, is_problem: false } }

pub fn App.refuse(edit self, text: Str) { @notice = Notice { text, is_problem: true } }

// The lineup may have changed while the seats were out of sight, so their cursor starts again.
pub fn App.go_to(edit self, screen: Screen) {
  @screen = screen
  @place = 0
  @picked = none
}

pub fn App.toggle_present(edit self, player: PlayerId) {
  @club.set_present(player, not @club.players[player].is_present)
}

pub fn App.ask_for_new_player(edit self) {
  @typed_name.clear()
  @dialog = :add_player
}

// The dialog stays open for the next name, until an empty one is entered.
pub fn App.add_player(edit self) {
  if @typed_name.is_empty() {
    @dialog = :closed
    return
  }

  player = @club.add_player(@typed_name) catch problem { return @refuse(problem.message) }
  @club.set_present(player, true)
  @typed_name.clear()
  @select_player(player)
  @report("Added {@club.name(player)}.")
}

pub fn App.ask_to_rename(edit self, player: PlayerId) {
  @typed_name = @club.name(player)
  @dialog = :rename(player)
}

pub fn App.rename(edit self, player: PlayerId) {
  @club.rename(player, @typed_name) catch problem { return @refuse(problem.message) }
  @dialog = :closed
  @select_player(player)
}

fn App.select_player(edit self, player: PlayerId) {
  @roster_row = @club.roster().find(player) else panic("the roster lists everyone")
}

// The cursor stops at the edges, but it can go down into a row of rests that's too short for it.
pub fn App.move_cursor(edit self, places: Int) {
  target = @place + places
  last = @club.next.size - 1
  if target >= 0 and target / 4 <= last / 4 { @place = min(target, last) }
}

pub fn App.pick_or_swap(edit self) {
  picked = @picked.take() else {
    @picked = @place
    return
  }

  if picked != @place { @swap_places(picked, @place) }
}

fn App.swap_places(edit self, a: Size, b: Size) {
  @club.swap_places(a, b) catch _ {
    seated = @club.name(@club.next[min(a, b)])
    resting = @club.name(@club.next[max(a, b)])
    return @refuse("{seated} has rested more than {resting}, so {resting} rests first.")
  }

  @report("Swapped {@club.name(@club.next[b])} and {@club.name(@club.next[a])}.")
}

pub fn App.start_round(edit self) {
  @club.start_round() catch _ { return @refuse("A round needs at least four players.") }
  @go_to(:seats)
  @report("Round {@club.rounds.size} has started.")
}
