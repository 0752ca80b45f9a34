// dominoes [FOLDER] [--print]
//
// Runs a domino night on the terminal, and saves the club in FOLDER after every change.
import cli
import io
import json
import screen_io { ScreenIo }
import sockets
import tasks
import terminal
import unix { SignalKind }
import extra/term_ui as ui
import ./app { App }
import ./club { Club }
import ./sheet
import ./storage { ClubFile }
import ./view

// Seats the rounds of a domino night, and keeps the standings.
data Options {
  folder: cli.File?,  // where the club is kept (default: domino-club)
  print: Bool,        // print the next round's table list, and exit
}

Options is cli.Cli { folder as "FOLDER" }

// How long the program has to finish after a signal such as SIGTERM.
const time_to_stop = 5s
const retry_interval = 1s

// The signals that would end the program, and that `terminal.full_screen` doesn't catch.
const other_signals = SignalKind.all.filter(signal => {
  signal.can_be_received
    and signal is not (:term | :int | :hup | :quit | :winch | :chld | :cont | :tstp)
})

type Failure { message: LogLine }

type State { app: App, file: ClubFile }

fn report(failure: Failure) -> u8 { io.report(1, "dominoes: {failure.message}") }

fn load(edit file: ClubFile) -> Club? {
  file.load() catch e { fail Failure { message: "can't read the saved club: {e}" } }
}

// Saves a change before the screen shows it.
fn autosave(edit file: ClubFile, club: Club) {
  if not file.needs_save(club) { return }
  if file.warnings.problem is not none and not ui.every("retry", retry_interval) { return }

  // If it fails, the night goes on under the warning that the file then has.
  file.save(club) catch _ {}
}

fn write_sheet(folder: Path, edit app: App) {
  text = app.sheet_to_print.take() else return
  file = storage.save_sheet(folder, text) catch e { return app.refuse("Can't write the list: {e}") }
  app.report("The table list is ready to print in {file.display()}")
}

// Takes over the terminal, runs the view until it ends, and then puts the terminal back. It also
// returns the signal that ended it, if one did.
fn run_on_screen(folder: Path, edit state: State) -> (ui.Ending, SignalKind?) {
  terminal.full_screen(time_to_stop, screen => with ScreenIo = screen.io() {
    ui.run(edit state, (edit draft, edit provider) => with ui.View = edit provider {
      view.show(edit draft.app, draft.file.warnings)
      autosave(edit draft.file, draft.app.club)
      write_sheet(folder, edit draft.app)
    })
  })
}

// Runs on the screen, and lets the other signals end that as SIGTERM does.
fn run_until_stopped(folder: Path, edit state: State) -> (ui.Ending, SignalKind?) {
  sockets.receive_signals(other_signals, signals => {
    var other: SignalKind? = none
    (ending, received) = tasks.cancel_when_with(
      edit other,
      () => run_on_screen(folder, edit state),
      (edit caught) => { caught = signals.next() },
    )
    (ending, received else other)
  })
}

// If the last save fails, it prints the club so that it isn't lost.
fn save_at_exit(edit file: ClubFile, club: Club) {
  if file.needs_save_at_exit(club) {
    file.save(club) catch e {
      report_kept_copy(file)
      Console.print(json.encode(club))
      fail Failure { message: "can't save, so copy the line above into club.json: {e}" }
    }
  }

  report_kept_copy(file)
}

fn report_kept_copy(file: ClubFile) {
  kept = file.latest_copy() else return
  Log.line("dominoes: something else changed club.json, and its version is kept in {kept}")
}

fn run(folder: Path) -> ui.Ending {
  _lock = storage.lock(folder) catch e {
    if e.reason is :busy {
      fail Failure { message: "this club is already open somewhere else" }
    }

    fail Failure { message: "can't use the club's folder: {e}" }
  }

  var file = ClubFile(folder)
  club = load(edit file) else Club.new()
  var state = State { app: App.new(club, Random.below(1 << 62)), file }
  (ending, received) = run_until_stopped(folder, edit state) catch e {
    save_at_exit(edit state.file, state.app.club)
    fail Failure { message: "can't use the terminal: {e}" }
  }

  save_at_exit(edit state.file, state.app.club)

  // This comes after the save, since it would hide the exit code of one that fails.
  if received is some(signal) { Signals.exit_with_signal(signal) }
  ending
}

// It takes no lock, so it works while the club is open in another terminal.
fn print_next_round(folder: Path) {
  var file = ClubFile(folder)
  club = load(edit file) else fail Failure { message: "no saved club in {folder}" }
  text = sheet.of_next_round(club)
    else fail Failure { message: "a round needs at least four players" }
  io.write_stdout(text) catch e { fail Failure { message: "can't print the list: {e}" } }
}

fn main() -> u8 {
  options = cli.read<Options>("dominoes") catch e { return cli.report(e) }
  folder: Path = if options.folder is some(named) { named.path() } else { "domino-club" }
  if options.print {
    print_next_round(folder) catch failure { return report(failure) }
    return 0
  }

  ending = run(folder) catch failure { return report(failure) }
  match ending {
    :quit => 0
    :interrupted => 130  // as a shell reports Ctrl-C
  }
}
