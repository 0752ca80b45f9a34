// dominoes [FOLDER] [--print]
//
// Runs a domino night on the terminal, and saves the club in FOLDER after every change.
import cli
import io
import json
import screen_io { ScreenIo }
import terminal
import extra/term_ui as ui
import ./app { App }
import ./club { Club }
import ./sheet
import ./storage { ClubFile }
import ./view

// Seats the rounds of a domino night, and keeps the standings.
data Options {
  folder: cli.File?,  // where the club is kept (default: domino-club)
  print: Bool,        // print the next round's table list, and exit
}

Options is cli.Cli { folder as "FOLDER" }

// How long the program has to finish after a signal such as SIGTERM.
const time_to_stop = 5s
const retry_interval = 1s

type Failure { message: LogLine }

// `saved` is the club as it was last loaded or saved.
type State { app: App, file: ClubFile, saved: Club }

fn report(failure: Failure) -> u8 { io.report(1, "dominoes: {failure.message}") }

fn load(edit file: ClubFile) -> Club? {
  file.load() catch e { fail Failure { message: "can't read the saved club: {e}" } }
}

// Saves a change before the screen shows it. The night goes on if that fails, under a warning.
fn autosave(edit state: State) {
  if state.app.save_problem is none and state.app.club == state.saved { return }
  if state.app.save_problem is not none and not ui.every("retry", retry_interval) { return }

  state.file.save(state.app.club) catch e {
    state.app.save_problem = "{e}"
    return
  }

  state.saved = state.app.club
  state.app.save_problem = none
  state.app.kept_copy = state.file.kept_copy.map(file => "{file.display()}")
}

fn write_sheet(folder: Path, edit app: App) {
  text = app.sheet_to_print.take() else return
  file = storage.save_sheet(folder, text) catch e { return app.refuse("Can't write the list: {e}") }
  app.report("The table list is ready to print in {file.display()}")
}

// Takes over the terminal, runs the view until it ends, and then puts the terminal back.
fn run_on_screen(folder: Path, edit state: State) -> ui.Ending {
  (ending, received) = terminal.full_screen(time_to_stop, screen => with ScreenIo = screen.io() {
    ui.run(edit state, (edit draft, edit provider) => with ui.View = edit provider {
      view.show(edit draft.app)
      autosave(edit draft)
      write_sheet(folder, edit draft.app)
    })
  })

  // If a signal stopped the program, it exits by that signal once main has returned.
  if received is some(signal) { Signals.exit_with_signal(signal) }
  ending
}

// If the last save failed, this tries once more, and otherwise prints the club so it isn't lost.
fn save_at_exit(edit state: State) {
  if state.app.save_problem is none and state.app.club == state.saved { return }

  state.file.save(state.app.club) catch e {
    Console.print(json.encode(state.app.club))
    fail Failure { message: "can't save, so copy the line above into club.json: {e}" }
  }
}

fn run(folder: Path) -> ui.Ending {
  _lock = storage.lock(folder) catch e {
    if e.reason is :busy {
      fail Failure { message: "this club is already open somewhere else" }
    }

    fail Failure { message: "can't use the club's folder: {e}" }
  }

  var file = ClubFile(folder)
  saved = load(edit file) else Club.new()
  var state = State { app: App.new(saved, Random.below(1 << 62)), file, saved }
  ending = run_on_screen(folder, edit state) catch e {
    save_at_exit(edit state)
    fail Failure { message: "can't use the terminal: {e}" }
  }

  save_at_exit(edit state)
  if state.file.kept_copy is some(kept) {
    Log.line("dominoes: something else changed club.json, and its version is kept in {kept}")
  }

  ending
}

// It takes no lock, so it works while the club is open in another terminal.
fn print_next_round(folder: Path) {
  var file = ClubFile(folder)
  club = load(edit file) else fail Failure { message: "no saved club in {folder}" }
  text = sheet.of_next_round(club)
    else fail Failure { message: "a round needs at least four players" }
  io.write_stdout(text) catch e { fail Failure { message: "can't print the list: {e}" } }
}

fn main() -> u8 {
  options = cli.read<Options>("dominoes") catch e { return cli.report(e) }
  folder: Path = if options.folder is some(named) { named.path() } else { "domino-club" }
  if options.print {
    print_next_round(folder) catch failure { return report(failure) }
    return 0
  }

  ending = run(folder) catch failure { return report(failure) }
  match ending {
    :quit => 0
    :interrupted => 130  // as a shell reports Ctrl-C
  }
}
