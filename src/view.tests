// These tests type into the whole interface, with no terminal.
import ./club { Club }

const down = "\x1b[B"
const escape = "\x1b"

type Desk { app: App, session: ui.Session }

fn Desk.new(take club: Club) -> Desk {
  Desk { app: App.new(club), session: ui.Session.new((80, 24)) }
}

// Returns the text on the screen after these keys are typed.
fn Desk.press(edit self, keys: Str) -> ignorable Text {
  @session.send_keys(keys)
  edit app = @app
  @session.render((edit provider) => with ui.View = edit provider { show(edit app) }).text()
}

test "players are added one after another, and marked here or away" {
  var desk = Desk(Club.new())
  expect desk.press("").contains("Press a to add players")
  expect desk.press("aQuique\rAna\r\r").contains("2 of 2 here")

  screen = desk.press("{down} ")
  expect screen.contains("1 of 2 here")
  expect screen.contains("[x] Ana") and screen.contains("[ ] Quique")
}

test "a name that's taken is refused, and can be corrected" {
  var desk = Desk(Club.new())
  expect desk.press("aAna\rana\r").contains("already has that name")
  expect not desk.press(" B").contains("already has that name")
  expect desk.press("\r{escape}").contains("[x] ana B")
}

test "the selection follows a renamed player" {
  var desk = Desk(Club.new())
  expect desk.press("aBeto\rAna\r\rr\x15Zoe\r ").contains("[ ] Zoe")
}
