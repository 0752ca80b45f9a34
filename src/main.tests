// These tests run the real main on a simulated machine, with its own disk and terminals.
import unix
import extra/tui
import server/scenarios {
  HostProcess, becomes_true, count_files_containing, main_host, power_loss, read_file, remove_file,
  run_command, set_disk_fault, start_command, wait, write_file,
}
import ./desks { down, home, left }
import ./samples { club_after, club_json, club_of, keys_to_add, round_json }

fn screen(app: HostProcess) -> Text {
  var pane = tui.Pane.new(80, 24, 0)
  _ = pane.push(app.terminal_output().bytes)
  pane.frame(0).text()
}

// Types the keys, and waits for the screen to show the text.
fn press(app: HostProcess, keys: Str, expected: Str) {
  app.type_text(keys)
  expect becomes_true(5s, () => screen(app).contains(expected))
}

fn open(folder: Str = "club") -> HostProcess {
  app = start_command(folder, has_terminal: true)
  press(app, "", "Players")
  app
}

fn has_left_full_screen(app: HostProcess) -> Bool { app.terminal_output().contains("\x1b[?1049l") }

test "q quits, and the terminal is put back" with scenarios {
  scenarios.run(main, autostart: false, () => {
    app = open("")
    app.type_text("aAna\r\rq")
    expect app.wait_for_exit(1s) == 0 and has_left_full_screen(app)
    expect read_file("domino-club/club.json") is some(saved) and saved.contains("Ana")
  })
}

test "README.md's example runs as it's shown" with scenarios {
  scenarios.run(main, autostart: false, () => {
    app = open("tuesdays")
    press(app, keys_to_add(5), "5 of 5 here")
    press(app, "2p", "tuesdays/tables.txt")
    expect read_file("tuesdays/tables.txt") == """
      Domino night 1, round 1

      Table 1  Ana & Beto  ____ - ____  Caridad & Dani

      Resting: Elena

      """

    press(app, "g\r150\r87\r", "Table 1                   Ana & Beto  150 - 87   Caridad & Dani")
    press(app, "4", "Tonight's standings")
    rows = """
      # Player                       Games  Won Tied Lost  Rating  Margin/game
      1 Ana                              1    1    0    0   66.7%        +63.0
      1 Beto                             1    1    0    0   66.7%        +63.0
      3 Caridad                          1    0    0    1   33.3%        -63.0
      3 Dani                             1    0    0    1   33.3%        -63.0
      - Elena                            0    0    0    0       -            -
      """
    for row in rows.lines() { expect screen(app).contains(row) }
    quit(app)
    expect read_file("tuesdays/club.json") is some(saved) and saved.contains("[150,87]")
  })
}

test "Ctrl-C isn't a success" with scenarios {
  scenarios.run(main, autostart: false, () => {
    app = open()
    app.type_text("\x03")
    expect app.wait_for_exit(1s) == 130
  })
}

test "the terminal is put back after SIGTERM" with scenarios {
  scenarios.run(main, autostart: false, () => {
    app = open()
    app.signal(:term)
    expect app.wait_for_exit(6s) == 143 and has_left_full_screen(app)
  })
}

test "it says so if there's no terminal" with scenarios {
  scenarios.run(main, autostart: false, () => {
    ended = run_command("club")
    expect ended.exit_code == 1 and ended.stderr.contains("can't use the terminal")
  })
}

test "a score that's on the screen survives a kill or a power cut" with scenarios {
  scenarios.run(main, autostart: false, () => {
    app = open()
    press(app, "{keys_to_add(5)}2g\r150\r87\r", "1 of 1 scored")
    if each(true, false) { power_loss() } else { app.signal(:kill) }
    expect app.wait_for_exit(1s) is not none
    press(open(), "3", "150 - 87")
  })
}

test "a stop during a slow save loses no score that has been on the screen" with scenarios {
  scenarios.run(main, autostart: false, () => {
    app = open()
    press(app, "{keys_to_add(5)}2g\r150\r87\r2g\r3\r", "Round 2, table 1")

    // The first of these stops comes before the save has finished, and the last comes after it.
    set_disk_fault(:slow(100ms))
    app.type_text("152\r")
    delay = each(0..12)
    wait(50ms + 100ms * delay)
    was_shown = screen(app).contains("3 - 152")
    if delay is 0 | 11 { expect was_shown == (delay == 11) }
    if each(true, false) { power_loss() } else { app.signal(:kill) }
    expect app.wait_for_exit(1s) is not none
    set_disk_fault(:ok)

    reopened = open()
    press(reopened, "3", "Round 2 of 2")
    if was_shown { expect screen(reopened).contains("3 - 152") }
    press(reopened, left, "150 - 87")
  })
}

fn quit(app: HostProcess) {
  app.type_text("q")
  expect app.wait_for_exit(1s) == 0
}

test "the limit is saved, and lasts into later nights" with scenarios {
  scenarios.run(main, autostart: false, () => {
    app = open()
    press(app, "{keys_to_add(10)}2t1\r", "up to 1 table")
    printed = run_command("club --print").stdout
    expect printed.contains("Table 1  Ana & Beto") and not printed.contains("Table 2")
    expect printed.ends_with("Resting: Elena, Fela, Goyo, Hilda, Iván, Juana\n")

    press(app, "t2\r1aKiko\rLázaro\r\r2g1ny", "Night 2: 0 of 12 here")
    quit(app)
    press(open(), "2", "up to 2 tables")
  })
}

test "undoing a new night brings back the old one, in the file too" with scenarios {
  scenarios.run(main, autostart: false, () => {
    app = open()
    press(app, "{keys_to_add(8)}2g2g\r150\r87\r", "Round 2 of 2: 1 of 2 scored")
    before = read_file("club/club.json") else panic("every change is saved")
    press(app, "1n", "3 games have no score yet.")
    press(app, "y", "Night 2 has begun.")
    expect read_file("club/club.json") != before

    press(app, "u", "Undone: Night 2 has begun.")
    expect screen(app).contains("Night 1: 8 of 8 here") and read_file("club/club.json") == before
  })
}

// The scores screen, the standings and the list for the last round that was started.
fn started_round_in(app: HostProcess) -> (Text, Text, Text?) {
  press(app, "4", "Tonight's standings")
  standings = screen(app)
  press(app, "3", "2 of 2 scored")
  scores = screen(app)
  remove_file("club/tables.txt")
  press(app, "p", "club/tables.txt")
  (scores, standings, read_file("club/tables.txt"))
}

test "a round that started before a lower limit is the same when the club is reopened"
    with scenarios {
  scenarios.run(main, autostart: false, () => {
    app = open()
    press(app, "{keys_to_add(10)}2pg\r150\r87\r\r60\r150\r", "2 of 2 scored")
    before = started_round_in(app)
    press(app, "2t1\r", "up to 1 table")
    quit(app)
    expect started_round_in(open()) == before
  })
}

fn every_screen_in(app: HostProcess) -> List<Text> {
  [
    ("2", "Next: round"),
    ("3", " scored"),
    ("4", "standings"),
    ("5", "Partners"),
    ("1", "Night"),
  ].map(((key, title)) => {
    press(app, key, title)
    screen(app)
  })
}

test "a substitute still has the game when the club is reopened, and the leaver doesn't"
    with scenarios {
  scenarios.run(main, autostart: false, () => {
    app = open()
    press(app, "{keys_to_add(10)}2gs\r{down}\r", "Juana sits in for Ana at table 1.")
    press(app, "\r150\r87\r1{home} ", "Ana is here.")
    before = every_screen_in(app)
    quit(app)

    reopened = open()
    expect every_screen_in(reopened) == before
    press(reopened, "4", "Tonight's standings")
    standings = screen(reopened).words().list().join(" ")
    expect standings.contains("1 Juana 1 1 0 0 66.7% +63.0") and standings.contains("- Ana 0 0 0 0")
  })
}

test "a club that was saved before there were limits opens as it was, with none" with scenarios {
  lineup = "[0,1,2,3,4,5,6,7,8,9]"
  earlier = round_json(lineup, "[[150,0],null]")
  tonight = round_json(lineup, "[[150,87],[60,150]]")
  file = club_json(10, [[earlier]], [tonight], "[8,0,9,4,1,6,2,5,3,7]")
  scenarios.run(main, autostart: false, () => {
    write_file("club/club.json", file)
    expect run_command("club --print").stdout.ends_with("""
      Table 1  Iván & Ana   ____ - ____  Juana & Elena
      Table 2  Beto & Goyo  ____ - ____  Caridad & Fela

      Resting: Dani, Hilda

      """)

    app = open()
    press(app, "2", "Next: round 2")
    expect screen(app).contains("Table 2") and not screen(app).contains("up to")
    (scores, standings, _) = started_round_in(app)
    expect scores.contains("150 - 87") and scores.contains("60 - 150")
    expect standings.contains("+90.0") and standings.contains("+63.0")
    press(app, "4t", "+106.5")
  })
}

test "a second copy can't open the same club" with scenarios {
  scenarios.run(main, autostart: false, () => {
    first = open()
    second = run_command("club")
    expect second.exit_code == 1 and second.stderr.contains("already open")
    press(first, keys_to_add(5), "5 of 5 here")
    press(open("other"), "", "0 of 0 here")
  })
}

test "a score that something else has saved in the club's file isn't overwritten" with scenarios {
  scenarios.run(main, autostart: false, () => {
    app = open()
    press(app, "{keys_to_add(5)}2g", "0 of 1 scored")
    saved = read_file("club/club.json") else panic("every change is saved")
    write_file("club/club.json", saved.replace("[null]", "[[150,87]]"))

    press(app, "1 ", "4 of 5 here")
    expect count_files_containing("[[150,87]]") == 1
    press(app, "3", "Its version is kept in club/replaced-1.json")
    app.type_text("q")
    expect app.wait_for_exit(1s) == 0
    expect app.terminal_output().contains("dominoes: something else changed club.json")
  })
}

test "the screen names a kept copy only once its version has been overwritten" with scenarios {
  scenarios.run(main, autostart: false, () => {
    app = open()
    press(app, keys_to_add(5), "5 of 5 here")

    // A full disk still has room for the copy of an empty file.
    write_file("club/club.json", "")
    set_disk_fault(:full)
    press(app, " ", "NOT SAVED")
    expect read_file("club/replaced-1.json") == "" and not screen(app).contains("is kept in")

    set_disk_fault(:ok)
    press(app, "", "Its version is kept in club/replaced-1.json")
    expect other_files_in_club() == [""]
  })
}

test "quitting saves the scores again if club.json was replaced or deleted" with scenarios {
  scenarios.run(main, autostart: false, () => {
    app = open()
    press(app, "{keys_to_add(8)}2g", "0 of 2 scored")
    older = read_file("club/club.json") else panic("every change is saved")
    press(app, "\r150\r87\r", "1 of 2 scored")
    is_replaced = each(true, false)
    if is_replaced { write_file("club/club.json", older) } else { remove_file("club/club.json") }

    (key, code) = each(("q", 0), ("\x03", 130))
    app.type_text(key)
    expect app.wait_for_exit(1s) == code
    expect read_file("club/club.json") is some(saved) and saved.contains("[150,87]")
    expect read_file("club/replaced-1.json") == if is_replaced { older } else { none }
    expect app.terminal_output().contains("replaced-1.json") == is_replaced
  })
}

test "quitting writes nothing if nothing was changed" with scenarios {
  scenarios.run(main, autostart: false, () => {
    quit(open())
    expect read_file("club/club.json") is none

    write_file("club/club.json", json.encode(club_after(5, 2)))
    app = open()
    press(app, "2p", "club/tables.txt")
    backup = json.encode(club_after(5, 1))
    write_file("club/club.json", backup)
    quit(app)
    expect read_file("club/club.json") == backup and read_file("club/replaced-1.json") is none
  })
}

type Step = change | replace_file | cut_file_short | remove_file | fail_disk(u8) | mend_disk

fn other_files_in_club() -> List<Text> {
  main_host()
    .edit_disk(disk => disk.files.keys())
    .filter(path => path.starts_with("club/") and path != "club/club.json")
    .filter_map(path => read_file(path))
}

test "the program destroys nothing that it didn't write, whatever happens to its file" (
  steps: List<Step>,
) with scenarios {
  scenarios.run(main, autostart: false, () => {
    app = open()
    press(app, keys_to_add(5), "5 of 5 here")

    // `at_risk` leaves out the versions that these steps themselves replace or remove.
    var from_outside = List<Text>(), at_risk = List<Text>()
    for number, step in steps.first_items(12) {
      if step is :replace_file | :cut_file_short | :remove_file {
        at_risk.retain(version => read_file("club/club.json") != version)
      }

      match step {
        :change => app.type_text(" ")
        :replace_file | :cut_file_short => {
          whole = json.encode(club_after(5, number + 1))
          version = if step is :replace_file { whole } else { whole.first_bytes(whole.size - 9) }
          write_file("club/club.json", version)
          from_outside.push(version)
          at_risk.push(version)
        }
        :remove_file => remove_file("club/club.json")
        :fail_disk(after) => set_disk_fault(:error_after(after % 16), optional: true)
        :mend_disk => set_disk_fault(:ok)
      }

      wait(1200ms)
    }

    set_disk_fault(:ok)
    app.type_text("aZoe\r\rq")
    expect app.wait_for_exit(2s) == 0
    expect read_file("club/club.json") is some(saved) and saved.contains("Zoe")

    kept = other_files_in_club()
    expect at_risk.all(version => kept.has(version))
    expect kept.all(version => from_outside.has(version))
  })
}

type Event = score | undo | restore_backup | damage_file | delete_file
type Stop = key_q | ctrl_c | signal(unix.SignalKind)

// These don't end a program.
const harmless_signals: List<unix.SignalKind> = [:winch, :chld, :cont, :tstp]

// Opens a club, and stops the program after these events. If anything was changed, the club must
// then be in its file, or else printed, and no other version may be destroyed or kept in silence.
fn expect_no_loss(events: [Event], stop: Stop, is_disk_full: Bool) {
  var versions: List<Club> = [club_after(5, 1)]
  write_file("club/club.json", json.encode(versions[0]))
  app = open()
  press(app, "3", "0 of 1 scored")

  var is_disturbed = false
  for number, event in events {
    if event is :undo and versions.size == 1 { continue }
    is_disturbed = event is not (:score | :undo)
    match event {
      :score => {
        var scored = copy versions[0]
        scored.set_score(0, 0, [150, u32(number)])
        versions.push(scored)
        press(app, "\r150\r{number}\r", "is scored 150 - {number}.")
      }
      :undo => {
        _ = versions.pop()
        app.type_text("u")
        wait(100ms)
      }
      :restore_backup => write_file("club/club.json", json.encode(club_of(number)))
      :damage_file => write_file("club/club.json", "")
      :delete_file => remove_file("club/club.json")
    }
  }

  (found, copies) = (read_file("club/club.json"), other_files_in_club())
  if is_disk_full { set_disk_fault(:full, optional: true) }
  code: Int = match stop {
    :key_q => {
      app.type_text("q")
      0
    }
    :ctrl_c => {
      app.type_text("\x03")
      130
    }
    :signal(kind) => {
      app.signal(kind)
      128 + kind.number
    }
  }

  must_save = events.has(:score) and is_disturbed
  expect app.wait_for_exit(6s) == if must_save and is_disk_full { 1 } else { code }
  expect has_left_full_screen(app)

  club = json.encode(versions[versions.size - 1])
  if must_save and is_disk_full {
    expect app.terminal_output().contains(club)
  } else if events.has(:score) {
    expect read_file("club/club.json") == "{club}\n"
  }

  if not must_save or is_disk_full { expect read_file("club/club.json") == found }

  // A full disk still has room for the copy of an empty file.
  is_kept = must_save and found is some(other) and (other.is_empty() or not is_disk_full)
  kept = "club/replaced-{copies.size + 1}.json"
  expect app.terminal_output().contains("is kept in {kept}") == is_kept
  if is_kept { expect read_file(kept) == found } else { expect other_files_in_club() == copies }
}

test "however the program stops, the club is saved or printed, whatever became of its file" (
  events: List<Event>,
  is_disk_full: Bool,
) with scenarios {
  stop: Stop = each(:key_q, :ctrl_c, :signal(:term))
  scenarios.run(main, autostart: false, () => {
    expect_no_loss(events.first_items(6), stop, is_disk_full)
  })
}

test "no signal that can be caught loses a score" with scenarios {
  kind = each(
    unix.SignalKind.all.filter(kind => kind.can_be_received and not harmless_signals.has(kind))
  )
  is_disk_full = each(false, true)
  scenarios.run(main, autostart: false, () => {
    expect_no_loss([:score, :restore_backup], :signal(kind), is_disk_full)
  })
}

test "a signal during a slow save loses no score, and keeps no copy" with scenarios {
  scenarios.run(main, autostart: false, () => {
    app = open()
    press(app, "{keys_to_add(5)}2g\r150\r", "Round 1, table 1")
    set_disk_fault(:slow(100ms))
    app.type_text("87\r")
    wait(50ms + 100ms * each(0..4))
    kind: unix.SignalKind = each(:term, :usr1)
    app.signal(kind)
    expect app.wait_for_exit(6s) == 128 + kind.number
    expect read_file("club/club.json") is some(saved) and saved.contains("[150,87]")
    expect other_files_in_club().is_empty()
  })
}

test "a full disk is shown until a save succeeds" with scenarios {
  scenarios.run(main, autostart: false, () => {
    app = open()
    set_disk_fault(:full)
    press(app, keys_to_add(5), "NOT SAVED")
    set_disk_fault(:ok)
    expect becomes_true(2s, () => not screen(app).contains("NOT SAVED"))
    expect read_file("club/club.json") is some(saved) and saved.contains("Elena")
  })
}

test "a club that can't be saved is printed at the end" with scenarios {
  scenarios.run(main, autostart: false, () => {
    app = open()
    set_disk_fault(:full)
    app.type_text("{keys_to_add(5)}q")
    expect app.wait_for_exit(1s) == 1 and app.terminal_output().contains(`"name":"Elena"`)
  })
}

fn remove_folder(name: Str) {
  main_host().edit_disk(disk => {
    disk.files.retain((path, _) => not path.starts_with("{name}/"))
    disk.folders.retain((path, _) => path != name)
  })
}

test "if the club's folder is removed, quitting prints the club and doesn't make it again"
    with scenarios {
  scenarios.run(main, autostart: false, () => {
    app = open()
    press(app, "{keys_to_add(4)}2g\r150\r87\r", "1 of 1 scored")
    saved = read_file("club/club.json") else panic("every change is saved")
    remove_folder("club")
    app.type_text("q")
    expect app.wait_for_exit(1s) == 1

    output = app.terminal_output()
    expect output.contains(saved.trim()) and saved.contains("[150,87]")
    expect output.contains("dominoes: can't save, so copy the line above into club.json")
    expect not main_host().edit_disk(disk => disk.is_folder("club"))
  })
}

test "a file that breaks a rule is refused, and left alone" with scenarios {
  good = json.encode(club_after(5, 1))
  next = `"next":[4,1,2,3,0]`
  bad = each(
    "shopping list",
    good.replace(next, `"next":[4,1,2,3]`),
    good.replace(next, `"next":[4,1,2,3,0,0]`),
    good.replace(next, `"next":[4,1,2,3,0,5]`),
    good.replace(next, `"next":[0,1,2,3,4]`),
    good.replace("[0,1,2,3,4]", "[9,1,2,3,4]"),
    good.replace("[0,1,2,3,4]", "[1,1,2,3,4]"),
    good.replace("[null]", "[]"),
    good.replace("[null]", "[[-1,150]]"),
    good.replace(next, `"limit":0,` + next),
    good.replace(next, `"limit":100,` + next),
    json.encode(club_after(8, 1)).replace("[null,null]", "[null]"),
    json.encode(club_after(8, 1)).replace("[null,null]", `[null,null],"limit":1`),
  )
  expect bad != good

  scenarios.run(main, autostart: false, () => {
    write_file("club/club.json", bad)
    ended = run_command("club")
    expect ended.exit_code == 1 and ended.stderr.contains("can't read the saved club")
    expect read_file("club/club.json") == bad
  })
}

// A file for five players, of whom Elena rests in each of these rounds, and Ana in the next.
fn file_where_elena_rests(earlier_rounds: Size, rounds: Size) -> Text {
  round = round_json("[0,1,2,3,4]", "[null]")
  club_json(5, [List.filled(earlier_rounds, round)], List.filled(rounds, round), "[4,1,2,3,0]")
}

// Opening the club and printing its list both refuse the file, say why and leave it alone.
fn expect_refused(file: Str, reason: Str) {
  write_file("club/club.json", file)
  for command in ["club", "club --print"] {
    ended = run_command(command)
    expect ended.exit_code == 1 and ended.stdout.is_empty() and ended.stderr.contains(reason)
    expect read_file("club/club.json") == file
  }
}

test "a file is refused if someone rested out of turn in any round" with scenarios {
  scenarios.run(main, autostart: false, () => {
    write_file("club/club.json", file_where_elena_rests(1, 1))
    expect run_command("club --print").stdout.contains("Resting: Ana")

    expect_refused(file_where_elena_rests(1, 2), `breaks a rule on "rounds"`)
    expect_refused(file_where_elena_rests(1, 3), `breaks a rule on "rounds"`)
    expect_refused(file_where_elena_rests(2, 1), `breaks a rule on "earlier_nights"`)

    rests_again = file_where_elena_rests(1, 1).replace("[4,1,2,3,0]", "[0,1,2,3,4]")
    expect_refused(rests_again, "saved club: breaks a rule on \"rounds\" and \"next\"\n")
  })
}

test "a file is refused if two names differ only in case and spacing" with scenarios {
  good = file_where_elena_rests(1, 1).replace("Ana", "Ana María")
  twin = each("Ana María", "ana maría", " Ana  María ", "Ana\u{a0}Mari\u{301}a")
  scenarios.run(main, autostart: false, () => {
    write_file("club/club.json", good.replace("Elena", "Ana Maria"))
    expect run_command("club --print").stdout.contains("Ana Maria & Beto")

    expect_refused(good.replace(each("Beto", "Elena"), twin), "two players have the name")
  })
}

test "a saved club opens whatever characters its names have" with scenarios {
  name = each("", " ", `An\u200ba`, `\u001b[2J`, `two\nlines`)
  scenarios.run(main, autostart: false, () => {
    write_file("club/club.json", file_where_elena_rests(1, 1).replace("Beto", name))
    press(open(), "", "5 of 5 here")
  })
}

fn make_folder(name: Str) {
  main_host().edit_disk(disk => { disk.folders[name] = true })
}

test "--print says when a folder has no saved club" with scenarios {
  scenarios.run(main, autostart: false, () => {
    if each(false, true) { make_folder("tusdays") }
    ended = run_command("tusdays --print")
    expect ended.exit_code == 1 and ended.stdout.is_empty()
    expect ended.stderr == "dominoes: no saved club in tusdays\n"
  })
}

type Here = Int where 0 <= it <= 6
type Folder = missing | empty | other_files | damaged_club | saved_club(Here)

fn disk_contents() -> (Map<Text, List<u8>>, Map<Text, Bool>) {
  main_host().edit_disk(disk => (copy disk.files, copy disk.folders))
}

test "--print gives the true reason when it has no list, and changes nothing" (found: Folder)
    with scenarios {
  operand = each("", "tusdays", "clubs/lunes")
  folder = if operand.is_empty() { "domino-club" } else { operand }
  scenarios.run(main, autostart: false, () => {
    // The fake disk would otherwise add these by itself, when the program first looks at it.
    if found is not :missing {
      make_folder("clubs")
      make_folder(folder)
    }

    match found {
      :missing | :empty => {}
      :other_files => write_file("{folder}/replaced-1.json", json.encode(club_of(5)))
      :damaged_club => write_file("{folder}/club.json", "")
      :saved_club(here) => write_file("{folder}/club.json", json.encode(club_of(here)))
    }

    reason: Text? = match found {
      :missing | :empty | :other_files => "no saved club in {folder}\n"
      :damaged_club => "can't read the saved club"
      :saved_club(0..=3) => "a round needs at least four players\n"
      :saved_club(_) => none
    }

    before = disk_contents()
    ended = run_command("{operand} --print")
    expect disk_contents() == before
    if reason is some(words) {
      expect ended.stderr.starts_with("dominoes: {words}")
      expect ended.exit_code == 1 and ended.stdout.is_empty()
    } else {
      expect ended.exit_code == 0 and ended.stderr.is_empty() and ended.stdout.contains("Table 1")
    }
  })
}

test "p writes the table list, and --print prints the same" with scenarios {
  scenarios.run(main, autostart: false, () => {
    app = open()
    press(app, keys_to_add(3), "3 of 3 here")
    too_few = run_command("club --print")
    expect too_few.exit_code == 1 and too_few.stderr.contains("at least four")

    press(app, "aDani\rElena\r\r2p", "club/tables.txt")
    printed = run_command("club --print")
    expect printed.exit_code == 0 and printed.stdout.contains("Table 1  Ana & Beto")
    expect read_file("club/tables.txt") == printed.stdout

    // The round that was printed is no longer the next, but its scores screen still prints it.
    press(app, "g", "has started")
    press(app, "p", "club/tables.txt")
    expect read_file("club/tables.txt") == printed.stdout
    expect run_command("club --print").stdout.contains("round 2")

    set_disk_fault(:full)
    press(app, "2p", "Can't write the list")
  })
}
