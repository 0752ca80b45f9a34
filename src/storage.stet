// The club's folder on the disk.
import io
import json
import ./club { Club, names_differ }

pub data SharedName { name: Text }

pub SharedName is Shown {
  fn text(self) -> LogLine { "two players have the name {@name}" }
}

// A club that has never been saved is empty. One that breaks the club's rules, as it might after an
// edit by hand, is refused.
pub fn load(folder: Path) -> Club {
  claim if succeeds { names_differ(result.players) }

  saved = io.read("{folder}/club.json") catch io.Error { reason: :missing, .. } {
    return Club.new()
  }

  club = json.decode_saved<Club>(saved)
  if club.find_namesake() is some(player) { fail SharedName { name: club.name(player) } }
  club
}

pub fn save(folder: Path, club: Club) { io.save("{folder}/club.json", json.encode(club) + "\n") }

// Returns the file that it wrote.
pub fn save_sheet(folder: Path, text: Str) -> Path {
  file: Path = "{folder}/tables.txt"
  io.save(file, text)
  file
}

// Makes the folder if it's new, and keeps out another copy of the program, whose saves would
// overwrite this one's.
pub fn lock(folder: Path) -> io.Lock {
  io.make_folders(folder)
  io.lock("{folder}/", wait: 0s)
}
