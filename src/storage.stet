// The club's folder on the disk.
import io
import json
import ./club { Club, names_differ }

pub data SharedName { name: Text }

pub SharedName is Shown {
  fn text(self) -> LogLine { "two players have the name {@name}" }
}

// The file club.json. The lock doesn't stop a backup or an edit by hand from being put in its place
// while the club is open, so this remembers which contents are safe to overwrite.
pub type ClubFile {
  folder: Path,
  // What was last read or written. After a save that failed, the file may have the old or the new.
  known: List<List<u8>> = [],
  // The latest copy of a version that something else had put there.
  pub readonly kept_copy: Path? = none,
}

pub fn ClubFile.new(folder: Path) -> ClubFile { ClubFile { folder } }

fn ClubFile.read(self) -> List<u8>? {
  io.read("{@folder}/club.json") catch io.Error { reason: :missing, .. } { none }
}

// It's none if no club has been saved here. One that breaks the club's rules, as it might after an
// edit by hand, is refused.
pub fn ClubFile.load(edit self) -> Club? {
  claim if succeeds and result is some(loaded) { names_differ(loaded.players) }

  saved = try @read()
  club = json.decode_saved<Club>(saved)
  if club.find_namesake() is some(player) { fail SharedName { name: club.name(player) } }
  @known = [saved]
  club
}

// It's false if the file is missing, can't be read or has been changed by something else.
pub fn ClubFile.is_as_left(self) -> Bool {
  found = @read() catch _ { return false }
  found is some(contents) and @known.has(contents)
}

// If something else has changed the file, its version is first copied to a file beside it.
pub fn ClubFile.save(edit self, club: Club) {
  if @read() is some(found) {
    if not @known.has(found) { @kept_copy = keep_copy(@folder, found) }
    @known = [found]
  }

  contents = (json.encode(club) + "\n").into_bytes()
  @known.push_unique(contents)
  io.save("{@folder}/club.json", contents)
  @known = [contents]
}

// Returns the file that it wrote, which has the first number that's free.
fn keep_copy(folder: Path, contents: [u8]) -> Path {
  var number = 0
  loop {
    number += 1
    file: Path = "{folder}/replaced-{number}.json"
    io.save_new(file, contents) catch io.Error { reason: :exists, .. } { continue }
    return file
  }
}

// Returns the file that it wrote.
pub fn save_sheet(folder: Path, text: Str) -> Path {
  file: Path = "{folder}/tables.txt"
  io.save(file, text)
  file
}

// Makes the folder if it's new, and keeps out another copy of the program, whose saves would
// overwrite this one's.
pub fn lock(folder: Path) -> io.Lock {
  io.make_folders(folder)
  io.lock("{folder}/", wait: 0s)
}
