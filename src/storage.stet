// The club's folder on the disk.
import io
import json
import ./club { Club }
import ./names { find_namesake, names_differ }

pub data SharedName { name: Text }

pub SharedName is Shown {
  fn text(self) -> LogLine { "two players have the name {@name}" }
}

// What the screen warns of.
pub data SaveWarnings {
  // Why the last save failed, until one succeeds.
  problem: Text? = none,
  // Where a version that something else wrote was kept, the last time that a save overwrote one.
  kept_copy: Path? = none,
}

// The file club.json, and all that's known about what has been saved in it.
pub type ClubFile {
  folder: Path,
  // The club as it was last loaded or saved.
  saved: Club = Club.new(),
  // Whether there has been anything to save, even a change that was then undone.
  has_changed_since_opening: Bool = false,
  // The contents that are safe to overwrite, since the lock doesn't keep out a backup or an edit by
  // hand. After a save that failed, the file may have the old ones or the new.
  known: List<List<u8>> = [],
  // A copy that was made for a save which hasn't succeeded yet.
  pending_copy: Path? = none,
  pub readonly warnings: SaveWarnings = SaveWarnings {},
}

pub fn ClubFile.new(folder: Path) -> ClubFile { ClubFile { folder } }

fn ClubFile.read(self) -> List<u8>? {
  io.read("{@folder}/club.json") catch io.Error { reason: :missing, .. } { none }
}

// It's none if no club has been saved here. One that breaks the club's rules, as it might after an
// edit by hand, is refused.
pub fn ClubFile.load(edit self) -> Club? {
  claim if succeeds and result is some(loaded) { names_differ(loaded.players) }

  contents = try @read()
  club = json.decode_saved<Club>(contents)
  if find_namesake(club.players) is some(player) { fail SharedName { name: club.name(player) } }
  @known = [contents]
  @saved = club
  club
}

// It's false if the file is missing, can't be read or has been changed by something else.
fn ClubFile.is_as_left(self) -> Bool {
  found = @read() catch _ { return false }
  found is some(contents) and @known.has(contents)
}

pub fn ClubFile.needs_save(self, club: Club) -> Bool {
  @warnings.problem is not none or club != @saved
}

// A club that has been changed is also saved again if its file has been replaced or removed.
pub fn ClubFile.needs_save_at_exit(self, club: Club) -> Bool {
  @needs_save(club) or (@has_changed_since_opening and not @is_as_left())
}

// The latest copy of a version that something else wrote, whether or not it was then overwritten.
pub fn ClubFile.latest_copy(self) -> Path? { @pending_copy else @warnings.kept_copy }

pub fn ClubFile.save(edit self, club: Club) {
  @has_changed_since_opening = true
  @write(club) catch e {
    @warnings.problem = "{e}"
    fail e
  }

  @saved = club
  @warnings.problem = none
  if @pending_copy.take() is some(kept) { @warnings.kept_copy = kept }
}

// If something else has changed the file, its version is first copied to a file beside it.
fn ClubFile.write(edit self, club: Club) {
  if @read() is some(found) {
    if not @known.has(found) { @pending_copy = keep_copy(@folder, found) }
    @known = [found]
  }

  contents = (json.encode(club) + "\n").into_bytes()
  @known.push_unique(contents)
  io.save("{@folder}/club.json", contents)
  @known = [contents]
}

// Returns the file that it wrote, which has the first number that's free.
fn keep_copy(folder: Path, contents: [u8]) -> Path {
  var number = 0
  loop {
    number += 1
    file: Path = "{folder}/replaced-{number}.json"
    io.save_new(file, contents) catch io.Error { reason: :exists, .. } { continue }
    return file
  }
}

// Returns the file that it wrote.
pub fn save_sheet(folder: Path, text: Str) -> Path {
  file: Path = "{folder}/tables.txt"
  io.save(file, text)
  file
}

// Makes the folder if it's new, and keeps out another copy of the program, whose saves would
// overwrite this one's.
pub fn lock(folder: Path) -> io.Lock {
  io.make_folders(folder)
  io.lock("{folder}/", wait: 0s)
}
