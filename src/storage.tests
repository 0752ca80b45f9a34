import sim
import system { FakeDisk }
import ./samples { club_after }

with Fs, Disk, FileInfo, FileControl = FakeDisk.new()

test "a save that fails or is cut short leaves the old club or the new one" {
  before = club_after(5, 1)
  var after = copy before
  after.set_score(0, 0, [150, 87])
  io.make_folders("club")
  var first = ClubFile("club")
  first.save(before)

  is_saved = simulate(() => sim.with_crashes(() => {
    // After a crash, the program starts again by reading the club. The disk may fail that too.
    var file = ClubFile("club")
    found = file.load() catch io.Error(_) { return false }
    expect found == before or found == after
    file.save(after) catch _ { return false }
    true
  }))

  Disk.restart(Sim.below(9))  // The power fails.
  var last = ClubFile("club")
  found = last.load()
  expect found == after or (found == before and not is_saved)
}
