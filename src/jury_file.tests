import system { FakeDisk }
import ./samples { jury_of }

with Fs, Disk, FileInfo, FileControl = FakeDisk.new()

test "wherever the disk drops out during a save, the next one works" {
  var file = JuryFile.open("jury.json")
  file.save(Frozen.of(jury_of("A", 3)))

  // This many calls work, and then a hundred fail.
  Fs.failing_calls = [each(0..60)] + List.filled(100, 0)
  file.save(Frozen.of(jury_of("A B", 3))) catch _ {}
  Fs.failing_calls = []

  file.save(Frozen.of(jury_of("A B C", 3)))
  expect JuryFile.open("jury.json").jury == file.jury
}
