import io
import random
import system { FakeDisk }
import ./samples { jury_of }

with Fs, Disk, FileInfo, FileControl = FakeDisk.new()

test "wherever the disk drops out during a save, the next one works" {
  var file = JuryFile.open("jury.json")
  file.save(Frozen.of(jury_of("A", 3)))

  // This many calls work, and then a hundred fail.
  Fs.failing_calls = [each(0..60)] + List.filled(100, 0)
  file.save(Frozen.of(jury_of("A B", 3))) catch _ {}
  Fs.failing_calls = []

  file.save(Frozen.of(jury_of("A B C", 3)))
  expect JuryFile.open("jury.json").jury == file.jury
}

test "after any failures, a save works exactly if nothing else has changed the file" (
  seed: u32,
  is_changed: Bool,
) {
  var rng = random.new(seed), file = JuryFile.open("jury.json"), jury = Jury.new()
  for round in 0..rng.below(40) {
    if rng.below(3) > 0 { jury.add_candidate("Player {round}") }
    Fs.failing_calls = [Int(rng.below(35))] + List.filled(rng.below(20), 0)
    file.save(Frozen.of(jury)) catch _ {}
  }

  Fs.failing_calls = []
  jury.add_judge("Ito")
  if is_changed {
    io.save("jury.json", "theirs")
    for _ in 0..2 {
      expect file.save(Frozen.of(jury)) fails io.Error { reason: :changed, .. }
    }

    expect io.read_text("jury.json") == "theirs"
  } else {
    file.save(Frozen.of(jury))
    expect JuryFile.open("jury.json").jury.value == jury
  }
}
