// The file that keeps the chair's work between runs.
import file_changes { Snapshot }
import ./jury { Jury }
import ./jury_json
import ./plain_file

pub type JuryFile {
  path: Path,
  // What the file held when it was last read or written here, as bytes and as a jury.
  snapshot: Snapshot,
  pub readonly jury: Frozen<Jury>,
}

// A file that's missing holds an empty jury, and is created at the first change.
pub fn JuryFile.open(path: Path) -> JuryFile {
  snapshot = file_changes.snapshot(path)
  jury = if snapshot.bytes is some(bytes) { jury_json.decode(bytes) } else { Jury.new() }
  JuryFile { path, snapshot, jury: Frozen.of(jury) }
}

// Fails with `changed`, and leaves the file alone, if something else has written to it meanwhile.
pub fn JuryFile.save(edit self, jury: Frozen<Jury>) {
  bytes = jury_json.encode(jury.value).into_bytes()
  @snapshot.replace_if_unchanged(@path, bytes) catch failure {
    // A save can fail after it has replaced the file. The next one mustn't take that for someone
    // else's change.
    current = plain_file.read(@path) catch _ { fail failure }
    if current == bytes { @snapshot.bytes = bytes }
    fail failure
  }

  @snapshot.bytes = bytes
  @jury = jury
}
