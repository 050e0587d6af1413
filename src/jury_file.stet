// The file that keeps the chair's work between runs.
import file_changes { Snapshot }
import ./jury { Jury }
import ./jury_json
import ./plain_file

pub type JuryFile {
  path: Path,
  // What the file held when it was last read or written here, as bytes and as a jury.
  snapshot: Snapshot,
  pub readonly jury: Frozen<Jury>,
  // What the last save was writing, if it failed.
  attempted: List<u8>? = none,
}

// A file that's missing holds an empty jury, and is created at the first change.
pub fn JuryFile.open(path: Path) -> JuryFile {
  snapshot = file_changes.snapshot(path)
  jury = if snapshot.bytes is some(bytes) { jury_json.decode(bytes) } else { Jury.new() }
  JuryFile { path, snapshot, jury: Frozen.of(jury) }
}

// Fails with `changed`, and leaves the file alone, if something else has written to it meanwhile.
pub fn JuryFile.save(edit self, jury: Frozen<Jury>) {
  // A save can fail after it has replaced the file, and that mustn't pass for someone else's
  // change.
  if @attempted is not none and plain_file.read(@path) == @attempted {
    @snapshot.bytes = @attempted
  }

  bytes = jury_json.encode(jury.value).into_bytes()
  @attempted = bytes
  @snapshot.replace_if_unchanged(@path, bytes)
  @snapshot.bytes = @attempted.take()
  @jury = jury
}
