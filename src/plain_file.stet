// Looks at what a save may have left on the disk.
import io

// Returns none if the path is missing, or is something that no save could have made. Reading a pipe
// or a terminal might never end.
pub fn read(path: Path) -> List<u8>? {
  if io.stat(path)?.kind == :file { io.read(path) } else { none }
}
