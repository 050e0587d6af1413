// How the ranking and the notice are saved. Someone may have edited either one on the disk, or put
// another jury's there.
import io

// What was found in the file. The interface copies its state at every key, so this is shared.
pub type Contents = Frozen<List<u8>>

pub type Refusal = holds_something_else | holds_different_version(Contents)

// Replaces a document of the same kind if it's exactly this text, or is this jury's earlier work,
// or is what the chair has just `approved` replacing. That's compared during the save, since the
// file may have changed while they were deciding.
pub fn save(
  path: Path,
  text: Str,
  approved: Contents?,
  is_same_kind: readonly fn([u8]) -> Bool,
  is_earlier_work: readonly fn([u8]) -> Bool,
) {
  io.update(path, existing => {
    if existing is some(bytes) and not bytes.is_empty() {
      if not is_same_kind(bytes) { fail Refusal.holds_something_else }
      if not (approved?.value == bytes or bytes == text or is_earlier_work(bytes)) {
        fail Refusal.holds_different_version(Frozen.of(copy bytes))
      }
    }

    copy text.bytes
  })
}
