// Who is auditioning.
import unicode

pub data Candidate { name: Text }

pub type Jury { pub readonly candidates: List<Candidate> = [] }

pub table Refusal  | message: Str {
  blank_name       | "A name can't be blank."
  unprintable_name | "A name can't hold control characters."
  name_taken       | "That name is already on the list."
}

pub fn Jury.new() -> Jury { Jury {} }

pub fn Jury.candidate_names(self) -> List<Text> { @candidates.map(candidate => candidate.name) }

pub fn Jury.add_candidate(edit self, typed: Str) {
  @candidates.push(Candidate { name: checked_name(typed, @candidate_names()) })
}

// Returns the name as it's stored, if a reader could tell it from all of the others.
fn checked_name(typed: Str, others: [Text]) -> Text {
  name = unicode.trim(typed)
  if name.is_empty() { fail Refusal.blank_name }
  if name.chars.any(char => char.is_unsafe_to_print()) { fail Refusal.unprintable_name }

  key = unicode.name_key(name)
  if others.any(other => unicode.name_key(other) == key) { fail Refusal.name_taken }
  name
}
