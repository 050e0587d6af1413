// Lanes for tests, written with a letter for each candidate.
import ./lane { Lane }

// "AB C" ties A with B, and puts C below them. The judge abstains on any letters after a slash.
pub fn lane_of(picture: Str) -> Lane {
  var lane = Lane.new("Judge")
  (ranked, left_out) = picture.cut('/')
  for group in ranked.words() {
    for at, letter in group.bytes {
      lane.apply(Size(letter - 'A'), if at == 0 { :to_bottom } else { :tie })
    }
  }

  for letter in (left_out else "").bytes { lane.apply(Size(letter - 'A'), :abstain) }
  lane
}

pub fn letters(candidates: [Size]) -> Text {
  candidates.map(candidate => "{Char(u8(candidate) + 'A')}").join("")
}

pub fn picture_of(lane: Lane) -> Text { lane.groups().map(group => letters(group)).join(" ") }

// Lanes are separated by commas.
pub fn lanes_of(pictures: Str) -> List<Lane> {
  pictures.split(',').map(picture => lane_of(picture))
}
