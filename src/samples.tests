// Lanes and juries for tests, written with a letter for each candidate.
import ./jury { Jury }
import ./jury_json
import ./lane { Lane }

pub const sample_jury: [u8] = embed "../examples/piano.json"

// "AB C" ties A with B, and puts C below them. The judge abstains on any letters after a slash.
pub fn lane_of(picture: Str) -> Lane {
  var lane = Lane.new("Judge")
  (ranked, left_out) = picture.cut('/')
  for group in ranked.words() {
    for at, letter in group.bytes {
      lane.apply(Size(letter - 'A'), if at == 0 { :to_bottom } else { :tie })
    }
  }

  for letter in (left_out else "").bytes { lane.apply(Size(letter - 'A'), :abstain) }
  lane
}

pub fn letters(candidates: [Size]) -> Text {
  candidates.map(candidate => "{Char(u8(candidate) + 'A')}").join("")
}

pub fn picture_of(lane: Lane) -> Text { lane.groups().map(group => letters(group)).join(" ") }

// Lanes are separated by commas.
pub fn lanes_of(pictures: Str) -> List<Lane> {
  pictures.split(',').map(picture => lane_of(picture))
}

pub const candidate_names: List<Text> = ["Ada", "Ben", "Cleo", "Dev", "Eva", "Finn", "Gus", "Hana"]

// The candidates' names begin with their letters, and the judges are Judge 1, Judge 2 and so on.
pub fn jury_with(lanes: [Lane], candidate_count: Size) -> Jury {
  var jury = Jury.new()
  for name in candidate_names[..candidate_count] { jury.add_candidate(name) }
  jury.fix_order()
  for judge, lane in lanes {
    jury.add_judge("Judge {judge + 1}")
    for group in lane.groups() {
      for at, candidate in group {
        jury.arrange(judge, candidate, if at == 0 { :to_bottom } else { :tie })
      }
    }

    for candidate in lane.candidates_with(:abstained, candidate_count) {
      jury.arrange(judge, candidate, :abstain)
    }
  }

  jury
}

pub fn jury_of(pictures: Str, candidate_count: Size) -> Jury {
  jury_with(lanes_of(pictures), candidate_count)
}

// Returns the sample, with 2 offers and a waiting list of 2.
pub fn sample_with_offers() -> Jury {
  var jury = jury_json.decode(sample_jury)
  jury.set_offers(2)
  jury.set_waiting_list(2)
  jury
}
