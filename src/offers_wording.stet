// Puts the offers into words, for the Offers screen and the report.
import ./jury { Jury }
import ./offers
import ./ranking { Ranking }
import ./wording

// The lines say how far the offers can be relied on, and go ahead of the groups.
pub data OffersWording { lines: List<Text> = [], groups: List<Group> = [] }

pub data Group { title: Text, entries: List<Entry> }

// `place` is a position in the ranking's places, and `text` is the name with any note.
pub data Entry { candidate: Size, place: Size?, text: Text }

pub fn OffersWording.new(jury: Jury, ranking: Ranking) -> OffersWording {
  OffersWording { lines: summary(jury, ranking), groups: groups(jury, ranking) }
}

fn summary(jury: Jury, ranking: Ranking) -> List<Text> {
  if ranking.places.is_empty() { return [wording.nobody_ranked] }

  var lines = List<Text>()
  if wording.provisional(jury) is some(line) { lines.push(line) }

  names = jury.names(offers.borderline(jury, ranking))
  if names.is_empty() {
    lines.push("Every tie-break order gives these offers.")
  } else {
    lines.push("The tie-break order may have decided the offers among {wording.list(names)}.")
  }

  lines
}

fn groups(jury: Jury, ranking: Ranking) -> List<Group> {
  found = offers.allocate(jury, ranking)
  all_groups: List<Group> = [
    limited_group(jury, ranking, "Offered", found.offered, jury.offers),
    limited_group(jury, ranking, "Waiting list", found.waiting, jury.waiting_list),
    group(jury, ranking, "Not offered", found.not_offered),
    group(jury, ranking, "Withdrawn", found.withdrawn),
  ]

  all_groups.filter(each_group => not each_group.entries.is_empty())
}

fn group(jury: Jury, ranking: Ranking, title: Str, members: [Size]) -> Group {
  entries = members.map(candidate => Entry {
    candidate,
    place: ranking.place_of(candidate),
    text: jury.name(candidate),
  })

  Group { title, entries }
}

// Those who may be admitted get a note if no more than half of the judges ranked them.
fn limited_group(jury: Jury, ranking: Ranking, title: Str, members: [Size], limit: Size) -> Group {
  // The proof that the notice agrees with the Offers screen (in notice.stet) relies on these.
  claim result.title.starts_with(title)
  claim result.entries.size == members.size
  claim every at, entry in result.entries { entry.candidate == members[at] }

  var noted = group(jury, ranking, "{title} ({members.size} of {limit})", members)
  for edit entry in noted.entries {
    ranked_by = jury.lanes.count(lane => lane.is_ranked(entry.candidate))
    if 2 * ranked_by <= jury.lanes.size {
      entry.text += " (ranked by {ranked_by} of {jury.lanes.size} judges)"
    }
  }

  noted
}
