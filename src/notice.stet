// The short notice of the results, for posting.
import ./jury { Jury }
import ./offers { contenders_in }
import ./offers_wording { Group, OffersWording }
import ./ranking { Ranking }

// The text is written from these names alone, so it has nothing else to give away.
pub type Notice { pub readonly offered: List<Text>, pub readonly waiting: List<Text> }

pub table Refusal | message: Str {
  provisional     | "the ranking is provisional."
  nobody_to_name  | "nobody is offered a place or waiting."
}

const title = "AUDITION RESULTS"

pub fn Notice.new(jury: Jury, ranking: Ranking) -> Notice {
  spec everyone = contenders_in(jury, ranking.places)
  claim succeeds
    == (jury.unfinished_judges().is_empty()
      and min(jury.offers + jury.waiting_list, everyone.size) > 0)

  // It has the current names of the first contenders, in ranking order, and no others.
  claim if succeeds {
    result.offered.size == min(jury.offers, everyone.size)
      and result.waiting.size == min(jury.waiting_list, everyone.size - result.offered.size)
      and every at, name in result.offered + result.waiting {
        name == jury.candidates[everyone[at]].name
      }
  }

  // Nobody who has withdrawn is posted as having a chance of a place.
  claim if succeeds {
    every entry in jury.candidates {
      not (entry.is_withdrawn and (result.offered + result.waiting).has(entry.name))
    }
  }

  if not jury.unfinished_judges().is_empty() { fail Refusal.provisional }

  found = offers.allocate(jury, ranking)
  if found.offered.is_empty() and found.waiting.is_empty() { fail Refusal.nobody_to_name }
  Notice { offered: jury.names(found.offered), waiting: jury.names(found.waiting) }
}

spec fn has_names(group: Group, jury: Jury, names: [Text]) -> Bool {
  group.entries.size == names.size and every at, entry in group.entries {
    entry.candidate < jury.candidates.size and jury.candidates[entry.candidate].name == names[at]
  }
}

// The Offers screen begins with the notice's groups, and its others are for those who get nothing.
pub proof fn agrees_with_offers_screen(jury: Jury, ranking: Ranking) {
  claim if Notice.new(jury, ranking) returns posted {
    if OffersWording.new(jury, ranking) returns shown { groups_agree(shown.groups, jury, posted) }
  }
}

spec fn groups_agree(groups: [Group], jury: Jury, posted: Notice) -> Bool {
  first_waiting = min(posted.offered.size, 1)
  first_other = first_waiting + min(posted.waiting.size, 1)
  first_other <= groups.size and every at, group in groups {
    if at < first_waiting {
      group.title.starts_with("Offered") and has_names(group, jury, posted.offered)
    } else if at < first_other {
      group.title.starts_with("Waiting list") and has_names(group, jury, posted.waiting)
    } else {
      group.title == "Not offered" or group.title == "Withdrawn"
    }
  }
}

pub fn Notice.as_text(self) -> Text {
  var text = "{title}\n"
  if not @offered.is_empty() { text += "\nOffered a place\n" }
  for name in @offered { text += "  {name}\n" }
  if not @waiting.is_empty() { text += "\nWaiting list\n" }
  for at, name in @waiting { text += "  {at + 1}. {name}\n" }
  text
}

// This goes by the first line alone. An editor may have added a byte-order mark or a CR to it.
pub fn is_notice(bytes: [u8]) -> Bool {
  (first_line, _) = bytes.cut('\n')
  first_line.utf8()?.trim_prefix("\u{feff}").trim_suffix("\r") == title
}
