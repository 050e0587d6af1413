// Lemmas for the claims in offers.stet.
part of offers

// Returns how many contenders are above this place.
spec fn ahead_of(jury: Jury, places: [Place], at: Int) -> Int {
  if 0 <= at <= places.size {
    places[..at].count(place => not has_withdrawn(jury, place.candidate))
  } else {
    0
  }
}

// What someone gets depends only on how many contenders are ahead of them.
proof fn prospects_follow_count(jury: Jury, places: [Place], found: Allocation) {
  spec everyone = contenders_in(jury, places)

  require has_no_repeats(places)
  require found.offered.size == min(jury.offers, everyone.size)
  require found.waiting.size == min(jury.waiting_list, everyone.size - found.offered.size)
  require (found.offered + found.waiting).is_prefix_of(everyone)

  claim every candidate: Size {
    prospects(found, candidate) == 0
      or has_place(places, candidate) and not has_withdrawn(jury, candidate)
  }

  claim every at, place in places {
    has_withdrawn(jury, place.candidate)
      or prospects(found, place.candidate)
        == if ahead_of(jury, places, at) < jury.offers {
          2
        } else if ahead_of(jury, places, at) < jury.offers + jury.waiting_list {
          1
        } else {
          0
        }
  }

  contenders_are_in_order(jury, places)
}

pub proof fn contenders_are_in_order(jury: Jury, places: [Place]) {
  require has_no_repeats(places)

  spec everyone = contenders_in(jury, places)
  claim everyone.all_distinct(candidate => candidate)
  claim every candidate: Size {
    everyone.has(candidate) == (has_place(places, candidate) and not has_withdrawn(jury, candidate))
  }

  claim every at, place in places {
    has_withdrawn(jury, place.candidate)
      or everyone.get(ahead_of(jury, places, at)) == place.candidate
  }

  last = places.last() else return
  earlier = places[..places.size - 1]
  contenders_are_in_order(jury, earlier)
  prove contenders_in(jury, earlier).size == ahead_of(jury, places, places.size - 1)
  prove everyone == contenders_in(jury, earlier) + contenders_in(jury, [last])
}
