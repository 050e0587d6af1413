// A jury as it's saved. The file uses names, so that a person can read it and prepare it by hand.
import json { Json }
import ./jury { Jury, Quota, Refusal, name_key }
import ./lane { Move }

data Saved {
  // The fixed names, in the tie-break order, which goes on with the late candidates.
  candidates: List<Text>,
  late_candidates: List<Text> = [],
  is_order_fixed: Bool,
  // `withdrawn` and the lanes use the new names.
  renamed: List<Renaming> = [],
  withdrawn: List<Text> = [],
  offers: Quota = 0,
  waiting_list: Quota = 0,
  judges: List<SavedLane>,
}

data Renaming { from: Text, to: Text }

// `ranking` goes from best to worst, with those who are tied in one group.
data SavedLane { name: Text, ranking: List<List<Text>> = [], abstains_on: List<Text> = [] }

Saved is Json { is_saved = true }

pub data Invalid { reason: Text }

pub fn encode(jury: Jury) -> Text {
  saved = Saved {
    candidates: jury.candidates.filter(entry => not entry.is_late).map(entry => entry.fixed_name),
    late_candidates: jury.candidates.filter(entry => entry.is_late).map(entry => entry.fixed_name),
    is_order_fixed: jury.is_order_fixed,
    renamed: jury.candidates
      .filter(entry => entry.is_renamed())
      .map(entry => Renaming { from: entry.fixed_name, to: entry.name }),
    withdrawn: jury.candidates.filter(entry => entry.is_withdrawn).map(entry => entry.name),
    offers: jury.offers,
    waiting_list: jury.waiting_list,
    judges: jury.lanes.map(lane => SavedLane {
      name: lane.judge,
      ranking: lane.groups().map(group => jury.names(group)),
      abstains_on: jury.names(lane.candidates_with(:abstained, jury.candidates.size)),
    }),
  }

  json.pretty(json.encode(saved)) + "\n"
}

// Everything is entered again as the chair would enter it, so a file has to meet the same rules.
pub fn decode(bytes: [u8]) -> Jury {
  saved = json.decode_saved<Saved>(bytes) catch e { fail Invalid { reason: "{e}" } }
  if not saved.is_order_fixed and not saved.late_candidates.is_empty() {
    fail Invalid { reason: "there are late candidates, but the tie-break order isn't fixed" }
  }

  var jury = Jury.new()
  jury.set_offers(saved.offers)
  jury.set_waiting_list(saved.waiting_list)
  for name in saved.candidates {
    jury.add_candidate(name) catch e { fail refused(name, e) }
  }

  if saved.is_order_fixed { jury.fix_order() }
  for name in saved.late_candidates {
    jury.add_candidate(name) catch e { fail refused(name, e) }
  }

  for renaming in saved.renamed { rename(edit jury, renaming) }

  keys = jury.candidates.map(entry => name_key(entry.name))
  for name in saved.withdrawn { withdraw(edit jury, keys, name) }

  for judge, lane in saved.judges {
    jury.add_judge(lane.name) catch e { fail refused(lane.name, e) }
    for group in lane.ranking {
      for at, name in group {
        enter(edit jury, keys, judge, name, if at == 0 { :to_bottom } else { :tie })
      }
    }

    for name in lane.abstains_on { enter(edit jury, keys, judge, name, :abstain) }
  }

  jury
}

fn rename(edit jury: Jury, renaming: Renaming) {
  key = name_key(renaming.from)
  candidate = jury.candidates.find_where(entry => name_key(entry.fixed_name) == key)
    else fail Invalid { reason: "{json.quote(renaming.from)} is renamed, but isn't a candidate" }

  jury.rename_candidate(candidate, renaming.to) catch e { fail refused(renaming.to, e) }
}

// Here and below, `keys` has the key of each candidate's name.
fn withdraw(edit jury: Jury, keys: [Text], name: Str) {
  candidate = keys.find(name_key(name))
    else fail Invalid { reason: "{json.quote(name)} is withdrawn, but isn't a candidate" }

  if jury.is_withdrawn(candidate) {
    fail Invalid { reason: "{json.quote(name)} is withdrawn twice" }
  }

  jury.toggle_withdrawal(candidate) catch e { fail refused(name, e) }
}

fn enter(edit jury: Jury, keys: [Text], judge: Size, name: Str, move: Move) {
  judge_name = jury.lanes[judge].judge
  candidate = keys.find(name_key(name)) else fail Invalid {
    reason: "the lane of {judge_name} has {json.quote(name)}, who isn't a candidate",
  }

  if jury.lanes[judge].standing(candidate) is not :unplaced {
    fail Invalid { reason: "the lane of {judge_name} has {json.quote(name)} twice" }
  }

  jury.arrange(judge, candidate, move) catch e { fail refused(judge_name, e) }
}

fn refused(name: Str, refusal: Refusal) -> Invalid {
  Invalid { reason: "{json.quote(name)}: {refusal.message}" }
}
