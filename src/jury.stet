// Who is auditioning, who is judging, and what each judge said.
import random
import unicode
import ./lane { Lane, Move }

pub data Candidate {
  name: Text,
  // The name that they have in the tie-break order. Once that's fixed, renaming leaves this alone.
  fixed_name: Text,
  // A late candidate was added after the order was fixed.
  is_late: Bool = false,
  // Someone who has withdrawn is still counted and ranked, but gets no offer.
  is_withdrawn: Bool = false,
}

pub fn Candidate.is_renamed(self) -> Bool { @name != @fixed_name }

// How many may be offered a place, or put on the waiting list.
pub type Quota = Size where it <= 999

pub type Jury {
  // This is the tie-break order, and lanes refer to candidates by their positions in it.
  pub readonly candidates: List<Candidate> = [],
  pub readonly lanes: List<Lane> = [],
  pub readonly is_order_fixed: Bool = false,
  pub readonly offers: Quota = 0,
  pub readonly waiting_list: Quota = 0,
}
  // No lane has anything in it until the tie-break order is fixed.
  claim @is_order_fixed or every lane in @lanes { lane.standings.is_empty() }

  // Until then, nobody counts as late, as renamed or as withdrawn.
  claim @is_order_fixed or every entry in @candidates {
    not entry.is_late and not entry.is_renamed() and not entry.is_withdrawn
  }

  // No name, whether current or fixed, belongs to two candidates. So none can move in the order.
  claim every i in 0..@candidates.size, j in 0..@candidates.size {
    i == j or can_tell_apart(@candidates[i], @candidates[j])
  }

  // Late candidates come after all of the others.
  claim every i in 0..@candidates.size, j in 0..i {
    @candidates[i].is_late or not @candidates[j].is_late
  }

  claim every method { keeps_order(old self, self) }

  // Only a correction or a withdrawal changes an entry in a fixed order. Each claims what it keeps.
  claim every method except [rename_candidate, toggle_withdrawal] {
    if old @is_order_fixed { (old @candidates).is_prefix_of(@candidates) }
  }

  // Editing the roster changes nothing that a judge has said.
  claim every method except [arrange, remove_judge] {
    old @lanes.size <= @lanes.size
      and every judge, lane in old @lanes { @lanes[judge].standings == lane.standings }
  }

// Says that an order that was fixed still is, and is as it was, though late candidates may have
// joined its end.
pub spec fn keeps_order(before: Jury, after: Jury) -> Bool {
  if not before.is_order_fixed { return true }
  after.is_order_fixed
    and before.candidates.size <= after.candidates.size
    and every at, entry in after.candidates {
      if at < before.candidates.size {
        entry.fixed_name == before.candidates[at].fixed_name
          and entry.is_late == before.candidates[at].is_late
      } else {
        entry.is_late
      }
    }
}

// Says that no judge ranks someone whom they abstained on before. Removing a judge renumbers the
// lanes, so that has its own claim, that the others are as they were.
pub spec fn ranks_no_own_student(before: Jury, after: Jury) -> Bool {
  after.lanes.size < before.lanes.size or every judge, lane in before.lanes, candidate: Size {
    if lane.standing(candidate) is :abstained { not after.lanes[judge].is_ranked(candidate) }
  }
}

spec fn can_tell_apart(a: Candidate, b: Candidate) -> Bool {
  name_key(a.name) != name_key(b.name)
    and name_key(a.name) != name_key(b.fixed_name)
    and name_key(a.fixed_name) != name_key(b.fixed_name)
}

pub table Refusal  | message: Str {
  blank_name       | "A name can't be blank."
  unprintable_name | "A name can't hold control characters."
  name_taken       | "That name is already on the list."
  name_reserved    | "Another candidate has that name in the fixed tie-break order."
  order_fixed      | "The tie-break order is fixed, so it can't be changed."
  order_not_fixed  | "The tie-break order has to be fixed before a lane is filled in."
  too_early        | "Nobody can withdraw until the tie-break order is fixed."
}

pub fn Jury.new() -> Jury { Jury {} }

pub fn Jury.candidate_names(self) -> List<Text> { @candidates.map(candidate => candidate.name) }

pub fn Jury.judge_names(self) -> List<Text> { @lanes.map(lane => lane.judge) }

pub fn Jury.name(self, candidate: Size) -> Str { @candidates[candidate].name }

pub fn Jury.names(self, candidates: [Size]) -> List<Text> {
  candidates.map(candidate => @candidates[candidate].name)
}

pub fn Jury.is_withdrawn(self, candidate: Size) -> Bool { @candidates[candidate].is_withdrawn }

// Returns the names of the judges who have neither ranked nor abstained on some candidate who
// hasn't withdrawn.
pub fn Jury.unfinished_judges(self) -> List<Text> {
  @lanes
    .filter(lane => {
      lane.candidates_with(:unplaced, @candidates.size).any(waiting => not @is_withdrawn(waiting))
    })
    .map(lane => lane.judge)
}

pub fn Jury.add_candidate(edit self, typed: Str) {
  name = checked_candidate_name(typed, @candidates)
  @candidates.push(Candidate { name, fixed_name: name, is_late: @is_order_fixed })
}

pub fn Jury.rename_candidate(edit self, candidate: Size, typed: Str) {
  // Nobody else is touched.
  claim @candidates.size == old @candidates.size
  claim every at, entry in @candidates { at == candidate or entry == (old @candidates)[at] }

  // A withdrawal outlasts a change of name.
  claim every at, entry in @candidates { entry.is_withdrawn == (old @candidates)[at].is_withdrawn }

  var others = copy @candidates
  others.remove(candidate)
  name = checked_candidate_name(typed, others)
  if not @is_order_fixed { @candidates[candidate].fixed_name = name }
  @candidates[candidate].name = name
}

// Withdraws a candidate, or reinstates one who has withdrawn.
pub fn Jury.toggle_withdrawal(edit self, candidate: Size) {
  claim succeeds == @is_order_fixed
  claim if succeeds { differ_in_withdrawal(old self, self, candidate) } else { self == old self }

  if not @is_order_fixed { fail Refusal.too_early }
  @candidates[candidate].is_withdrawn = not @is_withdrawn(candidate)
}

// Says that the juries disagree on whether this candidate has withdrawn, and on nothing else.
pub spec fn differ_in_withdrawal(before: Jury, after: Jury, candidate: Size) -> Bool {
  after.lanes == before.lanes
    and after.is_order_fixed == before.is_order_fixed
    and after.offers == before.offers
    and after.waiting_list == before.waiting_list
    and after.candidates.size == before.candidates.size
    and every at, entry in before.candidates {
      after.candidates[at]
        == Candidate { ..entry, is_withdrawn: entry.is_withdrawn != (at == candidate) }
    }
}

pub fn Jury.remove_candidate(edit self, candidate: Size) {
  if @is_order_fixed { fail Refusal.order_fixed }
  @candidates.remove(candidate)
}

pub fn Jury.swap_candidates(edit self, a: Size, b: Size) {
  if @is_order_fixed { fail Refusal.order_fixed }
  @candidates.swap(a, b)
}

pub fn Jury.draw_lots(edit self, edit rng: random.Rng) {
  if @is_order_fixed { fail Refusal.order_fixed }

  // Names that all differ still do in any order.
  prove @candidates.all_distinct(entry => name_key(entry.name))
  rng.shuffle(edit @candidates)
}

pub fn Jury.fix_order(edit self) {
  // What's fixed is the order that the chair was looking at.
  claim @is_order_fixed and @candidates == old @candidates

  @is_order_fixed = true
}

pub fn Jury.set_offers(edit self, count: Quota) { @offers = count }

pub fn Jury.set_waiting_list(edit self, length: Quota) { @waiting_list = length }

pub fn Jury.add_judge(edit self, typed: Str) {
  // A new judge hasn't said anything yet.
  claim every lane in @lanes[old @lanes.size..] { lane.standings.is_empty() }

  @lanes.push(Lane.new(checked_name(typed, @judge_names())))
}

pub fn Jury.rename_judge(edit self, judge: Size, typed: Str) {
  // No other lane gets a new name.
  claim @lanes.size == old @lanes.size
  claim every at, lane in @lanes { at == judge or lane == (old @lanes)[at] }

  var others = @judge_names()
  others.remove(judge)
  @lanes[judge].judge = checked_name(typed, others)
}

pub fn Jury.remove_judge(edit self, judge: Size) {
  claim @lanes == (old @lanes).without(judge)

  @lanes.remove(judge)
}

pub fn Jury.arrange(edit self, judge: Size, candidate: Size, move: Move) {
  require judge < @lanes.size and candidate < @candidates.size

  // No other lane changes, and nor does what this judge said about anyone else.
  claim @lanes.size == old @lanes.size
  claim every other in 0..@lanes.size { other == judge or @lanes[other] == (old @lanes)[other] }
  claim lane.agree_except_on(@lanes[judge], (old @lanes)[judge], candidate)

  // Once the order is fixed this never fails, though a move that the lane refuses does nothing.
  // An abstention is always recorded.
  claim succeeds == @is_order_fixed
  claim if succeeds and move is :abstain { @lanes[judge].standing(candidate) is :abstained }

  if not @is_order_fixed { fail Refusal.order_not_fixed }
  @lanes[judge].apply(candidate, move)
}

// Taking over someone's fixed name would move that name to another spot in the tie-break order.
fn checked_candidate_name(typed: Str, others: [Candidate]) -> Text {
  name = checked_name(typed, others.map(other => other.name))
  key = name_key(name)
  if others.any(other => name_key(other.fixed_name) == key) { fail Refusal.name_reserved }
  name
}

// Returns the name as it's stored, if a reader could tell it from all of the others.
fn checked_name(typed: Str, others: [Text]) -> Text {
  name = unicode.trim(typed)
  if name.chars.any(char => char.is_unsafe_to_print()) { fail Refusal.unprintable_name }

  key = name_key(name)
  if key.is_empty() { fail Refusal.blank_name }
  if others.any(other => name_key(other) == key) { fail Refusal.name_taken }
  name
}

// Two names have one key if they differ only in case, in the width of their spaces, in invisible
// characters or in how an accent was typed.
pub fn name_key(name: Str) -> Text {
  var visible = ""
  for char in name.chars {
    if not unicode.is_default_ignorable(char) { visible.push_char(char) }
  }

  unicode.name_key(unicode.words(visible).join(" "))
}
