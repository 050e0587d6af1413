// Tries the whole interface with keys in any order.
import random
import ./jury { Jury }
import ./jury_json
import ./ranking { rank }
import ./report
import ./samples { jury_of, sample_with_offers }
import ./screens/chair { Chair }

const any_keys: List<Text> = [
  "1", "2", "2", "3", "4", "5", "h", "j", "j", "k", "l", "J", "K", "\r", "\r", "=", "x", "u", "d",
  "n", "p", "\x7f", "\x1b", "\x1b[5~", "\x1b[6~", "fy", "aZed\r\x1b", "aYan\r\x1b", "a", "r", "6",
  "6x", "6o2\r", "6w1\r", "o",
]

test "no keys cause a panic, change a fixed order, or make a jury that can't be read back" (
  seed: u32,
  starts_empty: Bool,
) {
  var rng = random.new(seed)
  var chair = Chair.new(if starts_empty { Jury.new() } else { jury_of("A B C, B C A/D, CA B", 4) })
  for _ in 0..40 {
    before = copy chair.app.jury()
    _ = chair.press(any_keys[rng.below(any_keys.size)])

    after = chair.app.jury()
    if before.is_order_fixed {
      expect after.is_order_fixed

      // A name may be corrected, or a late one undone, but none may move.
      for at, name in before.candidate_names() {
        expect after.candidate_names().find(name) is none or after.name(at) == name
      }
    }

    saved = jury_json.encode(after)
    reopened = jury_json.decode(saved)
    expect jury_json.encode(reopened) == saved

    // The next run has to know this jury's saved ranking for its own.
    expect report.as_text(reopened, rank(reopened.lanes, reopened.candidates.size))
      == report.as_text(after, chair.app.sheet.ranking)
  }
}

const roster_keys: List<Text> = [
  "j", "k", "J", "K", "d", "x", "u", "r\x15Ada\r", "r\x15Ben\r", "r\x15Spare\r", "aAda\r", "aZed\r",
]

test "no renaming moves a name in a fixed order, even over several runs" (seed: u32) {
  var rng = random.new(seed), jury = jury_of("ABC", 3)
  for _ in 0..4 {
    var chair = Chair.new(jury_json.decode(jury_json.encode(jury)))
    _ = chair.press("1")
    for _ in 0..10 {
      // Esc closes a dialog that's left open.
      for keys in [roster_keys[rng.below(roster_keys.size)], "\x1b"] { _ = chair.press(keys) }
      jury = chair.app.jury()
      text = report.as_text(jury, chair.app.sheet.ranking)
      for at, name in ["Ada", "Ben", "Cleo"] {
        expect (jury.candidate_names().find(name) else at) == at
        note = if jury.name(at) == name { "" } else { " (since renamed {jury.name(at)})" }
        expect text.contains("\n  {at + 1}. {name}{note}\n")
      }
    }
  }
}

test "every screen can be drawn at any size" (columns: u8, rows: u8) {
  var chair = Chair.new(jury_of("A B C, B C A/D, CA B, H G F E", 8), (Int(columns), Int(rows)))
  for keys in ["1", "a", "\x1b", "2jl", "3\rj\r", "4jl", "5n", "6jx", "o1\rw"] {
    _ = chair.press(keys)
  }
}

test "undo can't swap two late candidates once the tie rule has chosen between them" {
  var chair = Chair.new(jury_of("/A", 1))
  expect chair.press("1aYan\rZed\r\x1b2k\r=").contains("1* Yan")

  // Ctrl-U clears a name that was refused.
  _ = chair.press("uuuu1aZed\r\x15Yan\r")
  expect chair.app.jury().candidate_names() == ["Ada", "Yan", "Zed"]
}

type NameSize = Size where it <= 22

test "a name of ordinary length is shown whole on every screen" (
  size: NameSize,
  judge_size: NameSize,
  spare_columns: u8,
) {
  var jury = jury_of("A B C" + ",".repeat(20), 3)
  (name, judge) = ("Z{"z".repeat(size)}y", "Q{"q".repeat(judge_size)}y")
  jury.rename_candidate(1, name)
  jury.rename_judge(0, judge)
  var chair = Chair.new(jury, (80 + Int(spare_columns), 24))
  for key in ["1", "2", "3", "4", "5", "6"] { expect chair.press(key).contains(name) }
  for key in ["1", "2"] { expect chair.press(key).contains(judge) }
}

const judging_keys: List<Text> = [
  "1", "1", "1", "2", "h", "l", "l", "j", "k", "x", "x", "x", "y", "y", "n", "\x1b", "\r", "\x7f",
  "u",
]

// These lanes have votes, only an abstention, nothing, and a vote that was taken back.
fn mixed_jury() -> Jury {
  var jury = jury_of("A B, /A, , A, B/A, ", 2)
  jury.arrange(3, 0, :unplace)
  jury
}

fn has_said_anything(jury: Jury, judge: Size) -> Bool {
  jury.lanes[judge].candidates_with(:unplaced, jury.candidates.size).size < jury.candidates.size
}

test "a lane with anything in it goes just when the chair says yes to removing that judge" {
  set_time_limit(120s)
  var rng = random.new(u32(each(0..40)))
  var chair = Chair.new(mixed_jury()), asked_about: Size? = none
  _ = chair.press("1l")
  for _ in 0..60 {
    key = judging_keys[rng.below(judging_keys.size)]
    (before, judge) = (copy chair.app.jury(), chair.app.judge)
    is_on_judge = chair.app.screen is :roster and chair.app.role is :judge and before.lanes.size > 0
    screen = chair.press(key)

    var expected = copy before
    if asked_about is some(asked) {
      if key == "y" { expected.remove_judge(asked) }
      if key is "y" | "n" | "\x1b" { asked_about = none }
      expect chair.app.jury() == expected
    } else if key == "x" and is_on_judge {
      if has_said_anything(before, judge) {
        asked_about = judge
      } else {
        expected.remove_judge(judge)
      }

      expect chair.app.jury() == expected
    } else {
      expect before.judge_names().all(name => chair.app.jury().judge_names().has(name))
    }

    expect screen.contains("Remove ") == (asked_about is not none)
    if asked_about is some(asked) {
      expect screen.contains("Remove {before.lanes[asked].judge} ")
    }
  }
}

const undo_keys: List<Text> = ["u", "u", "u", "u", "\r", "\x7f", "x", "j", "k", "l", "h", "new"]

test "undo goes back a change at a time, and says why it stops" {
  set_time_limit(120s)

  // Ben came late in an earlier run, so his adding isn't there to undo.
  var jury = jury_of("A, ", 1)
  jury.add_candidate("Ben")
  var rng = random.new(u32(each(0..40)))
  var chair = Chair.new(jury), history = List<Jury>(), ever_ranked = 0
  for step in 0..60 {
    key = undo_keys[rng.below(undo_keys.size)]
    before = copy chair.app.jury()
    screen = chair.press(if key == "new" { "1aLate {step}\r\x1b2" } else { key })
    after = chair.app.jury()
    if key != "u" {
      if after != before { history.push(before) }
      for place in chair.app.sheet.ranking.places {
        ever_ranked = max(ever_ranked, place.candidate)
      }
    } else if history.is_empty() {
      expect after == before and screen.contains("There's nothing to undo.")
    } else if history[history.size - 1].candidates.size <= ever_ranked {
      expect after == before
      expect screen.contains("Undo can't go back past the adding of a late candidate")
    } else {
      expect after == history.pop() and screen.contains("Undone.")
    }
  }
}

fn last_two_lines(screen: Str) -> List<Text> {
  screen.lines().last_items(2).map(line => copy line.replace("\u{a0}", " ").trim())
}

test "a message takes the place of the last line of hints, but goes below it on the Offers screen" {
  var chair = Chair.new(sample_with_offers())
  key = each("1", "2", "3", "4", "5", "6")
  before = last_two_lines(chair.press(key))
  expect before[1] == "↑↓←→ cursor  u undo  s save the ranking  q quit"

  kept = if key == "6" { before[1] } else { before[0] }
  expect last_two_lines(chair.press("u")) == [kept, "There's nothing to undo."]
  expect last_two_lines(chair.press("z")) == before
}
