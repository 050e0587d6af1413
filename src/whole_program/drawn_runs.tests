// Draws keys, restarts and outside edits, and compares the files and the screen with a model.
import random
import server/scenarios { HostProcess, read_file, write_file }
import /src/jury_json
import /src/main { on_a_machine }
import /src/samples { jury_of }
import ./copied_notice { copied_out }
import ./fixtures { leave_in, note, notice_on_disk, report_of, start_at_offers, two_offers }
import ./machine { screen, screen_after, start }
import ./messages { notice_question, notice_saved, notice_warning, ranking_question, ranking_saved }

const shopping_list = "shopping list"
const saving_keys: List<Text> = ["s", "s", "s", "s", "y", "y", "n", "\x1b", "J", "K", "l", "u"]

// Each of these ends on the Offers screen. Some leave nothing for p to save.
const offers_keys: List<Text> = [
  "x", "jx", "kx", "u", "u", "o0\r", "o1\r", "o3\r", "w0\r", "w2\r", "2J6", "2lK6", "2\x7f6", "2x6",
  "1r\x15Zoë\r\x1b6",
]

const answer_keys: List<Text> = ["y", "y", "y", "n", "\x1b", "\r", "s", "p", "x", "q"]

const notice_keys: List<Text> = [
  "p", "p", "p", "p", "x", "jx", "kx", "u", "s", "o0\r", "o1\r", "o3\r", "w0\r", "w2\r", "2J6",
  "2lK6", "2\x7f6", "2x6", "1r\x15Zoë\r\x1b6", "1r\x15Yan\r\x1b6",
]

fn is_a_notice(text: Str) -> Bool { text.lines().first() == "AUDITION RESULTS" }

fn report_of_saved_jury() -> Text { report_of(jury_json.decode(read_file("jury.json") else "")) }

fn write_small_audition() {
  var jury = jury_of("B A C E/D, C A B/DE, D A/BCE", 5)
  jury.set_offers(2)
  jury.set_waiting_list(1)
  write_file("jury.json", jury_json.encode(jury))
}

// Returns what someone else might leave in the ranking's file. `history` has each ranking that the
// jury has had.
fn meddled_ranking(contents: Text?, history: [Text], edit rng: random.Rng) -> Text? {
  earlier = history[rng.below(history.size)]
  match rng.below(10) {
    0 => none
    1 => ""
    2 => shopping_list
    3 => report_of(jury_of("B A", 2))
    4 => earlier.replace("\nCIRCLES\n", "{note}\nCIRCLES\n")
    5 | 6 => if contents is some(text) and not text.is_empty() { text + "\n" } else { contents }
    else => earlier
  }
}

// Returns what someone else might leave in the notice's file. `history` has each notice that the
// jury has had.
fn meddled_notice(history: [Text], edit rng: random.Rng) -> Text? {
  earlier = history[rng.below(history.size)]
  match rng.below(16) {
    0 => none
    1 => ""
    2 => shopping_list
    3 => "Piano\n{earlier}"
    4 => earlier.replace("RESULTS", "RESULTS ARE DELAYED")
    5 => two_offers
    6 => earlier + note
    7 => earlier.replace("\n", "\r\n")
    8 => "AUDITION RESULTS"
    9 => earlier.cut_last(' ').0
    10 => earlier.replace("Ben", "Eva")
    else => earlier
  }
}

table Output | key: Str | file: Str            | asking: Str      | saved: Str {
  ranking    | "s"      | "ranking.txt"        | ranking_question | ranking_saved
  notice     | "p"      | "ranking-notice.txt" | notice_question  | notice_saved
}

fn Output.could_be(self, text: Str) -> Bool {
  if self is :notice { is_a_notice(text) } else { not text.starts_with(shopping_list) }
}

// What a document's file should hold, and what the chair should be asked, by the rules in
// README.md and NOTES.md.
type ExpectedFile {
  document: Output,
  contents: Text? = none,
  at_opening: Text?,
  last_saved: Text? = none,
  // What the file held when the question that's open was asked.
  asked_about: Text? = none,
}

// Each of these returns what the screen should then say.
fn ExpectedFile.press_save(edit self, current: Text) -> Str {
  if @contents is none or [some(""), current, @last_saved, @at_opening].has(@contents) {
    return @replace_with(current)
  }

  if @contents is some(text) and not @document.could_be(text) { return "holds something else" }
  @asked_about = @contents
  @document.asking
}

fn ExpectedFile.press_y(edit self, current: Text) -> Str {
  if @asked_about.take() == @contents { @replace_with(current) } else { @press_save(current) }
}

fn ExpectedFile.replace_with(edit self, current: Text) -> Str {
  (@contents, @last_saved) = (current, current)
  @document.saved
}

fn ExpectedFile.press(edit self, key: Str, current: Text) -> Text {
  if @asked_about is none {
    return if key == @document.key { @press_save(current) } else { "" }
  }

  if key == "y" { return @press_y(current) }
  if key is not "n" | "\x1b" { return @document.asking }
  @asked_about = none
  "The {@document.name} wasn't saved."
}

fn Output.write_jury(self) {
  match self {
    :ranking => write_file("jury.json", jury_json.encode(jury_of("B A C, C A B", 3)))
    :notice => write_small_audition()
  }
}

fn Output.start(self) -> HostProcess {
  if self is :notice { start_at_offers() } else { start() }
}

fn Output.drawn_key(self, is_asking: Bool, edit rng: random.Rng) -> Text {
  match self {
    :ranking => saving_keys[rng.below(saving_keys.size)]
    :notice => if is_asking { answer_keys[rng.below(answer_keys.size)] } else { "p" }
  }
}

fn check_drawn_run(document: Output, seed: u32) {
  document.write_jury()
  var rng = random.new(seed), program = document.start(), history = List<Text>()

  // This is what would be saved now, if anything would.
  var current: Text? = match document {
    :ranking => report_of_saved_jury()
    :notice => copied_out(screen(program))
  }

  var expected = ExpectedFile { document, at_opening: current }
  for _ in 0..40 {
    history.push_unique(current else two_offers)
    is_asking = expected.asked_about is not none
    match rng.below(16) {
      0 => {
        program.type_text("\x03")
        expect program.wait_for_exit(5s) == 130
        program = document.start()
        expected = ExpectedFile { document, contents: expected.contents, at_opening: current }
      }
      1..=4 => {
        expected.contents = match document {
          :ranking => meddled_ranking(expected.contents, history, edit rng)
          :notice => meddled_notice(history, edit rng)
        }

        leave_in(document.file, expected.contents)
      }
      // The keys that change the ranking are among its `saving_keys`.
      5..=9 if document is :notice and not is_asking => {
        current = copied_out(screen_after(program, offers_keys[rng.below(offers_keys.size)]))
      }
      else => {
        key = document.drawn_key(is_asking, edit rng)
        message = if current is some(text) { expected.press(key, text) } else { "wasn't saved: " }
        shown = screen_after(program, key)
        expect shown.contains(message)
        expect shown.contains(document.asking) == (message == document.asking)
        if document is :ranking { current = report_of_saved_jury() }
      }
    }

    expect read_file(document.file) == expected.contents
    expect Output.all.all(other => other == document or read_file(other.file) is none)
  }
}

test "whoever writes the ranking's file, s only replaces its own work or what got a yes" (seed: u32)
    with scenarios {
  on_a_machine(() => check_drawn_run(:ranking, seed))
}

// A test that runs the whole program only draws a few seeds, and these reach the rarer cases.
test "that goes for a hundred fixed runs too" with scenarios {
  set_time_limit(120s)
  on_a_machine(() => check_drawn_run(:ranking, u32(each(0..100))))
}

test "whoever writes the notice's file, p only replaces its own work or what got a yes"
    with scenarios {
  set_time_limit(120s)
  on_a_machine(() => check_drawn_run(:notice, u32(each(0..100))))
}

test "after any keys, p saves what the Offers screen shows, and nothing else saves it"
    with scenarios {
  on_a_machine(() => {
    write_file("jury.json", jury_json.encode(jury_of("B A C E/D, C A B/DE, D A/BCE", 5)))
    program = start()
    var rng = random.new(u32(each(0..20))), expected: Text? = none
    _ = screen_after(program, "6o2\rw2\r")
    for _ in 0..30 {
      keys = notice_keys[rng.below(notice_keys.size)]
      shown = screen_after(program, keys)
      if keys == "p" {
        expect shown.contains(notice_saved) == (copied_out(shown) is not none)
        expected = copied_out(shown) else expected
      }

      expect notice_on_disk() == expected
    }
  })
}

test "leaving warns exactly if there's a notice that isn't what the Offers screen shows"
    with scenarios {
  set_time_limit(120s)
  on_a_machine(() => {
    write_small_audition()
    var rng = random.new(u32(each(0..40))), history = List<Text>()
    for _ in 0..5 {
      program = start_at_offers()
      history.push_unique(copied_out(screen(program)) else two_offers)
      for _ in 0..rng.below(3) {
        _ = screen_after(program, offers_keys[rng.below(offers_keys.size)])
      }

      current = copied_out(screen(program))
      contents = if rng.below(4) == 0 { current } else { meddled_notice(history, edit rng) }
      leave_in("ranking-notice.txt", contents)

      exit_code = [0, 130, 143][rng.below(3)]
      match exit_code {
        0 => program.type_text("q")
        130 => program.type_text("\x03")
        else => program.signal(:term)
      }

      expect program.wait_for_exit(10s) == exit_code and notice_on_disk() == contents
      is_stale = contents is some(text) and is_a_notice(text) and contents != current
      expect program.stderr().contains(notice_warning) == is_stale
    }
  })
}
