// The files on the simulated machine, and the juries that the tests start with.
import server/scenarios { HostProcess, read_file, remove_file, write_file }
import /src/jury { Jury }
import /src/jury_json
import /src/ranking { rank }
import /src/report
import /src/samples { sample_jury, sample_with_offers }
import ./machine { screen_after, start }
import ./messages { ranking_saved }

// Enters two candidates and one judge, who is yet to place them.
pub const setup_keys = "aAda\rBen\r\x1blaIto\r\x1bfy"

pub const note = "Confirmed by the dean.\n"

pub const sample_notice = """
  AUDITION RESULTS

  Offered a place
    Yuna Park
    Emil Novak

  Waiting list
    1. Noor Haddad
    2. Kofi Mensah

  """

pub const two_offers = "AUDITION RESULTS\n\nOffered a place\n  Yuna Park\n  Emil Novak\n"

pub fn saved_names() -> List<Text> {
  jury_json.decode(read_file("jury.json") else return []).candidate_names()
}

pub fn ranking_on_disk() -> Text {
  read_file("ranking.txt") else panic("there's no ranking's file")
}

pub fn notice_on_disk() -> Text? { read_file("ranking-notice.txt") }

pub fn leave_in(name: Str, contents: Text?) {
  if contents is some(text) { write_file(name, text) } else { remove_file(name) }
}

// Adds to the end of the ranking's file, and returns all that it then holds.
pub fn add_note(text: Str) -> Text {
  write_file("ranking.txt", ranking_on_disk() + text)
  ranking_on_disk()
}

pub fn report_of(jury: Jury) -> Text {
  report.as_text(jury, rank(jury.lanes, jury.candidates.size))
}

pub fn start_with_sample() -> HostProcess {
  write_file("jury.json", sample_jury)
  start()
}

pub fn start_with_sample_saved() -> HostProcess {
  program = start_with_sample()
  expect screen_after(program, "s").contains(ranking_saved)
  program
}

pub fn write_sample_with_offers() {
  write_file("jury.json", jury_json.encode(sample_with_offers()))
}

// Opens that jury at the Offers screen.
pub fn start_with_offers() -> HostProcess {
  write_sample_with_offers()
  start_at_offers()
}

pub fn start_at_offers() -> HostProcess {
  program = start()
  _ = screen_after(program, "6")
  program
}

// Returns the keys that take the cursor to a row of the sample's Offers screen.
pub fn to_row(row: Size) -> Text { "k".repeat(6) + "j".repeat(row) }
