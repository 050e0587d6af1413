// The example in README.md, key for key.
import server/scenarios { read_file, start_command }
import /src/main { on_a_machine }
import /src/screens/reading { last_panel }
import ./machine { quit, screen_after }

const right = "\x1b[C"
const down = "\x1b[B"
const up = "\x1b[A"

test "a new chair gets from the names to a saved ranking and notice" with scenarios {
  on_a_machine(() => {
    program = start_command("violin.json violin.txt", has_terminal: true)
    _ = screen_after(program, "aAda\rBen\rCleo\r\x1b{right}aIto\rRoth\rSilva\r\x1bfy")
    _ = screen_after(program, "\r\r\r{right}{down}\r{up}\r\r{right}{down}\rx\r")
    expect last_panel(screen_after(program, "3\r{up}\r"))
      .starts_with("Ben (1st) is above Ada (2nd).")
    _ = screen_after(program, "6o1\rw1\rsp")
    expect quit(program) == 0 and program.stderr().is_empty()

    ranking = read_file("violin.txt") else panic("it wasn't saved")
    expect ranking.starts_with("""
      THE JURY'S RANKING
      ==================
      1. Ben
      2. Ada
      3. Cleo

      Ben beats every rival head to head.
      """)
    expect ranking.contains("Roth\n  1. Ben\n  2. Ada\n  3. Cleo\n")
    expect ranking.ends_with("Silva\n  1. Ben\n  2. Ada\n  Abstains on Cleo\n")
    expect read_file("violin-notice.txt")
      == "AUDITION RESULTS\n\nOffered a place\n  Ben\n\nWaiting list\n  1. Ada\n"
  })
}
