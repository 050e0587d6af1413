// Where the ranking and the notice are treated differently, and that they're kept apart.
import server/scenarios { HostProcess, main_host, start_command, write_file }
import /src/main { on_a_machine }
import ./fixtures {
  add_note, notice_on_disk, ranking_on_disk, sample_notice, write_sample_with_offers,
}
import ./machine { quit, screen_after, start }
import ./messages { notice_warning }

fn start_with_ranking_file(name: Str) -> HostProcess {
  write_sample_with_offers()
  program = start_command("jury.json {name}", has_terminal: true)
  _ = screen_after(program, "6")
  program
}

// Returns the Offers screen's message, which is below the hints and may take several lines.
fn message_after(program: HostProcess, keys: Str) -> Text {
  shown = screen_after(program, keys)
  (_, some(message)) = shown.cut_text("q\u{a0}quit") else panic("there are no hints")
  message.words().list().join(" ")
}

test "the ranking's file is named as it was typed, and the notice's without ./" with scenarios {
  on_a_machine(() => {
    for name in ["ranking.txt", "ranking-notice.txt"] { write_file(name, "eggs") }
    program = start_with_ranking_file("./ranking.txt")
    expect message_after(program, "s")
      == "The ranking wasn't saved: ./ranking.txt holds something else."
    expect message_after(program, "p")
      == "The notice wasn't saved: ranking-notice.txt holds something else. Move or delete it first."
    expect quit(program) == 0 and program.stderr().is_empty()
    expect ranking_on_disk() == "eggs" and notice_on_disk() == "eggs"
  })
}

test "that goes for an error from the disk too" with scenarios {
  on_a_machine(() => {
    program = start_with_ranking_file("./ranking.txt")
    main_host().edit_disk(disk => disk.free_bytes = 0)
    expect message_after(program, "s")
      == "The ranking wasn't saved: ./ranking.txt: the disk is full"
    expect message_after(program, "p")
      == "The notice wasn't saved: ranking-notice.txt: the disk is full"
  })
}

test "neither is saved in a folder that's missing" with scenarios {
  on_a_machine(() => {
    program = start_with_ranking_file("nope/r.txt")
    expect message_after(program, "s")
      == "The ranking wasn't saved: nope/r.txt: no such file or folder"
    expect message_after(program, "p")
      == "The notice wasn't saved: nope/r-notice.txt: no such file or folder"
    expect quit(program) == 0 and program.stderr().is_empty()
  })
}

test "the notice has nowhere to go if the ranking's path doesn't end in a name" with scenarios {
  on_a_machine(() => {
    write_file("d/inside.txt", "")
    program = start_with_ranking_file("d/..")
    expect message_after(program, "p") == "The notice wasn't saved: d/.. isn't the name of a file."
    expect message_after(program, "o0\rw0\rp")
      == "The notice wasn't saved: nobody is offered a place or waiting."
    expect quit(program) == 0 and program.stderr().is_empty()
  })
}

test "each has its own question, and a yes to one leaves the other alone" with scenarios {
  on_a_machine(() => {
    write_sample_with_offers()
    program = start()
    _ = screen_after(program, "s6p")
    (plain, _) = (ranking_on_disk(), add_note("Seen.\n"))
    write_file("ranking-notice.txt", sample_notice + "Seen.\n")

    expect screen_after(program, "s").contains("╭ Save the ranking ─")
    _ = screen_after(program, "y")
    expect ranking_on_disk() == plain and notice_on_disk() == sample_notice + "Seen.\n"

    expect screen_after(program, "p").contains("╭ Save the notice ─")
    program.type_text("n")
    expect quit(program) == 0
    expect program.stderr() == "{notice_warning} To save it again, run this and press 6 and p.\n"
  })
}
