// What s saves, which files it replaces, and when it asks first.
import tasks
import server/scenarios { main_host, read_file, start_command, write_file }
import /src/jury { Jury }
import /src/jury_json
import /src/main { on_a_machine }
import /src/phrases { may_depend }
import /src/samples { jury_of, sample_jury }
import ./fixtures {
  add_note, note, ranking_on_disk, report_of, saved_names, setup_keys, start_with_sample_saved,
}
import ./machine { quit, said, screen, screen_after, start, type_and_wait_for }
import ./messages { ranking_question, ranking_saved }

test "s saves the ranking with its reasoning" with scenarios {
  on_a_machine(() => {
    program = start()
    type_and_wait_for(program, setup_keys + "s", "no ranking to save yet")
    expect read_file("ranking.txt") is none
    type_and_wait_for(program, "j\rs", "The provisional ranking is saved in ranking.txt.")
    type_and_wait_for(program, "\rs", "The final ranking is saved in ranking.txt.")
    expect quit(program) == 0 and not said(program).contains("doesn't match")

    text = read_file("ranking.txt") else panic("it wasn't saved")
    expect text.contains("1. Ben\n2. Ada\n") and text.contains("Ben beats Ada 1–0")
  })
}

test "a ranking that can't be saved says so, and leaves the old one" with scenarios {
  on_a_machine(() => {
    program = start()
    type_and_wait_for(program, setup_keys + "\rs", "is saved")
    before = read_file("ranking.txt")
    main_host().edit_disk(disk => disk.free_bytes = 0)
    type_and_wait_for(program, "\rs", "The ranking wasn't saved")
    expect read_file("ranking.txt") == before
  })
}

test "a ranking does replace an empty file" with scenarios {
  on_a_machine(() => {
    write_file("ranking.txt", "")
    type_and_wait_for(start(), setup_keys + "\r\rs", "is saved")
    expect read_file("ranking.txt") is some(text) and text.contains("1. Ada\n2. Ben\n")
  })
}

test "a ranking that the chair has left alone is replaced with no question" with scenarios {
  on_a_machine(() => {
    first = start_with_sample_saved()
    original = ranking_on_disk()
    expect screen_after(first, "Js").contains(ranking_saved) and quit(first) == 0
    changed = ranking_on_disk()
    expect changed != original
    expect screen_after(start(), "Ks").contains(ranking_saved) and ranking_on_disk() != changed
  })
}

test "a ranking never replaces another kind of file, such as the jury's own" with scenarios {
  on_a_machine(() => {
    write_file("notes.txt", "shopping list")
    program = start_command("jury.json {each("notes.txt", "jury.json")}", has_terminal: true)
    type_and_wait_for(program, setup_keys + "\r\r", "2  Ben")
    _ = tasks.sleep(1s)
    type_and_wait_for(program, "s", "holds something else")
    expect quit(program) == 0
    expect read_file("notes.txt") == "shopping list" and saved_names() == ["Ada", "Ben"]
  })
}

test "a ranking doesn't replace minutes that begin with the same words" with scenarios {
  on_a_machine(() => {
    minutes = "THE JURY'S RANKING WAS DISPUTED\nPresent: Ito, Roth\n"
    write_file("ranking.txt", minutes)
    program = start()
    program.type_text(setup_keys + "\r\rs")
    expect quit(program) == 0
    expect read_file("ranking.txt") == minutes
  })
}

test "a ranking with a note is only replaced after a yes" with scenarios {
  on_a_machine(() => {
    program = start_with_sample_saved()
    (plain, noted) = (ranking_on_disk(), add_note(note))
    asking = screen_after(program, "s")
    expect ranking_on_disk() == noted and asking.contains(ranking_question)
    for key in ["\r", "s", "q"] { expect screen_after(program, key) == asking }

    declined = screen_after(program, each("n", "\x1b"))
    expect declined.contains("The ranking wasn't saved.")
      and not declined.contains(ranking_question)
    expect ranking_on_disk() == noted

    expect screen_after(program, "s").contains(ranking_question)
    expect screen_after(program, "y").contains(ranking_saved) and ranking_on_disk() == plain
    expect screen_after(program, "s").contains(ranking_saved)
  })
}

test "a ranking that was saved without the line on the tie rule is asked about" with scenarios {
  on_a_machine(() => {
    program = start_with_sample_saved()
    current = ranking_on_disk()
    write_file("ranking.txt", current.replace("{may_depend}\n", ""))
    expect screen_after(program, "s").contains(ranking_question)
    expect screen_after(program, "y").contains(ranking_saved) and ranking_on_disk() == current
  })
}

test "s treats a ranking with offers as it does one without" with scenarios {
  on_a_machine(() => {
    expect quit(start_with_sample_saved()) == 0
    plain = ranking_on_disk()
    program = start()
    expect screen_after(program, "6o2\rs").contains(ranking_saved) and ranking_on_disk() != plain

    noted = add_note(note)
    expect screen_after(program, "s").contains(ranking_question) and ranking_on_disk() == noted
    expect screen_after(program, "y").contains(ranking_saved)
    expect screen_after(program, "o0\rs").contains(ranking_saved) and ranking_on_disk() == plain
  })
}

test "of two juries that save to one file at once, one is asked" with scenarios {
  on_a_machine(() => {
    write_file("jury.json", sample_jury)
    write_file("violin.json", jury_json.encode(jury_of("B A", 2)))
    (piano, violin) = (start(), start_command("violin.json ranking.txt", has_terminal: true))
    type_and_wait_for(violin, "", "The Jury's Ranking")
    piano.type_text("s")
    violin.type_text("s")
    _ = tasks.sleep(1s)

    (saved, asked) = if ranking_on_disk().contains("Yuna") {
      (piano, violin)
    } else {
      (violin, piano)
    }

    expect screen(saved).contains(ranking_saved) and screen(asked).contains(ranking_question)
  })
}

test "a yes doesn't cover a note that was added after the question" with scenarios {
  on_a_machine(() => {
    program = start_with_sample_saved()
    (plain, _) = (ranking_on_disk(), add_note(note))
    expect screen_after(program, "s").contains(ranking_question)
    noted_twice = add_note("And by the rector.\n")
    expect screen_after(program, "y").contains(ranking_question)
      and ranking_on_disk() == noted_twice
    expect screen_after(program, "y").contains(ranking_saved) and ranking_on_disk() == plain
  })
}

test "nor does it cover a shopping list" with scenarios {
  on_a_machine(() => {
    program = start_with_sample_saved()
    _ = add_note(note)
    expect screen_after(program, "s").contains(ranking_question)
    write_file("ranking.txt", "shopping list")
    refused = screen_after(program, "y")
    expect refused.contains("ranking.txt holds something else")
      and not refused.contains(ranking_question)
    expect ranking_on_disk() == "shopping list"
  })
}

test "a save that fails uses up its yes, and doesn't count as the last one saved" with scenarios {
  on_a_machine(() => {
    program = start_with_sample_saved()
    expect screen_after(program, "Js").contains(ranking_saved)
    is_noted = each(false, true)
    if is_noted { _ = add_note(note) }
    before = ranking_on_disk()

    main_host().edit_disk(disk => disk.free_bytes = 0)
    expect screen_after(program, "KKs" + if is_noted { "y" } else { "" }).contains("wasn't saved: ")
    expect ranking_on_disk() == before

    main_host().edit_disk(disk => disk.free_bytes = 1 << 20)
    expect screen_after(program, "s")
      .contains(if is_noted { ranking_question } else { ranking_saved })
  })
}

test "the question gives a long name whole, as it was typed" with scenarios {
  on_a_machine(() => {
    name = "./auditions/spring-2027/piano/second-round/the-final-ranking.txt"
    write_file("jury.json", sample_jury)
    write_file(name.trim_prefix("./"), report_of(jury_of("B A", 2)))
    asking = screen_after(start_command("jury.json {name}", has_terminal: true), "s")
    expect asking.contains("{name} holds") and asking.contains("Replace it?")
  })
}

test "the question takes every key on every screen, and leaves the screen as it was"
    with scenarios {
  on_a_machine(() => {
    program = start_with_sample_saved()
    noted = add_note(note)
    before = screen_after(program, "3\r{each("1", "2", "3", "4", "5", "6")}j")
    jury = read_file("jury.json")
    asking = screen_after(program, "s")
    expect asking.contains(ranking_question)

    others = "\r qsuaxrdfpowYNJKhjkl=123456\t\x7f\x1b[A\x1b[B\x1b[6~\x1b[6~\x1b[200~y\x1b[201~"
    expect screen_after(program, others) == asking

    // Any key clears the message.
    _ = screen_after(program, each("n", "\x1b"))
    expect screen_after(program, "z") == before
    expect ranking_on_disk() == noted and read_file("jury.json") == jury
  })
}

test "keys that come along with s go to the question" with scenarios {
  on_a_machine(() => {
    program = start_with_sample_saved()
    (plain, noted) = (ranking_on_disk(), add_note(note))
    expect screen_after(program, "ssJq\r").contains(ranking_question) and ranking_on_disk() == noted
    program.type_text("yq")
    expect program.wait_for_exit(5s) == 0 and ranking_on_disk() == plain
  })
}

test "another jury's ranking is left alone if the program ends at the question" with scenarios {
  on_a_machine(() => {
    expect quit(start_with_sample_saved()) == 0
    piano = ranking_on_disk()
    program = start_command("violin.json ranking.txt", has_terminal: true)
    asking = screen_after(program, setup_keys + "\r\rs")
    expect ranking_on_disk() == piano and asking.contains(ranking_question)

    // The jury's own file is still saved while the question is open.
    expect jury_json.decode(read_file("violin.json") else "").unfinished_judges().is_empty()

    is_ctrl_c = each(true, false)
    if is_ctrl_c { program.type_text("\x03") } else { program.signal(:term) }
    expect program.wait_for_exit(10s) == if is_ctrl_c { 130 } else { 143 }
    expect ranking_on_disk() == piano
  })
}
