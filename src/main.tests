// How the program starts and ends, and keeps the jury's file. The other tests that run the real
// main are in whole_program/, with a file for each subject.
import tasks
import server/scenarios { becomes_true, main_host, power_loss, read_file, run_command, write_file }
import ./whole_program/fixtures { saved_names, write_sample_with_offers }
import ./whole_program/machine { arguments, quit, screen, screen_after, start, type_and_wait_for }

// This is here because only main's own tests can name it.
pub fn on_a_machine(scene: fn()) { scenarios.run(main, autostart: false, scene) }

test "the work is saved on quitting, and the next run carries on from it" with scenarios {
  on_a_machine(() => {
    first = start()
    first.type_text("aAda\rBen\r\x1blaIto\r\x1bfyj\r")
    expect quit(first) == 0

    second = start()
    type_and_wait_for(second, "", " 1  Ben")
    expect quit(second) == 0
  })
}

test "Ctrl-C isn't a success, but the work is saved" with scenarios {
  on_a_machine(() => {
    program = start()
    program.type_text("aAda\r\x03")
    expect program.wait_for_exit(5s) == 130 and saved_names() == ["Ada"]
  })
}

test "a signal saves the work, and puts the terminal back" with scenarios {
  on_a_machine(() => {
    program = start()
    type_and_wait_for(program, "aAda\r\x1b", "1 Ada")
    program.signal(:term)
    expect program.wait_for_exit(10s) == 143 and saved_names() == ["Ada"]
    expect program.terminal_output().contains("\x1b[?1049l")
  })
}

test "a change is on the disk within a second, even if the program is killed" with scenarios {
  on_a_machine(() => {
    program = start()
    type_and_wait_for(program, "aAda\r\x1b", "1 Ada")
    _ = tasks.sleep(1s)
    program.signal(:kill)
    expect saved_names() == ["Ada"]
  })
}

test "a power cut loses no more than the last second's work" with scenarios {
  on_a_machine(() => {
    program = start()
    type_and_wait_for(program, "aAda\r", "1 Ada")
    _ = tasks.sleep(1s)
    program.type_text("Ben\r")
    delay = each(0ms, 100ms, 200ms, 201ms, 1s)
    _ = tasks.sleep(delay)
    power_loss()
    expect saved_names() == ["Ada", "Ben"] or delay < 1s and saved_names() == ["Ada"]
  })
}

test "a full disk is shown until a save works" with scenarios {
  on_a_machine(() => {
    program = start()
    main_host().edit_disk(disk => disk.free_bytes = 0)
    type_and_wait_for(program, "aAda\r\x1b", "Not saved")
    type_and_wait_for(program, "j", "Not saved")

    main_host().edit_disk(disk => disk.free_bytes = 1 << 20)
    expect becomes_true(2s, () => not screen(program).contains("Not saved"))
    expect saved_names() == ["Ada"] and quit(program) == 0
  })
}

test "a save that fails at any of its syncs works the next time" with scenarios {
  on_a_machine(() => {
    program = start()
    working_syncs = each(0, 1)
    main_host().edit_disk(disk => disk.syncs_before_failure = working_syncs)
    type_and_wait_for(program, "aAda\r\x1b", "Not saved")

    main_host().edit_disk(disk => disk.syncs_before_failure = none)
    type_and_wait_for(program, "aBen\r\x1b", "2 Ben")
    expect quit(program) == 0 and saved_names() == ["Ada", "Ben"]
  })
}

test "of two copies at once, one saves, and the other prints its work" with scenarios {
  on_a_machine(() => {
    (first, second) = (start(), start())
    first.type_text("aAda\r\x1b")
    second.type_text("aBen\r\x1b")
    expect becomes_true(
      2s,
      () => [first, second].any(each_one => screen(each_one).contains("Not saved")),
    )

    (kept, refused, lost_name) = if saved_names() == ["Ada"] {
      (first, second, "Ben")
    } else {
      (second, first, "Ada")
    }

    expect quit(refused) == 1 and quit(kept) == 0
    expect saved_names().size == 1 and not saved_names().has(lost_name)
    expect (refused.stdout() + refused.terminal_output()).contains("\"{lost_name}\"")
  })
}

test "a file that isn't a jury is left alone" with scenarios {
  on_a_machine(() => {
    write_file("jury.json", "shopping list")
    outcome = run_command(arguments)
    expect outcome.exit_code == 1 and outcome.stderr.contains("doesn't hold a jury")
    expect read_file("jury.json") == "shopping list"
  })
}

test "a wrong command line and a jury that can't be read have their own exit codes" with scenarios {
  on_a_machine(() => {
    expect run_command("jury.json").exit_code == 2
    write_file("jury.json/inside.txt", "")
    outcome = run_command(arguments)
    expect outcome.exit_code == 1 and outcome.stderr.contains("jury.json")
  })
}

test "it says so if there's no terminal" with scenarios {
  on_a_machine(() => {
    outcome = run_command(arguments)
    expect outcome.exit_code == 1 and outcome.stderr.contains("can't use the terminal")
  })
}

test "what was typed in a dialog that's closed reaches neither the next one nor the file"
    with scenarios {
  on_a_machine(() => {
    write_sample_with_offers()
    before = read_file("jury.json")
    program = start()
    no_number = "│ Type it and Enter, or Esc to cancel"
    expect screen_after(program, "1aZo").contains("│ Zo ")
    expect screen_after(program, "\x1b6o").contains(no_number)
    expect screen_after(program, "12").contains("│ 12 ")
    expect screen_after(program, "\x1bw").contains(no_number)
    expect screen_after(program, "\x1b1a").contains("│ Type a name and Enter, or Esc to close")
    program.type_text("\x1b")
    expect quit(program) == 0 and read_file("jury.json") == before
  })
}
