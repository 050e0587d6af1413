// The warnings on leaving, that a saved ranking or notice doesn't match the jury.
import server/scenarios { main_host, write_file }
import /src/main { on_a_machine }
import ./fixtures {
  notice_on_disk, sample_notice, setup_keys, start_with_offers, start_with_sample_saved, to_row,
  write_sample_with_offers,
}
import ./machine { quit, said, screen_after, start, type_and_wait_for }
import ./messages { notice_warning, ranking_saved, ranking_warning }

test "leaving with a saved ranking that's out of date gives a warning" with scenarios {
  on_a_machine(() => {
    program = start()
    type_and_wait_for(program, setup_keys + "\r\rs", "is saved")
    program.type_text("K")
    expect quit(program) == 0 and said(program).contains("doesn't match the jury")
  })
}

test "that warning is given even if the jury can't be saved" with scenarios {
  on_a_machine(() => {
    program = start()
    type_and_wait_for(program, setup_keys + "\r\rs", "is saved")
    main_host().edit_disk(disk => disk.free_bytes = 0)
    program.type_text("K")
    expect quit(program) == 1 and said(program).contains("doesn't match the jury")
  })
}

test "however the program ends, it warns exactly if the ranking is out of date" with scenarios {
  on_a_machine(() => {
    program = start()
    type_and_wait_for(program, setup_keys + "\r\rs", "is saved")
    if each(false, true) { main_host().edit_disk(disk => disk.free_bytes = 0) }

    is_stale = each(false, true)
    if is_stale { type_and_wait_for(program, "K", " 1  Ben") }
    if each(some("q"), some("\x03"), none) is some(key) {
      program.type_text(key)
    } else {
      program.signal(:term)
    }

    expect program.wait_for_exit(10s) is not none
    expect said(program).contains("doesn't match the jury") == is_stale
  })
}

test "leaving after a change to the offers warns that the ranking is out of date" with scenarios {
  on_a_machine(() => {
    program = start_with_sample_saved()
    _ = screen_after(program, "6{each("o1\r", "w1\r", "x")}")
    expect quit(program) == 0 and said(program).contains("doesn't match the jury")
  })
}

test "leaving with a notice that offers a place to someone who has withdrawn gives a warning"
    with scenarios {
  on_a_machine(() => {
    program = start_with_offers()
    expect screen_after(program, "p{to_row(1)}xs").contains(ranking_saved) and quit(program) == 0
    expect said(program).contains(notice_warning) and not said(program).contains(ranking_warning)
    expect notice_on_disk() == sample_notice
  })
}

test "a late candidate puts both files out of date, though p would save nothing" with scenarios {
  on_a_machine(() => {
    program = start_with_offers()
    program.type_text("sp1aZoe\r\x03")
    expect program.wait_for_exit(5s) == 130
    expect said(program).contains(notice_warning) and said(program).contains(ranking_warning)
  })
}

test "there's no warning of a notice that's missing or up to date, or of another kind of file"
    with scenarios {
  on_a_machine(() => {
    if each(none, some(sample_notice), some("eggs")) is some(text) {
      write_file("ranking-notice.txt", text)
    }

    program = start_with_offers()
    expect quit(program) == 0 and not said(program).contains("jury: ")
  })
}

test "the ranking's warning comes first, and each gives the keys that save it" with scenarios {
  on_a_machine(() => {
    write_sample_with_offers()
    program = start()
    program.type_text("s6po3\r")
    expect quit(program) == 0 and program.stderr() == """
      jury: ranking.txt doesn't match the jury. To save it again, run this and press s.
      jury: ranking-notice.txt doesn't match the jury. To save it again, run this and press 6 and p.

      """
  })
}
