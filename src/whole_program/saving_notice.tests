// What p saves and where, which files it replaces, and when it asks first.
import tasks
import server/scenarios { main_host, read_file, remove_file, start_command, write_file }
import /src/jury_json
import /src/main { on_a_machine }
import /src/samples { jury_of, sample_jury }
import /src/screens/reading { last_panel }
import ./copied_notice { copied_out }
import ./fixtures {
  note, notice_on_disk, ranking_on_disk, sample_notice, start_at_offers, start_with_offers,
  start_with_sample, to_row, two_offers,
}
import ./machine { quit, screen, screen_after, start }
import ./messages { notice_question, notice_refused, notice_saved, ranking_saved }

const notice_without_emil = """
  AUDITION RESULTS

  Offered a place
    Yuna Park
    Noor Haddad

  Waiting list
    1. Kofi Mensah
    2. Tomás Reis

  """

test "p saves the notice and not the ranking, and every key hint stays in view" with scenarios {
  on_a_machine(() => {
    shown = screen_after(start_with_sample(), "6o2\rw2\rp").replace("\u{a0}", " ")
    expect shown.contains(notice_saved) and notice_on_disk() == sample_notice
    expect read_file("ranking.txt") is none
    expect shown.contains(
      "o offers  w waiting list  x withdraw or reinstate  p notice  PgUp PgDn scroll"
    )
    expect shown.contains("↑↓←→ cursor  u undo  s save the ranking  q quit")
  })
}

test "only p brings the notice up to date, in this run or the next" with scenarios {
  on_a_machine(() => {
    first = start_with_sample()
    expect screen_after(first, "6o2\rw2\rp{to_row(1)}x1kkkkkr\x15Nour Haddad\rs")
      .contains(ranking_saved)
    expect notice_on_disk() == sample_notice

    ranking = ranking_on_disk()
    offered = "AUDITION RESULTS\n\nOffered a place\n  Yuna Park\n  Nour Haddad\n"
    expect screen_after(first, "6p").contains(notice_saved) and quit(first) == 0
    expect notice_on_disk() == "{offered}\nWaiting list\n  1. Kofi Mensah\n  2. Tomás Reis\n"

    expect screen_after(start(), "6w0\rp").contains(notice_saved)
    expect notice_on_disk() == offered and ranking_on_disk() == ranking
  })
}

test "p saves nothing while nobody is offered or waiting" with scenarios {
  on_a_machine(() => {
    program = start_with_sample()
    refusal = "The notice wasn't saved: nobody is offered a place or waiting."
    expect screen_after(program, "6p").contains(refusal) and notice_on_disk() is none

    waiting = "AUDITION RESULTS\n\nWaiting list\n  1. Yuna Park\n"
    expect screen_after(program, "w1\rp").contains(notice_saved) and notice_on_disk() == waiting
    expect screen_after(program, "up").contains(refusal) and notice_on_disk() == waiting
  })
}

test "nor while the ranking is provisional" with scenarios {
  on_a_machine(() => {
    program = start_with_sample()
    expect screen_after(program, "6o2\r1aZoe\r\x1b6p")
      .contains("The notice wasn't saved: the ranking is provisional.")
    expect notice_on_disk() is none
    expect screen_after(program, "xp").contains(notice_saved) and notice_on_disk() == two_offers
  })
}

test "p saves nothing on the other screens, and the notice has no notes" with scenarios {
  on_a_machine(() => {
    var jury = jury_of("C B/AD, B D A/C, B A/CD, A C/BD, A C/BD", 4)
    for at, letter in ["A", "B", "C", "D"] { jury.rename_candidate(at, letter) }
    write_file("jury.json", jury_json.encode(jury))
    program = start()
    expect last_panel(screen_after(program, "6o1\rw2\r5nnp")).starts_with("OFFERS")
    expect screen_after(program, "1p2p3p4p6op\x1b").contains("D (ranked by 1 of 5 judges)")
    expect notice_on_disk() is none

    expect screen_after(program, "p").contains(notice_saved)
    expect notice_on_disk()
      == "AUDITION RESULTS\n\nOffered a place\n  B\n\nWaiting list\n  1. D\n  2. A\n"
  })
}

test "the notice is named after the ranking's file, and goes in its folder" with scenarios {
  on_a_machine(() => {
    (ranking, expected) = each(
      ("piano.final.txt", "piano.final-notice.txt"),
      ("2027.spring/piano", "2027.spring/piano-notice"),
    )

    write_file("jury.json", sample_jury)
    write_file("2027.spring/violin", "")
    shown = screen_after(start_command("jury.json {ranking}", has_terminal: true), "6o2\rp")
    expect shown.contains("The notice is saved in {expected}.")
    expect read_file(expected) == two_offers
  })
}

test "a notice that can't be saved says why, and the chair can work on" with scenarios {
  on_a_machine(() => {
    program = start_with_sample()
    _ = screen_after(program, each("6o2\r", "6o1\rpo2\r"))
    before = notice_on_disk()
    main_host().edit_disk(disk => disk.free_bytes = 0)
    expect screen_after(program, "p")
      .contains("The notice wasn't saved: ranking-notice.txt: the disk is full")
    expect notice_on_disk() == before

    main_host().edit_disk(disk => disk.free_bytes = 1 << 20)
    expect screen_after(program, "w2\rp").contains(notice_saved)
      and notice_on_disk() == sample_notice
    expect quit(program) == 0
  })
}

test "a notice whose save failed at a sync doesn't count as the last one saved" with scenarios {
  on_a_machine(() => {
    program = start_with_sample()
    _ = screen_after(program, "6o1\r1jjr\x15Yoona\r6")
    working_syncs = each(0, 1)
    main_host().edit_disk(disk => disk.syncs_before_failure = working_syncs)
    expect screen_after(program, "p").contains("The notice wasn't saved: ")

    main_host().edit_disk(disk => disk.syncs_before_failure = none)
    _ = screen_after(program, "1r\x15Yunah\r6p")
    if working_syncs == 1 {
      // The save had already replaced the file.
      expect screen(program).contains(notice_question)
      _ = screen_after(program, "y")
    }

    expect screen(program).contains(notice_saved)
    expect notice_on_disk() == "AUDITION RESULTS\n\nOffered a place\n  Yunah\n"
  })
}

test "p leaves the jury's own file, if that has the notice's name" with scenarios {
  on_a_machine(() => {
    write_file("ranking-notice.txt", sample_jury)
    program = start_command("ranking-notice.txt ranking.txt", has_terminal: true)
    expect screen_after(program, "6o2\rp").contains(notice_refused) and quit(program) == 0
    expect jury_json.decode(notice_on_disk() else "").offers == 2
  })
}

test "p leaves a notice that has been added to, until it's out of the way" with scenarios {
  on_a_machine(() => {
    program = start_with_sample()
    expect screen_after(program, "6o2\rp").contains(notice_saved)
    write_file("ranking-notice.txt", two_offers + note)
    expect screen_after(program, "w2\rp").contains(notice_question)
      and notice_on_disk() == two_offers + note

    remove_file("ranking-notice.txt")
    expect screen_after(program, each("np", "y")).contains(notice_saved)
      and notice_on_disk() == sample_notice
  })
}

test "a notice that has been edited is only replaced after a yes" with scenarios {
  on_a_machine(() => {
    program = start_with_offers()
    expect screen_after(program, "p").contains(notice_saved)
    edited = sample_notice.replace("Emil Novak\n", "Emil Novak\n  Alice Brandt\n")
    write_file("ranking-notice.txt", edited)
    asking = screen_after(program, "p")
    expect notice_on_disk() == edited and asking.contains(notice_question)
    for key in ["\r", "s", "p", "q"] { expect screen_after(program, key) == asking }
    expect screen_after(program, "n").contains("The notice wasn't saved.")
      and notice_on_disk() == edited

    expect screen_after(program, "p").contains(notice_question)
    edited_twice = edited + "Reply by Friday.\n"
    write_file("ranking-notice.txt", edited_twice)
    expect screen_after(program, "y").contains(notice_question) and notice_on_disk() == edited_twice
    expect screen_after(program, "y").contains(notice_saved) and notice_on_disk() == sample_notice
    expect read_file("ranking.txt") is none

    expect screen_after(program, "{to_row(1)}xp").contains(notice_saved)
    expect notice_on_disk() == notice_without_emil

    write_file("ranking-notice.txt", "eggs")
    refused = screen_after(program, "p")
    expect refused.contains(notice_refused) and not refused.contains(notice_question)
    expect notice_on_disk() == "eggs"
  })
}

test "a notice that an earlier run left out of date is replaced after a yes" with scenarios {
  on_a_machine(() => {
    first = start_with_offers()
    expect screen_after(first, "p{to_row(1)}xs").contains(ranking_saved) and quit(first) == 0

    second = start_at_offers()
    asking = screen_after(second, "p")
    expect notice_on_disk() == sample_notice and asking.contains(notice_question)
    expect screen_after(second, "y").contains(notice_saved)
      and notice_on_disk() == notice_without_emil
    expect quit(second) == 0 and second.stderr().is_empty()
  })
}

test "so is one with a misspelled name" with scenarios {
  on_a_machine(() => {
    first = start_with_offers()
    expect screen_after(first, "1r\x15Nour Hadad\r6p").contains(notice_saved)
    first.type_text("1r\x15Nour Haddad\r")
    expect quit(first) == 0

    second = start_at_offers()
    expect screen_after(second, "p").contains(notice_question)
    expect screen_after(second, "y").contains(notice_saved)
    expect notice_on_disk() == sample_notice.replace("1. Noor Haddad", "1. Nour Haddad")
  })
}

test "p asks before it replaces a newer notice from a second copy" with scenarios {
  on_a_machine(() => {
    (first, second) = (start_with_offers(), start_at_offers())
    expect screen_after(first, "{to_row(1)}xp").contains(notice_saved)
    asking = screen_after(second, "p")
    expect notice_on_disk() == notice_without_emil and asking.contains(notice_question)
    expect screen_after(second, "\x1b").contains("The notice wasn't saved.")
    expect notice_on_disk() == notice_without_emil
  })
}

test "of two juries that save one notice at once, one is asked" with scenarios {
  on_a_machine(() => {
    write_file("violin.json", jury_json.encode(jury_of("B A", 2)))
    piano = start_with_sample()
    violin = start_command("violin.json ranking.txt", has_terminal: true)
    for program in [piano, violin] { _ = screen_after(program, "6o2\r") }
    for program in [piano, violin] { program.type_text("p") }
    _ = tasks.sleep(1s)

    (saved, asked) = if notice_on_disk() == two_offers { (piano, violin) } else { (violin, piano) }

    expect screen(saved).contains(notice_saved) and screen(asked).contains(notice_question)
    expect notice_on_disk() == copied_out(screen(saved))
  })
}
