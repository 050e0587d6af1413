// The offers and withdrawals, on the screen and in the ranking's file.
import server/scenarios { HostProcess, read_file, write_file }
import /src/jury_json
import /src/main { on_a_machine }
import /src/samples { jury_of }
import /src/screens/reading { above_panels, last_panel }
import ./fixtures { ranking_on_disk, start_with_sample, start_with_sample_saved, to_row }
import ./machine { quit, screen_after, start }
import ./messages { ranking_saved }

const same_offers = "Every tie-break order gives these offers."

// Returns the words of the Offers screen's lines and groups, without the borders around them.
fn offers_shown(shown: Str) -> Text { "{above_panels(shown)} {last_panel(shown)}" }

// Presses s, and returns the file's OFFERS section and all the rest of it.
fn save_and_split(program: HostProcess) -> (Text, Text) {
  expect screen_after(program, "s").contains(ranking_saved)
  text = ranking_on_disk()
  (opening, some(rest)) = text.cut_text("OFFERS\n======\n") else panic("it has no offers")
  (offers, some(ending)) = rest.cut_text("\n\nCIRCLES\n") else panic("they aren't second")
  (offers, "{opening}CIRCLES\n{ending}")
}

test "the sample's offers are shown and saved, and every other section is as it was"
    with scenarios {
  on_a_machine(() => {
    program = start_with_sample_saved()
    plain = ranking_on_disk()
    expect offers_shown(screen_after(program, "6o2\rw2\r"))
      == "{same_offers} Offered (2 of 2) 1 Yuna Park 2 Emil Novak "
        + "Waiting list (2 of 2) 3 Noor Haddad 4 Kofi Mensah "
        + "Not offered 5 Tomás Reis 6 Alice Brandt"

    (offers, rest) = save_and_split(program)
    expect rest == plain and offers == """
      Every tie-break order gives these offers.

      Offered (2 of 2)
        1. Yuna Park
        2. Emil Novak

      Waiting list (2 of 2)
        3. Noor Haddad
        4. Kofi Mensah

      Not offered
        5. Tomás Reis
        6. Alice Brandt
      """
    expect last_panel(screen_after(program, "5n"))
      .starts_with("OFFERS {same_offers} Offered (2 of 2)")
  })
}

test "a withdrawal passes the offer on, and outlasts a renaming and a restart" with scenarios {
  on_a_machine(() => {
    first = start_with_sample_saved()
    plain = ranking_on_disk()
    expect offers_shown(screen_after(first, "6o2\rw2\r{to_row(1)}x"))
      == "{same_offers} Offered (2 of 2) 1 Yuna Park 3 Noor Haddad "
        + "Waiting list (2 of 2) 4 Kofi Mensah 5 Tomás Reis "
        + "Not offered 6 Alice Brandt Withdrawn 2 Emil Novak"

    (offers, rest) = save_and_split(first)
    expect rest == plain and offers.ends_with("\nWithdrawn\n  2. Emil Novak")
    expect offers_shown(screen_after(first, "o1\r"))
      .starts_with("{same_offers} Offered (1 of 1) 1 Yuna Park Waiting list (2 of 2) 3 Noor Haddad")

    kept = offers_shown(screen_after(first, "1r\x15Emil Novák\r6"))
    expect kept.ends_with("Withdrawn 2 Emil Novák") and quit(first) == 0

    second = start()
    expect offers_shown(screen_after(second, "6")) == kept
    reinstated = offers_shown(screen_after(second, "{to_row(5)}x"))
    expect reinstated.contains("(2 of 2) 2 Emil Novák") and not reinstated.contains("Withdrawn")
    expect offers_shown(screen_after(second, "u")) == kept
  })
}

test "the sample's last offer is borderline, until there's no choice to make" with scenarios {
  on_a_machine(() => {
    program = start_with_sample()
    expect offers_shown(screen_after(program, "6o5\r")).starts_with(
      "The tie-break order may have decided the offers among Tomás Reis and Alice Brandt. Offered"
    )

    withdrawn = offers_shown(screen_after(program, "{to_row(5)}x"))
    expect withdrawn.starts_with(same_offers) and withdrawn.ends_with("Withdrawn 6 Alice Brandt")
    expect offers_shown(screen_after(program, "xo9\rw2\r"))
      == "{same_offers} Offered (6 of 9) 1 Yuna Park 2 Emil Novak 3 Noor Haddad 4 Kofi Mensah "
        + "5 Tomás Reis 6 Alice Brandt"
  })
}

test "an offer with no mark can be borderline" with scenarios {
  on_a_machine(() => {
    write_file("jury.json", jury_json.encode(jury_of("B D C/A, D B C/A, C A D/B", 4)))
    expect offers_shown(screen_after(start(), "6o1\r"))
      .contains("among Ben, Ada and Dev. Offered (1 of 1) 1 Ben Not offered")
  })
}

test "someone whom few judges ranked is noted on the screen and in the file" with scenarios {
  on_a_machine(() => {
    write_file("jury.json", jury_json.encode(jury_of("C B/AD, B D A/C, B A/CD, A C/BD, A C/BD", 4)))
    program = start()
    expect offers_shown(screen_after(program, "6o1\rw2\r"))
      == "{same_offers} Offered (1 of 1) 1 Ben "
        + "Waiting list (2 of 2) 2 Dev (ranked by 1 of 5 judges) 3 Ada Not offered 4 Cleo"
    expect save_and_split(program).0.contains("\n  2. Dev (ranked by 1 of 5 judges)\n  3. Ada\n")
  })
}

test "a late candidate who withdraws no longer makes the ranking provisional" with scenarios {
  on_a_machine(() => {
    program = start_with_sample()
    waiting = offers_shown(screen_after(program, "1aZoe\r\x1b6o9\r"))
    expect waiting.starts_with("PROVISIONAL: ") and waiting.ends_with("Not offered Zoe")
    for key in ["3", "5"] { expect screen_after(program, key).contains("PROVISIONAL") }
    expect screen_after(program, "s").contains("The provisional ranking is saved")
    expect ranking_on_disk().contains("OFFERS\n======\nPROVISIONAL: ")

    expect offers_shown(screen_after(program, "6x")).ends_with("6 Alice Brandt Withdrawn Zoe")
    for key in ["2", "3", "4", "5", "6"] {
      expect not screen_after(program, key).contains("PROVISIONAL")
    }

    (offers, rest) = save_and_split(program)
    expect offers.ends_with("\nWithdrawn\n  Zoe") and not (offers + rest).contains("PROVISIONAL")
    expect screen_after(program, "1").contains("Zoe (withdrawn)")
  })
}

test "an s that's typed for a number saves nothing" with scenarios {
  on_a_machine(() => {
    expect screen_after(start_with_sample(), "6osix\r")
      .contains("Type a whole number from 0 to 999.")
    expect read_file("ranking.txt") is none
  })
}
