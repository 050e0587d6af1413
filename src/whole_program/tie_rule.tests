// The line that says how far the ranking depends on the tie rule, on the screen and in the file.
import server/scenarios { write_file }
import /src/jury { Jury }
import /src/jury_json
import /src/main { on_a_machine }
import /src/phrases { any_order, may_depend }
import /src/samples { jury_of }
import /src/screens/reading { last_panel }
import ./fixtures { ranking_on_disk, report_of }
import ./machine { screen_after, start }
import ./messages { ranking_saved }

// Checks that one line follows the other on the Ranking and Reasoning screens, and in the file.
fn check_shown_and_saved(jury: Jury, first: Str, second: Str) {
  write_file("jury.json", jury_json.encode(jury))
  program = start()
  for key in ["3", "5"] {
    expect last_panel(screen_after(program, key)).contains("{first} {second}")
  }

  expect screen_after(program, "s").contains(ranking_saved)
  expect ranking_on_disk().contains("\n{first}\n{second}\n\n")
}

test "a winner who has no mark comes with a warning, if the tie rule made a difference"
    with scenarios {
  on_a_machine(() => {
    jury = jury_of("B D C/A, D B C/A, C A D/B", 4)
    expect report_of(jury).contains("\n1. Ben\n2. Cleo (helped by the tie rule)\n3. Ada\n4. Dev\n")
    check_shown_and_saved(
      jury,
      "Uses of the tie rule: 1, of which 1 made a difference.",
      may_depend,
    )
  })
}

test "if it made none, every tie-break order is said to give the ranking" with scenarios {
  on_a_machine(() => {
    (jury, count) = each((jury_of("A B C", 3), 1), (jury_of("A B", 2), 0))
    check_shown_and_saved(
      jury,
      "Uses of the tie rule: {count}, of which 0 made a difference.",
      any_order,
    )
  })
}

test "while nobody is ranked, neither is said" with scenarios {
  on_a_machine(() => {
    write_file("jury.json", jury_json.encode(jury_of("", 3)))
    shown = last_panel(screen_after(start(), each("3", "5")))
    expect shown.contains("Nobody has been ranked yet.")
    expect not shown.contains(may_depend) and not shown.contains(any_order)
  })
}
