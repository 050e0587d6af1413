// jury JURY RANKING
//
// Combines the rankings of an audition jury, on a full screen.
import cli
import io
import screen_io { ScreenIo }
import system
import terminal
import extra/term_ui as ui
import ./app { App }
import ./document_file { DocumentFile }
import ./jury { Jury }
import ./jury_file { JuryFile }
import ./jury_json
import ./saver { Saver }
import ./screens/roster
import ./view

// Only these two write to the disk, and each checks what it's replacing.
claim never uses files except [files.read, JuryFile.save, DocumentFile.save]
claim never uses DocumentFile.save except [Saver.save]

// There are just two ways to remove a judge, and each claims when it may.
claim never uses Jury.remove_judge except [roster.remove]
claim never uses roster.remove except [roster.request_removal, roster.removal_dialog]

// Combines the rankings of an audition jury.
data Options {
  jury: cli.File,     // keeps the names and the lanes, and is saved as you work
  ranking: cli.File,  // gets the final ranking and its reasoning when you press s
}

Options is cli.Cli { jury as "JURY", ranking as "RANKING" }

// How long the program has to finish after a signal such as SIGTERM.
const time_to_stop = 5s
const save_interval = 200ms

// With `uses_alt`, a key that came just after Esc would be lost.
const screen_options = ui.Options { uses_mouse: false, uses_alt: false }

type State { app: App, file: JuryFile, saver: Saver }

// After a failure, it isn't known what the file would hold after a power cut.
fn State.needs_saving(self) -> Bool {
  @app.sheet.jury != @file.jury or @app.save_problem is not none
}

// The chair can work on after a failure. The screen shows it, and the save is tried again.
fn State.save(edit self) {
  @app.save_problem = none
  @file.save(@app.sheet.jury) catch e { @app.save_problem = e.unquoted() }
}

// Takes over the terminal, runs the view until it ends, and then puts the terminal back.
fn run_on_screen(edit state: State) -> ui.Ending {
  // A key that started afresh would get round the claims that a fixed order is kept.
  claim App.new never called

  (ending, received) = terminal.full_screen(time_to_stop, screen => with ScreenIo = screen.io() {
    ui.run(edit state, screen_options, (edit draft, edit provider) => with ui.View = edit provider {
      view.show(edit draft.app)
      if draft.app.save_request.take() is some(request) {
        draft.saver.save(edit draft.app, request.document, request.approved)
      }

      if draft.needs_saving() and ui.every("save", save_interval) { draft.save() }
    })
  })

  // If a signal stopped the program, it exits by that signal once main has returned.
  if received is some(signal) { Signals.exit_with_signal(signal) }
  ending
}

fn main() -> u8 {
  options = cli.read<Options>("jury") catch e { return cli.report(e) }
  file = JuryFile.open(options.jury.path()) catch e {
    return match e {
      io.Error(problem) => io.report(1, "jury: {problem}")
      jury_json.Invalid(invalid) => io.report(
        1,
        "jury: {options.jury} doesn't hold a jury: {system.unquoted_line(invalid.reason)}",
      )
    }
  }

  app = App.new(file.jury.value)
  var state = State { saver: Saver.new(options.ranking, app.sheet), app, file }
  var exit_code: u8 = match run_on_screen(edit state) {
    :quit => 0
    :interrupted => 130  // as a shell reports Ctrl-C
  } catch e {
    io.report(1, "jury: can't use the terminal: {e}")
  }

  // The work is saved however the screen ended.
  if state.needs_saving() { state.save() }
  if state.app.save_problem is some(problem) {
    Console.print(jury_json.encode(state.app.jury()))
    exit_code =
      io.report(1, "jury: not saved, so it's printed above: {system.unquoted_line(problem)}")
  }

  state.saver.warn_if_out_of_date(state.app.sheet)
  exit_code
}
