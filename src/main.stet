// jury JURY RANKING
//
// Combines the rankings of an audition jury, on a full screen.
import cli
import io
import screen_io { ScreenIo }
import system
import terminal
import extra/term_ui as ui
import ./app { App }
import ./document_file { Contents }
import ./jury { Jury }
import ./jury_file { JuryFile }
import ./jury_json
import ./notice { Notice }
import ./notice_file { NoticeFile }
import ./ranking_file { RankingFile }
import ./report
import ./screens/roster
import ./view

// Only these three write to the disk, and each checks what it's replacing.
claim never uses files except [files.read, JuryFile.save, RankingFile.save, NoticeFile.save]
claim never uses NoticeFile.save except [State.save_notice]

// There are just two ways to remove a judge, and each claims when it may.
claim never uses Jury.remove_judge except [roster.remove]
claim never uses roster.remove except [roster.request_removal, roster.removal_dialog]

// Combines the rankings of an audition jury.
data Options {
  jury: cli.File,     // keeps the names and the lanes, and is saved as you work
  ranking: cli.File,  // gets the final ranking and its reasoning when you press s
}

Options is cli.Cli { jury as "JURY", ranking as "RANKING" }

// How long the program has to finish after a signal such as SIGTERM.
const time_to_stop = 5s
const save_interval = 200ms

// With `uses_alt`, a key that came just after Esc would be lost.
const screen_options = ui.Options { uses_mouse: false, uses_alt: false }

type Document = ranking | notice

// The chair is being asked whether to replace a file, which held these contents.
type Question { document: Document, file_name: Text, contents: Contents }

type State {
  app: App,
  file: JuryFile,
  ranking_file: RankingFile,
  notice_file: NoticeFile,
  question: Question? = none,
}

// After a failure, it isn't known what the file would hold after a power cut.
fn State.needs_saving(self) -> Bool {
  @app.sheet.jury != @file.jury or @app.save_problem is not none
}

// The chair can work on after a failure. The screen shows it, and the save is tried again.
fn State.save(edit self) {
  @app.save_problem = none
  @file.save(@app.sheet.jury) catch e { @app.save_problem = e.unquoted() }
}

fn State.save_ranking(edit self, file: cli.File, approved: Contents? = none) {
  claim NoticeFile.save never called

  if @app.sheet.ranking.places.is_empty() {
    @app.message = "There's no ranking to save yet."
    return
  }

  @ranking_file.save(report.as_text(@app.jury(), @app.sheet.ranking), approved) catch e {
    reason = match e {
      io.Error(problem) => problem.unquoted()
      document_file.Refusal(:holds_something_else) => "{file.text()} holds something else."
      document_file.Refusal(:holds_different_version(contents)) => {
        @question = Question { document: :ranking, file_name: file.text(), contents }
        return
      }
    }

    @app.message = "The ranking wasn't saved: {reason}"
    return
  }

  kind = if @app.jury().unfinished_judges().is_empty() { "final" } else { "provisional" }
  @app.message = "The {kind} ranking is saved in {file.text()}."
}

fn State.save_notice(edit self, ranking: cli.File, approved: Contents? = none) {
  claim never uses files except [NoticeFile.save]

  // What's saved is the notice of the jury as it stands.
  claim before NoticeFile.save(_, _, saved, _) {
    saved == Notice.new(old @app.sheet.jury.value, old @app.sheet.ranking.value)
  }

  not_saved = "The notice wasn't saved"
  results = Notice.new(@app.jury(), @app.sheet.ranking) catch refusal {
    @app.message = "{not_saved}: {refusal.message}"
    return
  }

  path = notice_file.beside(ranking.setting()) else {
    @app.message = "{not_saved}: {ranking.text()} isn't the name of a file."
    return
  }

  name = notice_file.name_of(path)
  @notice_file.save(path, results, approved) catch e {
    reason = match e {
      io.Error(problem) => copy problem.unquoted().trim_prefix("./")
      document_file.Refusal(:holds_something_else) => {
        "{name} holds something else. Move or delete it first."
      }
      document_file.Refusal(:holds_different_version(contents)) => {
        @question = Question { document: :notice, file_name: name, contents }
        return
      }
    }

    @app.message = "{not_saved}: {reason}"
    return
  }

  @app.message = "The notice is saved in {name}."
}

fn State.show_question(edit self, ranking: cli.File) {
  asked = @question else return
  is_yes = view.ask_to_replace(asked.document.name, asked.file_name) else return
  @question = none
  match asked.document {
    _ if not is_yes => @app.message = "The {asked.document.name} wasn't saved."
    :ranking => @save_ranking(ranking, asked.contents)
    :notice => @save_notice(ranking, asked.contents)
  }
}

fn warn_if_ranking_is_out_of_date(app: App, file: cli.File) {
  saved = ranking_file.read(file.path()) catch e { return Log.line("jury: {e}") }
  if saved is some(bytes) and bytes != report.as_text(app.jury(), app.sheet.ranking) {
    Log.line("jury: {file} doesn't match the jury. To save it again, run this and press s.")
  }
}

fn warn_if_notice_is_out_of_date(app: App, ranking: cli.File) {
  path = notice_file.beside(ranking.setting()) else return
  is_out_of_date = notice_file.is_out_of_date(path, app.sheet) catch e {
    return Log.line("jury: {e}")
  }

  if is_out_of_date {
    name = system.unquoted_line(notice_file.name_of(path))
    Log.line("jury: {name} doesn't match the jury. To save it again, run this and press 6 and p.")
  }
}

// Takes over the terminal, runs the view until it ends, and then puts the terminal back.
fn run_on_screen(edit state: State, options: Options) -> ui.Ending {
  // A key that started afresh would get round the claims that a fixed order is kept.
  claim App.new never called

  (ending, received) = terminal.full_screen(time_to_stop, screen => with ScreenIo = screen.io() {
    ui.run(edit state, screen_options, (edit draft, edit provider) => with ui.View = edit provider {
      view.show(edit draft.app)
      if ui.is_pressed(:char('s')) { draft.save_ranking(options.ranking) }
      if draft.app.screen is :offers and ui.is_pressed(:char('p')) {
        draft.save_notice(options.ranking)
      }

      draft.show_question(options.ranking)
      if draft.needs_saving() and ui.every("save", save_interval) { draft.save() }
    })
  })

  // If a signal stopped the program, it exits by that signal once main has returned.
  if received is some(signal) { Signals.exit_with_signal(signal) }
  ending
}

fn main() -> u8 {
  options = cli.read<Options>("jury") catch e { return cli.report(e) }
  file = JuryFile.open(options.jury.path()) catch e {
    return match e {
      io.Error(problem) => io.report(1, "jury: {problem}")
      jury_json.Invalid(invalid) => io.report(
        1,
        "jury: {options.jury} doesn't hold a jury: {system.unquoted_line(invalid.reason)}",
      )
    }
  }

  app = App.new(file.jury.value)
  var state = State {
    ranking_file: RankingFile.new(options.ranking.path(), app.sheet),
    notice_file: NoticeFile.new(app.sheet),
    app,
    file,
  }

  var exit_code: u8 = match run_on_screen(edit state, options) {
    :quit => 0
    :interrupted => 130  // as a shell reports Ctrl-C
  } catch e {
    io.report(1, "jury: can't use the terminal: {e}")
  }

  // The work is saved however the screen ended.
  if state.needs_saving() { state.save() }
  if state.app.save_problem is some(problem) {
    Console.print(jury_json.encode(state.app.jury()))
    exit_code =
      io.report(1, "jury: not saved, so it's printed above: {system.unquoted_line(problem)}")
  }

  warn_if_ranking_is_out_of_date(state.app, options.ranking)
  warn_if_notice_is_out_of_date(state.app, options.ranking)
  exit_code
}
