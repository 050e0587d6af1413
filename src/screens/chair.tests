// Runs the whole view with no terminal, as a chair would use it.
import extra/term_ui as ui
import extra/tui { Frame }
import /src/app { App }
import /src/jury { Jury }
import /src/jury_json
import /src/samples { sample_jury }
import /src/view

pub data Chair { app: App, session: ui.Session }

pub fn Chair.new(take jury: Jury, size: (Int, Int) = (80, 24)) -> Chair {
  Chair { app: App.new(jury), session: ui.Session.new(size) }
}

pub fn Chair.render(edit self) -> Frame {
  @session.render((edit provider) => with ui.View = edit provider { view.show(edit @app) })
}

// Returns the text on the screen after these keys.
pub fn Chair.press(edit self, keys: Str) -> Text {
  @session.send_keys(keys, uses_alt: false)
  @render().text()
}

pub fn Chair.with_sample() -> Chair { Chair.new(jury_json.decode(sample_jury)) }

pub fn Chair.ranked_names(self) -> List<Text> { @app.jury().names(@app.in_ranked_order()) }
