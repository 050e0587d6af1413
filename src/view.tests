// A Session runs the view with no terminal.
import ./jury { Jury }

// Returns the text on the screen after these keys are typed.
fn screen_after(keys: Str) -> Text {
  var app = App.new(Jury.new()), session = ui.Session.new((80, 24))
  session.send_keys(keys)
  frame = session.render((edit provider) => with ui.View = edit provider { show(edit app) })
  frame.text()
}

test "names are typed one after another, and an empty one closes the dialog" {
  screen = screen_after("aAda\rBen\r\r")
  expect screen.contains("Ada") and screen.contains("Ben") and not screen.contains("New candidate")
}

test "a name that's refused is explained until the next key" {
  expect screen_after("aAda\rada\r").contains("already on the list")
  expect not screen_after("aAda\rada\rm").contains("already on the list")
}
