// Types at the interface with no terminal, for the tests of each screen.
import extra/term_ui as ui
import extra/tui
import ./app { App }
import ./election { Election }
import ./timeline
import ./view

pub const up = "\x1b[A"
pub const down = "\x1b[B"
pub const right = "\x1b[C"
pub const left = "\x1b[D"
pub const escape = "\x1b"
pub const clear_line = "\x15"

pub data Typist { app: App, session: ui.Session }

pub fn Typist.new(take election: Election, size: (Int, Int) = (80, 24)) -> Typist {
  Typist { app: App.new(election), session: ui.Session.new(size) }
}

// Returns the screen after these keys, with its styles.
pub fn Typist.frame(edit self, keys: Str) -> tui.Frame {
  @session.send_keys(keys, uses_alt: false)
  edit state = @app
  @session.render((edit provider) => with ui.View = edit provider { view.show(edit state) })
}

pub fn Typist.see(edit self, keys: Str) -> Text { @frame(keys).text() }

pub fn Typist.press(edit self, keys: Str) { _ = @see(keys) }

// Tries this figure for the list at that position, and returns the screen after that.
pub fn Typist.recount(edit self, list: Size, votes: Int) -> Text {
  @see("3r{down.repeat(list)}\r{votes}\r")
}

pub fn Typist.official(self) -> Election { @app.desk.official.election }

pub fn Typist.last_position(self) -> Size { timeline.last_position(@app.desk.shown()) }

// Records this candidate's departure on the Count screen, and returns the screen after that.
pub fn Typist.depart(edit self, name: Str) -> Text {
  election = @official()
  names = election.people().map(person => election.candidate(person).name)
  row = names.filter(other => not election.departures.has(other)).find_where(other => other == name)
    else panic("{name} can't depart")
  @see("3x{down.repeat(row)}\ry")
}
