// The frame around every screen, and the keys that work on all of them.
import extra/term_ui as ui
import extra/tui { Style }
import ./app { App }
import ./dialogs
import ./rules_screen

pub fn show(edit app: App) {
  ui.label(app.desk.official.title, style: Style { bold: true })
  rules_screen.show(edit app)
  if ui.is_pressed(:char('q'), help: "quit") { ui.quit() }
  ui.key_help()
  dialogs.show(edit app)
}
