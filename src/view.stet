// The frame around every screen, and the keys that work on all of them.
import extra/term_ui as ui
import extra/tui { Style }
import ./app { App, Screen }
import ./count_screen
import ./dialogs
import ./lists_screen
import ./rules_screen

pub fn show(edit app: App) {
  // Nothing is adopted until the committee answers y.
  claim before App.adopt_trial(_) { last ui.is_pressed(key: :char('y')) returned true }

  header(edit app)

  // The screen only gets the rows that are left, so it can't push the keys or a warning out of
  // sight.
  ui.with_size((_, height) => match app.screen {
    :rules => rules_screen.show(edit app)
    :lists => lists_screen.show(edit app)
    :count => count_screen.show(edit app, height)
  })

  if ui.is_pressed(:char('q'), help: "quit") { ui.quit() }
  ui.key_help()
  notice(edit app)
  dialogs.show(edit app)
}

fn header(edit app: App) {
  ui.row(gap: 1, () => {
    for screen in Screen.all {
      is_open = screen == app.screen
      ui.label(" {screen.key} {screen.title} ", style: Style { bold: is_open, reverse: is_open })
      if ui.is_pressed(:char(screen.key)) { app.open(screen) }
    }

    ui.label(
      app.desk.official.election.title,
      style: Style { bold: true },
      align: :right,
      width: :fill,
    )
  })
}

fn notice(edit app: App) {
  if app.notice.is_empty() { return }

  ui.label(app.notice, style: Style { bold: true })
  ui.intercept_keys(_ => {
    app.notice.clear()
    false
  })
}
