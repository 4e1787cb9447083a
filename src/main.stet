// seats FOLDER [--print]
//
// Steps through awarding works council seats, for the election that's kept in FOLDER.
import cli
import error
import io
import screen_io { ScreenIo }
import terminal
import extra/term_ui as ui
import ./app { App }
import ./keeper { Keeper }
import ./storage { ElectionFile }
import ./view
import ./window { Window }
import ./working

// Steps through awarding works council seats. The election is kept in FOLDER.
data Options {
  folder: cli.File,
  print: Bool,  // write the full working to standard output, and exit
}

Options is cli.Cli { folder as "FOLDER" }

// How long the program has to finish after a signal such as SIGTERM.
const time_to_stop = 5s

// Takes over the terminal, runs the view until it ends, and then puts the terminal back.
fn run_on_screen(edit window: Window) -> ui.Ending {
  (ending, received) = terminal.full_screen(time_to_stop, screen => with ScreenIo = screen.io() {
    options = ui.Options { uses_alt: false }
    ui.run(edit window, options, (edit draft, edit provider) => with ui.View = edit provider {
      draft.show()
    })
  }) catch e {
    fail error.other("can't use the terminal: {e}")
  }

  // If a signal stopped the program, it exits by that signal once main has returned.
  if received is some(signal) { Signals.exit_with_signal(signal) }
  ending
}

fn work_on(folder: Path) -> ui.Ending {
  claim never uses ElectionFile.save except [Keeper.save_changes]
  claim never uses App.adopt_trial except [view.show]

  _lock = storage.reserve(folder)
  var window = Window.open(folder)
  ending = run_on_screen(edit window)
  election = window.app.desk.official.election
  window.keeper.save_changes(election) catch problem {
    Console.print(storage.encode(election))
    fail error.other(
      "can't save election.json, so its contents are printed above: {problem.reason}"
    )
  }

  ending
}

fn print_working(folder: Path) {
  var file = ElectionFile.new(folder)
  election = file.load() else fail error.other("that folder holds no election")
  io.write_stdout(working.text(election))
}

fn main() -> u8 {
  options = cli.read<Options>("seats") catch e { return cli.report(e) }
  if options.print {
    print_working(options.folder.path())
    return 0
  }

  match work_on(options.folder.path()) {
    :quit => 0
    :interrupted => 130  // as a shell reports Ctrl-C
  }
}
