// seats FOLDER
//
// An election desk's table of returns. The election is kept in FOLDER.
import cli
import io
import screen_io { ScreenIo }
import system
import terminal
import unicode
import extra/term_ui as ui
import ./app
import ./naming
import ./reload_keys
import ./start
import ./storage

// Only storage's two saves write a file, and only after the folder has been locked.
claim never uses files except [
  files.read,
  io.make_folders,
  io.lock,
  storage.save,
  storage.save_bulletin,
]

claim before storage.save(_, _, _) { io.lock returned _ }
claim before storage.save_bulletin(_, _, _, _, _) { io.lock returned _ }

// Loading the file makes its bytes known, so only opening the desk, once, and `r` with its question
// may do it.
claim before start.open(_) { start.open never called }
claim never uses storage.load except [start.open, app.App.reload]
claim never uses app.App.reload except [reload_keys.in_table, reload_keys.in_question]
claim never uses storage.read_returns except [storage.load, storage.read_if_known]

// Unicode's own key tells ı from I, and one space from two, so no name is compared by it alone.
claim never uses unicode.name_key except [naming.key]

// Tracks an election's returns and seats, and keeps them in FOLDER.
data Options { folder: cli.File }

Options is cli.Cli { folder as "FOLDER" }

// How long the program has to finish after a signal such as SIGTERM.
const time_to_stop = 5s

// Without the mouse, text can be selected and copied. Without Alt, a key can follow Esc at once.
const screen_options = ui.Options { uses_mouse: false, uses_alt: false }

type Failure { message: Text }

fn run(folder: Path) -> ui.Ending {
  io.make_folders(folder) catch e { fail Failure { message: "can't make the folder: {e}" } }

  // Two desks on one folder would overwrite each other's reports.
  _lock = io.lock("{folder}/", 0s) catch e {
    if e.reason is :busy {
      fail Failure { message: "another desk has that folder open" }
    }

    fail Failure { message: "can't open the folder: {e}" }
  }

  var state = start.open(folder) catch e { fail Failure { message: "can't read the returns: {e}" } }
  (ending, received) = terminal.full_screen(time_to_stop, screen => with ScreenIo = screen.io() {
    ui.run(edit state, screen_options, (edit draft, edit provider) => with ui.View = edit provider {
      start.show(edit draft)
    })
  }) catch e {
    fail Failure { message: "can't use the terminal: {e}" }
  }

  // If a signal stopped the program, it exits by that signal once main has returned.
  if received is some(signal) { Signals.exit_with_signal(signal) }
  ending
}

fn main() -> u8 {
  options = cli.read<Options>("seats") catch e { return cli.report(e) }
  ending = run(options.folder.path()) catch failure {
    return io.report(1, "seats: {system.unquoted_line(failure.message)}")
  }

  match ending {
    :quit => 0
    :interrupted => 130  // as a shell reports Ctrl-C
  }
}
