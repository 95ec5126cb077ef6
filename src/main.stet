// Runs Stroke Order Sheets on the terminal, and saves the library as it changes.
import cli
import io
import screen_io { ScreenIo }
import sockets
import system
import tasks
import terminal
import unix
import extra/term_ui as ui
import extra/tui { Style }
import ./app { App }
import ./screens/view
import ./storage { Storage }

// Draws Chinese characters stroke by stroke, makes practice sheets and checks a pupil's attempt.
// The drawings and the sheet are kept in FOLDER, which is ./characters unless you name another.
data Options { folder: cli.File? }

Options is cli.Cli { folder as "FOLDER" }

// How long the program has to finish after a signal such as SIGTERM.
const time_to_stop = 5s
const stop_signals: List<unix.SignalKind> = [:term, :int, :hup, :quit]
const save_interval = 250ms
const screen_options = ui.Options { uses_mouse: false, uses_alt: false }

type State { app: App, storage: Storage, save_problem: Text? = none }

// After a failure, the teacher can go on drawing, under a warning that stays until a save works.
fn autosave(edit state: State) {
  if ui.every("save", save_interval) {
    state.save_problem = none
    state.storage.save(state.app.library) catch problem { state.save_problem = problem.message() }
  }

  if state.save_problem is some(message) {
    style = Style { color: :red, bold: true, reverse: true }
    ui.overlay(:top_right, () => ui.text("Not saved: {message}", style))
  }
}

// Takes over the terminal, runs the view until it ends, and then puts the terminal back. It also
// returns the signal that ended it, if one did.
fn run_on_screen(edit state: State) -> (ui.Ending, unix.SignalKind?) {
  terminal.full_screen(time_to_stop, screen => with ScreenIo = screen.io() {
    ui.run(edit state, screen_options, (edit draft, edit provider) => with ui.View = edit provider {
      view.show(edit draft.app, page => draft.storage.save_sheet(page))
      autosave(edit draft)
    })
  })
}

fn report(message: Str) -> u8 { io.report(1, "strokes: {system.unquoted_line(message)}") }

// With no first screen to show it on, the news of any rescues follows the reason.
fn refuse_to_start(reason: Str, news: Text?) -> u8 {
  code = report(reason)
  if news is some(message) { report(message) } else { code }
}

// Saves once more, and returns the exit code.
fn finish(edit state: State, ending: ui.Ending, received: unix.SignalKind?) -> u8 {
  state.storage.save_on_leaving(state.app.library) catch problem {
    place = state.storage.rescue(state.app.library)
    return report("not saved: {problem.message()}. Your drawings are {place}")
  }

  // If a signal stopped the program, it exits by that signal once main has returned.
  if received is some(signal) { Signals.exit_with_signal(signal) }
  match ending {
    :quit => 0
    :interrupted => 130  // as a shell reports Ctrl-C
  }
}

fn main() -> u8 {
  // Once the screen has closed, the library is saved, or else rescued and the exit code is 1.
  claim after run_on_screen returned _ {
    (storage.Storage.save_on_leaving returned _) or (storage.Storage.rescue called)
  }

  // It doesn't leave on the strength of an earlier save, without another look at the file.
  claim after run_on_screen returned _ {
    (io.update returned _) or (io.read returned _) or (storage.Storage.rescue called)
  }

  // Exiting by a signal would hide that code.
  claim if storage.Storage.rescue called { result == 1 and Signals.exit_with_signal never called }

  options = cli.read<Options>("strokes") catch e { return cli.report(e) }
  folder: Path = options.folder?.path() else "characters"
  news = storage.news_of_rescues(folder)
  (opened, library) = storage.open(folder) catch problem {
    return refuse_to_start(problem.message(), news)
  }

  var state = State { app: App { library, notice: news else "" }, storage: opened }

  // The screen has its own limit, but this one also ends a last save that hangs.
  sockets.until_signal(stop_signals, time_to_stop, () => {
    (ending, received) = run_on_screen(edit state) catch e {
      return refuse_to_start("can't use the terminal: {e}", news)
    }

    // A signal cancels this task, which would stop it from saving.
    tasks.uncanceled(forever, () => finish(edit state, ending, received))
  }).0
}
