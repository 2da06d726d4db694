// bonding PLANT PLAN
//
// A full-screen editor for the bonding groups of each fiber node.
import cli
import io
import screen_io { ScreenIo }
import system { unquoted_line }
import terminal
import extra/term_ui as ui
import ./app { App }
import ./document { Document, FileProblem }
import ./plant_file { BadPlant }
import ./view

// Nothing is written except by a save, which checks every group.
claim never uses files except [files.read, Document.save]

// Edits the bonding groups of each fiber node.
data Options {
  plant: cli.File,  // the nodes, their channels and the modem models, as JSON
  plan: cli.File,   // the groups, which the first save creates
}

Options is cli.Cli { plant as "PLANT", plan as "PLAN" }

// How long the program has to finish after a signal such as SIGTERM.
const time_to_stop = 5s

type Failure { message: Text }

// Takes over the terminal, runs the view until it ends, and then puts the terminal back.
fn run_on_screen(edit app: App) -> ui.Ending {
  // No key uses Alt, and this way a letter that's typed straight after Escape isn't taken for one.
  options = ui.Options { uses_alt: false }
  (ending, received) = terminal.full_screen(time_to_stop, screen => with ScreenIo = screen.io() {
    ui.run(edit app, options, (edit draft, edit provider) => with ui.View = edit provider {
      view.show(edit draft)
    })
  }) catch e {
    fail Failure { message: "can't use the terminal: {e}" }
  }

  // If a signal stopped the program, it exits by that signal once main has returned.
  if received is some(signal) { Signals.exit_with_signal(signal) }
  ending
}

fn run(options: Options) -> u8 {
  document = Document.open(options.plan.path(), options.plant.path()) catch e {
    message = match e {
      BadPlant(problem) => "can't read the plant: {problem.reason}"
      FileProblem(problem) => "can't load the plan: {problem.reason}"
    }

    fail Failure { message }
  }

  var app = App(document)
  ending = run_on_screen(edit app)
  if app.document.has_unsaved_edits { Log.line("bonding: the latest edits weren't saved") }
  match ending {
    :quit => 0
    :interrupted => 130  // as a shell reports Ctrl-C
  }
}

fn main() -> u8 {
  options = cli.read<Options>("bonding") catch e { return cli.report(e) }
  run(options) catch failure { io.report(1, "bonding: {unquoted_line(failure.message)}") }
}
