// watershed [HILLS]
//
// Runs the exercise on the terminal until the learner quits.
import cli
import io
import screen_io { ScreenIo }
import terminal
import extra/term_ui as ui
import ./app { App }
import ./messages
import ./view

// Walk the boundary of a stream's catchment, and test it with drops of rain.
data Options {
  hills: u32?,  // the number of the hills to walk; random if left out
}

Options is cli.Cli { hills as "HILLS" }

// Random hills get a number that's short enough to read out to a class.
const random_hills = 10_000

// How long the program has to finish after a signal such as SIGTERM.
const time_to_stop = 5s

// Takes over the terminal, runs the view until it ends, and then puts the terminal back.
fn run_on_screen(edit app: App) -> ui.Ending {
  (ending, received) = terminal.full_screen(time_to_stop, screen => with ScreenIo = screen.io() {
    ui.run(
      edit app,
      ui.Options { uses_mouse: false },
      (edit draft, edit provider) => with ui.View = edit provider { view.show(edit draft) },
    )
  })

  // If a signal stopped the program, it exits by that signal once main has returned.
  if received is some(signal) { Signals.exit_with_signal(signal) }
  ending
}

fn main() -> u8 {
  options = cli.read<Options>("watershed") catch e { return cli.report(e) }
  var app = App.new(options.hills else u32(Random.below(random_hills)), terminal.palette(:output))
  app.briefing = :rules
  ending = run_on_screen(edit app) catch e {
    return io.report(1, "watershed: can't use the terminal: {e}")
  }

  // The screen is gone by now, so this leaves her something to hand in.
  for closed in app.closed_loops {
    Console.print("Hills {closed.seed}: {messages.summary(closed.score, closed.is_retry)}")
  }

  match ending {
    :quit => 0
    :interrupted => 130  // as a shell reports Ctrl-C
  }
}
