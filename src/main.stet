// reaper [--grace TIME]
//
// Picks a process on the terminal, and stops it and all that it started.
import cli
import io
import screen_io { ScreenIo }
import system
import terminal
import unix { Process, ProcessControl }
import extra/term_ui as ui
import ./app { App }
import ./deferred { Deferred, Deferring, Unwritten }
import ./job
import ./process_table { ProcFs, ProcessTable, take_snapshot }
import ./suspension
import ./target
import ./type_ahead { LastBytes, Separating, TypeAhead }
import ./users { Users }
import ./view
import ./walk

// Every signal goes through one of these three, and so keeps to the claims there.
claim never uses programs except [
  walk.Walk.advance,
  suspension.Suspension.suspend,
  suspension.Suspension.wake,
]

claim never uses walk.Walk.advance except [target.Target.update]
claim never uses suspension.Suspension.suspend except [target.Target.update]
claim never uses target.Target.update except [App.update]

// A job starts only from the process that the user selects, or moves to.
claim never uses job.Job.new except [target.Target.new]
claim never uses target.Target.new except [App.open_selected, App.move_up, App.move_back]
claim never uses App.open_selected except [view.show]
claim never uses App.move_up except [view.show]
claim never uses App.move_back except [view.show]

// Only the view starts a walk or takes it further, so the claims there cover every signal.
claim never uses target.Target.start except [view.show]
claim never uses App.update except [view.show]

// Stops a process and all that it started, leaves first.
data Options {
  grace: Duration = 5s,  // how long a process has to stop before it's forced
}

Options is cli.Cli { grace as "-g --grace TIME" }

// How long the program has to finish after a signal such as SIGTERM.
const time_to_stop = 5s

// Runs the view until it ends, and wakes the job before anything that could fail or hang.
fn run_view(edit app: App) -> ui.Ending {
  claim app.holds_nothing()

  ending = with ScreenIo = Deferring {} {
    ui.run(edit app, (edit draft, edit provider) => with ui.View = edit provider {
      view.show(edit draft)
    })
  }

  app.wake_target()
  deferred.flush()
  ending
}

// Takes over the terminal, runs the view, and then puts the terminal back.
fn run_on_screen(edit app: App) -> ui.Ending {
  (ending, received) = terminal.full_screen(time_to_stop, screen => {
    // The terminal is already ours, so keys that are typed during this wait aren't echoed or lost.
    app.take_first_readings()
    with ScreenIo = screen.io(), Deferred = Unwritten {}, TypeAhead = LastBytes {} {
      with ScreenIo = Separating {} { run_view(edit app) }
    }
  })

  // If a signal stopped the program, it exits by that signal once main has returned.
  if received is some(signal) { Signals.exit_with_signal(signal) }
  ending
}

fn run(grace: Duration) -> u8 {
  snapshot = take_snapshot() catch e {
    return io.report(1, "reaper: can't read the process table: {system.unquoted_line(e.reason)}")
  }

  var app = App.new(snapshot, grace, Users.read())
  ending = run_on_screen(edit app) catch e {
    return io.report(1, "reaper: can't use the terminal: {e}")
  }

  if app.target is some(picked) and picked.is_reaping {
    left = picked.job.living_count().with_noun("process", "processes")
    io.print_error("reaper: the walk was interrupted with {left} still running")
  }

  match ending {
    :quit => 0
    :interrupted => 130  // as a shell reports Ctrl-C
  }
}

fn main() -> u8 {
  options = cli.read<Options>("reaper") catch e { return cli.report(e) }
  with ProcessTable = ProcFs { own_pid: Process.pid() } { run(options.grace) }
}
