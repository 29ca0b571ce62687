// freight-yard
//
// A shunting puzzle that fills the terminal.
import cli
import io
import screen_io { ScreenIo }
import system
import terminal
import extra/term_ui as ui
import ./app { App }
import ./score_file { Damaged }
import ./scores { Scores, is_best_of }
import ./view

// Nothing else can write the scores' file, or remove it.
claim never uses files except [files.read, score_file.save]

// Sort freight cars into a departing train, with as few couplings as you can.
data Options is cli.Cli {}

// How long the program has to finish after a signal such as SIGTERM.
const time_to_stop = 5s

// The game can be played without the saved scores, so a failure is only shown.
fn app_with_saved_scores() -> App {
  saved = score_file.load() catch e {
    var app = App.new(Scores.new())
    app.score_trouble = if e is Damaged(_) {
      "Can't save scores. {e}"
    } else {
      "Can't read your scores: {e}"
    }

    return app
  }

  App.new(saved)
}

fn save_scores(edit app: App) {
  claim if app.saving is :failed {
    identical(app.scores, old app.scores)
  } else {
    any score_file.save(handed) returned saved {
      identical(handed, old app.scores) and is_best_of(app.scores, old app.scores, saved)
    }
  }

  saved = score_file.save(app.scores) catch e {
    app.saving = :failed
    app.score_trouble = if e is Damaged(_) {
      "Can't save scores. {e}"
    } else {
      "Can't save your scores: {e}"
    }

    return
  }

  app.merge_scores(saved)
  (app.saving, app.score_trouble) = (:done, "")
}

// Takes over the terminal, runs the view until it ends, and then puts the terminal back.
fn run_on_screen(edit app: App) -> ui.Ending {
  options = ui.Options { uses_mouse: false, uses_alt: false }
  (ending, received) = terminal.full_screen(time_to_stop, screen => with ScreenIo = screen.io() {
    ui.run(edit app, options, (edit draft, edit provider) => with ui.View = edit provider {
      view.show(edit draft)
      if draft.saving is :due { save_scores(edit draft) }
    })
  })

  // If a signal stopped the program, it exits by that signal once main has returned.
  if received is some(signal) { Signals.exit_with_signal(signal) }
  ending
}

pub fn main() -> u8 {
  _ = cli.read<Options>("freight-yard") catch e { return cli.report(e) }
  var app = app_with_saved_scores()
  ending = run_on_screen(edit app) catch e {
    return io.report(1, "freight-yard: can't use the terminal: {e}")
  }

  if app.saving is not :done {
    save_scores(edit app)
  } else if not app.score_trouble.is_empty() {
    // There's nothing to save, but the player may have mended the file since the start.
    app.score_trouble = app_with_saved_scores().score_trouble
  }

  // The screen may have had room for only the start of this.
  if not app.score_trouble.is_empty() {
    Log.line("freight-yard: {system.unquoted_line(app.score_trouble)}")
  }

  if app.saving is :failed { return 1 }

  match ending {
    :quit => 0
    :interrupted => 130  // as a shell reports Ctrl-C
  }
}
