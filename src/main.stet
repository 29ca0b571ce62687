// freight-yard
//
// A shunting puzzle that fills the terminal.
import cli
import io
import screen_io { ScreenIo }
import system
import terminal
import extra/term_ui as ui
import ./app { App }
import ./saving { Saving }
import ./score_file
import ./scores { Scores, is_best_of }
import ./view

// Nothing else can write the scores' file, or remove it.
claim never uses files except [files.read, score_file.save]

// Sort freight cars into a departing train, with as few couplings as you can.
data Options is cli.Cli {}

// How long the program has to finish after a signal such as SIGTERM.
const time_to_stop = 5s

// The game can be played without the saved scores, so a failure is only shown.
fn load_scores() -> (Scores, Saving) {
  saved = score_file.load() catch trouble { return (Scores.new(), :unread(trouble)) }
  (saved, :done)
}

fn save_scores(edit app: App) {
  claim if app.saving is :failed(_) {
    identical(app.scores, old app.scores)
  } else {
    any score_file.save(handed) returned saved {
      identical(handed, old app.scores) and is_best_of(app.scores, old app.scores, saved)
    }
  }

  saved = score_file.save(app.scores) catch trouble {
    app.saving = :failed(trouble)
    return
  }

  app.merge_scores(saved)
  app.saving = :done
}

// Takes over the terminal, runs the view until it ends, and then puts the terminal back.
fn run_on_screen(edit app: App) -> ui.Ending {
  options = ui.Options { uses_mouse: false, uses_alt: false }
  (ending, received) = terminal.full_screen(time_to_stop, screen => with ScreenIo = screen.io() {
    ui.run(edit app, options, (edit draft, edit provider) => with ui.View = edit provider {
      view.show(edit draft)
      if draft.saving is :due { save_scores(edit draft) }
    })
  })

  // If a signal stopped the program, it exits by that signal once main has returned.
  if received is some(signal) { Signals.exit_with_signal(signal) }
  ending
}

pub fn main() -> u8 {
  _ = cli.read<Options>("freight-yard") catch e { return cli.report(e) }
  (scores, saving) = load_scores()
  var app = App.new(scores, saving)
  ending = run_on_screen(edit app) catch e {
    return io.report(1, "freight-yard: can't use the terminal: {e}")
  }

  match app.saving {
    :done => {}
    :unread(_) => app.saving = load_scores().1  // The player may have mended the file since.
    :due | :failed(_) => save_scores(edit app)
  }

  // The screen may have had room for only the start of this.
  if app.saving.warning() is some(warning) {
    Log.line("freight-yard: {system.unquoted_line(warning)}")
  }

  if app.saving is :failed(_) { return 1 }

  match ending {
    :quit => 0
    :interrupted => 130  // as a shell reports Ctrl-C
  }
}
