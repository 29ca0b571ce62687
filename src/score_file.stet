// Keeps the best scores in a JSON file in the player's state folder.
import io
import json
import settings
import ./scores { Scores, is_best_of }

// Why the scores can't be read or saved, and where.
pub data Trouble { reason: Text, path: Text }

// The reason comes first, since the screen cuts off what doesn't fit, and a path can be any length.
pub Trouble is Shown {
  fn text(self) -> Text { "{@reason} ({@path})" }
}

// The file has something in it that isn't scores, which only the player can put right.
pub data Damaged { trouble: Trouble }

pub Damaged is Shown {
  fn text(self) -> Text { "Mend or remove the file: {@trouble}" }
}

fn folder() -> Path {
  settings.path("XDG_STATE_HOME/freight-yard")
    else settings.path("HOME/.local/state/freight-yard")
    else fail settings.invalid("HOME", "it isn't set")
}

fn file() -> Path { "{folder()}/scores.json" }

// Turns a failure of the disk, or of the file's contents, into Trouble or Damaged.
fn explaining<R>(work: fn() -> R fails io.Error | json.Error | settings.Invalid) -> R {
  work() catch e {
    match e {
      io.Error(error) => fail Trouble { reason: "{error.reason}", path: error.path }
      json.Error(error) => fail Damaged {
        trouble: Trouble { reason: "{error}", path: file().display() },
      }
      settings.Invalid(error) => fail error
    }
  }
}

// A file of no bytes has no scores.
fn scores_in(contents: [u8]) -> Scores {
  if contents.is_empty() { Scores.new() } else { json.decode_saved<Scores>(contents) }
}

pub fn load() -> Scores {
  explaining(() => {
    contents = io.read(file()) catch io.Error { reason: :missing, .. } { return Scores.new() }
    scores_in(contents)
  })
}

// Merges the scores with the file's, since another copy of the game may have saved some meanwhile,
// and returns what the file then has. A file that can't be read is left as it is.
pub fn save(scores: Scores) -> Scores {
  claim never uses files except [io.make_private_folders, io.update]
  claim if succeeds { io.update returned _ }

  explaining(() => io.make_private_folders(folder()))
  var merged = Scores.new()
  explaining(() => io.update(file(), wait: 2s, contents => {
    // What's written reads back as the best of the file's scores and the player's.
    claim if succeeds {
      json.spells(result, merged)
        and if contents is some(bytes) and bytes.size > 0 {
          json.decode_saved<Scores>(bytes) returns saved and is_best_of(merged, saved, scores)
        } else {
          is_best_of(merged, scores, scores)
        }
    }

    merged = if contents is some(saved) { scores_in(saved) } else { Scores.new() }
    merged.merge(scores)
    json.encode(merged).into_bytes()
  }))

  merged
}
