// Keeps the best scores in a JSON file in the player's state folder.
import io
import json
import settings
import ./saving { Trouble }
import ./scores { Scores, is_best_of }

fn folder() -> Path {
  {
    settings.path("XDG_STATE_HOME/freight-yard")
      else settings.path("HOME/.local/state/freight-yard")
      else fail settings.invalid("HOME", "it isn't set")
  } catch error {
    fail Trouble.no_folder("{error}")
  }
}

fn file() -> Path { "{folder()}/scores.json" }

// Turns a failure of the disk, or of the file's contents, into Trouble.
fn explaining<R>(work: fn() -> R fails io.Error | json.Error | Trouble) -> R {
  work() catch e {
    match e {
      io.Error(error) => fail Trouble.disk("{error.reason}", error.path)
      json.Error(error) => fail Trouble.damaged("{error}", file().display())
      Trouble(trouble) => fail trouble
    }
  }
}

// A file of no bytes has no scores.
fn scores_in(contents: [u8]) -> Scores {
  if contents.is_empty() { Scores.new() } else { json.decode_saved<Scores>(contents) }
}

pub fn load() -> Scores {
  explaining(() => {
    contents = io.read(file()) catch io.Error { reason: :missing, .. } { return Scores.new() }
    scores_in(contents)
  })
}

// Merges the scores with the file's, since another copy of the game may have saved some meanwhile,
// and returns what the file then has. A file that can't be read is left as it is.
pub fn save(scores: Scores) -> Scores {
  claim never uses files except [io.make_private_folders, io.update]
  claim if succeeds { io.update returned _ }

  explaining(() => io.make_private_folders(folder()))
  var merged = Scores.new()
  explaining(() => io.update(file(), wait: 2s, contents => {
    // What's written reads back as the best of the file's scores and the player's.
    claim if succeeds {
      json.spells(result, merged)
        and if contents is some(bytes) and bytes.size > 0 {
          json.decode_saved<Scores>(bytes) returns saved and is_best_of(merged, saved, scores)
        } else {
          is_best_of(merged, scores, scores)
        }
    }

    merged = if contents is some(saved) { scores_in(saved) } else { Scores.new() }
    merged.merge(scores)
    json.encode(merged).into_bytes()
  }))

  merged
}
