// How things stand with the score file, and what the player is told about it.

// Why the scores can't be read or saved.
pub type Trouble =
  | damaged(reason: Text, path: Text)  // It has something other than scores in it.
  | disk(reason: Text, path: Text)
  | no_folder(reason: Text)  // The environment doesn't say where it goes.

pub type Saving =
  | done
  | unread(Trouble)  // The file couldn't be read, and there's nothing to save yet.
  | due              // main tries to save before the screen is next painted.
  | failed(Trouble)

// The reason comes first, since the screen cuts off what doesn't fit, and a path can be any length.
fn Trouble.details(self) -> Text {
  match self {
    :damaged(reason, path) | :disk(reason, path) => "{reason} ({path})"
    :no_folder(reason) => reason
  }
}

pub fn Saving.warning(self) -> Text? {
  match self {
    :done | :due => none
    :unread(trouble) | :failed(trouble) if trouble is :damaged(_, _) =>
      "Can't save scores. Mend or remove the file: {trouble.details()}"
    :unread(trouble) => "Can't read your scores: {trouble.details()}"
    :failed(trouble) => "Can't save your scores: {trouble.details()}"
  }
}

test Saving.warning {
  :unread(:disk("why", "a/b"))    => "Can't read your scores: why (a/b)"
  :failed(:disk("why", "a/b"))    => "Can't save your scores: why (a/b)"
  :unread(:damaged("why", "a/b")) => "Can't save scores. Mend or remove the file: why (a/b)"
  :failed(:damaged("why", "a/b")) => "Can't save scores. Mend or remove the file: why (a/b)"
  :failed(:no_folder("why"))      => "Can't save your scores: why"
}
