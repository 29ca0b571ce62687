// Best scores, and warnings about them, as the screens show them. score_file.tests has the disk.
import ./helpers {
  Player, hinted_key, in_three, in_two, lines_with, not_saved, screen_after, selected_entry, title,
}

test "only a better score replaces a best" {
  var scores = Scores.new()
  for (couplings, best) in [(5, 5), (6, 5), (5, 5), (4, 4)] {
    scores.record("Halt", couplings)
    expect scores.best("Halt") == best
  }

  scores.record("Spur", 9)
  expect scores.best("Halt") == 4 and scores.best("Spur") == 9 and scores.best("Wharf") is none
}

test "a finish sets the best score, and a worse one leaves it" {
  expect screen_after(in_three).contains("Best 3")
  expect screen_after(in_three + "r" + in_two).contains("Best 2")
  expect screen_after(in_two + "r" + in_three).contains("Best 2")
  expect screen_after(in_two + "y").contains("1 of 12 at par")
}

test "a finish over par has no star, and the twelve keep their own count" {
  var scores = Scores.new()
  scores.record("Primrose Halt", 2)
  var player = Player.with_scores(scores)
  player.press("f\r")
  while not player.shows_count(1) { player.press(hinted_key(player.press("h"))) }
  player.press("uc")
  expect title(player.follow_hints()) == "Easy 1 Couplings 4 Par 3 Best 4"
  expect selected_entry(player.press("y")) == "▶ Easy 1 Par 3 Best 4 0 of 999 at par"
  player.press("\r")
  expect title(player.follow_hints()) == "Easy 1 Couplings 3 Par 3 Best 3"

  var again = Player.with_scores(player.app.scores)
  list = again.press("")
  expect list.contains("1 of 12 at par") and lines_with(list, "★")[0].contains("Primrose Halt")
  expect selected_entry(again.press("f<")) == "▶ Easy 1 Par 3 Best 3 ★ 1 of 999 at par"
}

test "a warning about the scores has its row to itself, when a finish is shown again" {
  var player = Player.new(80, 22)
  player.press("\r" + in_two + "rz")
  expect player.fail_to_save().lines()[19].trim() == not_saved
}

test "a warning about the scores shows on the fresh yards, and after a finish there" {
  var player = Player.new(80, 22)
  player.fail_to_save()
  expect player.press("f").lines()[20].trim() == not_saved
  player.press("\r")
  _ = player.follow_hints()
  expect player.fail_to_save().lines()[19].trim() == not_saved
}
