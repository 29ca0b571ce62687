import ./helpers { small_yard }

type Action = make(Move) | throw_to(Siding) | run_to(Siding) | undo | restart
type Siding = Size where it < 3

fn new_game() -> Game { Game.new(small_yard()) }

test "only couplings count" {
  var game = new_game()
  for move in [Move.push_in, :couple, :uncouple, :couple, :uncouple, :pull_out] { game.play(move) }
  expect game.couplings() == 2
}

test "a refused coupling costs nothing" {
  var game = new_game()
  expect game.play(:couple) fails Refusal.couple_on_lead
  expect game == new_game()
}

test "there's nothing to undo at the start" {
  var game = new_game()
  expect game.undo() is none and game == new_game()
}

test "undo puts back the cars and the count, however far it goes" (actions: List<Action>) {
  var game = new_game(), earlier = List<Game>()
  for action in actions {
    move = match action {
      :make(move) => move
      :throw_to(siding) => Move.throw_switches(siding)
      :run_to(siding) => Move.run_to(siding)
      :undo => {
        _ = game.undo()
        expect game == (earlier.pop() else new_game())
        continue
      }
      :restart => {
        if not game.moves.is_empty() { earlier.push(game) }
        game.restart()
        expect game.yard == game.start and game.couplings() == 0
        continue
      }
    }

    before = game
    game.play(move) catch _ {
      expect game == before
      continue
    }

    earlier.push(before)
  }
}
