// What the player is told about each move and each score.
import ./game { Step }
import ./solver { Hint }
import ./yard { Move, Refusal, Yard }

pub fn cars(count: Int) -> Text { count.with_noun("car", "cars") }

pub fn couplings(count: Int) -> Text { count.with_noun("coupling", "couplings") }

// `yard` is the yard after the move, and `from` is where the switches were set before it.
pub fn moved(move: Move, from: Size, yard: Yard) -> Text {
  siding = yard.set_siding + 1
  train = if yard.cars.train.is_empty() { "no cars" } else { cars(yard.cars.train.size) }
  match move {
    :throw_switches(_) => "The switches are set for siding {siding}."
    :push_in => "Pushed into siding {siding} with {train}."
    :couple => "Coupled up. The engine has {train}."
    :uncouple => "Left the {yard.standing()[0].title} in siding {siding}. The engine has {train}."
    :pull_out => "Pulled out onto the lead with {train}."
    :run_to(_) => "Ran from siding {from + 1} to siding {siding} with {train}."
  }
}

pub table undone(step: Step) -> Text {
  :made(:throw_switches(_)) => "The switches are back as they were."
  :made(:push_in)           => "Took back the push in."
  :made(:couple)            => "Took back the coupling, so it doesn't count."
  :made(:uncouple)          => "Took back the uncoupling."
  :made(:pull_out)          => "Took back the pull out."
  :made(:run_to(siding))    => "Took back the run to siding {siding + 1}."
  :restart                  => "Took back the restart."
}

pub fn refused(reason: Refusal, yard: Yard) -> Text {
  siding = yard.set_siding + 1
  match reason {
    :finished => "The train has left. Undo brings it back."
    :no_such_siding => "There's no such siding. This yard has {yard.cars.sidings.size}."
    :switches_occupied => "The switches can't be thrown until the train pulls out (←)."
    :already_in_siding => "The train is as far into siding {siding} as it can go."
    :already_on_lead => "The engine is at the signal, which stays red until the train is right."
    :couple_on_lead => "There's nothing to couple to on the lead. Push into a siding (→) first."
    :nothing_to_couple => "No cars are standing in siding {siding}, so there's nothing to couple."
    :uncouple_on_lead => "Cars can't be left on the lead. Push into a siding (→) first."
    :nothing_to_uncouple => "The engine has no cars to uncouple."
    :siding_full => "Siding {siding} is full: it holds only {cars(yard.standing().size)}."
    :lead_too_short => {
      room = yard.layout.lead_room
      excess = yard.cars.train.size - room
      "The lead holds only {cars(room)} behind the engine. Uncouple {excess} more (u) first."
    }
  }
}

// Gives the next key, and what the trip that it belongs to is for.
pub fn hint(next: Hint, yard: Yard) -> Text {
  siding = next.trip.siding + 1
  key = match next.move {
    :throw_switches(_) => "throw the switches ({siding})"
    :push_in => "push in (→)"
    :couple => "couple (c)"
    :uncouple => "uncouple (u)"
    :pull_out => "pull out (←)"
    :run_to(_) => panic("hints go by single moves")
  }

  gain = next.trip.keep - yard.cars.train.size
  if gain > 0 {
    return "Hint: {key}, to pick up {cars(gain)} from siding {siding}."
  }

  if gain < 0 {
    return "Hint: {key}, to leave {cars(-gain)} in siding {siding}."
  }

  "Hint: {key}. There's nothing more to do in siding {siding}."
}

// A yard's best score, as the menus list it.
pub fn best_or_dash(best: Size?) -> Text {
  if best is some(count) { "{count}" } else { "-" }
}

pub fn outlook(best_total: Size, par: Size) -> Text {
  if best_total == par { return "You can still make par." }
  "The best finish from here is {couplings(best_total)}, which is {best_total - par} over par."
}

pub fn verdict(count: Size, par: Size) -> Text {
  if count == par {
    return "Right away! {couplings(count)}: that's par, and it can't be beaten."
  }

  "Right away! {couplings(count)}, which is {count - par} over par."
}
