// The rules of shunting: what stands where, and what each move does to it.
//
// The lead is on the left, and the sidings fan out to the right. The engine is always at the left
// end of its train, so every list of cars runs from the engine's side toward the buffer stop.
part rulebook

// Two cars of one kind are interchangeable. A spare is a car that today's train doesn't need.
pub table Car | letter: Str | title: Str {
  boxcar      | "B"         | "boxcar"
  coal        | "C"         | "coal hopper"
  grain       | "G"         | "grain car"
  logs        | "L"         | "log car"
  tanker      | "T"         | "tanker"
  van         | "V"         | "brake van"
  spare       | "·"         | "spare"
}

// The parts of a yard that never change. Room is counted in cars, and the engine needs none.
pub data Layout {
  lead_room: Size,
  siding_rooms: List<Size>,
  order: List<Car>,  // The departing train.
}

pub data Cars {
  train: List<Car>,  // Coupled behind the engine.
  sidings: List<List<Car>>,
}

pub type Move =
  | throw_switches(siding: Size)
  | push_in
  | couple
  | uncouple
  | pull_out
  | run_to(siding: Size)  // From one siding into another, by way of the lead.

pub type Refusal =
  | finished
  | no_such_siding
  | switches_occupied
  | already_in_siding
  | already_on_lead
  | couple_on_lead
  | nothing_to_couple
  | uncouple_on_lead
  | nothing_to_uncouple
  | siding_full
  | lead_too_short

pub type Yard {
  pub readonly layout: Layout,
  pub readonly cars: Cars,
  pub readonly set_siding: Size,  // The siding that the switches are set for.
  pub readonly is_pushed_in: Bool,
}
  claim @set_siding < @cars.sidings.size == @layout.siding_rooms.size

  // No track is overfilled. A train that has pushed in may be longer than the lead.
  claim every at, siding in @cars.sidings { siding.size <= @layout.siding_rooms[at] }
  claim @is_pushed_in or @cars.train.size <= @layout.lead_room

// Returns a yard whose engine waits alone on the lead, or none if the cars don't fit the sidings.
pub fn Yard.of(take layout: Layout, take sidings: List<List<Car>>) -> Yard? {
  if sidings.is_empty() or sidings.size != layout.siding_rooms.size { return none }
  for at, siding in sidings {
    if siding.size > layout.siding_rooms[at] { return none }
  }

  Yard { layout, cars: Cars { train: [], sidings }, set_siding: 0, is_pushed_in: false }
}

// The cars that stand in the siding that the switches are set for.
pub fn Yard.standing(self) -> [Car] { @cars.sidings[@set_siding] }

pub fn Yard.is_finished(self) -> Bool { @cars.train == @layout.order }

// Returns why the move can't be made, or none if it can.
pub fn Yard.refusal(self, move: Move) -> Refusal? {
  claim (result is none) == is_allowed(@layout, @position(), move)
  claim if result is some(reason) { is_true_of(reason, @layout, @position()) }
  claim if result is some(reason) { stands_in_the_way(reason, move, @position()) }

  if @is_finished() { return :finished }
  match move {
    :throw_switches(siding) | :run_to(siding) if siding >= @cars.sidings.size => :no_such_siding
    :throw_switches(_) if @is_pushed_in => :switches_occupied
    :push_in if @is_pushed_in => :already_in_siding
    :couple if not @is_pushed_in => :couple_on_lead
    :couple if @standing().is_empty() => :nothing_to_couple
    :uncouple if @cars.train.is_empty() => :nothing_to_uncouple
    :uncouple if not @is_pushed_in => :uncouple_on_lead
    :uncouple if @standing().size >= @layout.siding_rooms[@set_siding] => :siding_full
    :pull_out | :run_to(_) if not @is_pushed_in => :already_on_lead
    :run_to(siding) if siding == @set_siding => :already_in_siding
    :pull_out | :run_to(_) if @cars.train.size > @layout.lead_room => :lead_too_short
    else => none
  }
}

// Returns the yard after a move. One that's refused leaves it as it was.
pub fn Yard.after(self, move: Move) -> Yard {
  claim result.layout == @layout
  claim result.position() == moved(@layout, @position(), move)
  claim if @refusal(move) is not none { result == self }

  // Cars never pass through each other, vanish or appear: those on the engine's track keep their
  // order, and those on the other tracks aren't touched.
  claim result.cars.train + result.cars.sidings[@set_siding]
    == @cars.train + @cars.sidings[@set_siding]
  claim every at, siding in @cars.sidings { at == @set_siding or result.cars.sidings[at] == siding }

  if @refusal(move) is not none { return self }
  var cars = copy @cars, set_siding = @set_siding, is_pushed_in = @is_pushed_in
  match move {
    :throw_switches(siding) | :run_to(siding) => set_siding = siding
    :push_in => is_pushed_in = true
    :couple => cars.train.append(replace(edit cars.sidings[set_siding], []))
    :uncouple => {
      last = cars.train.pop() else panic("an engine alone can't uncouple")
      cars.sidings[set_siding].insert(0, last)
    }
    :pull_out => is_pushed_in = false
  }

  Yard { layout: copy @layout, cars, set_siding, is_pushed_in }
}

pub fn Yard.after_all(self, moves: [Move]) -> Yard {
  claim result.layout == @layout and result.position() == played(@layout, @position(), moves)

  var yard = self
  for move in moves { yard = yard.after(move) }

  yard
}

// The score. Only coupling counts.
pub fn couplings(moves: [Move]) -> Size {
  claim result == moves.count_of(:couple)

  moves.count(move => move is :couple)
}

// Reads cars from their letters, as in "BT·". A dot also stands for a spare.
pub fn cars_of(letters: Str) -> List<Car> {
  letters.char_list().map(letter => {
    if letter == '.' { return Car.spare }
    Car.all.first_where(car => car.letter == "{letter}") else panic("no car has that letter")
  })
}

// Each siding is given as its room and the letters of its cars.
pub fn yard_of(lead: Size, order: Str, sidings: [(Size, Str)]) -> Yard {
  siding_rooms = sidings.map(((room, _)) => room)
  layout = Layout { lead_room: lead, siding_rooms, order: cars_of(order) }
  Yard.of(layout, sidings.map(((_, letters)) => cars_of(letters))) else panic("the cars don't fit")
}
