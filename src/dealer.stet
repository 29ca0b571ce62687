// Deals the fresh yards, from nothing but their grades and numbers.
//
// The numbers go round a grade's designs. Solving a design once gives the par of every way to stand
// its cars, and each number takes a different one of those that have its par. So there's no search
// that could run long, and no yard is another with its cars repainted.
//
// Players keep these numbers and their scores, so no change here may give a number another yard.
import random
import ./grades { FreshYard, Grade, pars_in_grade }
import ./levels { Level }
import ./solver
import ./yard { Car, Layout, Yard, cars_of }

// The tracks, the departing train and the spares. Each yard swaps the kinds of freight around.
data Design { lead: Size, rooms: List<Size>, order: Text, spares: Size = 0 }

// This shares no factor with the three pars, so every design comes up with each of them.
pub const designs_in_grade = 14

// Each has at most 12,000 arrangements. That bounds the time that a yard takes to open, and the
// memory that it keeps while it's in play.
const designs: [[Design; designs_in_grade]; 3] = [
  [
    Design { lead: 2, rooms: [3, 2, 2], order: "BCGV" },
    Design { lead: 3, rooms: [3, 3], order: "BCGV", spares: 1 },
    Design { lead: 1, rooms: [3, 2, 3], order: "BCV", spares: 2 },
    Design { lead: 2, rooms: [2, 2, 2, 2], order: "BCGV" },
    Design { lead: 4, rooms: [3, 4], order: "BCGLV" },
    Design { lead: 3, rooms: [3, 2, 3], order: "BCBGV" },
    Design { lead: 2, rooms: [4, 4], order: "BCGV", spares: 1 },
    Design { lead: 1, rooms: [2, 2, 2, 2], order: "BCV", spares: 1 },
    Design { lead: 3, rooms: [2, 2, 2], order: "BCGV", spares: 1 },
    Design { lead: 3, rooms: [5, 4], order: "BCV", spares: 3 },
    Design { lead: 2, rooms: [2, 3, 4], order: "BBCV", spares: 1 },
    Design { lead: 3, rooms: [3, 2, 2, 1], order: "BCGV" },
    Design { lead: 3, rooms: [3, 5], order: "BCGLV" },
    Design { lead: 4, rooms: [2, 3, 2], order: "BCBGV" },
  ],
  [
    Design { lead: 2, rooms: [4, 4], order: "BCGLV" },
    Design { lead: 1, rooms: [3, 3, 3], order: "BBCV", spares: 1 },
    Design { lead: 2, rooms: [2, 5, 2], order: "BCGLV" },
    Design { lead: 1, rooms: [2, 3, 2, 2], order: "BCGV" },
    Design { lead: 2, rooms: [5, 5], order: "BCGV", spares: 2 },
    Design { lead: 2, rooms: [3, 4, 3], order: "BCBCGV" },
    Design { lead: 1, rooms: [4, 2, 4], order: "BCV", spares: 2 },
    Design { lead: 2, rooms: [4, 2, 2, 1], order: "BBCCGV" },
    Design { lead: 2, rooms: [5, 4], order: "BCGLV" },
    Design { lead: 2, rooms: [3, 3, 2], order: "BCBGV", spares: 1 },
    Design { lead: 1, rooms: [3, 4, 3], order: "BCGV", spares: 1 },
    Design { lead: 2, rooms: [4, 4, 1], order: "BCBGLV" },
    Design { lead: 1, rooms: [3, 3, 2, 2], order: "BBCV", spares: 1 },
    Design { lead: 2, rooms: [5, 6], order: "BBCGV", spares: 1 },
  ],
  [
    Design { lead: 1, rooms: [3, 4, 2], order: "BCGLV" },
    Design { lead: 2, rooms: [5, 5], order: "BCGLTV" },
    Design { lead: 1, rooms: [4, 3, 2, 1], order: "BCGLV" },
    Design { lead: 1, rooms: [3, 3, 3], order: "BCGV", spares: 2 },
    Design { lead: 1, rooms: [2, 5, 3], order: "BCBGV" },
    Design { lead: 2, rooms: [6, 5], order: "BCBGLV" },
    Design { lead: 1, rooms: [2, 5, 2, 2], order: "BCGLV" },
    Design { lead: 1, rooms: [4, 4, 1], order: "BCGV", spares: 1 },
    Design { lead: 1, rooms: [3, 5, 3], order: "BCBCGV" },
    Design { lead: 2, rooms: [5, 6], order: "BBCGLV" },
    Design { lead: 1, rooms: [4, 2, 1, 2], order: "BCBGV" },
    Design { lead: 1, rooms: [4, 2, 4], order: "BCGLV" },
    Design { lead: 1, rooms: [5, 1, 5], order: "BCV", spares: 3 },
    Design { lead: 1, rooms: [3, 4, 3], order: "BCGLV" },
  ],
]

const freight: [Car; 5] = [:boxcar, :coal, :grain, :logs, :tanker]

pub fn deal(fresh: FreshYard) -> Level uses nothing {
  claim is_dealt_for(result, fresh)

  // How many lower numbers have this design and this par.
  turn = (fresh.number - 1) / (designs_in_grade * pars_in_grade)
  start = shuffled_starts(fresh)[turn]
  story = "A fresh deal. Make up the train of {start.layout.order.size} cars, with the van last."
  Level { name: fresh.name(), story, start, par: fresh.par(), fresh }
}

// The level goes by this grade and number, and their par is the true fewest for its cars.
pub spec fn is_dealt_for(level: Level, fresh: FreshYard) -> Bool {
  level.fresh == fresh
    and level.name == fresh.name()
    and level.par == fresh.par()
    and level.start.has_par(fresh.par())
}

fn design_position(fresh: FreshYard) -> Size { (fresh.number - 1) % designs_in_grade }

fn design_of(fresh: FreshYard) -> Design { designs[Int(fresh.grade)][design_position(fresh)] }

fn layout_of(fresh: FreshYard) -> Layout {
  design = design_of(fresh)
  var rng = random.stream(Int(fresh.grade), fresh.number), kinds = freight
  rng.shuffle(edit kinds)
  order =
    cars_of(design.order).map(car => if freight.find(car) is some(at) { kinds[at] } else { car })
  Layout { lead_room: design.lead, siding_rooms: design.rooms, order }
}

// Returns the starts that the yard may take. Those that share its design and its par get the same
// list, apart from the kinds of freight.
fn shuffled_starts(fresh: FreshYard) -> List<Yard> {
  claim every start in result { start.has_par(fresh.par()) }

  layout = layout_of(fresh)
  solution = solver.solve(lined_up(layout, design_of(fresh).spares))
    else panic("every design can be finished")

  // Sorting keeps the deal the same, whatever order the solver finds them in.
  var starts = solution.starts_with_par(fresh.par()).sorted_by(places_in_train)
  var rng = random.stream(fresh.par(), design_position(fresh))
  rng.shuffle(edit starts)
  starts
}

// Fills the sidings in turn with the train's cars, and then the spares.
fn lined_up(layout: Layout, spares: Size) -> Yard {
  var waiting = layout.order + List.filled(spares, Car.spare), sidings = List<List<Car>>()
  for room in layout.siding_rooms {
    rest = waiting.split_off(min(room, waiting.size))
    sidings.push(replace(edit waiting, rest))
  }

  Yard.of(layout, sidings) else panic("no siding was overfilled")
}

// Gives each standing car as its first place in the departing train. Spares come after those.
fn places_in_train(start: Yard) -> List<List<Size>> {
  order = start.layout.order
  start.cars.sidings.map(cars => cars.map(car => order.find(car) else order.size))
}
