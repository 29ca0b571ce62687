// A yard as the game offers it, and the twelve that are on the list, from the easiest to the
// hardest. dealer.stet makes the fresh ones.
import ./grades { FreshYard }
import ./yard { Yard, yard_of }

pub data Level {
  name: Text,  // Best scores are saved under this, so a yard that changes needs a new name.
  story: Text,
  start: Yard,
  // The solver's answer, which is kept here so that listing the yards doesn't solve them all.
  par: Size,
  fresh: FreshYard? = none,  // This is none for the yards on the list.
}

pub const all: List<Level> = [
  Level {
    name: "Primrose Halt",
    story: "Fetch the coal from siding 2, leave the spare, and then collect the van.",
    start: yard_of(lead: 2, order: "CV", sidings: [(3, "V"), (2, "C.")]),
    par: 2,
  },
  Level {
    name: "Creamery Spur",
    story: "The van is in the way. Leaving cars is free, so look for somewhere to put it.",
    start: yard_of(lead: 2, order: "CTV", sidings: [(3, "T"), (2, "VC")]),
    par: 3,
  },
  Level {
    name: "Miller's Wharf",
    story: "Three sidings now. Either grain car will do in either place.",
    start: yard_of(lead: 2, order: "GGLV", sidings: [(2, "VL"), (3, "GG"), (2, ".")]),
    par: 4,
  },
  Level {
    name: "Long Meadow",
    story: "A roomy lead, but just two sidings to play off against each other.",
    start: yard_of(lead: 3, order: "CLTBV", sidings: [(3, "VL"), (4, "CBT.")]),
    par: 5,
  },
  Level {
    name: "Tunnel Mouth",
    story: "The lead is so short here that cars come out one at a time.",
    start: yard_of(lead: 1, order: "GTV", sidings: [(2, "VG"), (3, ".T"), (2, "")]),
    par: 6,
  },
  Level {
    name: "Twin Pines",
    story: "Four cars and two sidings. It looks easier than it is.",
    start: yard_of(lead: 2, order: "LTBV", sidings: [(3, "LB"), (3, "VT")]),
    par: 6,
  },
  Level {
    name: "Inglenook",
    story: "The classic: sidings for five, three and three, and eight cars to pick from.",
    start: yard_of(lead: 3, order: "TCCLV", sidings: [(3, "C.V"), (5, "..CTL"), (3, "")]),
    par: 7,
  },
  Level {
    name: "Gasworks Lane",
    story: "Six cars, and every one of them is wanted.",
    start: yard_of(lead: 3, order: "CLTGBV", sidings: [(4, "VLG"), (4, "TBC")]),
    par: 8,
  },
  Level {
    name: "Quarry Foot",
    story: "The coal is buried, and a spare is sitting in front of it.",
    start: yard_of(lead: 2, order: "BLCTV", sidings: [(2, "TV"), (3, "B"), (3, ".LC")]),
    par: 8,
  },
  Level {
    name: "Harbour Fan",
    story: "Four stubby sidings on the quay. Think before you fill the empty one.",
    start: yard_of(lead: 2, order: "GTLBV", sidings: [(2, "LV"), (3, ".TB"), (2, ".G"), (2, "")]),
    par: 9,
  },
  Level {
    name: "Summit Junction",
    story: "The train is as long as the lead and the longest siding together.",
    start: yard_of(lead: 2, order: "LBGCTV", sidings: [(3, "TGV"), (4, "B"), (2, "CL")]),
    par: 10,
  },
  Level {
    name: "Devil's Elbow",
    story: "One car on the lead, and five to sort. The old hands draw lots for this shift.",
    start: yard_of(lead: 1, order: "BTGLV", sidings: [(2, "BT"), (4, "V."), (2, "GL"), (2, "")]),
    par: 11,
  },
]
