import ./yard { yard_of }

// The numbers in this yard all differ, so that a message can't give the wrong one unnoticed.
fn told(earlier: [Move], move: Move) -> Text {
  start = yard_of(lead: 1, order: "VB", sidings: [(2, "B"), (5, "CGLTV"), (3, ""), (6, "")])
  yard = start.after_all(earlier)
  refused(yard.refusal(move) else panic("the move is refused"), yard)
}

test "a refusal gives the numbers of the yard as it stands" {
  expect told([], :throw_switches(6)) == "There's no such siding. This yard has 4."
  expect told([:throw_switches(2), :push_in], :push_in)
    == "The train is as far into siding 3 as it can go."
  expect told([:throw_switches(3), :push_in], :couple)
    == "No cars are standing in siding 4, so there's nothing to couple."
  expect told([:push_in, :couple, :pull_out, :throw_switches(1), :push_in], :uncouple)
    == "Siding 2 is full: it holds only 5 cars."
  expect told([:throw_switches(1), :push_in, :couple, :uncouple], :pull_out)
    == "The lead holds only 1 car behind the engine. Uncouple 3 more (u) first."
}
