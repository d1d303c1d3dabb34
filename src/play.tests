// Walking, folding and delivering, as players see them. The tests of `try`, turns, plans and the
// help are in previews.tests, turns.tests, inquiries.tests and help.tests.
import ./helpers
import ./sessions { session_of }
import ./streets

test "newcomers take turns on the two sides, each at a door of their own" {
  var session = session_of(["ann", "bob", "cy"])
  expect session.send("ann", "who")
    == ["ann: 0 coins, at A1 front", "bob: 0 coins, at E7 back", "cy: 0 coins, at G3 front"]
}

test "the first step is taken at once, and the rest wait their turn" {
  var session = session_of(["ann"])
  expect session.send("ann", "e") == ["You walk east to B1 on the front."]
  for line in ["e", "e", "s"] { expect session.send("ann", line) == [] }
  session.wait(5)
  expect session.read_lines("ann")
    == ["You walk east to C1 on the front.", "No street leads east from C1."]
}

test "a courier can be stopped on the way" {
  var session = session_of(["ann"])
  expect session.send("ann", "go a3") == ["You set out for A3 on the front: 6 steps."]
  session.wait(2)
  expect session.send("ann", "stop") == ["You stop at C2 on the front."]
  session.wait(9)
  expect session.read_lines("ann") == []
}

test "a square with no side is on the courier's own" {
  var session = session_of(["ann", "bob"])
  expect session.send("bob", "go g7")[0] == "You set out for G7 on the back: 2 steps."
}

test "each of the three views has its command" {
  var session = session_of(["ann"])
  expect session.send("ann", each("look", "l", "layer"))[0] == "   YOUR LAYER"
  expect session.send("ann", "stack")[0] == "The stack here has 1 layer. From the top:"
  expect session.send("ann", each("sheet", "map"))[0].words().list() == ["FRONT", "BACK"]
}

test "nobody gets through the paper, or across a fold that isn't there" {
  var session = session_of(["ann"])
  expect session.send("ann", "cross") == ["No street touches yours at A1."]
  expect session.send("ann", each("go forge", "go a1 back"))[0].starts_with("No street leads there")
}

test "everyone is warned of a fold, and it moves nobody" {
  var session = session_of(["ann", "bob"])
  before = session.send("ann", "who")
  warning = "* ann calls a fold along H|I. It lands in 5 seconds."
  expect session.send("ann", "fold h") == [warning]
  expect session.send("ann", "cross") == ["No street touches yours at A1."]
  session.wait(4)
  expect session.read_lines("bob") == [warning]
  session.wait(1)
  expect session.read_lines("bob") == ["* The sheet folds along H|I."]
  expect session.read_lines("ann")
    == ["* The sheet folds along H|I.", "You can cross to P1 on the front, outside the mill."]
  expect session.send("ann", "who") == before
}

test "a courier who has crossed stays there when the crease relaxes" {
  var session = session_of(["ann"])
  _ = session.send("ann", "fold h")
  session.wait(5)
  expect session.send("ann", "cross").last()
    == "You step across the fold to P1 on the front, outside the mill."
  session.wait(90)
  expect session.send("ann", "cross") == [
    "* The crease at H|I is slackening, and will open in a few seconds.",
    "* The crease at H|I opens, and the sheet lies flat.",
    "No street touches yours at P1.",
  ]
}

test "a step that's due just as its crease opens finds no crossing" {
  var session = session_of(["ann"])
  _ = session.send("ann", "fold h")
  session.wait(94)
  for line in ["cross", "cross"] { _ = session.send("ann", line) }
  session.wait(1)
  expect session.read_lines("ann")
    == ["* The crease at H|I opens, and the sheet lies flat.", "No street touches yours at P1."]
}

test "a command meets the sheet as it lies by then, even if no tick has come since" {
  var session = session_of(["ann"])
  _ = session.send("ann", "fold h")
  session.elapsed += 5s
  expect session.send("ann", "fold 5").last()
    == "* ann calls a fold along 5|6. It lands in 5 seconds."
}

test "a fold closes over the caller's head even when an earlier one has turned them over" {
  var session = session_of(["ann"])
  _ = session.send("ann", "fold d away")
  session.wait(5)
  (line, facing) = each(("fold 5", some(helpers.front("A10"))), ("fold 5 away", none))
  _ = session.send("ann", line)
  session.wait(5)
  expect session.game.folds.paper.against(helpers.front("A1")) == facing
}

test "a fold closes on the caller's own side, unless it's away from them" {
  var session = session_of(["ann", "bob"])
  (caller, line, closed_side) = each(
    ("ann", "fold h", grid.Side.front),
    ("ann", "fold h away", grid.Side.back),
    ("bob", "fold h", grid.Side.back),
    ("bob", "fold h away", grid.Side.front),
  )
  _ = session.send(caller, line)
  session.wait(5)
  expect session.game.folds.paper.against(Spot { square: helpers.at("A1"), side: closed_side })
    is not none
}

test "a fold along a crease or the paper's edge goes by the name of a line that it bends" {
  var session = session_of(["ann"])
  (first, second, third, bent) =
    each(("d away", "k", "p", "B|C"), ("9", "2", "10", "8|9"), ("b", "d", "b", "F|G"))
  for line in [first, second] {
    _ = session.send("ann", "fold {line}")
    session.wait(5)
  }

  expect session.send("ann", "fold {third}").last()
    == "* ann calls a fold along {bent}. It lands in 5 seconds."
  session.wait(5)
  expect session.game.folds.paper.is_creased(helpers.line(bent))
  session.wait(30)
  expect session.read_lines("ann").has("* The crease at {bent} opens.")
  expect not session.game.folds.paper.is_creased(helpers.line(bent))
}

test "anyone can open a crease early, after a warning" {
  var session = session_of(["ann", "bob"])
  expect session.send("bob", "unfold") == ["The sheet is flat already."]
  _ = session.send("ann", "fold h")
  session.wait(25)
  warning = "* bob tugs at the crease at H|I. It opens in 5 seconds."
  expect session.send("bob", "unfold").last() == warning
  expect session.read_lines("ann").last() == warning
  session.wait(5)
  expect session.read_lines("bob") == ["* The crease at H|I opens, and the sheet lies flat."]
}

test "the two folds in help sides take a courier from either side to any door on the other" {
  var session = session_of(["ann", "bob"])
  goal = each(streets.Address.all)
  name = if goal.side is :back { "ann" } else { "bob" }
  expect session.send(name, "help sides").join(" ").contains("type fold D")
  _ = session.send(name, "go g3")
  session.wait(45)
  for line in ["fold d", "fold k"] {
    _ = session.send(name, line)
    session.wait(5)
  }

  _ = session.send(name, "go {goal}")
  session.wait(55)
  expect session.game.spot_of(name) == goal.door()
}

test "a parcel is delivered across a fold" {
  var session = session_of(["zoe", "bob"])
  expect session.send("zoe", each("go", "drop")) == ["You have no parcel. Type jobs to find one."]
  expect session.send("zoe", "take") == ["You take parcel 1, for the mill (P1 front), 37 coins."]
  expect session.send("zoe", "take") == ["You can carry only one parcel. Deliver it, or type drop."]
  _ = session.send("zoe", "fold h")
  session.wait(5)
  expect session.send("zoe", "go")[2..] == [
    "You set out for P1 on the front, outside the mill: 1 step.",
    "You step across the fold, and arrive at P1 on the front, outside the mill.",
    "* zoe delivers a parcel to the mill, for 37 coins.",
    "You have 37 coins.",
    "Parcel 4 is here, for the glasshouse (A10 back), 50 coins.",
  ]
  expect session.send("zoe", "who") == ["zoe: 37 coins, at P1 front", "bob: 0 coins, at E7 back"]
}

test "one player's shortcut buries another's destination, until the crease relaxes" {
  var session = session_of(["ann", "bob"])
  for line in ["take", "go"] { _ = session.send("ann", line) }
  expect session.send("bob", "fold l away").size == 1
  session.wait(60)
  expect session.read_lines("ann").filter(line => not line.contains("cross")) == [
    "* bob calls a fold along L|M. It lands in 5 seconds.",
    "It will bury your destination, the mill!",
    "* The sheet folds along L|M.",
    "Your destination, the mill, is buried.",
    "You arrive at P1 on the front, outside the mill.",
    "The door is buried, and can't open. Wait here, or type unfold.",
  ]
  session.wait(35)
  expect session.read_lines("ann")[1..4] == [
    "* The crease at L|M opens, and the sheet lies flat.",
    "Your destination, the mill, is open again.",
    "* ann delivers a parcel to the mill, for 37 coins.",
  ]
}

test "a courier whose door opens just as their next step is due delivers before they go" {
  var session = session_of(["ann"])
  for line in ["take", "fold l", "go"] { _ = session.send("ann", line) }
  session.wait(93)
  for line in ["w", "e", "w"] { _ = session.send("ann", line) }
  session.wait(2)
  expect session.read_lines("ann").has("Your destination, the mill, is open again.")
  expect session.send("ann", "who") == ["ann: 37 coins, at O1 front"]
}

test "a destination that's buried already isn't warned of again, and stays so under a last crease" {
  var session = session_of(["ann"])
  for line in ["take", "fold l"] { _ = session.send("ann", line) }
  session.wait(5)
  expect session.send("ann", "look").has("Your destination, the mill, is buried.")
  expect session.send("ann", "fold 9") == ["* ann calls a fold along 9|10. It lands in 5 seconds."]
  session.wait(65)
  expect session.read_lines("ann").last() == "* The crease at 9|10 opens."
}
