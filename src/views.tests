import ./helpers { after, line }

// Ann is outside the bakery and Bob outside the dairy. The folds land five seconds apart.
fn town_folded_over(lines: [Str]) -> Town {
  var game = town.new(1)
  for name in ["ann", "bob"] { game.join(name, after(0s)) }
  for i, name in lines {
    game.call_fold("ann", line(name), :over, after(5s * i))
    _ = game.move_paper(after(5s * (i + 1)))
  }

  game
}

test "a layer shows only its own squares, beside what lies against each" {
  expect layer(town_folded_over(["C", "3"]), "ann", after(10s)).lines() == [
    "   YOUR LAYER      AGAINST IT",
    "    A B C           A B C",
    " 1 @B + .        1  + +##",
    " 2 #### .        2 ## .##",
    " 3  . + +        3 ## + +",
    legend,
    "You are at A1 on the front, outside the bakery.",
    "You can cross to F1 on the front.",
    "Parcel 1 is here, for the mill (P1 front), 37 coins.",
    "The crease at C|D opens in 85 seconds.",
    "The crease at 3|4 opens in 60 seconds.",
  ]
}

test "a flat sheet is one layer, with nothing against it" {
  lines = layer(town_folded_over([]), "bob", after(0s)).lines()
  expect lines[..3] == [
    "   YOUR LAYER",
    "    A B C D E F G H I J K L M N O P",
    " 1  F## . . . . .## L . . . .## . .",
  ]
  expect lines[8] == " 7  . . .##@D . .## . . .## . . . ."
}

test "a stack is shown from the top, with who is where and which streets touch" {
  expect stack(town_folded_over(["H"]), "ann").lines() == [
    "The stack here has 2 layers. From the top:",
    "     back: the forge, with parcel 8",
    "   1 ======== A1 ========",
    "     front: the bakery, with YOU, parcel 1",
    "     <> these two streets touch",
    "     front: the mill, with parcel 4",
    "   2 ======== P1 ========",
    "     back: a street",
  ]
}

test "the flattened sheet shows both sides, and every crease that a fold has made" {
  lines = flattened(town_folded_over(["D", "B"]), "ann", after(10s)).lines()
  expect lines[1].starts_with("    A B| C D| E F| G H I J K L M N O P ")
  expect lines[8].contains("&D")
  expect lines.last_items(2)
    == ["The crease at D|E opens in 85 seconds.", "The crease at B|C opens in 60 seconds."]
}

test "the flattened sheet shows a crease between rows, and marks a buried door" {
  lines = flattened(town_folded_over(["2"]), "bob", after(5s)).lines()
  expect lines.filter(row => row.starts_with("   ---")) == [lines[4]]
  expect lines[2].contains("!M") and not lines[2].contains("!B")
}

test "a stack shows no crossing where a street lies against a roof or water" {
  drawn = stack(town_folded_over([each("B", "D")]), "ann")
  expect drawn.contains("front: the bakery (buried), with YOU") and not drawn.contains("touch")
}

test "every view can be drawn, whatever the folds" (folds: List<(Line, sheet.Way)>) {
  var game = town_folded_over([])
  for i, (along, way) in folds.first_items(6) {
    game.call_fold("ann", along, way, after(5s * i)) catch _ { continue }
    _ = game.move_paper(after(5s * (i + 1)))
  }

  for name in ["ann", "bob"] {
    expect layer(game, name, after(30s)).lines().any(row => row != legend and row.contains("@"))
    expect flattened(game, name, after(30s)).count("@") == 2  // One is in the legend.
    expect stack(game, name).count("YOU") == 1
  }
}

test "the map marks a courier's destination, and a parcel that's left in the street" {
  var game = town_folded_over([])
  _ = game.pick_up("ann", none)
  game.queue_step("ann", :east)
  _ = game.walk("ann", after(0s))
  expect layer(game, "ann", after(0s)).lines()[2] == " 1  B@. .## . . .~~~~ . . .## . .>M"
  game.leave("ann")
  expect flattened(game, "bob", after(0s))
    .lines()[2]
    .starts_with(" 1  B*. .## . . .~~~~ . . .## . . M")
}

// The town as it's printed always has a kind way, so this advice is made by hand.
test "a plan says so if every way buries where someone is bound" {
  way = plans.Itinerary { moves: [], steps: 2, seconds: 2, buried: [], newly_buried: [] }
  advice = Advice { fastest: way, harmed: [:inn, :school], kindest: none }
  expect plan(town_folded_over([]), "ann", helpers.front("C1"), advice).lines()[2..]
    == ["It would bury where others are bound: the inn, the school.", "No way spares them all."]
}

test "jobs are listed nearest first, as the sheet lies" {
  lines = jobs(town_folded_over(["H"]), "ann").lines()
  expect lines.size == 12
  expect lines[0] == "  0 steps  parcel 1 at the bakery, for the mill (P1 front), 37 coins"
  expect lines[1] == "   1 step  parcel 4 at the mill, for the glasshouse (A10 back), 50 coins"
  expect lines[11] == "   no way  parcel 12 at the wharf, for the forge (A1 back), 19 coins"
}
