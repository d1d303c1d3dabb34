import ./helpers { at, back, front, folded_by }

// Describes a stack from the top down, with the side of each square that faces up.
fn Sheet.describe(self, name: Str) -> Text {
  @stack(at(name)).map(square => "{square} {@place(square).upper_side()}").join(", ")
}

expect flat().describe("C4") == "C4 front"

test "the smaller part turns over, and lands on top or beneath" {
  expect folded_by("D").describe("F2") == "C2 back, F2 front"
  expect folded_by("D under").describe("F2") == "F2 front, C2 back"
  expect folded_by("D").describe("I2") == "I2 front"
  expect folded_by("8").describe("A7") == "A10 back, A7 front"
}

test "a second fold goes through every layer, and reverses the order of those that move" {
  expect folded_by("H, 5").describe("P10") == "P1 back, A1 front, A10 back, P10 front"
}

test "a line is found wherever earlier folds have put it" {
  expect folded_by("D, B").describe("G1") == "F1 back, C1 front, B1 back, G1 front"
}

test "the edge of the sheet can't be folded, and nor can the crease that has become its edge" {
  expect flat().folded(each(Line.after_column(15), Line.after_row(9)), :over) is none
  expect folded_by("D").folded(:after_column(3), :over) is none
}

test "nothing touches on a flat sheet" (spot: Spot) { expect flat().against(spot) is none }

test "one fold brings a side against itself, and leaves the other in the open" {
  expect folded_by("D").against(front("F2")) == front("C2")
  expect folded_by("D").against(back("F2")) is none
  expect folded_by("D under").against(back("F2")) == back("C2")
  expect folded_by("D under").against(front("F2")) is none
}

test "folding the sheet like a letter brings the front against the back" {
  letter = folded_by("D, K")
  expect letter.against(front("P1")) == back("B1")
  expect letter.against(front("G1")) == front("B1")  // It's under P1 too, but B1 is between them.
  expect letter.against(front("L1")) == front("K1")  // The flap sags where there's nothing between.
}

test "a layer is the part of the sheet between creases" {
  expect flat().layer(at("A1")) == squares
  expect folded_by("B, 2").layer(at("B1")) == ["A1", "B1", "A2", "B2"].map(name => at(name))
}

// A plain model of paper. Each cell of the table has a pile of squares, from the bottom up, with
// the side of each that faces up.
type Piles { cells: Map<(Int, Int), List<Spot>> }

fn Piles.flat() -> Piles {
  Piles {
    cells: Map.of(
      squares,
      square => ((square.column, square.row), [Spot { square, side: :front }]),
    ),
  }
}

fn underside(spot: Spot) -> Spot { Spot { ..spot, side: spot.side.other() } }

fn Piles.cell_of(self, square: Square) -> (Int, Int) {
  @cells.keys().first_where(cell => @cells[cell].any(spot => spot.square == square))
    else panic("a square is missing")
}

// Picks up each pile on the smaller side of the line, turns it over, and puts it down opposite.
// Returns false if one side is empty. The line is just before `at`.
fn Piles.fold(edit self, is_along_x: Bool, at: Int, way: Way) -> Bool {
  low = @cells.keys().filter(((x, y)) => (if is_along_x { x } else { y }) < at)
  high = @cells.keys().filter(cell => not low.has(cell))
  if low.is_empty() or high.is_empty() { return false }

  is_low_smaller = low.sum(cell => @cells[cell].size) <= high.sum(cell => @cells[cell].size)
  for (x, y) in if is_low_smaller { low } else { high } {
    pile = @cells.swap_remove((x, y)) else panic("no pile")
    turned = pile.reversed().map(spot => underside(spot))
    opposite = if is_along_x { (2 * at - 1 - x, y) } else { (x, 2 * at - 1 - y) }
    edit target = @cells.get_or_insert(opposite, [])
    target = if way is :over { target + turned } else { turned + target }
  }

  true
}

// Finds a printed line on the table from the squares on either side of it. Returns none for a line
// that's a crease or an edge, whose side can't be told that way.
fn Piles.find(self, line: Line) -> (Bool, Int)? {
  (is_along_x, a, b) = match line {
    :after_column(column) => {
      next = try grid.Column.of(column + 1)
      (true, @cell_of(Square { column, row: 0 }).0, @cell_of(Square { column: next, row: 0 }).0)
    }
    :after_row(row) => {
      next = try grid.Row.of(row + 1)
      (false, @cell_of(Square { column: 0, row }).1, @cell_of(Square { column: 0, row: next }).1)
    }
  }

  if a == b { none } else { (is_along_x, max(a, b)) }
}

test "the sheet agrees with piles of paper, whatever the folds" (folds: List<(Line, Way)>) {
  var sheet = flat(), piles = Piles.flat()
  for (line, way) in folds.first_items(8) {
    (is_along_x, line_at) = piles.find(line) else continue
    expect piles.fold(is_along_x, line_at, way)
    sheet = sheet.folded(line, way) else panic("a line inside the sheet was refused")
  }

  for cell, pile in piles.cells {
    expect sheet.stack(pile[0].square) == pile.reversed().map(spot => spot.square)
    for position, spot in pile {
      place = sheet.place(spot.square)
      expect (place.x.at, place.y.at) == cell and sheet.faces_up(spot)
      expect sheet.against(spot) == pile.get(position + 1).map(above => underside(above))
      expect sheet.against(underside(spot)) == pile.get(position - 1)
    }
  }
}
