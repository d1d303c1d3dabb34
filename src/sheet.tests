import ./helpers { at, back, front, folded_by }

// Describes a stack from the top down, with the side of each square that faces up.
fn Sheet.describe(self, name: Str) -> Text {
  @stack(at(name)).map(square => "{square} {@place(square).upper_side()}").join(", ")
}

expect flat().describe("C4") == "C4 front"

test "the smaller part turns over, and lands on top or beneath" {
  expect folded_by("D").describe("F2") == "C2 back, F2 front"
  expect folded_by("D under").describe("F2") == "F2 front, C2 back"
  expect folded_by("D").describe("I2") == "I2 front"
  expect folded_by("8").describe("A7") == "A10 back, A7 front"
}

test "a second fold goes through every layer, and reverses the order of those that move" {
  expect folded_by("H, 5").describe("P10") == "P1 back, A1 front, A10 back, P10 front"
}

test "a line is found wherever earlier folds have put it" {
  expect folded_by("D, B").describe("G1") == "F1 back, C1 front, B1 back, G1 front"
}

test "the edge of the sheet can't be folded, and nor can the crease that has become its edge" {
  expect flat().folded(each(Line.after_column(15), Line.after_row(9)), :over) is none
  expect folded_by("D").folded(:after_column(3), :over) is none
}

test "a crease or the paper's own edge can be folded, where it lies inside the sheet" {
  expect folded_by("D, K, P").describe("G1") == "F1 back, C1 front, P1 back, B1 back, G1 front"
  expect folded_by("B, D, B").describe("G1") == "F1 back, B1 back, C1 front, G1 front"
}

test "of lines that lie in the same place, only the first is distinct" {
  lines = ["B", "F", "G", "A", "2"].map(name => helpers.line(name))
  expect flat().distinct_lines(lines) == lines
  expect folded_by("D").distinct_lines(lines) == [lines[0], lines[2], lines[4]]
}

test "nothing touches on a flat sheet" (spot: Spot) { expect flat().against(spot) is none }

test "one fold brings a side against itself, and leaves the other in the open" {
  expect folded_by("D").against(front("F2")) == front("C2")
  expect folded_by("D").against(back("F2")) is none
  expect folded_by("D under").against(back("F2")) == back("C2")
  expect folded_by("D under").against(front("F2")) is none
}

test "folding the sheet like a letter brings the front against the back" {
  letter = folded_by("D, K")
  expect letter.against(front("P1")) == back("B1")
  expect letter.against(front("G1")) == front("B1")  // It's under P1 too, but B1 is between them.
  expect letter.against(front("L1")) == front("K1")  // The flap sags where there's nothing between.
}

test "a layer is the part of the sheet between creases" {
  expect flat().layer(at("A1")) == squares
  expect folded_by("B, 2").layer(at("B1")) == ["A1", "B1", "A2", "B2"].map(name => at(name))
}

// A plain model of paper. Each cell of the table has a pile of squares, from the bottom up, with
// the side of each that faces up. Each printed line lies just before the cells that `lines` gives.
type Piles { cells: Map<(Int, Int), List<Spot>>, lines: Map<Line, Int> }

fn Piles.flat() -> Piles {
  var lines = Map<Line, Int>()
  for column in 0..width { lines[:after_column(column)] = column + 1 }
  for row in 0..height { lines[:after_row(row)] = row + 1 }
  Piles {
    cells: Map.of(
      squares,
      square => ((square.column, square.row), [Spot { square, side: :front }]),
    ),
    lines,
  }
}

fn underside(spot: Spot) -> Spot { Spot { ..spot, side: spot.side.other() } }

// Picks up each pile on the smaller side of the line, turns it over, and puts it down opposite.
// Returns false if one side is empty.
fn Piles.fold(edit self, line: Line, way: Way) -> Bool {
  is_along_x = line is :after_column(_)
  at = @lines[line]
  low = @cells.keys().filter(((x, y)) => (if is_along_x { x } else { y }) < at)
  high = @cells.keys().filter(cell => not low.has(cell))
  if low.is_empty() or high.is_empty() { return false }

  is_low_smaller = low.sum(cell => @cells[cell].size) <= high.sum(cell => @cells[cell].size)
  for (x, y) in if is_low_smaller { low } else { high } {
    pile = @cells.swap_remove((x, y)) else panic("no pile")
    turned = pile.reversed().map(spot => underside(spot))
    opposite = if is_along_x { (2 * at - 1 - x, y) } else { (x, 2 * at - 1 - y) }
    edit target = @cells.get_or_insert(opposite, [])
    target = if way is :over { target + turned } else { turned + target }
  }

  for other in @lines.keys() {
    is_parallel = (other is :after_column(_)) == is_along_x
    if is_parallel and (@lines[other] < at) == is_low_smaller {
      @lines[other] = 2 * at - @lines[other]
    }
  }

  true
}

fn expect_same(sheet: Sheet, piles: Piles) {
  for cell, pile in piles.cells {
    expect sheet.stack(pile[0].square) == pile.reversed().map(spot => spot.square)
    for position, spot in pile {
      place = sheet.place(spot.square)
      expect (place.x.at, place.y.at) == cell and sheet.faces_up(spot)
      expect sheet.against(spot) == pile.get(position + 1).map(above => underside(above))
      expect sheet.against(underside(spot)) == pile.get(position - 1)
    }
  }
}

// Makes each fold in both, and expects them to refuse the same ones.
fn fold_both(folds: [(Line, Way)]) -> (Sheet, Piles) {
  var sheet = flat(), piles = Piles.flat()
  for (line, way) in folds {
    folded = sheet.folded(line, way)
    expect (folded is not none) == piles.fold(line, way)
    after = folded else continue
    bent = sheet.line_bent_by(line)
    expect not sheet.is_creased(bent) and after.is_creased(bent)
    sheet = after
  }

  (sheet, piles)
}

test "the sheet agrees with piles of paper, whatever the folds" (folds: List<(Line, Way)>) {
  (sheet, piles) = fold_both(folds.first_items(8))
  expect_same(sheet, piles)
}

test "the sheet agrees with piles of paper, when a crease or an edge is folded again" {
  names = each("D K P", "B D B", "9 2 10", "1 3 1")
  way = each(Way.all)
  folds = names.words().map(name => (helpers.line(name), way))
  (sheet, piles) = fold_both(folds)
  expect sheet != fold_both(folds[..2]).0
  expect_same(sheet, piles)
}
