// The geometry of the folded paper: where each square lies on the table, and what it touches.
// A Sheet never changes. Folding one makes another.
import ./grid { Line, Side, Spot, Square, height, square_count, squares, width }

// Where a square lies along one of the table's axes, and whether its print runs backward there.
pub data Offset { at: Int, is_reversed: Bool }

// A higher level is further from the table. The squares of one level make up a layer. Paper sags,
// so the levels in one stack needn't be consecutive.
pub data Place { x: Offset, y: Offset, level: Int }

// Whether the flap that moves lands on top of the sheet or beneath it.
pub type Way = over | under

pub type Sheet { places: List<Place>, bottom: Int, top: Int }
  claim @places.size == square_count
  claim every place in @places { @bottom <= place.level <= @top }

  // No two squares are in the same place.
  claim every i in 0..square_count {
    every j in 0..square_count {
      if i != j and @places[i].is_stacked_with(@places[j]) { @places[i].level != @places[j].level }
    }
  }

  // The paper never tears: each square still meets the one to its east, and the one to its south.
  claim every i in 0..square_count - 1 {
    if (i + 1) % width != 0 { is_joined_east(@places[i], @places[i + 1]) }
  }
  claim every i in 0..square_count - width { is_joined_south(@places[i], @places[i + width]) }

// Two squares share an edge, and are in one layer unless that edge is a crease.
spec fn is_hinged(first: Offset, second: Offset, is_same_level: Bool) -> Bool {
  if first.is_reversed == second.is_reversed {
    is_same_level and second.at == first.at + if first.is_reversed { -1 } else { 1 }
  } else {
    second.at == first.at
  }
}

spec fn is_joined_east(a: Place, b: Place) -> Bool {
  a.y == b.y and is_hinged(a.x, b.x, a.level == b.level)
}

spec fn is_joined_south(a: Place, b: Place) -> Bool {
  a.x == b.x and is_hinged(a.y, b.y, a.level == b.level)
}

pub fn Place.is_stacked_with(self, other: Place) -> Bool {
  @x.at == other.x.at and @y.at == other.y.at
}

// Each fold that moves a square reverses one of its axes, and turns it over.
pub fn Place.upper_side(self) -> Side {
  if @x.is_reversed == @y.is_reversed { :front } else { :back }
}

pub fn flat() -> Sheet {
  places = List.filled_by(square_count, index => Place {
    x: Offset { at: index % width, is_reversed: false },
    y: Offset { at: index / width, is_reversed: false },
    level: 0,
  })

  Sheet { places, bottom: 0, top: 0 }
}

pub fn Sheet.is_flat(self) -> Bool { @bottom == @top }

pub fn Sheet.place(self, square: Square) -> Place { @places[square.index()] }

pub fn Sheet.faces_up(self, spot: Spot) -> Bool { @place(spot.square).upper_side() == spot.side }

// Whether the paper bends along a printed line. A fold through several layers creases several.
pub fn Sheet.is_creased(self, line: Line) -> Bool {
  match line {
    :after_column(column) =>
      column + 1 < width and @places[column].level != @places[column + 1].level
    :after_row(row) =>
      row + 1 < height and @places[row * width].level != @places[(row + 1) * width].level
  }
}

// A half turn of everything on one side of a line across the table. The line is just before the
// offset `at`, and a square on level n lands on level `level_sum - n`.
data Turn { is_along_x: Bool, at: Int, moves_low_side: Bool, level_sum: Int }

fn Offset.mirrored(self, line_at: Int) -> Offset {
  Offset { at: 2 * line_at - 1 - @at, is_reversed: not @is_reversed }
}

fn Place.offset(self, is_along_x: Bool) -> Offset {
  if is_along_x { @x } else { @y }
}

fn Place.turned(self, turn: Turn) -> Place {
  if (@offset(turn.is_along_x).at < turn.at) != turn.moves_low_side { return self }
  Place {
    x: if turn.is_along_x { @x.mirrored(turn.at) } else { @x },
    y: if turn.is_along_x { @y } else { @y.mirrored(turn.at) },
    level: turn.level_sum - @level,
  }
}

// Folds every layer along the line where `line` now lies. The smaller part is the one that moves.
// Returns none if the line lies along the edge of the sheet, so that there's nothing to fold.
pub fn Sheet.folded(self, line: Line, way: Way) -> Sheet? {
  (is_along_x, before_line) = match line {
    :after_column(column) => (true, @place(Square { column, row: 0 }).x)
    :after_row(row) => (false, @place(Square { column: 0, row }).y)
  }

  at = if before_line.is_reversed { before_line.at } else { before_line.at + 1 }
  low_count = @places.count(place => place.offset(is_along_x).at < at)
  if low_count == 0 or low_count == square_count { return none }

  level_sum = if way is :over { 2 * @top + 1 } else { 2 * @bottom - 1 }
  turn = Turn { is_along_x, at, moves_low_side: 2 * low_count <= square_count, level_sum }
  Sheet {
    places: @places.map(place => place.turned(turn)),
    bottom: min(@bottom, level_sum - @top),
    top: max(@top, level_sum - @bottom),
  }
}

// The squares that lie over and under `square`, and that square itself, from the top down.
pub fn Sheet.stack(self, square: Square) -> List<Square> {
  here = @place(square)
  squares
    .filter(other => @place(other).is_stacked_with(here))
    .sorted_by(other => -@place(other).level)
}

// The squares of the layer that `square` is in.
pub fn Sheet.layer(self, square: Square) -> List<Square> {
  squares.filter(other => @place(other).level == @place(square).level)
}

// `upper` lies face down on `lower`, with no paper between them.
spec fn Sheet.rests_on(self, upper: Spot, lower: Spot) -> Bool {
  high = @place(upper.square)
  low = @place(lower.square)
  high.x.at == low.x.at
    and high.y.at == low.y.at
    and low.level < high.level
    and @faces_up(lower)
    and not @faces_up(upper)
    and every place in @places {
      not (place.x.at == low.x.at
        and place.y.at == low.y.at
        and low.level < place.level < high.level)
    }
}

// What it means for two spots to touch directly.
pub spec fn Sheet.touches(self, a: Spot, b: Spot) -> Bool { @rests_on(a, b) or @rests_on(b, a) }

// The spot that lies face to face with `spot`, or none if it faces the open air.
pub fn Sheet.against(self, spot: Spot) -> Spot? {
  claim if result is some(found) { @touches(spot, found) }
  claim every other: Spot {
    if @touches(spot, other) { result == other }
  }

  here = @place(spot.square)
  looks_up = @faces_up(spot)
  var nearest: Size? = none
  for index, place in @places {
    invariant if nearest is some(found) {
      found < index and is_ahead(here, @places[found], looks_up)
    }

    invariant every seen in 0..index {
      if is_ahead(here, @places[seen], looks_up) {
        nearest is some(found) and not is_ahead(@places[seen], @places[found], looks_up)
      }
    }

    if not is_ahead(here, place, looks_up) { continue }
    if nearest is some(found) and is_ahead(@places[found], place, looks_up) { continue }
    nearest = index
  }

  index = try nearest
  upper_side = @places[index].upper_side()
  Spot {
    square: Square { column: index % width, row: index / width },
    side: if looks_up { upper_side.other() } else { upper_side },
  }
}

// Whether `other` is in the same stack as `from`, and further up it, or else further down it.
fn is_ahead(from: Place, other: Place, looks_up: Bool) -> Bool {
  other.is_stacked_with(from)
    and if looks_up { other.level > from.level } else { other.level < from.level }
}

// A crossing is never one way.
pub proof fn touching_is_mutual(sheet: Sheet, spot: Spot) {
  claim if sheet.against(spot) is some(other) { sheet.against(other) == spot }
}
