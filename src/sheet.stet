// The geometry of the folded paper: where each square lies on the table, and what it touches.
// A Sheet never changes. Folding one makes another.
import ./grid { Line, Side, Spot, Square, height, square_count, squares, width }

// Where a square lies along one of the table's axes, and whether its print runs backward there.
pub data Offset { at: Int, is_reversed: Bool }

// A higher level is further from the table. The squares of one level make up a layer. Paper sags,
// so the levels in one stack needn't be consecutive.
pub data Place { x: Offset, y: Offset, level: Int }

// Whether the flap that moves lands on top of the sheet or beneath it.
pub type Way = over | under

pub type Sheet { places: List<Place>, bottom: Int, top: Int }
  claim @places.size == square_count
  claim every place in @places { @bottom <= place.level <= @top }

  // No two squares are in the same place.
  claim every i in 0..square_count {
    every j in 0..square_count {
      if i != j and @places[i].is_stacked_with(@places[j]) { @places[i].level != @places[j].level }
    }
  }

  // The paper never tears: each square still meets the one to its east, and the one to its south.
  claim every i in 0..square_count - 1 {
    if (i + 1) % width != 0 { is_joined_east(@places[i], @places[i + 1]) }
  }
  claim every i in 0..square_count - width { is_joined_south(@places[i], @places[i + width]) }

  // The printed lines stay straight: a column's squares share one x, and a row's share one y.
  claim every i in 0..square_count {
    @places[i].x == @places[i % width].x and @places[i].y == @places[i / width * width].y
  }

// Two squares share an edge, and are in one layer unless that edge is a crease.
spec fn is_hinged(first: Offset, second: Offset, is_same_level: Bool) -> Bool {
  if first.is_reversed == second.is_reversed {
    is_same_level and second.at == first.at + if first.is_reversed { -1 } else { 1 }
  } else {
    second.at == first.at
  }
}

spec fn is_joined_east(a: Place, b: Place) -> Bool {
  a.y == b.y and is_hinged(a.x, b.x, a.level == b.level)
}

spec fn is_joined_south(a: Place, b: Place) -> Bool {
  a.x == b.x and is_hinged(a.y, b.y, a.level == b.level)
}

pub fn Place.is_stacked_with(self, other: Place) -> Bool {
  @x.at == other.x.at and @y.at == other.y.at
}

// Each fold that moves a square reverses one of its axes, and turns it over.
pub fn Place.upper_side(self) -> Side {
  if @x.is_reversed == @y.is_reversed { :front } else { :back }
}

pub fn flat() -> Sheet {
  claim result.is_flat()
  claim every square: Square {
    result.place(square).x.at == square.column
      and result.place(square).y.at == square.row
      and result.faces_up(Spot { square, side: :front })
  }

  places = List.filled_by(square_count, index => Place {
    x: Offset { at: index % width, is_reversed: false },
    y: Offset { at: index / width, is_reversed: false },
    level: 0,
  })

  Sheet { places, bottom: 0, top: 0 }
}

pub fn Sheet.is_flat(self) -> Bool { @bottom == @top }

pub fn Sheet.place(self, square: Square) -> Place { @places[square.index()] }

pub fn Sheet.faces_up(self, spot: Spot) -> Bool { @place(spot.square).upper_side() == spot.side }

// Whether the paper bends along a printed line. A fold through several layers creases several.
pub fn Sheet.is_creased(self, line: Line) -> Bool {
  match line {
    :after_column(column) =>
      column + 1 < width and @places[column].level != @places[column + 1].level
    :after_row(row) =>
      row + 1 < height and @places[row * width].level != @places[(row + 1) * width].level
  }
}

// A half turn of everything on one side of a line across the table. The line is just before the
// offset `at`, and a square on level n lands on level `level_sum - n`.
data Flip { is_along_x: Bool, at: Int, moves_low_side: Bool, level_sum: Int }

fn Offset.mirrored(self, line_at: Int) -> Offset {
  Offset { at: 2 * line_at - 1 - @at, is_reversed: not @is_reversed }
}

fn Place.offset(self, is_along_x: Bool) -> Offset {
  if is_along_x { @x } else { @y }
}

fn Place.flipped(self, flip: Flip) -> Place {
  if (@offset(flip.is_along_x).at < flip.at) != flip.moves_low_side { return self }
  Place {
    x: if flip.is_along_x { @x.mirrored(flip.at) } else { @x },
    y: if flip.is_along_x { @y } else { @y.mirrored(flip.at) },
    level: flip.level_sum - @level,
  }
}

// How far along the table a square's middle lies, at right angles to `line`. This is in half
// squares, so a middle is odd and a line is even.
spec fn middle(place: Place, line: Line) -> Int {
  2 * (if line is :after_column(_) { place.x.at } else { place.y.at }) + 1
}

// Where a printed line lies now, in half squares. It's the east edge of its column, or the south
// edge of its row.
spec fn Sheet.position(self, line: Line) -> Int {
  offset = match line {
    :after_column(column) => @places[column].x
    :after_row(row) => @places[row * width].y
  }

  2 * offset.at + if offset.is_reversed { 0 } else { 2 }
}

spec fn Sheet.is_before(self, place: Place, line: Line) -> Bool {
  middle(place, line) < @position(line)
}

// There's paper on both sides of the line.
pub spec fn Sheet.spans(self, line: Line) -> Bool {
  (any place in @places { @is_before(place, line) })
    and any place in @places { not @is_before(place, line) }
}

// The flap is the side of the line that has fewer squares, or on a tie, the side before it.
spec fn Sheet.is_in_flap(self, square: Square, line: Line) -> Bool {
  count_before = @places.count(place => @is_before(place, line))
  @is_before(@place(square), line) == (count_before <= square_count - count_before)
}

// A square has gone to the same distance on the line's other side, and has turned over.
spec fn Sheet.is_mirror_image(self, was: Place, now: Place, line: Line) -> Bool {
  middle(now, line) - @position(line) == @position(line) - middle(was, line)
    and (if line is :after_column(_) { now.y == was.y } else { now.x == was.x })
    and now.upper_side() != was.upper_side()
}

spec fn Sheet.is_above(self, a: Square, b: Square) -> Bool { @place(a).level > @place(b).level }

// Where a printed line lies on the table: whether it's measured along x, and the offset that it's
// just before.
fn Sheet.locate(self, line: Line) -> (Bool, Int) {
  (is_along_x, before_line) = match line {
    :after_column(column) => (true, @place(Square { column, row: 0 }).x)
    :after_row(row) => (false, @place(Square { column: 0, row }).y)
  }

  (is_along_x, if before_line.is_reversed { before_line.at } else { before_line.at + 1 })
}

// Leaves out each line that lies in the same place as an earlier one, and so would fold the same.
pub fn Sheet.distinct_lines(self, lines: [Line]) -> List<Line> {
  places = lines.map(line => @locate(line))
  lines.filter(line => places.find(@locate(line)) == lines.find(line))
}

// Folds every layer along the line where `line` now lies. The smaller part is the one that moves.
// Returns none if the line lies along the edge of the sheet, so that there's nothing to fold.
pub fn Sheet.folded(self, line: Line, way: Way) -> Sheet? {
  claim (result is not none) == @spans(line)

  // The flap turns over about the line, and the rest stays exactly where it is.
  claim if result is some(after) {
    every square: Square {
      if @is_in_flap(square, line) {
        @is_mirror_image(@place(square), after.place(square), line)
      } else {
        after.place(square) == @place(square)
      }
    }
  }

  // The flap lands upside down, wholly over or wholly under the rest.
  claim if result is some(after) {
    every a: Square {
      every b: Square {
        match (@is_in_flap(a, line), @is_in_flap(b, line)) {
          (true, true) => after.is_above(a, b) == @is_above(b, a)
          (true, false) => if way is :over { after.is_above(a, b) } else { after.is_above(b, a) }
          (false, _) => true
        }
      }
    }
  }

  (is_along_x, at) = @locate(line)
  low_count = @places.count(place => place.offset(is_along_x).at < at)
  if low_count == 0 or low_count == square_count { return none }

  level_sum = if way is :over { 2 * @top + 1 } else { 2 * @bottom - 1 }
  flip = Flip { is_along_x, at, moves_low_side: 2 * low_count <= square_count, level_sum }
  Sheet {
    places: @places.map(place => place.flipped(flip)),
    bottom: min(@bottom, level_sum - @top),
    top: max(@top, level_sum - @bottom),
  }
}

// A printed line that a fold along `line` would bend. That's `line` itself, unless it's a crease
// already or the paper's edge. Then it's the first straight one that lies in the same place.
pub fn Sheet.line_bent_by(self, line: Line) -> Line {
  proved require @spans(line)
  claim grid.inner_lines.has(result) and not @is_creased(result)
  claim if grid.inner_lines.has(line) and not @is_creased(line) { result == line }
  claim every way: Way { @folded(result, way) == @folded(line, way) }

  straight = grid.inner_lines.filter(other => not @is_creased(other))
  if straight.has(line) { return line }
  proof some_layer_runs_across(self, line)
  found = straight.first_where(other => @locate(other) == @locate(line))
  prove found is not none  // So the panic below can't happen.
  found else panic("some layer runs straight across the line")
}

// The paper is in one piece. So if it lies on both sides of a line, two neighbors do.
proof fn some_layer_runs_across(sheet: Sheet, line: Line) {
  require sheet.spans(line)
  claim any other in grid.inner_lines {
    not sheet.is_creased(other) and sheet.locate(other) == sheet.locate(line)
  }

  if line is :after_column(_) {
    prove any column in 0..width - 1 {
      sheet.is_before(sheet.places[column], line) != sheet.is_before(sheet.places[column + 1], line)
    }
  } else {
    prove any row in 0..height - 1 {
      sheet.is_before(sheet.places[row * width], line)
        != sheet.is_before(sheet.places[(row + 1) * width], line)
    }
  }
}

// A line between two columns or rows that isn't bent yet can always be folded, and then it is bent.
pub proof fn folding_creases_the_line(sheet: Sheet, line: Line, way: Way) {
  require line != :after_column(width - 1) and line != :after_row(height - 1)
  require not sheet.is_creased(line)
  claim sheet.folded(line, way) is some(after) and after.is_creased(line)
}

// No fold straightens a crease.
pub proof fn folding_keeps_creases(sheet: Sheet, line: Line, way: Way, crease: Line) {
  require sheet.is_creased(crease)
  claim if sheet.folded(line, way) is some(after) { after.is_creased(crease) }
}

// The squares that lie over and under `square`, and that square itself, from the top down.
pub fn Sheet.stack(self, square: Square) -> List<Square> {
  here = @place(square)
  squares
    .filter(other => @place(other).is_stacked_with(here))
    .sorted_by(other => -@place(other).level)
}

// The squares of the layer that `square` is in.
pub fn Sheet.layer(self, square: Square) -> List<Square> {
  squares.filter(other => @place(other).level == @place(square).level)
}

// `upper` lies face down on `lower`, with no paper between them.
spec fn Sheet.rests_on(self, upper: Spot, lower: Spot) -> Bool {
  high = @place(upper.square)
  low = @place(lower.square)
  high.x.at == low.x.at
    and high.y.at == low.y.at
    and low.level < high.level
    and @faces_up(lower)
    and not @faces_up(upper)
    and every place in @places {
      not (place.x.at == low.x.at
        and place.y.at == low.y.at
        and low.level < place.level < high.level)
    }
}

// What it means for two spots to touch directly.
pub spec fn Sheet.touches(self, a: Spot, b: Spot) -> Bool { @rests_on(a, b) or @rests_on(b, a) }

// The spot that lies face to face with `spot`, or none if it faces the open air.
pub fn Sheet.against(self, spot: Spot) -> Spot? {
  claim if result is some(found) { @touches(spot, found) }
  claim every other: Spot {
    if @touches(spot, other) { result == other }
  }

  here = @place(spot.square)
  looks_up = @faces_up(spot)
  var nearest: Size? = none
  for index, place in @places {
    invariant if nearest is some(found) {
      found < index and is_ahead(here, @places[found], looks_up)
    }

    invariant every seen in 0..index {
      if is_ahead(here, @places[seen], looks_up) {
        nearest is some(found) and not is_ahead(@places[seen], @places[found], looks_up)
      }
    }

    if not is_ahead(here, place, looks_up) { continue }
    if nearest is some(found) and is_ahead(@places[found], place, looks_up) { continue }
    nearest = index
  }

  index = try nearest
  upper_side = @places[index].upper_side()
  Spot {
    square: Square { column: index % width, row: index / width },
    side: if looks_up { upper_side.other() } else { upper_side },
  }
}

// Whether `other` is in the same stack as `from`, and further up it, or else further down it.
fn is_ahead(from: Place, other: Place, looks_up: Bool) -> Bool {
  other.is_stacked_with(from)
    and if looks_up { other.level > from.level } else { other.level < from.level }
}

// A crossing is never one way.
pub proof fn touching_is_mutual(sheet: Sheet, spot: Spot) {
  claim if sheet.against(spot) is some(other) { sheet.against(other) == spot }
}
