// The grid that's printed on the paper. These names never change, however the sheet is folded.

pub const width = 16
pub const height = 10
pub const square_count = width * height

pub type Column = Int where 0 <= it < width
pub type Row = Int where 0 <= it < height

// A square of paper, such as C4. It has the same name on both sides.
pub data Square { column: Column, row: Row }

pub type Side = front | back

// One side of one square, which is where a courier stands.
pub data Spot { square: Square, side: Side }

// The grid line that follows a column or a row.
pub type Line = after_column(Column) | after_row(Row)

pub const squares: List<Square> =
  List.filled_by(square_count, index => Square { column: index % width, row: index / width })

// The lines that have paper on both sides, which leaves out its east and south edges.
pub const inner_lines: List<Line> = List.filled_by(width - 1, column => Line.after_column(column))
  + List.filled_by(height - 1, row => Line.after_row(row))

// The square's position in `squares`.
pub fn Square.index(self) -> Size { @row * width + @column }

pub fn Side.other(self) -> Side {
  if self is :front { :back } else { :front }
}

pub fn column_name(column: Int) -> Text { "{Char(u8('A') + u8(column))}" }

pub Square is Shown {
  fn text(self) -> Text { "{column_name(@column)}{@row + 1}" }
}

// The shortest name of a line, which is that of the column or row before it.
pub fn Line.short_name(self) -> Text {
  match self {
    :after_column(column) => column_name(column)
    :after_row(row) => "{row + 1}"
  }
}

pub Line is Shown {
  fn text(self) -> Text {
    match self {
      :after_column(column) => "{column_name(column)}|{column_name(column + 1)}"
      :after_row(row) => "{row + 1}|{row + 2}"
    }
  }
}

fn parse_column(word: [u8]) -> Column? {
  [letter] = word else return none
  Column.of(Int(letter.lower_ascii()) - Int('a'))
}

fn parse_row(word: [u8]) -> Row? { Row.of((try Size.of(try word.parse_digits(10))) - 1) }

pub fn parse_square(word: [u8]) -> Square? {
  if word.is_empty() { return none }
  Square { column: try parse_column(word[..1]), row: try parse_row(word[1..]) }
}

// A line is named in full, as in "D|E" and "4|5", or by just the first half.
pub fn parse_line(word: [u8]) -> Line? {
  (first, second) = word.cut('|')
  line: Line = if parse_column(first) is some(column) {
    :after_column(column)
  } else {
    :after_row(try parse_row(first))
  }

  if second is none or word.equals_no_case_ascii(line.text()) { line } else { none }
}

expect parse_square("c4") == Square { column: 2, row: 3 }
expect parse_square(each("", "c", "4", "q1", "a0", "a11", "a99999999999999999999")) is none
expect parse_line(each("d", "D|E")) == :after_column(3)
expect parse_line(each("4", "4|5")) == :after_row(3)
expect parse_line(each("", "q", "0", "11", "d|f", "d|", "d4")) is none

test "a line's short name reads back" (line: Line) { expect parse_line(line.short_name()) == line }

test "a square's name reads back, and its index finds it" (square: Square) {
  expect parse_square(square.text()) == square
  expect squares[square.index()] == square
}
