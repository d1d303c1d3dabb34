// What's printed on the two sides of the paper.
import ./grid { Side, Spot, Square }

// `.` is a street, `#` a roof, `~` water, and a letter the street outside an address's door. Each
// side has a single bridge, so that most trips are long unless the sheet is folded.
const front_print: List<Text> = [
  "B..#...~~...#..M",
  "##.#.#.~~.#.#.##",
  ".....#C~~.#.....",
  ".#####~~..####.#",
  "...#..~~T.#....#",
  "##.#.#~~###.####",
  ".....#.~~.......",
  ".#.###.~~#.###.#",
  ".#...........#..",
  "I#.###.~~###.##O",
]

// The back is written as if it were seen through the paper, so that column A is still on the left.
const back_print: List<Text> = [
  "F#.....#L....#..",
  ".#.###.####.##.#",
  "...#...#.......#",
  "####.#...#W###..",
  "~~~~~~~~~~~~~~#.",
  "~~~~~~~~~~~~~~~.",
  "...#D..#...#....",
  ".#.###.#.#.#.##.",
  ".#.......#...#..",
  "G#.##.##.###.#S#",
]

pub table Address | side: Side | square: Square {
  bakery          | :front     | Square { column: 0, row: 0 }
  chapel          | :front     | Square { column: 6, row: 2 }
  inn             | :front     | Square { column: 0, row: 9 }
  mill            | :front     | Square { column: 15, row: 0 }
  observatory     | :front     | Square { column: 15, row: 9 }
  theatre         | :front     | Square { column: 8, row: 4 }
  dairy           | :back      | Square { column: 4, row: 6 }
  forge           | :back      | Square { column: 0, row: 0 }
  glasshouse      | :back      | Square { column: 0, row: 9 }
  library         | :back      | Square { column: 8, row: 0 }
  school          | :back      | Square { column: 14, row: 9 }
  wharf           | :back      | Square { column: 10, row: 3 }
}

// The street outside the address.
pub fn Address.door(self) -> Spot { Spot { square: @square, side: @side } }

pub fn address_at(spot: Spot) -> Address? {
  Address.all.first_where(address => address.door() == spot)
}

// The character that's printed at a spot.
pub fn ink(spot: Spot) -> u8 {
  rows = if spot.side is :front { front_print[..] } else { back_print[..] }
  rows[spot.square.row][spot.square.column]
}

pub fn is_street(spot: Spot) -> Bool { ink(spot) is not ('#' | '~') }

test "each door is printed with its address's initial, and no other spot has a letter" {
  side = each(Side.all)
  for square in grid.squares {
    spot = Spot { square, side }
    match address_at(spot) {
      some(address) => expect ink(spot).lower_ascii() == address.name[0]
      none => expect ink(spot) is '.' | '#' | '~'
    }
  }
}
