import ./commands
import ./lobby { Crowd }

test "whatever is said, a listener gets only lines of the speaker's, which can't steer a terminal" (
  text: Text,
) {
  var crowd = Crowd()
  crowd.types("bob", "look")
  _ = crowd.read_text("ann")
  crowd.types("bob", "say {text}")
  heard = crowd.read_text("ann")
  expect heard.lines().all(line => line.starts_with("* bob says: "))
  expect heard.char_list().all(char => char == '\n' or not char.is_unsafe_to_print())
}

// Things that a player can type, and the most columns that a terminal gives each.
table Glyph   | text: Str           | columns: Int {
  letter      | "x"                 | 1
  space       | " "                 | 1
  tab         | "\t"                | 8
  cyrillic    | "ж"                 | 1
  wide        | "町"                | 2
  wide_space  | "\u{3000}"          | 2
  accent      | "\u{301}"           | 0
  heart       | "\u{2764}\u{fe0f}"  | 2
  joined      | "\u{1f468}\u{200d}" | 2
  jamo        | "\u{1100}"          | 2
  number_sign | "\u{600}"           | 1
  circled     | "\u{3248}"          | 2
}

// Anything but a Glyph is taken to be ASCII.
fn columns_on_screen(row: Str) -> Int {
  row.size + Glyph.all.sum(glyph => row.count(glyph.text) * (glyph.columns - glyph.text.size))
}

fn without_spaces(text: Str) -> List<Char> { text.char_list().filter(char => not char.is_space()) }

test "whoever says whatever fits in a line, it's heard whole, with their name on every row" (
  name_size: u8,
  runs: List<(Glyph, u8)>,
) {
  var crowd = Crowd(), typed = ""
  name = "e".repeat(1 + Int(name_size) % commands.max_name_size)
  for _ in 0..252 {
    for (glyph, count) in runs.first_items(6) {
      typed.add(glyph.text.repeat(min(1 + Int(count) % 80, (252 - typed.size) / glyph.text.size)))
    }
  }

  crowd.join(name)
  _ = crowd.read_text("ann")
  crowd.types(name, "say {typed}")
  var heard = ""
  for row in crowd.read_text("ann").lines() {
    expect columns_on_screen(row) <= 80
    heard.add(row.strip_prefix("* {name} says: ") else panic("a row has no name"))
  }

  expect without_spaces(heard) == without_spaces(typed)
}
