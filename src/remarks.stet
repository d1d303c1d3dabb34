// Turns what a player says into lines of news that are safe to show, and that fit the screen.
import unicode

const news_width = 80 - "* ".size  // A line of news is sent with that mark before it.

// The lines of news that pass on a remark, of which there are none if it's blank. Each fits on one
// row of a screen, so that no row can pass for anyone else's.
pub fn lines(name: Str, typed: Str) -> List<Text> {
  heading = "{name} says: "
  wrap(tidy(typed), news_width - heading.size).map(line => "{heading}{line}")
}

// Others see a remark, so it mustn't be able to start a line of its own or steer a terminal.
fn tidy(typed: Str) -> Text {
  var remark = ""
  for char in typed.chars {
    remark.push_char(if char.is_unsafe_to_print() { ' ' } else { char })
  }

  unicode.trim(remark)
}

fn wrap(remark: Str, width: Int) -> List<Text> {
  require width >= 2  // Any character fits.

  var wrapped = List<Text>(), rest = remark
  while not rest.is_empty() {
    at = first_break(rest, width)
    wrapped.push(rest[..at].trim_end())
    rest = rest[at..].trim_start()
  }

  wrapped
}

// Where the first line ends: at the last space that fits, or else within a word. What a person sees
// as one character is only split if it's wider than a whole line.
fn first_break(text: Str, width: Int) -> Size {
  var used = 0
  for (at, char) in unicode.char_indices(text) {
    used += columns(char)
    if used <= width { continue }
    if text.bytes[..at + 1].find_last(' ') is some(space) { return space }
    start = unicode.grapheme_start(text, at)
    return if start > 0 { start } else { at }
  }

  text.size
}

// Where terminals disagree, this is the wider answer. So each part of a joined emoji counts, since
// some draw them apart.
fn columns(char: Char) -> Int {
  match char {
    '\u{fe0f}' => 1  // It turns a narrow symbol into a wide emoji.
    // The GNU C library gives these a column more than Unicode does.
    '\u{600}'..='\u{605}' | '\u{6dd}' | '\u{70f}' | '\u{890}' | '\u{891}' | '\u{8e2}' => 1
    '\u{110bd}' | '\u{110cd}' => 1
    '\u{3248}'..='\u{324f}' => 2
    else => unicode.char_width(char)
  }
}

expect tidy("  Café at H|I,  5\to'clock \t\u{a0}") == "Café at H|I,  5 o'clock"
expect tidy("hi\r* The sheet folds") == "hi * The sheet folds"
expect tidy("a\x1b[2Jb\u{9b}c\u{2028}d\u{202e}e\x08") == "a [2Jb c d e"
expect tidy(each("", "   ", "\x07", "\u{3000}")) == ""
expect wrap("one two three", 7) == ["one two", "three"]
expect wrap("a  b   cdefghi j", 5) == ["a  b", "cdefg", "hi j"]
expect wrap("well-known", 7) == ["well-kn", "own"]
expect wrap("abe\u{301}c", 3) == ["abe\u{301}", "c"]
expect wrap("abc👍🏽", 5) == ["abc", "👍🏽"]
expect wrap("👍🏽", 3) == ["👍", "🏽"]
