// What players may say to the town, and how often.
import rate_limit { Bucket, BucketLimit }
import shared_state { Table, Visitor }
import unicode

// These count lines. A minute of the longest at this pace fits in an outbox, with the other news.
const town_limit = BucketLimit { n: 2, per: 1s, burst: 40 }
const speaker_limit = BucketLimit { n: 1, per: 1s, burst: 10 }

// Anyone can get a fresh allowance by taking a new name, so the last of the town's lines are kept
// for players who have been here, and quiet, for a while.
const kept_for_the_quiet = 10
const quiet_time = 10s

const news_width = 80 - "* ".size  // A line of news is sent with that mark before it.

// The lines of news that pass on a remark, of which there are none if it's blank. Each fits on one
// row of a screen, so that no row can pass for anyone else's.
pub fn lines(name: Str, typed: Str) -> List<Text> {
  heading = "{name} says: "
  wrap(tidy(typed), news_width - heading.size).map(line => "{heading}{line}")
}

// Others see a remark, so it mustn't be able to start a line of its own or steer a terminal.
fn tidy(typed: Str) -> Text {
  var remark = ""
  for char in typed.chars {
    remark.push_char(if char.is_unsafe_to_print() { ' ' } else { char })
  }

  unicode.trim(remark)
}

fn wrap(remark: Str, width: Int) -> List<Text> {
  require width >= 2  // Any character fits.

  var wrapped = List<Text>(), rest = remark
  while not rest.is_empty() {
    at = first_break(rest, width)
    wrapped.push(rest[..at].trim_end())
    rest = rest[at..].trim_start()
  }

  wrapped
}

// Where the first line ends: at the last space that fits, or else within a word. What a person sees
// as one character is only split if it's wider than a whole line.
fn first_break(text: Str, width: Int) -> Size {
  var used = 0
  for (at, char) in unicode.char_indices(text) {
    used += columns(char)
    if used <= width { continue }
    if text.bytes[..at + 1].find_last(' ') is some(space) { return space }
    start = unicode.grapheme_start(text, at)
    return if start > 0 { start } else { at }
  }

  text.size
}

// Where terminals disagree, this is the wider answer. So each part of a joined emoji counts, since
// some draw them apart.
fn columns(char: Char) -> Int {
  match char {
    '\u{fe0f}' => 1  // It turns a narrow symbol into a wide emoji.
    // The GNU C library gives these a column more than Unicode does.
    '\u{600}'..='\u{605}' | '\u{6dd}' | '\u{70f}' | '\u{890}' | '\u{891}' | '\u{8e2}' => 1
    '\u{110bd}' | '\u{110cd}' => 1
    '\u{3248}'..='\u{324f}' => 2
    else => unicode.char_width(char)
  }
}

pub type Refusal = too_fast | town_is_noisy | sheet_is_moving

// `quiet_since` is when they came to town, or last tried to make a remark.
type Speaker { bucket: Bucket, quiet_since: MonotonicTime }

// How much more can be said before it's a flood. The town's bucket is made at the first remark,
// because one that dates from the distant past gives out more than its burst.
pub type Allowances { town: Bucket? = none, speakers: Table<Text, Speaker> = Table() }

pub fn new() -> Allowances { Allowances {} }

pub fn Allowances.visit(edit self, edit visitor: Visitor) { @speakers.visit(edit visitor) }

pub fn Allowances.add(edit self, name: Str, now: MonotonicTime) {
  @speakers.put(name, Speaker { bucket: Bucket.full(speaker_limit, now), quiet_since: now })
}

pub fn Allowances.remove(edit self, name: Str) { @speakers.remove(name) }

// Counts each line of a remark, or else counts none and returns why it can't be made. `has_room` is
// whether it fits under the sheet's warnings. One that's refused only for that costs nothing, not
// even its speaker's quiet.
pub fn Allowances.spend(
  edit self,
  name: Str,
  line_count: Size,
  now: MonotonicTime,
  has_room: Bool,
) -> Refusal? {
  claim has_room or result is not none

  edit speaker = @speakers.at_to_edit(name)
  var town = @town else Bucket.full(town_limit, now)
  out_of_reach = if now - speaker.quiet_since >= quiet_time { 0 } else { kept_for_the_quiet }
  is_noisy = town.remaining(town_limit, now) - out_of_reach < line_count
  is_too_fast = speaker.bucket.remaining(speaker_limit, now) < line_count
  if not (is_noisy or is_too_fast or has_room) { return :sheet_is_moving }

  speaker.quiet_since = now
  if is_noisy { return :town_is_noisy }
  if is_too_fast { return :too_fast }
  for _ in 0..line_count {
    _ = speaker.bucket.try_take(speaker_limit, now)
    _ = town.try_take(town_limit, now)
  }

  @town = town
  none
}

expect tidy("  Café at H|I,  5\to'clock \t\u{a0}") == "Café at H|I,  5 o'clock"
expect tidy("hi\r* The sheet folds") == "hi * The sheet folds"
expect tidy("a\x1b[2Jb\u{9b}c\u{2028}d\u{202e}e\x08") == "a [2Jb c d e"
expect tidy(each("", "   ", "\x07", "\u{3000}")) == ""
expect wrap("one two three", 7) == ["one two", "three"]
expect wrap("a  b   cdefghi j", 5) == ["a  b", "cdefg", "hi j"]
expect wrap("well-known", 7) == ["well-kn", "own"]
expect wrap("abe\u{301}c", 3) == ["abe\u{301}", "c"]
expect wrap("abc👍🏽", 5) == ["abc", "👍🏽"]
expect wrap("👍🏽", 3) == ["👍", "🏽"]
