// What players may say to the town, and how often.
import rate_limit { Bucket, BucketLimit }
import unicode

// A minute of the longest remarks at this pace fits in an outbox, with the other news.
const town_limit = BucketLimit { n: 2, per: 1s, burst: 40 }

// Others see a remark, so it mustn't be able to start a line of its own or steer a terminal.
pub fn tidy(typed: Str) -> Text {
  var remark = ""
  for char in typed.chars {
    remark.push_char(if char.is_unsafe_to_print() and char != '\t' { ' ' } else { char })
  }

  unicode.trim(remark)
}

pub type Refusal = town_is_noisy

// How much more can be said before it's a flood. The town's bucket is made at the first remark,
// because one that dates from the distant past gives out more than its burst.
pub type Allowances { town: Bucket? = none }

pub fn new() -> Allowances { Allowances {} }

// Counts a remark, or else returns why it can't be made.
pub fn Allowances.spend(edit self, now: MonotonicTime) -> Refusal? {
  var town = @town else Bucket.full(town_limit, now)
  if town.try_take(town_limit, now) is not :allowed { return :town_is_noisy }
  @town = town
  none
}

expect tidy("  Café at H|I,  5\to'clock \t\u{a0}") == "Café at H|I,  5\to'clock"
expect tidy("hi\r* The sheet folds") == "hi * The sheet folds"
expect tidy("a\x1b[2Jb\u{9b}c\u{2028}d\u{202e}e\x08") == "a [2Jb c d e"
expect tidy(each("", "   ", "\x07", "\u{3000}")) == ""
