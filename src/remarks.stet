// What players may say to the town, and how often.
import rate_limit { Bucket, BucketLimit }
import shared_state { Table, Visitor }
import unicode

// A minute of the longest remarks at this pace fits in an outbox, with the other news.
const town_limit = BucketLimit { n: 2, per: 1s, burst: 40 }
const speaker_limit = BucketLimit { n: 1, per: 1s, burst: 10 }

// Anyone can get a fresh allowance by taking a new name, so the last of the town's remarks are kept
// for players who have been here, and quiet, for a while.
const kept_for_the_quiet = 10
const quiet_time = 10s

// Others see a remark, so it mustn't be able to start a line of its own or steer a terminal.
pub fn tidy(typed: Str) -> Text {
  var remark = ""
  for char in typed.chars {
    remark.push_char(if char.is_unsafe_to_print() and char != '\t' { ' ' } else { char })
  }

  unicode.trim(remark)
}

pub type Refusal = too_fast | town_is_noisy

// `quiet_since` is when they came to town, or last tried to make a remark.
type Speaker { bucket: Bucket, quiet_since: MonotonicTime }

// How much more can be said before it's a flood. The town's bucket is made at the first remark,
// because one that dates from the distant past gives out more than its burst.
pub type Allowances { town: Bucket? = none, speakers: Table<Text, Speaker> = Table() }

pub fn new() -> Allowances { Allowances {} }

pub fn Allowances.visit(edit self, edit visitor: Visitor) { @speakers.visit(edit visitor) }

pub fn Allowances.add(edit self, name: Str, now: MonotonicTime) {
  @speakers.put(name, Speaker { bucket: Bucket.full(speaker_limit, now), quiet_since: now })
}

pub fn Allowances.remove(edit self, name: Str) { @speakers.remove(name) }

// Counts a remark, or else returns why it can't be made.
pub fn Allowances.spend(edit self, name: Str, now: MonotonicTime) -> Refusal? {
  edit speaker = @speakers.at_to_edit(name)
  out_of_reach = if now - speaker.quiet_since >= quiet_time { 0 } else { kept_for_the_quiet }
  speaker.quiet_since = now

  var town = @town else Bucket.full(town_limit, now)
  if town.remaining(town_limit, now) <= out_of_reach { return :town_is_noisy }
  if speaker.bucket.try_take(speaker_limit, now) is not :allowed { return :too_fast }
  _ = town.try_take(town_limit, now)
  @town = town
  none
}

expect tidy("  Café at H|I,  5\to'clock \t\u{a0}") == "Café at H|I,  5\to'clock"
expect tidy("hi\r* The sheet folds") == "hi * The sheet folds"
expect tidy("a\x1b[2Jb\u{9b}c\u{2028}d\u{202e}e\x08") == "a [2Jb c d e"
expect tidy(each("", "   ", "\x07", "\u{3000}")) == ""
