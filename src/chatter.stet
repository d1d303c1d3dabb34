// Rations chatter, which is the news whose pace players set: remarks, arrivals and departures. A
// line of it is heard only if it keeps to the limits on its kind, so that it can't flood anyone,
// and if it fits under the sheet's warnings, so that those stay on the screen.
import rate_limit { Bucket, BucketLimit }
import shared_state { Table, Visitor }
import ./creases { Folds }
import ./outboxes { Message }

// These count the lines of remarks. A minute of the longest at this pace fits in an outbox, with
// the other news.
const town_limit = BucketLimit { n: 2, per: 1s, burst: 40 }
const speaker_limit = BucketLimit { n: 1, per: 1s, burst: 10 }

// Anyone can get a fresh allowance by taking a new name, so the last of the town's lines are kept
// for players who have been here, and quiet, for a while.
const kept_for_the_quiet = 10
const quiet_time = 10s

// How often arrivals and departures are announced. A whole town can arrive at once. A server's
// first 64 don't count, so a fresh one announces up to 320 at once. That's because the bucket dates
// from the distant past, and is full again after each of the 64 takes that bring it up to date.
const gossip_limit = BucketLimit { n: 2, per: 1s, burst: 256 }

const max_lines_under_warning = 12

pub type Refusal = too_fast | town_is_noisy | sheet_is_moving

// `quiet_since` is when they came to town, or last tried to make a remark.
type Speaker { bucket: Bucket, quiet_since: MonotonicTime }

// How much more chatter can go out. The town's bucket is made at the first remark, because one that
// dates from the distant past gives out more than its burst.
pub type Rations {
  town_bucket: Bucket? = none,
  speakers: Table<Text, Speaker> = Table(),
  gossip_bucket: Bucket = Bucket.full(gossip_limit, MonotonicTime.distant_past()),
  hush: Hush = Hush {},
}

pub fn new() -> Rations { Rations {} }

pub fn Rations.visit(edit self, edit visitor: Visitor) { @speakers.visit(edit visitor) }

pub fn Rations.add(edit self, name: Str, now: MonotonicTime) {
  @speakers.put(name, Speaker { bucket: Bucket.full(speaker_limit, now), quiet_since: now })
}

pub fn Rations.remove(edit self, name: Str) { @speakers.remove(name) }

// Returns the news of an arrival or a departure, or nothing if it has to go unannounced.
pub fn Rations.gossip(edit self, news: Str, folds: Folds, now: MonotonicTime) -> List<Message> {
  if @hush.has_room(folds, 1) and @gossip_bucket.try_take(gossip_limit, now) is :allowed {
    @hush.let_out([news], folds)
  } else {
    []
  }
}

// Returns the lines of a remark as news, or else fails and counts none of them.
pub fn Rations.remark(
  edit self,
  name: Str,
  lines: [Text],
  folds: Folds,
  now: MonotonicTime,
) -> List<Message> fails Refusal {
  refusal = @refusal_for(name, lines.size, folds, now)
  if refusal == :sheet_is_moving { fail :sheet_is_moving }  // That doesn't cost them their quiet.

  edit speaker = @speakers.at_to_edit(name)
  speaker.quiet_since = now
  if refusal is some(reason) { fail reason }

  var town_bucket = @town_bucket else Bucket.full(town_limit, now)
  for _ in lines {
    _ = speaker.bucket.try_take(speaker_limit, now)
    _ = town_bucket.try_take(town_limit, now)
  }

  @town_bucket = town_bucket
  @hush.let_out(lines, folds)
}

// Why a remark of so many lines can't be heard, or none if it can.
fn Rations.refusal_for(
  self,
  name: Str,
  line_count: Size,
  folds: Folds,
  now: MonotonicTime,
) -> Refusal? {
  claim @hush.has_room(folds, line_count) or result is not none

  speaker = @speakers.at(name)
  town_bucket = @town_bucket else Bucket.full(town_limit, now)
  out_of_reach = if now - speaker.quiet_since >= quiet_time { 0 } else { kept_for_the_quiet }
  if town_bucket.remaining(town_limit, now) - out_of_reach < line_count { return :town_is_noisy }
  if speaker.bucket.remaining(speaker_limit, now) < line_count { return :too_fast }
  if not @hush.has_room(folds, line_count) { return :sheet_is_moving }
  none
}

// The lines of chatter that have gone out since each warning, by when its move is due. Warnings can
// overlap, when two creases open a few seconds apart.
type Hush { line_counts: Map<MonotonicTime, Size> = Map() }
  claim every _, count in @line_counts { count <= 12 }

fn Hush.lines_before(self, moves_at: MonotonicTime) -> Size { @line_counts.get(moves_at) else 0 }

fn Hush.has_room(self, folds: Folds, line_count: Size) -> Bool {
  folds.warned_moves()
    .all(moves_at => @lines_before(moves_at) + line_count <= max_lines_under_warning)
}

// All chatter goes out through this, which counts it under each warning. It forgets the warnings
// whose moves have been made.
fn Hush.let_out(edit self, lines: [Text], folds: Folds) -> List<Message> {
  proved require @has_room(folds, lines.size)

  var counts = Map<MonotonicTime, Size>()
  for moves_at in folds.warned_moves() { counts[moves_at] = @lines_before(moves_at) + lines.size }
  @line_counts = counts
  lines.map(line => :news(line))
}
