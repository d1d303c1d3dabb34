// Who moves the sheet next: the queue of players who have to wait, and the turn of the first.
import ./creases { Folds }

pub const turn_length = 10s

// `ends_at` is when the first player's turn ends. It's none while it's nobody's turn.
pub type Turns { pub readonly queue: List<Text>, pub readonly ends_at: MonotonicTime? }
  claim if @ends_at is not none { not @queue.is_empty() }

  // Nobody has two places.
  claim every i in 0..@queue.size {
    every j in 0..i { @queue[i] != @queue[j] }
  }

pub type Delay = sheet(creases.Refusal) | turn_of(Text)

// A fold or an unfold that has to wait, and its player's number in the queue, counting from 1.
pub data Queued { delay: Delay, number: Int }

pub fn new() -> Turns { Turns { queue: [], ends_at: none } }

// Whose turn it is, if it's anybody's.
pub fn Turns.player(self) -> Text? {
  if @ends_at is none { none } else { @queue.first() }
}

// Both are in the queue, and `first` is nearer its front.
pub spec fn Turns.is_ahead(self, first: Str, second: Str) -> Bool {
  @queue.find(first) is some(i) and @queue.find(second) is some(j) and i < j
}

// The player is still in the queue, and nobody has got ahead of them.
pub spec fn keeps_place(before: Turns, after: Turns, name: Str) -> Bool {
  after.queue.has(name) and every other: Text {
    if after.is_ahead(other, name) { before.is_ahead(other, name) }
  }
}

pub spec fn Turns.has_run_out(self, name: Str, now: MonotonicTime) -> Bool {
  @queue.first() == name and @ends_at is some(ends_at) and ends_at <= now
}

// Everyone keeps their place unless their turn has run out, and nobody joins.
pub spec fn only_time_passes(before: Turns, after: Turns, now: MonotonicTime) -> Bool {
  (every name in after.queue { before.queue.has(name) }) and every name in before.queue {
    before.has_run_out(name, now) or keeps_place(before, after, name)
  }
}

// It's someone's turn exactly when they could call a fold, and that turn hasn't run out. No turn
// can be waited out at the very end of the clock's range, so that's left out.
pub spec fn Turns.is_up_to_date(self, folds: Folds, now: MonotonicTime) -> Bool {
  now == MonotonicTime.distant_future() or match @ends_at {
    some(ends_at) => now < ends_at and folds.is_ready_for_fold(now)
    none => @queue.is_empty() or not folds.is_ready_for_fold(now)
  }
}

// Puts a player at the back, unless they have a place, and returns their number.
pub fn Turns.join(edit self, name: Str) -> Int {
  claim @queue == if (old @queue).has(name) { old @queue } else { old @queue + [name] }
  claim @queue.find(name) == result - 1 and @ends_at == old @ends_at

  if @queue.find(name) is some(index) { return index + 1 }
  @queue.push(name)
  @queue.size
}

// Fails if it's another player's turn, which gets this one a place in the queue.
pub fn Turns.give_way(edit self, name: Str, folds: Folds, now: MonotonicTime) fails Queued {
  if copy @queue.first() is some(first) and first != name and folds.is_ready_for_fold(now) {
    fail Queued { delay: :turn_of(first), number: @join(name) }
  }
}

// Gives up a place or a turn. Returns false if the player had neither.
pub fn Turns.leave(edit self, name: Str) -> Bool {
  claim result == (old @queue).has(name)
  claim every other: Text {
    @queue.has(other) == (other != name and (old @queue).has(other))
  }

  claim every other in old @queue { other == name or keeps_place(old self, self, other) }
  claim @ends_at == if (old @queue).first() == name { none } else { old @ends_at }

  index = @queue.find(name) else return false
  _ = @queue.remove(index)
  if index == 0 { @ends_at = none }
  true
}

// Starts the first player's turn if a fold can be called, and returns their name.
pub fn Turns.begin(edit self, folds: Folds, now: MonotonicTime) -> Text? {
  claim @queue == old @queue
  claim if old @ends_at is none and not @queue.is_empty() and folds.is_ready_for_fold(now) {
    result == @queue.first() and @ends_at == now + 10s
  } else {
    result is none and @ends_at == old @ends_at
  }

  if @ends_at is not none or not folds.is_ready_for_fold(now) { return none }
  first = try @queue.first()
  @ends_at = now + turn_length
  first
}

// Ends a turn that has run out, and returns its player's name. If the last crease became too slack
// before that, the turn stops and its player stays first.
pub fn Turns.end(edit self, folds: Folds, now: MonotonicTime) -> Text? {
  claim if old @ends_at is some(ends_at) and ends_at <= now and folds.is_ready_for_fold(ends_at) {
    result == (old @queue).first() and @queue == (old @queue)[1..]
  } else {
    result is none and @queue == old @queue
  }

  claim if old @ends_at is some(ends_at) and now < ends_at and folds.is_ready_for_fold(now) {
    @ends_at == ends_at
  } else {
    @ends_at is none
  }

  ends_at = try @ends_at
  if not folds.is_ready_for_fold(min(now, ends_at)) {
    @ends_at = none
    return none
  }

  if now < ends_at { return none }
  @ends_at = none
  @queue.remove(0)
}
