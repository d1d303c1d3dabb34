// Who folds next: the queue of players who were refused a fold, and the turn of the first of them.
import ./creases { Folds }

pub const turn_length = 10s

// `ends_at` is when the first player's turn ends. It's none while it's nobody's turn.
pub type Turns { pub readonly queue: List<Text>, pub readonly ends_at: MonotonicTime? }
  claim if @ends_at is not none { not @queue.is_empty() }

pub type Delay = sheet(creases.Refusal) | turn_of(Text)

// A fold that has to wait, and its player's number in the queue, counting from 1.
pub data Queued { delay: Delay, number: Int }

pub fn new() -> Turns { Turns { queue: [], ends_at: none } }

// Puts a player at the back, unless they have a place, and returns their number.
pub fn Turns.join(edit self, name: Str) -> Int {
  if @queue.find(name) is some(index) { return index + 1 }
  @queue.push(name)
  @queue.size
}

// Gives up a place or a turn. Returns false if the player had neither.
pub fn Turns.leave(edit self, name: Str) -> Bool {
  index = @queue.find(name) else return false
  _ = @queue.remove(index)
  if index == 0 { @ends_at = none }
  true
}

// Starts the first player's turn if a fold can be called, and returns their name.
pub fn Turns.begin(edit self, folds: Folds, now: MonotonicTime) -> Text? {
  if @ends_at is not none or not folds.is_ready_for_fold(now) { return none }
  first = try @queue.first()
  @ends_at = now + turn_length
  first
}

// Ends a turn that has run out, and returns its player's name. If the last crease became too slack
// before that, the turn stops and its player stays first.
pub fn Turns.end(edit self, folds: Folds, now: MonotonicTime) -> Text? {
  ends_at = try @ends_at
  if not folds.is_ready_for_fold(min(now, ends_at)) {
    @ends_at = none
    return none
  }

  if now < ends_at { return none }
  @ends_at = none
  @queue.remove(0)
}
