// Looks ahead, by running the sheet's own rules on a copy of it.
import ./commands { Fold }
import ./creases { Change, Folds }
import ./grid { Spot }

// What a courier can do about the sheet while they stand still.
pub type Move = wait | unfold | fold(Fold)

// The folds as they will be at `time`.
pub data Outlook { folds: Folds, time: MonotonicTime }

// Goes on to when the sheet next moves by itself, and returns the last thing that it then does.
// Returns none if it never will.
pub fn Outlook.wait(edit self) -> Change? {
  @time = try @folds.next_move_at()
  var last: Change? = none
  while @folds.advance(@time) is some(change) {
    if change is not :slackening(_) { last = change }
  }

  last
}

// Goes on to when a fold can next be called, and returns the sheet's last move before that, if any.
pub fn Outlook.wait_until_ready(edit self) -> Change? {
  var last: Change? = none
  while not @folds.is_ready_for_fold(@time) { last = @wait() }
  last
}

// The outlook once a courier at `spot` has made a move, and the sheet has moved for it. Returns
// none if the sheet would refuse it, or there's nothing to wait for.
pub fn Outlook.after(self, move: Move, spot: Spot) -> Outlook? {
  var next = copy self
  match move {
    :wait => {}
    :unfold => _ = next.folds.call_unfold(@time) catch _ { return none }
    :fold(fold) => next.folds.call_fold(
      fold.line,
      fold.way_for(@folds.paper, spot),
      @time,
    ) catch _ {
      return none
    }
  }

  _ = try next.wait()
  next
}
