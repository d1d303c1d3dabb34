// Looks ahead, by running the sheet's own rules on a copy of it.
import ./creases { Change, Folds }

// The folds as they will be at `time`.
pub data Outlook { folds: Folds, time: MonotonicTime }

// Goes on to when the sheet next moves by itself, and returns the last thing that it then does.
// Returns none if it never will.
pub fn Outlook.wait(edit self) -> Change? {
  @time = try @folds.next_move_at()
  var last: Change? = none
  while @folds.advance(@time) is some(change) {
    if change is not :slackening(_) { last = change }
  }

  last
}

// Goes on to when a fold can next be called, and returns the sheet's last move before that, if any.
pub fn Outlook.wait_until_ready(edit self) -> Change? {
  var last: Change? = none
  while not @folds.is_ready_for_fold(@time) { last = @wait() }
  last
}
