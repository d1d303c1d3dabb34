// Looks ahead, by running the sheet's own rules on a copy of it.
import ./commands { Fold }
import ./creases { Change, Folds }
import ./grid { Spot }

// What a courier can do about the sheet while they stand still.
pub type Move = wait | unfold | fold(Fold)

// The folds as they will be at `time`.
pub data Outlook { folds: Folds, time: MonotonicTime }

// Goes on to when the sheet next moves by itself, and returns the last thing that it then does.
// Returns none if it never will.
pub fn Outlook.wait(edit self) -> Change? {
  claim match (old @folds).next_move_at() {
    some(moves_at) => @time == moves_at
      and @folds.is_up_to_date(@time)
      and @folds.paper == (old @folds).forecast(@time)
      and creases.keeps_forecast(old @folds, @folds, @time)
    none => result is none and self == old self
  }

  @time = try @folds.next_move_at()
  var last: Change? = none
  while @folds.advance(@time) is some(change) {
    if change is not :slackening(_) { last = change }
  }

  last
}

// Goes on to when a fold can next be called, and returns the sheet's last move before that, if any.
pub fn Outlook.wait_until_ready(edit self) -> Change? {
  proved require @folds.is_up_to_date(@time)
  claim @folds.is_ready_for_fold(@time) and @folds.paper == (old @folds).forecast(@time)
  claim if (old @folds).is_ready_for_fold(old @time) { self == old self }

  var last: Change? = none
  while not @folds.is_ready_for_fold(@time) {
    invariant @folds.is_up_to_date(@time) and @folds.paper == (old @folds).forecast(@time)
    invariant creases.keeps_forecast(old @folds, @folds, @time)

    last = @wait()
  }

  last
}

// The outlook once a courier at `spot` has made a move, and the sheet has moved for it. Returns
// none if the sheet would refuse it, or there's nothing to wait for.
pub fn Outlook.after(self, move: Move, spot: Spot) -> Outlook? {
  // A fold is one that the sheet would accept, and it lasts until it lands. That leaves out the
  // very end of the clock's range.
  claim if move is :fold(fold)
      and result is some(landed)
      and landed.time != MonotonicTime.distant_future() {
    @folds.is_ready_for_fold(@time)
      and landed.time == @time + 5s
      and @folds.paper.folded(fold.line, fold.way_for(@folds.paper, spot))
        == landed.folds.paper.value
  }

  var next = copy self
  match move {
    :wait => {}
    :unfold => _ = next.folds.call_unfold(@time) catch _ { return none }
    :fold(fold) => next.folds.call_fold(
      fold.line,
      fold.way_for(@folds.paper, spot),
      @time,
    ) catch _ {
      return none
    }
  }

  _ = try next.wait()
  next
}
