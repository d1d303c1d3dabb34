// What players can rely on across each whole tick, command, arrival and departure. The lobby and
// play.stet both claim these. Nothing here is built into the program.
import ./commands { Command }
import ./couriers
import ./creases
import ./play
import ./town { Town }
import ./turns

// A tick or an arrival brings the town up to date. Only time changes the folds and the queue.
pub spec fn is_fair_tick(before: Town, after: Town, now: MonotonicTime) -> Bool {
  keeps_up(before, after, now)
    and creases.keeps_forecast(before.folds, after.folds, now)
    and turns.only_time_passes(before.turns, after.turns, now)
}

// A command brings the town up to date too. None changes how the sheet will lie for five seconds,
// and only two change that at all. None jumps the queue, or disturbs another player's turn.
pub spec fn is_fair_command(
  before: Town,
  after: Town,
  name: Str,
  command: Command,
  now: MonotonicTime,
) -> Bool {
  keeps_up(before, after, now)
    and creases.springs_no_surprise(before.folds, after.folds, now)
    and (command is :game(:fold(_) | :unfold)
      or creases.keeps_forecast(before.folds, after.folds, now))
    and respects_queue(before, after, name, command is :game(:pass), now)
    and respects_turn(caught_up(before, now), after, name, now)
}

// A player who leaves gives up their place in the queue, and changes nobody else's courier, place
// or turn, nor the folds.
pub spec fn is_fair_departure(before: Town, after: Town, name: Str, now: MonotonicTime) -> Bool {
  after.folds == before.folds
    and town.is_only_courier_changed(before, after, name)
    and not after.turns.queue.has(name)
    and respects_queue(before, after, name, true, now)
    and keeps_turn_time(before, after, now)
}

// The sheet lies as it was going to by `now`, no delivery is left undone, and it's a player's turn
// if it should be. On the way there, no courier has moved unfairly and no turn has been retimed.
spec fn keeps_up(before: Town, after: Town, now: MonotonicTime) -> Bool {
  after.folds.is_up_to_date(now)
    and after.folds.paper == before.folds.forecast(now)
    and after.has_nothing_due()
    and after.turns.is_up_to_date(after.folds, now)
    and all_move_fairly(before, after, now)
    and keeps_turn_time(before, after, now)
}

// Everyone is still in town, and has taken at most one fair step on the sheet as it lies afterward.
// A second can't be waited out at the very end of the clock's range, so that's left out.
pub spec fn all_move_fairly(before: Town, after: Town, now: MonotonicTime) -> Bool {
  now == MonotonicTime.distant_future() or every name, was in before.couriers {
    after.couriers.get(name) is some(courier)
      and couriers.moves_fairly(was, courier, after.folds.paper, now)
  }
}

// Nobody has got ahead of anyone who was in the queue, and no fold has been called by a player who
// wasn't ahead of them. That leaves out a player whose turn has run out, and one who has just
// called a fold or given up their place, and the very end of the clock's range.
pub spec fn respects_queue(
  before: Town,
  after: Town,
  name: Str,
  gives_up: Bool,
  now: MonotonicTime,
) -> Bool {
  has_called = after.folds.call is not none and after.folds.call != before.folds.call
  now == MonotonicTime.distant_future() or every waiting in before.turns.queue {
    before.turns.has_run_out(waiting, now)
      or (waiting == name and (gives_up or has_called))
      or (turns.keeps_place(before.turns, after.turns, waiting)
        and if has_called { before.turns.is_ahead(name, waiting) })
  }
}

// A turn that's running ends when it was going to, so long as a fold could be called and its player
// is in the queue.
pub spec fn keeps_turn_time(before: Town, after: Town, now: MonotonicTime) -> Bool {
  ends_at = before.turns.ends_at else return true
  if now < ends_at
      and before.folds.is_ready_for_fold(now)
      and after.folds.is_ready_for_fold(now)
      and after.turns.queue.has(before.turns.queue[0]) {
    after.turns.ends_at == ends_at
  }
}

// If it's another player's turn, that goes on as it was, and the sheet will lie as it was going to.
// The very end of the clock's range is left out.
pub spec fn respects_turn(before: Town, after: Town, name: Str, now: MonotonicTime) -> Bool {
  if before.turns.player() is some(player)
      and player != name
      and now != MonotonicTime.distant_future() {
    after.turns.player() == player
      and after.turns.ends_at == before.turns.ends_at
      and creases.keeps_forecast(before.folds, after.folds, now)
  }
}

// The town that a command meets at `now`, when a turn may just have ended or begun.
pub spec fn caught_up(game: Town, now: MonotonicTime) -> Town {
  var later = game
  _ = play.advance(edit later, now)
  later
}
