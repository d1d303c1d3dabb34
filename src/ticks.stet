// Keeps the town moving between commands.
import shared_state
import tasks
import ./lobby { Shared }

const tick = 100ms

// Brings the town up to date at each tick, until it's canceled.
pub fn keep_time() {
  while tasks.sleep(tick) is :woke {
    tasks.isolated(() => shared_state.change(Shared, (state, tx) => {
      state.advance(edit tx, Clock.monotonic())
    })) catch why {
      Log.line("the town couldn't advance: {why}")
    }
  }
}
