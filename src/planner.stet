// Serves the plans that players have asked for. That changes nothing in the town, beyond bringing
// it up to date before and after each search.
import cores
import shared_state { Tx }
import tasks
import ./inquiries
import ./lobby { Lobby, Shared }
import ./plans { Advice, Question }
import ./requests
import ./views

// Answers requests for plans, until it's canceled. One search runs at a time, on a helper thread,
// so that this core is free to keep the town moving.
pub fn answer_plans() {
  while requests.added.wait_for_item(next_asker) is :ok(name) {
    tasks.isolated(() => answer_plan(name)) catch why {
      Log.line("a plan couldn't be made: {why}")
      shared_state.change(Shared, (state, tx) => {
        answer(edit state, edit tx, name, "That plan couldn't be made.")
      })
    }

    _ = tasks.yield_now()  // A refusal takes no search, and so doesn't wait.
  }
}

fn next_asker() -> Text? {
  shared_state.change(Shared, (state, _) => state.plan_requests.rotate())
}

fn answer_plan(name: Str) {
  question = shared_state.change(Shared, (state, tx) => {
    now = Clock.monotonic()
    state.advance(edit tx, now)
    question_from(edit state, edit tx, name, now)
  }) else return

  advice = cores.compute(() => plans.advise(question)) else return
  shared_state.change(Shared, (state, tx) => {
    now = Clock.monotonic()
    state.advance(edit tx, now)
    give_advice(edit state, edit tx, name, question, advice, now)
  })
}

// What the player's oldest request asks of the town as it is now. Returns none if they have no
// request, or if it has been refused here.
fn question_from(edit state: Lobby, edit tx: Tx, name: Str, now: MonotonicTime) -> Question? {
  proved require state.game.folds.is_up_to_date(now)
  claim identical(state.game, (old state).game)

  match inquiries.inquire(state.game, name, try state.plan_requests.oldest_from(name), now) {
    :question(question) => question
    :refused(reason) => {
      answer(edit state, edit tx, name, reason)
      none
    }
  }
}

// Advice that has gone out of date isn't given, and its request waits for another search.
fn give_advice(
  edit state: Lobby,
  edit tx: Tx,
  name: Str,
  asked: Question,
  advice: Advice,
  now: MonotonicTime,
) {
  proved require state.game.folds.is_up_to_date(now)
  claim identical(state.game, (old state).game)

  current = question_from(edit state, edit tx, name, now) else return
  if advice.still_holds(asked, current) {
    answer(edit state, edit tx, name, views.plan(state.game, name, current.errand.to, advice))
  }
}

// Answers the player's oldest request for a plan, unless they have left town.
fn answer(edit state: Lobby, edit tx: Tx, name: Str, text: Str) {
  claim identical(state.game, (old state).game)

  if state.plan_requests.count_from(name) == 0 { return }
  state.plan_requests.remove_oldest(name)
  state.outboxes.tell(edit tx, name, text)
}
