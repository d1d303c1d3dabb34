// A courier on the move. A courier's spot is a square of paper, and only `walk` changes it.
import ./grid { Spot }
import ./routes { Step }
import ./sheet { Sheet }
import ./streets { Address, is_street }

const pace = 1s  // the time that each step takes
const max_queued_steps = 100

// A courier who is standing still has no steps left.
type Course = steps(List<Step>) | head_for(Spot)

pub type Courier {
  pub readonly spot: Spot,
  pub readonly coins: Int = 0,
  course: Course,
  next_step_at: MonotonicTime,
}
  claim is_street(@spot)
  claim every method except [walk] { stays_put(old self, self) }
  claim every method except [earn] { @coins == old @coins }
  claim every method except [queue, head_for, stop, walk] { has_same_course(old self, self) }

pub spec fn has_same_course(before: Courier, after: Courier) -> Bool {
  after.course == before.course
}

pub type Progress =
  | stepped(Step)     // a step that the player typed
  | blocked(Step)     // one that led to no street, so that the rest are dropped too
  | on_the_way(Step)  // a step of a route
  | arrived(Step)     // the last step of a route
  | no_way            // The sheet has changed, and the route is gone.

pub type Refusal = too_many_steps | not_a_street | already_there | no_way

pub fn new(start: Address, now: MonotonicTime) -> Courier {
  Courier { spot: start.door(), course: :steps([]), next_step_at: now }
}

pub fn Courier.is_still(self) -> Bool { @course is :steps([]) }

// The steps that the player has typed, and that are waiting their turn.
pub spec fn Courier.typed_steps(self) -> [Step] {
  if @course is :steps(steps) { steps } else { [] }
}

// If a typed step was due, it has led where it says. If no street lay there, the courier has
// stopped where they were.
pub spec fn follows_typed_step(
  before: Courier,
  after: Courier,
  paper: Sheet,
  now: MonotonicTime,
) -> Bool {
  step = before.typed_steps().first() else return true
  if now < before.next_step_at { return after == before }
  if routes.leads_to(paper, before.spot, step, after.spot) {
    after.typed_steps() == before.typed_steps()[1..]
  } else {
    after.spot == before.spot
      and after.is_still()
      and every to: Spot { not routes.leads_to(paper, before.spot, step, to) }
  }
}

// The courier is where they were, and their next step is no nearer.
pub spec fn stays_put(before: Courier, after: Courier) -> Bool {
  after.spot == before.spot and after.next_step_at == before.next_step_at
}

// The courier has stayed put, or has taken one fair step that was due and must now rest a second.
pub spec fn moves_fairly(
  before: Courier,
  after: Courier,
  paper: Sheet,
  now: MonotonicTime,
) -> Bool {
  stays_put(before, after)
    or (routes.is_fair_move(paper, before.spot, after.spot)
      and before.next_step_at <= now
      and after.next_step_at == now + 1s)
}

pub fn Courier.earn(edit self, pay: Int) { @coins += pay }

pub fn Courier.stop(edit self) { @course = :steps([]) }

// Adds to the steps that the player has typed, and gives up any route.
pub fn Courier.queue(edit self, step: Step) fails Refusal {
  claim fails == ((old self).typed_steps().size >= 100)
  claim if fails { self == old self } else { @typed_steps() == (old self).typed_steps() + [step] }

  if edit @course is :steps(steps) {
    if steps.size >= max_queued_steps { fail :too_many_steps }
    steps.push(step)
  } else {
    @course = :steps([step])
  }
}

// Sets out for `goal`, and returns how many steps away it is.
pub fn Courier.head_for(edit self, paper: Sheet, goal: Spot) -> Size fails Refusal {
  if not is_street(goal) { fail :not_a_street }
  if goal == @spot { fail :already_there }
  route = routes.find(paper, @spot, goal) else fail :no_way
  @course = :head_for(goal)
  route.size
}

// Takes the next step, if there is one and it's time for it.
pub fn Courier.walk(edit self, paper: Sheet, now: MonotonicTime) -> Progress? {
  claim moves_fairly(old self, self, paper, now)
  claim if (old self).is_still() or now < old @next_step_at { self == old self }
  claim follows_typed_step(old self, self, paper, now)

  if now < @next_step_at { return none }
  step = match @course {
    :steps(steps) => try steps.first()

    // The route is found again for each step, since the sheet may have changed since the last.
    :head_for(goal) => routes.find(paper, @spot, goal)?.first() else {
      @stop()
      return :no_way
    }
  }

  @spot = routes.after_step(paper, @spot, step) else {
    @stop()
    return :blocked(step)
  }

  @next_step_at = now + pace
  if edit @course is :steps(steps) {
    _ = steps.remove(0)
    return :stepped(step)
  }

  if @course != :head_for(@spot) { return :on_the_way(step) }
  @stop()
  :arrived(step)
}
