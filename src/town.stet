// The whole game: the sheet, and who is on it.
import ./couriers { Courier, Progress }
import ./creases { Change, Crease, Folds }
import ./grid { Line, Spot }
import ./routes { Step }
import ./sheet { Way }
import ./streets { Address }

pub type Town { pub readonly folds: Folds, pub readonly couriers: Map<Text, Courier> }

pub fn new() -> Town { Town { folds: creases.new(), couriers: Map() } }

pub fn Town.spot_of(self, name: Str) -> Spot { @couriers[name].spot }

// A newcomer starts on the side that has fewer couriers, at its quietest door.
pub fn Town.join(edit self, name: Str, now: MonotonicTime) {
  require not @couriers.has(name)

  start = Address.all.min_by(
    address => (
      @couriers.count((_, courier) => courier.spot.side == address.side),
      @couriers.count((_, courier) => courier.spot == address.door()),
    )
  ) else panic("the town has addresses")
  @couriers[name] = couriers.new(start, now)
}

pub fn Town.leave(edit self, name: Str) { _ = @couriers.swap_remove(name) }

pub fn Town.queue_step(edit self, name: Str, step: Step) { @couriers[name].queue(step) }

pub fn Town.stop(edit self, name: Str) { @couriers[name].stop() }

pub fn Town.head_for(edit self, name: Str, goal: Spot) -> Size {
  @couriers[name].head_for(@folds.paper, goal)
}

pub fn Town.walk(edit self, name: Str, now: MonotonicTime) -> Progress? {
  // A courier moves only along a street, or across to one that touches theirs as the sheet lies
  // now.
  claim @spot_of(name) == (old self).spot_of(name)
    or routes.is_fair_move(@folds.paper, (old self).spot_of(name), @spot_of(name))
  claim @folds == old @folds

  @couriers[name].walk(@folds.paper, now)
}

// Nobody has moved to another square, or had their plans changed.
spec fn is_undisturbed(before: Town, after: Town) -> Bool {
  identical(after.couriers, before.couriers)
}

pub fn Town.call_fold(edit self, line: Line, way: Way, now: MonotonicTime) {
  claim is_undisturbed(old self, self)

  @folds.call_fold(line, way, now)
}

pub fn Town.call_unfold(edit self, now: MonotonicTime) -> Crease {
  claim is_undisturbed(old self, self)

  @folds.call_unfold(now)
}

// Makes the next fold or unfolding that's due, if there is one.
pub fn Town.move_paper(edit self, now: MonotonicTime) -> Change? {
  claim is_undisturbed(old self, self)

  @folds.advance(now)
}
