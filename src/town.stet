// The whole game: the sheet, and the couriers and parcels that are on it.
import ./couriers { Courier, Progress }
import ./creases { Change, Crease, Folds }
import ./grid { Line, Spot }
import ./post { Parcel, Post }
import ./routes { Step }
import ./sheet { Way }
import ./streets { Address }
import ./turns { Queued, Turns }

pub type Town {
  pub readonly folds: Folds,
  pub readonly couriers: Map<Text, Courier>,
  pub readonly mail: Post,
  pub readonly turns: Turns,
}
  // No parcel leaves town with its courier.
  claim every _, parcel in @mail.parcels {
    if parcel.whereabouts is :carried(name) { @couriers.has(name) }
  }

  // Only calling for a fold or an unfold, and the passing of time, change the folds.
  claim every method except [call_fold, call_unfold, move_paper] { @folds == old @folds }

  // Everyone in the queue is in town, so a newcomer inherits no place.
  claim every name in @turns.queue { @couriers.has(name) }
  claim every method except [call_fold, call_unfold, pass, leave, begin_turn, end_turn] {
    @turns == old @turns
  }

  // Only walking moves a courier, and only a delivery pays one or removes a parcel.
  claim every method except [walk] {
    every name, was in old @couriers {
      if @couriers.get(name) is some(now) { couriers.stays_put(was, now) }
    }
  }
  claim every method except [deliver] {
    every name, was in old @couriers {
      if @couriers.get(name) is some(now) { now.coins == was.coins }
    }
  }
  claim every method except [deliver] {
    every number, _ in old @mail.parcels { @mail.parcels.has(number) }
  }

  // Only a courier's own orders, and following them, change where they're going.
  claim every method except [queue_step, head_for, stop, walk] {
    every name, was in old @couriers {
      if @couriers.get(name) is some(now) { couriers.has_same_course(was, now) }
    }
  }

  // Only leaving removes a courier.
  claim every method except [leave] {
    every name, _ in old @couriers { @couriers.has(name) }
  }

  // A parcel keeps its label, never comes back, and stays put unless it's picked up or put down.
  claim every method {
    every number, was in old @mail.parcels {
      if @mail.parcels.get(number) is some(now) { now.to == was.to and now.pay == was.pay }
    }
  }
  claim every method { post.reuses_no_number(old @mail, @mail) }
  claim every method except [pick_up, put_down, leave] {
    every number, was in old @mail.parcels {
      if @mail.parcels.get(number) is some(now) { now.whereabouts == was.whereabouts }
    }
  }

pub fn new(seed: Int) -> Town {
  claim result.folds == creases.new()

  var game = Town {
    folds: creases.new(),
    couriers: Map(),
    mail: post.new(seed),
    turns: turns.new(),
  }

  game.restock()
  game
}

// There are enough parcels for every courier to carry one, and still leave one at each door.
fn Town.restock(edit self) { @mail.restock(Address.all.size + @couriers.size) }

pub fn Town.spot_of(self, name: Str) -> Spot { @couriers[name].spot }

// A newcomer starts on the side that has fewer couriers, at its quietest door.
pub fn Town.join(edit self, name: Str, now: MonotonicTime) {
  require not @couriers.has(name)
  claim @couriers.get(name)?.coins == 0
  claim every number: Int { @is_due(number) == (old self).is_due(number) }

  start = Address.all.min_by(
    address => (
      @couriers.count((_, courier) => courier.spot.side == address.side),
      @couriers.count((_, courier) => courier.spot == address.door()),
    )
  ) else panic("the town has addresses")
  @couriers[name] = couriers.new(start, now)
  @restock()
}

pub spec fn is_only_courier_changed(before: Town, after: Town, name: Str) -> Bool {
  every other: Text {
    other == name or after.couriers.get(other) == before.couriers.get(other)
  }
}

// New parcels may have been posted too.
spec fn is_only_parcel_changed(before: Town, after: Town, number: Int) -> Bool {
  every other, was in before.mail.parcels {
    other == number or after.mail.parcels.get(other) == was
  }
}

// A courier who leaves puts their parcel down where they stood, and gives up their place to fold.
pub fn Town.leave(edit self, name: Str) {
  claim every number, was in old @mail.parcels {
    if (old @mail).is_with(number, name) {
      @mail.parcels[number].whereabouts == :lying((old self).spot_of(name))
    } else {
      @mail.parcels[number] == was
    }
  }

  claim not @couriers.has(name) and is_only_courier_changed(old self, self, name)

  _ = @mail.put_down(name, @spot_of(name))
  _ = @turns.leave(name)
  _ = @couriers.swap_remove(name)
}

pub fn Town.queue_step(edit self, name: Str, step: Step) {
  claim is_only_courier_changed(old self, self, name)
  claim if succeeds {
    @couriers[name].typed_steps() == (old @couriers)[name].typed_steps() + [step]
  }

  @couriers[name].queue(step)
}

pub fn Town.stop(edit self, name: Str) {
  claim is_only_courier_changed(old self, self, name) and @couriers[name].is_still()

  @couriers[name].stop()
}

pub fn Town.head_for(edit self, name: Str, goal: Spot) -> Size {
  claim is_only_courier_changed(old self, self, name)

  @couriers[name].head_for(@folds.paper, goal)
}

pub fn Town.walk(edit self, name: Str, now: MonotonicTime) -> Progress? {
  // A courier moves only along a street, or across to one that touches theirs as the sheet lies
  // now.
  claim couriers.moves_fairly((old @couriers)[name], @couriers[name], @folds.paper, now)
  claim couriers.follows_typed_step((old @couriers)[name], @couriers[name], @folds.paper, now)
  claim is_only_courier_changed(old self, self, name) and identical(@mail, old @mail)

  @couriers[name].walk(@folds.paper, now)
}

pub fn Town.parcel_of(self, name: Str) -> Parcel? { @mail.parcels[try @mail.carried_by(name)] }

// Picks up a parcel where the courier stands, which is the oldest there unless `wanted` says.
pub fn Town.pick_up(edit self, name: Str, wanted: Int?) -> Int {
  claim identical(@couriers, old @couriers)
  claim if wanted is some(number) {
    succeeds == (old @mail).can_pick_up(name, @spot_of(name), number)
  }

  claim if fails {
    identical(self, old self)
  } else {
    (wanted is none or wanted == result)
      and (old @mail).can_pick_up(name, @spot_of(name), result)
      and @mail.is_with(result, name)
      and is_only_parcel_changed(old self, self, result)
  }

  spot = @spot_of(name)
  if @mail.carried_by(name) is not none { fail post.Refusal.hands_full }
  number = wanted else @mail.lying_at(spot).first() else fail post.Refusal.nothing_here
  @mail.pick_up(name, spot, number)
  @restock()
  number
}

pub fn Town.put_down(edit self, name: Str) -> Int {
  claim identical(@couriers, old @couriers)
  claim every number, _ in @mail.parcels { not @mail.is_with(number, name) }
  claim if fails {
    identical(self, old self)
  } else {
    (old @mail).is_with(result, name)
      and @mail.parcels[result].whereabouts == :lying(@spot_of(name))
      and is_only_parcel_changed(old self, self, result)
  }

  @mail.put_down(name, @spot_of(name)) else fail post.Refusal.empty_handed
}

pub data Delivery { courier: Text, parcel: Parcel }

// The parcel's courier has brought it to its door, and that isn't buried.
pub spec fn Town.is_due(self, number: Int) -> Bool {
  @mail.parcels.get(number) is some(parcel)
    and parcel.whereabouts is :carried(name)
    and @couriers.get(name)?.spot == parcel.to.door()
    and not routes.is_buried(@folds.paper, parcel.to)
}

pub spec fn Town.has_nothing_due(self) -> Bool {
  every number, _ in @mail.parcels { not @is_due(number) }
}

// Delivers a parcel if it's due.
pub fn Town.deliver(edit self, number: Int) -> Delivery? {
  claim (result is not none) == (old self).is_due(number)
  claim every other: Int {
    @is_due(other) == (other != number and (old self).is_due(other))
  }

  // The courier is paid what's on the label, for a parcel that's now gone for good.
  claim match result {
    some(Delivery { courier, parcel }) => (old @mail).is_with(number, courier)
      and parcel == (old @mail).parcels[number]
      and @spot_of(courier) == parcel.to.door()
      and @couriers[courier].coins == (old @couriers)[courier].coins + parcel.pay
      and not @mail.parcels.has(number)
      and is_only_courier_changed(old self, self, courier)
      and is_only_parcel_changed(old self, self, number)
    none => identical(@couriers, old @couriers) and identical(@mail, old @mail)
  }

  :carried(name) = copy try @mail.parcels.get(number)?.whereabouts else return none
  parcel = try @mail.deliver(number, @spot_of(name), @folds.paper)
  @couriers[name].earn(parcel.pay)
  @restock()
  Delivery { courier: name, parcel }
}

// No courier or parcel has moved to another square, or changed in any other way.
pub spec fn is_undisturbed(before: Town, after: Town) -> Bool {
  identical(after.couriers, before.couriers) and identical(after.mail, before.mail)
}

// Everyone is still in town, where they were.
pub spec fn all_stay_put(before: Town, after: Town) -> Bool {
  every name, was in before.couriers {
    after.couriers.get(name) is some(courier) and couriers.stays_put(was, courier)
  }
}

// Each of these three is what one of the methods of Folds makes of `folds`, with its answer. The
// town's methods claim to do just that, so every rule of the folds is a rule of the town.
spec fn after_fold_call(folds: Folds, line: Line, way: Way, now: MonotonicTime) -> (Folds, Bool) {
  var after = folds
  after.call_fold(line, way, now) catch _ { return (after, false) }
  (after, true)
}

spec fn after_unfold_call(folds: Folds, now: MonotonicTime) -> (Folds, Crease?) {
  var after = folds
  crease = after.call_unfold(now) catch _ { return (after, none) }
  (after, crease)
}

spec fn after_advance(folds: Folds, now: MonotonicTime) -> (Folds, Change?) {
  var after = folds
  change = after.advance(now)
  (after, change)
}

// A player whose fold has to wait joins the queue.
pub fn Town.call_fold(edit self, name: Str, line: Line, way: Way, now: MonotonicTime) {
  require @couriers.has(name)
  claim is_undisturbed(old self, self)
  claim if (old @turns).queue.first() is some(first) and first != name {
    fails and @folds == old @folds
  } else {
    (@folds, succeeds) == after_fold_call(old @folds, line, way, now)
  }

  // A fold that's called gives up its player's place, and only one along the edge is refused
  // without getting them one.
  claim if succeeds {
    not @turns.queue.has(name)
  } else if fails Queued {
    @turns.queue.has(name)
  } else {
    not @folds.paper.spans(line) and @turns == old @turns
  }

  @turns.give_way(name, @folds, now)
  @folds.call_fold(line, way, now) catch why {
    if why is :along_the_edge { fail why }
    fail Queued { delay: :sheet(why), number: @turns.join(name) }
  }

  _ = @turns.leave(name)
}

// Gives up a place in the queue, or a turn. Returns false if the player had neither.
pub fn Town.pass(edit self, name: Str) -> Bool { @turns.leave(name) }

// Returns the player whose turn to fold has just begun, if any.
pub fn Town.begin_turn(edit self, now: MonotonicTime) -> Text? { @turns.begin(@folds, now) }

// Returns the player whose turn to fold has just run out, if any.
pub fn Town.end_turn(edit self, now: MonotonicTime) -> Text? { @turns.end(@folds, now) }

// An unfold that the sheet would accept has to wait for another player's turn, as a fold does.
pub fn Town.call_unfold(edit self, name: Str, now: MonotonicTime) -> Crease {
  require @couriers.has(name)
  claim is_undisturbed(old self, self)
  claim (fails Queued)
    == (after_unfold_call(old @folds, now).1 is not none
      and (old @folds).is_ready_for_fold(now)
      and (old @turns).queue.first() is some(first)
      and first != name)
  claim if fails Queued {
    @folds == old @folds and @turns.queue.has(name)
  } else {
    (@folds, if succeeds { some(result) } else { none }) == after_unfold_call(old @folds, now)
      and @turns == old @turns
  }

  var tugged = copy @folds  // The sheet's own refusals come first, and get nobody a place.
  crease = tugged.call_unfold(now)
  @turns.give_way(name, @folds, now)
  @folds = tugged
  crease
}

// Makes the next fold or unfolding that's due, if there is one.
pub fn Town.move_paper(edit self, now: MonotonicTime) -> Change? {
  claim is_undisturbed(old self, self)
  claim (@folds, result) == after_advance(old @folds, now)

  @folds.advance(now)
}
