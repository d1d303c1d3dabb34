// The sentences that tell a player what has happened.
import ./chatter
import ./couriers { Progress }
import ./creases { Change }
import ./grid { Spot }
import ./plans { Itinerary }
import ./post { Parcel }
import ./routes
import ./sheet { Sheet }
import ./streets { Address }
import ./turns { Queued }

// As in "A1 on the front, outside the bakery".
pub fn place(spot: Spot) -> Text {
  door = streets.address_at(spot).map(address => ", outside the {address}") else ""
  "{spot.square} on the {spot.side}{door}"
}

pub fn crossing_from(paper: Sheet, spot: Spot) -> Text? {
  "You can cross to {place(try routes.after_step(paper, spot, :cross))}."
}

// `spot` is where the courier is afterward. Returns none for the plain steps of a route.
pub fn progress(made: Progress, paper: Sheet, spot: Spot) -> Text? {
  crossing = crossing_from(paper, spot).map(sentence => " {sentence}") else ""
  match made {
    :stepped(:cross) | :on_the_way(:cross) => "You step across the fold to {place(spot)}."
    :stepped(step) => "You walk {step} to {place(spot)}.{crossing}"
    :on_the_way(_) => none
    :arrived(:cross) => "You step across the fold, and arrive at {place(spot)}."
    :arrived(_) => "You arrive at {place(spot)}."
    :blocked(:cross) => "No street touches yours at {spot.square}."
    :blocked(step) => "No street leads {step} from {spot.square}."
    :no_way => "The sheet has moved, and your way is gone. You stop at {place(spot)}."
  }
}

// Any refusal by the game's rules. One that has been caught is passed as `() => fail refusal`,
// since no value can be of several types.
pub fn game_refusal(
  refuse: fn() -> Text fails couriers.Refusal | creases.Refusal | post.Refusal | Queued,
) -> Text {
  refuse() catch reason {
    match reason {
      couriers.Refusal(why) => walking_refusal(why)
      creases.Refusal(why) => folding_refusal(why)
      post.Refusal(why) => parcel_refusal(why)
      Queued(why) => queued(why)
    }
  }
}

pub table talking_refusal(refusal: chatter.Refusal) -> Str {
  :too_fast        => "You're talking too fast, so nobody heard that. Wait a second, and try again."
  :town_is_noisy   => "The town is too noisy, so nobody heard that. Wait ten seconds, and try again."
  :sheet_is_moving => "The sheet is about to move, so nobody heard that. Try again once it has."
}

table walking_refusal(refusal: couriers.Refusal) -> Str {
  :too_many_steps => "You have too many steps waiting. Type stop to drop them."
  :not_a_street   => "There's no street there."
  :already_there  => "You are there already."
  :no_way         => "No street leads there as the sheet lies now. Try plan in place of go, or type help sides."
}

// The time that's left, rounded up.
pub fn until(deadline: MonotonicTime, now: MonotonicTime) -> Text {
  (deadline - now).micros().ceil_div(1_000_000).with_noun("second", "seconds")
}

pub fn change(made: Change, paper: Sheet) -> Text {
  match made {
    :folded(line) => "The sheet folds along {line}."
    :slackening(line) => "The crease at {line} is slackening, and will open in a few seconds."
    :relaxed(line) if paper.is_flat() => "The crease at {line} opens, and the sheet lies flat."
    :relaxed(line) => "The crease at {line} opens."
  }
}

table folding_refusal(refusal: creases.Refusal) -> Str {
  :fold_is_coming   => "A fold has been called already. Wait for it to land."
  :along_the_edge   => "That line lies along the edge of the sheet, so there's nothing to fold."
  :too_slack        => "The last crease is about to open, and won't hold another fold."
  :already_flat     => "The sheet is flat already."
  :already_relaxing => "The last crease is about to open already."
}

fn queued(refusal: Queued) -> Text {
  reason: Text = match refusal.delay {
    :sheet(why) => folding_refusal(why)
    :turn_of(name) => "It's {name}'s turn to fold."
  }

  "{reason} You are number {refusal.number} in the queue."
}

// As in "the mill (P1 front), 37 coins".
pub fn label(parcel: Parcel) -> Text {
  door = parcel.to.door()
  "the {parcel.to} ({door.square} {door.side}), {coins(parcel.pay)}"
}

pub fn coins(count: Int) -> Text { count.with_noun("coin", "coins") }

pub fn distance(steps: Int?) -> Text {
  steps.map(count => count.with_noun("step", "steps")) else "no way"
}

// As in "the inn, the school".
pub fn doors(addresses: [Address]) -> Text { addresses.map(address => "the {address}").join(", ") }

// As in "6 seconds: fold H, go (1 step)".
pub fn itinerary(way: Itinerary) -> Text {
  var moves: List<Text> = way.moves.map(move => match move {
    :wait => "wait"
    :unfold => "unfold"
    :fold(fold) => "fold {fold.line.short_name()}{if fold.is_away { " away" } else { "" }}"
  })

  if way.steps > 0 { moves.push("go ({distance(way.steps)})") }
  "{way.seconds.with_noun("second", "seconds")}: {moves.join(", ")}"
}

pub fn burial(destination: Address, is_buried: Bool) -> Text {
  "Your destination, the {destination}, is {if is_buried { "buried" } else { "open again" }}."
}

table parcel_refusal(refusal: post.Refusal) -> Str {
  :hands_full   => "You can carry only one parcel. Deliver it, or type drop."
  :nothing_here => "There's no such parcel here. Type jobs to find one."
  :empty_handed => "You have no parcel. Type jobs to find one."
}

expect until(MonotonicTime.distant_past() + 400us, MonotonicTime.distant_past()) == "1 second"
