// The parcels. Each has one entry, from when it's posted until it's delivered.
import random
import ./grid { Spot }
import ./routes
import ./sheet { Sheet }
import ./streets { Address }

const other_side_pay = 50
const other_side_odds = 4  // One parcel in this many is for the other side of the paper.

pub type Whereabouts = lying(Spot) | carried(by: Text)
pub data Parcel { to: Address, pay: Int, whereabouts: Whereabouts }

pub type Post { pub readonly parcels: Map<Int, Parcel>, next_number: Int, rng: random.Rng }
  claim every number, _ in @parcels { number < @next_number }

  // A courier carries one parcel at a time.
  claim every a, first in @parcels {
    every b, second in @parcels {
      if a != b and first.whereabouts is :carried(_) { first.whereabouts != second.whereabouts }
    }
  }

  // Only a delivery removes a parcel, and nothing changes its label.
  claim every method except [deliver] {
    every number, was in old @parcels {
      @parcels.get(number) is some(now) and now.to == was.to and now.pay == was.pay
    }
  }

  // A number is never used again, so a delivered parcel can't come back.
  claim every method { reuses_no_number(old self, self) }

pub spec fn reuses_no_number(before: Post, after: Post) -> Bool {
  after.next_number >= before.next_number and every number, _ in after.parcels {
    before.parcels.has(number) or number >= before.next_number
  }
}

pub type Refusal = hands_full | nothing_here | empty_handed

pub fn new(seed: Int) -> Post {
  Post { parcels: Map(), next_number: 1, rng: random.new(seed) }
}

// The number of the parcel that a courier has.
pub fn Post.carried_by(self, name: Str) -> Int? {
  claim if result is some(number) { @is_with(number, name) }
  claim if result is none {
    every number, _ in @parcels { not @is_with(number, name) }
  }

  for number, parcel in @parcels {
    if parcel.whereabouts is :carried(carrier) and carrier == name { return number }
  }

  none
}

pub spec fn Post.is_with(self, number: Int, name: Str) -> Bool {
  @parcels.get(number) is some(parcel)
    and parcel.whereabouts is :carried(carrier)
    and carrier == name
}

// The numbers of the parcels at a spot, oldest first.
pub fn Post.lying_at(self, spot: Spot) -> List<Int> {
  @parcels
    .filter_map((number, parcel) => if parcel.whereabouts == :lying(spot) { number } else { none })
    .sorted()
}

pub spec fn differs_only_in(before: Post, after: Post, number: Int) -> Bool {
  every other: Int {
    other == number or after.parcels.get(other) == before.parcels.get(other)
  }
}

// The parcel lies there, and the courier's hands are empty.
pub spec fn Post.can_pick_up(self, name: Str, spot: Spot, number: Int) -> Bool {
  @parcels.get(number)?.whereabouts == :lying(spot)
    and every other, _ in @parcels { not @is_with(other, name) }
}

pub fn Post.pick_up(edit self, name: Str, spot: Spot, number: Int) fails Refusal {
  claim succeeds == (old self).can_pick_up(name, spot, number)
  claim if fails {
    identical(self, old self)
  } else {
    (old @parcels).get(number)?.whereabouts == :lying(spot)
      and @is_with(number, name)
      and differs_only_in(old self, self, number)
  }

  if @carried_by(name) is not none { fail :hands_full }
  edit parcel = @parcels.get(number) else fail :nothing_here
  if parcel.whereabouts != :lying(spot) { fail :nothing_here }
  parcel.whereabouts = :carried(name)
}

// Returns the parcel's number, or none if the courier has no parcel.
pub fn Post.put_down(edit self, name: Str, spot: Spot) -> Int? {
  claim every number, _ in @parcels { not @is_with(number, name) }
  claim match result {
    some(number) => (old self).is_with(number, name)
      and @parcels[number].whereabouts == :lying(spot)
      and differs_only_in(old self, self, number)
    none => identical(self, old self)
  }

  number = try @carried_by(name)
  @parcels[number].whereabouts = :lying(spot)
  number
}

// Hands over a parcel that's being carried at `spot`, if that's its door and the door can open.
pub fn Post.deliver(edit self, number: Int, spot: Spot, paper: Sheet) -> Parcel? {
  claim (result is not none)
    == ((old @parcels).get(number) is some(parcel)
      and parcel.whereabouts is :carried(_)
      and spot == parcel.to.door()
      and not routes.is_buried(paper, parcel.to))
  claim if result is none {
    identical(self, old self)
  } else {
    result == (old @parcels).get(number)
      and not @parcels.has(number)
      and differs_only_in(old self, self, number)
  }

  parcel = try @parcels.get(number)
  if parcel.whereabouts is :lying(_) or spot != parcel.to.door() { return none }
  if routes.is_buried(paper, parcel.to) { return none }
  @parcels.swap_remove(number)
}

// Posts a parcel at each door that has none waiting, while the town has fewer than `limit`.
pub fn Post.restock(edit self, limit: Int) {
  claim every number, was in old @parcels { @parcels.get(number) == was }
  claim every number, parcel in @parcels {
    (old @parcels).has(number) or parcel.whereabouts is :lying(_)
  }

  for from in Address.all {
    if @parcels.size >= limit { return }
    if not @lying_at(from.door()).is_empty() { continue }
    to = destination(edit @rng, from)
    @parcels[@next_number] = Parcel { to, pay: pay_for(from, to), whereabouts: :lying(from.door()) }
    @next_number += 1
  }
}

fn destination(edit rng: random.Rng, from: Address) -> Address {
  side = if rng.below(other_side_odds) == 0 { from.side.other() } else { from.side }
  rng.choice(Address.all.filter(address => address.side == side and address != from))
    else panic("each side has several addresses")
}

// A parcel pays a coin for each step of the walk on a flat sheet, however it's really carried.
fn pay_for(from: Address, to: Address) -> Int {
  routes.find(sheet.flat(), from.door(), to.door())?.size else other_side_pay
}
