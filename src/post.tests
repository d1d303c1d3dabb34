import ./helpers { folded_by, front }

// Parcel 1 is outside the bakery, and is for the mill.
fn with_one_parcel() -> Post {
  parcel = Parcel { to: :mill, pay: 37, whereabouts: :lying(front("A1")) }
  Post { parcels: Map.of_pairs([(1, parcel)]), next_number: 2, rng: random.new(0) }
}

expect pay_for(:bakery, :mill) == 37
expect pay_for(:bakery, :forge) == 50

test "each door gets a parcel for some other address" (seed: Int) {
  var post = new(seed)
  post.restock(100)
  expect post.parcels.size == 12
  for from in Address.all {
    [number] = post.lying_at(from.door()) else panic("a door should have one parcel")
    expect post.parcels[number].to != from and post.parcels[number].pay > 0
  }
}

test "a parcel pays for the flat walk, and one in four pays 50 for the other side" {
  var post = new(1), for_other_side = 0
  for _ in 0..100 {
    post.parcels.clear()
    post.restock(12)
    for from in Address.all {
      parcel = post.parcels[post.lying_at(from.door())[0]]
      if parcel.to.side != from.side {
        for_other_side += 1
        expect parcel.pay == 50
      } else {
        expect parcel.pay == routes.find(sheet.flat(), from.door(), parcel.to.door())?.size
      }
    }
  }

  expect 270 <= for_other_side <= 330  // of 1,200
}

test "the oldest parcel at a spot is listed first, though a delivery has reordered them" {
  var post = with_one_parcel()
  post.restock(100)
  for number in [2, 12] { post.parcels[number].whereabouts = :lying(front("B1")) }
  post.pick_up("ann", front("A1"), 1)
  expect post.deliver(1, front("P1"), sheet.flat()) is not none
  expect post.lying_at(front("B1")) == [2, 12]
}

test "moving parcels away from their doors can't fill the town" {
  var post = new(0)
  for _ in 0..20 {
    post.restock(14)
    post.pick_up("ann", front("A1"), post.lying_at(front("A1")).first() else continue)
    _ = post.put_down("ann", front("B1"))
  }

  expect post.parcels.size == 14
}

test "a parcel is taken by one courier, where it lies, and can be passed on" {
  var post = with_one_parcel()
  expect post.pick_up("ann", each(front("B1"), helpers.back("A1")), 1) fails :nothing_here
  post.pick_up("ann", front("A1"), 1)
  expect post.pick_up("ann", front("A1"), 1) fails :hands_full
  expect post.pick_up("bob", front("A1"), 1) fails :nothing_here
  expect post.put_down("bob", front("B1")) is none
  expect post.put_down("ann", front("B1")) == 1
  post.pick_up("bob", front("B1"), 1)
  expect post.carried_by("bob") == 1 and post.carried_by("ann") is none
}

test "a parcel is delivered once, at its own door, and not while that's buried" {
  var post = with_one_parcel()
  post.pick_up("ann", front("A1"), 1)
  expect post.deliver(1, each(front("O1"), helpers.back("P1")), sheet.flat()) is none
  expect post.deliver(1, front("P1"), folded_by("L")) is none
  expect post.deliver(1, front("P1"), folded_by("H"))?.pay == 37
  expect post.deliver(1, front("P1"), sheet.flat()) is none
}
