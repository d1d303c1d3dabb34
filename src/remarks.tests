import ./helpers { after }

// Players p0, p1 and so on, who all came to town at the start.
fn town_of(count: Int) -> Allowances {
  var allowances = new()
  for i in 0..count { allowances.add("p{i}", after(0s)) }
  allowances
}

// How many of so many remarks at once are heard.
fn Allowances.heard_of(edit self, count: Int, name: Str, elapsed: Duration) -> Int {
  var heard = 0
  for _ in 0..count {
    if @spend(name, 1, after(elapsed), has_room: true) is none { heard += 1 }
  }

  heard
}

test "a player can make 10 remarks at once, and then one a second" {
  var allowances = town_of(1)
  for (elapsed, heard) in [(0s, 10), (999ms, 0), (1s, 1), (4s, 3), (1h, 10)] {
    expect allowances.heard_of(100, "p0", elapsed) == heard
  }
}

test "a crowd can make 40 remarks at once, of which the last 10 are for the quiet" {
  var allowances = town_of(256), heard = 0
  (elapsed, expected) = each((9999ms, 30), (10s, 40), (1h, 40))
  for i in 0..256 { heard += allowances.heard_of(1, "p{i}", elapsed) }
  expect heard == expected
}

test "a remark that the town refuses costs its speaker none of their own" {
  var allowances = town_of(4)
  for i in 0..3 { expect allowances.heard_of(10, "p{i}", 0s) == 10 }
  expect allowances.heard_of(100, "p3", 0s) == 0
  expect allowances.heard_of(100, "p3", 5s) == 10
}

test "each line counts toward a player's limit, and a remark that's refused costs them none" {
  var allowances = town_of(1)
  for _ in 0..2 {
    expect allowances.spend("p0", 4, after(0s), has_room: true) is none
  }

  expect allowances.spend("p0", 3, after(0s), has_room: true) == :too_fast
  expect allowances.heard_of(100, "p0", 0s) == 2
}

test "each line counts toward the town's limit, and none dips into what's kept for the quiet" {
  var allowances = town_of(4)
  for i in 0..3 {
    expect allowances.spend("p{i}", 9, after(0s), has_room: true) is none
  }

  expect allowances.spend("p3", 4, after(0s), has_room: true) == :town_is_noisy
  expect allowances.heard_of(100, "p3", 0s) == 3
}

test "a remark that a warning has no room for uses up nothing, not even its speaker's quiet" {
  var allowances = town_of(4)
  for _ in 0..100 {
    expect allowances.spend("p3", 4, after(10s), has_room: false) == :sheet_is_moving
  }

  for i in 0..3 { expect allowances.heard_of(10, "p{i}", 10s) == 10 }
  expect allowances.spend("p3", 10, after(10s), has_room: true) is none
}

test "a remark that the limits refuse is told so, even if there's no room for it either" {
  var allowances = town_of(3)
  expect allowances.heard_of(10, "p0", 0s) == 10
  expect allowances.spend("p0", 1, after(0s), has_room: false) == :too_fast
  for name in ["p1", "p2"] { expect allowances.heard_of(10, name, 0s) == 10 }
  expect allowances.spend("p0", 1, after(0s), has_room: false) == :town_is_noisy
}

test "the remark with the most lines is within a player's limit" {
  var allowances = town_of(1)
  most = lines("sixteenletterman", "a{" {"x".repeat(55)} b".repeat(5)}"[..252])
  expect most.size == 9 and allowances.spend("p0", most.size, after(0s), has_room: true) is none
}

test "a full town that talks without pause can't silence a quiet player" {
  var allowances = town_of(256)
  for second in 0..=30 {
    for i in 1..256 { _ = allowances.heard_of(3, "p{i}", 1s * second) }
    if second is 10 | 20 | 30 { expect allowances.heard_of(1, "p0", 1s * second) == 1 }
  }
}

test "however one player talks, another who speaks once a second is always heard" (
  bursts: List<(u8, u8)>,
) {
  var allowances = town_of(2)
  for second, (count, delay) in bursts {
    expect allowances.heard_of(1, "p0", 1s * second) == 1
    _ = allowances.heard_of(Int(count), "p1", 1s * second + 3ms * Int(delay))
  }
}
