import ./helpers { after }
import ./remarks

// Players p0, p1 and so on, who all came to town at the start.
fn town_of(count: Int) -> Rations {
  var rations = new()
  for i in 0..count { rations.add("p{i}", after(0s)) }
  rations
}

// Makes a remark of so many lines, and returns why it's refused, if it is.
fn Rations.says(
  edit self,
  name: Str,
  line_count: Size,
  elapsed: Duration,
  folds: Folds = creases.new(),
) -> Refusal? {
  lines = List.filled(line_count, Text("hi"))
  news = @remark(name, lines, folds, after(elapsed)) catch refusal { return refusal }
  expect news.size == line_count
  none
}

// How many of so many remarks at once are heard.
fn Rations.heard_of(edit self, count: Int, name: Str, elapsed: Duration) -> Int {
  var heard = 0
  flat = creases.new()
  for _ in 0..count {
    if @says(name, 1, elapsed, flat) is none { heard += 1 }
  }

  heard
}

// Returns a sheet with a fold waiting, whose warning has had all its 12 lines.
fn Rations.fill_warning(edit self, elapsed: Duration) -> Folds {
  var folds = creases.new()
  folds.call_fold(helpers.line("H"), :over, after(elapsed))
  for _ in 0..12 {
    expect @gossip("bob comes to town.", folds, after(elapsed)).size == 1
  }

  folds
}

test "a player can make 10 remarks at once, and then one a second" {
  var rations = town_of(1)
  for (elapsed, heard) in [(0s, 10), (999ms, 0), (1s, 1), (4s, 3), (1h, 10)] {
    expect rations.heard_of(100, "p0", elapsed) == heard
  }
}

test "a crowd can make 40 remarks at once, of which the last 10 are for the quiet" {
  var rations = town_of(256), heard = 0
  (elapsed, expected) = each((9999ms, 30), (10s, 40), (1h, 40))
  for i in 0..256 { heard += rations.heard_of(1, "p{i}", elapsed) }
  expect heard == expected
}

test "a remark that the town refuses costs its speaker none of their own" {
  var rations = town_of(4)
  for i in 0..3 { expect rations.heard_of(10, "p{i}", 0s) == 10 }
  expect rations.heard_of(100, "p3", 0s) == 0
  expect rations.heard_of(100, "p3", 5s) == 10
}

test "each line counts toward a player's limit, and a remark that's refused costs them none" {
  var rations = town_of(1)
  for _ in 0..2 { expect rations.says("p0", 4, 0s) is none }

  expect rations.says("p0", 3, 0s) == :too_fast
  expect rations.heard_of(100, "p0", 0s) == 2
}

test "each line counts toward the town's limit, and none dips into what's kept for the quiet" {
  var rations = town_of(4)
  for i in 0..3 { expect rations.says("p{i}", 9, 0s) is none }

  expect rations.says("p3", 4, 0s) == :town_is_noisy
  expect rations.heard_of(100, "p3", 0s) == 3
}

test "a remark that a warning has no room for uses up nothing, not even its speaker's quiet" {
  var rations = town_of(4)
  warned = rations.fill_warning(10s)
  for _ in 0..100 {
    expect rations.says("p3", 4, 10s, warned) == :sheet_is_moving
  }

  for i in 0..3 { expect rations.heard_of(10, "p{i}", 10s) == 10 }
  expect rations.says("p3", 10, 10s) is none
}

test "a remark that the limits refuse is told so, even if there's no room for it either" {
  var rations = town_of(3)
  expect rations.heard_of(10, "p0", 0s) == 10
  warned = rations.fill_warning(0s)
  expect rations.says("p0", 1, 0s, warned) == :too_fast
  for name in ["p1", "p2"] { expect rations.heard_of(10, name, 0s) == 10 }
  warned_again = rations.fill_warning(0s)  // Their remarks, on a flat sheet, ended the first.
  expect rations.says("p0", 1, 0s, warned_again) == :town_is_noisy
}

test "the remark with the most lines is within a player's limit" {
  var rations = town_of(1)
  most = remarks.lines("sixteenletterman", "a{" {"x".repeat(55)} b".repeat(5)}"[..252])
  expect most.size == 9 and rations.says("p0", most.size, 0s) is none
}

test "a full town that talks without pause can't silence a quiet player" {
  var rations = town_of(256)
  for second in 0..=30 {
    for i in 1..256 { _ = rations.heard_of(3, "p{i}", 1s * second) }
    if second is 10 | 20 | 30 { expect rations.heard_of(1, "p0", 1s * second) == 1 }
  }
}

test "however one player talks, another who speaks once a second is always heard" (
  bursts: List<(u8, u8)>,
) {
  var rations = town_of(2)
  for second, (count, delay) in bursts {
    expect rations.heard_of(1, "p0", 1s * second) == 1
    _ = rations.heard_of(Int(count), "p1", 1s * second + 3ms * Int(delay))
  }
}
