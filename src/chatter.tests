import ./commands
import ./helpers { after }
import ./lobby { Crowd }
import ./remarks

// Players p0, p1 and so on, who all came to town at the start.
fn town_of(count: Int) -> Rations {
  var rations = new()
  for i in 0..count { rations.add("p{i}", after(0s)) }
  rations
}

// Makes a remark of so many lines, and returns why it's refused, if it is.
fn Rations.says(
  edit self,
  name: Str,
  line_count: Size,
  elapsed: Duration,
  folds: Folds = creases.new(),
) -> Refusal? {
  lines = List.filled(line_count, Text("hi"))
  news = @remark(name, lines, folds, after(elapsed)) catch refusal { return refusal }
  expect news.size == line_count
  none
}

// How many of so many remarks at once are heard.
fn Rations.heard_of(edit self, count: Int, name: Str, elapsed: Duration) -> Int {
  var heard = 0
  flat = creases.new()
  for _ in 0..count {
    if @says(name, 1, elapsed, flat) is none { heard += 1 }
  }

  heard
}

// Returns a sheet with a fold waiting, whose warning has had all its 12 lines.
fn Rations.fill_warning(edit self, elapsed: Duration) -> Folds {
  var folds = creases.new()
  folds.call_fold(helpers.line("H"), :over, after(elapsed))
  for _ in 0..12 {
    expect @gossip("bob comes to town.", folds, after(elapsed)).size == 1
  }

  folds
}

// How many lines Ann gets about so many visits at that time.
fn Crowd.lines_about_visits(edit self, count: Int, elapsed: Duration) -> Int {
  @elapsed = elapsed
  for _ in 0..count {
    @join("visitor")
    @leave("visitor")
  }

  @read_text("ann").count("* visitor ")
}

// Counts the lines of remarks, arrivals and departures under each warning whose move is still to
// come, going only by what Ann is told. A warning goes by its line, as in "H|I".
type Watch { crowd: Crowd, lines_under: Map<Text, Int> = Map() }

type Name = bob | cy
type Noise = remark(Name, size: u8) | visit | leave(Name)

fn Watch.read_news(edit self) {
  for news in @crowd.read_text("ann").lines() {
    if news.contains(" says: ") or news.ends_with(" town.") {
      for line in @lines_under.keys() { @lines_under[line] += 1 }
      expect @lines_under.all((_, count) => count <= 12)
    } else if news.words().first_where(word => word.contains("|")) is some(word) {
      line = word.trim_suffix(".")
      if news.ends_with(" in 5 seconds.") or news.contains("is slackening") {
        @lines_under[line] = 0
      } else if not news.contains("tugs") {
        expect @lines_under.swap_remove(line) is not none
      }
    }
  }
}

fn Watch.make(edit self, noise: Noise) {
  match noise {
    :visit => {
      @crowd.join("visitor")
      @crowd.leave("visitor")
    }
    :leave(who) => if @crowd.state.outboxes.has(who.name) { @crowd.leave(who.name) }
    :remark(who, size) => {
      remark = "x".repeat(1 + Int(size))
      @crowd.types(who.name, "say {remark}")
      is_hushed = @crowd.read_text(who.name).contains("The sheet is about to move")
      @read_news()
      line_count = remarks.lines(who.name, remark).size
      if is_hushed {
        expect @lines_under.any((_, count) => count + line_count > 12)
      }
    }
  }

  @read_news()
}

test "a player can make 10 remarks at once, and then one a second" {
  var rations = town_of(1)
  for (elapsed, heard) in [(0s, 10), (999ms, 0), (1s, 1), (4s, 3), (1h, 10)] {
    expect rations.heard_of(100, "p0", elapsed) == heard
  }
}

test "a crowd can make 40 remarks at once, of which the last 10 are for the quiet" {
  var rations = town_of(256), heard = 0
  (elapsed, expected) = each((9999ms, 30), (10s, 40), (1h, 40))
  for i in 0..256 { heard += rations.heard_of(1, "p{i}", elapsed) }
  expect heard == expected
}

test "a remark that the town refuses costs its speaker none of their own" {
  var rations = town_of(4)
  for i in 0..3 { expect rations.heard_of(10, "p{i}", 0s) == 10 }
  expect rations.heard_of(100, "p3", 0s) == 0
  expect rations.heard_of(100, "p3", 5s) == 10
}

test "each line counts toward a player's limit, and a remark that's refused costs them none" {
  var rations = town_of(1)
  for _ in 0..2 { expect rations.says("p0", 4, 0s) is none }

  expect rations.says("p0", 3, 0s) == :too_fast
  expect rations.heard_of(100, "p0", 0s) == 2
}

test "each line counts toward the town's limit, and none dips into what's kept for the quiet" {
  var rations = town_of(4)
  for i in 0..3 { expect rations.says("p{i}", 9, 0s) is none }

  expect rations.says("p3", 4, 0s) == :town_is_noisy
  expect rations.heard_of(100, "p3", 0s) == 3
}

test "a remark that a warning has no room for uses up nothing, not even its speaker's quiet" {
  var rations = town_of(4)
  warned = rations.fill_warning(10s)
  for _ in 0..100 {
    expect rations.says("p3", 4, 10s, warned) == :sheet_is_moving
  }

  for i in 0..3 { expect rations.heard_of(10, "p{i}", 10s) == 10 }
  expect rations.says("p3", 10, 10s) is none
}

test "a remark that the limits refuse is told so, even if there's no room for it either" {
  var rations = town_of(3)
  expect rations.heard_of(10, "p0", 0s) == 10
  warned = rations.fill_warning(0s)
  expect rations.says("p0", 1, 0s, warned) == :too_fast
  for name in ["p1", "p2"] { expect rations.heard_of(10, name, 0s) == 10 }
  warned_again = rations.fill_warning(0s)  // Their remarks, on a flat sheet, ended the first.
  expect rations.says("p0", 1, 0s, warned_again) == :town_is_noisy
}

test "the remark with the most lines is within a player's limit" {
  var rations = town_of(1)
  most = remarks.lines("sixteenletterman", "a{" {"x".repeat(55)} b".repeat(5)}"[..252])
  expect most.size == 9 and rations.says("p0", most.size, 0s) is none
}

test "a full town that talks without pause can't silence a quiet player" {
  var rations = town_of(256)
  for second in 0..=30 {
    for i in 1..256 { _ = rations.heard_of(3, "p{i}", 1s * second) }
    if second is 10 | 20 | 30 { expect rations.heard_of(1, "p0", 1s * second) == 1 }
  }
}

test "however one player talks, another who speaks once a second is always heard" (
  bursts: List<(u8, u8)>,
) {
  var rations = town_of(2)
  for second, (count, delay) in bursts {
    expect rations.heard_of(1, "p0", 1s * second) == 1
    _ = rations.heard_of(Int(count), "p1", 1s * second + 3ms * Int(delay))
  }
}

test "a whole town's arrival is announced, and after that two comings or goings a second" {
  var crowd = Crowd()
  for i in 1..256 { crowd.join("p{i}") }
  expect crowd.read_text("ann").count("comes to town") == 255

  crowd.elapsed = 1s
  for i in 1..=3 { crowd.leave("p{i}") }
  expect crowd.read_text("ann") == "* p1 leaves town.\n* p2 leaves town.\n"

  // Those who go unannounced are still let in and out.
  crowd.join("p3")
  expect not crowd.state.outboxes.has_output("ann")
  expect crowd.read_text("p3").starts_with("Welcome, p3.")
}

test "a minute of the longest remarks, under ever new names, fits in a listener's outbox" {
  var crowd = Crowd()
  longest = "say " + each("x".repeat(252), "xx" + "\u{301}".repeat(125))  // Five lines, or one.
  residents = List.filled_by(20, i => "resident{i.zero_pad(8)}")
  for name in residents { crowd.join(name) }
  for i in 0..=1200 {
    name = "courier{i.zero_pad(9)}"
    crowd.elapsed = 50ms * i
    crowd.join(name)
    crowd.types(name, longest)
    crowd.leave(name)
  }

  for name in residents { crowd.types(name, longest) }
  outbox = crowd.state.outboxes.collect("ann")
  expect not outbox.is_last and outbox.text.count(" says: ") == 40 + 2 * 60
}

test "a visitor who keeps coming back to talk can't silence a player who waits as they're told" {
  var crowd = Crowd(), replies = List<Text>()
  for ms in 0..=10_000 by 100 {
    crowd.elapsed = 1ms * ms
    for _ in 0..30 {
      crowd.types("bob", "say hi")
      crowd.leave("bob")
    }

    if ms is 0 | 10_000 {
      _ = crowd.read_text("ann")
      crowd.types("ann", "say Hush.")
      replies.push(crowd.read_text("ann"))
    }
  }

  expect replies == [
    "The town is too noisy, so nobody heard that. Wait ten seconds, and try again.\n",
    "* ann says: Hush.\n",
  ]
}

test "however others talk, come and go, at most 12 lines of it follow any warning until its move" (
  moves: List<(commands.Fold?, u8)>,
  noises: List<Noise>,
) {
  var watch = Watch { crowd: Crowd() }
  for (fold, pause) in moves.first_items(4) {
    watch.crowd.types("ann", fold.map(called => "fold {helpers.typed(called)}") else "unfold")
    for _ in 0..=Int(pause) % 40 {
      for noise in noises.first_items(4) { watch.make(noise) }
      watch.crowd.elapsed += 900ms  // No tick comes, so a departure can find a move overdue.
    }
  }
}

test "a fresh server announces 319 comings and goings at once to its first player, and later 256" {
  started = Clock.monotonic() + 1m - after(0s)  // The machine has been up for a minute.
  var crowd = Crowd(started)
  expect crowd.lines_about_visits(300, started) == 319
  expect crowd.lines_about_visits(300, started + 3m) == 256
}

test "warnings that overlap each have their own 12 lines" {
  var crowd = Crowd()
  crowd.types("ann", "fold H")
  crowd.elapsed = 28s
  crowd.types("ann", "fold 5")

  // The creases open at 93s and 95s.
  for (elapsed, visits, lines) in [(88s, 4, 8), (90s, 20, 4), (93s, 20, 8), (95s, 20, 40)] {
    expect crowd.lines_about_visits(visits, elapsed) == lines
  }
}

test "a tug is a warning only if the crease opens in five seconds" {
  var crowd = Crowd()
  crowd.types("ann", "fold H")
  (tugged_at, lines) = each((14s, 40), (15s, 12))
  crowd.elapsed = tugged_at
  crowd.types("ann", "unfold")
  expect crowd.lines_about_visits(20, tugged_at) == lines
  expect crowd.lines_about_visits(20, 15s) == if lines == 12 { 0 } else { 12 }
}
