import ./helpers { after }

type Name = bob | cy
type Action = leave(Name) | command(Name, Command) | wait(ms: u8)

// A lobby with a clock.
pub data Crowd { state: Lobby, tx: Tx, elapsed: Duration }

// Ann is in town from the start, and has read her welcome.
pub fn Crowd.new(elapsed: Duration = 0s) -> Crowd {
  var crowd = Crowd { state: Lobby { game: Frozen.of(town.new(1)) }, tx: Tx.for_test(), elapsed }
  crowd.join("ann")
  _ = crowd.read_text("ann")
  crowd
}

pub fn Crowd.now(self) -> MonotonicTime { after(@elapsed) }

pub fn Crowd.join(edit self, name: Str) { expect @state.join(edit @tx, name, @now()) }

pub fn Crowd.leave(edit self, name: Str) { @state.leave(edit @tx, name, @now()) }

pub fn Crowd.tick(edit self) { @state.advance(edit @tx, @now()) }

// Returns all that the player hasn't read yet.
pub fn Crowd.read_text(edit self, name: Str) -> Text { @state.outboxes.collect(name).text }

// Someone who isn't in town comes there first.
fn Crowd.obey(edit self, name: Str, command: Command) {
  _ = @state.join(edit @tx, name, @now())
  @state.obey(edit @tx, name, command, @now())
}

// A test gives its own commands as a player types them.
pub fn Crowd.types(edit self, name: Str, line: Str) {
  @obey(name, commands.parse(line) else panic("not a command"))
}

// Takes a generated action, while Ann only listens.
fn Crowd.act(edit self, action: Action) {
  match action {
    :leave(who) => if @state.outboxes.has(who.name) { @leave(who.name) }
    :command(who, command) => {
      @obey(who.name, command)
      _ = @read_text(who.name)
    }
    :wait(ms) => {
      @elapsed += 1ms * Int(ms)
      @tick()
    }
  }
}

test "whatever two others keep doing, a listener is sent at most 300 lines, then five a second" (
  actions: List<Action>,
) {
  var crowd = Crowd()
  for _ in 0..200 {
    for action in actions.first_items(4) { crowd.act(action) }
  }

  expect crowd.read_text("ann").count("\n") <= 300 + 5 * crowd.elapsed.seconds()
}

test "a whole town's arrival is announced, and after that two comings or goings a second" {
  var crowd = Crowd()
  for i in 1..256 { crowd.join("p{i}") }
  expect crowd.read_text("ann").count("comes to town") == 255

  crowd.elapsed = 1s
  for i in 1..=3 { crowd.leave("p{i}") }
  expect crowd.read_text("ann") == "* p1 leaves town.\n* p2 leaves town.\n"

  // Those who go unannounced are still let in and out.
  crowd.join("p3")
  expect not crowd.state.outboxes.has_output("ann")
  expect crowd.read_text("p3").starts_with("Welcome, p3.")
}

test "a minute of the longest remarks, under ever new names, fits in a listener's outbox" {
  var crowd = Crowd()
  longest = "say " + each("x".repeat(252), "xx" + "\u{301}".repeat(125))  // Five lines, or one.
  residents = List.filled_by(20, i => "resident{i.zero_pad(8)}")
  for name in residents { crowd.join(name) }
  for i in 0..=1200 {
    name = "courier{i.zero_pad(9)}"
    crowd.elapsed = 50ms * i
    crowd.join(name)
    crowd.types(name, longest)
    crowd.leave(name)
  }

  for name in residents { crowd.types(name, longest) }
  outbox = crowd.state.outboxes.collect("ann")
  expect not outbox.is_last and outbox.text.count(" says: ") == 40 + 2 * 60
}

test "a visitor who keeps coming back to talk can't silence a player who waits as they're told" {
  var crowd = Crowd(), replies = List<Text>()
  for ms in 0..=10_000 by 100 {
    crowd.elapsed = 1ms * ms
    for _ in 0..30 {
      crowd.types("bob", "say hi")
      crowd.leave("bob")
    }

    if ms is 0 | 10_000 {
      _ = crowd.read_text("ann")
      crowd.types("ann", "say Hush.")
      replies.push(crowd.read_text("ann"))
    }
  }

  expect replies == [
    "The town is too noisy, so nobody heard that. Wait ten seconds, and try again.\n",
    "* ann says: Hush.\n",
  ]
}

test "at any point in a game, talking changes the town no more than a tick does" (
  actions: List<Action>,
  text: Text,
) {
  var talking = Crowd(), silent = Crowd()
  for action in actions {
    talking.act(action)
    silent.act(action)
    for name in talking.state.game.couriers.keys() { talking.types(name, "say {text}") }
    silent.tick()
    (game, expected) = (talking.state.game, silent.state.game)
    expect game.couriers == expected.couriers and game.mail.parcels == expected.mail.parcels
    expect game.folds == expected.folds and game.turns == expected.turns
  }
}

test "whatever is said, a listener gets only lines of the speaker's, which can't steer a terminal" (
  text: Text,
) {
  var crowd = Crowd()
  crowd.types("bob", "look")
  _ = crowd.read_text("ann")
  crowd.types("bob", "say {text}")
  heard = crowd.read_text("ann")
  expect heard.lines().all(line => line.starts_with("* bob says: "))
  expect heard.char_list().all(char => char == '\n' or not char.is_unsafe_to_print())
}

// Things that a player can type, and the most columns that a terminal gives each.
table Glyph   | text: Str           | columns: Int {
  letter      | "x"                 | 1
  space       | " "                 | 1
  tab         | "\t"                | 8
  cyrillic    | "ж"                 | 1
  wide        | "町"                | 2
  wide_space  | "\u{3000}"          | 2
  accent      | "\u{301}"           | 0
  heart       | "\u{2764}\u{fe0f}"  | 2
  joined      | "\u{1f468}\u{200d}" | 2
  jamo        | "\u{1100}"          | 2
  number_sign | "\u{600}"           | 1
  circled     | "\u{3248}"          | 2
}

// Anything but a Glyph is taken to be ASCII.
fn columns_on_screen(row: Str) -> Int {
  row.size + Glyph.all.sum(glyph => row.count(glyph.text) * (glyph.columns - glyph.text.size))
}

fn without_spaces(text: Str) -> List<Char> { text.char_list().filter(char => not char.is_space()) }

test "whoever says whatever fits in a line, it's heard whole, with their name on every row" (
  name_size: u8,
  runs: List<(Glyph, u8)>,
) {
  var crowd = Crowd(), typed = ""
  name = "e".repeat(1 + Int(name_size) % commands.max_name_size)
  for _ in 0..252 {
    for (glyph, count) in runs.first_items(6) {
      typed.add(glyph.text.repeat(min(1 + Int(count) % 80, (252 - typed.size) / glyph.text.size)))
    }
  }

  crowd.join(name)
  _ = crowd.read_text("ann")
  crowd.types(name, "say {typed}")
  var heard = ""
  for row in crowd.read_text("ann").lines() {
    expect columns_on_screen(row) <= 80
    heard.add(row.strip_prefix("* {name} says: ") else panic("a row has no name"))
  }

  expect without_spaces(heard) == without_spaces(typed)
}

// Counts the lines of remarks, arrivals and departures under each warning whose move is still to
// come, going only by what Ann is told. A warning goes by its line, as in "H|I".
type Watch { crowd: Crowd, lines_under: Map<Text, Int> = Map() }

fn Watch.read_news(edit self) {
  for news in @crowd.read_text("ann").lines() {
    if news.contains(" says: ") or news.ends_with(" town.") {
      for line in @lines_under.keys() { @lines_under[line] += 1 }
      expect @lines_under.all((_, count) => count <= 12)
    } else if news.words().first_where(word => word.contains("|")) is some(word) {
      line = word.trim_suffix(".")
      if news.ends_with(" in 5 seconds.") or news.contains("is slackening") {
        @lines_under[line] = 0
      } else if not news.contains("tugs") {
        expect @lines_under.swap_remove(line) is not none
      }
    }
  }
}

type Noise = remark(Name, size: u8) | visit | leave(Name)

fn Watch.make(edit self, noise: Noise) {
  match noise {
    :visit => {
      @crowd.join("visitor")
      @crowd.leave("visitor")
    }
    :leave(who) => @crowd.act(:leave(who))
    :remark(who, size) => {
      remark = "x".repeat(1 + Int(size))
      @crowd.types(who.name, "say {remark}")
      is_hushed = @crowd.read_text(who.name).contains("The sheet is about to move")
      @read_news()
      line_count = remarks.lines(who.name, remark).size
      if is_hushed {
        expect @lines_under.any((_, count) => count + line_count > 12)
      }
    }
  }

  @read_news()
}

test "however others talk, come and go, at most 12 lines of it follow any warning until its move" (
  moves: List<(commands.Fold?, u8)>,
  noises: List<Noise>,
) {
  var watch = Watch { crowd: Crowd() }
  for (fold, pause) in moves.first_items(4) {
    watch.crowd.types("ann", fold.map(called => "fold {helpers.typed(called)}") else "unfold")
    for _ in 0..=Int(pause) % 40 {
      for noise in noises.first_items(4) { watch.make(noise) }
      watch.crowd.elapsed += 900ms  // No tick comes, so a departure can find a move overdue.
    }
  }
}

// How many lines Ann gets about so many visits at that time.
fn Crowd.lines_about_visits(edit self, count: Int, elapsed: Duration) -> Int {
  @elapsed = elapsed
  for _ in 0..count {
    @join("visitor")
    @leave("visitor")
  }

  @read_text("ann").count("* visitor ")
}

test "a fresh server announces 319 comings and goings at once to its first player, and later 256" {
  started = Clock.monotonic() + 1m - after(0s)  // The machine has been up for a minute.
  var crowd = Crowd(started)
  expect crowd.lines_about_visits(300, started) == 319
  expect crowd.lines_about_visits(300, started + 3m) == 256
}

test "warnings that overlap each have their own 12 lines" {
  var crowd = Crowd()
  crowd.types("ann", "fold H")
  crowd.elapsed = 28s
  crowd.types("ann", "fold 5")

  // The creases open at 93s and 95s.
  for (elapsed, visits, lines) in [(88s, 4, 8), (90s, 20, 4), (93s, 20, 8), (95s, 20, 40)] {
    expect crowd.lines_about_visits(visits, elapsed) == lines
  }
}

test "a tug is a warning only if the crease opens in five seconds" {
  var crowd = Crowd()
  crowd.types("ann", "fold H")
  (tugged_at, lines) = each((14s, 40), (15s, 12))
  crowd.elapsed = tugged_at
  crowd.types("ann", "unfold")
  expect crowd.lines_about_visits(20, tugged_at) == lines
  expect crowd.lines_about_visits(20, 15s) == if lines == 12 { 0 } else { 12 }
}

test "a newcomer sees the sheet as it lies by then, even if no tick has come since" {
  var crowd = Crowd()
  crowd.types("bob", "fold H")
  crowd.elapsed = 8s
  crowd.join("cy")
  expect crowd.read_text("cy").lines().filter(line => line.contains("H|I"))
    == ["The crease at H|I opens in 87 seconds."]
  expect crowd.read_text("ann").contains("* The sheet folds along H|I.")
}

test "when a player leaves in their turn, the next begins without waiting for a tick" {
  var crowd = Crowd()
  for name in ["cy", "bob", "cy"] { crowd.types(name, "fold H") }
  crowd.elapsed = 5s
  crowd.types("cy", "look")
  _ = crowd.read_text("cy")
  crowd.leave("bob")
  expect crowd.read_text("cy") == "* bob leaves town.\nIt's your turn to fold, for 10 seconds.\n"
}

test "the longest lists of a full town fit in an outbox together" {
  var crowd = Crowd()
  names = List.filled_by(255, i => "courier{i.zero_pad(9)}")
  for name in names {
    crowd.join(name)
    crowd.types(name, "take")
  }

  crowd.types("ann", "who")
  for name in names { crowd.types(name, "drop") }
  crowd.types("ann", "jobs")
  outbox = crowd.state.outboxes.collect("ann")
  expect not outbox.is_last
  expect outbox.text.count("bound for") == 255 and outbox.text.count("  parcel ") == 267
}
