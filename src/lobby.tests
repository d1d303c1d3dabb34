import ./helpers { after }

type Name = bob | cy

// A command from someone who isn't in town brings them there first.
type Action = leave(Name) | command(Name, Command) | wait(ms: u8)

// A lobby with a clock. Ann only listens, while the others act.
type Crowd { state: Lobby, elapsed: Duration = 0s }

fn Crowd.new(edit tx: Tx) -> Crowd {
  var state = Lobby { game: Frozen.of(town.new(1)) }
  expect state.join(edit tx, "ann", after(0s))
  _ = state.take_outbox("ann")
  Crowd { state }
}

fn Crowd.act(edit self, edit tx: Tx, action: Action) {
  now = after(@elapsed)
  match action {
    :leave(who) => if @state.outboxes.has(who.name) { @state.leave(edit tx, who.name, now) }
    :command(who, command) => {
      _ = @state.join(edit tx, who.name, now)
      @state.obey(edit tx, who.name, command, now)
      _ = @state.take_outbox(who.name)
    }
    :wait(ms) => {
      @elapsed += 1ms * Int(ms)
      @state.advance(edit tx, after(@elapsed))
    }
  }
}

test "whatever two others keep doing, a listener is sent at most 300 lines, then five a second" (
  actions: List<Action>,
) {
  var tx = Tx.for_test(), crowd = Crowd(edit tx)
  for _ in 0..200 {
    for action in actions.first_items(4) { crowd.act(edit tx, action) }
  }

  expect crowd.state.take_outbox("ann").text.count("\n") <= 300 + 5 * crowd.elapsed.seconds()
}

test "a whole town's arrival is announced, and after that two comings or goings a second" {
  var tx = Tx.for_test(), state = Crowd(edit tx).state
  for i in 1..256 { expect state.join(edit tx, "p{i}", after(0s)) }
  expect state.take_outbox("ann").text.count("comes to town") == 255

  for i in 1..=3 { state.leave(edit tx, "p{i}", after(1s)) }
  expect state.take_outbox("ann").text == "* p1 leaves town.\n* p2 leaves town.\n"

  // Those who go unannounced are still let in and out.
  expect state.join(edit tx, "p3", after(1s)) and not state.has_output("ann")
  expect state.take_outbox("p3").text.starts_with("Welcome, p3.")
}

test "a minute of the longest remarks, under ever new names, fits in a listener's outbox" {
  var tx = Tx.for_test(), state = Crowd(edit tx).state
  longest = Command.say(each("x".repeat(252), "xx" + "\u{301}".repeat(125)))  // Five lines, or one.
  residents = List.filled_by(20, i => "resident{i.zero_pad(8)}")
  for name in residents { expect state.join(edit tx, name, after(0s)) }
  for i in 0..=1200 {
    (name, now) = ("courier{i.zero_pad(9)}", after(50ms * i))
    expect state.join(edit tx, name, now)
    state.obey(edit tx, name, longest, now)
    state.leave(edit tx, name, now)
  }

  for name in residents { state.obey(edit tx, name, longest, after(1m)) }
  outbox = state.take_outbox("ann")
  expect not outbox.is_last and outbox.text.count(" says: ") == 40 + 2 * 60
}

test "a visitor who keeps coming back to talk can't silence a player who waits as they're told" {
  var tx = Tx.for_test(), crowd = Crowd(edit tx), replies = List<Text>()
  for ms in 0..=10_000 by 100 {
    crowd.elapsed = 1ms * ms
    for _ in 0..30 {
      crowd.types(edit tx, :bob, "say hi")
      crowd.act(edit tx, :leave(:bob))
    }

    if ms is 0 | 10_000 {
      _ = crowd.state.take_outbox("ann")
      crowd.state.obey(edit tx, "ann", :say("Hush."), after(crowd.elapsed))
      replies.push(crowd.state.take_outbox("ann").text)
    }
  }

  expect replies == [
    "The town is too noisy, so nobody heard that. Wait ten seconds, and try again.\n",
    "* ann says: Hush.\n",
  ]
}

test "at any point in a game, talking changes the town no more than a tick does" (
  actions: List<Action>,
  text: Text,
) {
  var tx = Tx.for_test(), talking = Crowd(edit tx), silent = Crowd(edit tx)
  for action in actions {
    talking.act(edit tx, action)
    silent.act(edit tx, action)
    now = after(talking.elapsed)
    for name in talking.state.outboxes.keys() { talking.state.obey(edit tx, name, :say(text), now) }
    silent.state.advance(edit tx, now)
    (game, expected) = (talking.state.game, silent.state.game)
    expect game.couriers == expected.couriers and game.mail.parcels == expected.mail.parcels
    expect game.folds == expected.folds and game.turns == expected.turns
  }
}

test "whatever is said, a listener gets only lines of the speaker's, which can't steer a terminal" (
  text: Text,
) {
  var tx = Tx.for_test(), crowd = Crowd(edit tx)
  crowd.types(edit tx, :bob, "look")
  _ = crowd.state.take_outbox("ann")
  crowd.types(edit tx, :bob, "say {text}")
  heard = crowd.state.take_outbox("ann").text
  expect heard.lines().all(line => line.starts_with("* bob says: "))
  expect heard.char_list().all(char => char == '\n' or not char.is_unsafe_to_print())
}

// Things that a player can type, and the most columns that a terminal gives each.
table Glyph   | text: Str           | columns: Int {
  letter      | "x"                 | 1
  space       | " "                 | 1
  tab         | "\t"                | 8
  cyrillic    | "ж"                 | 1
  wide        | "町"                | 2
  wide_space  | "\u{3000}"          | 2
  accent      | "\u{301}"           | 0
  heart       | "\u{2764}\u{fe0f}"  | 2
  joined      | "\u{1f468}\u{200d}" | 2
  jamo        | "\u{1100}"          | 2
  number_sign | "\u{600}"           | 1
  circled     | "\u{3248}"          | 2
}

// Anything but a Glyph is taken to be ASCII.
fn columns_on_screen(row: Str) -> Int {
  row.size + Glyph.all.sum(glyph => row.count(glyph.text) * (glyph.columns - glyph.text.size))
}

fn without_spaces(text: Str) -> List<Char> { text.char_list().filter(char => not char.is_space()) }

test "whoever says whatever fits in a line, it's heard whole, with their name on every row" (
  name_size: u8,
  runs: List<(Glyph, u8)>,
) {
  var tx = Tx.for_test(), state = Crowd(edit tx).state, typed = ""
  name = "e".repeat(1 + Int(name_size) % commands.max_name_size)
  for _ in 0..252 {
    for (glyph, count) in runs.first_items(6) {
      typed.add(glyph.text.repeat(min(1 + Int(count) % 80, (252 - typed.size) / glyph.text.size)))
    }
  }

  expect state.join(edit tx, name, after(0s))
  _ = state.take_outbox("ann")
  state.obey(edit tx, name, :say(typed), after(0s))
  var heard = ""
  for row in state.take_outbox("ann").text.lines() {
    expect columns_on_screen(row) <= 80
    heard.add(row.strip_prefix("* {name} says: ") else panic("a row has no name"))
  }

  expect without_spaces(heard) == without_spaces(typed)
}

// Counts the lines of remarks, arrivals and departures under each warning whose move is still to
// come, going only by what Ann is told. A warning goes by its line, as in "H|I".
type Watch { crowd: Crowd, lines_under: Map<Text, Int> = Map() }

fn Watch.read_news(edit self) {
  for news in @crowd.state.take_outbox("ann").text.lines() {
    if news.contains(" says: ") or news.ends_with(" town.") {
      for line in @lines_under.keys() { @lines_under[line] += 1 }
      expect @lines_under.all((_, count) => count <= 12)
    } else if news.words().first_where(word => word.contains("|")) is some(word) {
      line = word.trim_suffix(".")
      if news.ends_with(" in 5 seconds.") or news.contains("is slackening") {
        @lines_under[line] = 0
      } else if not news.contains("tugs") {
        expect @lines_under.swap_remove(line) is not none
      }
    }
  }
}

type Noise = remark(Name, size: u8) | visit | leave(Name)

fn Watch.make(edit self, edit tx: Tx, noise: Noise) {
  edit state = @crowd.state
  now = after(@crowd.elapsed)
  match noise {
    :visit => {
      expect state.join(edit tx, "visitor", now)
      state.leave(edit tx, "visitor", now)
    }
    :leave(who) => @crowd.act(edit tx, :leave(who))
    :remark(who, size) => {
      _ = state.join(edit tx, who.name, now)
      state.obey(edit tx, who.name, :say("x".repeat(1 + Int(size))), now)
      is_hushed = state.take_outbox(who.name).text.contains("The sheet is about to move")
      @read_news()
      line_count = remarks.lines(who.name, "x".repeat(1 + Int(size))).size
      if is_hushed {
        expect @lines_under.any((_, count) => count + line_count > 12)
      }
    }
  }

  @read_news()
}

test "however others talk, come and go, at most 12 lines of it follow any warning until its move" (
  moves: List<(commands.Fold?, u8)>,
  noises: List<Noise>,
) {
  var tx = Tx.for_test(), watch = Watch { crowd: Crowd(edit tx) }
  for (fold, pause) in moves.first_items(4) {
    command = fold.map(called => Command.fold(called)) else Command.unfold
    watch.crowd.state.obey(edit tx, "ann", command, after(watch.crowd.elapsed))
    for _ in 0..=Int(pause) % 40 {
      for noise in noises.first_items(4) { watch.make(edit tx, noise) }
      watch.crowd.elapsed += 900ms  // No tick comes, so a departure can find a move overdue.
    }
  }
}

// How many lines Ann gets about so many visits at that time.
fn Crowd.lines_about_visits(edit self, edit tx: Tx, count: Int, elapsed: Duration) -> Int {
  @elapsed = elapsed
  for _ in 0..count {
    expect @state.join(edit tx, "visitor", after(elapsed))
    @state.leave(edit tx, "visitor", after(elapsed))
  }

  @state.take_outbox("ann").text.count("* visitor ")
}

test "a fresh server announces 319 comings and goings at once to its first player, and later 256" {
  var tx = Tx.for_test(), crowd = Crowd { state: Lobby { game: Frozen.of(town.new(1)) } }
  started = Clock.monotonic() + 1m - after(0s)  // The machine has been up for a minute.
  expect crowd.state.join(edit tx, "ann", after(started))
  expect crowd.lines_about_visits(edit tx, 300, started) == 319
  expect crowd.lines_about_visits(edit tx, 300, started + 3m) == 256
}

test "warnings that overlap each have their own 12 lines" {
  var tx = Tx.for_test(), crowd = Crowd(edit tx)
  crowd.state.obey(edit tx, "ann", commands.parse("fold H") else panic("a fold"), after(0s))
  crowd.state.obey(edit tx, "ann", commands.parse("fold 5") else panic("a fold"), after(28s))

  // The creases open at 93s and 95s.
  for (elapsed, visits, lines) in [(88s, 4, 8), (90s, 20, 4), (93s, 20, 8), (95s, 20, 40)] {
    expect crowd.lines_about_visits(edit tx, visits, elapsed) == lines
  }
}

test "a tug is a warning only if the crease opens in five seconds" {
  var tx = Tx.for_test(), crowd = Crowd(edit tx)
  crowd.state.obey(edit tx, "ann", commands.parse("fold H") else panic("a fold"), after(0s))
  (tugged_at, lines) = each((14s, 40), (15s, 12))
  crowd.state.obey(edit tx, "ann", :unfold, after(tugged_at))
  expect crowd.lines_about_visits(edit tx, 20, tugged_at) == lines
  expect crowd.lines_about_visits(edit tx, 20, 15s) == if lines == 12 { 0 } else { 12 }
}

test "a newcomer sees the sheet as it lies by then, even if no tick has come since" {
  var tx = Tx.for_test(), crowd = Crowd(edit tx)
  fold = commands.Fold { line: helpers.line("H"), is_away: false }
  crowd.act(edit tx, :command(:bob, :fold(fold)))
  expect crowd.state.join(edit tx, "cy", after(8s))
  welcome = crowd.state.take_outbox("cy").text
  expect welcome.lines().filter(line => line.contains("H|I"))
    == ["The crease at H|I opens in 87 seconds."]
  expect crowd.state.take_outbox("ann").text.contains("* The sheet folds along H|I.")
}

test "when a player leaves in their turn, the next begins without waiting for a tick" {
  var tx = Tx.for_test(), crowd = Crowd(edit tx)
  fold = commands.Fold { line: helpers.line("H"), is_away: false }
  for who in [Name.cy, :bob, :cy] { crowd.act(edit tx, :command(who, :fold(fold))) }
  crowd.elapsed = 5s
  crowd.act(edit tx, :command(:cy, :look))
  crowd.act(edit tx, :leave(:bob))
  expect crowd.state.take_outbox("cy").text
    == "* bob leaves town.\nIt's your turn to fold, for 10 seconds.\n"
}

test "a player can fall 64 KB behind, and no further" {
  var tx = Tx.for_test(), state = Crowd(edit tx).state
  for _ in 0..63 { state.tell(edit tx, "ann", "x".repeat(1023)) }
  (size, is_cut_off) = each((1024, false), (1025, true))
  state.tell(edit tx, "ann", "x".repeat(size))
  expect state.take_outbox("ann").is_last == is_cut_off
}

test "the longest lists of a full town fit in an outbox together" {
  var tx = Tx.for_test(), state = Crowd(edit tx).state
  for i in 1..256 {
    name = "courier{i.zero_pad(9)}"
    expect state.join(edit tx, name, after(0s))
    state.obey(edit tx, name, :pick_up(none), after(0s))
  }

  state.obey(edit tx, "ann", :who, after(0s))
  for i in 1..256 {
    state.obey(edit tx, "courier{i.zero_pad(9)}", :put_down, after(0s))
  }

  state.obey(edit tx, "ann", :jobs, after(0s))
  outbox = state.take_outbox("ann")
  expect not outbox.is_last
  expect outbox.text.count("bound for") == 255 and outbox.text.count("  parcel ") == 267
}

fn Crowd.types(edit self, edit tx: Tx, who: Name, line: Str) {
  @act(edit tx, :command(who, commands.parse(line) else panic("not a command")))
}

fn Crowd.begin_search(edit self, edit tx: Tx, name: Str) -> Question {
  @state.advance(edit tx, after(@elapsed))
  @state.question_from(edit tx, name, after(@elapsed)) else panic("nothing was asked")
}

// Returns what the player is told of their plan.
fn Crowd.end_search(edit self, edit tx: Tx, name: Str, question: Question) -> Text {
  @state.advance(edit tx, after(@elapsed))
  _ = @state.take_outbox(name)
  @state.give_advice(edit tx, name, question, plans.advise(question), after(@elapsed))
  @state.take_outbox(name).text
}

test "players are given plans in rotation, and each their own in order" {
  var tx = Tx.for_test(), crowd = Crowd(edit tx), answers = List<Text>()
  for place in ["f7", "g7", "g8"] { crowd.types(edit tx, :bob, "plan {place}") }
  crowd.types(edit tx, :cy, "plan g1")
  while crowd.state.plan_requests.rotate() is some(name) {
    question = crowd.begin_search(edit tx, name)
    answers.push("{name} {crowd.end_search(edit tx, name, question)[..5]}")
  }

  expect answers == ["bob To F7", "cy To G1", "bob To G7", "bob To G8"]
}

test "a plan that went out of date during its search isn't given, and is searched for again" {
  var tx = Tx.for_test(), crowd = Crowd(edit tx)
  crowd.types(edit tx, :bob, "fold 5")  // It lands at 5s, and holds another fold until 75s.
  (asked_at, meanwhile) = each<(Duration, (Name, Str)?)>(
    (4950ms, none),
    (74_950ms, none),
    (10s, some((Name.bob, "fold 2"))),
    (10s, some((Name.bob, "unfold"))),
    (10s, some((Name.cy, "n"))),
  )
  crowd.elapsed = asked_at
  crowd.types(edit tx, :cy, "plan mill")
  question = crowd.begin_search(edit tx, "cy")
  if meanwhile is some((who, line)) { crowd.types(edit tx, who, line) }
  crowd.elapsed += 100ms
  expect crowd.end_search(edit tx, "cy", question) == ""

  again = crowd.begin_search(edit tx, "cy")
  crowd.elapsed += 100ms
  expect crowd.end_search(edit tx, "cy", again).starts_with("To the mill:")
  expect crowd.state.plan_requests.rotate() is none
}

test "nobody can put off another's plan by taking parcels or joining the queue" {
  var tx = Tx.for_test(), crowd = Crowd(edit tx)
  crowd.types(edit tx, :bob, "fold 5")
  crowd.types(edit tx, :cy, "plan wharf")
  question = crowd.begin_search(edit tx, "cy")
  for line in ["take", "fold 2", "e"] { crowd.types(edit tx, :bob, line) }
  expect crowd.end_search(edit tx, "cy", question).ends_with("ask again in your turn.\n")
}

test "a player's plans leave with them, and aren't given to the next to take their name" {
  var tx = Tx.for_test(), crowd = Crowd(edit tx)
  for _ in 0..2 { crowd.types(edit tx, :bob, "plan forge") }
  question = crowd.begin_search(edit tx, "bob")
  crowd.act(edit tx, :leave(:bob))
  crowd.state.give_advice(edit tx, "bob", question, plans.advise(question), after(0s))
  expect crowd.state.plan_requests.rotate() is none

  crowd.types(edit tx, :bob, each("look", "plan school"))
  expect crowd.end_search(edit tx, "bob", question) == ""
}
