import ./commands { GameCommand }
import ./helpers { after }

type Name = bob | cy

// Only one Command in four is a game command, so those are drawn by themselves too.
type Action = leave(Name) | game(Name, GameCommand) | command(Name, Command) | wait(ms: u8)

// A lobby with a clock.
pub data Crowd { state: Lobby, tx: Tx, elapsed: Duration }

// Ann is in town from the start, and has read her welcome.
pub fn Crowd.new(elapsed: Duration = 0s) -> Crowd {
  var crowd = Crowd { state: Lobby { game: Frozen.of(town.new(1)) }, tx: Tx.for_test(), elapsed }
  crowd.join("ann")
  _ = crowd.read_text("ann")
  crowd
}

pub fn Crowd.now(self) -> MonotonicTime { after(@elapsed) }

pub fn Crowd.join(edit self, name: Str) { expect @state.join(edit @tx, name, @now()) }

pub fn Crowd.leave(edit self, name: Str) { @state.leave(edit @tx, name, @now()) }

pub fn Crowd.tick(edit self) { @state.advance(edit @tx, @now()) }

// Returns all that the player hasn't read yet.
pub fn Crowd.read_text(edit self, name: Str) -> Text { @state.outboxes.collect(name).text }

// Someone who isn't in town comes there first.
fn Crowd.obey(edit self, name: Str, command: Command) {
  _ = @state.join(edit @tx, name, @now())
  @state.obey(edit @tx, name, command, @now())
}

// A test gives its own commands as a player types them.
pub fn Crowd.types(edit self, name: Str, line: Str) {
  @obey(name, commands.parse(line) else panic("not a command"))
}

// Takes a generated action, while Ann only listens.
fn Crowd.act(edit self, action: Action) {
  match action {
    :leave(who) => if @state.outboxes.has(who.name) { @leave(who.name) }
    :game(who, command) => @act(:command(who, :game(command)))
    :command(who, command) => {
      @obey(who.name, command)
      _ = @read_text(who.name)
    }
    :wait(ms) => {
      @elapsed += 1ms * Int(ms)
      @tick()
    }
  }
}

test "whatever two others keep doing, a listener is sent at most 300 lines, then five a second" (
  actions: List<Action>,
) {
  var crowd = Crowd()
  for _ in 0..200 {
    for action in actions.first_items(4) { crowd.act(action) }
  }

  expect crowd.read_text("ann").count("\n") <= 300 + 5 * crowd.elapsed.seconds()
}

test "at any point in a game, talking changes the town no more than a tick does" (
  actions: List<Action>,
  text: Text,
) {
  var talking = Crowd(), silent = Crowd()
  for action in actions {
    talking.act(action)
    silent.act(action)
    for name in talking.state.game.couriers.keys() { talking.types(name, "say {text}") }
    silent.tick()
    (game, expected) = (talking.state.game, silent.state.game)
    expect game.couriers == expected.couriers and game.mail.parcels == expected.mail.parcels
    expect game.folds == expected.folds and game.turns == expected.turns
  }
}

test "a newcomer sees the sheet as it lies by then, even if no tick has come since" {
  var crowd = Crowd()
  crowd.types("bob", "fold H")
  crowd.elapsed = 8s
  crowd.join("cy")
  expect crowd.read_text("cy").lines().filter(line => line.contains("H|I"))
    == ["The crease at H|I opens in 87 seconds."]
  expect crowd.read_text("ann").contains("* The sheet folds along H|I.")
}

test "when a player leaves in their turn, the next begins without waiting for a tick" {
  var crowd = Crowd()
  for name in ["cy", "bob", "cy"] { crowd.types(name, "fold H") }
  crowd.elapsed = 5s
  crowd.types("cy", "look")
  _ = crowd.read_text("cy")
  crowd.leave("bob")
  expect crowd.read_text("cy") == "* bob leaves town.\nIt's your turn to fold, for 10 seconds.\n"
}

test "the longest lists of a full town fit in an outbox together" {
  var crowd = Crowd()
  names = List.filled_by(255, i => "courier{i.zero_pad(9)}")
  for name in names {
    crowd.join(name)
    crowd.types(name, "take")
  }

  crowd.types("ann", "who")
  for name in names { crowd.types(name, "drop") }
  crowd.types("ann", "jobs")
  outbox = crowd.state.outboxes.collect("ann")
  expect not outbox.is_last
  expect outbox.text.count("bound for") == 255 and outbox.text.count("  parcel ") == 267
}
