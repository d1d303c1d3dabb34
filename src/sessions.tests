// Plays the game without a lobby, for the tests of what players are told.
import ./commands
import ./helpers { after }
import ./outboxes { Message }
import ./play
import ./town { Town }

pub const your_turn = "It's your turn to fold, for 10 seconds."

// A town with a clock, which keeps what each player has been told.
pub data Session { game: Town, elapsed: Duration = 0s, unread: Map<Text, List<Text>> = Map() }

// The players have joined in that order, and have read their welcomes.
pub fn session_of(names: [Str]) -> Session {
  var session = Session { game: town.new(1) }
  for name in names { _ = session.join(name) }
  session
}

pub fn Session.now(self) -> MonotonicTime { after(@elapsed) }

fn Session.keep(edit self, messages: [Message]) {
  for message in messages {
    match message {
      :reply(name, text) => for line in text.lines() { @unread[name].push(line) }
      :news(text) => for name in @unread.keys() { @unread[name].push("* {text}") }
    }
  }
}

pub fn Session.read_lines(edit self, name: Str) -> List<Text> { replace(edit @unread[name], []) }

// What the player has been told about their own turn since they last read.
pub fn Session.turn_news(edit self, name: Str) -> List<Text> {
  @read_lines(name).filter(line => line.contains("our turn"))
}

// Returns the player's welcome.
pub fn Session.join(edit self, name: Str) -> List<Text> {
  @unread[name] = []
  messages = play.join(edit @game, name, after(@elapsed))
  @keep(messages)
  @read_lines(name)
}

pub fn Session.leave(edit self, name: Str) {
  messages = play.leave(edit @game, name, after(@elapsed))
  @keep(messages)
}

// Returns all that the player hasn't read yet.
pub fn Session.send(edit self, name: Str, line: Str) -> List<Text> {
  some(:game(command)) = commands.parse(line) else panic("not a game command")
  messages = play.obey(edit @game, name, command, after(@elapsed))
  @keep(messages)
  @read_lines(name)
}

// Brings the town up to date once, after that long.
pub fn Session.tick(edit self, gap: Duration) {
  @elapsed += gap
  messages = play.advance(edit @game, after(@elapsed))
  @keep(messages)
}

pub fn Session.wait(edit self, seconds: Int) {
  for _ in 0..seconds { @tick(1s) }
}
