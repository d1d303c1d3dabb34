// Judges the queue from outside, for the tests that generate what players do.
import ./sessions { Session }

// With only three players and three lines, they often get in each other's way.
pub type Name = ann | bob | cy
pub type Along = a | h | five
pub type Deed = fold(Name, Along) | unfold(Name) | pass(Name) | come_back(Name) | wait(seconds: u8)

// Watches a session for unfairness, keeping its own queue from what the players are told.
pub data Umpire {
  session: Session,
  waiting: List<Text> = [],  // those who had to wait and are still owed a turn, oldest first
  first_since: Duration = 0s,
}

fn Umpire.strike_off(edit self, name: Str) {
  if @waiting.first() == name { @first_since = @session.elapsed }
  @waiting.retain(other => other != name)
}

fn Umpire.expect_place(edit self, name: Str, answer: Str) {
  if @waiting.is_empty() { @first_since = @session.elapsed }
  @waiting.push_unique(name)
  place = @waiting.find(name) else panic("they're waiting")
  expect answer.ends_with(" You are number {place + 1} in the queue.")
}

fn Umpire.watch_fold(edit self, name: Str, along: Along) {
  answer = @session.send(name, if along is :five { "fold 5" } else { "fold {along}" })[0]
  if answer.starts_with("* {name} calls a fold") {
    expect @waiting.is_empty() or @waiting[0] == name
    @strike_off(name)
  } else if not answer.contains("along the edge") {
    @expect_place(name, answer)
  }
}

fn Umpire.watch_unfold(edit self, name: Str) {
  turn = @session.game.turns.player()
  answer = @session.send(name, "unfold")[0]
  if turn is some(player) and player != name and not @session.game.folds.paper.is_flat() {
    expect answer.starts_with("It's {player}'s turn to fold.")
    @expect_place(name, answer)
  } else {
    expect not answer.contains("queue")
  }
}

fn Umpire.listen(edit self) {
  for who in Name.all {
    if @session.read_lines(who.name).has("Your turn to fold has passed.") { @strike_off(who.name) }
  }

  // At worst a fold has to land, its crease has to open, and the turn has to run out.
  expect @waiting.is_empty() or @session.elapsed - @first_since < 5s + 90s + 10s
}

pub fn Umpire.watch(edit self, deed: Deed) {
  match deed {
    :fold(who, along) => @watch_fold(who.name, along)
    :unfold(who) => @watch_unfold(who.name)
    :pass(who) => {
      has_left = @session.send(who.name, "pass")[0] == "You leave the queue."
      expect has_left == @waiting.has(who.name)
      @strike_off(who.name)
    }
    :come_back(who) => {
      @session.leave(who.name)
      @strike_off(who.name)
      _ = @session.join(who.name)
    }
    :wait(seconds) => for _ in 0..Int(seconds) % 16 {
      @session.wait(1)
      @listen()
    }
  }

  @listen()
}
