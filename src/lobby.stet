// The state that all connections share: the town, and what its players are owed or allowed.
import shared_state { SharedState, Tx, Visitor }
import ./chatter { Rations }
import ./commands { Command }
import ./outboxes { Outboxes }
import ./play
import ./promises
import ./remarks
import ./requests { Requests }
import ./town { Town }
import ./words

pub shared port Shared = SharedState<Lobby>

// The town is frozen so that emptying an outbox, which is most changes, doesn't copy it. The
// changes that do copy it are bounded by the number of connections.
pub type Lobby {
  pub readonly game: Frozen<Town>,
  pub outboxes: Outboxes = outboxes.new(),
  pub plan_requests: Requests = requests.new(),
  rations: Rations = chatter.new(),
}
  // A player who leaves or is sent something doesn't reach the folds.
  claim every method except [obey, advance, join] { @game.folds == (old @game).folds }
  claim every method except [obey, advance, join, leave] { identical(@game, old @game) }

fn Lobby.visit_tables(edit self, edit visitor: Visitor) {
  @outboxes.visit(edit visitor)
  @plan_requests.visit(edit visitor)
  @rations.visit(edit visitor)
}

pub fn new(seed: Int) -> SharedState<Lobby> {
  shared_state.new(Lobby { game: Frozen.of(town.new(seed)) }, Lobby.visit_tables)
}

// A remark goes into every outbox in one change, so its lines arrive together, and all who hear
// it hear it in the same order.
fn Lobby.say(edit self, edit tx: Tx, name: Str, typed: Str, now: MonotonicTime) {
  claim identical(@game, old @game) and identical(@plan_requests, old @plan_requests)

  lines = remarks.lines(name, typed)
  if lines.is_empty() {
    return @outboxes.tell(edit tx, name, "Say what? As in: say hello.")
  }

  news = @rations.remark(name, lines, @game.folds, now) catch refusal {
    return @outboxes.tell(edit tx, name, words.talking_refusal(refusal))
  }

  @outboxes.send_all(edit tx, news)
}

fn Lobby.gossip(edit self, edit tx: Tx, news: Str, now: MonotonicTime) {
  @outboxes.send_all(edit tx, @rations.gossip(news, @game.folds, now))
}

// Returns false if the name is taken.
pub fn Lobby.join(edit self, edit tx: Tx, name: Str, now: MonotonicTime) -> Bool {
  claim promises.is_fair_tick(old @game, @game, now)

  @advance(edit tx, now)  // so that the newcomer is shown the town as it is
  if @outboxes.has(name) { return false }
  @gossip(edit tx, "{name} comes to town.", now)
  @outboxes.add(name)
  @rations.add(name, now)
  messages = @game.edit_value(game => play.join(edit game, name, now))
  @outboxes.send_all(edit tx, messages)
  true
}

pub fn Lobby.leave(edit self, edit tx: Tx, name: Str, now: MonotonicTime) {
  claim promises.is_fair_departure(old @game, @game, name, now)

  messages = @game.edit_value(game => play.leave(edit game, name, now))
  @outboxes.remove(name)
  @plan_requests.remove_all(name)
  @rations.remove(name)
  @gossip(edit tx, "{name} leaves town.", now)
  @outboxes.send_all(edit tx, messages)
}

pub fn Lobby.obey(edit self, edit tx: Tx, name: Str, command: Command, now: MonotonicTime) {
  claim promises.is_fair_command(old @game, @game, name, command, now)

  // Talking, asking for a plan and saying goodbye change the town no more than a tick does.
  claim command is :game(_) or identical(@game.value, promises.caught_up(old @game, now))

  match command {
    :game(played) => {
      messages = @game.edit_value(game => play.obey(edit game, name, played, now))
      @outboxes.send_all(edit tx, messages)
    }
    :plan(target) => {
      @advance(edit tx, now)
      @plan_requests.add(edit tx, name, target)  // The search is long, so the planner answers.
    }
    :say(typed) => {
      @advance(edit tx, now)
      @say(edit tx, name, typed, now)
    }
    :quit => {
      @advance(edit tx, now)
      @outboxes.tell(edit tx, name, "Goodbye.")
      @outboxes.close(name)
    }
  }
}

pub fn Lobby.advance(edit self, edit tx: Tx, now: MonotonicTime) {
  claim promises.is_fair_tick(old @game, @game, now)

  messages = @game.edit_value(game => play.advance(edit game, now))
  @outboxes.send_all(edit tx, messages)
}
