// Handles one connection: it asks for a name, and then reads commands and sends the outbox.
import net
import shared_state
import tasks
import server/listener
import ./commands
import ./lobby { Shared }
import ./outboxes

const max_line_size = 256
const max_ignored_size = 4096  // A player who sends a longer line than this is disconnected.
const max_players = 256
const player_idle_timeout = 30m
const plan_patience = 250ms  // How long a player's next line waits for a plan in a busy town.
const max_unanswered_plans = 100

pub const options: listener.Options = listener.Options {
  max_connections: max_players,
  files_per_connection: 0,
  memory_per_connection: 128 << 10,
  shutdown_timeout: 4s,
  limits: tasks.Limits { cpu: :per_slice(10s), memory: 32 << 20 },
}

// However the connection ends, even in a panic, its Player is dropped, and that frees the name.
unique type Player { name: Text } cleanup leave(name)

fn leave(name: Str) {
  shared_state.change(Shared, (state, tx) => state.leave(edit tx, name, Clock.monotonic()))
}

pub fn handle_connection(edit connection: listener.Connection) {
  player = sign_in(edit connection)
  name = player.name
  connection.idle_timeout = player_idle_timeout
  var patience_ends = MonotonicTime.distant_past()
  loop {
    outbox = shared_state.change(Shared, (state, _) => state.outboxes.collect(name))
    connection.send(outbox.text)
    if outbox.is_last { return }

    // What's sent is held back while more lines are waiting, and a run of plans is slow to get
    // through.
    if unanswered_plans(name) > 0 { connection.flush() }

    connection.mark_idle()
    if time_to_hold(name, patience_ends) is some(time) {
      if listener.is_draining() { fail listener.EndReason.draining }
      _ = connection.wait_for(outboxes.output_for(name), time, () => has_output(name))
      continue
    }

    line = connection.read_line_or(
      max_ignored_size,
      outboxes.output_for(name),
      () => has_output(name),
    ) else continue
    if unanswered_plans(name) == 0 { patience_ends = Clock.monotonic() + plan_patience }
    if line.size > max_line_size {
      ignore_line(name)
    } else if not line.trim().is_empty() {
      handle_line(name, line)
    }
  }
}

fn has_output(name: Str) -> Bool {
  shared_state.read(Shared, state => state.outboxes.has_output(name))
}

fn unanswered_plans(name: Str) -> Size {
  shared_state.read(Shared, state => state.plan_requests.count_from(name))
}

// How long to leave the player's next line unread before looking again, or none to read it now.
// Holding it back keeps their replies in order, but it may be a step or a fold, so it never waits
// long for other players' plans.
fn time_to_hold(name: Str, patience_ends: MonotonicTime) -> Duration? {
  unanswered = unanswered_plans(name)
  if unanswered == 0 { return none }
  left = patience_ends - Clock.monotonic()
  if left > 0s { return left }

  is_only_plan =
    unanswered == 1 and shared_state.read(Shared, state => state.plan_requests.asker_count()) == 1
  if is_only_plan or unanswered >= max_unanswered_plans { plan_patience } else { none }
}

fn sign_in(edit connection: listener.Connection) -> Player {
  connection.send("THE FOLDED TOWN\nWhat is your name, courier?\n")
  loop {
    connection.mark_idle()
    name = commands.parse_name(connection.read_line(max_line_size)) else {
      connection.send("A name is 1 to {commands.max_name_size} letters or digits. Try another.\n")
      continue
    }

    if shared_state.change(Shared, (state, tx) => state.join(edit tx, name, Clock.monotonic())) {
      return Player { name }
    }

    connection.send("That name is taken. Try another.\n")
  }
}

fn handle_line(name: Str, line: [u8]) {
  shared_state.change(Shared, (state, tx) => match commands.parse(line) {
    some(command) => state.obey(edit tx, name, command, Clock.monotonic())
    none => state.outboxes.tell(edit tx, name, "That isn't a command. Type help to see them.")
  })
}

fn ignore_line(name: Str) {
  reply = "That line is too long, so it was ignored. The limit is {max_line_size} bytes."
  shared_state.change(Shared, (state, tx) => state.outboxes.tell(edit tx, name, reply))
}

// The listener calls this whenever a connection ends, unless handle_connection returned normally.
pub fn send_goodbye(socket: net.Conn, reason: listener.EndReason) {
  message = match reason {
    :full => "The town is full. Try again later.\n"
    :draining => "The town is closing. Goodbye.\n"
    :idle => "You have been quiet for too long. Goodbye.\n"
    :too_long => "That line is too long. Goodbye.\n"
    :stopped(_) | :closed | :aborted => return
  }

  _ = Net.write(socket, message)
}
