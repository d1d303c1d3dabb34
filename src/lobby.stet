// The state that all connections share. Each player has an outbox, and only that player's own task
// writes it to the socket, so replies and news stay in order and a slow client delays nobody else.
import shared_state { SharedState, Table, Tx, Visitor }
import tasks
import ./commands { Command }

const max_outbox_size = 64 << 10  // A client that falls further behind than this is disconnected.
const output_added = tasks.Notify.new()

// What a player has yet to be sent. If `is_last` is set, the connection ends after that.
pub data Outbox { text: Text = "", is_last: Bool = false }

pub shared port Shared = SharedState<Lobby>
pub type Lobby { outboxes: Table<Text, Outbox> = Table() }

fn Lobby.visit_tables(edit self, edit visitor: Visitor) { @outboxes.visit(edit visitor) }

pub fn new() -> SharedState<Lobby> { shared_state.new(Lobby {}, Lobby.visit_tables) }

// This is woken when something is added to the player's outbox.
pub fn output_for(name: Str) -> tasks.Notify { output_added.derive_from_text(name) }

pub fn Lobby.has_output(self, name: Str) -> Bool { @outboxes.at(name).text != "" }

pub fn Lobby.take_outbox(edit self, name: Str) -> Outbox {
  replace(edit @outboxes.at_to_edit(name), Outbox {})
}

pub fn Lobby.tell(edit self, edit tx: Tx, name: Str, message: Str) {
  edit outbox = @outboxes.at_to_edit(name)
  if outbox.is_last { return }
  outbox.is_last = outbox.text.size + message.size > max_outbox_size
  outbox.text.add(if outbox.is_last { "You fell too far behind. Goodbye." } else { message })
  outbox.text.push('\n')
  tx.wake_all(output_for(name))
}

fn Lobby.announce(edit self, edit tx: Tx, news: Str) {
  for name in @outboxes.keys() { @tell(edit tx, name, "* {news}") }
}

// Returns false if the name is taken.
pub fn Lobby.join(edit self, edit tx: Tx, name: Str) -> Bool {
  if @outboxes.has(name) { return false }
  @announce(edit tx, "{name} comes to town.")
  @outboxes.put(name, Outbox {})
  @tell(edit tx, name, "Welcome, {name}.")
  true
}

pub fn Lobby.leave(edit self, edit tx: Tx, name: Str) {
  @outboxes.remove(name)
  @announce(edit tx, "{name} leaves town.")
}

pub fn Lobby.obey(edit self, edit tx: Tx, name: Str, command: Command) {
  reply = match command {
    :who => @outboxes.keys().sorted().join("\n")
    :quit => "Goodbye."
  }

  @tell(edit tx, name, reply)
  if command is :quit { @outboxes.at_to_edit(name).is_last = true }
}
