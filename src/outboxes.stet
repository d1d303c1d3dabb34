// What each player has yet to be sent. Only that player's own task writes their outbox to the
// socket, so replies and news stay in order and a slow client delays nobody else.
import shared_state { Table, Tx, Visitor }
import tasks

const max_outbox_size = 64 << 10  // A client that falls further behind than this is disconnected.
const output_added = tasks.Notify.new()

// A reply is for one player, and news is for everyone in town.
pub type Message = reply(name: Text, text: Text) | news(Text)

// If `is_last` is set, the connection ends once the text has been sent.
pub data Outbox { text: Text = "", is_last: Bool = false }

pub type Outboxes { by_name: Table<Text, Outbox> = Table() }

pub fn new() -> Outboxes { Outboxes {} }

// This is woken when something is added to the player's outbox.
pub fn output_for(name: Str) -> tasks.Notify { output_added.derive_from_text(name) }

pub fn Outboxes.visit(edit self, edit visitor: Visitor) { @by_name.visit(edit visitor) }

pub fn Outboxes.has(self, name: Str) -> Bool { @by_name.has(name) }

pub fn Outboxes.add(edit self, name: Str) { @by_name.put(name, Outbox {}) }

pub fn Outboxes.remove(edit self, name: Str) { @by_name.remove(name) }

pub fn Outboxes.has_output(self, name: Str) -> Bool { @by_name.at(name).text != "" }

pub fn Outboxes.collect(edit self, name: Str) -> Outbox {
  replace(edit @by_name.at_to_edit(name), Outbox {})
}

pub fn Outboxes.tell(edit self, edit tx: Tx, name: Str, message: Str) {
  edit outbox = @by_name.at_to_edit(name)
  if outbox.is_last { return }
  outbox.is_last = outbox.text.size + message.size > max_outbox_size
  outbox.text.add(if outbox.is_last { "You fell too far behind. Goodbye." } else { message })
  outbox.text.push('\n')
  tx.wake_all(output_for(name))
}

// Ends the player's connection after what they've been told so far.
pub fn Outboxes.close(edit self, name: Str) { @by_name.at_to_edit(name).is_last = true }

pub fn Outboxes.send_all(edit self, edit tx: Tx, messages: [Message]) {
  for message in messages {
    match message {
      :reply(name, text) => @tell(edit tx, name, text)
      :news(text) => for name in @by_name.keys() { @tell(edit tx, name, "* {text}") }
    }
  }
}
