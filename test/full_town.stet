// Checks that a full town of 256 turns the next player away, that all of them get a turn in order,
// and that every view can be drawn for them all.
import net
import ./harness { await_text }

fn main() {
  server = harness.start()

  var clients = List<net.Conn>()
  for i in 0..256 {
    clients.push(server.join_and_take_parcel("courier{i.zero_pad(9)}"))
  }

  _ = await_text(server.connect(), "The town is full.")

  // The first courier is at the bakery with a parcel for the mill, which this fold puts on top of
  // it.
  called_at = Clock.monotonic()
  clients[0].add("fold H\n".bytes)
  for client in clients { _ = await_text(client, "* The sheet folds along H|I.") }
  if Clock.monotonic() - called_at < 5s { panic("the fold landed before its warning was over") }
  clients[0].add("go\n".bytes)
  _ = await_text(clients[0], "You have 37 coins.")

  // The whole town queues during another fold's warning, and each gets a turn in that order.
  clients[0].add("fold D\n".bytes)
  for i, client in clients {
    client.add("fold 2\n".bytes)
    _ = await_text(client, "You are number {i + 1} in the queue.")
  }

  for i, client in clients {
    _ = await_text(client, "It's your turn to fold")
    line = if i < 255 { "pass\n" } else { "fold 2\n" }
    client.add(line.bytes)
  }

  _ = await_text(clients[255], "calls a fold along 2|3.")

  for client in clients {
    client.add("go\nlook\nstack\nsheet\njobs\nwho\ntry 5\nquit\n".bytes)
  }

  for client in clients { _ = await_text(client, "Goodbye.") }

  server.stop()
}
