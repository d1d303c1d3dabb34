// Plays the built server over real sockets, with the town full. It's given the program's path in
// PROGRAM, and a free port in PORT.
import exec
import net
import settings
import unix

// Reads until `wanted` has arrived.
fn await_text(client: net.Conn, wanted: Str) {
  var received = List<u8>()
  while not received.contains(wanted) {
    received.extend(client.next() else panic("the server hung up before it sent \"{wanted}\""))
  }
}

fn main() {
  program = Env.get("PROGRAM") else panic("PROGRAM isn't set")
  port = settings.port("PORT") else panic("PORT isn't set")
  command = exec.any_program(program, ["--listen", "127.0.0.1:{port}", "--seed", "1"])
  :started(server) = exec.start(command, exec.Start { output: :pipe, error: :inherit })
    else panic("the server didn't start")
  if Exec.stream(server, :output)?.next() is none { panic("the server didn't start") }

  var clients = List<net.Conn>()
  for i in 0..256 {
    client = net.connect("127.0.0.1", port)
    client.add("courier{i.zero_pad(9)}\ntake\n".bytes)
    await_text(client, "You take parcel")
    clients.push(client)
  }

  await_text(net.connect("127.0.0.1", port), "The town is full.")

  // The first courier is at the bakery with a parcel for the mill, which this fold puts on top of
  // it.
  called_at = Clock.monotonic()
  clients[0].add("fold H\n".bytes)
  for client in clients { await_text(client, "* The sheet folds along H|I.") }
  if Clock.monotonic() - called_at < 5s { panic("the fold landed before its warning was over") }
  clients[0].add("go\n".bytes)
  await_text(clients[0], "You have 37 coins.")

  // The whole town queues during another fold's warning, and each gets a turn in that order.
  clients[0].add("fold D\n".bytes)
  for i, client in clients {
    client.add("fold 2\n".bytes)
    await_text(client, "You are number {i + 1} in the queue.")
  }

  for i, client in clients {
    await_text(client, "It's your turn to fold")
    line = if i < 255 { "pass\n" } else { "fold 2\n" }
    client.add(line.bytes)
  }

  await_text(clients[255], "calls a fold along 2|3.")

  for client in clients {
    client.add("go\nlook\nstack\nsheet\njobs\nwho\ntry 5\nquit\n".bytes)
  }

  for client in clients { await_text(client, "Goodbye.") }

  // On Windows, :term is a kill.
  stopped = exec.stop(server, :term, 10s)
  if stopped is not :exited(0) and Process.system() is not :windows {
    panic("the server didn't stop cleanly")
  }
}
