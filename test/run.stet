// Plays the built server over real sockets. It's given the program's path in PROGRAM, and a free
// port in PORT.
import exec
import net
import settings
import unix

// Reads until `wanted` has arrived.
fn await_text(client: net.Conn, wanted: Str) {
  var received = List<u8>()
  while not received.contains(wanted) {
    received.extend(client.next() else panic("the server hung up before it sent \"{wanted}\""))
  }
}

fn main() {
  program = Env.get("PROGRAM") else panic("PROGRAM isn't set")
  port = settings.port("PORT") else panic("PORT isn't set")
  command = exec.any_program(program, ["--listen", "127.0.0.1:{port}"])
  :started(server) = exec.start(command, exec.Start { output: :pipe, error: :inherit })
    else panic("the server didn't start")
  if Exec.stream(server, :output)?.next() is none { panic("the server didn't start") }

  var clients = List<net.Conn>()
  for _ in 0..100 { clients.push(net.connect("127.0.0.1", port)) }
  for i, client in clients { client.add("p{i}\n".bytes) }
  for i, client in clients { await_text(client, "Welcome, p{i}.") }

  // On Windows, :term is a kill.
  stopped = exec.stop(server, :term, 10s)
  if stopped is not :exited(0) and Process.system() is not :windows {
    panic("the server didn't stop cleanly")
  }
}
