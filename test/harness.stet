// Starts the built server for a script, and plays it over real sockets. A script is given the
// program's path in PROGRAM, and a free port in PORT.
import exec
import net
import settings
import unix

pub type Server { child: exec.Child, port: net.Port }

// Returns once the server is listening.
pub fn start() -> Server {
  program = Env.get("PROGRAM") else panic("PROGRAM isn't set")
  port = settings.port("PORT") else panic("PORT isn't set")
  command = exec.any_program(program, ["--listen", "127.0.0.1:{port}", "--seed", "1"])
  :started(child) = exec.start(command, exec.Start { output: :pipe, error: :inherit })
    else panic("the server didn't start")
  if Exec.stream(child, :output)?.next() is none { panic("the server didn't start") }
  Server { child, port }
}

pub fn Server.connect(self) -> net.Conn { net.connect("127.0.0.1", @port) }

// Returns a player who has read their welcome.
pub fn Server.join(self, name: Str) -> net.Conn {
  client = @connect()
  client.add("{name}\n".bytes)
  _ = await_text(client, "Type help for all the commands.\n")
  client
}

pub fn Server.join_and_take_parcel(self, name: Str) -> net.Conn {
  client = @join(name)
  client.add("take\n".bytes)
  _ = await_text(client, "You take parcel")
  client
}

// Stops the server, which has to exit cleanly and say goodbye to each of `clients`.
pub fn Server.stop(self, clients: [net.Conn] = []) {
  stopped = exec.stop(@child, :term, 10s)
  if Process.system() is :windows { return }  // There, :term is a kill.
  if stopped is not :exited(0) { panic("the server didn't stop cleanly") }
  for client in clients { _ = await_text(client, "The town is closing.") }
}

// Reads until `wanted` has arrived so many times, and returns all that was read.
pub fn await_text(client: net.Conn, wanted: Str, times: Int = 1) -> Text {
  var received = List<u8>()
  loop {
    received.extend(client.next() else panic("the server hung up before it sent \"{wanted}\""))
    text = received.utf8_lossy()
    if text.count(wanted) >= times { return text }
  }
}

pub fn expect_time(what: Str, since: MonotonicTime, least: Duration, most: Duration) {
  taken = Clock.monotonic() - since
  Console.print("{what}: {taken}")
  if taken < least or taken > most { panic("that should take from {least} to {most}") }
}
