// Times the built server over real sockets, while a full town asks for plans. It's given the
// program's path in PROGRAM, and a free port in PORT.
import exec
import net
import settings
import tasks
import unix

const spammer_count = 250

// Reads until `wanted` has arrived so many times.
fn await_text(client: net.Conn, wanted: Str, times: Int = 1) {
  var received = List<u8>()
  while received.utf8_lossy().count(wanted) < times {
    received.extend(client.next() else panic("the server hung up before it sent \"{wanted}\""))
  }
}

fn join(port: net.Port, name: Str) -> net.Conn {
  client = net.connect("127.0.0.1", port)
  client.add("{name}\ntake\n".bytes)
  await_text(client, "You take parcel")
  client
}

fn expect_time(what: Str, since: MonotonicTime, least: Duration, most: Duration) {
  taken = Clock.monotonic() - since
  Console.print("{what}: {taken}")
  if taken < least or taken > most { panic("that should take from {least} to {most}") }
}

fn main() {
  program = Env.get("PROGRAM") else panic("PROGRAM isn't set")
  port = settings.port("PORT") else panic("PORT isn't set")
  command = exec.any_program(program, ["--listen", "127.0.0.1:{port}", "--seed", "1"])
  :started(server) = exec.start(command, exec.Start { output: :pipe, error: :inherit })
    else panic("the server didn't start")
  if Exec.stream(server, :output)?.next() is none { panic("the server didn't start") }

  // Newcomers start on the front and the back in turn.
  (ann, bob) = (join(port, "ann"), join(port, "bob"))
  var others = List<net.Conn>()
  for i in 0..254 { others.push(join(port, "courier{i}")) }

  for line in ["A", "1", "O"] {
    ann.add("fold {line}\n".bytes)
    await_text(ann, "* The sheet folds along")
  }

  asked_at = Clock.monotonic()
  ann.add("plan school\n".bytes)
  await_text(ann, "Fastest,")
  expect_time("a plan in a quiet town", asked_at, 0s, 1s)

  // Each sends more plans than the server will hold for them.
  for i in 0..spammer_count {
    others[i].add((if i % 2 == 0 { "plan school\n" } else { "plan mill\n" }).repeat(500).bytes)
  }

  // Ann and Bob are waiting for plans too, which mustn't hold up their folds and steps.
  await_text(others[0], "Fastest,")
  ann.add("plan school\nplan wharf\n".bytes)
  _ = tasks.sleep(500ms)
  called_at = Clock.monotonic()
  ann.add("fold 9\n".bytes)
  bob.add(("plan mill\n" + "e\nw\n".repeat(5)).bytes)
  await_text(others[spammer_count - 1], "* ann calls a fold along 9|10.")
  expect_time("a warning to a player who is waiting for plans", called_at, 0s, 1s)
  await_text(ann, "* The sheet folds along 9|10.")
  expect_time("a fold", called_at, 5s, 5500ms)
  await_text(bob, "You walk", 10)
  expect_time("ten steps", called_at, 9s, 11s)

  // However many plans the others have asked for, one more player waits for only one of each.
  others[253].add("plan a3 front\n".bytes)
  await_text(others[253], "Fastest,")

  // On Windows, :term is a kill.
  stopped = exec.stop(server, :term, 10s)
  if Process.system() is :windows { return }
  if stopped is not :exited(0) { panic("the server didn't stop cleanly") }
  for client in others { await_text(client, "The town is closing.") }
}
