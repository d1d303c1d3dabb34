// Times the built server over real sockets, while a full town floods it with the longest remarks.
// It's given the program's path in PROGRAM, and a free port in PORT.
import exec
import net
import settings
import tasks
import unix

const talker_count = 254

// Reads until `wanted` has arrived, and returns all that was read.
fn await_text(client: net.Conn, wanted: Str) -> Text {
  var received = List<u8>()
  while not received.contains(wanted) {
    received.extend(client.next() else panic("the server hung up before it sent \"{wanted}\""))
  }

  received.utf8_lossy()
}

fn join(port: net.Port, name: Str) -> net.Conn {
  client = net.connect("127.0.0.1", port)
  client.add("{name}\n".bytes)
  _ = await_text(client, "Type help for all the commands.\n")
  client
}

fn remarks_in(text: Str) -> List<Text> {
  text.lines().filter(line => line.contains(" says: ")).map(line => Text(line))
}

fn flood(talkers: [net.Conn]) {
  for talker in talkers {
    for i in 0..100 { talker.add("say {i.zero_pad(252)}\n".bytes) }
    talker.add("pass\n".bytes)
  }
}

fn main() {
  program = Env.get("PROGRAM") else panic("PROGRAM isn't set")
  port = settings.port("PORT") else panic("PORT isn't set")
  command = exec.any_program(program, ["--listen", "127.0.0.1:{port}", "--seed", "1"])
  :started(server) = exec.start(command, exec.Start { output: :pipe, error: :inherit })
    else panic("the server didn't start")
  if Exec.stream(server, :output)?.next() is none { panic("the server didn't start") }

  // Bob reads nothing until the flood is over.
  (ann, bob) = (join(port, "ann"), join(port, "bob"))
  var talkers = List<net.Conn>()
  for i in 0..talker_count { talkers.push(join(port, "courier{i.zero_pad(9)}")) }

  began = Clock.monotonic()
  ann.add("fold H\n".bytes)
  _ = await_text(ann, "* ann calls a fold along H|I.")
  flood(talkers)
  var heard = await_text(ann, "* The sheet folds along H|I.")
  taken = Clock.monotonic() - began
  Console.print("a fold: {taken}")
  if taken < 5s or taken > 5500ms { panic("that should take from 5s to 5.5s") }

  // Each remark has five lines, so two fit under the warning.
  if remarks_in(heard.cut_text("* The sheet folds").0).size != 10 {
    panic("that isn't what fits under a warning")
  }

  // The reply to `pass` shows that a talker's remarks have all been dealt with. The second flood
  // meets only the limits on talk.
  var transcripts = talkers.map(talker => await_text(talker, "You aren't in the queue."))
  flood(talkers)
  for i, talker in talkers {
    transcripts[i].add(await_text(talker, "You aren't in the queue."))
  }

  _ = tasks.sleep(began + 10s - Clock.monotonic())
  ann.add("say Is that all?\n".bytes)
  last = "* ann says: Is that all?\n"
  heard.add(await_text(ann, last))
  remarks = remarks_in(heard)
  Console.print("{remarks.size} lines of remarks were heard")
  if remarks.size < 30 or remarks.size > 40 + 2 * (Clock.monotonic() - began).seconds() {
    panic("that isn't the town's pace")
  }

  for i, talker in talkers { transcripts[i].add(await_text(talker, last)) }
  transcripts.push(await_text(bob, last))
  for transcript in transcripts {
    if remarks_in(transcript) != remarks { panic("two players heard different remarks") }
    if not transcript.contains("* ann calls a fold along H|I.") { panic("a warning was lost") }
  }

  // On Windows, :term is a kill.
  stopped = exec.stop(server, :term, 10s)
  if stopped is not :exited(0) and Process.system() is not :windows {
    panic("the server didn't stop cleanly")
  }
}
