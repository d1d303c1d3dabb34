// Times the built server while a full town floods it with the longest remarks.
import net
import tasks
import ./harness { await_text, expect_time }

const talker_count = 254

fn remarks_in(text: Str) -> List<Text> {
  text.lines().filter(line => line.contains(" says: ")).map(line => Text(line))
}

fn flood(talkers: [net.Conn]) {
  for talker in talkers {
    for i in 0..100 { talker.add("say {i.zero_pad(252)}\n".bytes) }
    talker.add("pass\n".bytes)
  }
}

fn main() {
  server = harness.start()

  // Bob reads nothing until the flood is over.
  (ann, bob) = (server.join("ann"), server.join("bob"))
  var talkers = List<net.Conn>()
  for i in 0..talker_count { talkers.push(server.join("courier{i.zero_pad(9)}")) }

  began = Clock.monotonic()
  ann.add("fold H\n".bytes)
  _ = await_text(ann, "* ann calls a fold along H|I.")
  flood(talkers)
  var heard = await_text(ann, "* The sheet folds along H|I.")
  expect_time("a fold", began, 5s, 5500ms)

  // Each remark has five lines, so two fit under the warning.
  if remarks_in(heard.cut_text("* The sheet folds").0).size != 10 {
    panic("that isn't what fits under a warning")
  }

  // The reply to `pass` shows that a talker's remarks have all been dealt with. The second flood
  // meets only the limits on talk.
  var transcripts = talkers.map(talker => await_text(talker, "You aren't in the queue."))
  flood(talkers)
  for i, talker in talkers {
    transcripts[i].add(await_text(talker, "You aren't in the queue."))
  }

  _ = tasks.sleep(began + 10s - Clock.monotonic())
  ann.add("say Is that all?\n".bytes)
  last = "* ann says: Is that all?\n"
  heard.add(await_text(ann, last))
  remarks = remarks_in(heard)
  Console.print("{remarks.size} lines of remarks were heard")
  if remarks.size < 30 or remarks.size > 40 + 2 * (Clock.monotonic() - began).seconds() {
    panic("that isn't the town's pace")
  }

  for i, talker in talkers { transcripts[i].add(await_text(talker, last)) }
  transcripts.push(await_text(bob, last))
  for transcript in transcripts {
    if remarks_in(transcript) != remarks { panic("two players heard different remarks") }
    if not transcript.contains("* ann calls a fold along H|I.") { panic("a warning was lost") }
  }

  server.stop()
}
