// Times the built server while a full town asks for plans.
import net
import tasks
import ./harness { await_text, expect_time }

const spammer_count = 250

fn main() {
  server = harness.start()

  // Newcomers start on the front and the back in turn.
  (ann, bob) = (server.join_and_take_parcel("ann"), server.join_and_take_parcel("bob"))
  var others = List<net.Conn>()
  for i in 0..254 { others.push(server.join_and_take_parcel("courier{i}")) }

  for line in ["A", "1", "O"] {
    ann.add("fold {line}\n".bytes)
    _ = await_text(ann, "* The sheet folds along")
  }

  asked_at = Clock.monotonic()
  ann.add("plan school\n".bytes)
  _ = await_text(ann, "Fastest,")
  expect_time("a plan in a quiet town", asked_at, 0s, 1s)

  // Each sends more plans than the server will hold for them.
  for i in 0..spammer_count {
    others[i].add((if i % 2 == 0 { "plan school\n" } else { "plan mill\n" }).repeat(500).bytes)
  }

  // Ann and Bob are waiting for plans too, which mustn't hold up their folds and steps.
  _ = await_text(others[0], "Fastest,")
  ann.add("plan school\nplan wharf\n".bytes)
  _ = tasks.sleep(500ms)
  called_at = Clock.monotonic()
  ann.add("fold 9\n".bytes)
  bob.add(("plan mill\n" + "e\nw\n".repeat(5)).bytes)
  _ = await_text(others[spammer_count - 1], "* ann calls a fold along 9|10.")
  expect_time("a warning to a player who is waiting for plans", called_at, 0s, 1s)
  _ = await_text(ann, "* The sheet folds along 9|10.")
  expect_time("a fold", called_at, 5s, 5500ms)
  _ = await_text(bob, "You walk", 10)
  expect_time("ten steps", called_at, 9s, 11s)

  // However many plans the others have asked for, one more player waits for only one of each.
  others[253].add("plan a3 front\n".bytes)
  _ = await_text(others[253], "Fastest,")

  server.stop(others)
}
