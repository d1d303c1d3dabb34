import ./helpers
import ./sessions { Session, session_of, your_turn }
import ./umpires { Deed, Umpire }

const turn_has_passed = "Your turn to fold has passed."
const fold_is_coming = "A fold has been called already. Wait for it to land."
const too_slack = "The last crease is about to open, and won't hold another fold."
const along_the_edge = "That line lies along the edge of the sheet, so there's nothing to fold."

// Ann's fold H has just landed, it's Bob's turn, and Ann is next.
fn session_in_bobs_turn() -> Session {
  var session = session_of(["ann", "bob"])
  _ = session.send("ann", "fold H")
  expect session.send("bob", "fold 5").last() == "{fold_is_coming} You are number 1 in the queue."
  expect session.send("ann", "fold D") == ["{fold_is_coming} You are number 2 in the queue."]
  expect session.send("bob", "fold 5") == ["{fold_is_coming} You are number 1 in the queue."]
  session.wait(5)
  expect session.read_lines("bob") == ["* The sheet folds along H|I.", your_turn]
  expect session.turn_news("ann") == []
  session
}

test "players fold in the order in which they were first refused" {
  var session = session_in_bobs_turn()
  expect session.send("ann", "fold D")
    == ["It's bob's turn to fold. You are number 2 in the queue."]
  expect session.send("bob", "fold 5") == ["* bob calls a fold along 5|6. It lands in 5 seconds."]
  session.wait(4)
  expect session.turn_news("ann") == []
  session.wait(1)
  expect session.turn_news("ann") == [your_turn] and session.turn_news("bob") == []
}

test "a turn that isn't used passes after ten seconds, and its player has to queue again" {
  var session = session_in_bobs_turn()
  session.wait(9)
  expect session.read_lines("bob") == [] and session.read_lines("ann") == []
  session.wait(1)
  expect session.read_lines("bob") == [turn_has_passed] and session.read_lines("ann") == [your_turn]
  expect session.send("bob", "fold 5")
    == ["It's ann's turn to fold. You are number 2 in the queue."]
}

test "a player whose turn is cut short by their own unfold stays first, and gets a fresh one" {
  var session = session_in_bobs_turn()
  session.wait(1)
  _ = session.send("bob", "unfold")
  expect session.send("bob", "fold 5").last() == "{too_slack} You are number 1 in the queue."
  session.wait(13)
  expect session.turn_news("bob") == []
  session.wait(1)
  expect session.read_lines("bob")
    == ["* The crease at H|I opens, and the sheet lies flat.", your_turn]
  session.wait(9)
  expect session.turn_news("bob") == [] and session.turn_news("ann") == []
  session.wait(1)
  expect session.turn_news("bob") == [turn_has_passed]
}

test "another player's unfold can't spoil a turn, and joins the queue" {
  var session = session_of(["ann", "bob", "eve"])
  _ = session.send("ann", "fold 1 away")
  expect session.send("ann", "fold 5") == ["{fold_is_coming} You are number 1 in the queue."]
  session.wait(5)
  expect session.turn_news("ann") == [your_turn]
  for name in ["bob", "eve"] { _ = session.read_lines(name) }
  for _ in 0..2 {
    expect session.send("eve", "unfold")
      == ["It's ann's turn to fold. You are number 2 in the queue."]
  }

  expect session.read_lines("bob") == []
  expect session.send("ann", "fold 5") == ["* ann calls a fold along 5|6. It lands in 5 seconds."]
  session.wait(5)
  expect session.turn_news("eve") == [your_turn]
  expect session.send("eve", "unfold")
    == ["* eve tugs at the crease at 5|6. It opens in 15 seconds."]
  expect session.send("ann", "go glasshouse")
    .has("You set out for A10 on the back, outside the glasshouse: 2 steps.")
  session.wait(2)
  expect session.game.spot_of("ann") == helpers.back("A10")
}

test "an unfold during a warning gets no place, and needs none once the fold has landed" {
  var session = session_of(["ann", "bob", "eve"])
  _ = session.send("ann", "fold H")
  expect session.send("bob", "unfold").last() == fold_is_coming
  session.wait(5)
  expect session.game.turns.queue == []
  expect session.send("bob", "unfold").last()
    == "* bob tugs at the crease at H|I. It opens in 15 seconds."
}

test "anyone may unfold while the queue waits for a crease, and a flat sheet queues nobody" {
  var session = session_of(["ann", "bob", "eve"])
  _ = session.send("ann", "fold H")
  session.wait(80)
  expect session.send("bob", "fold 5").last() == "{too_slack} You are number 1 in the queue."
  expect session.send("eve", "unfold").last()
    == "* eve tugs at the crease at H|I. It opens in 5 seconds."
  session.wait(5)
  expect session.turn_news("bob") == [your_turn]
  expect session.send("eve", "unfold").last() == "The sheet is flat already."
  expect session.game.turns.queue == ["bob"]
}

test "a fold along the edge neither ends a turn nor lengthens it" {
  var session = session_in_bobs_turn()
  session.wait(9)
  expect session.send("bob", "fold H") == [along_the_edge]
  if each(true, false) {
    expect session.send("bob", "fold 5") == ["* bob calls a fold along 5|6. It lands in 5 seconds."]
  } else {
    session.wait(1)
    expect session.read_lines("bob") == [turn_has_passed]
  }
}

test "in another's turn, even a fold along the edge joins the queue" {
  var session = session_of(["ann", "bob"])
  for name in ["ann", "bob"] { _ = session.send(name, "fold H") }
  session.wait(5)
  expect session.send("ann", "fold H").last()
    == "It's bob's turn to fold. You are number 2 in the queue."
}

test "an unfold that the sheet refuses, a try, and a fold along the edge don't join the queue" {
  var session = session_of(["ann", "bob"])
  expect session.send("ann", "fold P") == [along_the_edge]
  _ = session.send("ann", "fold H")
  expect session.send("ann", "unfold") == [fold_is_coming]
  expect session.send("ann", "try H") == [along_the_edge]
  session.wait(5)
  _ = session.send("ann", "unfold")
  expect session.send("ann", "fold H") == [along_the_edge]
  expect session.send("bob", "fold 5").last() == "{too_slack} You are number 1 in the queue."
}

test "with nobody in the queue, nobody is told of a turn and anyone folds at once" {
  var session = session_of(["ann", "bob"])
  expect session.send("ann", "pass") == ["You aren't in the queue."]
  expect session.send("ann", "fold H") == ["* ann calls a fold along H|I. It lands in 5 seconds."]
  session.wait(5)
  expect session.turn_news("ann") == [] and session.turn_news("bob") == []
  expect session.send("bob", "fold 5") == ["* bob calls a fold along 5|6. It lands in 5 seconds."]
}

test "one refused fold is enough to get the next, however another folds and unfolds" {
  var session = session_of(["ann", "bob"]), calls = List<Text>()
  asks_at = each(0, 3, 6, 19)
  for second in 0..60 {
    for line in ["fold A", "unfold"] { _ = session.send("bob", line) }
    var heard = session.read_lines("ann")
    if second == asks_at or heard.has(your_turn) { heard += session.send("ann", "fold 5") }
    calls += heard.filter(line => line.contains("calls a fold")).map(line => Text(line[2..5]))
    session.wait(1)
  }

  // From the first second on, Bob is ahead of her, having been refused during his own warning.
  expect calls[..3] == if asks_at == 0 { ["bob", "ann", "bob"] } else { ["bob", "bob", "ann"] }
}

test "a late server skips nobody's turn" {
  var session = session_in_bobs_turn()
  session.elapsed += 40s
  session.wait(1)
  expect session.turn_news("bob") == [turn_has_passed] and session.turn_news("ann") == [your_turn]
  session.wait(9)
  expect session.turn_news("ann") == []
}

test "a turn passes only if the crease would have held a fold to its end, however late the tick" {
  var session = session_of(["ann", "bob"])
  _ = session.send("ann", "fold H")  // It opens at 95s, so the last call on it is at 75s.
  (lands_at, is_cut_short) = each((65s, false), (65s + 1ms, true))
  session.elapsed = lands_at - 5s
  for name in ["ann", "bob"] { _ = session.send(name, "fold 5") }
  session.elapsed = lands_at - 1s
  session.wait(1)
  expect session.turn_news("bob") == [your_turn]

  session.elapsed = each(75s, 200s)
  session.wait(1)
  expect session.turn_news("bob").has(turn_has_passed) == not is_cut_short
  expect session.game.turns.queue.has("bob") == is_cut_short
}

test "a player who passes in their turn hands it on at once" {
  var session = session_in_bobs_turn()
  session.wait(3)
  expect session.send("bob", "pass") == ["You leave the queue."]
  expect session.read_lines("ann") == [your_turn]
  expect session.send("bob", "pass") == ["You aren't in the queue."]
  session.wait(9)
  expect session.turn_news("ann") == [] and session.turn_news("bob") == []
  session.wait(1)
  expect session.turn_news("ann") == [turn_has_passed]
}

test "a player who gives up a later place leaves the turn as it was" {
  var session = session_in_bobs_turn()
  session.wait(3)
  expect session.send("ann", "pass") == ["You leave the queue."]
  session.wait(7)
  expect session.turn_news("bob") == [turn_has_passed] and session.turn_news("ann") == []
}

test "a player who folds and unfolds over and over can't keep another from folding" {
  var session = session_of(["ann", "bob"]), heard = List<Text>()
  for _ in 0..110 {
    for line in ["fold A", "unfold"] { _ = session.send("bob", line) }
    heard += session.send("ann", "fold 5")
    session.wait(1)
  }

  callers = heard.filter(line => line.contains("calls a fold")).map(line => Text(line[2..5]))
  expect callers == ["bob", "ann", "bob", "ann", "bob", "ann", "bob", "ann"]
}

test "whatever players keep doing, nobody folds ahead of one who is waiting, or stays first for good" (
  deeds: List<Deed>,
) {
  var umpire = Umpire { session: session_of(["ann", "bob", "cy"]) }
  while umpire.session.elapsed < 4m {
    for deed in deeds.first_items(12) + [:wait(1)] { umpire.watch(deed) }
  }
}
