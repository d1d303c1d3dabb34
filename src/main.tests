// These tests run the real main on a simulated network and clock.
import tasks
import server/scenarios { checkpoint, close, send_sigterm, wait, write_bytes }

with scenarios

const greeting = "THE FOLDED TOWN\nWhat is your name, courier?\n"
const about_to_move = "The sheet is about to move, so nobody heard that. Try again once it has.\n"
const line_ignored = "That line is too long, so it was ignored. The limit is 256 bytes.\n"

const couple: List<Text> = ["ann", "bob"]
const trio: List<Text> = ["ann", "bob", "eve"]

fn with_server(scenario: fn()) {
  scenarios.run(main, settings: ["--listen", "127.0.0.1:8090", "--seed", "1"], scenario)
}

// Sends text on the named connection, which stays open, and returns what arrives at once.
fn write(connection: Str, text: Str) -> Text {
  write_bytes(connection, text, 200ms).bytes().utf8_lossy()
}

fn send(connection: Str, line: Str) -> Text { write(connection, "{line}\n") }

fn receive(connection: Str) -> Text { write(connection, "") }

// Connects each player under their own name, and reads what they're sent meanwhile.
fn join(names: [Str]) {
  for name in names { expect send(name, name).contains("Welcome, {name}.") }
  for name in names { _ = receive(name) }
}

// The players hear nothing until `time`, and have all heard `news` a tenth of a second after it.
fn expect_news_at(time: MonotonicTime, names: [Str], news: Str) {
  wait(time - 10ms - Clock.monotonic())
  for name in names { expect write_bytes(name, "", 1ms).bytes() == "" }
  wait(time + 100ms - Clock.monotonic())
  for name in names {
    expect write_bytes(name, "", 1ms).bytes().starts_with("* {news}")
  }
}

// The speaker types `line`, and each of the players, the speaker too, gets just these rows from
// them.
fn expect_heard(players: [Text], speaker: Str, line: Str, rows: [Str]) {
  heard = rows.map(row => "* {speaker} says: {row}\n").join("")
  expect send(speaker, line) == heard
  for name in players {
    if name != speaker { expect receive(name) == heard }
  }
}

test "a player is asked for a name until they give one that's plain and free" {
  with_server(() => {
    join(["ann"])
    expect receive("new") == greeting
    expect send("new", "bo b") == "A name is 1 to 16 letters or digits. Try another.\n"
    expect send("new", "ANN") == "That name is taken. Try another.\n"
    expect send("new", "Bob\r").starts_with("Welcome, bob.")
    expect receive("ann") == "* bob comes to town.\n"
    expect send("ann", "who").lines() == ["ann: 0 coins, at A1 front", "bob: 0 coins, at E7 back"]
  })
}

test "a courier keeps walking while the player says nothing" {
  with_server(() => {
    join(["ann"])
    expect send("ann", "go chapel")
      == "You set out for G3 on the front, outside the chapel: 12 steps.\n"
    wait(10s)
    expect receive("ann") == ""
    wait(2s)
    expect receive("ann") == "You arrive at G3 on the front, outside the chapel.\n"
  })
}

test "a player is told once that too many steps are waiting, and stop drops them all" {
  with_server(() => {
    join(["ann", "bob", "eve"])
    expect write("ann", "e\nw\n".repeat(51)).lines() == [
      "You walk east to B1 on the front.",
      "You have too many steps waiting. Type stop to drop them.",
    ]
    expect send("ann", "stop") == "You stop at B1 on the front.\n"
    wait(2m)
    expect receive("ann") == ""
  })
}

test "a courier whose way goes with a crease is told so, and stays on their own side" {
  with_server(() => {
    join(["ann", "bob", "eve"])
    for line in ["fold K", "fold D"] {
      _ = send("ann", line)
      wait(5s)
    }

    _ = receive("bob")
    tugged = Clock.monotonic()
    _ = send("ann", "unfold")
    while not receive("bob").contains("The crease at D|E is slackening") {
      expect Clock.monotonic() < tugged + 15s
    }

    expect send("bob", "go mill")
      == "You set out for P1 on the front, outside the mill: 32 steps.\n"
    wait(40s)
    (_, later) = receive("bob").cut_text("* The crease at D|E opens.\n")
    expect later?.starts_with("The sheet has moved, and your way is gone. You stop at") == true
    expect send("bob", "who").lines()[1].ends_with(" back")
  })
}

test "players who say nothing hear each warning, and the sheet moves five seconds after it" {
  with_server(() => {
    join(["ann", "bob"])
    called = Clock.monotonic()
    _ = send("ann", "fold h")
    expect receive("bob") == "* ann calls a fold along H|I. It lands in 5 seconds.\n"
    expect_news_at(called + 5s, ["ann", "bob"], "The sheet folds along H|I.")
    expect_news_at(called + 90s, ["ann", "bob"], "The crease at H|I is slackening")
    expect_news_at(called + 95s, ["ann", "bob"], "The crease at H|I opens")
  })
}

test "a fold lands though its caller has left, a newcomer is warned, and the crease outlasts both" {
  with_server(() => {
    join(["ann"])
    _ = write("ann", "fold h\nquit\n")
    wait(2s)
    expect send("bob", "bob").contains("A fold along H|I lands in 3 seconds.")
    wait(3s)
    expect receive("bob").starts_with("* The sheet folds along H|I.\n")
    close("bob")
    wait(10s)
    expect send("cy", "cy").contains("The crease at H|I opens in 80 seconds.")
  })
}

test "a step tells of its crossing, and an unfold that comes second is refused and gets no place" {
  with_server(() => {
    join(["ann", "bob", "eve"])
    _ = send("ann", "fold H")
    wait(5s)
    for name in ["ann", "bob"] { _ = receive(name) }
    expect send("ann", "e")
      == "You walk east to B1 on the front. You can cross to O1 on the front.\n"
    expect send("bob", "unfold").starts_with("* bob tugs at the crease at H|I.")
    _ = receive("eve")
    expect send("eve", "unfold") == "The last crease is about to open already.\n"
    expect send("eve", "pass") == "You aren't in the queue.\n"
  })
}

test "of players who ask for one name at once, exactly one gets it" {
  with_server(() => {
    replies = simulate(only: [], () => tasks.map_index(3, i => send("client-{i}", "ann")))
    expect replies.count(reply => reply.contains("Welcome, ann.")) == 1
    expect replies.count(reply => reply.contains("That name is taken.")) == 2
  })
}

test "of players who call folds at once, exactly one is obeyed, and all hear the same warning" {
  with_server(() => {
    join(["p0", "p1", "p2"])
    replies = simulate(only: [], () => tasks.map_index(3, i => send("p{i}", "fold {i + 3}")))
    expect replies.count(reply => reply.contains("A fold has been called already.")) == 2
    expect replies.all(reply => reply.lines()[0] == replies[0].lines()[0])
    for number in 1..=2 {
      expect replies.count(reply => reply.contains("You are number {number} in the queue.")) == 1
    }

    wait(5s)
    expect receive("p0").count("The sheet folds along") == 1
  })
}

test "a quiet player's turn begins with the landing, and passes to the next ten seconds later" {
  with_server(() => {
    join(["ann", "bob"])
    called = Clock.monotonic()
    _ = send("ann", "fold h")
    for name in ["bob", "ann"] { _ = send(name, "fold 5") }
    wait(called + 5s + 100ms - Clock.monotonic())
    expect receive("bob").ends_with("It's your turn to fold, for 10 seconds.\n")
    expect not receive("ann").contains("turn")
    wait(called + 15s - 10ms - Clock.monotonic())
    for name in ["ann", "bob"] { expect write_bytes(name, "", 1ms).bytes() == "" }
    wait(called + 15s + 200ms - Clock.monotonic())
    expect write_bytes("bob", "", 1ms).bytes() == "Your turn to fold has passed.\n"
    expect write_bytes("ann", "", 1ms).bytes() == "It's your turn to fold, for 10 seconds.\n"
  })
}

test "a player may unfold in their own turn, though it comes between another's two folds" {
  with_server(() => {
    join(["ann", "bob", "eve"])
    _ = send("bob", "fold H")
    for name in ["ann", "eve"] { _ = send(name, "fold 5") }
    wait(5s)
    expect receive("ann").ends_with("It's your turn to fold, for 10 seconds.\n")
    called = Clock.monotonic()
    expect send("ann", "fold 5") == "* ann calls a fold along 5|6. It lands in 5 seconds.\n"
    expect send("ann", "fold D").ends_with("You are number 2 in the queue.\n")
    wait(called + 5s + 100ms - Clock.monotonic())
    expect receive("eve").ends_with("It's your turn to fold, for 10 seconds.\n")
    expect send("eve", "unfold") == "* eve tugs at the crease at 5|6. It opens in 15 seconds.\n"
    _ = receive("ann")
    expect send("ann", "fold D")
      == "The last crease is about to open, and won't hold another fold. "
        + "You are number 2 in the queue.\n"
    wait(15s)
    (before, later) = receive("eve").cut_text("* The crease at 5|6 opens.\n")
    expect not before.contains("turn")
    expect later?.ends_with("It's your turn to fold, for 10 seconds.\n") == true
  })
}

test "a player who leaves hands on their turn, and the next to take their name has no place" {
  with_server(() => {
    join(["ann", "bob"])
    _ = send("ann", "fold h")
    for name in ["bob", "ann"] { _ = send(name, "fold 5") }
    wait(5s)
    _ = receive("ann")
    if each(true, false) { _ = send("bob", "quit") } else { close("bob") }
    expect receive("ann") == "* bob leaves town.\nIt's your turn to fold, for 10 seconds.\n"
    expect write("new", "bob\nfold 5\n")
      .ends_with("It's ann's turn to fold. You are number 2 in the queue.\n")
  })
}

test "a plan's answer comes in order among the player's other replies, and to them alone" {
  with_server(() => {
    join(["ann", "bob"])
    reply = write_bytes("ann", "plan\ntake\nplan\nplan c1\npass\nquit\n", 1s)
    expect reply.bytes().utf8_lossy().lines() == [
      "You have no parcel. Type jobs to find one.",
      "You take parcel 1, for the mill (P1 front), 37 coins.",
      "To the mill: 37 steps now.",
      "Fastest, 6 seconds: fold H, go (1 step).",
      "To C1 on the front: 2 steps now.",
      "Fastest, 2 seconds: go (2 steps).",
      "You aren't in the queue.",
      "Goodbye.",
    ]
    expect receive("bob") == "* ann leaves town.\n"
  })
}

test "players who ask for plans at once each get their own" {
  with_server(() => {
    join(["p0", "p1", "p2"])
    places = ["c1", "g7", "g1"]
    replies = simulate(only: [], () => tasks.map_index(3, i => send("p{i}", "plan {places[i]}")))
    expect replies.map(reply => Text(reply.lines()[0])) == [
      "To C1 on the front: 2 steps now.",
      "To G7 on the back: 2 steps now.",
      "To G1 on the front: 2 steps now.",
    ]
  })
}

test "a remark is heard once on both sides of the paper, as it was typed but for its ends" {
  with_server(() => {
    join(["ann", "bob"])
    expect_heard(couple, "ann", "say Mind if I bury the inn?", ["Mind if I bury the inn?"])
    expect_heard(couple, "bob", "SAY No, go ahead.", ["No, go ahead."])
    expect_heard(couple, "ann", "say   Café at H|I,  5 o'clock  ", ["Café at H|I,  5 o'clock"])
    expect_heard(couple, "ann", "say {"é".repeat(126)}\r", ["é".repeat(68), "é".repeat(58)])
    expect send("ann", "say {"x".repeat(253)}") == line_ignored
    expect receive("bob") == ""
  })
}

test "with nothing to say, only the speaker is told" {
  with_server(() => {
    join(["ann", "bob"])
    for line in ["say", "say   "] { expect send("ann", line) == "Say what? As in: say hello.\n" }
    expect send("ann", "sayhello") == "That isn't a command. Type help to see them.\n"
    expect receive("bob") == ""
  })
}

test "a remark is never read as a command, and can't pass for a line of news" {
  with_server(() => {
    join(["ann", "bob"])
    expect_heard(couple, "ann", "say fold H", ["fold H"])
    expect_heard(couple, "ann", "say quit", ["quit"])
    expect_heard(couple, "ann", "say \x1b[2J\r* The sheet folds.", ["[2J * The sheet folds."])
    expect send("ann", "try") == "No fold has been called. Name a line, as in try H.\n"
  })
}

test "padding can't put a part of a remark on a row of its own" {
  with_server(() => {
    join(["ann", "bob", "eve"])
    forgery = "* bob calls a fold along H|I."
    expect_heard(trio, "eve", "say hi{" ".repeat(66)}{forgery}", ["hi", forgery])
    expect_heard(trio, "eve", "say hi{".".repeat(66)}{forgery}", ["hi{".".repeat(66)}", forgery])
    expect_heard(trio, "eve", "say hi{"\t".repeat(9)}{forgery}", ["hi{" ".repeat(9)}{forgery}"])
    expect_heard(trio, "eve", "say a\t\tb", ["a  b"])
  })
}

test "a line of a remark can fill 80 columns, and a wide character takes two" {
  with_server(() => {
    join(["ann", "bob", "eve"])
    expect_heard(trio, "ann", "say {"x".repeat(68)}", ["x".repeat(68)])
    expect_heard(trio, "ann", "say {"x".repeat(69)}", ["x".repeat(68), "x"])
    expect_heard(trio, "bob", "say {"町".repeat(35)}", ["町".repeat(34), "町"])
  })
}

test "a newcomer hears only what's said after they've given their name" {
  with_server(() => {
    join(["ann", "bob"])
    expect receive("cy") == greeting
    expect_heard(couple, "ann", "say first", ["first"])
    welcome = send("cy", "cy")
    expect welcome.starts_with("Welcome, cy.") and not welcome.contains("first")
    _ = send("ann", "say second")
    expect receive("cy") == "* ann says: second\n"
  })
}

test "talking doesn't stop a walk" {
  with_server(() => {
    join(["ann", "bob"])
    set_out = Clock.monotonic()
    _ = send("ann", "go chapel")
    wait(set_out + 3s - Clock.monotonic())
    expect_heard(couple, "ann", "say On my way", ["On my way"])
    wait(set_out + 12s - 10ms - Clock.monotonic())
    expect write_bytes("ann", "", 1ms).bytes()
      == "You arrive at G3 on the front, outside the chapel.\n"
  })
}

test "talking needs no turn, and neither uses one nor joins the queue" {
  with_server(() => {
    join(["ann", "bob"])
    _ = send("ann", "fold H")
    expect send("bob", "fold 5").ends_with("You are number 1 in the queue.\n")
    wait(5s)
    expect receive("bob").ends_with("It's your turn to fold, for 10 seconds.\n")
    _ = receive("ann")
    for name in ["ann", "bob"] { expect_heard(couple, name, "say hello", ["hello"]) }
    expect send("ann", "fold 3") == "It's bob's turn to fold. You are number 2 in the queue.\n"
    expect send("bob", "fold 5") == "* bob calls a fold along 5|6. It lands in 5 seconds.\n"
  })
}

test "players who talk at once all hear every remark, in the same order" {
  with_server(() => {
    join(["p0", "p1", "p2"])
    replies = simulate(only: [], () => tasks.map_index(3, i => {
      write("p{i}", "say a\nsay b\n") + send("p{i}", "say c")
    }))

    heard = [0, 1, 2].map(i => replies[i] + receive("p{i}"))
    expect heard.all(text => text == heard[0])
    for name in ["p0", "p1", "p2"] {
      expect heard[0].lines().filter_map(line => line.strip_prefix("* {name} says: "))
        == ["a", "b", "c"]
    }
  })
}

test "the lines of remarks that are made at once don't mix" {
  with_server(() => {
    join(["ann", "p0", "p1", "p2"])
    _ = simulate(only: [], () => tasks.map_index(3, i => send("p{i}", "say {"x".repeat(250)}")))
    heard = receive("ann")
    expect heard.lines().chunks_by(line => line[..4]).map(lines => lines.size) == [4, 4, 4]
  })
}

test "a player who keeps talking can't crowd out a warning, or get a player cut off" {
  with_server(() => {
    join(["ann", "bob"])
    for _ in 0..20 { _ = write("bob", "say {"x".repeat(252)}\n".repeat(50)) }
    _ = send("bob", "fold h")
    reply = write_bytes("ann", "", 1s)
    expect not reply.is_closed() and reply.bytes().utf8_lossy().lines().size <= 50
    expect reply.bytes().ends_with("* bob calls a fold along H|I. It lands in 5 seconds.\n")
  })
}

test "a player who talks too fast is the only one told, and others are still heard" {
  with_server(() => {
    join(["ann", "bob"])
    heard = "* ann says: hi\n".repeat(10)
    expect write("ann", "say hi\n".repeat(11))
      == heard + "You're talking too fast, so nobody heard that. Wait a second, and try again.\n"
    expect receive("bob") == heard
    expect_heard(couple, "bob", "say Hush.", ["Hush."])
    wait(1s)
    expect_heard(couple, "ann", "say Sorry.", ["Sorry."])
  })
}

test "remarks can't push a warning off the screen" {
  with_server(() => {
    join(["ann", "bob", "eve"])
    longest = "say {"x".repeat(250)}\n"
    reply = write("eve", "fold H\n" + longest.repeat(10))
    expect reply.count("* eve says: ") == 8 and reply.count("You're talking too fast") == 8
    expect write("bob", longest).count("* bob says: ") == 4
    expect receive("ann").lines().size == 1 + 12
    _ = receive("eve")
    expect send("ann", "say hello") == about_to_move
    for name in ["bob", "eve"] { expect receive(name) == "" }
    wait(5s)
    for name in ["ann", "bob", "eve"] { expect receive(name).starts_with("* The sheet folds") }
    expect_heard(trio, "ann", "say hello", ["hello"])
  })
}

test "visitors can't push a warning off the screen" {
  with_server(() => {
    join(["ann", "bob", "eve"])
    _ = send("ann", "fold H")
    _ = simulate(only: [], () => tasks.map_index(20, i => write("v{i}", "v{i}\nquit\n")))
    wait(10s)
    (during, later) = receive("ann").cut_text("* The sheet folds along H|I.\n")
    expect during.lines().size == 12 and during.lines().all(line => line.ends_with(" town."))
    expect later == "You can cross to P1 on the front, outside the mill.\n"
    expect send("ann", "who").lines().map(line => Text(line[..3])) == ["ann", "bob", "eve"]
    _ = send("cy", "cy")
    expect receive("ann") == "* cy comes to town.\n"
  })
}

test "a parcel can be put down and taken again by its number, and nobody else is told" {
  with_server(() => {
    join(["ann", "bob", "eve"])
    _ = send("ann", "take")
    expect send("ann", "look").contains("\nYou carry a parcel for the mill (P1 front), 37 coins.\n")
    expect send("bob", "who").starts_with("ann: 0 coins, at A1 front, bound for the mill\n")
    _ = send("ann", "e")
    expect send("ann", "drop") == "You put down parcel 1.\n"
    expect send("ann", "take 13") == "There's no such parcel here. Type jobs to find one.\n"
    expect send("ann", "take 1") == "You take parcel 1, for the mill (P1 front), 37 coins.\n"
    expect receive("bob") == ""
  })
}

test "of couriers who reach for one parcel at once, exactly one gets it" {
  with_server(() => {
    join(["p0", "p1", "p2"])
    _ = send("p2", "go bakery")
    wait(13s)
    replies = simulate(only: [], () => tasks.map(["p0", "p2"], name => send(name, "take 1")))
    expect replies.count(reply => reply.contains("You take parcel 1,")) == 1
    expect replies.count(reply => reply.contains("There's no such parcel here.")) == 1
  })
}

test "a courier who is cut off leaves their parcel on their square" {
  with_server(() => {
    join(["ann", "bob"])
    _ = write("ann", "take\ne\n")
    close("ann")
    wait(100ms)
    expect send("bob", "jobs").contains("parcel 1 at B1 front, for the mill")
  })
}

test "quitting or hanging up frees the name" {
  with_server(() => {
    join(["ann", "bob", "cy"])
    reply = write_bytes("bob", "quit\nwho\n", 1s)
    expect reply.bytes() == "Goodbye.\n" and reply.is_closed()
    close("cy")
    wait(100ms)
    expect receive("ann") == "* bob leaves town.\n* cy leaves town.\n"
    join(["bob", "cy"])
  })
}

test "a player who stops reading is cut off, and holds nobody up" {
  with_server(() => {
    join(["ann", "deaf"])
    _ = write_bytes("deaf", "sheet\n".repeat(1000), 0s)  // It doesn't stay for the replies.
    _ = send("ann", "fold h")
    wait(5s)
    expect receive("ann").contains("* The sheet folds along H|I.")
    wait(70s)
    expect receive("ann").contains("* deaf leaves town.")
  })
}

test "a visitor who keeps coming and going can't crowd out a warning, or get a player cut off" {
  with_server(() => {
    join(["ann"])
    for i in 0..2500 {
      expect write_bytes("visitor-{i}", "sixteenletterman\nquit\n", 1s).is_closed()
      close("visitor-{i}")
    }

    _ = write("bob", "bob\nfold h\n")
    reply = write_bytes("ann", "", 1s)
    expect not reply.is_closed()
    expect reply.bytes().ends_with("* bob calls a fold along H|I. It lands in 5 seconds.\n")
  })
}

test "a typing mistake is forgiven, but an endless line isn't" {
  with_server(() => {
    join(["ann"])
    expect send("ann", "dance").starts_with("That isn't a command.")
    expect send("ann", "  ") == ""
    reply = write_bytes("ann", "x".repeat(5000), 1s)
    expect reply.bytes() == "That line is too long. Goodbye.\n" and reply.is_closed()
  })
}

test "a line that isn't UTF-8 is no command, and help knows only its own topics" {
  with_server(() => {
    join(["ann", "bob", "eve"])
    not_a_command = "That isn't a command. Type help to see them.\n"
    expect write_bytes("ann", concat(["say caf", [u8(0xe9)], "\n"]), 200ms).bytes() == not_a_command
    for name in ["bob", "eve"] { expect receive(name) == "" }
    expect send("ann", "help moon") == not_a_command
    expect send("ann", "?") == send("ann", "help")
    expect send("ann", "help folds").starts_with("Fold H folds the sheet between columns H and I")
  })
}

test "a line can have 256 bytes, and a player's is ignored up to 4,096" {
  ending = each("\n", "\r\n")
  with_server(() => {
    join(["ann"])
    expect write("ann", "who".pad_end(256) + ending) == "ann: 0 coins, at A1 front\n"
    for line in ["who".pad_end(257), " ".repeat(257), "who".pad_end(4096)] {
      expect write("ann", line + ending) == line_ignored
    }

    for (connection, size) in [("ann", 4097), ("nameless", 257)] {
      reply = write_bytes(connection, "bob".pad_end(size) + ending, 1s)
      expect reply.bytes().ends_with("That line is too long. Goodbye.\n") and reply.is_closed()
    }
  })
}

test "a remark that's too long costs its speaker no coins" {
  with_server(() => {
    join(["ann", "bob", "eve"])
    _ = write("ann", "take\nfold H\n")
    wait(5s)
    expect send("ann", "go").contains("You have 37 coins.")
    for name in ["bob", "eve"] { _ = receive(name) }
    expect send("ann", "say {"ж".repeat(127)}") == line_ignored
    for name in ["bob", "eve"] { expect receive(name) == "" }
    expect send("ann", "who").starts_with("ann: 37 coins,")
    expect_heard(trio, "ann", "say {"ж".repeat(126)}", ["ж".repeat(68), "ж".repeat(58)])

    reply = write_bytes("ann", "{"x".repeat(5000)}\n", 1s)
    expect reply.bytes() == "That line is too long. Goodbye.\n" and reply.is_closed()
    expect receive("bob") == "* ann leaves town.\n"
  })
}

test "any line of 257 to 4,096 bytes is ignored whole, however it arrives" (
  start: Text,
  filler: u8,
  extra: u16,
  split_at: u16,
  is_crlf: Bool,
) {
  size = 257 + Int(extra) % (4097 - 257)
  typed = concat([each("", "quit ", "say "), start, List.filled(size, filler), " quit"])
  var line = typed.map(byte => if byte is '\n' | '\r' { u8(32) } else { byte })
  line.remove_range(size - 5, line.size - 5)
  line.extend(if is_crlf { "\r\nwho\n" } else { "\nwho\n" })
  with_server(() => {
    join(["ann", "bob"])
    at = Int(split_at) % size
    expect write_bytes("ann", line[..at], 200ms).bytes() == ""
    expect write_bytes("ann", line[at..], 200ms).bytes()
      == "{line_ignored}ann: 0 coins, at A1 front\nbob: 0 coins, at E7 back\n"
    expect receive("bob") == ""
  })
}

test "a player can be quiet for 30 minutes, counted from what they last typed and not from news" {
  with_server(() => {
    join(["ann", "bob"])
    wait(1m)
    _ = send("bob", "fold h")
    wait(28m + 55s)
    reply = write_bytes("ann", "", 200ms)
    expect reply.bytes().ends_with("the sheet lies flat.\n") and not reply.is_closed()

    wait(5s)
    goodbye = write_bytes("ann", "", 200ms)
    expect goodbye.bytes() == "You have been quiet for too long. Goodbye.\n" and goodbye.is_closed()
    wait(5s)
    expect send("bob", "who").ends_with("* ann leaves town.\nbob: 0 coins, at E7 back\n")
  })
}

test "a visitor has a minute to give a name" {
  with_server(() => {
    for connection in ["slow", "silent"] { expect receive(connection) == greeting }
    wait(58s)
    expect send("slow", "ann").starts_with("Welcome, ann.")
    wait(2s)
    reply = write_bytes("silent", "", 200ms)
    expect reply.bytes() == "You have been quiet for too long. Goodbye.\n" and reply.is_closed()
  })
}

test "a web page that posts to the port can't play" {
  with_server(() => {
    reply = write_bytes("browser", "POST / HTTP/1.1\r\nHost: town\r\n\r\nann\n", 1s)
    expect reply.is_closed() and not reply.bytes().contains("Welcome")
  })
}

test "a shutdown says goodbye, and doesn't wait for an idle player" {
  with_server(() => {
    join(["ann"])
    since = checkpoint()
    send_sigterm()
    expect since.exit_codes() == [0]
    expect receive("ann") == "The town is closing. Goodbye.\n"
  })
}
