import ./helpers
import ./inquiries
import ./plans
import ./sessions { Session, session_of }
import ./streets

test "newcomers take turns on the two sides, each at a door of their own" {
  var session = session_of(["ann", "bob", "cy"])
  expect session.send("ann", "who")
    == ["ann: 0 coins, at A1 front", "bob: 0 coins, at E7 back", "cy: 0 coins, at G3 front"]
}

test "the first step is taken at once, and the rest wait their turn" {
  var session = session_of(["ann"])
  expect session.send("ann", "e") == ["You walk east to B1 on the front."]
  for line in ["e", "e", "s"] { expect session.send("ann", line) == [] }
  session.wait(5)
  expect session.read_lines("ann")
    == ["You walk east to C1 on the front.", "No street leads east from C1."]
}

test "a courier can be stopped on the way" {
  var session = session_of(["ann"])
  expect session.send("ann", "go a3") == ["You set out for A3 on the front: 6 steps."]
  session.wait(2)
  expect session.send("ann", "stop") == ["You stop at C2 on the front."]
  session.wait(9)
  expect session.read_lines("ann") == []
}

test "a square with no side is on the courier's own" {
  var session = session_of(["ann", "bob"])
  expect session.send("bob", "go g7")[0] == "You set out for G7 on the back: 2 steps."
}

test "each of the three views has its command" {
  var session = session_of(["ann"])
  expect session.send("ann", each("look", "l", "layer"))[0] == "   YOUR LAYER"
  expect session.send("ann", "stack")[0] == "The stack here has 1 layer. From the top:"
  expect session.send("ann", each("sheet", "map"))[0].words().list() == ["FRONT", "BACK"]
}

test "nobody gets through the paper, or across a fold that isn't there" {
  var session = session_of(["ann"])
  expect session.send("ann", "cross") == ["No street touches yours at A1."]
  expect session.send("ann", each("go forge", "go a1 back"))[0].starts_with("No street leads there")
}

test "everyone is warned of a fold, and it moves nobody" {
  var session = session_of(["ann", "bob"])
  before = session.send("ann", "who")
  warning = "* ann calls a fold along H|I. It lands in 5 seconds."
  expect session.send("ann", "fold h") == [warning]
  expect session.send("ann", "cross") == ["No street touches yours at A1."]
  session.wait(4)
  expect session.read_lines("bob") == [warning]
  session.wait(1)
  expect session.read_lines("bob") == ["* The sheet folds along H|I."]
  expect session.read_lines("ann")
    == ["* The sheet folds along H|I.", "You can cross to P1 on the front, outside the mill."]
  expect session.send("ann", "who") == before
}

test "a courier who has crossed stays there when the crease relaxes" {
  var session = session_of(["ann"])
  _ = session.send("ann", "fold h")
  session.wait(5)
  expect session.send("ann", "cross").last()
    == "You step across the fold to P1 on the front, outside the mill."
  session.wait(90)
  expect session.send("ann", "cross") == [
    "* The crease at H|I is slackening, and will open in a few seconds.",
    "* The crease at H|I opens, and the sheet lies flat.",
    "No street touches yours at P1.",
  ]
}

test "a step that's due just as its crease opens finds no crossing" {
  var session = session_of(["ann"])
  _ = session.send("ann", "fold h")
  session.wait(94)
  for line in ["cross", "cross"] { _ = session.send("ann", line) }
  session.wait(1)
  expect session.read_lines("ann")
    == ["* The crease at H|I opens, and the sheet lies flat.", "No street touches yours at P1."]
}

test "a command meets the sheet as it lies by then, even if no tick has come since" {
  var session = session_of(["ann"])
  _ = session.send("ann", "fold h")
  session.elapsed += 5s
  expect session.send("ann", "fold 5").last()
    == "* ann calls a fold along 5|6. It lands in 5 seconds."
}

test "a fold closes over the caller's head even when an earlier one has turned them over" {
  var session = session_of(["ann"])
  _ = session.send("ann", "fold d away")
  session.wait(5)
  (line, facing) = each(("fold 5", some(helpers.front("A10"))), ("fold 5 away", none))
  _ = session.send("ann", line)
  session.wait(5)
  expect session.game.folds.paper.against(helpers.front("A1")) == facing
}

test "a fold closes on the caller's own side, unless it's away from them" {
  var session = session_of(["ann", "bob"])
  (caller, line, closed_side) = each(
    ("ann", "fold h", grid.Side.front),
    ("ann", "fold h away", grid.Side.back),
    ("bob", "fold h", grid.Side.back),
    ("bob", "fold h away", grid.Side.front),
  )
  _ = session.send(caller, line)
  session.wait(5)
  expect session.game.folds.paper.against(Spot { square: helpers.at("A1"), side: closed_side })
    is not none
}

test "a fold along a crease or the paper's edge goes by the name of a line that it bends" {
  var session = session_of(["ann"])
  (first, second, third, bent) =
    each(("d away", "k", "p", "B|C"), ("9", "2", "10", "8|9"), ("b", "d", "b", "F|G"))
  for line in [first, second] {
    _ = session.send("ann", "fold {line}")
    session.wait(5)
  }

  expect session.send("ann", "fold {third}").last()
    == "* ann calls a fold along {bent}. It lands in 5 seconds."
  session.wait(5)
  expect session.game.folds.paper.is_creased(helpers.line(bent))
  session.wait(30)
  expect session.read_lines("ann").has("* The crease at {bent} opens.")
  expect not session.game.folds.paper.is_creased(helpers.line(bent))
}

test "anyone can open a crease early, after a warning" {
  var session = session_of(["ann", "bob"])
  expect session.send("bob", "unfold") == ["The sheet is flat already."]
  _ = session.send("ann", "fold h")
  session.wait(25)
  warning = "* bob tugs at the crease at H|I. It opens in 5 seconds."
  expect session.send("bob", "unfold").last() == warning
  expect session.read_lines("ann").last() == warning
  session.wait(5)
  expect session.read_lines("bob") == ["* The crease at H|I opens, and the sheet lies flat."]
}

test "the two folds in help sides take a courier from either side to any door on the other" {
  var session = session_of(["ann", "bob"])
  goal = each(streets.Address.all)
  name = if goal.side is :back { "ann" } else { "bob" }
  expect session.send(name, "help sides").join(" ").contains("type fold D")
  _ = session.send(name, "go g3")
  session.wait(45)
  for line in ["fold d", "fold k"] {
    _ = session.send(name, line)
    session.wait(5)
  }

  _ = session.send(name, "go {goal}")
  session.wait(55)
  expect session.game.spot_of(name) == goal.door()
}

test "every command in the help is understood" {
  lines = help.page(:commands).lines()
  for line in lines[..lines.size - 1] {
    word = line.cut(' ').0
    expect commands.parse(if word == "fold" { "fold h" } else { word }) is not none
  }
}

test "a parcel is delivered across a fold" {
  var session = session_of(["zoe", "bob"])
  expect session.send("zoe", each("go", "drop")) == ["You have no parcel. Type jobs to find one."]
  expect session.send("zoe", "take") == ["You take parcel 1, for the mill (P1 front), 37 coins."]
  expect session.send("zoe", "take") == ["You can carry only one parcel. Deliver it, or type drop."]
  _ = session.send("zoe", "fold h")
  session.wait(5)
  expect session.send("zoe", "go")[2..] == [
    "You set out for P1 on the front, outside the mill: 1 step.",
    "You step across the fold, and arrive at P1 on the front, outside the mill.",
    "* zoe delivers a parcel to the mill, for 37 coins.",
    "You have 37 coins.",
    "Parcel 4 is here, for the glasshouse (A10 back), 50 coins.",
  ]
  expect session.send("zoe", "who") == ["zoe: 37 coins, at P1 front", "bob: 0 coins, at E7 back"]
}

test "one player's shortcut buries another's destination, until the crease relaxes" {
  var session = session_of(["ann", "bob"])
  for line in ["take", "go"] { _ = session.send("ann", line) }
  expect session.send("bob", "fold l away").size == 1
  session.wait(60)
  expect session.read_lines("ann").filter(line => not line.contains("cross")) == [
    "* bob calls a fold along L|M. It lands in 5 seconds.",
    "It will bury your destination, the mill!",
    "* The sheet folds along L|M.",
    "Your destination, the mill, is buried.",
    "You arrive at P1 on the front, outside the mill.",
    "The door is buried, and can't open. Wait here, or type unfold.",
  ]
  session.wait(35)
  expect session.read_lines("ann")[1..4] == [
    "* The crease at L|M opens, and the sheet lies flat.",
    "Your destination, the mill, is open again.",
    "* ann delivers a parcel to the mill, for 37 coins.",
  ]
}

test "a courier whose door opens just as their next step is due delivers before they go" {
  var session = session_of(["ann"])
  for line in ["take", "fold l", "go"] { _ = session.send("ann", line) }
  session.wait(93)
  for line in ["w", "e", "w"] { _ = session.send("ann", line) }
  session.wait(2)
  expect session.read_lines("ann").has("Your destination, the mill, is open again.")
  expect session.send("ann", "who") == ["ann: 37 coins, at O1 front"]
}

test "a destination that's buried already isn't warned of again, and stays so under a last crease" {
  var session = session_of(["ann"])
  for line in ["take", "fold l"] { _ = session.send("ann", line) }
  session.wait(5)
  expect session.send("ann", "look").has("Your destination, the mill, is buried.")
  expect session.send("ann", "fold 9") == ["* ann calls a fold along 9|10. It lands in 5 seconds."]
  session.wait(65)
  expect session.read_lines("ann").last() == "* The crease at 9|10 opens."
}

test "a player who folds and unfolds over and over can't keep another from folding" {
  var session = session_of(["ann", "bob"]), heard = List<Text>()
  for _ in 0..110 {
    for line in ["fold A", "unfold"] { _ = session.send("bob", line) }
    heard += session.send("ann", "fold 5")
    session.wait(1)
  }

  callers = heard.filter(line => line.contains("calls a fold")).map(line => Text(line[2..5]))
  expect callers == ["bob", "ann", "bob", "ann", "bob", "ann", "bob", "ann"]
}

// With only three players and three lines, they often get in each other's way.
type Name = ann | bob | cy
type Along = a | h | five
type Move = fold(Name, Along) | unfold(Name) | pass(Name) | come_back(Name) | wait(seconds: u8)

// Watches a session for unfairness, keeping its own queue from what the players are told.
type Umpire {
  session: Session,
  waiting: List<Text> = [],  // those who had to wait and are still owed a turn, oldest first
  first_since: Duration = 0s,
}

fn Umpire.strike_off(edit self, name: Str) {
  if @waiting.first() == name { @first_since = @session.elapsed }
  @waiting.retain(other => other != name)
}

fn Umpire.expect_place(edit self, name: Str, answer: Str) {
  if @waiting.is_empty() { @first_since = @session.elapsed }
  @waiting.push_unique(name)
  place = @waiting.find(name) else panic("they're waiting")
  expect answer.ends_with(" You are number {place + 1} in the queue.")
}

fn Umpire.watch_fold(edit self, name: Str, along: Along) {
  answer = @session.send(name, if along is :five { "fold 5" } else { "fold {along}" })[0]
  if answer.starts_with("* {name} calls a fold") {
    expect @waiting.is_empty() or @waiting[0] == name
    @strike_off(name)
  } else if not answer.contains("along the edge") {
    @expect_place(name, answer)
  }
}

fn Umpire.watch_unfold(edit self, name: Str) {
  turn = @session.game.turns.player()
  answer = @session.send(name, "unfold")[0]
  if turn is some(player) and player != name and not @session.game.folds.paper.is_flat() {
    expect answer.starts_with("It's {player}'s turn to fold.")
    @expect_place(name, answer)
  } else {
    expect not answer.contains("queue")
  }
}

fn Umpire.listen(edit self) {
  for who in Name.all {
    if @session.read_lines(who.name).has("Your turn to fold has passed.") { @strike_off(who.name) }
  }

  // At worst a fold has to land, its crease has to open, and the turn has to run out.
  expect @waiting.is_empty() or @session.elapsed - @first_since < 5s + 90s + 10s
}

fn Umpire.watch(edit self, move: Move) {
  match move {
    :fold(who, along) => @watch_fold(who.name, along)
    :unfold(who) => @watch_unfold(who.name)
    :pass(who) => {
      has_left = @session.send(who.name, "pass")[0] == "You leave the queue."
      expect has_left == @waiting.has(who.name)
      @strike_off(who.name)
    }
    :come_back(who) => {
      @session.leave(who.name)
      @strike_off(who.name)
      _ = @session.join(who.name)
    }
    :wait(seconds) => for _ in 0..Int(seconds) % 16 {
      @session.wait(1)
      @listen()
    }
  }

  @listen()
}

test "whatever players keep doing, nobody folds ahead of one who is waiting, or stays first for good" (
  moves: List<Move>,
) {
  var umpire = Umpire { session: session_of(["ann", "bob", "cy"]) }
  while umpire.session.elapsed < 4m {
    for move in moves.first_items(12) + [:wait(1)] { umpire.watch(move) }
  }
}

const your_turn = "It's your turn to fold, for 10 seconds."
const turn_has_passed = "Your turn to fold has passed."
const fold_is_coming = "A fold has been called already. Wait for it to land."
const too_slack = "The last crease is about to open, and won't hold another fold."
const along_the_edge = "That line lies along the edge of the sheet, so there's nothing to fold."

// What the player has been told about their own turn since they last read.
fn Session.turn_news(edit self, name: Str) -> List<Text> {
  @read_lines(name).filter(line => line.contains("our turn"))
}

// Ann's fold H has just landed, it's Bob's turn, and Ann is next.
fn session_in_bobs_turn() -> Session {
  var session = session_of(["ann", "bob"])
  _ = session.send("ann", "fold H")
  expect session.send("bob", "fold 5").last() == "{fold_is_coming} You are number 1 in the queue."
  expect session.send("ann", "fold D") == ["{fold_is_coming} You are number 2 in the queue."]
  expect session.send("bob", "fold 5") == ["{fold_is_coming} You are number 1 in the queue."]
  session.wait(5)
  expect session.read_lines("bob") == ["* The sheet folds along H|I.", your_turn]
  expect session.turn_news("ann") == []
  session
}

test "players fold in the order in which they were first refused" {
  var session = session_in_bobs_turn()
  expect session.send("ann", "fold D")
    == ["It's bob's turn to fold. You are number 2 in the queue."]
  expect session.send("bob", "fold 5") == ["* bob calls a fold along 5|6. It lands in 5 seconds."]
  session.wait(4)
  expect session.turn_news("ann") == []
  session.wait(1)
  expect session.turn_news("ann") == [your_turn] and session.turn_news("bob") == []
}

test "a turn that isn't used passes after ten seconds, and its player has to queue again" {
  var session = session_in_bobs_turn()
  session.wait(9)
  expect session.read_lines("bob") == [] and session.read_lines("ann") == []
  session.wait(1)
  expect session.read_lines("bob") == [turn_has_passed] and session.read_lines("ann") == [your_turn]
  expect session.send("bob", "fold 5")
    == ["It's ann's turn to fold. You are number 2 in the queue."]
}

test "a player whose turn is cut short by their own unfold stays first, and gets a fresh one" {
  var session = session_in_bobs_turn()
  session.wait(1)
  _ = session.send("bob", "unfold")
  expect session.send("bob", "fold 5").last() == "{too_slack} You are number 1 in the queue."
  session.wait(13)
  expect session.turn_news("bob") == []
  session.wait(1)
  expect session.read_lines("bob")
    == ["* The crease at H|I opens, and the sheet lies flat.", your_turn]
  session.wait(9)
  expect session.turn_news("bob") == [] and session.turn_news("ann") == []
  session.wait(1)
  expect session.turn_news("bob") == [turn_has_passed]
}

test "another player's unfold can't spoil a turn, and joins the queue" {
  var session = session_of(["ann", "bob", "eve"])
  _ = session.send("ann", "fold 1 away")
  expect session.send("ann", "fold 5") == ["{fold_is_coming} You are number 1 in the queue."]
  session.wait(5)
  expect session.turn_news("ann") == [your_turn]
  for name in ["bob", "eve"] { _ = session.read_lines(name) }
  for _ in 0..2 {
    expect session.send("eve", "unfold")
      == ["It's ann's turn to fold. You are number 2 in the queue."]
  }

  expect session.read_lines("bob") == []
  expect session.send("ann", "fold 5") == ["* ann calls a fold along 5|6. It lands in 5 seconds."]
  session.wait(5)
  expect session.turn_news("eve") == [your_turn]
  expect session.send("eve", "unfold")
    == ["* eve tugs at the crease at 5|6. It opens in 15 seconds."]
  expect session.send("ann", "go glasshouse")
    .has("You set out for A10 on the back, outside the glasshouse: 2 steps.")
  session.wait(2)
  expect session.game.spot_of("ann") == helpers.back("A10")
}

test "an unfold during a warning gets no place, and needs none once the fold has landed" {
  var session = session_of(["ann", "bob", "eve"])
  _ = session.send("ann", "fold H")
  expect session.send("bob", "unfold").last() == fold_is_coming
  session.wait(5)
  expect session.game.turns.queue == []
  expect session.send("bob", "unfold").last()
    == "* bob tugs at the crease at H|I. It opens in 15 seconds."
}

test "anyone may unfold while the queue waits for a crease, and a flat sheet queues nobody" {
  var session = session_of(["ann", "bob", "eve"])
  _ = session.send("ann", "fold H")
  session.wait(80)
  expect session.send("bob", "fold 5").last() == "{too_slack} You are number 1 in the queue."
  expect session.send("eve", "unfold").last()
    == "* eve tugs at the crease at H|I. It opens in 5 seconds."
  session.wait(5)
  expect session.turn_news("bob") == [your_turn]
  expect session.send("eve", "unfold").last() == "The sheet is flat already."
  expect session.game.turns.queue == ["bob"]
}

test "a fold along the edge neither ends a turn nor lengthens it" {
  var session = session_in_bobs_turn()
  session.wait(9)
  expect session.send("bob", "fold H") == [along_the_edge]
  if each(true, false) {
    expect session.send("bob", "fold 5") == ["* bob calls a fold along 5|6. It lands in 5 seconds."]
  } else {
    session.wait(1)
    expect session.read_lines("bob") == [turn_has_passed]
  }
}

test "in another's turn, even a fold along the edge joins the queue" {
  var session = session_of(["ann", "bob"])
  for name in ["ann", "bob"] { _ = session.send(name, "fold H") }
  session.wait(5)
  expect session.send("ann", "fold H").last()
    == "It's bob's turn to fold. You are number 2 in the queue."
}

test "an unfold that the sheet refuses, a try, and a fold along the edge don't join the queue" {
  var session = session_of(["ann", "bob"])
  expect session.send("ann", "fold P") == [along_the_edge]
  _ = session.send("ann", "fold H")
  expect session.send("ann", "unfold") == [fold_is_coming]
  expect session.send("ann", "try H") == [along_the_edge]
  session.wait(5)
  _ = session.send("ann", "unfold")
  expect session.send("ann", "fold H") == [along_the_edge]
  expect session.send("bob", "fold 5").last() == "{too_slack} You are number 1 in the queue."
}

test "with nobody in the queue, nobody is told of a turn and anyone folds at once" {
  var session = session_of(["ann", "bob"])
  expect session.send("ann", "pass") == ["You aren't in the queue."]
  expect session.send("ann", "fold H") == ["* ann calls a fold along H|I. It lands in 5 seconds."]
  session.wait(5)
  expect session.turn_news("ann") == [] and session.turn_news("bob") == []
  expect session.send("bob", "fold 5") == ["* bob calls a fold along 5|6. It lands in 5 seconds."]
}

test "one refused fold is enough to get the next, however another folds and unfolds" {
  var session = session_of(["ann", "bob"]), calls = List<Text>()
  asks_at = each(0, 3, 6, 19)
  for second in 0..60 {
    for line in ["fold A", "unfold"] { _ = session.send("bob", line) }
    var heard = session.read_lines("ann")
    if second == asks_at or heard.has(your_turn) { heard += session.send("ann", "fold 5") }
    calls += heard.filter(line => line.contains("calls a fold")).map(line => Text(line[2..5]))
    session.wait(1)
  }

  // From the first second on, Bob is ahead of her, having been refused during his own warning.
  expect calls[..3] == if asks_at == 0 { ["bob", "ann", "bob"] } else { ["bob", "bob", "ann"] }
}

test "a late server skips nobody's turn" {
  var session = session_in_bobs_turn()
  session.elapsed += 40s
  session.wait(1)
  expect session.turn_news("bob") == [turn_has_passed] and session.turn_news("ann") == [your_turn]
  session.wait(9)
  expect session.turn_news("ann") == []
}

test "a turn passes only if the crease would have held a fold to its end, however late the tick" {
  var session = session_of(["ann", "bob"])
  _ = session.send("ann", "fold H")  // It opens at 95s, so the last call on it is at 75s.
  (lands_at, is_cut_short) = each((65s, false), (65s + 1ms, true))
  session.elapsed = lands_at - 5s
  for name in ["ann", "bob"] { _ = session.send(name, "fold 5") }
  session.elapsed = lands_at - 1s
  session.wait(1)
  expect session.turn_news("bob") == [your_turn]

  session.elapsed = each(75s, 200s)
  session.wait(1)
  expect session.turn_news("bob").has(turn_has_passed) == not is_cut_short
  expect session.game.turns.queue.has("bob") == is_cut_short
}

test "a player who passes in their turn hands it on at once" {
  var session = session_in_bobs_turn()
  session.wait(3)
  expect session.send("bob", "pass") == ["You leave the queue."]
  expect session.read_lines("ann") == [your_turn]
  expect session.send("bob", "pass") == ["You aren't in the queue."]
  session.wait(9)
  expect session.turn_news("ann") == [] and session.turn_news("bob") == []
  session.wait(1)
  expect session.turn_news("ann") == [turn_has_passed]
}

test "a player who gives up a later place leaves the turn as it was" {
  var session = session_in_bobs_turn()
  session.wait(3)
  expect session.send("ann", "pass") == ["You leave the queue."]
  session.wait(7)
  expect session.turn_news("bob") == [turn_has_passed] and session.turn_news("ann") == []
}

test "the help leads to a page on turns" {
  var session = session_of(["ann"])
  expect session.send("ann", "help").join(" ").contains("help turns")
  expect session.send("ann", "help turns").join(" ").contains("Type pass")
}

test "the help leads to a page on talk, which gives each limit" {
  var session = session_of(["ann"])
  expect session.send("ann", "help").join(" ").contains("help talk")
  expect session.send("ann", "help talk")
    .join(" ")
    .contains(each("80 columns", "10 lines", "town 40", "12 lines", "256 bytes", "4,096"))
}

const ask_again = "Others are waiting to fold, so ask again in your turn."
const your_turn_now = "It's your turn now. Others are waiting, and may fold before you finish."

// Asks for a plan, and returns just its answer, which is found as the lobby finds it.
fn Session.plan(edit self, name: Str, place: Str = "") -> List<Text> {
  @tick(0s)
  _ = @read_lines(name)
  :plan(target) = commands.parse("plan {place}") else panic("not a place")
  answer = match inquiries.inquire(@game, name, target, @now()) {
    :question(question) => views.plan(@game, name, question.errand.to, plans.advise(question))
    :refused(reason) => reason
  }

  answer.lines().map(line => Text(line))
}

test "a plan is refused as go is" {
  var session = session_of(["ann"])
  expect session.plan("ann") == ["You have no parcel. Type jobs to find one."]
  expect session.plan("ann", each("bakery", "a1")) == ["You are there already."]
  expect session.plan("ann", "B2") == ["There's no street there."]
}

test "a plan names its place, and a short trip is just a walk" {
  var session = session_of(["ann"])
  expect session.plan("ann", "c1")
    == ["To C1 on the front: 2 steps now.", "Fastest, 2 seconds: go (2 steps)."]
  expect session.plan("ann", each("mill", "p1", "p1 front"))[0] == "To the mill: 37 steps now."
}

test "a plan finds the fold that delivers a parcel, and nobody else sees it" {
  var session = session_of(["ann", "bob"])
  _ = session.send("ann", "take")
  before = copy session.game.folds
  expect session.plan("ann")
    == ["To the mill: 37 steps now.", "Fastest, 6 seconds: fold H, go (1 step)."]
  expect session.read_lines("bob") == [] and session.game.folds == before
  _ = session.send("ann", "fold H")
  session.wait(5)
  expect session.send("ann", "go").has("You have 37 coins.")
}

test "a plan finds the two folds that lead to the other side" {
  var session = session_of(["ann"])
  expect session.plan("ann", "glasshouse")
    == ["To the glasshouse: no way now.", "Fastest, 12 seconds: fold 1 away, fold 5, go (2 steps)."]
  for line in ["fold 1 away", "fold 5"] {
    _ = session.send("ann", line)
    session.wait(5)
  }

  _ = session.send("ann", "go glasshouse")
  session.wait(2)
  expect session.game.spot_of("ann") == helpers.back("A10")
}

test "a plan that would bury where another is bound comes with a kinder one" {
  var session = session_of(["ann", "bob", "cy"])
  fastest: List<Text> = [
    "To the theatre: 44 steps now.",
    "Fastest, 11 seconds: fold E, go (6 steps).",
  ]
  expect session.plan("ann", "theatre") == fastest
  _ = session.send("cy", "take")
  expect session.plan("ann", "theatre")
    == fastest + [
      "It would bury where others are bound: the inn.",
      "Kindest, 16 seconds: fold 5 away, fold E, go (6 steps).",
    ]
  expect session.plan("ann", "chapel").last() == "Kindest, 12 seconds: go (12 steps)."
}

test "a player's own parcel doesn't count as another's" {
  var session = session_of(["ann", "bob", "cy"])
  for line in ["take", "go bakery"] { _ = session.send("cy", line) }
  session.wait(12)
  expect session.plan("cy", "theatre")[1..] == ["Fastest, 11 seconds: fold E, go (6 steps)."]
}

test "a plan can wait for the fold that has been called, and asking doesn't join the queue" {
  var session = session_of(["ann"])
  (fold, way) = each(
    ("fold H", "Fastest, 6 seconds: wait, go (1 step)."),
    ("fold 5", "Fastest, 26 seconds: wait, go (21 steps)."),
  )
  for line in ["take", fold] { _ = session.send("ann", line) }
  session.elapsed += each(0ms, 500ms)
  expect session.plan("ann") == ["To the mill: 37 steps now.", way]
  expect session.send("ann", "pass") == ["You aren't in the queue."]
}

test "a plan uncovers a door only to deliver there, and says if others are waiting to fold" {
  var session = session_of(["ann", "bob"])
  _ = session.send("ann", "fold N")
  queued = each(none, some("ann"), some("bob"))
  if queued is some(name) { _ = session.send(name, "fold 5") }
  session.wait(5)
  session.elapsed += each(0ms, 500ms)
  ending: List<Text> = if queued == "bob" { [ask_again] } else { [] }
  expect session.plan("ann", "mill")[1..] == ["Fastest, 14 seconds: fold F, go (9 steps)."] + ending
  _ = session.send("ann", "take")
  expect session.plan("ann", each("", "mill", "p1"))[1..]
    == ["Fastest, 21 seconds: unfold, fold H, go (1 step)."] + ending
  expect session.plan("ann", "c1")[1..] == ["Fastest, 2 seconds: go (2 steps)."]
  if queued == "bob" {
    expect session.send("ann", "fold 5")[0].starts_with("It's bob's turn")
  }
}

test "in a player's own turn, a plan doesn't tell them to wait for it" {
  var session = session_of(["ann", "bob", "eve"])
  _ = session.send("eve", "fold 5")
  for name in ["ann", "bob"] { _ = session.send(name, "fold H") }

  // She's first, but it's not her turn.
  expect session.plan("ann", "glasshouse").last() == ask_again
  session.wait(5)
  expect session.turn_news("ann") == [your_turn]
  expect session.plan("ann", "glasshouse")[2..] == [your_turn_now]
  expect session.plan("ann", "inn").size == 2
  expect session.plan("bob", "school").last() == ask_again
  _ = session.send("bob", "pass")
  expect session.plan("ann", "glasshouse").size == 2
}

// Ann stands at the mill with its parcel, and her own fold has buried its door.
fn session_at_buried_mill() -> Session {
  var session = session_of(["ann", "bob", "cy"])
  for line in ["take", "fold L", "go"] { _ = session.send("ann", line) }
  session.wait(40)
  session
}

test "a plan that only unfolds says if others are waiting, as one with a fold does" {
  var session = session_at_buried_mill()
  (first, second, ending) = each(("ann", "bob", your_turn_now), ("bob", "ann", ask_again))
  for name in ["cy", first, second] { _ = session.send(name, "fold 9") }
  session.wait(5)
  expect session.plan("ann")[1..] == ["Fastest, 20 seconds: unfold, unfold.", ending]
}

test "whoever is waiting, what a plan says about turns agrees with what a fold would be told" (
  moves: List<Move>,
  callers: List<Name>,
  is_waiting: Bool,
) {
  var umpire = Umpire { session: session_at_buried_mill() }
  for who in Name.all { _ = umpire.session.read_lines(who.name) }
  for move in moves.first_items(4) { umpire.watch(move) }
  for who in callers.first_items(4) { umpire.watch(:fold(who, :five)) }
  if not is_waiting { umpire.watch(:wait(5)) }

  answer = umpire.session.plan("ann", each("mill", "o1"))
  moves_sheet = answer.any(line => line.contains(" seconds: ") and line.contains("fold"))
  is_her_turn = umpire.session.send("bob", "fold 5").last()?.starts_with("It's ann's turn") == true
  expected: List<Text> = if moves_sheet and umpire.waiting.any(name => name != "ann") {
    [if is_her_turn { your_turn_now } else { ask_again }]
  } else {
    []
  }

  expect answer.filter(line => line.contains("turn")) == expected
}

test "a plan uses a crease that's about to open, while it lasts" {
  var session = session_of(["ann"])
  for line in ["take", "fold H"] { _ = session.send("ann", line) }
  session.wait(5)
  _ = session.send("ann", "unfold")
  expect session.plan("ann") == ["To the mill: 1 step now.", "Fastest, 1 second: go (1 step)."]
}

test "a courier at their own buried destination is told how to uncover it" {
  var session = session_of(["ann"])
  for line in ["take", "fold L", "go"] { _ = session.send("ann", line) }
  (seconds, way) = each((60, "Fastest, 5 seconds: unfold."), (92, "Fastest, 3 seconds: wait."))
  session.wait(seconds)
  expect session.plan("ann") == ["To the mill: 0 steps now.", way]
}

test "the help says to ask again when a plan goes wrong" {
  var session = session_of(["ann"])
  expect session.send("ann", "help plans")
    .join(" ")
    .contains("ask again if a move is refused or comes too late")
}

test "the welcome, the help and a go that finds no way all point to plan" {
  var session = session_of([])
  expect session.join("ann").last()?.contains("plan") == true
  for line in ["help", "help plans", "help sides", "go forge"] {
    expect session.send("ann", line).join(" ").contains("plan")
  }
}

// Ann does just what a line of her plan says, while time passes in ticks as it does on the server.
fn Session.follow(edit self, line: Str, place: Str, goal: Spot) {
  words = line.words().list()
  deadline = @elapsed + 1s * (words[1].to_int() else panic("the line gives no time"))
  for move in words[3..].join(" ").trim_suffix(".").split_text(", ") {
    _ = @read_lines("ann")
    if move.starts_with("go") {
      expect @send("ann", "go {place}")[0].ends_with(": {move[4..move.size - 1]}.")
    } else {
      if move != "wait" { expect @send("ann", move)[0].starts_with("* ann ") }
      before = copy @game.folds.paper
      while @game.folds.paper == before { @tick(100ms) }
    }
  }

  while @elapsed < deadline { @tick(100ms) }
  expect @game.spot_of("ann") == goal
}

test "a player who follows a plan is refused nothing, and arrives and delivers in its time" (
  earlier: List<(Fold, u8, Bool)>,
  to: streets.Address?,
  is_kind: Bool,
) {
  var session = session_of(["ann", "bob", "cy", "di"])
  for name in ["ann", "bob", "cy", "di"] { _ = session.send(name, "take") }
  for (called, half_seconds, unfolds) in earlier.first_items(5) {
    _ = session.send("bob", "fold {helpers.typed(called)}")
    session.elapsed += 500ms * Int(half_seconds)
    if unfolds { _ = session.send("bob", "unfold") }
    _ = session.send("bob", "pass")
  }

  if to == :bakery { return }  // She's there already.
  place = to?.name else ""
  goal = to else streets.Address.mill
  answer = session.plan("ann", place)
  session.follow(if is_kind { answer[answer.size - 1] } else { answer[1] }, place, goal.door())
  if goal == :mill { expect session.game.couriers["ann"].coins == 37 }
}
