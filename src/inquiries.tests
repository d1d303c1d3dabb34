import ./commands { Fold }
import ./grid { Spot }
import ./helpers
import ./sessions { Session, session_of }
import ./umpires { Deed, Name, Umpire }
import ./views

const ask_again = "Others are waiting to fold, so ask again in your turn."
const your_turn_now = "It's your turn now. Others are waiting, and may fold before you finish."

// Asks for a plan, and returns just its answer, which is found as the planner finds it.
fn Session.plan(edit self, name: Str, place: Str = "") -> List<Text> {
  @tick(0s)
  _ = @read_lines(name)
  :plan(target) = commands.parse("plan {place}") else panic("not a place")
  answer = match inquire(@game, name, target, @now()) {
    :question(question) => views.plan(@game, name, question.errand.to, plans.advise(question))
    :refused(reason) => reason
  }

  answer.lines().map(line => Text(line))
}

// Ann stands at the mill with its parcel, and her own fold has buried its door.
fn session_at_buried_mill() -> Session {
  var session = session_of(["ann", "bob", "cy"])
  for line in ["take", "fold L", "go"] { _ = session.send("ann", line) }
  session.wait(40)
  session
}

// Ann does just what a line of her plan says, while time passes in ticks as it does on the server.
fn Session.follow(edit self, line: Str, place: Str, goal: Spot) {
  words = line.words().list()
  deadline = @elapsed + 1s * (words[1].to_int() else panic("the line gives no time"))
  for move in words[3..].join(" ").trim_suffix(".").split_text(", ") {
    _ = @read_lines("ann")
    if move.starts_with("go") {
      expect @send("ann", "go {place}")[0].ends_with(": {move[4..move.size - 1]}.")
    } else {
      if move != "wait" { expect @send("ann", move)[0].starts_with("* ann ") }
      before = copy @game.folds.paper
      while @game.folds.paper == before { @tick(100ms) }
    }
  }

  while @elapsed < deadline { @tick(100ms) }
  expect @game.spot_of("ann") == goal
}

test "a plan is refused as go is" {
  var session = session_of(["ann"])
  expect session.plan("ann") == ["You have no parcel. Type jobs to find one."]
  expect session.plan("ann", each("bakery", "a1")) == ["You are there already."]
  expect session.plan("ann", "B2") == ["There's no street there."]
}

test "a plan names its place, and a short trip is just a walk" {
  var session = session_of(["ann"])
  expect session.plan("ann", "c1")
    == ["To C1 on the front: 2 steps now.", "Fastest, 2 seconds: go (2 steps)."]
  expect session.plan("ann", each("mill", "p1", "p1 front"))[0] == "To the mill: 37 steps now."
}

test "a plan finds the fold that delivers a parcel, and nobody else sees it" {
  var session = session_of(["ann", "bob"])
  _ = session.send("ann", "take")
  before = copy session.game.folds
  expect session.plan("ann")
    == ["To the mill: 37 steps now.", "Fastest, 6 seconds: fold H, go (1 step)."]
  expect session.read_lines("bob") == [] and session.game.folds == before
  _ = session.send("ann", "fold H")
  session.wait(5)
  expect session.send("ann", "go").has("You have 37 coins.")
}

test "a plan finds the two folds that lead to the other side" {
  var session = session_of(["ann"])
  expect session.plan("ann", "glasshouse")
    == ["To the glasshouse: no way now.", "Fastest, 12 seconds: fold 1 away, fold 5, go (2 steps)."]
  for line in ["fold 1 away", "fold 5"] {
    _ = session.send("ann", line)
    session.wait(5)
  }

  _ = session.send("ann", "go glasshouse")
  session.wait(2)
  expect session.game.spot_of("ann") == helpers.back("A10")
}

test "a plan that would bury where another is bound comes with a kinder one" {
  var session = session_of(["ann", "bob", "cy"])
  fastest: List<Text> = [
    "To the theatre: 44 steps now.",
    "Fastest, 11 seconds: fold E, go (6 steps).",
  ]
  expect session.plan("ann", "theatre") == fastest
  _ = session.send("cy", "take")
  expect session.plan("ann", "theatre")
    == fastest + [
      "It would bury where others are bound: the inn.",
      "Kindest, 16 seconds: fold 5 away, fold E, go (6 steps).",
    ]
  expect session.plan("ann", "chapel").last() == "Kindest, 12 seconds: go (12 steps)."
}

test "a player's own parcel doesn't count as another's" {
  var session = session_of(["ann", "bob", "cy"])
  for line in ["take", "go bakery"] { _ = session.send("cy", line) }
  session.wait(12)
  expect session.plan("cy", "theatre")[1..] == ["Fastest, 11 seconds: fold E, go (6 steps)."]
}

test "a plan can wait for the fold that has been called, and asking doesn't join the queue" {
  var session = session_of(["ann"])
  (fold, way) = each(
    ("fold H", "Fastest, 6 seconds: wait, go (1 step)."),
    ("fold 5", "Fastest, 26 seconds: wait, go (21 steps)."),
  )
  for line in ["take", fold] { _ = session.send("ann", line) }
  session.elapsed += each(0ms, 500ms)
  expect session.plan("ann") == ["To the mill: 37 steps now.", way]
  expect session.send("ann", "pass") == ["You aren't in the queue."]
}

test "a plan uncovers a door only to deliver there, and says if others are waiting to fold" {
  var session = session_of(["ann", "bob"])
  _ = session.send("ann", "fold N")
  queued = each(none, some("ann"), some("bob"))
  if queued is some(name) { _ = session.send(name, "fold 5") }
  session.wait(5)
  session.elapsed += each(0ms, 500ms)
  ending: List<Text> = if queued == "bob" { [ask_again] } else { [] }
  expect session.plan("ann", "mill")[1..] == ["Fastest, 14 seconds: fold F, go (9 steps)."] + ending
  _ = session.send("ann", "take")
  expect session.plan("ann", each("", "mill", "p1"))[1..]
    == ["Fastest, 21 seconds: unfold, fold H, go (1 step)."] + ending
  expect session.plan("ann", "c1")[1..] == ["Fastest, 2 seconds: go (2 steps)."]
  if queued == "bob" {
    expect session.send("ann", "fold 5")[0].starts_with("It's bob's turn")
  }
}

test "in a player's own turn, a plan doesn't tell them to wait for it" {
  var session = session_of(["ann", "bob", "eve"])
  _ = session.send("eve", "fold 5")
  for name in ["ann", "bob"] { _ = session.send(name, "fold H") }

  // She's first, but it's not her turn.
  expect session.plan("ann", "glasshouse").last() == ask_again
  session.wait(5)
  expect session.turn_news("ann") == [sessions.your_turn]
  expect session.plan("ann", "glasshouse")[2..] == [your_turn_now]
  expect session.plan("ann", "inn").size == 2
  expect session.plan("bob", "school").last() == ask_again
  _ = session.send("bob", "pass")
  expect session.plan("ann", "glasshouse").size == 2
}

test "a plan that only unfolds says if others are waiting, as one with a fold does" {
  var session = session_at_buried_mill()
  (first, second, ending) = each(("ann", "bob", your_turn_now), ("bob", "ann", ask_again))
  for name in ["cy", first, second] { _ = session.send(name, "fold 9") }
  session.wait(5)
  expect session.plan("ann")[1..] == ["Fastest, 20 seconds: unfold, unfold.", ending]
}

test "whoever is waiting, what a plan says about turns agrees with what a fold would be told" (
  deeds: List<Deed>,
  callers: List<Name>,
  is_waiting: Bool,
) {
  var umpire = Umpire { session: session_at_buried_mill() }
  for who in Name.all { _ = umpire.session.read_lines(who.name) }
  for deed in deeds.first_items(4) { umpire.watch(deed) }
  for who in callers.first_items(4) { umpire.watch(:fold(who, :five)) }
  if not is_waiting { umpire.watch(:wait(5)) }

  answer = umpire.session.plan("ann", each("mill", "o1"))
  moves_sheet = answer.any(line => line.contains(" seconds: ") and line.contains("fold"))
  is_her_turn = umpire.session.send("bob", "fold 5").last()?.starts_with("It's ann's turn") == true
  expected: List<Text> = if moves_sheet and umpire.waiting.any(name => name != "ann") {
    [if is_her_turn { your_turn_now } else { ask_again }]
  } else {
    []
  }

  expect answer.filter(line => line.contains("turn")) == expected
}

test "a plan uses a crease that's about to open, while it lasts" {
  var session = session_of(["ann"])
  for line in ["take", "fold H"] { _ = session.send("ann", line) }
  session.wait(5)
  _ = session.send("ann", "unfold")
  expect session.plan("ann") == ["To the mill: 1 step now.", "Fastest, 1 second: go (1 step)."]
}

test "a courier at their own buried destination is told how to uncover it" {
  var session = session_of(["ann"])
  for line in ["take", "fold L", "go"] { _ = session.send("ann", line) }
  (seconds, way) = each((60, "Fastest, 5 seconds: unfold."), (92, "Fastest, 3 seconds: wait."))
  session.wait(seconds)
  expect session.plan("ann") == ["To the mill: 0 steps now.", way]
}

test "a player who follows a plan is refused nothing, and arrives and delivers in its time" (
  earlier: List<(Fold, u8, Bool)>,
  to: streets.Address?,
  is_kind: Bool,
) {
  var session = session_of(["ann", "bob", "cy", "di"])
  for name in ["ann", "bob", "cy", "di"] { _ = session.send(name, "take") }
  for (called, half_seconds, unfolds) in earlier.first_items(5) {
    _ = session.send("bob", "fold {helpers.typed(called)}")
    session.elapsed += 500ms * Int(half_seconds)
    if unfolds { _ = session.send("bob", "unfold") }
    _ = session.send("bob", "pass")
  }

  if to == :bakery { return }  // She's there already.
  place = to?.name else ""
  goal = to else streets.Address.mill
  answer = session.plan("ann", place)
  session.follow(if is_kind { answer[answer.size - 1] } else { answer[1] }, place, goal.door())
  if goal == :mill { expect session.game.couriers["ann"].coins == 37 }
}
