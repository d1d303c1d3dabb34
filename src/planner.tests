import ./lobby { Crowd }

fn Crowd.begin_search(edit self, name: Str) -> Question {
  @tick()
  question_from(edit @state, edit @tx, name, @now()) else panic("nothing was asked")
}

// Returns what the player is told of their plan.
fn Crowd.end_search(edit self, name: Str, question: Question) -> Text {
  @tick()
  _ = @read_text(name)
  give_advice(edit @state, edit @tx, name, question, plans.advise(question), @now())
  @read_text(name)
}

test "a plan changes nothing and joins no queue, and nobody else hears of it" {
  var crowd = Crowd()
  crowd.types("bob", each("fold H", "look"))
  crowd.types("ann", "take")
  _ = crowd.read_text("bob")
  before = copy crowd.state.game
  crowd.types("ann", "plan")
  question = crowd.begin_search("ann")
  expect crowd.end_search("ann", question).starts_with("To the mill: 37 steps now.")
  expect crowd.state.game.folds == before.folds and crowd.state.game.turns.queue == []
  expect crowd.read_text("bob") == ""
}

test "players are given plans in rotation, and each their own in order" {
  var crowd = Crowd(), answers = List<Text>()
  for place in ["f7", "g7", "g8"] { crowd.types("bob", "plan {place}") }
  crowd.types("cy", "plan g1")
  while crowd.state.plan_requests.rotate() is some(name) {
    question = crowd.begin_search(name)
    answers.push("{name} {crowd.end_search(name, question)[..5]}")
  }

  expect answers == ["bob To F7", "cy To G1", "bob To G7", "bob To G8"]
}

test "a plan that went out of date during its search isn't given, and is searched for again" {
  var crowd = Crowd()
  crowd.types("bob", "fold 5")  // It lands at 5s, and holds another fold until 75s.
  (asked_at, meanwhile) = each<(Duration, (Str, Str)?)>(
    (4950ms, none),
    (74_950ms, none),
    (10s, some(("bob", "fold 2"))),
    (10s, some(("bob", "unfold"))),
    (10s, some(("cy", "n"))),
  )
  crowd.elapsed = asked_at
  crowd.types("cy", "plan mill")
  question = crowd.begin_search("cy")
  if meanwhile is some((who, line)) { crowd.types(who, line) }
  crowd.elapsed += 100ms
  expect crowd.end_search("cy", question) == ""

  again = crowd.begin_search("cy")
  crowd.elapsed += 100ms
  expect crowd.end_search("cy", again).starts_with("To the mill:")
  expect crowd.state.plan_requests.rotate() is none
}

test "nobody can put off another's plan by taking parcels or joining the queue" {
  var crowd = Crowd()
  crowd.types("bob", "fold 5")
  crowd.types("cy", "plan wharf")
  question = crowd.begin_search("cy")
  for line in ["take", "fold 2", "e"] { crowd.types("bob", line) }
  expect crowd.end_search("cy", question).ends_with("ask again in your turn.\n")
}

test "a player's plans leave with them, and aren't given to the next to take their name" {
  var crowd = Crowd()
  for _ in 0..2 { crowd.types("bob", "plan forge") }
  question = crowd.begin_search("bob")
  crowd.leave("bob")
  give_advice(edit crowd.state, edit crowd.tx, "bob", question, plans.advise(question), crowd.now())
  expect crowd.state.plan_requests.rotate() is none

  crowd.types("bob", each("look", "plan school"))
  expect crowd.end_search("bob", question) == ""
}
