// What `try` shows.
import ./commands { Fold }
import ./helpers { typed }
import ./routes
import ./sessions { Session, session_of }
import ./words

// The two sides of the sheet, out of a view that has them.
fn map_in(view: [Text]) -> List<Text> {
  first = view.find_where(line => line.contains("FRONT")) else panic("the view has no map")
  last = view.find_where(line => line.starts_with("@ you")) else panic("the map has no legend")
  copy view[first..last]
}

// The player tries the fold, and then calls it as soon as a fold can be called. They must get the
// same refusal, or else the same map, and the same distance to any parcel's address.
fn Session.expect_fold_as_tried(edit self, name: Str, fold: Fold) {
  _ = @read_lines(name)
  preview = @send(name, "try {typed(fold)}")
  while not @game.folds.is_ready_for_fold(@now()) { @wait(1) }
  _ = @read_lines(name)
  answer = @send(name, "fold {typed(fold)}")
  if not answer[0].contains("calls a fold") {
    expect preview == answer
    return
  }

  @wait(5)
  expect map_in(preview) == map_in(@send(name, "sheet"))
  goal = @game.parcel_of(name)?.to else return
  route = routes.find(@game.folds.paper, @game.spot_of(name), goal.door())
  expect preview[preview.size - 1].ends_with(", and {words.distance(route?.size)} after that fold.")
}

test "trying a fold shows what it would do, and changes nothing" {
  var session = session_of(["ann", "bob"])
  _ = session.send("ann", "take")
  expect session.send("ann", "try h").last_items(2) == [
    "After that fold, these would be buried: the theatre.",
    "To the mill: 37 steps now, and 1 step after that fold.",
  ]
  expect session.send("ann", "try p")[0].starts_with("That line lies along the edge")
  session.wait(10)
  expect session.game.folds.paper.is_flat() and session.read_lines("bob") == []
}

test "anyone can see what a fold that has been called will do" {
  var session = session_of(["ann", "bob"])
  expect session.send("ann", "try") == ["No fold has been called. Name a line, as in try H."]
  preview = session.send("ann", "try 5 away")
  _ = session.send("bob", "fold 5")
  _ = session.read_lines("ann")
  expect session.send("ann", "try") == preview
}

test "trying a fold while another is waiting shows it made after that one" {
  var session = session_of(["ann", "bob"])
  for line in ["take", "fold 5"] { _ = session.send("ann", line) }
  preview = session.send("ann", "try H")
  expect preview.last_items(2) == [
    "After that fold, these would be buried: the theatre, the dairy, the glasshouse, the school.",
    "To the mill: 37 steps now, and 21 steps after that fold.",
  ]
  expect preview[0] == "Once the fold along 5|6 has landed:"
}

test "a line that the waiting fold will put along the edge can't be tried" {
  var session = session_of(["ann", "bob"])
  _ = session.send("ann", "fold H")
  expect session.send("ann", "try H")
    == ["That line lies along the edge of the sheet, so there's nothing to fold."]
}

test "a fold that's tried past a waiting one goes by how the courier will then face" {
  var session = session_of(["ann"])
  _ = session.send("ann", "fold d away")  // This turns her over.
  command = each("try 5", "try 5 away")
  preview = session.send("ann", command)
  session.wait(5)
  _ = session.read_lines("ann")
  expect preview == ["Once the fold along D|E has landed:"] + session.send("ann", command)
}

test "trying a fold when a crease is about to open shows it made once that has opened" {
  var session = session_of(["ann"])
  for line in ["take", "fold H"] { _ = session.send("ann", line) }
  session.wait(5)
  _ = session.send("ann", "unfold")
  preview = session.send("ann", "try H")
  expect preview[0] == "Once the crease at H|I has opened:"
  expect preview.last() == "To the mill: 1 step now, and 1 step after that fold."
}

test "a try names the last crease that must open, even past a fold that's waiting" {
  var session = session_of(["ann"])
  _ = session.send("ann", "fold D")  // It opens at 95s.

  // The second fold's crease opens 65 seconds after its call, or along with the first.
  (called_at, tried_at, heading, earlier) = each(
    (10, 55, "   FRONT", "D, K"),
    (10, 56, "Once the crease at K|L has opened:", "D"),
    (11, 57, "Once the crease at D|E has opened:", ""),
    (70, 71, "Once the fold along K|L has landed:", "D, K"),
    (71, 72, "Once the crease at D|E has opened:", ""),
  )
  session.wait(called_at)
  _ = session.send("ann", "fold K away")
  session.wait(tried_at - called_at)
  _ = session.read_lines("ann")
  preview = session.send("ann", "try 5")
  expect preview[0].starts_with(heading)
  expect preview.any(line => line.contains("D| E")) == earlier.contains("D")
  expect preview.any(line => line.contains("K| L")) == earlier.contains("K")
}

test "try is right on a pile of folds that were called without a pause" (
  earlier: List<Fold>,
  fold: Fold,
  is_last_waiting: Bool,
) {
  var session = session_of(["ann", "bob"])
  name = each("ann", "bob")
  for called in earlier.first_items(4) {
    session.wait(5)
    _ = session.send("bob", "fold {typed(called)}")
  }

  if not is_last_waiting { session.wait(5) }
  expect session.send(name, "take").any(line => line.starts_with("You take parcel"))
  session.expect_fold_as_tried(name, fold)
}

test "try is right at any time in a crease's life, and after an unfold" (
  earlier: List<(Fold, u8, Bool)>,
  fold: Fold,
) {
  var session = session_of(["ann", "bob"])
  name = each("ann", "bob")
  for (called, seconds, unfolds) in earlier.first_items(4) {
    _ = session.send(name, "fold {typed(called)}")
    session.wait(Int(seconds) % 80)
    if unfolds { _ = session.send(name, "unfold") }
  }

  if each(false, true) { _ = session.send(name, "take") }
  session.expect_fold_as_tried(name, fold)
}
