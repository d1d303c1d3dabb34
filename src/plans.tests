import random
import ./creases { Folds }
import ./helpers { after, back, front, line }
import ./sheet { Sheet }

// Takes a move as a player would type it.
fn move_of(typed: Str) -> Move {
  match typed.words().list() {
    ["wait"] => :wait
    ["unfold"] => :unfold
    words => :fold(Fold { line: line(words[1]), is_away: words.size > 2 })
  }
}

// The sheet once a courier at the bakery has made these moves.
fn outlook_after(moves: [Str]) -> Outlook {
  var future = Outlook { folds: creases.new(), time: after(0s) }
  for typed in moves {
    future = future.after(move_of(typed), front("A1")) else panic("the move was refused")
  }

  future
}

fn from_bakery(to: Spot, delivers_to: Address? = none) -> Errand {
  Errand { from: front("A1"), to, delivers_to }
}

fn expect_way(found: Itinerary?, seconds: Int, moves: [Str], steps: Size) {
  way = found else panic("no way was found")
  expect (way.seconds, way.moves, way.steps) == (seconds, moves.map(typed => move_of(typed)), steps)
}

test "a short trip is walked, a long one takes a fold, and the other side takes two" {
  flat = outlook_after([])
  expect_way(fastest(flat, from_bakery(front("C1"))), 2, [], 2)
  expect_way(fastest(flat, from_bakery(front("P1"))), 6, ["fold H"], 1)
  expect_way(fastest(flat, from_bakery(back("A10"))), 12, ["fold 1 away", "fold 5"], 2)
}

test "only a door that's delivered to has to be unburied" {
  start = outlook_after(["fold N"])
  expect_way(fastest(start, from_bakery(front("P1"))), 14, ["fold F"], 9)
  expect_way(fastest(start, from_bakery(front("P1"), :mill)), 21, ["unfold", "fold H"], 1)
}

test "a walk may end just as the sheet moves, and no later" {
  folds = outlook_after(["fold H"]).folds  // It opens at 95s.
  errand = from_bakery(front("P1"))
  expect_way(fastest(Outlook { folds, time: after(94s) }, errand), 1, [], 1)
  expect_way(fastest(Outlook { folds, time: after(94s + 1us) }, errand), 7, ["wait", "fold H"], 1)
}

test "a fold is planned up to the last moment that the crease beneath would hold it" {
  folds = outlook_after(["fold 9 away"]).folds
  errand = from_bakery(front("P1"))
  expect_way(fastest(Outlook { folds, time: after(75s) }, errand), 6, ["fold H"], 1)
  expect_way(
    fastest(Outlook { folds, time: after(75s + 1us) }, errand),
    11,
    ["unfold", "fold H"],
    1,
  )
}

test "a kinder way is looked for only if the fastest buries a door that's wanted" {
  start = outlook_after([])
  errand = from_bakery(Address.theatre.door())
  advice = advise(Question { start, errand, wanted: [:mill, :inn] })
  expect_way(advice.fastest, 11, ["fold E"], 6)
  expect advice.harmed == [:inn]
  expect_way(advice.kindest, 16, ["fold 5 away", "fold E"], 6)
  expect advise(Question { start, errand, wanted: [:mill] })
    == Advice { fastest: advice.fastest, harmed: [], kindest: none }
}

test "a door that was buried before a way's folds isn't held against it" {
  start = outlook_after(["fold N"])
  advice = advise(Question { start, errand: from_bakery(front("P1")), wanted: [:mill] })
  expect advice.fastest.buried.has(:mill) and advice.harmed == []
}

// A slow model of the rules for plans in README.md and NOTES.md, which keeps its own times and
// tries every way there is.
data Layer { made: Duration, opens: Duration, before: Frozen<Sheet> }

data Model {
  paper: Frozen<Sheet>,
  layers: List<Layer>,
  called: (Duration, Frozen<Sheet>)?,
  now: Duration,
}

fn Model.of(start: Outlook) -> Model {
  layers = start.folds.creases.map(crease => Layer {
    made: crease.made_at - start.time,
    opens: crease.relaxes_at - start.time,
    before: crease.before,
  })

  called = start.folds.call.map(call => (call.lands_at - start.time, call.paper))
  Model { paper: start.folds.paper, layers, called, now: 0s }
}

fn Model.next_move(self) -> Duration? {
  if @called is some((lands, _)) { lands } else { @layers.map(layer => layer.opens).min() }
}

// Returns false if the move is refused.
fn Model.make(edit self, move: Move, spot: Spot) -> Bool {
  if move is not :wait and @called is not none { return false }
  if move is :unfold {
    edit top = @layers.last() else return false
    opens = max(@now + 5s, top.made + 15s)
    if opens >= top.opens { return false }
    top.opens = opens
  } else if move is :fold(fold) {
    if @layers.any(layer => layer.opens < @now + 20s) { return false }
    is_over = @paper.faces_up(spot) != fold.is_away
    folded = @paper.folded(fold.line, if is_over { :over } else { :under }) else return false
    @called = (@now + 5s, Frozen.of(folded))
  }

  @now = @next_move() else return false
  if copy @called is some((_, folded)) {
    var opens = @now + [90s, 60s, 30s][min(@layers.size, 2)]
    for layer in @layers { opens = min(opens, layer.opens) }
    @layers.push(Layer { made: @now, opens, before: @paper })
    @paper = folded
    @called = none
  }

  while copy @layers.last() is some(top) and top.opens <= @now {
    @paper = top.before
    _ = @layers.pop()
  }

  true
}

// Whether the door was buried before the last so many folds.
fn Model.buried_before(self, fold_count: Size, door: Address) -> Bool {
  routes.is_buried(@layers[@layers.size - fold_count].before, door)
}

// Adds every way that begins with `moves`, in the order that settles ties.
fn Model.add_ways(self, edit ways: List<Itinerary>, moves: List<Move>, errand: Errand) {
  made = moves.count(move => move is :fold(_))
  if routes.find(@paper, errand.from, errand.to) is some(route) {
    ends = @now + 1s * route.size
    buried = Address.all.filter(address => routes.is_buried(@paper, address))
    if ends <= (@next_move() else forever) and not buried.any(door => door == errand.delivers_to) {
      seconds = ends.micros().ceil_div(1_000_000)
      newly_buried = buried.filter(door => made > 0 and not @buried_before(made, door))
      ways.push(Itinerary { moves, steps: route.size, seconds, buried, newly_buried })
    }
  }

  if made == 2 { return }
  var choices: List<Move> = if made == 0 { [:wait, :unfold] } else { [] }
  for name in "A B C D E F G H I J K L M N O P 1 2 3 4 5 6 7 8 9 10".words() {
    choices += [move_of("fold {name}"), move_of("fold {name} away")]
  }

  for move in choices {
    var next = copy self
    if next.make(move, errand.from) { next.add_ways(edit ways, moves + [move], errand) }
  }
}

fn best_of(ways: [Itinerary]) -> Itinerary? {
  ways.sorted_by(way => (way.seconds, way.moves.size, way.buried.size)).first()
}

// A sheet with up to five creases, at any point in their time, and perhaps with a fold waiting.
fn drawn_outlook(edit rng: random.Rng) -> Outlook {
  var folds = creases.new(), time = after(0s)
  for _ in 0..rng.below(7) {
    along = grid.inner_lines[rng.below(grid.inner_lines.size)]
    if rng.below(6) == 0 {
      _ = folds.call_unfold(time) catch _ { continue }
    } else {
      folds.call_fold(along, if rng.below(2) == 0 { :over } else { :under }, time) catch _ {}
    }

    time += [5s, 5s, 5s, 500ms * rng.below(12), 500ms * rng.below(170)][rng.below(5)]
    while folds.advance(time) is not none {}
  }

  Outlook { folds, time }
}

fn drawn_street(edit rng: random.Rng) -> Spot {
  loop {
    square = grid.squares[rng.below(grid.square_count)]
    spot = Spot { square, side: if rng.below(2) == 0 { :front } else { :back } }
    if streets.is_street(spot) { return spot }
  }
}

fn drawn_errand(edit rng: random.Rng) -> Errand {
  from = drawn_street(edit rng)
  address = Address.all[rng.below(Address.all.size)]
  match rng.below(8) {
    0 => Errand { from: address.door(), to: address.door(), delivers_to: address }
    1..=4 => Errand { from, to: address.door(), delivers_to: address }
    else => Errand { from, to: drawn_street(edit rng), delivers_to: none }
  }
}

test "the search agrees with a model that tries every way" {
  set_time_limit(120s)
  var rng = random.new(each(0..16)), ways = List<Itinerary>()
  start = drawn_outlook(edit rng)
  errand = drawn_errand(edit rng)
  Model.of(start).add_ways(edit ways, [], errand)
  way = best_of(ways) else panic("the model found no way")
  for wanted in [Address.all.filter(_ => rng.below(3) == 0), Address.all.filter(_ => true)] {
    harmed = way.newly_buried.filter(door => wanted.has(door))
    kind = ways.filter(other => not other.newly_buried.any(door => wanted.has(door)))
    kindest = if harmed.is_empty() { none } else { best_of(kind) }
    expect advise(Question { start, errand, wanted }) == Advice { fastest: way, harmed, kindest }
  }
}

// Waiting always brings the sheet flat, so this shows that there's always a way.
test "one pair of folds joins any street to any on the other side in 60 steps, and buries no door" {
  paper = helpers.folded_by("C under, I under")
  expect routes.buried_doors(paper) == []
  spots = grid.squares
    .flat_map(square => grid.Side.all.map(side => Spot { square, side }))
    .filter(spot => streets.is_street(spot))
  for from in spots {
    reach = routes.explore(paper, from, 60)
    expect spots.all(to => to.side == from.side or reach.route_to(to) is not none)
  }
}
