// What a player can look at: their own layer, their stack, the flattened sheet, a preview of a
// fold, the answer to a plan, and the lists of jobs and players.
import ./grid { Line, Side, Spot, Square }
import ./plans { Advice }
import ./routes
import ./sheet { Sheet }
import ./streets
import ./town { Town }
import ./words

const legend = "@ you  > goal  & courier  * parcel  + crossing  ! buried  ## roof  ~~ water"

// The town as one courier sees it, on the sheet as it lies or as it might.
type Scene { game: read Town, paper: read Sheet, viewer: Str }

fn Scene.here(self) -> Spot { @game.spot_of(@viewer) }

fn Scene.can_cross(self, spot: Spot) -> Bool { routes.after_step(@paper, spot, :cross) is not none }

// A spot is two characters wide: a mark for what's there, and then the ground.
fn Scene.cell(self, spot: Spot) -> Text {
  ink = Char(streets.ink(spot))
  if not streets.is_street(spot) { return "{ink}{ink}" }

  address = streets.address_at(spot)
  mark = if spot == @here() {
    "@"
  } else if address is some(door) and routes.is_buried(@paper, door) {
    "!"
  } else if address is not none and address == @game.parcel_of(@viewer)?.to {
    ">"
  } else if @game.couriers.any((_, courier) => courier.spot == spot) {
    "&"
  } else if address is none and not @game.mail.lying_at(spot).is_empty() {
    "*"  // Nearly every door has a parcel, so those aren't marked.
  } else if address is not none and @can_cross(spot) {
    "+"
  } else {
    " "
  }

  if address is none and @can_cross(spot) { "{mark}+" } else { "{mark}{ink}" }
}

// Draws the rectangle from `first` to `last` under a title, with any creases that run through it.
fn panel(
  paper: Sheet,
  title: Str,
  first: Square,
  last: Square,
  cell: fn(Square) -> Text,
) -> List<Text> {
  var heading = "   "
  for column in first.column..=last.column {
    heading.add(" {grid.column_name(column)}")
    if column < last.column and paper.is_creased(:after_column(column)) { heading.add("|") }
  }

  var lines: List<Text> = ["   {title}", heading]
  for row in first.row..=last.row {
    var line = "{row + 1} ".pad_start(3)
    for column in first.column..=last.column {
      line.add(cell(Square { column, row }))
      if column < last.column and paper.is_creased(:after_column(column)) { line.add("|") }
    }

    lines.push(line)
    if row < last.row and paper.is_creased(:after_row(row)) {
      lines.push("   " + "-".repeat(heading.size - 3))
    }
  }

  lines
}

fn side_by_side(left: [Text], right: [Text]) -> List<Text> {
  width = left.map(line => line.size).max() else 0
  List.filled_by(left.size, i => Text("{left[i].pad_end(width)}   {right[i]}".trim_end()))
}

fn crease_lines(game: Town, now: MonotonicTime) -> List<Text> {
  proved require game.folds.is_up_to_date(now)

  var lines = game.folds.creases.map(
    crease => "The crease at {crease.line} opens in {words.until(crease.relaxes_at, now)}."
  )
  if game.folds.call is some(call) {
    lines.push("A fold along {call.line} lands in {words.until(call.lands_at, now)}.")
  }

  lines
}

// The courier's own layer, and beside it, square for square, whatever lies against it.
pub fn layer(game: Town, viewer: Str, now: MonotonicTime) -> Text {
  proved require game.folds.is_up_to_date(now)

  scene = Scene { game, paper: game.folds.paper, viewer }
  here = scene.here()
  squares = scene.paper.layer(here.square)
  (first, last) = (squares[0], squares[squares.size - 1])
  var lines =
    panel(scene.paper, "YOUR LAYER", first, last, square => scene.cell(Spot { ..here, square }))
  if squares.any(square => scene.paper.against(Spot { ..here, square }) is not none) {
    facing = panel(scene.paper, "AGAINST IT", first, last, square => {
      scene.paper.against(Spot { ..here, square }).map(spot => scene.cell(spot)) else "  "
    })

    lines = side_by_side(lines, facing)
  }

  lines.push(legend)
  lines.push("You are at {words.place(here)}.")
  if words.crossing_from(scene.paper, here) is some(sentence) { lines.push(sentence) }
  if game.parcel_of(viewer) is some(parcel) {
    lines.push("You carry a parcel for {words.label(parcel)}.")
    if routes.is_buried(scene.paper, parcel.to) { lines.push(words.burial(parcel.to, true)) }
  }

  (lines + parcels_here(game, viewer) + crease_lines(game, now)).join("\n")
}

pub fn parcels_here(game: Town, viewer: Str) -> List<Text> {
  game.mail.lying_at(game.spot_of(viewer))
    .map(number => "Parcel {number} is here, for {words.label(game.mail.parcels[number])}.")
}

// Each square in the courier's stack, from the top down, with what's on its two faces.
pub fn stack(game: Town, viewer: Str) -> Text {
  scene = Scene { game, paper: game.folds.paper, viewer }
  squares = scene.paper.stack(scene.here().square)
  var lines: List<Text> = [
    "The stack here has {squares.size.with_noun("layer", "layers")}. From the top:",
  ]
  for depth, square in squares {
    upper = Spot { square, side: scene.paper.place(square).upper_side() }
    lower = Spot { square, side: upper.side.other() }
    if depth > 0 {
      is_open = streets.is_street(upper) and scene.can_cross(upper)
      lines.push(if is_open { "     <> these two streets touch" } else { "" })
    }

    lines.push("     {scene.face(upper)}")
    lines.push("{depth + 1} ".pad_start(5) + "======== {square} ========")
    lines.push("     {scene.face(lower)}")
  }

  lines.join("\n")
}

fn Scene.face(self, spot: Spot) -> Text {
  ground: Text = match (streets.address_at(spot), streets.ink(spot)) {
    (some(address), _) if routes.is_buried(@paper, address) => "the {address} (buried)"
    (some(address), _) => "the {address}"
    (none, '#') => "roofs"
    (none, '~') => "water"
    (none, _) => "a street"
  }

  names = @game.couriers.keys().filter(name => @game.spot_of(name) == spot).sorted()
  present = names.map(name => if name == @viewer { Text("YOU") } else { copy name })
    + @game.mail.lying_at(spot).map(number => "parcel {number}")
  "{spot.side}: {ground}" + if present.is_empty() { "" } else { ", with {present.join(", ")}" }
}

// Both sides of the whole sheet, laid out flat, with its creases.
pub fn flattened(game: Town, viewer: Str, now: MonotonicTime) -> Text {
  proved require game.folds.is_up_to_date(now)

  scene = Scene { game, paper: game.folds.paper, viewer }
  (scene.both_sides() + crease_lines(game, now)).join("\n")
}

// The flattened sheet as it would be if it lay as `paper` does, and what that would mean.
pub fn preview(game: Town, viewer: Str, paper: Sheet) -> Text {
  scene = Scene { game, paper, viewer }
  var lines = scene.both_sides()
  buried = routes.buried_doors(paper)
  names = words.doors(buried)
  lines.push(
    "After that fold, these would be buried: {if buried.is_empty() { "none" } else { names }}."
  )
  if game.parcel_of(viewer) is some(parcel) {
    distance_now =
      words.distance(routes.find(game.folds.paper, scene.here(), parcel.to.door())?.size)
    distance_after = words.distance(routes.find(paper, scene.here(), parcel.to.door())?.size)
    lines.push("To the {parcel.to}: {distance_now} now, and {distance_after} after that fold.")
  }

  lines.join("\n")
}

// The answer to a courier who asked for a plan to get to `goal`.
pub fn plan(game: Town, viewer: Str, goal: Spot, advice: Advice) -> Text {
  place = streets.address_at(goal).map(address => "the {address}") else words.place(goal)
  distance_now = words.distance(routes.find(game.folds.paper, game.spot_of(viewer), goal)?.size)
  var lines: List<Text> = [
    "To {place}: {distance_now} now.",
    "Fastest, {words.itinerary(advice.fastest)}.",
  ]
  if not advice.harmed.is_empty() {
    lines.push("It would bury where others are bound: {words.doors(advice.harmed)}.")
    lines.push(
      advice.kindest.map(way => "Kindest, {words.itinerary(way)}.") else "No way spares them all."
    )
  }

  if queue_caution(game, viewer, advice) is some(caution) { lines.push(caution) }
  lines.join("\n")
}

// A plan doesn't allow for the queue, so it says if others are waiting and any of its ways has a
// fold or an unfold. Testing the fastest way is enough, since a kindest one is only given when the
// fastest has a fold.
fn queue_caution(game: Town, viewer: Str, advice: Advice) -> Text? {
  moves_sheet = advice.fastest.moves.any(move => move is :fold(_) | :unfold)
  if not (moves_sheet and game.turns.queue.any(name => name != viewer)) { return none }
  if game.turns.player() == viewer {
    "It's your turn now. Others are waiting, and may fold before you finish."
  } else {
    "Others are waiting to fold, so ask again in your turn."
  }
}

fn Scene.both_sides(self) -> List<Text> {
  (first, last) = (grid.squares[0], grid.squares[grid.square_count - 1])
  front = panel(@paper, "FRONT", first, last, square => @cell(Spot { square, side: :front }))
  back = panel(@paper, "BACK", first, last, square => @cell(Spot { square, side: :back }))
  side_by_side(front, back) + [legend, doors(:front), doors(:back)]
}

fn doors(side: Side) -> Text {
  addresses = streets.Address.all.filter(address => address.side == side)
  "{side}: "
    + addresses.map(address => "{Char(streets.ink(address.door()))}{address.name[1..]}").join(", ")
}

// The parcels that are waiting for a courier, nearest first.
pub fn jobs(game: Town, viewer: Str) -> Text {
  reach = routes.explore(game.folds.paper, game.spot_of(viewer))
  var waiting = List<(Int?, Text)>()
  for number in game.mail.parcels.keys().sorted() {
    parcel = game.mail.parcels[number]
    :lying(spot) = parcel.whereabouts else continue
    distance = reach.route_to(spot)?.size
    from = streets.address_at(spot).map(address => "the {address}") else "{spot.square} {spot.side}"
    how_far = words.distance(distance)
    waiting.push(
      (distance, "{how_far.pad_start(9)}  parcel {number} at {from}, for {words.label(parcel)}")
    )
  }

  waiting.sort_by(((distance, _)) => distance else Int.max_value())
  waiting.map(((_, line)) => line).join("\n")
}

// Every courier, richest first.
pub fn ranking(game: Town) -> Text {
  names = game.couriers.keys().sorted().sorted_by(name => -game.couriers[name].coins)
  lines = names.map(name => {
    errand = game.parcel_of(name).map(parcel => ", bound for the {parcel.to}") else ""
    spot = game.spot_of(name)
    "{name}: {words.coins(game.couriers[name].coins)}, at {spot.square} {spot.side}{errand}"
  })

  lines.join("\n")
}
