// Where a courier can go on a folded sheet.
import ./grid { Column, Row, Spot, Square, square_count }
import ./sheet { Sheet }
import ./streets { Address, is_street }

// The compass is printed on the paper, so a fold never changes where a direction leads.
pub type Step = north | east | south | west | cross

// Two spots are next to each other on the same side of the paper.
pub spec fn are_neighbors(a: Spot, b: Spot) -> Bool {
  a.side == b.side
    and (a.square.column - b.square.column).abs() + (a.square.row - b.square.row).abs() == 1
}

// The only moves there are: along a street, or across to a street that directly touches this one.
pub spec fn is_fair_move(paper: Sheet, from: Spot, to: Spot) -> Bool {
  is_street(to) and (are_neighbors(from, to) or paper.touches(from, to))
}

// North is toward row 1 and west is toward column A, on either side of the paper.
pub spec fn leads_to(paper: Sheet, from: Spot, step: Step, to: Spot) -> Bool {
  eastward = to.square.column - from.square.column
  southward = to.square.row - from.square.row
  is_street(to) and match step {
    :north => to.side == from.side and eastward == 0 and southward == -1
    :east => to.side == from.side and eastward == 1 and southward == 0
    :south => to.side == from.side and eastward == 0 and southward == 1
    :west => to.side == from.side and eastward == -1 and southward == 0
    :cross => paper.touches(from, to)
  }
}

fn shifted(from: Spot, columns: Int, rows: Int) -> Spot? {
  column = try Column.of(from.square.column + columns)
  row = try Row.of(from.square.row + rows)
  Spot { square: Square { column, row }, side: from.side }
}

// Where a step leads, or none if there's no street there.
pub fn after_step(paper: Sheet, from: Spot, step: Step) -> Spot? {
  claim if result is some(to) { is_fair_move(paper, from, to) }
  claim every to: Spot { (result == to) == leads_to(paper, from, step, to) }

  to = try match step {
    :north => shifted(from, 0, -1)
    :east => shifted(from, 1, 0)
    :south => shifted(from, 0, 1)
    :west => shifted(from, -1, 0)
    :cross => paper.against(from)
  }

  if is_street(to) { to } else { none }
}

// A door can't open while roofs or water lie against it.
pub fn is_buried(paper: Sheet, address: Address) -> Bool {
  claim result == any cover: Spot {
    paper.touches(address.door(), cover) and streets.ink(cover) is '#' | '~'
  }

  claim if result { not paper.is_flat() }

  paper.against(address.door()) is some(cover) and not is_street(cover)
}

pub fn buried_doors(paper: Sheet) -> List<Address> {
  Address.all.filter(address => is_buried(paper, address))
}

// A shortcut never buries the place that it leads to.
pub proof fn shortcut_leaves_its_door_open(paper: Sheet, from: Spot, address: Address) {
  claim if after_step(paper, from, :cross) == address.door() and is_street(from) {
    not is_buried(paper, address)
  }
}

fn index_of(spot: Spot) -> Size { Int(spot.side) * square_count + spot.square.index() }

// Where a courier can get to from `start`, with the last step of a shortest route to each spot.
pub type Reach { start: Spot, reached_by: List<(Spot, Step)?> }

// A breadth-first search of the streets, crossings included, as far as `max_steps` away.
pub fn explore(paper: Sheet, start: Spot, max_steps: Int = Int.max_value()) -> Reach {
  var reached_by: List<(Spot, Step)?> = List.filled(2 * square_count, none)
  var frontier = Deque<(Spot, Int)>()
  frontier.push_back((start, 0))
  while frontier.pop_front() is some((spot, steps)) and steps < max_steps {
    for step in Step.all {
      next = after_step(paper, spot, step) else continue
      if next == start or reached_by[index_of(next)] is not none { continue }
      reached_by[index_of(next)] = (spot, step)
      frontier.push_back((next, steps + 1))
    }
  }

  Reach { start, reached_by }
}

pub fn Reach.route_to(self, goal: Spot) -> List<Step>? {
  var steps = List<Step>(), spot = goal
  while spot != @start {
    (previous, step) = try @reached_by[index_of(spot)]
    steps.push(step)
    spot = previous
  }

  steps.reversed()
}

// A shortest route, or none if the sheet as it lies offers no way.
pub fn find(paper: Sheet, from: Spot, to: Spot) -> List<Step>? { explore(paper, from).route_to(to) }
