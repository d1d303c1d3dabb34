import ./grid { Line, Side }
import ./helpers { back, folded_by, front }
import ./sheet { Way }

test "a step follows a street, and stops at roofs, water and the paper's edge" {
  expect after_step(sheet.flat(), front("G1"), :south) == front("G2")
  expect after_step(sheet.flat(), front("G1"), :west) == front("F1")
  expect after_step(sheet.flat(), front("G1"), each(:north, :east, :cross)) is none
  expect after_step(sheet.flat(), front("C1"), :east) is none
}

test "a street goes on round a crease" {
  expect after_step(folded_by(each("B", "B under")), front("B1"), :east) == front("C1")
}

test "a crossing needs a street on the other layer" {
  expect after_step(folded_by("H"), front("A1"), :cross) == front("P1")
  expect after_step(folded_by("H"), front("A4"), :cross) is none
  expect after_step(folded_by("H"), back("A1"), :cross) is none
}

test "a door is buried by a roof or by water, and not by a street or by paper behind it" {
  expect is_buried(folded_by("B"), :bakery)
  expect is_buried(folded_by("D"), :bakery)
  expect not is_buried(folded_by("H"), :bakery)
  expect not is_buried(folded_by("D under"), :bakery)
}

test "a fold makes a long walk short" {
  expect find(sheet.flat(), front("A1"), front("P1"))?.size == 37
  expect find(folded_by("H"), front("A1"), front("P1")) == [:cross]
  expect find(sheet.flat(), front("A1"), front("A1")) == []
}

test "every street can be walked to from every door on its side, and from none on the other" {
  for address in Address.all {
    reach = explore(sheet.flat(), address.door())
    for square in grid.squares {
      for side in Side.all {
        spot = Spot { square, side }
        is_reached = reach.route_to(spot) is not none
        expect is_reached == (is_street(spot) and side == address.side)
      }
    }
  }
}

test "a letter fold joins the two sides" {
  paper = folded_by(each("D, K", "D under, K under"))
  expect find(paper, front("A1"), back("A1")) is not none
}

test "a search goes as far as its limit, and no further" {
  expect explore(sheet.flat(), front("A1"), 37).route_to(front("P1"))?.size == 37
  expect explore(sheet.flat(), front("A1"), 36).route_to(front("P1")) is none
  expect explore(sheet.flat(), front("A1"), 0).route_to(front("A1")) == []
}

// The number of steps to each spot, found by improving guesses until none gets better.
fn distances_from(paper: Sheet, start: Spot) -> Map<Spot, Int> {
  var distances = Map.of_pairs([(start, 0)])
  loop {
    before = copy distances
    for spot, distance in before {
      for next in Step.all.filter_map(step => after_step(paper, spot, step)) {
        edit known = distances.get_or_insert(next, distance + 1)
        known = min(known, distance + 1)
      }
    }

    if distances == before { return distances }
  }
}

test "a route arrives, and none is shorter" (folds: List<(Line, Way)>, from: Address, to: Address) {
  var paper = sheet.flat()
  for (line, way) in folds.first_items(3) { paper = paper.folded(line, way) else continue }

  route = find(paper, from.door(), to.door())
  expect route?.size == distances_from(paper, from.door()).get(to.door())
  var spot = from.door()
  for step in route else return { spot = after_step(paper, spot, step) else panic("no street") }
  expect spot == to.door()
}
