import ./helpers { after, back, folded_by, front }

fn at_the_bakery() -> Courier { new(:bakery, after(0s)) }

test "typed steps are taken in order, one each second" {
  var courier = at_the_bakery()
  for step in [Step.east, :east, :south] { courier.queue(step) }
  expect courier.walk(sheet.flat(), after(0s)) == :stepped(:east)
  expect courier.walk(sheet.flat(), after(999ms)) is none
  expect courier.walk(sheet.flat(), after(1s)) == :stepped(:east)
  expect courier.walk(sheet.flat(), after(1m)) == :stepped(:south)
  expect courier.walk(sheet.flat(), after(2m)) is none
  expect courier.spot == front("C2")
}

test "a blocked step drops those after it" {
  var courier = at_the_bakery()
  for step in [Step.cross, :east] { courier.queue(step) }
  expect courier.walk(sheet.flat(), after(0s)) == :blocked(:cross)
  expect courier.is_still() and courier.spot == front("A1")
}

test "only so many steps can wait" {
  var courier = at_the_bakery()
  for _ in 0..100 { courier.queue(:east) }
  expect courier.queue(:east) fails :too_many_steps
}

test "a goal has to be a street that can be reached" {
  var courier = at_the_bakery()
  expect courier.head_for(sheet.flat(), front("D1")) fails :not_a_street
  expect courier.head_for(sheet.flat(), front("A1")) fails :already_there
  expect courier.head_for(sheet.flat(), back("A1")) fails :no_way
  expect courier.is_still()
}

test "a route takes a shortcut that appears on the way" {
  var courier = at_the_bakery()
  expect courier.head_for(sheet.flat(), front("O1")) == 36
  expect courier.walk(sheet.flat(), after(0s)) == :on_the_way(:east)
  expect courier.walk(folded_by("H"), after(1s)) == :arrived(:cross)
  expect courier.is_still() and courier.spot == front("O1")
}

test "a route ends if its only crossing goes away" {
  var courier = at_the_bakery()
  _ = courier.head_for(folded_by("D, K"), back("A1"))
  expect courier.walk(folded_by("D"), after(0s)) == :no_way
  expect courier.is_still() and courier.spot == front("A1")
}

test "a typed step takes over from a route" {
  var courier = at_the_bakery()
  _ = courier.head_for(sheet.flat(), front("P1"))
  courier.queue(:east)
  expect courier.walk(sheet.flat(), after(0s)) == :stepped(:east) and courier.is_still()
}
