import ./commands
import ./sessions { session_of }

test "every command in the help is understood" {
  lines = page(:commands).lines()
  for line in lines[..lines.size - 1] {
    word = line.cut(' ').0
    expect commands.parse(if word == "fold" { "fold h" } else { word }) is not none
  }
}

test "the help leads to a page on turns" {
  var session = session_of(["ann"])
  expect session.send("ann", "help").join(" ").contains("help turns")
  expect session.send("ann", "help turns").join(" ").contains("Type pass")
}

test "the help leads to a page on talk, which gives each limit" {
  var session = session_of(["ann"])
  expect session.send("ann", "help").join(" ").contains("help talk")
  expect session.send("ann", "help talk")
    .join(" ")
    .contains(each("80 columns", "10 lines", "town 40", "12 lines", "256 bytes", "4,096"))
}

test "the help says to ask again when a plan goes wrong" {
  var session = session_of(["ann"])
  expect session.send("ann", "help plans")
    .join(" ")
    .contains("ask again if a move is refused or comes too late")
}

test "the welcome, the help and a go that finds no way all point to plan" {
  var session = session_of([])
  expect session.join("ann").last()?.contains("plan") == true
  for line in ["help", "help plans", "help sides", "go forge"] {
    expect session.send("ann", line).join(" ").contains("plan")
  }
}
