import ./helpers { after, folded_by, line }

fn Folds.changes_by(edit self, elapsed: Duration) -> List<Change> {
  var changes = List<Change>()
  while @advance(after(elapsed)) is some(change) { changes.push(change) }
  changes
}

// Calls for a fold at `elapsed`, and waits for it to land.
fn Folds.fold(edit self, name: Str, elapsed: Duration) {
  _ = @changes_by(elapsed)
  @call_fold(line(name), :over, after(elapsed))
  expect @changes_by(elapsed + 5s) == [:folded(line(name))]
}

test "a fold lands after its warning, and relaxes after another" {
  var folds = new()
  folds.call_fold(line("D"), :over, after(0s))
  expect folds.changes_by(4999ms) == [] and folds.paper.value == sheet.flat()
  expect folds.changes_by(5s) == [:folded(line("D"))] and folds.paper.value == folded_by("D")
  expect folds.changes_by(89_999ms) == []
  expect folds.changes_by(90s) == [:slackening(line("D"))]
  expect folds.changes_by(94_999ms) == []
  expect folds.changes_by(95s) == [:relaxed(line("D"))] and folds.paper.value == sheet.flat()
}

test "thicker folds relax sooner, one layer at a time" {
  var folds = new()
  folds.fold("D", 0s)
  folds.fold("K", 5s)
  folds.fold("5", 10s)
  expect folds.changes_by(45s) == [:relaxed(line("5"))] and folds.paper.value == folded_by("D, K")
  expect folds.changes_by(70s) == [:relaxed(line("K"))] and folds.paper.value == folded_by("D")
}

test "a late fold opens along with the crease beneath it" {
  var folds = new()
  folds.fold("D", 0s)
  folds.fold("K", 75s)
  expect folds.changes_by(90s) == [:slackening(line("K")), :slackening(line("D"))]
  expect folds.changes_by(95s) == [:relaxed(line("K")), :relaxed(line("D"))]
}

test "a fold is refused during a warning, along the edge, and on a crease that's about to go" {
  var folds = new()
  folds.call_fold(line("D"), :over, after(0s))
  expect folds.call_fold(line("K"), :over, after(1s)) fails :fold_is_coming
  expect folds.call_unfold(after(1s)) fails :fold_is_coming
  _ = folds.changes_by(5s)
  expect folds.call_fold(line("D"), :over, after(6s)) fails :along_the_edge
  expect folds.call_fold(line("K"), :over, after(75_001ms)) fails :too_slack
}

test "an unfold gives a warning, and leaves a new shortcut open for a while" {
  var folds = new()
  expect folds.call_unfold(after(0s)) fails :already_flat
  folds.fold("D", 0s)
  expect folds.call_unfold(after(6s)).relaxes_at == after(20s)
  expect folds.call_unfold(after(7s)) fails :already_relaxing
  expect folds.changes_by(15s) == [:slackening(line("D"))]
  expect folds.changes_by(20s) == [:relaxed(line("D"))]

  folds.fold("K", 20s)
  expect folds.call_unfold(after(50s)).relaxes_at == after(55s)
  expect folds.changes_by(54s) == []
  expect folds.changes_by(55s) == [:relaxed(line("K"))]
}

type Action = fold(Line, Way) | unfold | wait(seconds: u8)

test "whatever is called for, each undoing is exact and the sheet keeps coming flat" (
  actions: List<Action>,
) {
  var folds = new(), elapsed = 0s, last_flat = 0s, earlier = List<Sheet>()
  for action in actions {
    match action {
      :fold(along, way) => folds.call_fold(along, way, after(elapsed)) catch _ {}
      :unfold => _ = folds.call_unfold(after(elapsed)) catch _ { continue }
      :wait(seconds) => for _ in 0..Int(seconds) % 40 {
        elapsed += 1s
        loop {
          if folds.paper.is_flat() { last_flat = elapsed }
          before = copy folds.paper.value
          match folds.advance(after(elapsed)) else break {
            :folded(_) => earlier.push(before)
            :relaxed(_) => expect earlier.pop() == folds.paper.value
            :slackening(_) => {}
          }
        }

        expect elapsed - last_flat < 90s
      }
    }
  }
}

// What the players have heard of a crease.
data Heard { landed: Duration, warned: Duration? = none }

test "whatever is called for, each crease holds 15 seconds, and is warned of five before it opens" (
  actions: List<Action>,
) {
  var folds = new(), elapsed = 0s, heard = List<Heard>()
  for action in actions.first_items(30) + [:wait(39), :wait(39), :wait(39)] {
    match action {
      :fold(along, way) => folds.call_fold(along, way, after(elapsed)) catch _ {}
      :unfold => {
        crease = folds.call_unfold(after(elapsed)) catch _ { continue }
        if crease.relaxes_at == after(elapsed + 5s) { heard[heard.size - 1].warned = elapsed }
      }
      :wait(seconds) => for _ in 0..Int(seconds) % 40 {
        elapsed += 1s
        for change in folds.changes_by(elapsed) {
          match change {
            :folded(_) => heard.push(Heard { landed: elapsed })
            :slackening(_) => {
              edit next = heard.last_where(crease => crease.warned is none)
                else panic("a crease was warned of twice")
              next.warned = elapsed
            }
            :relaxed(_) => {
              opened = heard.pop() else panic("no crease had landed")
              expect elapsed - opened.landed >= 15s and opened.warned == elapsed - 5s
            }
          }
        }
      }
    }
  }

  expect heard == []
}
