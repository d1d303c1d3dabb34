// When the sheet folds and unfolds: the call, its warning, and creases that relax with time.
import ./grid { Line }
import ./sheet { Sheet, Way }

pub const warning = 5s
const shortest_hold = 15s  // Nobody can take a shortcut away before it has been open this long.

// A thicker fold springs back sooner.
table hold(creases_beneath: Size) -> Duration {
  0    => 90s
  1    => 60s
  else => 30s
}

// A fold that has been called for, and whose warning is running.
pub data Call { line: Line, way: Way, lands_at: MonotonicTime, paper: Frozen<Sheet> }

pub data Crease {
  line: Line,
  made_at: MonotonicTime,
  relaxes_at: MonotonicTime,
  is_warned: Bool = false,  // whether players have been told that it's about to relax
  before: Frozen<Sheet>,    // the sheet as it lay before this fold
}

// Each crease is folded through those before it, so only the last one is free to open.
pub type Folds {
  pub readonly paper: Frozen<Sheet>,
  pub readonly creases: List<Crease>,
  pub readonly call: Call?,
}
  // Every crease relaxes in time, and none is pinned down past its time by a later one.
  claim every crease in @creases { crease.relaxes_at <= crease.made_at + 90s }
  claim every i in 0..@creases.size {
    every j in 0..i { @creases[i].relaxes_at <= @creases[j].relaxes_at }
  }

  // Every crease holds for 15 seconds, and so will the one that has been called for.
  claim every crease in @creases { crease.made_at + 15s <= crease.relaxes_at }
  claim if @call is some(call) {
    every crease in @creases { call.lands_at + 15s <= crease.relaxes_at }
  }

  // Only time moves the paper or ends a call, and only time or an unfold changes a crease.
  claim every method except [advance] { @paper == old @paper }
  claim every method except [advance, call_fold] { @call == old @call }
  claim every method except [advance, call_unfold] { @creases == old @creases }

  // Nothing restarts a crease's time.
  claim every method {
    every i in 0..min(@creases.size, (old @creases).size) {
      @creases[i].made_at == (old @creases)[i].made_at
        and @creases[i].relaxes_at <= (old @creases)[i].relaxes_at
    }
  }

  // With every crease undone, the sheet is flat.
  claim if @creases.is_empty() { @paper.is_flat() } else { @creases[0].before.is_flat() }

  // The fold that lands is the one that was announced, made on the sheet as it lies.
  claim if @call is some(call) { @paper.folded(call.line, call.way) == call.paper.value }

  // A fold goes by the name of a line that it bends, and that's straight again once it opens.
  claim if @call is some(call) {
    not @paper.is_creased(call.line) and call.paper.is_creased(call.line)
  }
  claim every crease in @creases { not crease.before.is_creased(crease.line) }

pub type Refusal = fold_is_coming | along_the_edge | too_slack | already_flat | already_relaxing

pub type Change = folded(Line) | slackening(Line) | relaxed(Line)

pub fn new() -> Folds {
  Folds { paper: Frozen.of(sheet.flat()), creases: [], call: none }
}

// The sheets that undoing each crease would bring back, oldest first, and then the present one.
pub spec fn Folds.history(self) -> [Frozen<Sheet>] {
  @creases.map(crease => crease.before) + [@paper]
}

// No fold is due to land, no crease is due to open, and each that opens within five seconds has had
// its warning.
pub spec fn Folds.is_up_to_date(self, now: MonotonicTime) -> Bool {
  (if @call is some(call) { now < call.lands_at }) and every crease in @creases {
    now < crease.relaxes_at and (crease.is_warned or now + 5s < crease.relaxes_at)
  }
}

// The fold that will still be waiting at `time`, if nobody calls for anything more.
pub spec fn Folds.call_left_at(self, time: MonotonicTime) -> Call? {
  if @call is some(call) and time < call.lands_at { call } else { none }
}

// How the sheet will lie at `time`, if nobody calls for anything more.
pub spec fn Folds.forecast(self, time: MonotonicTime) -> Frozen<Sheet> {
  if @creases.find_where(crease => crease.relaxes_at <= time) is some(lowest_open) {
    return @creases[lowest_open].before
  }

  call = @call else return @paper
  lasts = if @creases.size == 0 { 90s } else if @creases.size == 1 { 60s } else { 30s }
  if call.lands_at <= time < call.lands_at + lasts { call.paper } else { @paper }
}

// The sheet will lie just as it was going to, from `now` on.
pub spec fn keeps_forecast(before: Folds, after: Folds, now: MonotonicTime) -> Bool {
  every time: MonotonicTime {
    if now <= time { after.forecast(time) == before.forecast(time) }
  }
}

// The sheet will lie just as it was going to, for the next five seconds.
pub spec fn springs_no_surprise(before: Folds, after: Folds, now: MonotonicTime) -> Bool {
  every time: MonotonicTime {
    if now <= time < now + 5s { after.forecast(time) == before.forecast(time) }
  }
}

// Whether a fold could be called at `now`, along any line that isn't the edge.
pub fn Folds.is_ready_for_fold(self, now: MonotonicTime) -> Bool {
  claim result
    == (@call is none and every crease in @creases { now + 5s + 15s <= crease.relaxes_at })

  if @call is not none { return false }
  top = @creases.last() else return true
  now + warning + shortest_hold <= top.relaxes_at
}

// When the sheet next moves by itself, or none if it's flat and no fold has been called.
pub fn Folds.next_move_at(self) -> MonotonicTime? {
  claim (result is none) == (@call is none and @creases.is_empty())
  claim every time: MonotonicTime {
    if result is none or (result is some(moves_at) and time < moves_at) {
      @forecast(time) == @paper
    }
  }

  if @call is some(call) { call.lands_at } else { @creases.last()?.relaxes_at }
}

// When each move is due that has had its warning and hasn't been made yet.
pub fn Folds.warned_moves(self) -> List<MonotonicTime> {
  var times = @creases.filter(crease => crease.is_warned).map(crease => crease.relaxes_at)
  if @call is some(call) { times.push(call.lands_at) }
  times
}

// Starts the warning for a fold.
pub fn Folds.call_fold(edit self, line: Line, way: Way, now: MonotonicTime) fails Refusal {
  claim @history() == (old self).history()
  claim springs_no_surprise(old self, self, now)
  claim succeeds
    == (old @call is none
      and @paper.spans(line)
      and every crease in @creases { now + 5s + 15s <= crease.relaxes_at })
  claim if fails {
    self == old self
  } else {
    old @call is none
      and @call is some(call)
      and call.line == @paper.line_bent_by(line)
      and @paper.folded(line, way) == call.paper.value
      and call.way == way
      and call.lands_at == now + 5s
  }

  if @call is not none { fail :fold_is_coming }
  paper = @paper.folded(line, way) else fail :along_the_edge
  if not @is_ready_for_fold(now) { fail :too_slack }
  bent = @paper.line_bent_by(line)
  proof sheet.folding_creases_the_line(@paper, bent, way)
  @call = Call { line: bent, way, lands_at: now + warning, paper: Frozen.of(paper) }
}

// Makes the latest crease relax as soon as it fairly can, and returns it.
pub fn Folds.call_unfold(edit self, now: MonotonicTime) -> Crease fails Refusal {
  claim @history() == (old self).history() and @call == old @call
  claim springs_no_surprise(old self, self, now)
  claim if fails {
    self == old self
  } else {
    @creases.last() == result
      and result.relaxes_at >= now + 5s
      and result.relaxes_at >= result.made_at + 15s
  }

  // It's obeyed whenever that would open the crease sooner, and it changes no other crease.
  claim succeeds
    == (@call is none
      and (old @creases).last() is some(top)
      and now + 5s < top.relaxes_at
      and top.made_at + 15s < top.relaxes_at)
  claim if succeeds {
    (result.relaxes_at == now + 5s or result.relaxes_at == result.made_at + 15s)
      and result.line == (old @creases).last()?.line
      and every i in 0..@creases.size - 1 { @creases[i] == (old @creases)[i] }
  }

  // If the crease opens more than five seconds from now, its own warning is still to come.
  claim if succeeds { result.is_warned == (result.relaxes_at == now + 5s) }

  if @call is not none { fail :fold_is_coming }
  edit top = @creases.last() else fail :already_flat
  relaxes_at = max(now + warning, top.made_at + shortest_hold)
  if relaxes_at >= top.relaxes_at { fail :already_relaxing }
  top.relaxes_at = relaxes_at
  top.is_warned = relaxes_at == now + warning  // The call itself is then the warning.
  top
}

// Makes the next change that's due, if there is one. Call it until it returns none.
pub fn Folds.advance(edit self, now: MonotonicTime) -> Change? {
  // A fold adds to the history, and undoing it leaves the sheet exactly as it was before that.
  claim match result {
    some(:folded(_)) => @history() == (old self).history() + [@paper]
    some(:relaxed(_)) => @history() + [old @paper] == (old self).history()
    some(:slackening(_)) | none => @history() == (old self).history()
  }

  // A fold lands exactly when it has been called for and its warning is over.
  claim (result is some(:folded(_))) == (old @call is some(call) and call.lands_at <= now)
  claim @call == if result is some(:folded(_)) { none } else { old @call }

  // What lands is the sheet that was announced, and its crease's time starts then.
  claim if result is some(:folded(line)) {
    old @call is some(call)
      and @paper == call.paper
      and @creases.last() is some(top)
      and @creases == old @creases + [top]
      and top.made_at == call.lands_at
      and line == call.line
      and top.line == line
      and not top.is_warned
  }

  // A crease relaxes neither early nor late.
  claim if result is some(:relaxed(line)) {
    (old @creases).last() is some(top)
      and top.relaxes_at <= now
      and top.line == line
      and @creases + [top] == old @creases
  }

  // No fold is waiting when a crease opens, so a sheet that comes flat stays flat for five seconds.
  claim if result is some(:relaxed(_)) { @call is none }

  // A crease counts as warned only by having its warning, once, in its last five seconds.
  claim if result is some(:slackening(line)) {
    any i, crease in old @creases {
      crease.line == line
        and not crease.is_warned
        and now < crease.relaxes_at <= now + 5s
        and @creases == (old @creases).with_item_at(i, Crease { ..crease, is_warned: true })
    }
  }

  // So none opens unwarned, unless more than five seconds go by with no call of this.
  claim every earlier: MonotonicTime {
    if result is some(:relaxed(_)) and (old self).is_up_to_date(earlier) and now <= earlier + 5s {
      (old @creases).last()?.is_warned == true
    }
  }

  // It goes on until nothing is due, and that includes the warnings.
  claim (result is none) == (old self).is_up_to_date(now)
  claim if result is none { self == old self }

  // Time only does what was forecast.
  claim keeps_forecast(old self, self, now)
  claim if result is none { @paper == @forecast(now) }

  if copy @call is some(call) and call.lands_at <= now {
    var relaxes_at = call.lands_at + hold(@creases.size)
    if @creases.last() is some(top) { relaxes_at = min(relaxes_at, top.relaxes_at) }
    @creases.push(Crease { line: call.line, made_at: call.lands_at, relaxes_at, before: @paper })
    @paper = call.paper
    @call = none
    return :folded(call.line)
  }

  top = copy try @creases.last()
  if top.relaxes_at <= now {
    @paper = top.before
    _ = @creases.pop()
    return :relaxed(top.line)
  }

  // Several creases may be due at the same moment, and each gets its own warning.
  edit slack =
    try @creases.last_where(crease => not crease.is_warned and crease.relaxes_at <= now + warning)
  slack.is_warned = true
  :slackening(slack.line)
}
