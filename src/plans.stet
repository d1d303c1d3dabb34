// Finds the waits, unfolds and folds that get a courier somewhere soonest.
import ./commands { Fold }
import ./creases
import ./grid { Line, Spot }
import ./outlook { Move, Outlook }
import ./routes
import ./sheet { Sheet }
import ./streets { Address }

const max_folds = 2

const lines: List<Line> = List.filled_by(grid.width, column => Line.after_column(column))
  + List.filled_by(grid.height, row => Line.after_row(row))

// These are in the order that settles ties.
const pauses: List<Move> = [:wait, :unfold]

const all_moves: List<Move> = pauses + folds_along(lines)

fn folds_along(chosen: [Line]) -> List<Move> {
  chosen.flat_map(line => [false, true].map(is_away => Move.fold(Fold { line, is_away })))
}

// `delivers_to` is the address at `to`, if that's where the courier's parcel is for.
pub data Errand { from: Spot, to: Spot, delivers_to: Address? }

// A way to get there: the moves that are made standing still, and then a walk of so many steps.
pub data Itinerary {
  moves: List<Move>,
  steps: Size,
  seconds: Int,
  buried: List<Address>,        // the doors that are buried at the end
  newly_buried: List<Address>,  // those of them that were open before its folds
}

// `wanted` has the doors that other couriers are carrying parcels to.
pub data Question { start: Outlook, errand: Errand, wanted: List<Address> }

// `harmed` has the wanted doors that the fastest way buries. If there are any, `kindest` is the
// fastest way that buries no wanted door, or none if they all do.
pub data Advice { fastest: Itinerary, harmed: List<Address>, kindest: Itinerary? }

// The moves of a way so far, and where they lead. `seconds` is how long they take, rounded up.
data Draft { moves: List<Move>, future: Outlook, seconds: Int, before_folds: Frozen<Sheet> }

fn Draft.new(start: Outlook) -> Draft {
  Draft { moves: [], future: start, seconds: 0, before_folds: start.folds.paper }
}

fn order_of(moves: [Move]) -> List<Size> {
  moves.map(move => all_moves.find(move) else panic("every move is listed"))
}

fn Itinerary.rank(self) -> (Int, Int, Int, List<Size>) {
  (@seconds, @moves.size, @buried.size, order_of(@moves))
}

fn Draft.rank(self) -> (Int, Int, List<Size>) { (@seconds, @moves.size, order_of(@moves)) }

fn Draft.then(self, move: Move, errand: Errand, now: MonotonicTime) -> Draft? {
  future = try @future.after(move, errand.from)
  seconds = (future.time - now).round_up(1s).seconds()
  before_folds = if move is :fold(_) { @before_folds } else { future.folds.paper }
  Draft { moves: copy @moves + [move], future, seconds, before_folds }
}

fn Draft.buries(self, door: Address) -> Bool {
  routes.is_buried(@future.folds.paper, door) and not routes.is_buried(@before_folds, door)
}

// Ends the way with its walk, at a second a step. Returns none if that can't be over by the time
// the sheet moves again, or if the whole way would take more than `max_seconds`.
fn Draft.finish(self, errand: Errand, max_seconds: Int) -> Itinerary? {
  paper = @future.folds.paper
  if errand.delivers_to is some(address) and routes.is_buried(paper, address) { return none }

  var max_steps = max_seconds - @seconds
  if max_steps < 0 { return none }
  if @future.folds.next_move_at() is some(moves_at) {
    max_steps = min(max_steps, (moves_at - @future.time).seconds())
  }

  steps = try routes.explore(paper, errand.from, max_steps).route_to(errand.to)?.size
  buried = routes.buried_doors(paper)
  newly_buried = buried.filter(door => @buries(door))
  Itinerary { moves: @moves, steps, seconds: @seconds + steps, buried, newly_buried }
}

// Any folds and walk that can follow `other` can follow this too, and make a better way.
fn Draft.outdoes(self, other: Draft) -> Bool {
  @future.time <= other.future.time
    and @rank() < other.rank()
    and @future.folds == other.future.folds
}

// The runs of waits and unfolds that the fastest way could begin with, soonest first.
fn openings(start: Outlook, errand: Errand) -> List<Draft> {
  var drafts: List<Draft> = [Draft(start)], done = 0
  while done < drafts.size {
    drafts += pauses.filter_map(move => drafts[done].then(move, errand, start.time))
    done += 1
  }

  drafts
    .filter(draft => not drafts.any(other => other.outdoes(draft)))
    .sorted_by(draft => draft.seconds)
}

fn seconds_of(best: Itinerary?) -> Int { best?.seconds else Int.max_value() }

fn keep_if_better(edit best: Itinerary?, draft: Draft, errand: Errand) {
  way = draft.finish(errand, seconds_of(best)) else return
  if best is some(rival) and rival.rank() < way.rank() { return }
  best = way
}

// The fastest way that buries none of `spared`. Ways with fewer folds are tried first. There are
// far fewer of them, and the best way so far cuts short the search for each of the rest.
fn fastest(start: Outlook, errand: Errand, spared: [Address] = []) -> Itinerary? {
  var best: Itinerary? = none, drafts = Deque<(Draft, Int)>()
  for draft in openings(start, errand) {
    keep_if_better(edit best, draft, errand)
    drafts.push_back((draft, max_folds))
  }

  while drafts.pop_front() is some((draft, folds_left)) {
    if draft.seconds + creases.warning.seconds() > seconds_of(best) { continue }
    for fold in folds_along(draft.future.folds.paper.distinct_lines(lines)) {
      next = draft.then(fold, errand, start.time) else continue
      if spared.any(door => next.buries(door)) { continue }  // No later fold could uncover it.
      keep_if_better(edit best, next, errand)
      if folds_left > 1 { drafts.push_back((next, folds_left - 1)) }
    }
  }

  best
}

pub fn advise(question: Question) -> Advice {
  Question { start, errand, wanted } = question
  way = fastest(start, errand) else panic("two folds of the flat sheet lead anywhere")
  harmed = way.newly_buried.filter(door => wanted.has(door))
  kindest = if harmed.is_empty() { none } else { fastest(start, errand, wanted) }
  Advice { fastest: way, harmed, kindest }
}

// The town moves on during a search. Advice that was found for `asked` can still be given for
// `current` if only time has passed, and its ways haven't run out of that.
pub fn Advice.still_holds(self, asked: Question, current: Question) -> Bool {
  current.errand == asked.errand
    and current.start.folds == asked.start.folds
    and @fastest.can_be_followed(current)
    and (@kindest?.can_be_followed(current) else true)
}

fn Itinerary.can_be_followed(self, question: Question) -> Bool {
  var draft = Draft(question.start)
  for move in @moves {
    draft = draft.then(move, question.errand, question.start.time) else return false
  }

  draft.finish(question.errand, @seconds) is not none
}
