// Keeps a warning on the screen, by rationing chatter until the sheet has moved. Chatter is the
// news whose pace players set: remarks, arrivals and departures.
import ./creases { Folds }

const max_lines = 12

// The lines of chatter that have gone out since each warning, by when its move is due. Warnings can
// overlap, when two creases open a few seconds apart.
pub type Hush { line_counts: Map<MonotonicTime, Size> = Map() }
  claim every _, count in @line_counts { count <= 12 }

pub fn new() -> Hush { Hush {} }

fn Hush.lines_before(self, moves_at: MonotonicTime) -> Size { @line_counts.get(moves_at) else 0 }

pub fn Hush.has_room(self, folds: Folds, line_count: Size) -> Bool {
  folds.warned_moves().all(moves_at => @lines_before(moves_at) + line_count <= max_lines)
}

// Counts lines that are going out, and forgets the warnings whose moves have been made.
pub fn Hush.count(edit self, folds: Folds, line_count: Size) {
  proved require @has_room(folds, line_count)

  var counts = Map<MonotonicTime, Size>()
  for moves_at in folds.warned_moves() { counts[moves_at] = @lines_before(moves_at) + line_count }
  @line_counts = counts
}
