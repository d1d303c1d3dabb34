// Short ways for tests to name squares, folded sheets, times and folds.
import ./commands { Fold }
import ./grid { Line, Spot, Square }
import ./sheet { Sheet }

pub fn at(name: Str) -> Square { grid.parse_square(name) else panic("not a square") }

pub fn front(name: Str) -> Spot { Spot { square: at(name), side: :front } }

pub fn back(name: Str) -> Spot { Spot { square: at(name), side: :back } }

pub fn line(name: Str) -> Line { grid.parse_line(name) else panic("not a line") }

// Takes a list of folds such as "D, 4 under".
pub fn folded_by(folds: Str) -> Sheet {
  var paper = sheet.flat()
  for fold in folds.split(',') {
    (name, under) = fold.trim().cut(' ')
    paper = paper.folded(line(name), if under is none { :over } else { :under })
      else panic("it can't be folded")
  }

  paper
}

// The time that long after a test's clock began.
pub fn after(elapsed: Duration) -> MonotonicTime { MonotonicTime.distant_past() + elapsed }

// What a player types after `fold` or `try` to mean that fold, as in "H|I away".
pub fn typed(fold: Fold) -> Text { "{fold.line}{if fold.is_away { " away" } else { "" }}" }
