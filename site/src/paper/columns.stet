// Breaks a list into sheets of two columns. A class's heading takes a line, but belongs to the row
// under it, so no break can come between them.
import ../rules/schedule { Line, Schedule }
import ./items { has_row }
import ./panels { Rows }

// Whether each of these rows has a heading above it.
pub fn headings(day: Schedule, rows: [Line]) -> List<Bool> {
  rows.map(it => it.at == 0 and day.divisions[it.division].class is not none)
}

pub fn lines_in(headed: [Bool]) -> Int { headed.size + headed.count(it => it) }

// Each sheet gets as many rows as go in two columns of `longest` lines.
pub fn in_sheets(headed: [Bool], longest: Size) -> List<Rows> {
  require longest >= 2
  claim every row: Size {
    result.count(it => has_row(it, row)) == Int(row < headed.size)
  }

  var sheets = List<Rows>(), first: Size = 0
  while first < headed.size {
    end = column_end(headed, column_end(headed, first, longest), longest)
    sheets.push(Rows { first, end })
    first = end
  }

  sheets
}

fn column_end(headed: [Bool], first: Size, longest: Size) -> Size {
  require first <= headed.size
  claim first <= result <= headed.size

  var end = first
  while end < headed.size and lines_in(headed[first..end + 1]) <= longest { end += 1 }
  end
}

// How many of a sheet's rows go in the left column, and how many lines the longer column has.
pub data Fold { left: Size, lines: Int }

// The columns are as even as they can be, and otherwise the left one is the longer.
pub fn fold(headed: [Bool]) -> Fold {
  var best = Fold { left: 0, lines: lines_in(headed) }
  for left in 1..=headed.size {
    lines = max(lines_in(headed[..left]), lines_in(headed[left..]))
    if lines <= best.lines { best = Fold { left, lines } }
  }

  best
}
