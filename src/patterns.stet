// Patterns that paint alternate pieces of the whole picture, and leave the top left one bare.
import ./pictures { Line }
import ./shapes { Measure }

// Rows or columns of one breadth, apart from the first, which may be cut short.
pub data Stripes { breadth: Measure, first: Measure } where 1 <= first <= breadth

// Whether there's an odd number of stripes before the one that has this row or column.
pub fn Stripes.is_odd(self, at: Line) -> Bool { (at + @breadth - @first) / @breadth % 2 == 1 }

pub type Pattern =
  | barry(rows: Stripes)
  | paly(columns: Stripes)
  | chequy(columns: Stripes, rows: Stripes)

pub fn Pattern.covers(self, x: Line, y: Line) -> Bool { @is_odd_column(x) != @is_odd_row(y) }

pub fn Pattern.is_odd_column(self, x: Line) -> Bool {
  match self {
    :barry(_) => false
    :paly(columns) | :chequy(columns, _) => columns.is_odd(x)
  }
}

pub fn Pattern.is_odd_row(self, y: Line) -> Bool {
  match self {
    :paly(_) => false
    :barry(rows) | :chequy(_, rows) => rows.is_odd(y)
  }
}
