// Tries the compressor on many made-up shields.
import parallel
import ./catalogues { Catalogue }
import ./compressor
import ./invent

pub type ShieldCount = Int where it >= 1

data Totals { coats_made: Int = 0, coats_found: Int = 0, as_short: Int = 0, bytes: Int = 0 }

// Compresses the shields whose seeds run from 1 to `count`, and returns the lines of a report.
pub fn hold(count: ShieldCount) -> List<Text> {
  catalogue = Catalogue(invent.frame)
  totals = parallel.fold(
    count,
    min(count, 64),
    Totals {},
    (edit sum, i) => sum.add(joust(i + 1, catalogue)),
    (edit sum, take other) => sum.add(other),
  )

  [
    "shields: {count}, of {invent.frame.width} by {invent.frame.height} pixels",
    "shapes weighed for each peel: {catalogue.shape_count}",
    "mean coats as made: {mean(totals.coats_made, count)}",
    "mean coats as found: {mean(totals.coats_found, count)}",
    "found as short as made, or shorter: {totals.as_short}",
    "mean bytes in a file: {mean(totals.bytes, count)}",
  ]
}

fn joust(seed: Int, catalogue: Catalogue) -> Totals {
  made = invent.shield(seed)
  found = compressor.compress(made.paint(), catalogue)
  Totals {
    coats_made: made.depth(),
    coats_found: found.stack.depth(),
    as_short: Int(found.stack.depth() <= made.depth()),
    bytes: found.file.size,
  }
}

fn Totals.add(edit self, other: Totals) {
  @coats_made += other.coats_made
  @coats_found += other.coats_found
  @as_short += other.as_short
  @bytes += other.bytes
}

fn mean(total: Int, count: ShieldCount) -> Text { (F64(total) / F64(count)).to_fixed(2) }
