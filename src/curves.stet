// Turns the reaches down one side of a cloth into numbers that are small if the side is smooth.
// Each says how far a row is from where the two rows above it were heading.
import ./shapes { Measure }

pub spec fn swerves_in(reaches: [u8]) -> [Int] {
  opaque

  claim result.size == reaches.size
  claim every i, swerve in result { swerve == folded(Int(reaches[i]) - expected(reaches, i)) }

  range_list(0, reaches.size).map(i => folded(Int(reaches[i]) - expected(reaches, i)))
}

pub fn swerves_of(reaches: [u8]) -> List<Measure> {
  claim result == swerves_in(reaches)

  List.filled_by(reaches.size, i => folded(Int(reaches[i]) - expected(reaches, i)))
}

// Returns none if the side would leave the largest frame.
pub fn reaches_of(swerves: [Measure]) -> List<u8>? {
  claim if result is some(found) { found.size == swerves.size }
  claim every reaches: List<u8> {
    if swerves == swerves_in(reaches) { result == reaches }
  }

  var found = List<u8>()
  for i, swerve in swerves {
    invariant every reaches: List<u8> {
      if swerves == swerves_in(reaches) { found == reaches[..i] }
    }

    found.push(try u8.of(expected(found, i) + unfolded(swerve)))
  }

  found
}

fn expected(reaches: [u8], row: Size) -> Int {
  require row <= reaches.size

  match row {
    0 => 0
    1 => Int(reaches[0])
    else => 2 * Int(reaches[row - 1]) - reaches[row - 2]
  }
}

type Error = Int where -510 <= it <= 510

// 0, 1, -1, 2, -2 and so on become 0, 1, 2, 3, 4 and so on.
fn folded(error: Error) -> Measure {
  if error > 0 { 2 * error - 1 } else { -2 * error }
}

fn unfolded(swerve: Measure) -> Int {
  if swerve % 2 == 1 { (swerve + 1) / 2 } else { -swerve / 2 }
}

expect swerves_of([3, 3, 3, 5, 7, 9, 10]) == [5, 0, 0, 3, 0, 0, 2]
expect reaches_of([0, 2]) is none and reaches_of([509, 1]) is none

test "any side comes back from its swerves" (reaches: List<u8>) {
  expect reaches_of(swerves_of(reaches)) == reaches
}
