// The whole way from a picture to a saved stack.
import ./catalogues { Catalogue }
import ./pictures { Picture }
import ./search
import ./stack_file
import ./stacks { Stack }

pub data Compressed { stack: Stack, file: List<u8> }

pub fn compress(picture: Picture, catalogue: Catalogue) -> Compressed {
  require catalogue.frame == picture.frame

  claim result.stack.paint() == picture
  claim reads_back(result.file, result.stack)

  stack = search.find_stack(picture, catalogue)
  file = stack_file.encode(stack)

  // The format's round trip isn't proved, and the user may be about to delete the picture.
  if not reads_back(file, stack) { panic("the saved stack doesn't read back") }
  Compressed { stack, file }
}

fn reads_back(file: [u8], stack: Stack) -> Bool {
  decoded = stack_file.decode(file) catch _ { return false }
  decoded == stack
}

test "the check refuses another stack's file, and a damaged one" {
  stack = Stack { frame: pictures.Frame { width: 1, height: 1 }, field: 0, layers: [], patches: [] }
  file = stack_file.encode(stack)
  expect reads_back(file, stack)
  expect not reads_back(file, Stack { ..stack, field: 1 }) and not reads_back(file[1..], stack)
}
