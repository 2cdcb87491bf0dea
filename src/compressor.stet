// The whole way from a picture to a saved stack.
import ./bespoke_search
import ./catalogues { Catalogue }
import ./colours { Colour }
import ./lone_shapes
import ./pictures { Picture }
import ./search
import ./simple_shields
import ./stack_file
import ./stacks { Stack }
import ./tailored_shields
import ./whole_charges

pub data Compressed { stack: Stack, file: List<u8> }

pub fn compress(picture: Picture, catalogue: Catalogue) -> Compressed {
  require catalogue.frame == picture.frame

  claim result.stack.paint() == picture
  claim result.stack.needs_its_patches()
  claim every colour: Colour { result.stack.depth() <= stacks.bare_depth(picture, colour) }
  claim every shield: Stack {
    if (simple_shields.is_simple(shield) or lone_shapes.is_lone(shield))
        and shield.paint() == picture {
      result.stack.depth() <= shield.depth()
    }
  }

  claim stack_file.holds(result.file, result.stack)
  claim stack_file.decode(result.file) == result.stack

  found = simple_shields.find_stack(picture) else search.find_stack(picture, catalogue)
  named = whole_charges.with_charges_named(found, picture)
  stack = lone_shapes.or_lone(named, picture)
  file = stack_file.encode(stack)
  Compressed { stack, file }
}

// Takes what `compress` made of the picture, and keeps it unless bespoke coats make a shorter
// stack.
pub fn with_bespoke_coats(plain: Compressed, picture: Picture, catalogue: Catalogue) -> Compressed {
  require catalogue.frame == picture.frame

  claim result == plain or result.stack.depth() < plain.stack.depth()
  claim result == plain or result.stack.paint() == picture
  claim result == plain or result.stack.needs_its_patches()
  claim every shield: Stack {
    if tailored_shields.is_tailored(shield) and shield.paint() == picture {
      result.stack.depth() <= shield.depth()
    }
  }

  claim result == plain or stack_file.holds(result.file, result.stack)
  claim result == plain or stack_file.decode(result.file) == result.stack

  stack = tailored_shields.find_stack(picture)
    else bespoke_search.find_stack(picture, catalogue, plain.stack)
  if stack.depth() >= plain.stack.depth() { return plain }
  Compressed { stack, file: stack_file.encode(stack) }
}
